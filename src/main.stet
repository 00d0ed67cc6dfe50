// sluice [--gentle] [--match FILE] [VALLEY]
//
// Plays Turns at the Sluice on the terminal.
import cli
import io
import screen_io { ScreenIo }
import terminal
import extra/term_ui as ui
import ./computer { Rivals }
import ./match_file { NotGentle, OtherValley }
import ./saved_match { Flaw }
import ./view

// Nothing is written without a look at what it would replace.
claim never uses files except [files.read, io.update]
claim never uses io.update except [match_file.save_over]
claim never uses match_file.save_over except [match_file.open, match_file.MatchFile.save]

// Share a canal with two computer farmers, and bring in the best harvest.
data Options {
  valley: u64?,           // the number of the valley to play, or else a random one
  match_file: cli.File?,  // play a match of three seasons that's saved in FILE, or resume it
  gentle: Bool,           // play against rivals who are glad when a neighbor does well
}

Options is cli.Cli { valley as "VALLEY", match_file as "--match FILE" }

// How long the program has to finish after a signal such as SIGTERM.
const time_to_stop = 5s

// Takes over the terminal, runs the view until it ends, and then puts the terminal back.
fn run_on_screen(edit state: view.State) -> ui.Ending {
  (ending, received) = terminal.full_screen(time_to_stop, screen => with ScreenIo = screen.io() {
    // The game takes single keys, so Esc and a quick letter are two of them.
    options = ui.Options { uses_mouse: false, uses_alt: false }
    ui.run(edit state, options, (edit draft, edit provider) => with ui.View = edit provider {
      view.show(edit draft)
    })
  })

  // If a signal stopped the program, it exits by that signal once main has returned.
  if received is some(signal) { Signals.exit_with_signal(signal) }
  ending
}

fn main() -> u8 {
  options = cli.read<Options>("sluice") catch e { return cli.report(e) }
  rivals: Rivals = if options.gentle { :gentle } else { :usual }
  var state = if options.match_file is some(name) {
    view.State.open_match(name.path(), options.valley, rivals) catch e {
      return io.report(1, match e {
        io.Error(error) => "sluice: {error}"
        Flaw(flaw) => "sluice: {name}: {flaw.reason}"
        OtherValley { saved, given } =>
          "sluice: {name}: its match is on valley {saved}, not {given}"
        NotGentle(_) => "sluice: {name}: its match has the usual rivals, not gentle ones"
      })
    }
  } else {
    view.State.start_season(options.valley, rivals)
  }

  ending = run_on_screen(edit state) catch e {
    return io.report(1, "sluice: can't use the terminal: {e}")
  }

  match ending {
    :quit => 0
    :interrupted => 130  // as a shell reports Ctrl-C
  }
}
