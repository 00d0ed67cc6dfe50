import ./samples { match_after, steps_per_match, take_step, totals }

fn resume_text(text: Str) -> App { SavedMatch.decode(text).resume() }

test "a match is saved as its play so far, which later versions have to read too" {
  var app = App.new(2, is_match: true, rivals: :usual)
  for _ in 0..3 { take_step(edit app) }
  unsealed = `{"valley":2,"seasons":[{"gates":[0,3,0],"releases":0}]}`
  text = `{"check":"233eeab100000037","match":` + unsealed + `,"game":"sluice"}`
  expect SavedMatch.of(app).encode() == text and resume_text(text) == app
  expect resume_text(unsealed) == app
}

test "a gentle match is saved with its rivals" {
  var app = App.new(14, is_match: true, rivals: :gentle)
  for _ in 0..2 { take_step(edit app) }
  unsealed = `{"valley":14,"rivals":"gentle","seasons":[{"gates":[3,4],"releases":0}]}`
  text = `{"check":"caf835a900000048","match":` + unsealed + `,"game":"sluice"}`
  expect SavedMatch.of(app).encode() == text and resume_text(text) == app
  expect resume_text(unsealed) == app
}

test "stopping at any step of any match changes nothing" (
  valley_number: u64,
  choices: [u8; 36],
  stop_after: u8,
) {
  for rivals in Rivals.all {
    var app = App.new(valley_number, is_match: true, rivals: rivals)
    steps = Int(stop_after) % (steps_per_match + 1)
    for step in 0..steps { take_step(edit app, Int(choices[step / 4 % 36])) }
    expect resume_text(SavedMatch.of(app).encode()) == app
  }
}

test "a match that's resumed after every step ends as one that never stopped" {
  set_time_limit(120s)
  rivals = each(Rivals.all)
  var app = App.new(2, is_match: true, rivals: rivals)
  for _ in 0..steps_per_match {
    take_step(edit app)
    resumed = resume_text(SavedMatch.of(app).encode())
    expect resumed == app
    app = resumed
  }

  expect app == match_after(2, seasons: 3, rivals: rivals)
}

test "a tried gate is let go, and a release that was running starts again" {
  var app = App.new(2, is_match: true, rivals: :usual)
  app.select(5)
  expect SavedMatch.of(app).resume() == App.new(2, is_match: true, rivals: :usual)

  for _ in 0..3 { take_step(edit app) }
  before = copy app
  for _ in 0..10 { app.advance_water() }
  expect SavedMatch.of(app).resume() == before
}

test "one damaged digit doesn't name another winner" {
  text = SavedMatch.of(match_after(3, seasons: 3, rivals: :gentle)).encode()
  app = resume_text(text)
  expect totals(app).sacks == [148, 199, 182] and totals(app).leaders() == [:mara]

  // This is season 1's last move, from a to b.
  (start, some(rest)) = text.cut_text("4,2,0]") else panic("it isn't in {text}")
  expect resume_text("{start}4,2,1]{rest}") fails :damaged
}

fn check_refused_or_same(damaged: [u8], app: App) {
  resumed = SavedMatch.decode(damaged).resume() catch _ { return }
  expect resumed == app
}

test "a save with any one byte changed, added or lost is refused, or opens as the same match" {
  set_time_limit(120s)
  app = each(
    match_after(3, seasons: 3, rivals: :gentle),
    App.new(2, is_match: true, rivals: :usual),
  )
  good = SavedMatch.of(app).encode().into_bytes()
  for at in 0..=good.size {
    (before, after) = (good[..at], good[min(at + 1, good.size)..])
    check_refused_or_same(before + after, app)
    for byte in 0..256 {
      check_refused_or_same(before + [u8(byte)] + after, app)
      check_refused_or_same(before + [u8(byte)] + good[at..], app)
    }
  }
}

test "a file that's cut short anywhere is refused" {
  saved = SavedMatch.of(match_after(2, seasons: 3))
  (text, unsealed) = (saved.encode(), json.encode(saved))
  expect resume_text("") fails :empty
  for end in 1..unsealed.size { expect resume_text(unsealed[..end]) fails :not_a_match }

  // With less than this, nothing says that it was a save.
  start = `{"check":"`
  for end in 1..start.size { expect resume_text(text[..end]) fails :not_a_match }
  for end in start.size..text.size { expect resume_text(text[..end]) fails :damaged }
}

test "a file that isn't a saved match is refused" {
  text = each(
    "hello",
    `{}`,
    `{"valley":2}`,
    `{"valley":-2,"seasons":[{"gates":[],"releases":0}]}`,
    `{"valley":2,"seasons":[{"gates":[-1],"releases":0}]}`,
    `{"valley":2,"seasons":[{"gates":[],"releases":0}],"banked":99}`,
    `{"valley":2,"rivals":"fierce","seasons":[{"gates":[],"releases":0}]}`,
    `{"valley":2,"seasons":[{"gates":[],"releases":0}]}hello`,
  )

  expect resume_text(text) fails :not_a_match
  expect resume_text(seal(text)) fails :not_a_match
}

// In valley 2, you close a, Mara opens d and Osk opens a.
fn valley_2(seasons: Str) -> Text { `{"valley":2,"seasons":[` + seasons + "]}" }

test "play that the rules don't allow is refused" {
  seasons = each(
    "",                                                          // no season
    `{"gates":[16],"releases":0}`,                               // no such gate
    `{"gates":[0,0],"releases":0}`,                              // Mara reverses your move
    `{"gates":[0,3,0,4,0,0],"releases":1}`,                      // you reverse Osk's
    `{"gates":[0,4],"releases":0}`,                              // not the gate that Mara picks
    `{"gates":[0,3],"releases":1}`,                              // a release before Osk has moved
    `{"gates":[0,3,0],"releases":2}`,                            // a release that runs twice
    `{"gates":[0,3,0,4],"releases":0}`,                          // a release that's skipped
    `{"gates":[0,3,0],"releases":1},{"gates":[],"releases":0}`,  // a season that's cut off
  )

  expect resume_text(valley_2(seasons)) fails :illegal_play
  expect resume_text(seal(valley_2(seasons))) fails :illegal_play
}

// In valley 1, the usual Osk opens with gate 0, and the gentle one with gate 6.
test "a move that only the other kind of rival would choose is refused" {
  text = each(
    `{"valley":1,"seasons":[{"gates":[6],"releases":0}]}`,
    `{"valley":1,"rivals":"gentle","seasons":[{"gates":[0],"releases":0}]}`,
  )

  expect resume_text(text) fails :illegal_play
}

test "nothing can be played after a harvest, or after the third season" {
  var saved = SavedMatch.of(match_after(2, seasons: 3))
  match each(0..3) {
    0 => saved.seasons[each(0..3)].gates.push(5)
    1 => saved.seasons[each(0..3)].releases += 1
    else => saved.seasons.push(SavedSeason { gates: [], releases: 0 })
  }

  expect saved.resume() fails :illegal_play
}
