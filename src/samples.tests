// Helpers that several modules' tests share.
import ./app { App }
import ./canal { Canal, Gate }
import ./computer { Rivals }
import ./field { Farmer, Field, Harvests }
import ./valley { Valley }

// A season is 36 moves and 12 releases, and starting the next one is a step too.
pub const steps_per_season = 36 + 12
pub const steps_per_match = 3 * steps_per_season + 2

// A match on valley 2 as an earlier version saved it, with no seal. You have closed a.
pub const unsealed_match = `{"valley":2,"seasons":[{"gates":[0],"releases":0}]}`

// One junction, whose gates 0 to 2 lead to a field of yours, Mara's and Osk's, and whose gate 3
// leads to the drain. All are open, and each release is 12 units.
pub fn one_junction(wants: [Size; 3], first_mover: Farmer = :you) -> Valley {
  var gates = List.filled_by(3, field => Gate { from: 0, to: :field(field) })
  gates.push(Gate { from: 0, to: :drain })
  fields = Farmer.all.map(owner => Field { owner, crop: :rice, want: wants[Int(owner)] })
  Valley { canal: Canal.new([:left], gates, 3), fields, releases: [12; 12], first_mover }
}

// Makes the next move, runs the release or starts the next season. On your turn it moves the gate
// that's `wanted`, or the next if that's held. By default that's a or b, which is playing plainly.
pub fn take_step(edit app: App, wanted: Size = 0) {
  if app.is_between_seasons() { return app.start_next_season() }
  app.select(wanted % app.game.canal.gates.size)
  if app.pending_move() is none { app.step_selection(:right) }
  app.proceed()
}

// Plays plainly until this many seasons of a match have been harvested.
pub fn match_after(valley_number: u64, seasons: Size, rivals: Rivals = :usual) -> App {
  var app = App.new(valley_number, is_match: true, rivals: rivals)
  while app.seasons().count(season => season.stage() is :harvest) < seasons { take_step(edit app) }
  app
}

// Returns each farmer's sacks over all the seasons so far.
pub fn totals(app: App) -> Harvests { app.with_banked(app.game.harvests()) }
