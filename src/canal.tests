// The top junction feeds field 0, a lower junction and the drain. The lower one feeds fields 1
// and 2.
fn sample(closed: [Size]) -> Canal {
  gates: List<Gate> = [
    Gate { from: 0, to: :field(0) },
    Gate { from: 0, to: :junction(1) },
    Gate { from: 0, to: :drain },
    Gate { from: 1, to: :field(1) },
    Gate { from: 1, to: :field(2) },
  ]
  var canal = Canal.new([:left, :right], gates, 3)
  for gate in closed { canal.toggle(gate) }
  canal
}

test "water divides at each junction, with the odd units to that junction's side" {
  expect sample([]).flow(20)
    == Flow { reaching: [20, 7], through: [7, 7, 6, 3, 4], soaking: [7, 3, 4], drained: 6 }
}

test "closing a gate sends its water to the neighbors" {
  expect sample([0]).flow(20).soaking == [0, 5, 5]
  expect sample([2]).flow(20).soaking == [10, 5, 5]
  expect sample([4]).flow(20).soaking == [7, 7, 0]
}

test "an odd unit skips a closed gate" { expect sample([0]).flow(1).through == [0, 1, 0, 0, 1] }

test "a junction with no open gate spills to the drain" {
  lower = sample([3, 4]).flow(20)
  expect lower.soaking == [7, 0, 0] and lower.drained == 13
  expect sample([0, 1, 2]).flow(20).drained == 20
}

test "each of several releases has its own odd units" {
  expect sample([]).soaking_from([1, 1, 1]) == [3, 0, 0]
  expect sample([]).soaking_from([3]) == [1, 0, 1]
}

test "moving a gate twice puts it back" { expect sample([3, 3]) == sample([]) }

// A slow model: units go down one at a time, and each junction deals them to its open gates like
// cards, starting from its arrow's side. Returns what each field gets, and then what the drain
// does.
fn dealt(canal: Canal, release: Size) -> List<Size> {
  var totals: List<Size> = List.filled(canal.field_count + 1, 0)
  var passed = List.filled(canal.junctions.size, 0)
  for _ in 0..release {
    var place = Outlet.junction(0)
    while place is :junction(here) {
      var open = canal.gates.filter(gate => gate.from == here and gate.is_open)
      if canal.junctions[here] is :right { open.reverse() }
      place = if open.is_empty() { :drain } else { open[passed[here] % open.size].to }
      passed[here] += 1
    }

    totals[if place is :field(field) { field } else { canal.field_count }] += 1
  }

  totals
}

type Small = Size where it < 4

// Channels may rejoin here, and a junction may have any number of gates.
test "a release ends where dealing it by units would" (
  sides: [Side; 4],
  channels: List<(Small, Small, Bool, Bool)>,
  release: u8,
) {
  gates = channels.map(((from, target, ends_here, is_open)) => {
    to: Outlet = if ends_here {
      :field(target)
    } else if target > from {
      :junction(target)
    } else {
      :drain
    }

    Gate { from, to, is_open }
  })

  canal = Canal.new(copy sides[..], gates, 4)
  flow = canal.flow(release)
  expect flow.soaking + [flow.drained] == dealt(canal, release)
}
