// The canal's junctions and gates, and where a release of water goes.
import ./junction { Side, divide }

// Where the channel below a gate leads. Junctions and fields are numbered from 0.
pub type Outlet = junction(Size) | field(Size) | drain

// A gate lets water out of the junction `from`.
pub data Gate { from: Size, to: Outlet, is_open: Bool = true }

// Water enters at junction 0. Each junction is described by the side that gets its odd units, and
// its gates are listed from left to right.
pub type Canal {
  pub readonly junctions: List<Side>,
  pub readonly gates: List<Gate>,
  pub readonly field_count: Size,
} where junctions.size >= 1, gates.all(gate => runs_downhill(gate, junctions.size, field_count))

// Where the water of one release goes. The first three lists are by junction, gate and field.
pub data Flow { reaching: List<Size>, through: List<Size>, soaking: List<Size>, drained: Size = 0 }

// A channel has to lead to a place that exists, and never back up the hill.
fn runs_downhill(gate: Gate, junction_count: Size, field_count: Size) -> Bool {
  gate.from < junction_count and match gate.to {
    :junction(next) => gate.from < next < junction_count
    :field(field) => field < field_count
    :drain => true
  }
}

// Whether this is the canal `before` with that one gate moved, and the same arrows and channels.
pub spec fn Canal.differs_by(self, before: Canal, gate: Int) -> Bool {
  @junctions == before.junctions
    and @field_count == before.field_count
    and @gates.size == before.gates.size
    and every number, was in before.gates {
      @gates[number] == Gate { ..was, is_open: was.is_open != (number == gate) }
    }
}

pub fn Canal.new(take junctions: List<Side>, take gates: List<Gate>, field_count: Size) -> Canal {
  Canal { junctions, gates, field_count }
}

// Opens a closed gate, or closes an open one.
pub fn Canal.toggle(edit self, gate: Size) {
  require gate < @gates.size
  claim @differs_by(old self, gate)

  @gates[gate].is_open = not @gates[gate].is_open
}

pub fn Canal.toggled(self, gate: Size) -> Canal {
  require gate < @gates.size
  claim result.differs_by(self, gate)

  var changed = self
  changed.toggle(gate)
  changed
}

// Returns the numbers of a junction's gates, from left to right.
pub fn Canal.gates_of(self, junction: Size) -> List<Size> {
  claim every gate in result { gate < @gates.size }
  claim every number, gate in @gates { result.has(number) == (gate.from == junction) }

  var found = List<Size>()
  for number, gate in @gates {
    if gate.from == junction { found.push(number) }
  }

  found
}

pub fn Canal.open_gates(self, junction: Size) -> List<Size> {
  claim every gate in result { gate < @gates.size }
  claim every number, gate in @gates {
    result.has(number) == (gate.from == junction and gate.is_open)
  }

  @gates_of(junction).filter(gate => @gates[gate].is_open)
}

// Follows a release downhill. A junction with no open gate spills its water to the drain.
pub fn Canal.flow(self, release: Size) -> Flow {
  // Every unit ends in a field or the drain.
  claim result.soaking.size == @field_count and result.soaking.sum() + result.drained == release

  // Nothing passes a closed gate.
  claim result.through.size == @gates.size
  claim every number, gate in @gates { gate.is_open or result.through[number] == 0 }

  var flow = Flow {
    reaching: List.filled(@junctions.size, 0),
    through: List.filled(@gates.size, 0),
    soaking: List.filled(@field_count, 0),
  }

  flow.reaching[0] = release

  for junction, odd_side in @junctions {
    invariant flow.reaching[junction..].sum() + flow.soaking.sum() + flow.drained == release

    water = flow.reaching[junction]
    open = @open_gates(junction)
    if open.is_empty() {
      flow.drained += water
      continue
    }

    shares = divide(water, open.size, odd_side)
    for place, share in shares {
      invariant flow.reaching[junction + 1..].sum() + flow.soaking.sum() + flow.drained
        == release - water + shares[..place].sum()

      gate = open[place]
      flow.through[gate] = share
      match @gates[gate].to {
        :junction(next) => flow.reaching[next] += share
        :field(field) => flow.soaking[field] += share
        :drain => flow.drained += share
      }
    }
  }

  flow
}

// Returns the water that each field would get from all of these releases, if no gate moved.
pub fn Canal.soaking_from(self, releases: [Size]) -> List<Size> {
  var totals: List<Size> = List.filled(@field_count, 0)
  for release in releases {
    for field, units in @flow(release).soaking { totals[field] += units }
  }

  totals
}
