// The canal's junctions and gates, and where a release of water goes.
part proofs/canal

import ./junction { Side, divide, share_at }

// Where the channel below a gate leads. Junctions and fields are numbered from 0.
pub type Outlet = junction(Size) | field(Size) | drain

// A gate lets water out of the junction `from`.
pub data Gate { from: Size, to: Outlet, is_open: Bool = true }

// Water enters at junction 0. Each junction is described by the side that gets its odd units, and
// its gates are listed from left to right.
pub type Canal {
  pub readonly junctions: List<Side>,
  pub readonly gates: List<Gate>,
  pub readonly field_count: Size,
} where junctions.size >= 1, gates.all(gate => runs_downhill(gate, junctions.size, field_count))

// Where the water of one release goes. The first three lists are by junction, gate and field.
pub data Flow { reaching: List<Size>, through: List<Size>, soaking: List<Size>, drained: Size = 0 }

// A channel has to lead to a place that exists, and never back up the hill.
fn runs_downhill(gate: Gate, junction_count: Size, field_count: Size) -> Bool {
  gate.from < junction_count and match gate.to {
    :junction(next) => gate.from < next < junction_count
    :field(field) => field < field_count
    :drain => true
  }
}

// Whether this is the canal `before` with that one gate moved, and the same arrows and channels.
pub spec fn Canal.differs_by(self, before: Canal, gate: Int) -> Bool {
  @junctions == before.junctions
    and @field_count == before.field_count
    and @gates.size == before.gates.size
    and every number, was in before.gates {
      @gates[number] == Gate { ..was, is_open: was.is_open != (number == gate) }
    }
}

pub fn Canal.new(take junctions: List<Side>, take gates: List<Gate>, field_count: Size) -> Canal {
  Canal { junctions, gates, field_count }
}

// Opens a closed gate, or closes an open one.
pub fn Canal.toggle(edit self, gate: Size) {
  require gate < @gates.size
  claim @differs_by(old self, gate)

  @gates[gate].is_open = not @gates[gate].is_open
}

pub fn Canal.toggled(self, gate: Size) -> Canal {
  require gate < @gates.size
  claim result.differs_by(self, gate)

  var changed = self
  changed.toggle(gate)
  changed
}

// Returns the numbers of a junction's gates, from left to right.
pub fn Canal.gates_of(self, junction: Size) -> List<Size> {
  claim every gate in result { gate < @gates.size }
  claim every number, gate in @gates { result.has(number) == (gate.from == junction) }
  claim result == range_list(0, @gates.size).filter(gate => @gates[gate].from == junction)

  var found = List<Size>()
  for number, gate in @gates {
    if gate.from == junction { found.push(number) }
  }

  found
}

pub fn Canal.open_gates(self, junction: Size) -> List<Size> {
  claim every gate in result { gate < @gates.size }
  claim every number, gate in @gates {
    result.has(number) == (gate.from == junction and gate.is_open)
  }

  // They're listed once each, from left to right.
  claim result.size == @open_before(junction, @gates.size)
  claim every place, gate in result { @open_before(junction, gate) == place }

  @gates_of(junction).filter(gate => @gates[gate].is_open)
}

// How many of a junction's open gates have a number below `end`.
spec fn Canal.open_before(self, junction: Int, end: Int) -> Int {
  range_list(0, end).count(number => {
    @gates.get(number) is some(gate) and gate.from == junction and gate.is_open
  })
}

// What a gate lets through when this much water reaches its junction.
spec fn Canal.share_of(self, number: Int, water: Int) -> Int {
  gate = @gates.get(number) else return 0
  if not gate.is_open { return 0 }
  open_gates = @open_before(gate.from, @gates.size)
  share_at(water, open_gates, @junctions[gate.from], @open_before(gate.from, number))
}

// The water in all the channels that lead to a place, given what passes each gate.
spec fn Canal.led_to(self, place: Outlet, through: [Size]) -> Int {
  range_list(0, @gates.size).sum(number => {
    if @gates[number].to == place { through.get(number) else 0 } else { 0 }
  })
}

// Whether the release enters at the top, and every other junction and every field gets just what
// its channels bring.
spec fn Canal.follows_channels(self, flow: Flow, release: Int) -> Bool {
  flow.reaching.size == @junctions.size
    and flow.reaching[0] == release
    and (every junction in 1..@junctions.size {
      flow.reaching[junction] == @led_to(:junction(junction), flow.through)
    })
    and every field, water in flow.soaking { water == @led_to(:field(field), flow.through) }
}

// The water that reaches the junctions before `end` that have no open gate.
spec fn Canal.spilled(self, reaching: [Size], end: Int) -> Int {
  range_list(0, end).sum(junction => {
    if @open_before(junction, @gates.size) == 0 { reaching.get(junction) else 0 } else { 0 }
  })
}

// The water that a release brings to a junction, found by tracing its channels back up the hill.
// It counts the channels of the gates before `end`.
spec fn Canal.traced_to(self, junction: Int, release: Int, end: Int) -> Int {
  decreases (junction, end)

  if junction <= 0 { return release }
  gate = @gates.get(end - 1) else return 0
  earlier = @traced_to(junction, release, end - 1)
  if gate.to is :junction(next) and next == junction {
    earlier + @share_of(end - 1, @traced_to(gate.from, release, @gates.size))
  } else {
    earlier
  }
}

// The water that a release brings to a field. Unlike a Flow, this can be added up over a season.
pub spec fn Canal.brings(self, field: Int, release: Int) -> Int {
  range_list(0, @gates.size).sum(number => {
    gate = @gates[number]
    if gate.to is :field(fed) and fed == field {
      @share_of(number, @traced_to(gate.from, release, @gates.size))
    } else {
      0
    }
  })
}

// Follows a release downhill. A junction with no open gate spills its water to the drain.
pub fn Canal.flow(self, release: Size) -> Flow {
  // Every unit ends in a field or the drain.
  claim result.soaking.size == @field_count and result.soaking.sum() + result.drained == release

  // Nothing passes a closed gate.
  claim result.through.size == @gates.size
  claim every number, gate in @gates { gate.is_open or result.through[number] == 0 }

  // Each gate passes its share of the water at its junction, to the place that its channel leads.
  claim @follows_channels(result, release)
  claim every number, gate in @gates {
    result.through[number] == @share_of(number, result.reaching[gate.from])
  }

  claim every field, water in result.soaking { water == @brings(field, release) }

  // The drain gets only what's led to it, and what a junction with no open gate spills.
  claim result.drained
    == @led_to(:drain, result.through) + @spilled(result.reaching, @junctions.size)

  // Nobody is cheated: an open gate is never two units short of another at the same junction.
  claim every number, gate in @gates {
    every other, neighbor in @gates {
      if gate.is_open and neighbor.from == gate.from {
        result.through[number] >= result.through[other] - 1
      }
    }
  }

  var flow = Flow {
    reaching: List.filled(@junctions.size, 0),
    through: List.filled(@gates.size, 0),
    soaking: List.filled(@field_count, 0),
  }

  flow.reaching[0] = release

  for junction, odd_side in @junctions {
    invariant flow.reaching[junction..].sum() + flow.soaking.sum() + flow.drained == release
    invariant @follows_channels(flow, release) and @is_shared_up_to(flow, junction, 0)
    invariant flow.drained == @led_to(:drain, flow.through) + @spilled(flow.reaching, junction)

    water = flow.reaching[junction]
    open = @open_gates(junction)
    if open.is_empty() {
      flow.drained += water
      continue
    }

    shares = divide(water, open.size, odd_side)
    for place, share in shares {
      invariant flow.reaching[junction + 1..].sum() + flow.soaking.sum() + flow.drained
        == release - water + shares[..place].sum()
      invariant flow.reaching[junction] == water
      invariant @follows_channels(flow, release) and @is_shared_up_to(flow, junction, place)
      invariant flow.drained == @led_to(:drain, flow.through) + @spilled(flow.reaching, junction)

      gate = open[place]
      proof filling_a_channel(self, flow.through, gate, share)
      flow.through[gate] = share
      match @gates[gate].to {
        :junction(next) => flow.reaching[next] += share
        :field(field) => flow.soaking[field] += share
        :drain => flow.drained += share
      }
    }
  }

  prove every junction in 0..@junctions.size {
    flow.reaching[junction] == @traced_to(junction, release, @gates.size)
  } by {
    tracing_finds_the_flow(self, flow, release, junction, @gates.size)
  }

  flow
}

// Returns the water that each field would get from all of these releases, if no gate moved.
pub fn Canal.soaking_from(self, releases: [Size]) -> List<Size> {
  claim result.size == @field_count
  claim every field, water in result { water == releases.sum(release => @brings(field, release)) }

  var totals: List<Size> = List.filled(@field_count, 0)
  for release in releases {
    for field, units in @flow(release).soaking { totals[field] += units }
  }

  totals
}
