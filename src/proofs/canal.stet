// What the proof of `Canal.flow` needs, and its callers don't.
part of canal

// Whether the gates of the junctions before this one have their shares, as do this one's open gates
// before `place`, while the rest are still dry.
spec fn Canal.is_shared_up_to(self, flow: Flow, junction: Int, place: Int) -> Bool {
  flow.through.size == @gates.size
    and flow.reaching.size == @junctions.size
    and every number, gate in @gates {
      is_done =
        gate.from < junction or (gate.from == junction and @open_before(junction, number) < place)
      flow.through[number] == if is_done { @share_of(number, flow.reaching[gate.from]) } else { 0 }
    }
}

// Water that's let into a dry channel counts toward the place that it leads, and no other.
proof fn filling_a_channel(canal: Canal, through: [Size], gate: Size, units: Size) {
  require through.size == canal.gates.size, gate < through.size, through[gate] == 0
  claim every place: Outlet {
    canal.led_to(place, through.with_item_at(gate, units))
      == canal.led_to(place, through) + if canal.gates[gate].to == place { units } else { 0 }
  }
}

// Tracing the channels uphill finds the same water that ran down them.
proof fn tracing_finds_the_flow(
  canal: Canal,
  flow: Flow,
  release: Size,
  junction: Size,
  end: Size,
) {
  require junction < canal.junctions.size, end <= canal.gates.size
  require canal.follows_channels(flow, release)
  require canal.is_shared_up_to(flow, canal.junctions.size, 0)
  decreases (junction, end)
  claim if junction > 0 {
    canal.traced_to(junction, release, end) == range_list(0, end).sum(number => {
      if canal.gates[number].to == :junction(junction) { flow.through[number] } else { 0 }
    })
  }

  claim if end == canal.gates.size {
    canal.traced_to(junction, release, end) == flow.reaching[junction]
  }

  if junction > 0 and end > 0 {
    tracing_finds_the_flow(canal, flow, release, junction, end - 1)
    gate = canal.gates[end - 1]
    if gate.to == :junction(junction) {
      tracing_finds_the_flow(canal, flow, release, gate.from, canal.gates.size)
    }
  }
}
