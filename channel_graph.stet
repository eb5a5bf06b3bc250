// A graph of waits across all lanes, which refuses any wait that would close a circle.

part of gridlock

type ChannelGraph {
  graph: AcyclicGraph = AcyclicGraph(),
  // Channels are numbered as they're met, so that a lane costs nothing until it's tried.
  numbers: Map<Channel, Size> = Map(),
}

// Adds the wait, or returns false if it would close a circle.
fn ChannelGraph.try_add(edit self, wait: Wait) -> Bool {
  held = @number_of(wait.held)
  wanted = @number_of(wait.wanted)
  @graph.try_add_path([held, wanted])
}

fn ChannelGraph.number_of(edit self, channel: Channel) -> Size {
  @numbers.get_or_insert(channel, @numbers.size)
}

// Chooses a lane for a hop on this link, and adds its wait on the hop after it, if there is one.
// Returns none if none of the link's lanes will do.
fn ChannelGraph.place_hop(edit self, link: Size, count: LaneCount, next: Channel?) -> Channel? {
  wanted = next else return if count > 0 { Channel { link, lane: 0 } } else { none }

  // However large the count is, this stops by the first lane that nothing waits on.
  for lane in wanted.lane..count {
    held = Channel { link, lane }
    if @try_add(Wait { held, wanted }) { return held }
  }

  for lane in reverse 0..min(wanted.lane, count) {
    held = Channel { link, lane }
    if @try_add(Wait { held, wanted }) { return held }
  }

  none
}
