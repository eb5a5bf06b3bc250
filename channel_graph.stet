// A graph of waits across all lanes, which refuses any wait that would close a circle.

part of gridlock

type ChannelGraph {
  graph: AcyclicGraph = AcyclicGraph(),
  // Channels are numbered as they're met, so that a lane costs nothing until it's tried.
  numbers: Map<Channel, Size> = Map(),
  // The waits that it has accepted, and the channel that has each number.
  waits: ProofOnly<List<Wait>> = proof_only([]),
  channels: ProofOnly<List<Channel>> = proof_only([]),
}
  claim @channels.size == @numbers.size and are_numbers(@numbers, @channels)
  claim are_numbered(@waits, @graph.edges, @channels)

// Adds the wait, or returns false if it would close a circle.
fn ChannelGraph.try_add(edit self, wait: Wait) -> Bool {
  claim @waits == if result { old @waits + [wait] } else { old @waits }
  claim result or closes_circle(wait, @waits)

  held = @number_of(wait.held)
  wanted = @number_of(wait.wanted)
  spec edges = @graph.edges + [Edge { from: held, to: wanted }]
  proof cycle_is_circle(wait, @waits, edges, @channels)
  if not @graph.try_add_path([held, wanted]) { return false }
  @waits = proof_only(@waits + [wait])
  true
}

fn ChannelGraph.number_of(edit self, channel: Channel) -> Size {
  claim @waits == old @waits and (old @channels).is_prefix_of(@channels)
  claim @channels.get(result) == channel

  spec is_new = not @numbers.has(channel)
  @channels = proof_only(if is_new { @channels + [channel] } else { @channels })
  @numbers.get_or_insert(channel, @numbers.size)
}

// Chooses a lane for a hop on this link, and adds its wait on the hop after it, if there is one.
// Returns none if none of the link's lanes will do.
fn ChannelGraph.place_hop(edit self, link: Size, count: LaneCount, next: Channel?) -> Channel? {
  claim match result {
    some(held) => held.link == link
      and is_first_fit(held, next, count, old @waits)
      and @waits
        == if next is some(wanted) { old @waits + [Wait { held, wanted }] } else { old @waits }
    none => @waits == old @waits and has_no_fit(link, next, count, @waits)
  }

  wanted = next else return if count > 0 { Channel { link, lane: 0 } } else { none }

  // However large the count is, this stops by the first lane that nothing waits on.
  for lane in wanted.lane..count {
    held = Channel { link, lane }
    if @try_add(Wait { held, wanted }) { return held }
  }

  for lane in reverse 0..min(wanted.lane, count) {
    invariant @waits == old @waits

    held = Channel { link, lane }
    if @try_add(Wait { held, wanted }) { return held }
  }

  none
}
