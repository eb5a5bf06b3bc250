// Relates a ChannelGraph's numbered edges to circles of waits.

part of gridlock

spec fn are_numbers(numbers: Map<Channel, Size>, channels: [Channel]) -> Bool {
  (every channel, number in numbers { channels.get(number) == channel })
    and every number, channel in channels { numbers.get(channel) == number }
}

// Each edge joins the numbers of the channels of the wait at the same position.
spec fn are_numbered(waits: [Wait], edges: [Edge], channels: [Channel]) -> Bool {
  waits.size == edges.size and every i, edge in edges {
    channels.get(edge.from) == waits[i].held and channels.get(edge.to) == waits[i].wanted
  }
}

spec fn is_circle_of(channels: [Channel], waits: [Wait]) -> Bool {
  channels.size > 0 and every i in 0..channels.size { waits.has(wait_after(channels, i)) }
}

spec fn closes_circle(wait: Wait, waits: [Wait]) -> Bool {
  opaque
  any channels: List<Channel> { is_circle_of(channels, waits + [wait]) }
}

spec fn is_blocked(link: Size, lane: Size, wanted: Channel, waits: [Wait]) -> Bool {
  closes_circle(Wait { held: Channel { link, lane }, wanted }, waits)
}

// The link has this lane, and each that's tried before it would close a circle.
spec fn is_first_fit(held: Channel, next: Channel?, count: LaneCount, waits: [Wait]) -> Bool {
  held.lane < count and match next {
    none => held.lane == 0
    some(wanted) => every lane in 0..count {
      if is_tried_before(lane, held.lane, wanted.lane) {
        is_blocked(held.link, lane, wanted, waits)
      }
    }
  }
}

spec fn has_no_fit(link: Size, next: Channel?, count: LaneCount, waits: [Wait]) -> Bool {
  match next {
    none => count == 0
    some(wanted) => every lane in 0..count { is_blocked(link, lane, wanted, waits) }
  }
}

proof fn cycle_is_circle(wait: Wait, waits: [Wait], edges: [Edge], channels: [Channel]) {
  require are_numbered(waits + [wait], edges, channels)
  claim if has_cycle(edges) { closes_circle(wait, waits) }

  prove every numbers: List<Size> {
    if is_cycle_of(numbers, edges) { closes_circle(wait, waits) }
  } by {
    prove is_circle_of(numbers.map(number => channels.get(number) else wait.held), waits + [wait])
  }
}

// Each wait of the routes is one of these.
spec fn has_waits_of(waits: [Wait], routes: [Route]) -> Bool {
  every route in routes {
    every i in 1..route.channels.size {
      waits.has(Wait { held: route.channels[i - 1], wanted: route.channels[i] })
    }
  }
}

proof fn accepted_routes_are_safe(graph: ChannelGraph, routes: [Route]) {
  require has_waits_of(graph.waits, routes)
  claim is_safe(routes)

  ranks_rise(graph.graph)  // The graph keeps its channels in a topological order.
  ranked_routes_are_safe(routes, channel => graph.rank(channel))
}

spec fn ChannelGraph.rank(self, channel: Channel) -> Int {
  if @numbers.get(channel) is some(number) { -@graph.rank(number) } else { 0 }
}

// Each of these waits is made by one of the routes.
spec fn are_made_by(waits: [Wait], routes: [Route]) -> Bool {
  every wait in waits {
    any route in routes { makes(route, wait) }
  }
}
