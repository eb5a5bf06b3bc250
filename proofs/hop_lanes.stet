// Relates the waits in a ChannelGraph to the hops that have been placed.

part of gridlock

// These are all the waits that the routes make, and no others.
spec fn are_waits_of(waits: [Wait], routes: [Route]) -> Bool {
  has_waits_of(waits, routes) and are_made_by(waits, routes)
}

// The route makes this wait somewhere after the start of this hop.
spec fn makes_from(start: Int, route: Route, wait: Wait) -> Bool {
  start >= 0 and any i in start + 1..route.channels.size { wait_before(i, route) == wait }
}

spec fn wait_before(hop: Int, route: Route) -> Wait {
  require 1 <= hop < route.channels.size

  Wait { held: route.channels[hop - 1], wanted: route.channels[hop] }
}

// Each of the waits is made by an earlier route, or by this one from `start` on.
spec fn are_made_so_far(waits: [Wait], start: Int, route: Route, earlier: [Route]) -> Bool {
  every wait in waits {
    makes_from(start, route, wait) or any other in earlier { makes(other, wait) }
  }
}

spec fn has_waits_so_far(waits: [Wait], start: Int, route: Route, earlier: [Route]) -> Bool {
  start >= 0
    and has_waits_of(waits, earlier)
    and every i in start + 1..route.channels.size { waits.has(wait_before(i, route)) }
}

spec fn are_waits_so_far(waits: [Wait], start: Int, route: Route, earlier: [Route]) -> Bool {
  are_made_so_far(waits, start, route, earlier) and has_waits_so_far(waits, start, route, earlier)
}

proof fn blocked_hop_does_not_fit(
  hop: Int,
  lane: Size,
  route: Route,
  earlier: [Route],
  waits: [Wait],
) {
  require 0 <= hop, hop + 1 < route.channels.size, are_made_so_far(waits, hop + 1, route, earlier)
  require is_blocked(route.channels[hop].link, lane, route.channels[hop + 1], waits)
  claim not hop_fits(hop, lane, route, earlier)

  rest = rest_of(route, hop, lane)

  prove every wait in waits {
    if makes_from(hop + 1, route, wait) { makes(rest, wait) }
  }
}

proof fn accepted_hop_fits(hop: Int, route: Route, earlier: [Route], graph: ChannelGraph) {
  require 0 <= hop < route.channels.size, has_waits_so_far(graph.waits, hop, route, earlier)
  claim hop_fits(hop, route.channels[hop].lane, route, earlier)

  rest = rest_of(route, hop, route.channels[hop].lane)
  accepted_routes_are_safe(graph, earlier + [rest])
}

// The hop was the first to fit beside some of the waits before it, and the graph has accepted it.
proof fn first_fit_is_first_lane(
  hop: Int,
  route: Route,
  earlier: [Route],
  counts: LaneCounts,
  before: [Wait],
  graph: ChannelGraph,
) {
  require 0 <= hop < route.channels.size, are_made_so_far(before, hop + 1, route, earlier)
  require has_waits_so_far(graph.waits, hop, route, earlier)

  spec channel = route.channels[hop]

  require is_first_fit(channel, route.channels.get(hop + 1), count_on(channel.link, counts), before)

  claim is_in_first_lane(hop, route, earlier, counts)

  accepted_hop_fits(hop, route, earlier, graph)
  if route.channels.get(hop + 1) is some(next) {
    prove every lane in 0..count_on(channel.link, counts) {
      if is_tried_before(lane, channel.lane, next.lane) { not hop_fits(hop, lane, route, earlier) }
    } by {
      blocked_hop_does_not_fit(hop, lane, route, earlier, before)
    }
  }
}

spec fn with_hop(route: Route, hop: Int, channel: Channel) -> Route {
  require 0 <= hop < route.channels.size

  Route { ..route, channels: route.channels.with_item_at(hop, channel) }
}

// The routes have the same path, and the same lanes from `start` on.
spec fn end_alike(start: Int, a: Route, b: Route) -> Bool {
  start >= 0
    and has_same_path(a, b)
    and every i in start..a.channels.size { a.channels[i] == b.channels[i] }
}

// Whether a hop fits depends only on the hops after it.
proof fn rests_are_alike(hop: Int, a: Route, b: Route) {
  require 0 <= hop < a.channels.size, end_alike(hop + 1, a, b)
  claim every lane: Size { rest_of(a, hop, lane) == rest_of(b, hop, lane) }
}

proof fn first_lane_carries_over(
  hop: Int,
  a: Route,
  b: Route,
  earlier: [Route],
  counts: LaneCounts,
) {
  require 0 <= hop < a.channels.size,
    end_alike(hop, a, b),
    is_in_first_lane(hop, a, earlier, counts)
  claim is_in_first_lane(hop, b, earlier, counts)
}

proof fn first_fit_is_placed(
  hop: Int,
  channel: Channel,
  route: Route,
  earlier: [Route],
  counts: LaneCounts,
  before: [Wait],
  graph: ChannelGraph,
) {
  require 0 <= hop < route.channels.size, channel.link == route.channels[hop].link
  require is_placed_from(hop + 1, route, earlier, counts),
    are_waits_so_far(before, hop + 1, route, earlier)

  spec next = route.channels.get(hop + 1)
  spec moved = with_hop(route, hop, channel)

  require is_first_fit(channel, next, count_on(channel.link, counts), before)
  require graph.waits
    == if next is some(wanted) { before + [Wait { held: channel, wanted }] } else { before }

  claim is_placed_from(hop, moved, earlier, counts)
  claim are_waits_so_far(graph.waits, hop, moved, earlier)

  prove every i in hop + 2..route.channels.size { wait_before(i, moved) == wait_before(i, route) }

  first_fit_is_first_lane(hop, moved, earlier, counts, before, graph)
  prove every i in hop + 1..route.channels.size { is_in_first_lane(i, moved, earlier, counts) } by {
    first_lane_carries_over(i, route, moved, earlier, counts)
  }
}

proof fn no_fit_is_stuck(
  hop: Int,
  moved: Route,
  route: Route,
  earlier: [Route],
  counts: LaneCounts,
  waits: [Wait],
) {
  require 0 <= hop < route.channels.size, has_same_path(moved, route)
  require is_placed_from(hop + 1, moved, earlier, counts),
    are_made_so_far(waits, hop + 1, moved, earlier)

  spec link = route.channels[hop].link

  require has_no_fit(link, moved.channels.get(hop + 1), count_on(link, counts), waits)

  claim is_stuck(route, link, earlier, counts)

  prove every lane in 0..count_on(link, counts) { not hop_fits(hop, lane, moved, earlier) } by {
    blocked_hop_does_not_fit(hop, lane, moved, earlier, waits)
  }
}

proof fn whole_route_is_placed(route: Route, earlier: [Route], counts: LaneCounts, waits: [Wait]) {
  require is_placed_from(0, route, earlier, counts), are_waits_so_far(waits, 0, route, earlier)
  claim are_waits_of(waits, earlier + [route]) and are_within([route], counts)
}

proof fn hop_assignment_grows(placed: [Route], route: Route, routes: [Route], counts: LaneCounts) {
  require placed.size < routes.size, is_hop_assignment(placed, routes[..placed.size], counts)
  require has_same_path(route, routes[placed.size]), is_placed_from(0, route, placed, counts)
  claim is_hop_assignment(placed + [route], routes[..placed.size + 1], counts)
}
