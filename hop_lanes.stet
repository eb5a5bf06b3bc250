// Gives each hop of a route its own lane, so that a few lanes are enough.

part of gridlock

// The route at this position can't be placed, since its hop on this link found no lane.
pub data NoLaneForRoute { route: Size, link: Size }

NoLaneForRoute is Shown {
  fn text(self) -> Text {
    "ran out of lanes: route {@route} found none on link {@link}"
  }
}

// Returns the same routes in the same order, safe, and in lanes that their links have. If they came
// that way, they're unchanged.
//
// Otherwise they're placed in order, each from its last hop back. The last hop takes lane 0. Each
// earlier one tries the lane of the hop after it, then the higher lanes going up, then the lower
// ones going down, and takes the first in which its wait closes no circle.
pub fn Network.assign_hop_lanes(self, routes: [Route], counts: LaneCounts) -> List<Route>
    fails BadLaneCounts | BadRoute | NoLaneForRoute {
  spec are_valid = @has_counts(counts) and every route in routes { @has_path(route) }
  spec are_kept = are_within(routes, counts) and is_safe(routes)

  claim never panics
  claim terminates
  claim if succeeds { have_same_paths(result, routes) }
  claim if succeeds { is_safe(result) and are_within(result, counts) }
  claim if are_valid and are_kept { succeeds and result == routes }
  claim if succeeds and not are_kept { is_hop_assignment(result, routes, counts) }

  // The failures come in this order, and each is true.
  claim (fails BadLaneCounts) == not @has_counts(counts)
  claim if fails BadLaneCounts(problem) { @is_miscounted(problem, counts) }
  claim (fails BadRoute) == (@has_counts(counts) and not are_valid)
  claim if fails BadRoute { route, flaw } {
    @is_first_broken(route, routes) and @has_flaw(routes[route], flaw)
  }

  claim if fails NoLaneForRoute { route, link } { runs_out(route, link, routes, counts) }
  claim if are_valid and every route in routes { is_ample(route, counts) } { succeeds }

  @validate_counts(counts)
  @validate(routes)
  is_within_lanes = routes.all(route => route.channels.all(channel => counts.has(channel)))
  if is_within_lanes and has_no_circle(wait_graph(routes), proof_only(routes)) {
    return copy routes
  }

  var placed = List<Route>(), graph = ChannelGraph {}
  for number, route in routes {
    invariant is_hop_assignment(placed, routes[..number], counts) and are_within(placed, counts)
    invariant are_waits_of(graph.waits, placed)

    spec earlier = placed
    proof ample_routes_never_run_out(number, routes, counts)
    placed.push(place_route(route, number, counts, edit graph, proof_only(placed)))
    proof hop_assignment_grows(earlier, placed[number], routes, counts)
  }

  proof accepted_routes_are_safe(graph, placed)
  placed
}

// Assigning the same routes again, with the counts that their answer needs, gives the same answer.
pub proof fn needed_lanes_give_same_answer(network: Network, routes: [Route], counts: LaneCounts) {
  claim if network.assign_hop_lanes(routes, counts) returns placed {
    network.assign_hop_lanes(routes, :per_link(network.lanes_needed(placed))) == placed
  }

  if network.assign_hop_lanes(routes, counts) returns placed {
    prove every route in placed { network.has_path(route) }
    needed = LaneCounts.per_link(network.lanes_needed(placed))
    if not (are_within(routes, counts) and is_safe(routes)) {
      fewer_lanes_will_do(placed, routes, counts, needed)
      rule_has_one_outcome(placed, routes, needed)
    }
  }
}

fn has_no_circle(waits: Set<Wait>, routes: ProofOnly<List<Route>>) -> Bool {
  proved require is_wait_graph(waits, routes)
  claim result == is_safe(routes)

  match order_channels(waits) {
    :ranked(ranks) => {
      proof ranked_routes_are_safe(routes, channel => ranks.get(channel) else 0)
      true
    }
    :cycle(channels) => {
      prove is_circle(channels, routes)
      false
    }
  }
}

fn place_route(
  route: Route,
  number: Size,
  counts: LaneCounts,
  edit graph: ChannelGraph,
  earlier: ProofOnly<List<Route>>,
) -> Route fails NoLaneForRoute {
  proved require every channel in route.channels { is_counted(channel.link, counts) }
  proved require are_waits_of(graph.waits, earlier)
  claim if succeeds {
    has_same_path(result, route)
      and is_placed_from(0, result, earlier, counts)
      and are_waits_of(graph.waits, earlier + [result])
      and are_within([result], counts)
  }

  claim if fails NoLaneForRoute { route: named, link } {
    named == number and is_stuck(route, link, earlier, counts)
  }

  var moved = route
  for hop in reverse 0..route.channels.size {
    invariant has_same_path(moved, route)

    // The later hops keep the rule, and the graph has just the waits that have been placed.
    invariant is_placed_from(hop, moved, earlier, counts)
      and are_waits_so_far(graph.waits, hop, moved, earlier)

    spec before = graph.waits
    link = route.channels[hop].link
    channel = graph.place_hop(link, counts.on(link), moved.channels.get(hop + 1)) else {
      proof no_fit_is_stuck(hop, moved, route, earlier, counts, before)
      fail NoLaneForRoute { route: number, link }
    }

    proof first_fit_is_placed(hop, channel, moved, earlier, counts, before, graph)
    moved.channels[hop] = channel
  }

  moved
}

pub spec fn have_same_paths(a: [Route], b: [Route]) -> Bool {
  a.size == b.size and every i in 0..a.size { has_same_path(a[i], b[i]) }
}

// Each of the route's links has a lane for each of its hops.
pub spec fn is_ample(route: Route, counts: LaneCounts) -> Bool {
  every channel in route.channels { route.channels.size <= count_on(channel.link, counts) }
}

// Each hop of each route is in the lane that the rule gives it, beside the routes before it.
pub spec fn is_hop_assignment(placed: [Route], routes: [Route], counts: LaneCounts) -> Bool {
  have_same_paths(placed, routes)
    and every i, route in placed { is_placed_from(0, route, placed[..i], counts) }
}

pub spec fn is_placed_from(start: Int, route: Route, earlier: [Route], counts: LaneCounts) -> Bool {
  start >= 0
    and every hop in start..route.channels.size { is_in_first_lane(hop, route, earlier, counts) }
}

// A last hop is in lane 0, and any other is in the first of its link's lanes in which it fits.
pub spec fn is_in_first_lane(hop: Int, route: Route, earlier: [Route], counts: LaneCounts) -> Bool {
  opaque

  require 0 <= hop < route.channels.size

  channel = route.channels[hop]
  count = count_on(channel.link, counts)
  channel.lane < count
    and hop_fits(hop, channel.lane, route, earlier)
    and match route.channels.get(hop + 1) {
      none => channel.lane == 0
      some(next) => every lane in 0..count {
        if is_tried_before(lane, channel.lane, next.lane) {
          not hop_fits(hop, lane, route, earlier)
        }
      }
    }
}

// Lanes are tried from `start` going up, and then from just below it going down.
pub spec fn is_tried_before(lane: Int, other: Int, start: Int) -> Bool {
  if other >= start { start <= lane < other } else { lane > other }
}

// In this lane, the hop closes no circle with the earlier routes and the hops that follow it.
pub spec fn hop_fits(hop: Int, lane: Size, route: Route, earlier: [Route]) -> Bool {
  require 0 <= hop < route.channels.size

  not has_circle(earlier + [rest_of(route, hop, lane)])
}

pub spec fn has_circle(routes: [Route]) -> Bool {
  opaque
  any channels: List<Channel> { is_circle(channels, routes) }
}

// The route without the channels before this hop, which has moved to this lane.
pub spec fn rest_of(route: Route, hop: Int, lane: Size) -> Route {
  require 0 <= hop < route.channels.size

  Route {
    ..route,
    channels: [Channel { link: route.channels[hop].link, lane }] + route.channels[hop + 1..],
  }
}

// The rule places all the routes before this one, and then finds no lane for its hop on this link.
pub spec fn runs_out(number: Size, link: Size, routes: [Route], counts: LaneCounts) -> Bool {
  number < routes.size and any earlier: List<Route> {
    is_hop_assignment(earlier, routes[..number], counts)
      and is_stuck(routes[number], link, earlier, counts)
  }
}

pub spec fn is_stuck(route: Route, link: Size, earlier: [Route], counts: LaneCounts) -> Bool {
  opaque
  any moved: Route {
    has_same_path(moved, route) and any hop, channel in moved.channels {
      channel.link == link and is_stuck_at(hop, moved, earlier, counts)
    }
  }
}

// The later hops have been placed. This one's link has no lanes, or each would close a circle.
pub spec fn is_stuck_at(hop: Int, route: Route, earlier: [Route], counts: LaneCounts) -> Bool {
  require 0 <= hop < route.channels.size

  is_placed_from(hop + 1, route, earlier, counts)
    and every lane in 0..count_on(route.channels[hop].link, counts) {
      hop + 1 < route.channels.size and not hop_fits(hop, lane, route, earlier)
    }
}
