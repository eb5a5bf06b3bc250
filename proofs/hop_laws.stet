// Why the rule for hops has just one outcome, and why it can't run out of ample lanes.

part of gridlock

// Each hop has just one first lane, so two placements of a path agree as far back as both go.
proof fn placements_agree(start: Int, a: Route, b: Route, earlier: [Route], counts: LaneCounts) {
  require start <= a.channels.size, has_same_path(a, b)
  require is_placed_from(start, a, earlier, counts), is_placed_from(start, b, earlier, counts)
  claim end_alike(start, a, b)
  decreases a.channels.size - start

  if start < a.channels.size {
    placements_agree(start + 1, a, b, earlier, counts)
    rests_are_alike(start, a, b)
  }
}

proof fn hop_assignments_agree(count: Int, a: [Route], b: [Route], counts: LaneCounts) {
  require 0 <= count <= min(a.size, b.size)
  require every i in 0..count {
    has_same_path(a[i], b[i])
      and is_placed_from(0, a[i], a[..i], counts)
      and is_placed_from(0, b[i], b[..i], counts)
  }

  claim a[..count] == b[..count]
  decreases count

  if count > 0 {
    hop_assignments_agree(count - 1, a, b, counts)
    placements_agree(0, a[count - 1], b[count - 1], a[..count - 1], counts)
  }
}

proof fn placed_route_is_not_stuck(
  placed: Route,
  route: Route,
  link: Size,
  earlier: [Route],
  counts: LaneCounts,
) {
  require has_same_path(placed, route), is_placed_from(0, placed, earlier, counts)
  claim not is_stuck(route, link, earlier, counts)

  prove every moved: Route {
    every hop in 0..moved.channels.size {
      if has_same_path(moved, route) { not is_stuck_at(hop, moved, earlier, counts) }
    }
  } by {
    if is_stuck_at(hop, moved, earlier, counts) {
      placements_agree(hop + 1, placed, moved, earlier, counts)
      rests_are_alike(hop, placed, moved)
    }
  }
}

// If the rule places all the routes, it does so in no other way, and doesn't also run out.
proof fn rule_has_one_outcome(placed: [Route], routes: [Route], counts: LaneCounts) {
  require is_hop_assignment(placed, routes, counts)
  claim every other: List<Route> {
    if is_hop_assignment(other, routes, counts) { other == placed }
  } by {
    hop_assignments_agree(routes.size, placed, other, counts)
  }

  claim every number: Size, link: Size { not runs_out(number, link, routes, counts) } by {
    if number < routes.size {
      placed_route_is_not_stuck(placed[number], routes[number], link, placed[..number], counts)
      prove every earlier: List<Route> {
        if is_hop_assignment(earlier, routes[..number], counts) { earlier == placed[..number] }
      } by {
        hop_assignments_agree(number, placed, earlier, counts)
      }
    }
  }
}

// Taking away lanes that no hop chose changes no choice.
proof fn fewer_lanes_will_do(
  placed: [Route],
  routes: [Route],
  counts: LaneCounts,
  fewer: LaneCounts,
) {
  require is_hop_assignment(placed, routes, counts), are_within(placed, fewer)
  require every link: Size { count_on(link, fewer) <= count_on(link, counts) }
  claim is_hop_assignment(placed, routes, fewer)
}

spec fn never_rises_from(start: Int, route: Route) -> Bool {
  start >= 0 and every i in start + 1..route.channels.size {
    route.channels[i].lane <= route.channels[i - 1].lane
  }
}

// While no wait leads to a higher lane, a circle stays in one lane. So a hop that's above the next
// can't close one.
proof fn higher_lane_fits(hop: Int, lane: Size, route: Route, earlier: [Route]) {
  require 0 <= hop, hop + 1 < route.channels.size, lane > route.channels[hop + 1].lane
  require never_rises_from(hop + 1, route), every other in earlier { never_rises_from(0, other) }
  require hop_fits(hop + 1, route.channels[hop + 1].lane, route, earlier)
  claim hop_fits(hop, lane, route, earlier)

  rest = rest_of(route, hop, lane)
  later = rest_of(route, hop + 1, route.channels[hop + 1].lane)
  prove every channels: List<Channel> {
    if is_circle(channels, earlier + [rest]) { is_circle(channels, earlier + [later]) }
  } by {
    circle_stays_in_lane(channels, earlier + [rest])
  }
}

proof fn circle_stays_in_lane(channels: [Channel], routes: [Route]) {
  require is_circle(channels, routes), every route in routes { never_rises_from(0, route) }
  claim every channel in channels { channel.lane == channels[0].lane }

  prove every i in 1..channels.size { channels[i].lane <= channels[i - 1].lane }
}

// With ample lanes, each hop is in the lane of the next, or the one above.
proof fn ample_lanes_never_rise(start: Int, route: Route, earlier: [Route], counts: LaneCounts) {
  require is_ample(route, counts), is_placed_from(start, route, earlier, counts)
  require every other in earlier { never_rises_from(0, other) }
  claim never_rises_from(start, route)
  claim if start < route.channels.size { route.channels[start].lane < route.channels.size - start }
  decreases route.channels.size - start

  if start + 1 < route.channels.size {
    ample_lanes_never_rise(start + 1, route, earlier, counts)
    higher_lane_fits(start, route.channels[start + 1].lane + 1, route, earlier)
  }
}

proof fn ample_routes_never_rise(count: Int, placed: [Route], counts: LaneCounts) {
  require 0 <= count <= placed.size
  require every i, route in placed {
    is_ample(route, counts) and is_placed_from(0, route, placed[..i], counts)
  }

  claim every route in placed[..count] { never_rises_from(0, route) }
  decreases count

  if count > 0 {
    ample_routes_never_rise(count - 1, placed, counts)
    ample_lanes_never_rise(0, placed[count - 1], placed[..count - 1], counts)
  }
}

proof fn ample_route_is_not_stuck(route: Route, link: Size, earlier: [Route], counts: LaneCounts) {
  require is_ample(route, counts), every other in earlier { never_rises_from(0, other) }
  claim not is_stuck(route, link, earlier, counts)

  prove every moved: Route {
    every hop in 0..moved.channels.size {
      if has_same_path(moved, route) { not is_stuck_at(hop, moved, earlier, counts) }
    }
  } by {
    if is_stuck_at(hop, moved, earlier, counts) and hop + 1 < moved.channels.size {
      ample_lanes_never_rise(hop + 1, moved, earlier, counts)
      higher_lane_fits(hop, moved.channels[hop + 1].lane + 1, moved, earlier)
    }
  }
}

proof fn ample_routes_never_run_out(number: Size, routes: [Route], counts: LaneCounts) {
  require number < routes.size
  claim if every route in routes { is_ample(route, counts) } {
    every link: Size { not runs_out(number, link, routes, counts) }
  }

  if every route in routes { is_ample(route, counts) } {
    prove every link: Size, earlier: List<Route> {
      if is_hop_assignment(earlier, routes[..number], counts) {
        not is_stuck(routes[number], link, earlier, counts)
      }
    } by {
      ample_routes_never_rise(number, earlier, counts)
      ample_route_is_not_stuck(routes[number], link, earlier, counts)
    }
  }
}
