// Moves routes into separate lanes, so that no lane has a circle.

part of gridlock

// The route at this position would have closed a circle in each of the lanes.
pub data OutOfLanes { route: Size, lane_count: Size }

// The route at this position takes a link twice, so it would wait on itself in any lane.
pub data RepeatedLink { route: Size, link: Size }

OutOfLanes is Shown {
  fn text(self) -> Text {
    "ran out of lanes: route {@route} doesn't fit with a lane count of {@lane_count}"
  }
}

RepeatedLink is Shown {
  fn text(self) -> Text {
    "route {@route} takes link {@link} twice, so no lane is safe for it"
  }
}

// Returns the same routes in the same order, each wholly in one of the lanes `0..lane_count`. The
// lanes that they came with are ignored.
//
// Each route takes the lowest lane in which it closes no circle. That may use more lanes than the
// best assignment would, but finding the best is NP-hard.
pub fn Network.assign_lanes(self, routes: [Route], lane_count: Size) -> List<Route>
    fails BadRoute | RepeatedLink | OutOfLanes {
  claim never panics
  claim terminates
  claim if succeeds {
    result.size == routes.size and every i, route in routes { has_same_path(result[i], route) }
  }

  claim if succeeds {
    every route in result { is_in_one_lane(route, lane_count) }
  }

  claim if succeeds { is_safe(result) }
  claim if succeeds { is_assignment(result, routes, lane_count) }

  spec are_valid = every route in routes { @has_path(route) }

  // It succeeds whenever each route in turn has a lane that it fits in.
  claim succeeds
    == (are_valid and any answer: List<Route> { is_assignment(answer, routes, lane_count) })

  // So it never refuses routes that could all share a lane, or that could each have their own.
  claim if are_valid and lane_count > 0 and is_safe(routes.map(route => moved_to(route, 0))) {
    succeeds
  }

  claim if fails OutOfLanes { route, .. } { lane_count <= route < routes.size }

  // Each failure is true of the route that it names.
  claim (fails BadRoute) == any route in routes { not @has_path(route) }
  claim if fails BadRoute { route, flaw } {
    @is_first_broken(route, routes) and @has_flaw(routes[route], flaw)
  }

  claim if fails RepeatedLink { route, link } {
    route < routes.size and takes_twice(routes[route], link)
  }

  claim if fails OutOfLanes { route, lane_count: count } {
    count == lane_count and route < routes.size and any earlier: List<Route> {
      is_assignment(earlier, routes[..route], lane_count)
        and is_left_out(routes[route], earlier, lane_count)
    }
  }

  @validate(routes)
  var placed = List<Route>(), graphs = List<AcyclicGraph>()
  for number, route in routes {
    invariant placed.size == number
      and graphs.size <= min(lane_count, number)
      and are_lanes_of(graphs, placed)

    invariant is_assignment(placed, routes[..number], lane_count)

    spec before = graphs
    proof full_lanes_are_unsafe(graphs, placed, route)
    proof refusal_is_final(graphs, placed, routes, lane_count)
    lane = choose_lane(route, number, lane_count, edit graphs)
    proof lanes_gain_route(before, graphs, placed, route, lane)
    proof acyclic_lanes_are_safe(graphs, placed + [moved_to(route, lane)])
    proof assignment_grows(placed, routes, lane, lane_count)
    placed.push(route.in_lane(lane))
  }

  placed
}

// Adds a route's waits to the graph of the lowest lane that will take them, which may be a new one.
fn choose_lane(
  route: Route,
  number: Size,
  lane_count: Size,
  edit graphs: List<AcyclicGraph>,
) -> Size fails RepeatedLink | OutOfLanes {
  proved require graphs.size <= lane_count and are_names(links_of(route))
  claim graphs.size <= min(lane_count, old graphs.size + 1)
  claim if succeeds { are_full(result, links_of(route), old graphs) }
  claim if fails { not route.channels.is_empty() }
  claim if fails OutOfLanes { route: named, lane_count: count } {
    named == number
      and count == lane_count == old graphs.size
      and are_full(lane_count, links_of(route), old graphs)
  }

  claim if succeeds { is_added(links_of(route), result, old graphs, graphs) }
  claim if succeeds and not route.channels.is_empty() { result < graphs.size }
  claim if fails RepeatedLink { route: named, link } {
    named == number and takes_twice(route, link)
  }

  if route.channels.is_empty() { return 0 }
  links = route.channels.map(channel => channel.link)
  if first_fit(links, edit graphs) is some(lane) { return lane }
  if first_repeat(links) is some(link) { fail RepeatedLink { route: number, link } }
  if graphs.size == lane_count { fail OutOfLanes { route: number, lane_count } }

  var graph = AcyclicGraph()
  proof simple_path_has_no_cycle(links)
  if not graph.try_add_path(links) { panic("a path with no repeats fits an empty graph") }
  graphs.push(graph)
  graphs.size - 1
}

// Adds a route's waits to the first lane's graph that will take them, and returns that lane.
fn first_fit(links: [Size], edit graphs: List<AcyclicGraph>) -> Size? {
  proved require are_names(links)
  claim graphs.size == old graphs.size
  claim are_full(result else graphs.size, links, old graphs)
  claim if result is some(lane) {
    lane < graphs.size and is_added(links, lane, old graphs, graphs)
  }

  claim if result is none {
    every lane, graph in graphs { graph.edges == (old graphs)[lane].edges }
  }

  for lane in 0..graphs.size {
    if graphs[lane].try_add_path(links) { return lane }
  }

  none
}

fn first_repeat(links: [Size]) -> Size? {
  claim match result {
    some(link) => any j in 0..links.size {
      links[j] == link and any i in 0..j { links[i] == link }
    }
    none => links.all_distinct(link => link)
  }

  var seen = Set<Size>()
  for at, link in links {
    invariant every earlier in seen {
      any i in 0..at { links[i] == earlier }
    }

    if not seen.add(link) { return link }
  }

  none
}

fn Route.in_lane(self, lane: Size) -> Route {
  claim result == moved_to(self, lane)

  Route { from: @from, to: @to, channels: @channels.map(channel => Channel { ..channel, lane }) }
}

// The two routes have the same ends, and take the same links in the same order.
pub spec fn has_same_path(a: Route, b: Route) -> Bool {
  a.from == b.from
    and a.to == b.to
    and a.channels.size == b.channels.size
    and every i in 0..a.channels.size { a.channels[i].link == b.channels[i].link }
}

pub spec fn is_in_one_lane(route: Route, lane_count: Size) -> Bool {
  every channel in route.channels {
    channel.lane == route.channels[0].lane and channel.lane < lane_count
  }
}

// Each route has been put in the lowest lane in which it's safe beside those before it.
pub spec fn is_assignment(placed: [Route], routes: [Route], lane_count: Size) -> Bool {
  placed.size == routes.size
    and every i, route in routes { is_in_lowest_lane(placed[i], route, placed[..i], lane_count) }
}

pub spec fn is_in_lowest_lane(
  moved: Route,
  route: Route,
  earlier: [Route],
  lane_count: Size,
) -> Bool {
  opaque
  first = moved.channels.first() else return moved == route
  first.lane < lane_count
    and moved == moved_to(route, first.lane)
    and fits(route, first.lane, earlier)
    and every lower in 0..first.lane { not fits(route, lower, earlier) }
}

// The route needs a lane, and fits in none of them.
pub spec fn is_left_out(route: Route, earlier: [Route], lane_count: Size) -> Bool {
  route.channels.size > 0 and every lane in 0..lane_count { not fits(route, lane, earlier) }
}

pub spec fn fits(route: Route, lane: Size, earlier: [Route]) -> Bool {
  is_safe(earlier + [moved_to(route, lane)])
}

// The same path, wholly in this lane.
pub spec fn moved_to(route: Route, lane: Size) -> Route {
  claim has_same_path(result, route) and every channel in result.channels { channel.lane == lane }

  Route { ..route, channels: route.channels.map(channel => Channel { link: channel.link, lane }) }
}

pub spec fn takes_twice(route: Route, link: Size) -> Bool {
  any j in 0..route.channels.size {
    route.channels[j].link == link and any i in 0..j { route.channels[i].link == link }
  }
}
