// Moves routes into separate lanes, so that no lane has a circle.

part of gridlock

// The route at this position would have closed a circle in each of the lanes.
pub data OutOfLanes { route: Size, lane_count: Size }

// The route at this position takes a link twice, so it would wait on itself in any lane.
pub data RepeatedLink { route: Size, link: Size }

OutOfLanes is Shown {
  fn text(self) -> Text {
    "ran out of lanes: route {@route} doesn't fit with a lane count of {@lane_count}"
  }
}

RepeatedLink is Shown {
  fn text(self) -> Text {
    "route {@route} takes link {@link} twice, so no lane is safe for it"
  }
}

// Returns the same routes in the same order, each wholly in one of the lanes `0..lane_count`. The
// lanes that they came with are ignored.
//
// Each route takes the lowest lane in which it closes no circle. That may use more lanes than the
// best assignment would, but finding the best is NP-hard.
pub fn Network.assign_lanes(self, routes: [Route], lane_count: Size) -> List<Route>
    fails BadRoute | RepeatedLink | OutOfLanes {
  claim if succeeds {
    result.size == routes.size and every i, route in routes { has_same_path(result[i], route) }
  }

  claim if succeeds {
    every route in result { is_in_one_lane(route, lane_count) }
  }

  claim if succeeds { is_safe(result) }
  claim (fails BadRoute) == any route in routes { not @has_path(route) }

  @validate(routes)
  lanes = choose_lanes(routes, lane_count)
  moved = List.filled_by(routes.size, i => routes[i].in_lane(lanes[i]))

  // The choice of lanes isn't proved, so the proved check has the last word.
  verdict = @check(moved)
  if verdict is not :safe { panic("the lanes were chosen to have no circles") }
  moved
}

fn choose_lanes(routes: [Route], lane_count: Size) -> List<Size> fails RepeatedLink | OutOfLanes {
  claim if succeeds {
    result.size == routes.size
      and every i, route in routes { route.channels.is_empty() or result[i] < lane_count }
  }

  var chosen = List<Size>.filled(routes.size, 0), graphs = List<AcyclicGraph>()
  for number, route in routes {
    invariant chosen.size == routes.size and graphs.size <= lane_count

    if route.channels.is_empty() { continue }
    links = route.channels.map(channel => channel.link)
    if first_fit(links, edit graphs) is some(lane) {
      chosen[number] = lane
      continue
    }

    if first_repeat(links) is some(link) { fail RepeatedLink { route: number, link } }
    if graphs.size == lane_count { fail OutOfLanes { route: number, lane_count } }
    var graph = AcyclicGraph()
    if not graph.try_add_path(links) { panic("a path with no repeats fits an empty graph") }
    chosen[number] = graphs.size
    graphs.push(graph)
  }

  chosen
}

// Adds a route's waits to the first lane's graph that will take them, and returns that lane.
fn first_fit(links: [Size], edit graphs: List<AcyclicGraph>) -> Size? {
  claim graphs.size == old graphs.size
  claim if result is some(lane) { lane < graphs.size }

  for lane in 0..graphs.size {
    if graphs[lane].try_add_path(links) { return lane }
  }

  none
}

fn first_repeat(links: [Size]) -> Size? {
  var seen = Set<Size>()
  for link in links {
    if not seen.add(link) { return link }
  }

  none
}

fn Route.in_lane(self, lane: Size) -> Route {
  Route { from: @from, to: @to, channels: @channels.map(channel => Channel { ..channel, lane }) }
}

// The two routes have the same ends, and take the same links in the same order.
pub spec fn has_same_path(a: Route, b: Route) -> Bool {
  a.from == b.from
    and a.to == b.to
    and a.channels.size == b.channels.size
    and every i in 0..a.channels.size { a.channels[i].link == b.channels[i].link }
}

pub spec fn is_in_one_lane(route: Route, lane_count: Size) -> Bool {
  every channel in route.channels {
    channel.lane == route.channels[0].lane and channel.lane < lane_count
  }
}
