// Relates the graph that's kept for each lane to the routes that have been placed.

part of gridlock

spec fn links_of(route: Route) -> [Size] { route.channels.map(channel => channel.link) }

// A lane that has no graph yet has no edges.
spec fn edges_in(lane: Size, graphs: [AcyclicGraph]) -> [Edge] {
  if lane < graphs.size { graphs[lane].edges } else { [] }
}

spec fn wait_in(lane: Size, edge: Edge) -> Wait {
  Wait { held: Channel { link: edge.from, lane }, wanted: Channel { link: edge.to, lane } }
}

// This lane has gained the path's edges, and the others are as they were.
spec fn is_added(links: [Size], lane: Size, before: [AcyclicGraph], after: [AcyclicGraph]) -> Bool {
  before.size <= after.size
    and edges_in(lane, after) == edges_in(lane, before) + edges_of(links)
    and every other: Size {
      other == lane or edges_in(other, after) == edges_in(other, before)
    }
}

// Some route makes each of the edges as a wait in this lane.
spec fn are_made_in(lane: Size, edges: [Edge], routes: [Route]) -> Bool {
  every edge in edges {
    any route in routes { makes(route, wait_in(lane, edge)) }
  }
}

// Each of the route's waits stays in one lane, and is an edge of that lane's graph.
spec fn is_recorded(route: Route, graphs: [AcyclicGraph]) -> Bool {
  every i in 1..route.channels.size {
    route.channels[i - 1].lane == route.channels[i].lane
      and edges_in(route.channels[i].lane, graphs)
        .has(Edge { from: route.channels[i - 1].link, to: route.channels[i].link })
  }
}

// The graphs have all the waits that the routes make, and no others.
spec fn are_lanes_of(graphs: [AcyclicGraph], routes: [Route]) -> Bool {
  opaque
  (every lane: Size { are_made_in(lane, edges_in(lane, graphs), routes) })
    and every route in routes { is_recorded(route, graphs) }
}

proof fn route_makes_its_edges(route: Route, lane: Size) {
  claim every edge in edges_of(links_of(route)) {
    makes(moved_to(route, lane), wait_in(lane, edge))
  }
}

proof fn lanes_gain_route(
  before: [AcyclicGraph],
  after: [AcyclicGraph],
  placed: [Route],
  route: Route,
  lane: Size,
) {
  require are_lanes_of(before, placed), is_added(links_of(route), lane, before, after)
  claim are_lanes_of(after, placed + [moved_to(route, lane)])

  route_makes_its_edges(route, lane)
  prove every earlier in placed { is_recorded(earlier, after) }
}

// No wait leaves its lane, so each lane's own order will do for ranking its channels.
proof fn acyclic_lanes_are_safe(graphs: [AcyclicGraph], routes: [Route]) {
  require are_lanes_of(graphs, routes)
  claim is_safe(routes)

  // Within a lane, each wait leads to a link of a greater rank.
  prove every graph in graphs {
    every edge in graph.edges { graph.rank(edge.from) < graph.rank(edge.to) }
  } by {
    ranks_rise(graph)  // Each graph keeps its links in a topological order.
  }

  ranked_routes_are_safe(routes, channel => if channel.lane < graphs.size {
    -graphs[channel.lane].rank(channel.link)
  } else {
    0
  })
}

// The path would close a cycle in each of the first `count` lanes.
spec fn are_full(count: Int, links: [Size], graphs: [AcyclicGraph]) -> Bool {
  count <= graphs.size
    and every lane in 0..count { has_cycle(graphs[lane].edges + edges_of(links)) }
}

proof fn cycle_is_unsafe(lane: Size, edges: [Edge], routes: [Route]) {
  require are_made_in(lane, edges, routes)
  claim if has_cycle(edges) { not is_safe(routes) }

  prove every links: List<Size> {
    if is_cycle_of(links, edges) { not is_safe(routes) }
  } by {
    channels = links.map(link => Channel { link, lane })

    prove is_circle(channels, routes)
  }
}

proof fn full_lanes_are_unsafe(graphs: [AcyclicGraph], placed: [Route], route: Route) {
  require are_lanes_of(graphs, placed), graphs.size <= 1 << 48
  claim every lane in 0..graphs.size {
    if has_cycle(graphs[lane].edges + edges_of(links_of(route))) { not fits(route, lane, placed) }
  } by {
    cycle_is_unsafe(
      lane,
      graphs[lane].edges + edges_of(links_of(route)),
      placed + [moved_to(route, lane)],
    )
  }
}

// The hops from one use of a link up to the next are a circle.
proof fn repeat_is_unsafe(route: Route, link: Size, lane: Size, routes: [Route]) {
  require routes.has(moved_to(route, lane))
  claim if takes_twice(route, link) { not is_safe(routes) }

  links = links_of(route)
  prove every j in 0..links.size {
    every i in 0..j {
      if links[i] == links[j] { has_cycle(edges_of(links)) }
    }
  } by {
    prove is_cycle_of(links[i..j], edges_of(links))
  }

  cycle_is_unsafe(lane, edges_of(links), routes)
}

proof fn assignment_grows(placed: [Route], routes: [Route], lane: Size, lane_count: Size) {
  require placed.size < routes.size, is_assignment(placed, routes[..placed.size], lane_count)

  spec route = routes[placed.size]

  require route.channels.size == 0 or lane < lane_count
  require fits(route, lane, placed), every lower in 0..lane { not fits(route, lower, placed) }

  claim is_assignment(placed + [moved_to(route, lane)], routes[..placed.size + 1], lane_count)
}

// Each route has just one lowest lane, so any two assignments agree as far as both go.
proof fn assignments_agree(
  placed: [Route],
  answer: [Route],
  routes: [Route],
  lane_count: Size,
  count: Int,
) {
  require 0 <= count <= placed.size <= routes.size
  require is_assignment(placed, routes[..placed.size], lane_count),
    is_assignment(answer, routes, lane_count)
  claim answer[..count] == placed[..count]
  decreases count

  if count > 0 {
    assignments_agree(placed, answer, routes, lane_count, count - 1)
  }
}

// If the next route can't be placed, there's no assignment, and one lane wouldn't have been enough.
proof fn refusal_is_final(
  graphs: [AcyclicGraph],
  placed: [Route],
  routes: [Route],
  lane_count: Size,
) {
  require placed.size < routes.size, is_assignment(placed, routes[..placed.size], lane_count)
  require are_lanes_of(graphs, placed), every i, moved in placed { has_same_path(moved, routes[i]) }

  spec route = routes[placed.size]
  spec has_repeat = any link: Size { takes_twice(route, link) }
  spec in_one_lane = routes.map(each => moved_to(each, 0))

  claim every answer: List<Route> {
    if has_repeat or is_left_out(route, placed, lane_count) {
      not is_assignment(answer, routes, lane_count)
    }
  } by {
    if is_assignment(answer, routes, lane_count) {
      assignments_agree(placed, answer, routes, lane_count, placed.size)
      lane = answer[placed.size].channels[0].lane
      prove every link: Size { not takes_twice(route, link) } by {
        repeat_is_unsafe(route, link, lane, placed + [moved_to(route, lane)])
      }
    }
  }

  claim every link: Size {
    if takes_twice(route, link) { not is_safe(in_one_lane) }
  } by {
    repeat_is_unsafe(route, link, 0, in_one_lane)
  }

  claim if are_full(1, links_of(route), graphs) { not is_safe(in_one_lane) } by {
    prove every edge in graphs[0].edges {
      every i, moved in placed {
        if makes(moved, wait_in(0, edge)) { makes(in_one_lane[i], wait_in(0, edge)) }
      }
    }

    cycle_is_unsafe(0, graphs[0].edges + edges_of(links_of(route)), in_one_lane)
  }
}
