// Relates the graph that's kept for each lane to the routes that have been placed.

part of gridlock

spec fn links_of(route: Route) -> [Size] { route.channels.map(channel => channel.link) }

// A lane that has no graph yet has no edges.
spec fn edges_in(lane: Size, graphs: [AcyclicGraph]) -> [Edge] {
  if lane < graphs.size { graphs[lane].edges } else { [] }
}

spec fn wait_in(lane: Size, edge: Edge) -> Wait {
  Wait { held: Channel { link: edge.from, lane }, wanted: Channel { link: edge.to, lane } }
}

// This lane has gained the path's edges, and the others are as they were.
spec fn is_added(links: [Size], lane: Size, before: [AcyclicGraph], after: [AcyclicGraph]) -> Bool {
  before.size <= after.size
    and edges_in(lane, after) == edges_in(lane, before) + edges_of(links)
    and every other in 0..after.size {
      other == lane or edges_in(other, after) == edges_in(other, before)
    }
}

// Some route makes each of the edges as a wait in this lane.
spec fn are_made_in(lane: Size, edges: [Edge], routes: [Route]) -> Bool {
  every edge in edges {
    any route in routes { makes(route, wait_in(lane, edge)) }
  }
}

// Each of the route's waits stays in one lane, and is an edge of that lane's graph.
spec fn is_recorded(route: Route, graphs: [AcyclicGraph]) -> Bool {
  every i in 1..route.channels.size {
    route.channels[i - 1].lane == route.channels[i].lane
      and edges_in(route.channels[i].lane, graphs)
        .has(Edge { from: route.channels[i - 1].link, to: route.channels[i].link })
  }
}

// The graphs have all the waits that the routes make, and no others.
spec fn are_lanes_of(graphs: [AcyclicGraph], routes: [Route]) -> Bool {
  opaque
  (every lane in 0..graphs.size { are_made_in(lane, edges_in(lane, graphs), routes) })
    and every route in routes { is_recorded(route, graphs) }
}

proof fn route_makes_its_edges(route: Route, lane: Size) {
  claim every edge in edges_of(links_of(route)) {
    makes(moved_to(route, lane), wait_in(lane, edge))
  }
}

proof fn lanes_gain_route(
  before: [AcyclicGraph],
  after: [AcyclicGraph],
  placed: [Route],
  route: Route,
  lane: Size,
) {
  require are_lanes_of(before, placed), is_added(links_of(route), lane, before, after)
  claim are_lanes_of(after, placed + [moved_to(route, lane)])

  route_makes_its_edges(route, lane)
  prove is_recorded(moved_to(route, lane), after)
  prove every earlier in placed { is_recorded(earlier, after) }
  prove every other in 0..after.size {
    are_made_in(other, edges_in(other, before), placed + [moved_to(route, lane)])
  }

  prove are_made_in(lane, edges_of(links_of(route)), placed + [moved_to(route, lane)])
}

// No wait leaves its lane, so each lane's own order will do for ranking its channels.
proof fn acyclic_lanes_are_safe(graphs: [AcyclicGraph], routes: [Route]) {
  require are_lanes_of(graphs, routes)
  claim is_safe(routes)

  prove every graph in graphs {
    every edge in graph.edges { graph.rank(edge.from) < graph.rank(edge.to) }
  } by {
    ranks_rise(graph)
  }

  ranked_routes_are_safe(routes, channel => if channel.lane < graphs.size {
    -graphs[channel.lane].rank(channel.link)
  } else {
    0
  })
}
