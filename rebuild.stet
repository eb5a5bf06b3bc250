// Builds routes that climb toward the root and then descend, but never climb again.

part of gridlock

// Returns a route in lane 0 for each ordered pair of different nodes, by destination and then by
// source. Each is as short as the banned turns allow.
pub fn UpDown.routes(self) -> List<Route> {
  claim never panics
  claim terminates
  claim is_safe(result)
  claim every route in result { @allows(route) and @is_shortest(route) }
  claim every to in 0..@network.node_count { @all_reach(to, result) }
  claim every route in result { route.from != route.to and is_in_one_lane(route, 1) }
  claim are_in_order(result)

  var routes = List<Route>()
  for destination in 0..@network.node_count {
    invariant every to in 0..destination { @all_reach(to, routes) }

    // The next destination's routes belong after all of these.
    invariant are_in_order(routes) and every route in routes { route.to < destination }

    var arriving = @routes_to(destination)
    _ = arriving.remove(destination)
    prove @all_reach(destination, arriving)
    routes.append(arriving)
  }

  proof allowed_routes_are_safe(self, routes)
  routes
}

// Returns each node's route to one destination, in lane 0. The destination's own is empty.
pub fn UpDown.routes_to(self, destination: Size) -> List<Route> {
  require destination < @network.node_count
  claim never panics
  claim terminates
  claim result.size == @network.node_count
  claim every source, route in result {
    route.from == source and route.to == destination and @allows(route)
  }

  claim every route in result { @is_shortest(route) and is_in_one_lane(route, 1) }

  var best = @descents_to(destination)
  spec descents = best
  proof root_has_route(self, best, destination)
  @add_climbs(edit best, destination)
  prove every node in 0..best.size { best[node] is not none } by {
    node_has_route(self, best, node)
  }

  prove every found in best {
    if found is some(route) { @is_shortest(route) }
  } by {
    prove every other: Route {
      if @allows(other) and other.to == destination {
        is_within(best[other.from], other.channels.size)
      }
    } by {
      no_route_is_shorter(self, descents, best, other, 0)
    }
  }

  var routes = List<Route>()
  for route in take best {
    routes.push(route else panic("each node can climb to the root, and the root can descend"))
  }

  routes
}

// Returns each node's shortest route that only descends, if it has one. It works from the bottom
// up, so the routes of the nodes below a link are final by the time that it's tried.
fn UpDown.descents_to(self, destination: Size) -> List<Route?> {
  proved require destination < @network.node_count
  claim @are_routes_to(result, destination) and @only_descend(result)
  claim result[destination] is some(route) and route.channels.is_empty()
  claim every link in 0..@network.links.size {
    if @descends(link) { @is_no_shortcut(link, result) }
  }

  var best = List<Route?>.filled(@network.node_count, none)
  best[destination] = Route { from: destination, to: destination, channels: [] }
  for at, link in reverse @top_down {
    invariant @are_routes_to(best, destination) and @only_descend(best)
    invariant best[destination] is some(route) and route.channels.is_empty()
    invariant every i in at..@top_down.size {
      if @descends(@top_down[i]) { @is_no_shortcut(@top_down[i], best) }
    }

    if @descends(link) { @try_first_hop(link, edit best, destination) }
  }

  best
}

// Lets each route begin by climbing, wherever that's shorter. It works from the top down, so the
// routes of the nodes above a link are final by the time that it's tried.
fn UpDown.add_climbs(self, edit best: List<Route?>, destination: Size) {
  proved require @are_routes_to(best, destination)
  claim @are_routes_to(best, destination) and none_is_longer(best, old best)
  claim every link in 0..@network.links.size {
    if @climbs(link) { @is_no_shortcut(link, best) }
  }

  for at, link in @top_down {
    invariant every i in 0..at {
      if @climbs(@top_down[i]) { @is_no_shortcut(@top_down[i], best) }
    }

    if @climbs(link) { @try_first_hop(link, edit best, destination) }
  }
}

// Routes the node at the start of the link through the node at its end, if that's shorter.
fn UpDown.try_first_hop(self, link: Size, edit best: List<Route?>, destination: Size) {
  proved require link < @network.links.size and @are_routes_to(best, destination)
  proved require @climbs(link) or (@descends(link) and @only_descend(best))
  claim @are_routes_to(best, destination) and none_is_longer(best, old best)
  claim if @descends(link) { @only_descend(best) }
  claim @is_no_shortcut(link, best)
  claim every node in 0..best.size {
    node == @network.links[link].from or best[node] == (old best)[node]
  }

  Link { from, to } = @network.links[link]
  rest = best[to] else return
  if best[from] is some(known) and known.channels.size <= rest.channels.size + 1 { return }
  best[from] = Route { from, to: destination, channels: [Channel { link }] + rest.channels }
}

// Each other node has a route to this one.
pub spec fn UpDown.all_reach(self, to: Int, routes: [Route]) -> Bool {
  every from in 0..@network.node_count {
    from == to or any route in routes { route.from == from and route.to == to }
  }
}

// The routes are sorted by destination and then by source, and no pair has two.
pub spec fn are_in_order(routes: [Route]) -> Bool {
  every i in 1..routes.size {
    routes[i - 1].to < routes[i].to
      or (routes[i - 1].to == routes[i].to and routes[i - 1].from < routes[i].from)
  }
}

// No allowed route between the same two nodes has fewer hops.
pub spec fn UpDown.is_shortest(self, route: Route) -> Bool {
  every other: Route {
    if @allows(other) and other.from == route.from and other.to == route.to {
      route.channels.size <= other.channels.size
    }
  }
}

spec fn UpDown.are_routes_to(self, best: [Route?], destination: Size) -> Bool {
  best.size == @network.node_count and every node, found in best {
    if found is some(route) {
      route.from == node
        and route.to == destination
        and @allows(route)
        and every channel in route.channels { channel.lane == 0 }
    }
  }
}

spec fn UpDown.only_descend(self, best: [Route?]) -> Bool {
  every found in best {
    if found is some(route) {
      every channel in route.channels {
        channel.link < @network.links.size and @descends(channel.link)
      }
    }
  }
}

// Starting with this link wouldn't give its node a shorter route, or its first.
spec fn UpDown.is_no_shortcut(self, link: Int, best: [Route?]) -> Bool {
  require 0 <= link < @network.links.size, best.size == @network.node_count

  if best[@network.links[link].to] is some(rest) {
    is_within(best[@network.links[link].from], rest.channels.size + 1)
  } else {
    true
  }
}

spec fn none_is_longer(now: [Route?], before: [Route?]) -> Bool {
  now.size == before.size and every node, found in before {
    if found is some(route) { is_within(now[node], route.channels.size) }
  }
}

spec fn is_within(found: Route?, hops: Int) -> Bool {
  found is some(route) and route.channels.size <= hops
}

// If a node has a route that descends, then so has its parent, and so on up to the root.
proof fn root_has_route(up_down: UpDown, descents: [Route?], node: Size) {
  require node < descents.size == up_down.network.node_count, descents[node] is not none
  require every link in 0..up_down.network.links.size {
    if up_down.descends(link) { up_down.is_no_shortcut(link, descents) }
  }

  claim descents[up_down.root] is not none
  decreases up_down.places[node]

  if node != up_down.root { root_has_route(up_down, descents, up_down.parent(node)) }
}

// If the root has a route, then so have its children, and so on down to every node.
proof fn node_has_route(up_down: UpDown, best: [Route?], node: Size) {
  require node < best.size == up_down.network.node_count, best[up_down.root] is not none
  require every link in 0..up_down.network.links.size {
    if up_down.climbs(link) { up_down.is_no_shortcut(link, best) }
  }

  claim best[node] is not none
  decreases up_down.places[node]

  if node != up_down.root { node_has_route(up_down, best, up_down.parent(node)) }
}

// Working back from the end of any allowed route, the best route from each of its nodes is no
// longer than the hops that it has left.
proof fn no_route_is_shorter(
  up_down: UpDown,
  descents: [Route?],
  best: [Route?],
  other: Route,
  hop: Size,
) {
  require up_down.allows(other), hop <= other.channels.size
  require descents.size == up_down.network.node_count, none_is_longer(best, descents)
  require is_within(descents[other.to], 0)
  require every link in 0..up_down.network.links.size {
    (if up_down.descends(link) { up_down.is_no_shortcut(link, descents) })
      and if up_down.climbs(link) { up_down.is_no_shortcut(link, best) }
  }

  spec node = up_down.network.node_after(other, hop)
  spec left = other.channels.size - hop

  claim is_within(best[node], left)
  claim if left == 0 or not up_down.climbs(other.channels[hop].link) {
    is_within(descents[node], left)
  }

  decreases other.channels.size - hop

  if hop < other.channels.size { no_route_is_shorter(up_down, descents, best, other, hop + 1) }
}

spec fn UpDown.parent(self, node: Size) -> Int {
  require node < @places.size, node != @root
  claim 0 <= result < @places.size
    and @places[result] < @places[node]
    and @network.joins(result, node)

  range_list(0, @places.size)
      .first_where(other => @places[other] < @places[node] and @network.joins(other, node))
    else 0
}
