// Builds routes that climb toward the root and then descend, but never climb again.

part of gridlock

// Returns a route in lane 0 for each ordered pair of different nodes, by destination and then by
// source. Each is as short as the banned turns allow.
//
// A packet has to keep to its own route. A table of these routes' first hops can jam, so for a
// table, call `forwarding_table`.
pub fn UpDown.routes(self) -> List<Route> {
  claim never panics
  claim terminates
  claim is_safe(result)
  claim every route in result { @allows(route) and @is_shortest(route) }
  claim every to in 0..@network.node_count { @all_reach(to, result) }
  claim every route in result { route.from != route.to and is_in_one_lane(route, 1) }
  claim are_in_order(result)

  var routes = List<Route>()
  for destination in 0..@network.node_count {
    invariant every to in 0..destination { @all_reach(to, routes) }

    // The next destination's routes belong after all of these.
    invariant are_in_order(routes) and every route in routes { route.to < destination }

    var arriving = @routes_to(destination)
    _ = arriving.remove(destination)
    prove @all_reach(destination, arriving)
    routes.append(arriving)
  }

  proof allowed_routes_are_safe(self, routes)
  routes
}

// Returns each node's route to one destination, in lane 0. The destination's own is empty.
pub fn UpDown.routes_to(self, destination: Size) -> List<Route> {
  require destination < @network.node_count
  claim never panics
  claim terminates
  claim result.size == @network.node_count
  claim every source, route in result {
    route.from == source and route.to == destination and @allows(route)
  }

  claim every route in result { @is_shortest(route) and is_in_one_lane(route, 1) }

  descents = @descents_to(destination)
  best = @add_climbs(descents, destination, :where_shorter)
  prove every other: Route {
    if @allows(other) and other.to == destination {
      is_within(best[other.from], other.channels.size)
    }
  } by {
    no_route_is_shorter(self, descents, best, other, 0)
  }

  List.filled_by(best.size, source => @trace_way(source, destination, best, descents))
}

// How a route from some node begins, and how many hops it has. The destination's own has no first
// link. The search doesn't keep whole routes, since those that it discards can be far longer than
// those that it returns.
type Way { first: Size?, hop_count: Int }

// Returns each node's shortest way that only descends, if it has one. It works from the bottom up,
// so the ways of the nodes below a link are final by the time that it's tried.
fn UpDown.descents_to(self, destination: Size) -> List<Way?> {
  proved require destination < @network.node_count
  claim @are_descents_to(destination, result) and none_exceeds(result, @top_down.size)
  claim result[destination] == Way { first: none, hop_count: 0 } and result[@root] is not none
  claim every link in 0..@network.links.size {
    if @descends(link) { @is_no_shortcut(link, result) }
  }

  var best = List<Way?>.filled(@network.node_count, none)
  best[destination] = Way { first: none, hop_count: 0 }
  for at, link in reverse @top_down {
    invariant @are_descents_to(destination, best) and none_exceeds(best, @top_down.size - at)
    invariant best[destination] == Way { first: none, hop_count: 0 }
    invariant every i in at..@top_down.size {
      if @descends(@top_down[i]) { @is_no_shortcut(@top_down[i], best) }
    }

    if @descends(link) { @try_first_hop(link, edit best) }
  }

  proof root_has_way(self, best, destination)
  best
}

// With `where_needed`, a node keeps its way down even if climbing would be shorter.
type Climbing = where_shorter | where_needed

// Returns a way for every node, by letting them begin with a climb. It works from the top down, so
// the ways of the nodes above a link are final by the time that it's tried.
fn UpDown.add_climbs(self, descents: [Way?], destination: Size, climbing: Climbing) -> List<Way?> {
  proved require @are_descents_to(destination, descents) and none_exceeds(descents, @top_down.size)
  proved require descents[@root] is not none
  claim @are_ways_to(destination, result, descents) and none_is_longer(result, descents)
  claim every found in result { found is not none }
  claim every link in 0..@network.links.size {
    if @may_climb(link, descents, climbing) { @is_no_shortcut(link, result) }
  }

  claim if climbing is :where_needed { keeps_descents(result, descents) }

  var best = copy descents
  for at, link in @top_down {
    invariant @are_ways_to(destination, best, descents) and none_is_longer(best, descents)
    invariant none_exceeds(best, @top_down.size + at)
    invariant if climbing is :where_needed { keeps_descents(best, descents) }
    invariant every i in 0..at {
      if @may_climb(@top_down[i], descents, climbing) { @is_no_shortcut(@top_down[i], best) }
    }

    if @may_climb(link, descents, climbing) { @try_first_hop(link, edit best) }
  }

  prove every node in 0..best.size { best[node] is not none } by { node_has_way(self, best, node) }
  best
}

fn UpDown.may_climb(self, link: Size, descents: [Way?], climbing: Climbing) -> Bool {
  require link < @network.links.size, descents.size == @network.node_count

  @climbs(link) and (climbing is :where_shorter or descents[@network.links[link].from] is none)
}

// Routes the node at the start of the link through the node at its end, if that's shorter.
fn UpDown.try_first_hop(self, link: Size, edit best: List<Way?>) {
  proved require link < @network.links.size and best.size == @network.node_count
  claim none_is_longer(best, old best)

  Link { from, to } = @network.links[link]
  rest = best[to] else return
  if best[from] is some(known) and known.hop_count <= rest.hop_count + 1 { return }
  best[from] = Way { first: link, hop_count: rest.hop_count + 1 }
}

// Writes out a node's way in full. Once it has descended, it keeps to the ways that only descend.
fn UpDown.trace_way(
  self,
  source: Size,
  destination: Size,
  best: [Way?],
  descents: [Way?],
) -> Route {
  proved require @are_descents_to(destination, descents)
    and @are_ways_to(destination, best, descents)
  proved require source < best.size and best[source] is not none
  claim result.from == source and result.to == destination and @allows(result)
  claim best[source] is some(whole) and result.channels.size <= whole.hop_count
  claim every channel in result.channels { channel.lane == 0 }

  var way = best[source] else panic("each node can climb to the root, and the root can descend")
  var route = Route { from: source, to: source, channels: [] }
  route.channels.reserve(way.hop_count)
  while way.first is some(link) {
    invariant @allows(route) and @is_way_from(route.to, way, destination, best, descents)
    invariant best[source] is some(whole) and route.channels.size + way.hop_count <= whole.hop_count
    invariant if route.channels.last() is some(last) {
      @climbs(last.link) or descents[route.to] == way
    }

    decreases way.hop_count

    route.channels.push(Channel { link })
    route.to = @network.links[link].to
    next = if @descends(link) { descents[route.to] } else { best[route.to] }
    way = next else panic("a way only leads to a node that has one")
  }

  route
}

// Each other node has a route to this one.
pub spec fn UpDown.all_reach(self, to: Int, routes: [Route]) -> Bool {
  every from in 0..@network.node_count {
    from == to or any route in routes { route.from == from and route.to == to }
  }
}

// The routes are sorted by destination and then by source, and no pair has two.
pub spec fn are_in_order(routes: [Route]) -> Bool {
  every i in 1..routes.size {
    routes[i - 1].to < routes[i].to
      or (routes[i - 1].to == routes[i].to and routes[i - 1].from < routes[i].from)
  }
}

// No allowed route between the same two nodes has fewer hops.
pub spec fn UpDown.is_shortest(self, route: Route) -> Bool {
  every other: Route {
    if @allows(other) and other.from == route.from and other.to == route.to {
      route.channels.size <= other.channels.size
    }
  }
}

// The node has arrived, or its first link leads to a node that has a shorter way on from there.
spec fn UpDown.is_way_from(
  self,
  node: Int,
  way: Way,
  destination: Size,
  best: [Way?],
  descents: [Way?],
) -> Bool {
  require best.size == descents.size == @network.node_count

  link = way.first else return node == destination and way.hop_count == 0
  link < @network.links.size
    and @network.links[link].from == node
    and way.hop_count > 0
    and if @descends(link) {
      is_within(descents[@network.links[link].to], way.hop_count - 1)
    } else {
      @climbs(link) and is_within(best[@network.links[link].to], way.hop_count - 1)
    }
}

spec fn UpDown.are_ways_to(self, destination: Size, best: [Way?], descents: [Way?]) -> Bool {
  best.size == descents.size == @network.node_count and every node, found in best {
    if found is some(way) { @is_way_from(node, way, destination, best, descents) }
  }
}

spec fn UpDown.are_descents_to(self, destination: Size, ways: [Way?]) -> Bool {
  @are_ways_to(destination, ways, ways) and every found in ways {
    if found is some(way) and way.first is some(link) { @descends(link) }
  }
}

// Starting with this link wouldn't give its node a shorter way, or its first.
spec fn UpDown.is_no_shortcut(self, link: Int, best: [Way?]) -> Bool {
  require 0 <= link < @network.links.size, best.size == @network.node_count

  if best[@network.links[link].to] is some(rest) {
    is_within(best[@network.links[link].from], rest.hop_count + 1)
  } else {
    true
  }
}

spec fn none_is_longer(now: [Way?], before: [Way?]) -> Bool {
  now.size == before.size and every node, found in before {
    if found is some(way) { is_within(now[node], way.hop_count) }
  }
}

// Each node that has a way that only descends still takes it.
spec fn keeps_descents(ways: [Way?], descents: [Way?]) -> Bool {
  ways.size == descents.size
    and every node, found in descents { found is none or ways[node] == found }
}

spec fn none_exceeds(ways: [Way?], hops: Int) -> Bool {
  every found in ways { found is none or is_within(found, hops) }
}

spec fn is_within(found: Way?, hops: Int) -> Bool { found is some(way) and way.hop_count <= hops }

// If a node has a way that descends, then so has its parent, and so on up to the root.
proof fn root_has_way(up_down: UpDown, descents: [Way?], node: Size) {
  require node < descents.size == up_down.network.node_count, descents[node] is not none
  require every link in 0..up_down.network.links.size {
    if up_down.descends(link) { up_down.is_no_shortcut(link, descents) }
  }

  claim descents[up_down.root] is not none
  decreases up_down.places[node]

  if node != up_down.root { root_has_way(up_down, descents, up_down.parent(node)) }
}

// If the root has a way, then so have its children, and so on down to every node.
proof fn node_has_way(up_down: UpDown, best: [Way?], node: Size) {
  require node < best.size == up_down.network.node_count, best[up_down.root] is not none
  require every link in 0..up_down.network.links.size {
    if up_down.climbs(link) and best[up_down.network.links[link].to] is not none {
      best[up_down.network.links[link].from] is not none
    }
  }

  claim best[node] is not none
  decreases up_down.places[node]

  if node != up_down.root { node_has_way(up_down, best, up_down.parent(node)) }
}

// Working back from the end of any allowed route, the best way from each of its nodes is no
// longer than the hops that it has left.
proof fn no_route_is_shorter(
  up_down: UpDown,
  descents: [Way?],
  best: [Way?],
  other: Route,
  hop: Size,
) {
  require up_down.allows(other), hop <= other.channels.size
  require descents.size == up_down.network.node_count, none_is_longer(best, descents)
  require is_within(descents[other.to], 0)
  require every link in 0..up_down.network.links.size {
    (if up_down.descends(link) { up_down.is_no_shortcut(link, descents) })
      and if up_down.climbs(link) { up_down.is_no_shortcut(link, best) }
  }

  spec node = up_down.network.node_after(other, hop)
  spec left = other.channels.size - hop

  claim is_within(best[node], left)
  claim if left == 0 or not up_down.climbs(other.channels[hop].link) {
    is_within(descents[node], left)
  }

  decreases other.channels.size - hop

  if hop < other.channels.size { no_route_is_shorter(up_down, descents, best, other, hop + 1) }
}

spec fn UpDown.parent(self, node: Size) -> Int {
  require node < @places.size, node != @root
  claim 0 <= result < @places.size
    and @places[result] < @places[node]
    and @network.joins(result, node)

  range_list(0, @places.size)
      .first_where(other => @places[other] < @places[node] and @network.joins(other, node))
    else 0
}
