// Orders the nodes under a root, and bans each turn from a link that descends to one that climbs.

part of gridlock

pub type UpDown {
  pub readonly network: Network,
  pub readonly root: Size,
  // Each node's place in a breadth-first search from the root. A lower place is higher up.
  places: List<Size>,
  // The number of every link, from those that start at the root to those that start lowest down.
  top_down: List<Size>,
}
  claim @places.size == @network.node_count and @root < @places.size and @places[@root] == 0
  // There are no ties, so a link between two different nodes either climbs or descends.
  claim every a in 0..@places.size {
    every b in 0..a { @places[a] != @places[b] }
  }
  // Each other node has a parent above it, which it's joined to in both directions.
  claim every node, place in @places {
    node == @root or any parent, above in @places { above < place and @network.joins(parent, node) }
  }
  claim is_breadth_first(@places, @network)
  claim is_top_down(@top_down, @network.links, @places)

// No path of two-way links leads from the root to this node.
pub data NotConnected { node: Size }

NotConnected is Shown {
  fn text(self) -> Text { "no path of two-way links joins node {@node} to the root" }
}

// One-way links are allowed too, so long as the two-way links connect the network without them.
pub fn UpDown.new(take network: Network, root: Size) -> UpDown fails UnknownNode | NotConnected {
  claim never panics
  claim terminates
  claim if root < (old network).node_count and (old network).is_connected() { succeeds }
  claim if succeeds {
    identical(result.network, old network) and result.root == root
  }

  claim (fails UnknownNode) == (root >= (old network).node_count)
  claim if fails UnknownNode { node } { node == root }
  claim if fails NotConnected { node } {
    node < (old network).node_count
      and every walk: List<Size> { not (old network).is_walk(walk, root, node) }
  }

  if root >= network.node_count { fail UnknownNode { node: root } }

  // The search takes memory for each node. Past this check, the nodes are no more than the links
  // and the root.
  if find_unlinked(root, network) is some(node) { fail NotConnected { node } }
  found = search_from(root, network)
  var places = List<Size>()
  for node, place in found {
    invariant places.size == node and every i, earlier in places { found[i] == earlier }

    proof unreached_is_cut_off(network, found, root, node)
    places.push(place else fail NotConnected { node })
  }

  var top_down = List<Size>.filled_by(network.links.size, link => link)
  top_down.sort_by(link => places[network.links[link].from])
  UpDown { network, root, places, top_down }
}

// Whether the link leads up, to a node that's nearer the root, or as near and found earlier.
pub fn UpDown.climbs(self, link: Size) -> Bool {
  require link < @network.links.size

  @places[@network.links[link].to] < @places[@network.links[link].from]
}

// Whether the link leads down. A link from a node to itself neither climbs nor descends.
pub fn UpDown.descends(self, link: Size) -> Bool {
  require link < @network.links.size

  @places[@network.links[link].to] > @places[@network.links[link].from]
}

// Whether a route is forbidden to take the second link straight after the first.
pub fn UpDown.bans(self, first: Size, second: Size) -> Bool {
  require first < @network.links.size, second < @network.links.size

  // Unless a link leads from a node to itself, only the turn from descending to climbing is banned.
  claim if @network.links[first].from != @network.links[first].to
      and @network.links[second].from != @network.links[second].to {
    result == (@descends(first) and @climbs(second))
  }

  not @climbs(first) and not @descends(second)
}

// Returns the first node, apart from the root, that no link leads to.
fn find_unlinked(root: Size, network: Network) -> Size? {
  claim if result is some(node) {
    node < network.node_count and node != root and every link in network.links { link.to != node }
  }

  linked = Set.of(network.links.map(link => link.to))
  for node in 0..network.node_count {
    if node != root and not linked.has(node) { return node }
  }

  none
}

// Returns each node's place in a breadth-first search along two-way links, if it was reached.
fn search_from(root: Size, network: Network) -> List<Size?> {
  proved require root < network.node_count
  claim result.size == network.node_count and result[root] == 0
  claim every a in 0..result.size {
    every b in 0..a { result[a] is none or result[a] != result[b] }
  }

  claim has_parents(result, root, network) and is_closed(result, network)
  claim every link in network.links {
    if network.joins(link.from, link.to) and result[link.from] is some(limit) {
      result[link.to] is some(last) and are_found_by(limit, last, result, network)
    }
  }

  neighbors = two_way_neighbors(network)
  var places = List<Size?>.filled(network.node_count, none), queue: List<Size> = [root]
  places[root] = 0
  var at: Size = 0
  while at < queue.size {
    invariant is_queue(queue, places) and has_parents(places, root, network)
    invariant are_found_by(at, queue.size - 1, places, network)
    invariant is_expanded_in_turn(queue[..at], neighbors, places, network)

    decreases queue.size - at + places.count(place => place is none)

    node = queue[at]
    spec left = queue.size + places.count(place => place is none)
    for done, neighbor in neighbors[node] {
      invariant at < queue.size and queue[at] == node
      invariant is_queue(queue, places) and has_parents(places, root, network)
      invariant are_found_by(at, queue.size - 1, places, network)
      invariant is_expanded_in_turn(queue[..at], neighbors, places, network)
      invariant every i in 0..done { places[neighbors[node][i]] is not none }
      invariant queue.size + places.count(place => place is none) == left

      if places[neighbor] is none {
        places[neighbor] = queue.size
        queue.push(neighbor)
      }
    }

    at += 1
  }

  places
}

fn two_way_neighbors(network: Network) -> List<List<Size>> {
  claim result.size == network.node_count
  claim every node, neighbors in result {
    every next in neighbors { next < result.size and network.joins(node, next) }
  }

  claim every link in network.links {
    if network.joins(link.from, link.to) { result[link.from].has(link.to) }
  }

  var neighbors = List.filled(network.node_count, List<Size>())
  for link in network.links {
    if network.find_link(link.to, link.from) is not none { neighbors[link.from].push(link.to) }
  }

  neighbors
}

// There's a link in each direction between the two nodes.
pub spec fn Network.joins(self, a: Size, b: Size) -> Bool {
  @links.has(Link { from: a, to: b }) and @links.has(Link { from: b, to: a })
}

// A walk along two-way links leads from each node to each.
pub spec fn Network.is_connected(self) -> Bool {
  every a in 0..@node_count {
    every b in 0..@node_count {
      any walk: List<Size> { @is_walk(walk, a, b) }
    }
  }
}

pub spec fn Network.is_walk(self, walk: [Size], from: Int, to: Int) -> Bool {
  walk.size > 0
    and walk[0] == from
    and walk[walk.size - 1] == to
    and every i in 1..walk.size { @joins(walk[i - 1], walk[i]) }
}

// The route follows the network's links, and makes no banned turn.
pub spec fn UpDown.allows(self, route: Route) -> Bool {
  @network.has_path(route) and every i in 1..route.channels.size {
    not @bans(route.channels[i - 1].link, route.channels[i].link)
  }
}

// Once a route that makes no banned turn has descended, it never climbs again.
pub proof fn allowed_route_never_climbs_again(up_down: UpDown, route: Route, hop: Size) {
  require up_down.allows(route), hop < route.channels.size
  require up_down.descends(route.channels[hop].link)
  claim every later in hop..route.channels.size { not up_down.climbs(route.channels[later].link) }
}

// Any routes that make no banned turn are safe together, whichever lanes they use.
pub proof fn allowed_routes_are_safe(up_down: UpDown, routes: [Route]) {
  require every route in routes { up_down.allows(route) }
  claim is_safe(routes)

  ranked_routes_are_safe(routes, channel => up_down.rank(channel.link))
}

// Along an allowed route, this falls toward 0 as it climbs, and below 0 as it descends.
spec fn UpDown.rank(self, link: Size) -> Int {
  if link >= @network.links.size { return 0 }
  place = @places[@network.links[link].from]
  if @climbs(link) { place } else if @descends(link) { -1 - place } else { 0 }
}

spec fn is_top_down(numbers: [Size], links: [Link], places: [Size]) -> Bool {
  (every number in numbers { number < links.size and links[number].from < places.size })
    and (every number in 0..links.size { numbers.has(number) })
    and every j in 0..numbers.size {
      every i in 0..j {
        places[links[numbers[i]].from] <= places[links[numbers[j]].from]
      }
    }
}

// A node that's as high as the end of a two-way link has a neighbor as high as that link's start.
spec fn is_breadth_first(places: [Size], network: Network) -> Bool {
  opaque
  places.size == network.node_count and every link in network.links {
    every node, place in places {
      if network.joins(link.from, link.to) and 0 < place <= places[link.to] {
        any parent, above in places { above <= places[link.from] and network.joins(parent, node) }
      }
    }
  }
}

// The places are the positions in the queue.
spec fn is_queue(queue: [Size], places: [Size?]) -> Bool {
  (every i, node in queue { node < places.size and places[node] == i })
    and every node, place in places {
      if place is some(i) { i < queue.size and queue[i] == node }
    }
}

spec fn has_parents(places: [Size?], root: Size, network: Network) -> Bool {
  every node, found in places {
    if node != root and found is some(place) {
      any parent, other in places {
        other is some(above) and above < place and network.joins(parent, node)
      }
    }
  }
}

// Each node but the root whose place is at most `last` has a neighbor whose place is at most
// `limit`.
spec fn are_found_by(limit: Int, last: Int, places: [Size?], network: Network) -> Bool {
  every node, found in places {
    if found is some(place) and 0 < place <= last {
      any parent, other in places {
        other is some(above) and above <= limit and network.joins(parent, node)
      }
    }
  }
}

// The neighbors of these nodes have places, and nothing that a later node found comes before them.
spec fn is_expanded_in_turn(
  done: [Size],
  neighbors: [List<Size>],
  places: [Size?],
  network: Network,
) -> Bool {
  every i, node in done {
    node < neighbors.size and every next in neighbors[node] {
      next < places.size and places[next] is some(last) and are_found_by(i, last, places, network)
    }
  }
}

// No two-way link leads from a node that was reached to one that wasn't.
spec fn is_closed(places: [Size?], network: Network) -> Bool {
  places.size == network.node_count and every link in network.links {
    if network.joins(link.from, link.to) and places[link.from] is not none {
      places[link.to] is not none
    }
  }
}

proof fn unreached_is_cut_off(network: Network, places: [Size?], root: Size, node: Size) {
  require is_closed(places, network),
    root < places.size,
    node < places.size,
    places[root] is not none
  claim every walk: List<Size> {
    if network.is_walk(walk, root, node) { places[node] is not none }
  } by {
    // A walk from the root can never step off the nodes that were reached.
    prove every i in 0..walk.size { walk[i] < places.size and places[walk[i]] is not none }
  }

  claim if network.is_connected() { places[node] is not none }
}
