// Networks and routes that are hard to assign lanes to. Both tests and scripts use them.

import gridlock { Channel, Entry, Link, Network, Route, two_way }

// The same numbers on every machine, so that an answer can be compared with another program's.
pub data Draws { last: Size = 1 }

pub fn Draws.below(edit self, limit: Size) -> Size {
  @last = @last * 48_271 % 2_147_483_647
  @last % limit
}

// Has the nodes x + side * y, each joined to those beside, above and below it.
pub fn grid(side: Size) -> Network {
  var pairs = List<(Size, Size)>()
  for node in 0..side * side {
    if node % side + 1 < side { pairs.push((node, node + 1)) }
    if node / side + 1 < side { pairs.push((node, node + side)) }
  }

  Network(side * side, two_way(pairs))
}

// Returns shortest routes between drawn nodes of a grid. Each step goes the way that has further
// left to go, and in x if they tie.
pub fn grid_routes(side: Size, count: Size) -> List<Route> {
  steered_routes(side, count, (x, y) => x >= y)
}

// The same, but `goes_in_x` chooses each step, from how far there's left to go in x and in y.
pub fn steered_routes(side: Size, count: Size, goes_in_x: fn(Int, Int) -> Bool) -> List<Route> {
  network = grid(side)
  var draws = Draws {}, routes = List<Route>()
  while routes.size < count {
    var node = draws.below(side * side), nodes: List<Size> = [node]
    destination = draws.below(side * side)
    while node != destination {
      (x, y) = (destination % side - node % side, destination / side - node / side)
      node += if goes_in_x(x.abs(), y.abs()) { x.sign() } else { y.sign() * side }
      nodes.push(node)
    }

    if nodes.size > 1 { routes.push(network.route(nodes)) }
  }

  routes
}

// Has the nodes x + side * y, each joined to all the others in its row and in its column.
pub fn switch_square(side: Size) -> Network {
  var pairs = List<(Size, Size)>()
  for node in 0..side * side {
    (x, y) = (node % side, node / side)
    for later in x + 1..side { pairs.push((node, later + side * y)) }
    for later in y + 1..side { pairs.push((node, x + side * later)) }
  }

  Network(side * side, two_way(pairs))
}

// Has every pair of nodes. Of the k links that lead one hop nearer, an entry takes number
// (node + destination) mod k.
pub fn spread_table(network: Network) -> Map<Entry, Channel> {
  destinations = List<Size>.filled_by(network.node_count, node => node)
  shortest_table(network, destinations, (entry, k) => (entry.node + entry.destination) % k)
}

// Has an entry for each destination and each other node, in that order. `pick` chooses among the k
// links that lead one hop nearer. The links have to be two-way, and connect the network.
pub fn shortest_table(
  network: Network,
  destinations: [Size],
  pick: fn(Entry, Size) -> Size,
) -> Map<Entry, Channel> {
  var exits = List.filled(network.node_count, List<Size>()), table = Map<Entry, Channel>()
  for number, link in network.links { exits[link.from].push(number) }
  for destination in destinations {
    hops = hops_from(destination, network, exits)
    for node, links in exits {
      if node == destination { continue }
      nearer = links.filter(link => hops[network.links[link].to] < hops[node])
      entry = Entry { node, destination }
      table[entry] = Channel { link: nearer[pick(entry, nearer.size)] }
    }
  }

  table
}

fn hops_from(start: Size, network: Network, exits: [List<Size>]) -> List<Int> {
  var hops = List.filled(network.node_count, -1), queue = Deque<Size>()
  hops[start] = 0
  queue.push_back(start)
  while queue.pop_front() is some(node) {
    for link in exits[node] {
      next = network.links[link].to
      if hops[next] < 0 {
        hops[next] = hops[node] + 1
        queue.push_back(next)
      }
    }
  }

  hops
}

// Node 0 is a hub, joined to each of 200 stations. Each cart comes in along 50 links of its own,
// and then visits 30 different stations, returning to the hub after each.
pub fn tours(cart_count: Size) -> (Network, List<Route>) {
  var links = two_way(List<(Size, Size)>.filled_by(200, i => (0, i + 1)))
  var draws = Draws {}, paths = List<List<Size>>()
  for cart in 0..cart_count {
    var nodes = List<Size>.filled_by(50, i => 201 + 50 * cart + i) + [0]
    for i in 0..50 { links.push(Link { from: nodes[i], to: nodes[i + 1] }) }
    while nodes.size < 111 {
      station = Size(1 + draws.below(200))
      if not nodes.has(station) { nodes.extend([station, 0]) }
    }

    paths.push(nodes)
  }

  network = Network(201 + 50 * cart_count, links)
  (network, paths.map(nodes => network.route(nodes)))
}

// How many lanes are used, and what their numbers add up to.
pub data Tally { lanes: Int, sum: Int }

pub fn tally(channels: [Channel]) -> Tally {
  lanes = channels.map(channel => channel.lane)
  Tally { lanes: 1 + (lanes.max() else -1), sum: lanes.sum() }
}

pub fn tally_hops(routes: [Route]) -> Tally { tally(routes.flat_map(route => route.channels)) }

pub fn tally_routes(routes: [Route]) -> Tally { tally(routes.map(route => route.channels[0])) }
