import gridlock { Link, Network, NotConnected, Route, UpDown, two_way }
import random
import ./helpers { can_jam, ring }

fn nodes_of(route: Route, network: Network) -> List<Size> {
  [route.from] + route.channels.map(channel => network.links[channel.link].to)
}

test "a route goes the long way round a ring to avoid the banned turn" {
  paths = UpDown(ring(6), 0).routes_to(4).map(route => nodes_of(route, ring(6)))
  expect paths == [[0, 5, 4], [1, 0, 5, 4], [2, 1, 0, 5, 4], [3, 4], [4], [5, 4]]
}

test "a network of one node needs no routes" {
  expect UpDown(Network(1, []), 0).routes().is_empty()
}

test "a one-way link is used where it helps" {
  network = Network(4, two_way([(0, 1), (1, 2), (2, 3)]) + [Link { from: 3, to: 0 }])
  up_down = UpDown(network, 0)
  expect nodes_of(up_down.routes_to(0)[3], network) == [3, 0]
  expect nodes_of(up_down.routes_to(3)[0], network) == [0, 1, 2, 3]
}

fn is_two_way(link: Link, network: Network) -> Bool {
  network.links.has(Link { from: link.to, to: link.from })
}

// A slow model of each node's distance from the root, along two-way links.
fn depths(network: Network, root: Size) -> Map<Size, Int> {
  var found = Map.of_pairs([(root, 0)])
  for depth in 0..network.node_count {
    for link in network.links.filter(link => is_two_way(link, network)) {
      if found.get(link.from) == depth and not found.has(link.to) { found[link.to] = depth + 1 }
    }
  }

  found
}

// A slow model of the nodes from the top down, with ties settled as NOTES.md says.
fn top_down(network: Network, root: Size) -> List<Size> {
  var nodes: List<Size> = [root]
  for at in 0..network.node_count {
    for link in network.links {
      if nodes.get(at) == link.from and is_two_way(link, network) { nodes.push_unique(link.to) }
    }
  }

  nodes
}

// A slow model of the fewest hops from a node to each, for a packet that never climbs after it has
// descended. It follows every place that such a packet could be, and whether it has descended.
fn fewest_hops(network: Network, nodes: [Size], from: Size) -> Map<Size, Int> {
  var fewest = Map<Size, Int>(), packets = Set.of([(from, false)])
  for hops in 0..2 * nodes.size {
    for (node, _) in packets { _ = fewest.get_or_insert(node, hops) }
    var next = Set<(Size, Bool)>()
    for link in network.links {
      if nodes.find(link.to) is some(end) and nodes[..end].has(link.from) {
        if packets.any(packet => packet.0 == link.from) { next.add((link.to, true)) }
      } else if packets.has((link.from, false)) {
        next.add((link.to, false))
      }
    }

    packets = next
  }

  fewest
}

// The table joins the same pairs as the routes do, and its packets make no banned turn.
fn expect_good_table(up_down: UpDown) {
  followed = up_down.network.follow(up_down.forwarding_table())
  expect followed.map(route => (route.from, route.to))
    == up_down.routes().map(route => (route.from, route.to))
  expect not can_jam(followed)
  for route in followed {
    links = route.channels.map(channel => channel.link)
    for hop in 1..links.size { expect not up_down.bans(links[hop - 1], links[hop]) }
  }
}

fn expect_good_routes(network: Network, root: Size) {
  depth = depths(network, root)
  if depth.size < network.node_count {
    expect UpDown(network, root) fails NotConnected { node } and not depth.has(node)
    return
  }

  up_down = UpDown(network, root)
  routes = up_down.routes()
  nodes = List<Size>.filled_by(network.node_count, node => node)
  pairs = nodes.flat_map(to => nodes.filter(from => from != to).map(from => (from, to)))
  expect routes.map(route => (route.from, route.to)) == pairs
  expect network.check(routes) is :safe and not can_jam(routes)
  expect_good_table(up_down)

  order = top_down(network, root)
  for number, link in network.links {
    (from, to) = (order.find(link.from) else never, order.find(link.to) else never)
    expect up_down.climbs(number) == (to < from) and up_down.descends(number) == (to > from)
  }

  fewest = nodes.map(from => fewest_hops(network, order, from))
  for route in routes {
    expect route.channels.size == fewest[route.from][route.to]
    expect route.channels.all(channel => channel.lane == 0)
    var has_descended = false
    for channel in route.channels {
      link = network.links[channel.link]
      expect not (has_descended and depth[link.to] < depth[link.from])
      if depth[link.to] > depth[link.from] { has_descended = true }
    }
  }
}

test "every network of five nodes gets safe routes, if it's connected" {
  var pairs = List<(Size, Size)>()
  for a in 0..5 {
    for b in 0..a {
      if each(false, true) { pairs.push((a, b)) }
    }
  }

  expect_good_routes(Network(5, two_way(pairs)), 2)
}

type Node = Int where 0 <= it < 10

test "so does a larger one, even with doubled links and loops" (
  parents: [Node; 9],
  extra: List<(Node, Node)>,
  root: Node,
) {
  tree = List<(Size, Size)>.filled_by(9, i => (i + 1, parents[i] % (i + 1)))
  var pairs = List<(Size, Size)>()
  for (a, b) in extra { pairs.push((a, b)) }
  expect_good_routes(Network(10, two_way(pairs + tree)), root)
}

test "so does every network of four nodes whose links may go just one way" {
  var links = List<Link>()
  for from in 0..4 {
    for to in 0..4 {
      if from != to and each(false, true) { links.push(Link { from, to }) }
    }
  }

  expect_good_routes(Network(4, links), 1)
}

test "so does a larger one with one-way links among the others, in any order" (seed: u64) {
  var rng = random.new(seed)
  node_count = 1 + rng.below(12)
  var links = two_way(List.filled_by(node_count - 1, i => (i + 1, rng.below(i + 1))))
  for _ in 0..rng.below(3 * node_count) {
    links.push(Link { from: rng.below(node_count), to: rng.below(node_count) })
  }

  // Losing a link leaves its opposite one-way, which may cut some nodes off.
  rng.shuffle(edit links)
  if rng.below(3) == 0 { _ = links.pop() }
  expect_good_routes(Network(node_count, links), rng.below(node_count))
}

test "a one-way link doesn't bring a node nearer the root" {
  network = Network(4, two_way([(0, 1), (1, 2), (2, 3)]) + [Link { from: 0, to: 3 }])
  expect UpDown(network, 0).descends(4) and UpDown(network, 0).climbs(5)
  expect nodes_of(UpDown(network, 0).routes_to(2)[0], network) == [0, 1, 2]
}

test "a route crosses between branches when that's shorter than going by the root" {
  network = Network(5, two_way([(0, 1), (0, 2), (1, 3), (2, 4), (3, 4)]))
  up_down = UpDown(network, 0)
  expect nodes_of(up_down.routes_to(4)[3], network) == [3, 4]
  expect nodes_of(up_down.routes_to(1)[4], network) == [4, 3, 1]
}

test "a route climbs when that is shorter than only descending, but a table doesn't" {
  // Nodes 1 to 5 form a chain, and each has a link to the root.
  spokes = List<(Size, Size)>.filled_by(5, i => (0, i + 1))
  network = Network(6, two_way(spokes + [(1, 2), (2, 3), (3, 4), (4, 5)]))
  expect nodes_of(UpDown(network, 0).routes_to(5)[1], network) == [1, 0, 5]

  followed = network.follow(UpDown(network, 0).forwarding_table())
  expect followed.has(network.route([1, 2, 3, 4, 5])) and followed.has(network.route([5, 0, 1]))
}

test "a rebuilt forwarding table can't jam" {
  tree: List<(Size, Size)> = [(0, 1), (1, 2), (0, 3), (2, 4), (2, 5), (5, 6), (4, 7), (7, 8)]
  network = Network(9, two_way(tree + [(2, 6), (2, 7), (0, 8), (5, 4)]))
  expect not can_jam(network.follow(UpDown(network, 0).forwarding_table()))
}

// Small networks seldom have a node that can descend to a destination, but gets there sooner by
// climbing.
test "nor can the table of a deep network with many shortcuts" (seed: u64) {
  var rng = random.new(seed)
  var pairs = List<(Size, Size)>.filled_by(47, i => (max(0, i - rng.below(3)), i + 1))
  for _ in 0..32 { pairs.push((rng.below(48), rng.below(48))) }
  expect_good_table(UpDown(Network(48, two_way(pairs)), rng.below(48)))
}
