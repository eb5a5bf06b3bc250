import gridlock { Link, Network, NotConnected, Route, UpDown, two_way }
import ./helpers { can_jam, ring }

fn nodes_of(route: Route, network: Network) -> List<Size> {
  [route.from] + route.channels.map(channel => network.links[channel.link].to)
}

test "a route goes the long way round a ring to avoid the banned turn" {
  paths = UpDown(ring(6), 0).routes_to(4).map(route => nodes_of(route, ring(6)))
  expect paths == [[0, 5, 4], [1, 0, 5, 4], [2, 1, 0, 5, 4], [3, 4], [4], [5, 4]]
}

test "a network of one node needs no routes" {
  expect UpDown(Network(1, []), 0).routes().is_empty()
}

test "a one-way link is used where it helps" {
  network = Network(4, two_way([(0, 1), (1, 2), (2, 3)]) + [Link { from: 3, to: 0 }])
  up_down = UpDown(network, 0)
  expect nodes_of(up_down.routes_to(0)[3], network) == [3, 0]
  expect nodes_of(up_down.routes_to(3)[0], network) == [0, 1, 2, 3]
}

// A slow model of each node's distance from the root.
fn depths(network: Network, root: Size) -> Map<Size, Int> {
  var found = Map.of_pairs([(root, 0)])
  for depth in 0..network.node_count {
    for link in network.links {
      if found.get(link.from) == depth and not found.has(link.to) { found[link.to] = depth + 1 }
    }
  }

  found
}

fn expect_good_routes(network: Network, root: Size) {
  depth = depths(network, root)
  if depth.size < network.node_count {
    expect UpDown(network, root) fails NotConnected { node } and not depth.has(node)
    return
  }

  routes = UpDown(network, root).routes()
  nodes = List<Size>.filled_by(network.node_count, node => node)
  pairs = nodes.flat_map(to => nodes.filter(from => from != to).map(from => (from, to)))
  expect routes.map(route => (route.from, route.to)) == pairs
  expect network.check(routes) is :safe and not can_jam(routes)

  for route in routes {
    expect route.channels.all(channel => channel.lane == 0)
    var has_descended = false
    for channel in route.channels {
      link = network.links[channel.link]
      expect not (has_descended and depth[link.to] < depth[link.from])
      if depth[link.to] > depth[link.from] { has_descended = true }
    }
  }
}

test "every network of five nodes gets safe routes, if it's connected" {
  var pairs = List<(Size, Size)>()
  for a in 0..5 {
    for b in 0..a {
      if each(false, true) { pairs.push((a, b)) }
    }
  }

  expect_good_routes(Network(5, two_way(pairs)), 2)
}

type Node = Int where 0 <= it < 10

test "so does a larger one, even with doubled links and loops" (
  parents: [Node; 9],
  extra: List<(Node, Node)>,
  root: Node,
) {
  tree = List<(Size, Size)>.filled_by(9, i => (i + 1, parents[i] % (i + 1)))
  var pairs = List<(Size, Size)>()
  for (a, b) in extra { pairs.push((a, b)) }
  expect_good_routes(Network(10, two_way(pairs + tree)), root)
}

test "a route crosses between branches when that's shorter than going by the root" {
  network = Network(5, two_way([(0, 1), (0, 2), (1, 3), (2, 4), (3, 4)]))
  up_down = UpDown(network, 0)
  expect nodes_of(up_down.routes_to(4)[3], network) == [3, 4]
  expect nodes_of(up_down.routes_to(1)[4], network) == [4, 3, 1]
}

test "a route climbs when that is shorter than only descending" {
  // Nodes 1 to 5 form a chain, and each has a link to the root.
  spokes = List<(Size, Size)>.filled_by(5, i => (0, i + 1))
  network = Network(6, two_way(spokes + [(1, 2), (2, 3), (3, 4), (4, 5)]))
  expect nodes_of(UpDown(network, 0).routes_to(5)[1], network) == [1, 0, 5]
}
