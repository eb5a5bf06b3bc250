// A call's memory has to stay in proportion to what it's given and what it returns.

import gridlock { Channel, Entry, Link, Network, NotConnected, Route, UpDown, two_way }
import random
import tasks
import ../test/workloads { tours }
import ./helpers { complete }

test "the routes to one node of a hub and ring take little memory" {
  spokes = List<(Size, Size)>.filled_by(4000, i => (0, i + 1))
  rim = List<(Size, Size)>.filled_by(4000, i => (i + 1, (i + 1) % 4000 + 1))
  up_down = UpDown(Network(4001, two_way(spokes + rim)), 0)
  routes = tasks.isolated(limits: tasks.Limits { memory: 4 << 20 }, () => up_down.routes_to(4000))
  expect routes.size == 4001 and routes.all(route => route.channels.size <= 2)
}

// Fails the test if the work takes more than this allowance for each node, link, route and hop.
fn within_memory<R: Copy + Owned, E: Copy>(
  item_count: Size,
  work: concurrent fn() -> R fails E,
) -> R fails E | tasks.StopReport {
  tasks.isolated(limits: tasks.Limits { memory: (256 << 10) + 256 * item_count }, work)
}

// A chain of nodes, with shortcuts to a few hubs and between random nodes. A search can wander a
// long way down the chain, though the best routes are short.
fn chain_with_shortcuts(edit rng: random.Rng) -> Network {
  node_count = 1000 + rng.below(1000)
  var pairs = List<(Size, Size)>.filled_by(node_count - 1, i => (i, i + 1))
  for _ in 0..rng.below(3) {
    (hub, gap) = (rng.below(node_count), 1 + rng.below(2))
    for i in 0..node_count / gap { pairs.push((hub, i * gap)) }
  }

  for _ in 0..rng.below(100) { pairs.push((rng.below(node_count), rng.below(node_count))) }
  if rng.below(2) == 0 { pairs.reverse() }
  Network(node_count, two_way(pairs))
}

test "no job takes much more memory than its network and its routes" (seed: u64) {
  var rng = random.new(seed)
  network = chain_with_shortcuts(edit rng)
  (root, destination) = (rng.below(network.node_count), rng.below(network.node_count))
  network_size = network.node_count + network.links.size
  up_down = within_memory(network_size, () => UpDown(network, root))

  routes = up_down.routes_to(destination)
  size = network_size + routes.sum(route => 1 + route.channels.size)
  expect within_memory(size, () => up_down.routes_to(destination)) == routes
  expect within_memory(size, () => network.check(routes)) is :safe
  expect within_memory(size, () => network.assign_lanes(routes, 1)) == routes

  // No link has this lane, so every hop has to be placed.
  misplaced = routes.map(route => Route {
    ..route,
    channels: route.channels.map(channel => Channel { ..channel, lane: 1 }),
  })

  expect within_memory(size, () => network.assign_hop_lanes(misplaced, :all(1))) == routes
}

// The table's routes would have 400 million hops.
test "a table of long journeys takes memory in proportion to its entries" {
  size = 20_000
  network = Network(size, List.filled_by(size, i => Link { from: i, to: (i + 1) % size }))
  var table = Map<Entry, Channel>()
  for destination in [0, size / 2] {
    for node in 0..size { table[Entry { node, destination }] = Channel { link: node } }
  }

  moved = within_memory(2 * size + table.size, () => network.assign_table_lanes(table, :all(2)))
  expect moved.size == table.size and moved != table
  expect within_memory(2 * size + table.size, () => network.assign_table_lanes(moved, :all(2)))
    == moved
}

fn size_of(network: Network, routes: [Route]) -> Size {
  network.node_count + network.links.size + routes.sum(route => 1 + route.channels.size)
}

// Where nearly every hop makes both a new channel and a new wait, it takes up to 430 bytes, however
// many lanes there are.
fn crowded_size_of(network: Network, routes: [Route]) -> Size { 2 * size_of(network, routes) }

test "500 tours take no more memory for needing 188 lanes" {
  set_time_limit(120s)
  (network, routes) = tours(500)
  placed = within_memory(size_of(network, routes), () => network.assign_lanes(routes, 100_000))
  expect network.lanes_needed(placed).max() == 188
}

// Each lap of a ring starts at another node, so it needs a lane of its own. They all come in by the
// same two links. Then come routes that every lane refuses: shortcuts across the ring, and long
// detours that take those two links in the other order.
fn laps_and_detours(edit rng: random.Rng) -> (Network, List<Route>) {
  ring_size = 40 + rng.below(40)
  way_in = List<Size>.filled_by(3, i => ring_size + i)
  var node_count: Size = ring_size + 3
  var paths = List.filled_by(ring_size, start => {
    way_in + List<Size>.filled_by(ring_size + 1, hop => (start + hop) % ring_size)
  })

  for _ in 0..rng.below(1000) {
    (from, to) = (rng.below(ring_size), rng.below(ring_size))
    if from != to {
      paths.push([from, (from + 1) % ring_size, to, (to + 1) % ring_size])
    }
  }

  for _ in 0..1 + rng.below(3) {
    detour = List<Size>.filled_by(rng.below(4000), i => node_count + i)
    paths.push(way_in[1..] + detour + way_in[..2])
    node_count += detour.size
  }

  var links = Set<Link>()
  for nodes in paths {
    for i in 1..nodes.size { links.add(Link { from: nodes[i - 1], to: nodes[i] }) }
  }

  network = Network(node_count, links.keys())
  (network, paths.map(nodes => network.route(nodes)))
}

test "memory doesn't grow with the lanes, whatever they refuse" (seed: u64) {
  set_time_limit(120s)
  var rng = random.new(seed)
  (network, routes) = laps_and_detours(edit rng)
  size = crowded_size_of(network, routes)
  by_route = within_memory(size, () => network.assign_lanes(routes, 100_000))
  expect network.lanes_needed(by_route).any(count => count > 40)
  expect within_memory(size, () => network.assign_hop_lanes(routes, :all(100_000))).size
    == routes.size
}

// A packet for each destination wanders through all the other nodes of a small network first.
test "nor does it grow with the lanes that hops or entries climb through" (seed: u64) {
  var rng = random.new(seed), table = Map<Entry, Channel>()
  (core, destinations) = (20 + rng.below(20), 200 + rng.below(200))
  var links = List.filled_by(core * core, i => Link { from: i / core, to: i % core })
  var nodes = List<Size>.filled_by(core, node => node), routes = List<Route>()
  for destination in core..core + destinations {
    rng.shuffle(edit nodes)
    links.push(Link { from: nodes[core - 1], to: destination })
    channels = List.filled_by(core, i => Channel {
      link: if i + 1 < core { nodes[i] * core + nodes[i + 1] } else { links.size - 1 },
    })

    for i, channel in channels { table[Entry { node: nodes[i], destination }] = channel }
    routes.push(Route { from: nodes[0], to: destination, channels })
  }

  network = Network(core + destinations, links)
  size = crowded_size_of(network, routes)
  by_hop = within_memory(size, () => network.assign_hop_lanes(routes, :all(100_000)))
  moved = within_memory(size, () => network.assign_table_lanes(table, :all(100_000)))
  expect moved.values() == by_hop.flat_map(route => route.channels)
  expect moved.any((_, channel) => channel.lane >= 4)
}

test "nor with the hundreds of lanes that long walks on few links need" (seed: u64) {
  var rng = random.new(seed)
  routes = List.filled_by(1 + rng.below(10), _ => {
    complete().route(List.filled_by(1000, _ => rng.below(4)))
  })

  size = crowded_size_of(complete(), routes)
  placed = within_memory(size, () => complete().assign_hop_lanes(routes, :all(100_000)))
  expect complete().lanes_needed(placed).any(count => count > 100)
}

// One pair of links can't connect this many nodes.
type NodeCount = Size where it > 2

test "a node, a lane or a count costs nothing for being a large number" (
  node_count: NodeCount,
  ends: (Size, Size),
  lane: Size,
) {
  (a, b) = (ends.0 % node_count, ends.1 % node_count)
  network = within_memory(2, () => Network(node_count, two_way([(a, b)])))
  routes = within_memory(3, () => [network.route([a, b], lane)])
  table = Map.of_pairs([(Entry { node: a, destination: b }, Channel { link: 0, lane })])
  expect within_memory(5, () => network.follow(table)).size == 1
  expect within_memory(4, () => network.check(routes)) is :safe
  expect within_memory(4, () => network.assign_lanes(routes, max(lane, 1))).size == 1
  expect within_memory(4, () => network.assign_hop_lanes(routes, :all(max(lane, 1)))).size == 1
  expect within_memory(5, () => network.assign_table_lanes(table, :all(max(lane, 1)))).size == 1
  expect within_memory(4, () => network.lanes_needed(routes))[0] == lane + 1
  expect within_memory(2, () => UpDown(network, a)) fails NotConnected { node }
    and node != a
    and node != b
    and node < node_count
}
