// Which of its equally good links a node takes in the rebuilt table.

import gridlock { Link, Network, NotConnected, UpDown, two_way }
import random
import ./helpers { can_jam, ring }

// Returns the node's link for each other node in turn, with node 0 as the root.
fn links_from(node: Size, network: Network) -> List<Size> {
  UpDown(network, 0).forwarding_table().filter_map((entry, channel) => {
    if entry.node == node { channel.link } else { none }
  })
}

test "parallel links take turns" {
  network = Network(5, two_way([(0, 1), (0, 1), (1, 2), (1, 3), (1, 4)]))
  expect links_from(0, network) == [2, 0, 2, 0]
  expect links_from(1, network)[0] == 1
}

// Each of the leaves 2 to 5 reaches the even ones through one spine, and the odd through the other.
fn expect_spines(network: Network, even: Size, odd: Size) {
  for route in network.follow(UpDown(network, 0).forwarding_table()) {
    if route.from < 2 or route.to < 2 { continue }
    expect route
      == network.route([route.from, if route.to % 2 == 0 { even } else { odd }, route.to])
  }
}

test "two spines share the leaves" {
  pairs: List<(Size, Size)> = [
    (0, 1),
    (2, 0),
    (2, 1),
    (3, 0),
    (3, 1),
    (4, 0),
    (4, 1),
    (5, 0),
    (5, 1),
  ]
  network = Network(6, two_way(pairs))
  expect_spines(network, even: 0, odd: 1)
  expect links_from(2, network) == [2, 4, 4, 2, 4]
  expect links_from(5, network) == [14, 16, 14, 16, 14]
}

test "choices are in order of link number, and not of the node that they lead to" {
  pairs: List<(Size, Size)> = [
    (0, 1),
    (2, 1),
    (2, 0),
    (3, 1),
    (3, 0),
    (4, 1),
    (4, 0),
    (5, 1),
    (5, 0),
  ]
  network = Network(6, two_way(pairs))
  expect_spines(network, even: 1, odd: 0)
  expect links_from(2, network) == [4, 2, 4, 2, 4]
}

test "both descents and climbs are shared" {
  network = Network(5, two_way([(0, 1), (0, 2), (1, 2), (1, 3), (2, 3), (3, 4)]))
  expect links_from(0, network) == [0, 2, 2, 0]
  expect links_from(3, network)[0] == 7
}

test "a one-way link is a choice, and a loop isn't" {
  singles = [Link { from: 0, to: 1 }, Link { from: 0, to: 0 }, Link { from: 0, to: 1 }]
  expect links_from(0, Network(4, two_way([(0, 1), (1, 2), (2, 3)]) + singles)) == [6, 8, 0]
}

test "a ring of five has nothing to share" {
  expect List.filled_by(5, node => links_from(node, ring(5)))
    == [[0, 0, 9, 9], [1, 2, 2, 1], [3, 3, 4, 3], [6, 5, 5, 6], [8, 8, 8, 7]]
}

test "a node that can descend doesn't count a climb that's as short" {
  network = Network(5, two_way([(0, 1), (0, 2), (0, 3), (0, 4), (1, 2), (2, 4)]))
  expect links_from(1, network)[3] == 8
}

test "four spines carry 60 each of the journeys among 16 leaves, if the root is a leaf" {
  network = Network(20, two_way(List.filled_by(64, i => (4 + i / 4, i % 4))))
  for root in [4, 0] {
    var loads = [0; 4]
    for entry, channel in UpDown(network, root).forwarding_table() {
      if entry.node >= 4 and entry.destination >= 4 { loads[network.links[channel.link].to] += 1 }
    }

    // If a spine is the root, the others are below the leaves, so no journey can pass through them.
    expect loads == if root == 4 { [60, 60, 60, 60] } else { [240, 0, 0, 0] }
  }
}

// Each of 8 pods has 4 edge switches and 4 middle ones, and middle switch m leads to the 4 core
// switches from 64 + 4m. Returns the journeys between pods that each core switch carries.
fn core_loads(core_listed: fn(Size, Size) -> Size) -> List<Int> {
  var pairs = List<(Size, Size)>()
  for p in 0..8 {
    for e in 0..4 {
      for m in 0..4 { pairs.push((4 * p + e, 32 + 4 * p + m)) }
    }
  }

  for p in 0..8 {
    for m in 0..4 {
      for c in 0..4 { pairs.push((32 + 4 * p + m, 64 + 4 * m + core_listed(p, c))) }
    }
  }

  network = Network(80, two_way(pairs))
  var loads = List.filled(16, 0)
  for route in network.follow(UpDown(network, 0).forwarding_table()) {
    if route.from >= 32 or route.to >= 32 or route.from / 4 == route.to / 4 { continue }
    for channel in route.channels {
      node = network.links[channel.link].to
      if node >= 64 { loads[node - 64] += 1 }
    }
  }

  loads
}

test "a fat tree uses 4 of its 16 core switches, unless each pod lists them from another start" {
  expect core_loads((_, c) => c) == List.filled_by(16, core => if core % 5 == 0 { 224 } else { 0 })
  expect core_loads((p, c) => (c + p) % 4) == List.filled(16, 56)
}

test "a packet isn't sent down to a node that has to climb, which would jam this ring" {
  // For node 3, node 1 has the choices 1 and 4. Link 4 descends to node 2, which is below node 3.
  network = Network(4, two_way([(0, 1), (2, 3), (1, 2), (3, 0)]))
  expect links_from(1, network) == [1, 4, 1]
  expect not can_jam(network.follow(UpDown(network, 0).forwarding_table()))
}

test "such a link still counts, and only an entry that lands on it picks again" {
  // For nodes 3 to 6, node 1 has the choices 1, 3 and 6, of which link 6 descends to node 2.
  square: List<(Size, Size)> = [(0, 1), (0, 1), (2, 3), (1, 2), (3, 0)]
  network = Network(7, two_way(square + [(3, 4), (3, 5), (3, 6)]))
  expect links_from(1, network)[2..] == [1, 3, 3, 1]
}

// A slow model of the journeys to one destination.
type Journeys { hops: Map<Size, Int>, can_descend: Set<Size> }

// A node that can get there by only descending takes the fewest hops that do so. Any other climbs
// to whichever neighbor has the shortest journey.
fn journeys_to(destination: Size, up_down: UpDown) -> Journeys {
  var hops = Map.of_pairs([(destination, 0)])
  work_back(edit hops, up_down.network, link => up_down.descends(link))
  can_descend = Set.of(hops.keys())
  work_back(edit hops, up_down.network, link => up_down.climbs(link))
  Journeys { hops, can_descend }
}

// Gives a journey to each node that has none yet, if these links lead it to one that has.
fn work_back(edit hops: Map<Size, Int>, network: Network, may_take: fn(Size) -> Bool) {
  for count in 0..network.node_count {
    for number, link in network.links {
      if may_take(number) and hops.get(link.to) == count {
        _ = hops.get_or_insert(link.from, count + 1)
      }
    }
  }
}

fn choices_of(node: Size, journeys: Journeys, up_down: UpDown) -> List<Size> {
  var choices = List<Size>()
  for number, link in up_down.network.links {
    if link.from != node or journeys.hops[link.to] != journeys.hops[node] - 1 { continue }
    if not (journeys.can_descend.has(node) and up_down.climbs(number)) { choices.push(number) }
  }

  choices
}

fn chosen_link(node: Size, destination: Size, journeys: Journeys, up_down: UpDown) -> Size {
  var choices = choices_of(node, journeys, up_down)
  allowed = choices.filter(link => {
    up_down.climbs(link) or journeys.can_descend.has(up_down.network.links[link].to)
  })

  if not allowed.has(choices[destination % choices.size]) { choices = allowed }
  choices[destination % choices.size]
}

fn expect_table_matches_model(up_down: UpDown) {
  models = List.filled_by(up_down.network.node_count, to => journeys_to(to, up_down))
  for route in up_down.network.follow(up_down.forwarding_table()) {
    journeys = models[route.to]
    expect route.channels.size == journeys.hops[route.from]
    expect route.channels.all(channel => up_down.descends(channel.link))
      == journeys.can_descend.has(route.from)
    expect route.channels[0].link == chosen_link(route.from, route.to, journeys, up_down)
  }
}

test "the table of every connected network of five nodes matches a slow model" {
  var pairs = List<(Size, Size)>()
  for a in 0..5 {
    for b in 0..a {
      if each(false, true) { pairs.push((a, b)) }
    }
  }

  up_down = UpDown(Network(5, two_way(pairs)), 2) catch NotConnected(_) { return }
  expect_table_matches_model(up_down)
}

test "so does that of a deep network with shortcuts, one-way links, doubles and loops" (seed: u64) {
  var rng = random.new(seed)
  node_count = 1 + rng.below(32)
  var pairs = List<(Size, Size)>.filled_by(node_count - 1, i => (max(0, i - rng.below(4)), i + 1))
  for _ in 0..rng.below(2 * node_count) {
    pairs.push((rng.below(node_count), rng.below(node_count)))
  }

  var links = two_way(pairs)
  for _ in 0..rng.below(node_count) {
    links.push(Link { from: rng.below(node_count), to: rng.below(node_count) })
    links.push(links[rng.below(links.size)])
  }

  rng.shuffle(edit links)
  expect_table_matches_model(UpDown(Network(node_count, links), rng.below(node_count)))
}
