// Networks and routes that several test files use.

import gridlock { Channel, Circle, Entry, Link, Network, Route, Verdict, two_way }
import random

// Link i leads from node i to the next.
pub fn one_way_ring(size: Size) -> Network {
  Network(size, List.filled_by(size, i => Link { from: i, to: (i + 1) % size }))
}

pub fn ring(size: Size) -> Network {
  Network(size, two_way(List.filled_by(size, i => (i, (i + 1) % size))))
}

// Returns a route of this many hops from each node of a one-way ring.
pub fn round_the_ring(size: Size, hops: Size) -> List<Route> {
  List.filled_by(size, from => Route {
    from,
    to: (from + hops) % size,
    channels: List.filled_by(hops, hop => Channel { link: (from + hop) % size }),
  })
}

pub fn circle_of(verdict: Verdict) -> Circle {
  :circle(circle) = verdict else panic("the routes were declared safe")
  circle
}

// The generated tests use few nodes and lanes, so that routes often overlap.
pub type Node = Int where 0 <= it < 4
pub type Lane = Int where 0 <= it < 2
pub data Walk { from: Node, hops: List<(Node, Lane)> } where hops.size <= 4

// Has a link from each node to each, including itself.
pub fn complete() -> Network {
  Network(4, List.filled_by(16, i => Link { from: i / 4, to: i % 4 }))
}

// Returns the walk as a route in the complete network.
pub fn route_of(walk: Walk) -> Route {
  var route = Route { from: walk.from, to: walk.from, channels: [] }
  for (node, lane) in walk.hops {
    route.channels.push(Channel { link: route.to * 4 + node, lane })
    route.to = node
  }

  route
}

// Has one-way links, and may have doubled links and loops. Each node has a way out.
pub fn random_network(edit rng: random.Rng) -> Network {
  node_count = 1 + rng.below(16)
  var links = List.filled_by(node_count, from => Link { from, to: (from + 1) % node_count })
  for _ in 0..rng.below(2 * node_count) {
    links.push(Link { from: rng.below(node_count), to: rng.below(node_count) })
  }

  rng.shuffle(edit links)
  Network(node_count, links)
}

// Wanders for up to eight hops in any lanes. Now and then it takes a link twice.
pub fn random_route(network: Network, edit rng: random.Rng) -> Route {
  from = rng.below(network.node_count)
  var route = Route { from, to: from, channels: [] }
  for _ in 0..rng.below(9) {
    numbers = List<Size>.filled_by(network.links.size, number => number)
    exits = numbers.filter(number => network.links[number].from == route.to)
    link = exits[rng.below(exits.size)]
    if route.channels.any(channel => channel.link == link) and rng.below(200) > 0 { break }
    route.channels.push(Channel { link, lane: rng.below(3) })
    route.to = network.links[link].to
  }

  route
}

// Sends the packets for each destination along a random tree.
pub fn random_table(network: Network, edit rng: random.Rng) -> Map<Entry, Channel> {
  var table = Map<Entry, Channel>(), numbers = List<Size>.filled_by(network.links.size, i => i)
  for destination in 0..network.node_count {
    for _ in 0..network.node_count {
      rng.shuffle(edit numbers)
      for link in numbers {
        Link { from, to } = network.links[link]
        if from != destination
            and (to == destination or table.has(Entry { node: to, destination })) {
          _ = table.get_or_insert(Entry { node: from, destination }, Channel { link })
        }
      }
    }
  }

  table
}

// A slow model of the spec. It puts a packet at each place where one can wait, and lets go of any
// whose next channel nobody holds. The packets that are left are in a jam.
pub fn can_jam(routes: [Route]) -> Bool {
  var packets = Set<(Channel, Channel)>()
  for route in routes {
    for i in 1..route.channels.size { packets.add((route.channels[i - 1], route.channels[i])) }
  }

  loop {
    held = Set.of(packets.map(packet => packet.0))
    if packets.all(packet => held.has(packet.1)) { return not packets.is_empty() }
    packets.retain(packet => held.has(packet.1))
  }
}
