// Networks and routes that several test files use.

import gridlock { Channel, Circle, Link, Network, Route, Verdict, two_way }

// Link i leads from node i to the next.
pub fn one_way_ring(size: Size) -> Network {
  Network(size, List.filled_by(size, i => Link { from: i, to: (i + 1) % size }))
}

pub fn ring(size: Size) -> Network {
  Network(size, two_way(List.filled_by(size, i => (i, (i + 1) % size))))
}

// Returns a route of this many hops from each node of a one-way ring.
pub fn round_the_ring(size: Size, hops: Size) -> List<Route> {
  List.filled_by(size, from => Route {
    from,
    to: (from + hops) % size,
    channels: List.filled_by(hops, hop => Channel { link: (from + hop) % size }),
  })
}

pub fn circle_of(verdict: Verdict) -> Circle {
  :circle(circle) = verdict else panic("the routes were declared safe")
  circle
}

// The generated tests use few nodes and lanes, so that routes often overlap.
pub type Node = Int where 0 <= it < 4
pub type Lane = Int where 0 <= it < 2
pub data Walk { from: Node, hops: List<(Node, Lane)> } where hops.size <= 4

// Has a link from each node to each, including itself.
pub fn complete() -> Network {
  Network(4, List.filled_by(16, i => Link { from: i / 4, to: i % 4 }))
}

// Returns the walk as a route in the complete network.
pub fn route_of(walk: Walk) -> Route {
  var route = Route { from: walk.from, to: walk.from, channels: [] }
  for (node, lane) in walk.hops {
    route.channels.push(Channel { link: route.to * 4 + node, lane })
    route.to = node
  }

  route
}

// A slow model of the spec. It puts a packet at each place where one can wait, and lets go of any
// whose next channel nobody holds. The packets that are left are in a jam.
pub fn can_jam(routes: [Route]) -> Bool {
  var packets = Set<(Channel, Channel)>()
  for route in routes {
    for i in 1..route.channels.size { packets.add((route.channels[i - 1], route.channels[i])) }
  }

  loop {
    held = Set.of(packets.map(packet => packet.0))
    if packets.all(packet => held.has(packet.1)) { return not packets.is_empty() }
    packets.retain(packet => held.has(packet.1))
  }
}
