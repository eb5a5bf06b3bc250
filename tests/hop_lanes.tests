import gridlock {
  BadLaneCounts, BadRoute, Channel, LaneCount, Link, Network, NoLaneForRoute, Route,
}
import random
import ./helpers {
  Walk, can_jam, complete, one_way_ring, random_network, random_route, round_the_ring, route_of,
}

fn lanes_of(routes: [Route]) -> List<List<Size>> {
  routes.map(route => route.channels.map(channel => channel.lane))
}

test "the hop that would close a circle moves to the next lane" {
  network = one_way_ring(4)
  routes = round_the_ring(4, 2)
  placed = network.assign_hop_lanes(routes, :all(2))
  expect lanes_of(placed) == [[0, 0], [0, 0], [0, 0], [1, 0]]
  expect network.lanes_needed(placed) == [1, 1, 1, 2]
  expect network.assign_hop_lanes(routes, :all(1)) fails NoLaneForRoute { route: 3, link: 3 }
  expect network.assign_hop_lanes(routes, :per_link([2, 2, 2])) fails BadLaneCounts {
    counts: 3,
    links: 4,
  }
}

test "each link has its own number of lanes" {
  spur = [Link { from: 4, to: 3 }, Link { from: 3, to: 4 }]
  network = Network(5, one_way_ring(4).links + spur)
  routes = round_the_ring(4, 2) + [network.route([4, 3, 0, 1])]
  placed = network.assign_hop_lanes(routes, :per_link([1, 1, 1, 2, 1, 0]))
  expect lanes_of(placed) == [[0, 0], [0, 0], [0, 0], [1, 0], [0, 1, 0]]
  expect network.lanes_needed(placed) == [1, 1, 1, 2, 1, 0]
  expect network.assign_hop_lanes(routes, :per_link([2, 2, 2, 1, 2, 2])) fails NoLaneForRoute {
    route: 3,
    link: 3,
  }

  expect network.assign_hop_lanes(routes, :per_link([2, 2, 2, 2, 0, 2])) fails NoLaneForRoute {
    route: 4,
    link: 4,
  }
}

test "a route may take a link more than once" {
  network = Network(3, [Link { from: 0, to: 1 }, Link { from: 1, to: 0 }, Link { from: 2, to: 0 }])
  routes = [network.route([2, 0, 1, 0, 1, 0, 1])]
  expect lanes_of(network.assign_hop_lanes(routes, :all(each(3, 1 << 40)))) == [[2, 2, 1, 1, 0, 0]]
  expect lanes_of(network.assign_hop_lanes(routes, :per_link([3, 3, 2]))) == [[1, 2, 1, 1, 0, 0]]
  expect network.assign_hop_lanes(routes, :all(2)) fails NoLaneForRoute { route: 0, link: 0 }
}

test "a hop on a loop doesn't wait on itself" {
  routes = [one_way_ring(1).route([0, 0, 0, 0])]
  expect lanes_of(one_way_ring(1).assign_hop_lanes(routes, :all(3))) == [[2, 1, 0]]
}

test "routes that came safe are kept, unless a link lacks their lane" {
  network = one_way_ring(5)
  routes = [
    network.route([1, 2, 3, 4, 0], 1),
    network.route([3, 4, 0, 1], 0),
    network.route([3, 4, 0, 1, 2], 0),
    network.route([0, 1, 2, 3, 4], 1),
  ]

  expect network.assign_hop_lanes(routes, :all(2)) == routes
  expect lanes_of(network.assign_hop_lanes(routes, :per_link([2, 1, 2, 2, 2])))
    == [[0, 0, 0, 0], [0, 0, 0], [1, 1, 1, 0], [1, 0, 0, 0]]
}

test "all the routes round a ring of 64 fit in two lanes" {
  network = one_way_ring(64)
  var routes = List<Route>()
  for to in 0..64 {
    for from in 0..64 {
      hop_count = (to - from + 64) % 64
      if hop_count > 0 {
        routes.push(network.route(List.filled_by(hop_count + 1, i => (from + i) % 64)))
      }
    }
  }

  placed = network.assign_hop_lanes(routes, :all(2))
  expect network.check(placed) is :safe
  expect network.lanes_needed(placed)
    == List.filled_by(64, link => if link is 1 | 2 { 1 } else { 2 })
  expect network.lanes_needed(network.assign_lanes(routes, 64)).max() == 32
}

test "a route that goes nowhere needs no lane, but a last hop does" {
  network = one_way_ring(3)
  routes = [network.route([1]), network.route([0, 1, 2])]
  expect network.assign_hop_lanes(routes[..1], :all(0)) == routes[..1]
  expect network.assign_hop_lanes(routes, :all(0)) fails NoLaneForRoute { route: 1, link: 1 }
}

test "wrong counts are reported first, and then a broken route, even a later one" {
  network = one_way_ring(4)
  routes = round_the_ring(4, 2) + [Route { from: 0, to: 1, channels: [Channel { link: 9 }] }]
  expect network.assign_hop_lanes(routes, :per_link([1, 1, 1, 1, 1])) fails BadLaneCounts {
    counts: 5,
    links: 4,
  }

  expect network.assign_hop_lanes(routes, :per_link([1, 1, 1, 1])) fails BadRoute {
    route: 4,
    flaw: :unknown_link(9),
  }
}

// A slow model of the rule. It tries each lane in turn, and asks whether packets could then jam.
fn model(routes: [Route], counts: [LaneCount]) -> List<Route> fails NoLaneForRoute {
  channels = routes.flat_map(route => route.channels)
  if channels.all(channel => channel.lane < counts[channel.link]) and not can_jam(routes) {
    return copy routes
  }

  var placed = List<Route>()
  for number, route in routes {
    var rest = List<Channel>()
    for hop in route.channels.reversed() {
      var lanes = List<Size>.filled_by(Size(counts[hop.link]), lane => lane)
      match rest.first() {
        some(next) => lanes.sort_by(lane => (lane < next.lane, (lane - next.lane).abs()))
        none => lanes.truncate(1)
      }

      options = lanes.map(lane => [Channel { link: hop.link, lane }] + rest)
      rest = options.first_where(
        option => not can_jam(placed + [Route { ..route, channels: option }])
      ) else fail NoLaneForRoute { route: number, link: hop.link }
    }

    placed.push(Route { ..route, channels: rest })
  }

  placed
}

fn expect_as_model(network: Network, routes: [Route], counts: [LaneCount]) {
  expected = model(routes, counts) catch problem {
    expect network.assign_hop_lanes(routes, :per_link(counts)) fails NoLaneForRoute { route, link }
      and NoLaneForRoute { route, link } == problem
    return
  }

  placed = network.assign_hop_lanes(routes, :per_link(counts))
  expect placed == expected and not can_jam(placed)

  // The lanes that the answer needs are enough to get it again, and it's kept if it's given back.
  needed = network.lanes_needed(placed)
  expect network.assign_hop_lanes(routes, :per_link(needed)) == placed
  expect network.assign_hop_lanes(placed, :per_link(needed)) == placed
}

type FewLanes = Int where 0 <= it <= 3

test "each hop takes the first lane in which nothing can jam" (walks: List<Walk>, count: FewLanes) {
  expect_as_model(complete(), walks.map(route_of), List.filled(16, count))
}

test "the same holds on networks of any shape, whose links differ" (seed: u64) {
  var rng = random.new(seed)
  network = random_network(edit rng)
  routes = List.filled_by(rng.below(40), _ => random_route(network, edit rng))
  fewest = each(0, 1, 2)
  counts = List<LaneCount>.filled_by(network.links.size, _ => fewest + rng.below(4))
  expect_as_model(network, routes, counts)
}

// Long walks on few links climb through many lanes, and have to come down where a link has few.
test "the same holds when routes take links again and again" (seed: u64) {
  var rng = random.new(seed)
  routes = List.filled_by(1 + rng.below(6), _ => {
    complete().route(List.filled_by(1 + rng.below(12), _ => rng.below(3)))
  })

  expect_as_model(complete(), routes, List.filled_by(16, _ => 2 + rng.below(5)))
}

test "a lane for each hop of the longest route is always enough" (walks: List<Walk>) {
  routes = walks.map(route_of)
  longest = routes.map(route => route.channels.size).max() else 0
  expect not can_jam(complete().assign_hop_lanes(routes, :all(longest)))
}

test "a failure says what's wrong" {
  expect "{BadLaneCounts { counts: 3, links: 4 }}" == "got 3 lane counts for 4 links"
  expect "{NoLaneForRoute { route: 3, link: 2 }}"
    == "ran out of lanes: route 3 found none on link 2"
}
