import gridlock { BadLaneCounts, BadRoute, Channel, Link, Network, NoLaneForRoute, Route }
import ./helpers { one_way_ring, round_the_ring }

fn lanes_of(routes: [Route]) -> List<List<Size>> {
  routes.map(route => route.channels.map(channel => channel.lane))
}

test "the hop that would close a circle moves to the next lane" {
  network = one_way_ring(4)
  routes = round_the_ring(4, 2)
  placed = network.assign_hop_lanes(routes, :all(2))
  expect lanes_of(placed) == [[0, 0], [0, 0], [0, 0], [1, 0]]
  expect network.lanes_needed(placed) == [1, 1, 1, 2]
  expect network.assign_hop_lanes(routes, :all(1)) fails NoLaneForRoute { route: 3, link: 3 }
  expect network.assign_hop_lanes(routes, :per_link([2, 2, 2])) fails BadLaneCounts {
    counts: 3,
    links: 4,
  }
}

test "each link has its own number of lanes" {
  spur = [Link { from: 4, to: 3 }, Link { from: 3, to: 4 }]
  network = Network(5, one_way_ring(4).links + spur)
  routes = round_the_ring(4, 2) + [network.route([4, 3, 0, 1])]
  placed = network.assign_hop_lanes(routes, :per_link([1, 1, 1, 2, 1, 0]))
  expect lanes_of(placed) == [[0, 0], [0, 0], [0, 0], [1, 0], [0, 1, 0]]
  expect network.lanes_needed(placed) == [1, 1, 1, 2, 1, 0]
  expect network.assign_hop_lanes(routes, :per_link([2, 2, 2, 1, 2, 2])) fails NoLaneForRoute {
    route: 3,
    link: 3,
  }

  expect network.assign_hop_lanes(routes, :per_link([2, 2, 2, 2, 0, 2])) fails NoLaneForRoute {
    route: 4,
    link: 4,
  }
}

test "a route may take a link more than once" {
  network = Network(3, [Link { from: 0, to: 1 }, Link { from: 1, to: 0 }, Link { from: 2, to: 0 }])
  routes = [network.route([2, 0, 1, 0, 1, 0, 1])]
  expect lanes_of(network.assign_hop_lanes(routes, :all(each(3, 1 << 40)))) == [[2, 2, 1, 1, 0, 0]]
  expect lanes_of(network.assign_hop_lanes(routes, :per_link([3, 3, 2]))) == [[1, 2, 1, 1, 0, 0]]
  expect network.assign_hop_lanes(routes, :all(2)) fails NoLaneForRoute { route: 0, link: 0 }
}

test "a hop on a loop doesn't wait on itself" {
  routes = [one_way_ring(1).route([0, 0, 0, 0])]
  expect lanes_of(one_way_ring(1).assign_hop_lanes(routes, :all(3))) == [[2, 1, 0]]
}

test "routes that came safe are kept, unless a link lacks their lane" {
  network = one_way_ring(5)
  routes = [
    network.route([1, 2, 3, 4, 0], 1),
    network.route([3, 4, 0, 1], 0),
    network.route([3, 4, 0, 1, 2], 0),
    network.route([0, 1, 2, 3, 4], 1),
  ]

  expect network.assign_hop_lanes(routes, :all(2)) == routes
  expect lanes_of(network.assign_hop_lanes(routes, :per_link([2, 1, 2, 2, 2])))
    == [[0, 0, 0, 0], [0, 0, 0], [1, 1, 1, 0], [1, 0, 0, 0]]
}

test "all the routes round a ring of 64 fit in two lanes" {
  network = one_way_ring(64)
  var routes = List<Route>()
  for to in 0..64 {
    for from in 0..64 {
      hop_count = (to - from + 64) % 64
      if hop_count > 0 {
        routes.push(network.route(List.filled_by(hop_count + 1, i => (from + i) % 64)))
      }
    }
  }

  placed = network.assign_hop_lanes(routes, :all(2))
  expect network.check(placed) is :safe
  expect network.lanes_needed(placed)
    == List.filled_by(64, link => if link is 1 | 2 { 1 } else { 2 })
  expect network.lanes_needed(network.assign_lanes(routes, 64)).max() == 32
}

test "a route that goes nowhere needs no lane, but a last hop does" {
  network = one_way_ring(3)
  routes = [network.route([1]), network.route([0, 1, 2])]
  expect network.assign_hop_lanes(routes[..1], :all(0)) == routes[..1]
  expect network.assign_hop_lanes(routes, :all(0)) fails NoLaneForRoute { route: 1, link: 1 }
}

test "wrong counts are reported first, and then a broken route, even a later one" {
  network = one_way_ring(4)
  routes = round_the_ring(4, 2) + [Route { from: 0, to: 1, channels: [Channel { link: 9 }] }]
  expect network.assign_hop_lanes(routes, :per_link([1, 1, 1, 1, 1])) fails BadLaneCounts {
    counts: 5,
    links: 4,
  }

  expect network.assign_hop_lanes(routes, :per_link([1, 1, 1, 1])) fails BadRoute {
    route: 4,
    flaw: :unknown_link(9),
  }
}

test "a failure says what's wrong" {
  expect "{BadLaneCounts { counts: 3, links: 4 }}" == "got 3 lane counts for 4 links"
  expect "{NoLaneForRoute { route: 3, link: 2 }}"
    == "ran out of lanes: route 3 found none on link 2"
}
