import gridlock { BadRoute, Channel, Entry, Network, OutOfLanes, RepeatedLink, Route, UpDown }
import random
import ./helpers {
  Walk, can_jam, complete, one_way_ring, random_network, random_route, random_table, ring,
  round_the_ring, route_of,
}

fn lanes_of(routes: [Route]) -> List<Size> { routes.map(route => route.channels[0].lane) }

test "the route that would close a circle moves to the next lane" {
  lane_count = each(2, 1_000_000_000_000)
  expect lanes_of(one_way_ring(4).assign_lanes(round_the_ring(4, 2), lane_count)) == [0, 0, 0, 1]
}

test "running out of lanes is reported" {
  network = one_way_ring(4)
  routes = round_the_ring(4, 2)
  expect network.assign_lanes(routes, 1) fails OutOfLanes { route: 3, lane_count: 1 }
  expect network.assign_lanes(routes, 0) fails OutOfLanes { route: 0, lane_count: 0 }
}

test "a route that goes nowhere needs no lane" {
  routes = [ring(3).route([1])]
  expect ring(3).assign_lanes(routes, 0) == routes and ring(3).assign_lanes([], 0).is_empty()
}

test "routes that are safe in one lane stay there" {
  routes = UpDown(ring(7), 0).routes()
  expect ring(7).assign_lanes(routes, 1) == routes
}

test "no number of lanes helps a route that takes a link twice" {
  routes = [ring(3).route([0, 1]), ring(3).route([2, 0, 1, 0, 1])]
  expect ring(3).assign_lanes(routes, 99) fails RepeatedLink { route: 1, link: 0 }
}

test "a broken route gets no lane" {
  routes = [Route { from: 0, to: 2, channels: [Channel { link: 0 }] }]
  expect ring(3).assign_lanes(routes, 2) fails BadRoute { route: 0, flaw: :ends_at(1) }
}

fn moved(route: Route, lane: Size) -> Route {
  Route { ..route, channels: route.channels.map(channel => Channel { link: channel.link, lane }) }
}

type LaneCount = Int where 0 <= it <= 3

// The model tries each lane in turn, and asks whether the packets could then jam.
fn expect_lowest_lanes(network: Network, routes: [Route], lane_count: Size) {
  var placed = List<Route>()
  for number, route in routes {
    if can_jam([moved(route, 0)]) {
      expect network.assign_lanes(routes, lane_count) fails RepeatedLink { route: at, link }
        and at == number
        and route.channels.count(channel => channel.link == link) > 1
      return
    }

    var lane: Size = 0
    while can_jam(placed + [moved(route, lane)]) { lane += 1 }
    if lane >= lane_count and not route.channels.is_empty() {
      expect network.assign_lanes(routes, lane_count) fails problem
        and problem is OutOfLanes(found)
        and found == OutOfLanes { route: number, lane_count }
      return
    }

    placed.push(moved(route, lane))
  }

  expect network.assign_lanes(routes, lane_count) == placed
}

test "each route takes the lowest lane in which nothing can jam" (
  walks: List<Walk>,
  lane_count: LaneCount,
) {
  expect_lowest_lanes(complete(), walks.map(route_of), lane_count)
}

test "the same holds when many routes compete" (seed: u64, lane_count: LaneCount) {
  var rng = random.new(seed), nodes: List<Size> = [0, 1, 2, 3], routes = List<Route>()
  for _ in 0..20 {
    rng.shuffle(edit nodes)
    routes.push(complete().route(nodes))
  }

  expect_lowest_lanes(complete(), routes, lane_count + 1)
}

test "the same holds on networks of any shape" (seed: u64) {
  var rng = random.new(seed)
  network = random_network(edit rng)
  routes = List.filled_by(rng.below(50), _ => random_route(network, edit rng))
  expect_lowest_lanes(network, routes, each(rng.below(5), routes.size))
}

// The rest of a table's route is one of its routes too, and fits in any lane that the whole does.
// So a packet only ever moves to a lower lane.
test "a table is safe once each entry has the lane that its route was given" (seed: u64) {
  var rng = random.new(seed)
  network = random_network(edit rng)
  var routes = network.follow(random_table(network, edit rng))
  rng.shuffle(edit routes)
  table = Map.of(
    network.assign_lanes(routes, routes.size),
    route => (Entry { node: route.from, destination: route.to }, route.channels[0]),
  )

  followed = network.follow(table)
  expect followed.map(route => moved(route, 0)) == routes and not can_jam(followed)
}

test "routes that each go all the way round a ring need a lane apiece" {
  routes = round_the_ring(12, 12)
  expect lanes_of(one_way_ring(12).assign_lanes(routes, 12)) == List.filled_by(12, lane => lane)
  expect one_way_ring(12).assign_lanes(routes, 11) fails OutOfLanes { route: 11, lane_count: 11 }
}

test "a failure says what's wrong" {
  expect "{OutOfLanes { route: 3, lane_count: 1 }}"
    == "ran out of lanes: route 3 doesn't fit with a lane count of 1"
  expect "{RepeatedLink { route: 1, link: 0 }}"
    == "route 1 takes link 0 twice, so no lane is safe for it"
}
