import gridlock { BadRoute, Channel, OutOfLanes, RepeatedLink, Route, UpDown }
import random
import ./helpers { Walk, can_jam, complete, one_way_ring, ring, round_the_ring, route_of }

fn lanes_of(routes: [Route]) -> List<Size> { routes.map(route => route.channels[0].lane) }

test "the route that would close a circle moves to the next lane" {
  lane_count = each(2, 1_000_000_000_000)
  expect lanes_of(one_way_ring(4).assign_lanes(round_the_ring(4, 2), lane_count)) == [0, 0, 0, 1]
}

test "running out of lanes is reported" {
  network = one_way_ring(4)
  routes = round_the_ring(4, 2)
  expect network.assign_lanes(routes, 1) fails OutOfLanes { route: 3, lane_count: 1 }
  expect network.assign_lanes(routes, 0) fails OutOfLanes { route: 0, lane_count: 0 }
}

test "a route that goes nowhere needs no lane" {
  routes = [ring(3).route([1])]
  expect ring(3).assign_lanes(routes, 0) == routes and ring(3).assign_lanes([], 0).is_empty()
}

test "routes that are safe in one lane stay there" {
  routes = UpDown(ring(7), 0).routes()
  expect ring(7).assign_lanes(routes, 1) == routes
}

test "no number of lanes helps a route that takes a link twice" {
  routes = [ring(3).route([0, 1]), ring(3).route([2, 0, 1, 0, 1])]
  expect ring(3).assign_lanes(routes, 99) fails RepeatedLink { route: 1, link: 0 }
}

test "a broken route gets no lane" {
  routes = [Route { from: 0, to: 2, channels: [Channel { link: 0 }] }]
  expect ring(3).assign_lanes(routes, 2) fails BadRoute { route: 0, flaw: :ends_at(1) }
}

fn moved(route: Route, lane: Size) -> Route {
  Route { ..route, channels: route.channels.map(channel => Channel { link: channel.link, lane }) }
}

type LaneCount = Int where 0 <= it <= 3

// The model tries each lane in turn, and asks whether the packets could then jam.
fn expect_lowest_lanes(routes: [Route], lane_count: Size) {
  var placed = List<Route>()
  for number, route in routes {
    if can_jam([moved(route, 0)]) {
      expect complete().assign_lanes(routes, lane_count) fails RepeatedLink { route: at, .. }
        and at == number
      return
    }

    var lane: Size = 0
    while can_jam(placed + [moved(route, lane)]) { lane += 1 }
    if lane >= lane_count and not route.channels.is_empty() {
      expect complete().assign_lanes(routes, lane_count) fails problem
        and problem is OutOfLanes(found)
        and found == OutOfLanes { route: number, lane_count }
      return
    }

    placed.push(moved(route, lane))
  }

  expect complete().assign_lanes(routes, lane_count) == placed
}

test "each route takes the lowest lane in which nothing can jam" (
  walks: List<Walk>,
  lane_count: LaneCount,
) {
  expect_lowest_lanes(walks.map(route_of), lane_count)
}

test "the same holds when many routes compete" (seed: u64, lane_count: LaneCount) {
  var rng = random.new(seed), nodes: List<Size> = [0, 1, 2, 3], routes = List<Route>()
  for _ in 0..20 {
    rng.shuffle(edit nodes)
    routes.push(complete().route(nodes))
  }

  expect_lowest_lanes(routes, lane_count + 1)
}

test "a failure says what's wrong" {
  expect "{OutOfLanes { route: 3, lane_count: 1 }}"
    == "ran out of lanes: route 3 doesn't fit with a lane count of 1"
  expect "{RepeatedLink { route: 1, link: 0 }}"
    == "route 1 takes link 0 twice, so no lane is safe for it"
}
