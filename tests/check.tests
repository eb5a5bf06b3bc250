import gridlock { BadRoute, Channel, Network, Route, wait_graph }
import ./helpers {
  Walk, can_jam, circle_of, complete, one_way_ring, ring, round_the_ring, route_of,
}

test "four routes round a ring wait in a circle" {
  circle = circle_of(one_way_ring(4).check(round_the_ring(4, 2)))
  expect circle.steps.map(step => step.wait.held.link) == [0, 1, 2, 3]
  expect circle.steps.map(step => step.routes) == [[0], [1], [2], [3]]
}

test "the circle is broken without any one of them" {
  var routes = round_the_ring(4, 2)
  _ = routes.remove(each(0..4))
  expect one_way_ring(4).check(routes) is :safe
}

test "a step names every route that makes its wait" {
  circle = circle_of(one_way_ring(4).check(round_the_ring(4, 3)))
  expect circle.steps.map(step => step.routes) == [[0, 3], [0, 1], [1, 2], [2, 3]]
}

test "routes that change lanes at a dateline are safe" {
  var routes = round_the_ring(5, 4)
  for edit route in routes {
    for edit channel in route.channels {
      if channel.link < route.from { channel.lane = 1 }
    }
  }

  expect one_way_ring(5).check(routes) is :safe
}

test "a route that takes a channel twice waits on itself" {
  size = each(1, 3)
  circle = circle_of(one_way_ring(size).check(round_the_ring(size, size + 1)[..1]))
  expect circle.steps.size == size and circle.steps.all(step => step.routes == [0])
}

test "no routes are safe" { expect one_way_ring(each(0, 3)).check([]) is :safe }

test "a broken route gets no verdict" {
  routes = [Route { from: 0, to: 1, channels: [Channel { link: 9 }] }]
  expect one_way_ring(3).check(routes) fails BadRoute { route: 0, flaw: :unknown_link(9) }
}

test "a circle can be very long" {
  circle = circle_of(one_way_ring(100_000).check(round_the_ring(100_000, 2)))
  expect circle.steps.size == 100_000
}

test "routes are safe just if their packets can't jam" (walks: List<Walk>) {
  routes = walks.map(route_of)
  match complete().check(routes) {
    :safe => expect not can_jam(routes)
    :circle(circle) => expect can_jam(circle.steps.map(step => routes[step.routes[0]]))
  }
}

test "the circle that's shown takes no detour" {
  network = complete()
  routes = [network.route([0, 1, 0, 1]), network.route([0, 1, 2, 3, 0, 1])]
  circle = circle_of(network.check(each(routes, [routes[1], routes[0]])))
  expect circle.steps.map(step => step.wait.held.link) == [1, 4]
}

test "a circle is described by its nodes, links, lanes and routes" {
  network = one_way_ring(3)
  routes = [network.route([0, 1, 2, 0], lane: 1), network.route([1, 2, 0, 1], lane: 1)]
  expect network.describe(circle_of(network.check(routes))) == """
    0->1 (link 0, lane 1) waits on 1->2 (link 1, lane 1): route 0
    1->2 (link 1, lane 1) waits on 2->0 (link 2, lane 1): routes 0, 1
    2->0 (link 2, lane 1) waits on 0->1 (link 0, lane 1): route 1
    """
}

test "a circle is still described after the network has lost some of its links" {
  routes = List.filled_by(4, i => ring(4).route([i, (i + 1) % 4, (i + 2) % 4]))
  circle = circle_of(ring(4).check(routes))
  expect Network(4, ring(4).links[..6]).describe(circle) == """
    0->1 (link 0, lane 0) waits on 1->2 (link 2, lane 0): route 0
    1->2 (link 2, lane 0) waits on 2->3 (link 4, lane 0): route 1
    2->3 (link 4, lane 0) waits on an unknown link (link 6, lane 0): route 2
    an unknown link (link 6, lane 0) waits on 0->1 (link 0, lane 0): route 3
    """
}

test "no shorter circle passes through the first channel of the one that's shown" (
  walks: List<Walk>,
) {
  routes = walks.map(route_of)
  :circle(circle) = complete().check(routes) else return
  waits = wait_graph(routes).keys()
  start = circle.steps[0].wait.held
  var reached = Set.of([start])
  for _ in 1..circle.steps.size {
    reached = Set.of(waits.filter(wait => reached.has(wait.held)).map(wait => wait.wanted))
    expect not reached.has(start)
  }
}
