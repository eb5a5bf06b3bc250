import gridlock { Channel, Link, Network, Wait, blame, wait_graph }

// Link i leads from node i to the next.
fn triangle() -> Network {
  Network(3, List.filled_by(3, i => Link { from: i, to: (i + 1) % 3 }))
}

fn wait(held: Size, wanted: Size, lane: Size = 0) -> Wait {
  Wait { held: Channel { link: held, lane }, wanted: Channel { link: wanted, lane } }
}

test "each channel of a route waits on the next, and a repeated wait is listed once" {
  routes = [triangle().route([0, 1, 2, 0]), triangle().route([0, 1, 2])]
  expect wait_graph(routes).keys() == [wait(0, 1), wait(1, 2)]
}

test "a route with fewer than two hops makes no waits" {
  expect wait_graph([triangle().route([0]), triangle().route([0, 1])]).is_empty()
}

test "the lanes of a link are separate channels" {
  routes = [triangle().route([0, 1, 2]), triangle().route([0, 1, 2], lane: 1)]
  expect wait_graph(routes).keys() == [wait(0, 1), wait(0, 1, lane: 1)]
}

test "a wait is blamed on each route that makes it, once" {
  network = triangle()
  routes = [network.route([0, 1, 2]), network.route([1, 2, 0]), network.route([0, 1, 2, 0, 1, 2])]
  blamed = blame(routes, [wait(0, 1), wait(0, 1, lane: 1)])
  expect blamed.size == 2 and blamed[wait(0, 1)] == [0, 2] and blamed[wait(0, 1, lane: 1)] == []
}
