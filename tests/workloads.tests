// The lanes of inputs that are too large for the slow models. test/lane_speed.stet has larger ones.

import gridlock { OutOfLanes }
import ../test/workloads {
  Tally, grid, grid_routes, spread_table, switch_square, tally, tally_hops, tally_routes, tours,
}

test "750 routes on a grid need 3 lanes by hop, and 4 by route" {
  routes = grid_routes(20, 750)
  expect routes[0].from == 271 and routes[0].to == 194
  expect routes.sum(route => route.channels.size) == 9917
  expect tally_hops(grid(20).assign_hop_lanes(routes, :all(100_000)))
    == Tally { lanes: 3, sum: 4231 }
  expect tally_routes(grid(20).assign_lanes(routes, 100_000)) == Tally { lanes: 4, sum: 450 }
}

test "18 entries of a square of 16 switches move to lane 1" {
  table = switch_square(4).assign_table_lanes(spread_table(switch_square(4)), :all(100_000))
  expect table.size == 240 and tally(table.values()) == Tally { lanes: 2, sum: 18 }
}

test "500 tours need 188 lanes" {
  set_time_limit(120s)
  (network, routes) = tours(500)
  expect [50, 52, 54].map(hop => network.links[routes[0].channels[hop].link].to) == [72, 195, 87]
  expect tally_routes(network.assign_lanes(routes, 100_000)) == Tally { lanes: 188, sum: 43_143 }
  expect network.assign_lanes(routes, 187) fails OutOfLanes { route: 497, lane_count: 187 }
}
