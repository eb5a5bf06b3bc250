import gridlock { BadRoute, Channel, Route }
import ./helpers { Walk, complete, one_way_ring, route_of }

test "a link needs its highest lane plus one, or none if it's idle" {
  network = one_way_ring(4)
  routes = [network.route([0, 1, 2], 5), network.route([1, 2, 3]), network.route([3])]
  expect network.lanes_needed(routes) == [6, 6, 1, 0]
  expect network.lanes_needed([]) == [0, 0, 0, 0]
}

test "the largest lane is counted too" {
  network = one_way_ring(2)
  expect network.lanes_needed([network.route([0, 1], Size.largest())]) == [Size.largest() + 1, 0]
}

test "a broken route isn't counted" {
  routes = [Route { from: 0, to: 1, channels: [Channel { link: 7 }] }]
  expect one_way_ring(3).lanes_needed(routes) fails BadRoute { route: 0, flaw: :unknown_link(7) }
}

test "any routes need just the lanes that they use" (walks: List<Walk>) {
  routes = walks.map(route_of)
  channels = routes.flat_map(route => route.channels)
  counts = complete().lanes_needed(routes)
  expect counts.size == 16
  for link, count in counts {
    highest = channels.filter(channel => channel.link == link).max_by(channel => channel.lane)?.lane
    expect count == if highest is some(lane) { lane + 1 } else { 0 }
  }
}
