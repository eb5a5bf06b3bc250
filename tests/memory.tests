// A call's memory has to stay in proportion to what it's given and what it returns.

import gridlock { Network, UpDown, two_way }
import tasks

test "the routes to one node of a hub and ring take little memory" {
  spokes = List<(Size, Size)>.filled_by(4000, i => (0, i + 1))
  rim = List<(Size, Size)>.filled_by(4000, i => (i + 1, (i + 1) % 4000 + 1))
  up_down = UpDown(Network(4001, two_way(spokes + rim)), 0)
  routes = tasks.isolated(limits: tasks.Limits { memory: 4 << 20 }, () => up_down.routes_to(4000))
  expect routes.size == 4001 and routes.all(route => route.channels.size <= 2)
}
