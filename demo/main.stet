// Five stations stand in a ring, and each sends carts two stops clockwise. This shows the jam, and
// then two ways to cure it.

import gridlock { Network, Route, UpDown, two_way }

fn print_verdict(network: Network, routes: [Route]) {
  match network.check(routes) {
    :safe => Console.print("These routes are safe.")
    :circle(circle) => Console.print("These routes can gridlock:\n{network.describe(circle)}")
  }
}

fn print_routes(title: Str, network: Network, routes: [Route]) {
  Console.print("== {title}")
  for number, route in routes {
    stops = route.channels.map(channel => "->{network.links[channel.link].to}").join("")
    Console.print("route {number}: {route.from}{stops} in lane {route.channels[0].lane}")
  }

  print_verdict(network, routes)
}

fn main() {
  network = Network(5, two_way([(0, 1), (1, 2), (2, 3), (3, 4), (4, 0)]))
  routes = List.filled_by(5, from => network.route([from, (from + 1) % 5, (from + 2) % 5]))
  print_routes("As given", network, routes)

  print_routes("The same paths, in two lanes", network, network.assign_lanes(routes, 2))

  up_down = UpDown(network, root: 0)
  rebuilt = routes.map(route => up_down.routes_to(route.to)[route.from])
  print_routes("New paths, in one lane", network, rebuilt)
}
