// Gives each hop of a route its own lane, so that a few lanes are enough.

part of gridlock

// The route at this position can't be placed, since its hop on this link found no lane.
pub data NoLaneForRoute { route: Size, link: Size }

NoLaneForRoute is Shown {
  fn text(self) -> Text {
    "ran out of lanes: route {@route} found none on link {@link}"
  }
}

// Returns the same routes in the same order, safe, and in lanes that their links have. If they came
// that way, they're unchanged.
//
// Otherwise they're placed in order, each from its last hop back. The last hop takes lane 0. Each
// earlier one tries the lane of the hop after it, then the higher lanes going up, then the lower
// ones going down, and takes the first in which its wait closes no circle.
pub fn Network.assign_hop_lanes(self, routes: [Route], counts: LaneCounts) -> List<Route>
    fails BadLaneCounts | BadRoute | NoLaneForRoute {
  @validate_counts(counts)
  @validate(routes)
  is_within_lanes = routes.all(route => route.channels.all(channel => counts.has(channel)))
  if is_within_lanes and order_channels(wait_graph(routes)) is :ranked(_) { return copy routes }

  var placed = List<Route>(), graph = ChannelGraph {}
  for number, route in routes { placed.push(place_route(route, number, counts, edit graph)) }
  placed
}

fn place_route(route: Route, number: Size, counts: LaneCounts, edit graph: ChannelGraph) -> Route
    fails NoLaneForRoute {
  var channels = copy route.channels
  for hop in reverse 0..channels.size {
    link = channels[hop].link
    channels[hop] = graph.place_hop(link, counts.on(link), channels.get(hop + 1))
      else fail NoLaneForRoute { route: number, link }
  }

  Route { from: route.from, to: route.to, channels }
}
