// Why placing each entry once gives the lanes that placing each whole route would.

part of gridlock

// The entry that a packet uses for this hop, if the route has a path.
spec fn Network.entry_at(self, hop: Int, route: Route) -> Entry {
  require 0 <= hop < route.channels.size

  Entry { node: @links.get(route.channels[hop].link)?.from else 0, destination: route.to }
}

// The route, with the lanes of those of its entries that have been moved.
spec fn Network.as_moved(self, route: Route, moved: Map<Entry, Channel>) -> Route {
  opaque

  claim has_same_path(result, route)
  claim every hop, channel in result.channels {
    channel.lane == (moved.get(@entry_at(hop, route)) else route.channels[hop]).lane
  }

  Route {
    ..route,
    channels: List.filled_by(route.channels.size, hop => Channel {
      link: route.channels[hop].link,
      lane: (moved.get(@entry_at(hop, route)) else route.channels[hop]).lane,
    }),
  }
}

// The route's entries from this hop on have been moved, and none before it.
spec fn Network.is_moved_from(self, start: Int, route: Route, moved: Map<Entry, Channel>) -> Bool {
  every hop, channel in route.channels {
    moved.get(@entry_at(hop, route))?.link == if hop >= start { some(channel.link) } else { none }
  }
}

// Each entry that has been moved is in the lane that its hop would take if it were placed again.
spec fn Network.are_settled(
  self,
  moved: Map<Entry, Channel>,
  table: Map<Entry, Channel>,
  counts: LaneCounts,
  waits: [Wait],
) -> Bool {
  every entry, channel in moved {
    entry.node != entry.destination
      and table.get(entry)?.link == channel.link
      and @is_settled(channel, entry.destination, moved, counts, waits)
  }
}

spec fn Network.is_settled(
  self,
  held: Channel,
  destination: Size,
  moved: Map<Entry, Channel>,
  counts: LaneCounts,
  waits: [Wait],
) -> Bool {
  opaque
  link = @links.get(held.link) else return false
  count = count_on(held.link, counts)
  if link.to == destination { return is_first_fit(held, none, count, waits) }
  wanted = moved.get(Entry { node: link.to, destination }) else return false
  is_first_fit(held, wanted, count, waits) and waits.has(Wait { held, wanted })
}

proof fn first_fit_stays(
  held: Channel,
  wanted: Channel,
  count: LaneCount,
  before: [Wait],
  after: [Wait],
) {
  require is_first_fit(held, wanted, count, before), every wait in before { after.has(wait) }
  claim is_first_fit(held, wanted, count, after)
}

proof fn stays_settled(
  network: Network,
  held: Channel,
  destination: Size,
  moved: Map<Entry, Channel>,
  more: Map<Entry, Channel>,
  counts: LaneCounts,
  before: [Wait],
  after: [Wait],
) {
  require network.is_settled(held, destination, moved, counts, before)
  require every entry, channel in moved { more.get(entry) == channel }
  require every wait in before { after.has(wait) }
  claim network.is_settled(held, destination, more, counts, after)
}

// `more` is `moved` with this entry, which is new to it.
spec fn gains(
  entry: Entry,
  channel: Channel,
  moved: Map<Entry, Channel>,
  more: Map<Entry, Channel>,
) -> Bool {
  not moved.has(entry)
    and more.get(entry) == channel
    and every other: Entry { other == entry or more.get(other) == moved.get(other) }
}

proof fn one_more_is_settled(
  network: Network,
  entry: Entry,
  held: Channel,
  table: Map<Entry, Channel>,
  moved: Map<Entry, Channel>,
  more: Map<Entry, Channel>,
  counts: LaneCounts,
  before: [Wait],
  after: [Wait],
) {
  require network.are_settled(moved, table, counts, before), gains(entry, held, moved, more)
  require entry.node != entry.destination,
    table.get(entry)?.link == held.link,
    held.link < network.links.size

  spec node = network.links[held.link].to
  spec next = if node == entry.destination { none } else { moved.get(Entry { ..entry, node }) }

  require node == entry.destination or next is not none
  require is_first_fit(held, next, count_on(held.link, counts), before)
  require after == if next is some(wanted) { before + [Wait { held, wanted }] } else { before }

  claim network.are_settled(more, table, counts, after)

  prove every other, channel in moved {
    network.is_settled(channel, other.destination, more, counts, after)
  } by {
    stays_settled(network, channel, other.destination, moved, more, counts, before, after)
  }

  if next is some(wanted) {
    first_fit_stays(held, wanted, count_on(held.link, counts), before, after)
  }
}

// A journey uses no entry twice, so moving an entry changes just one of its hops.
proof fn one_hop_moves(
  network: Network,
  hop: Int,
  channel: Channel,
  route: Route,
  entry: Entry,
  table: Map<Entry, Channel>,
  moved: Map<Entry, Channel>,
  more: Map<Entry, Channel>,
) {
  require network.is_traced(route, entry, table), 0 <= hop < route.channels.size
  require network.is_moved_from(hop + 1, route, moved), channel.link == route.channels[hop].link
  require gains(network.entry_at(hop, route), channel, moved, more)
  claim network.is_moved_from(hop, route, more)
  claim network.as_moved(route, more) == with_hop(network.as_moved(route, moved), hop, channel)

  prove every i in 0..route.channels.size {
    if i != hop { network.entry_at(i, route) != network.entry_at(hop, route) }
  } by {
    journey_never_returns(network, route, entry, table, min(i, hop), max(i, hop))
  }
}

// Once a packet meets an entry that has been moved, so have all the rest of its journey.
proof fn rest_is_settled(
  network: Network,
  start: Int,
  route: Route,
  entry: Entry,
  table: Map<Entry, Channel>,
  moved: Map<Entry, Channel>,
  counts: LaneCounts,
  waits: [Wait],
) {
  require network.is_traced(route, entry, table), network.are_settled(moved, table, counts, waits)
  require 0 <= start <= route.channels.size
  require start == route.channels.size or moved.has(network.entry_at(start, route))

  spec placed = network.as_moved(route, moved)

  claim every hop in start..route.channels.size {
    moved.get(network.entry_at(hop, route)) == placed.channels[hop]
  }

  claim every hop in start..route.channels.size {
    is_first_fit(
      placed.channels[hop],
      placed.channels.get(hop + 1),
      count_on(route.channels[hop].link, counts),
      waits,
    )
  }

  claim every hop in start + 1..route.channels.size { waits.has(wait_before(hop, placed)) }

  decreases route.channels.size - start

  if start < route.channels.size {
    held = placed.channels[start]
    prove network.is_settled(held, route.to, moved, counts, waits)

    rest_is_settled(network, start + 1, route, entry, table, moved, counts, waits)
  }
}

// Placing those hops again would give them the same lanes, and add no waits.
proof fn rest_is_placed(
  network: Network,
  start: Int,
  route: Route,
  entry: Entry,
  table: Map<Entry, Channel>,
  moved: Map<Entry, Channel>,
  counts: LaneCounts,
  earlier: [Route],
  graph: ChannelGraph,
) {
  require network.is_traced(route, entry, table),
    network.are_settled(moved, table, counts, graph.waits)
  require 0 <= start <= route.channels.size, are_waits_of(graph.waits, earlier)
  require start == route.channels.size or moved.has(network.entry_at(start, route))
  require every hop in 0..start { not moved.has(network.entry_at(hop, route)) }

  spec placed = network.as_moved(route, moved)

  claim network.is_moved_from(start, route, moved)
  claim is_placed_from(start, placed, earlier, counts)
    and are_waits_so_far(graph.waits, start, placed, earlier)

  rest_is_settled(network, start, route, entry, table, moved, counts, graph.waits)
  prove every hop in start..route.channels.size {
    is_in_first_lane(hop, placed, earlier, counts)
  } by {
    first_fit_is_first_lane(hop, placed, earlier, counts, graph.waits, graph)
  }
}

proof fn moved_table_gives_placed(
  network: Network,
  assigned: Map<Entry, Channel>,
  moved: Map<Entry, Channel>,
  table: Map<Entry, Channel>,
  placed: [Route],
  routes: [Route],
  counts: LaneCounts,
  waits: [Wait],
) {
  require network.are_routes_of(routes, table), have_same_paths(placed, routes)
  require network.are_journeys(placed, moved), network.are_settled(moved, table, counts, waits)
  require assigned.keys() == table.keys()
  require every entry, channel in table { assigned.get(entry) == (moved.get(entry) else channel) }
  claim has_same_entries(assigned, table) and network.are_routes_of(placed, assigned)
  claim every entry in assigned.keys() { network.arrives(entry, assigned) }

  prove every entry, channel in moved { assigned.get(entry) == channel }
}
