// Relates a forwarding table's entries to its routes, which the code never writes out.

part of gridlock

// These are what `follow` returns.
spec fn Network.are_routes_of(self, routes: [Route], table: Map<Entry, Channel>) -> Bool {
  routes.size == table.size
    and every i, entry in table.keys() { @is_traced(routes[i], entry, table) }
}

// A table leaves a packet no choice.
proof fn leg_starts_journey(
  network: Network,
  count: Int,
  leg: Route,
  route: Route,
  entry: Entry,
  table: Map<Entry, Channel>,
) {
  require network.is_under_way(leg, entry, table), network.is_traced(route, entry, table)
  require 0 <= count <= leg.channels.size
  claim count <= route.channels.size
    and every i in 0..count { leg.channels[i] == route.channels[i] }
  claim network.node_after(leg, count) == network.node_after(route, count)
  decreases count

  if count > 0 {
    leg_starts_journey(network, count - 1, leg, route, entry, table)
  }
}

proof fn table_has_one_outcome(
  network: Network,
  table: Map<Entry, Channel>,
  a: [Route],
  b: [Route],
) {
  require network.are_routes_of(a, table), network.are_routes_of(b, table)
  claim a == b

  prove every i, entry in table.keys() { a[i] == b[i] } by {
    leg_starts_journey(network, a[i].channels.size, a[i], b[i], entry, table)
  }
}

// If a packet arrives from the end of a leg, it does so from each of the leg's entries.
proof fn leg_arrives(network: Network, leg: Route, entry: Entry, table: Map<Entry, Channel>) {
  require network.is_under_way(leg, entry, table)
  require leg.to == entry.destination or network.arrives(Entry { ..entry, node: leg.to }, table)
  claim network.arrives(entry, table)
  claim every channel in leg.channels {
    network.arrives(network.entry_before(channel, entry.destination), table)
  }

  hops_arrive(network, 0, leg, entry, table)
}

proof fn hops_arrive(
  network: Network,
  start: Int,
  leg: Route,
  entry: Entry,
  table: Map<Entry, Channel>,
) {
  require network.is_under_way(leg, entry, table), 0 <= start <= leg.channels.size
  require leg.to == entry.destination or network.arrives(Entry { ..entry, node: leg.to }, table)
  claim every hop in start..=leg.channels.size {
    network.arrives(Entry { ..entry, node: network.node_after(leg, hop) }, table)
  }

  decreases leg.channels.size - start

  if start < leg.channels.size {
    hops_arrive(network, start + 1, leg, entry, table)
    hop_arrives(network, leg.channels[start], entry.destination, table)
  } else if leg.to == entry.destination {
    prove network.is_traced(
      Route { from: leg.to, to: leg.to, channels: [] },
      Entry { ..entry, node: leg.to },
      table,
    )
  }
}

proof fn hop_arrives(
  network: Network,
  channel: Channel,
  destination: Size,
  table: Map<Entry, Channel>,
) {
  require channel.link < network.links.size

  spec entry = Entry { node: network.links[channel.link].from, destination }
  spec next = Entry { node: network.links[channel.link].to, destination }

  require entry.node != destination, table.get(entry) == channel, network.arrives(next, table)

  claim network.arrives(entry, table)

  prove every rest: Route {
    if network.is_traced(rest, next, table) { network.arrives(entry, table) }
  } by {
    journey_fits_table(network, rest, next, table)
    route = Route { ..rest, from: entry.node, channels: [channel] + rest.channels }
    prove network.has_path(route)
    prove network.is_traced(route, entry, table)
  }
}

// Apart from a node's own, each entry is the first hop of its route, and each hop is an entry.
proof fn entries_are_hops(
  network: Network,
  table: Map<Entry, Channel>,
  routes: [Route],
  counts: LaneCounts,
) {
  require network.are_routes_of(routes, table)
  claim every entry, channel in table {
    entry.node == entry.destination or channel.link < network.links.size
  }

  claim are_within(routes, counts) == every entry, channel in table {
    entry.node == entry.destination or channel.lane < count_on(channel.link, counts)
  }

  prove every i, entry in table.keys() {
    entry.node == entry.destination or routes[i].channels.first() == table[entry]
  }
}

// What a packet that has just set out by this entry waits for, unless it has arrived.
spec fn Network.wait_of(self, entry: Entry, table: Map<Entry, Channel>) -> Wait? {
  held = table.get(entry) else return none
  link = @links.get(held.link) else return none
  if entry.node == entry.destination or link.to == entry.destination { return none }
  wanted = table.get(Entry { ..entry, node: link.to }) else return none
  Wait { held, wanted }
}

// Each entry sends a packet to its destination, or to a node that has an entry for it.
proof fn entries_lead_on(network: Network, table: Map<Entry, Channel>, routes: [Route]) {
  require network.are_routes_of(routes, table)
  claim every entry, channel in table {
    entry.node == entry.destination
      or (network.links.get(channel.link) is some(link)
        and (link.to == entry.destination or table.has(Entry { ..entry, node: link.to })))
  }

  prove every i, entry in table.keys() {
    entry.node == entry.destination
      or (routes[i].channels.first() == table[entry]
        and network.links.get(table[entry].link) is some(link)
        and (link.to == entry.destination
          or routes[i].channels.get(1) is some(next)
            and table.get(Entry { ..entry, node: link.to }) == next))
  }
}

proof fn entries_make_wait_graph(
  network: Network,
  waits: Set<Wait>,
  table: Map<Entry, Channel>,
  routes: [Route],
) {
  require network.are_routes_of(routes, table)
  require every wait in waits {
    any entry in table.keys() { network.wait_of(entry, table) == wait }
  }

  require every entry in table.keys() {
    if network.wait_of(entry, table) is some(wait) { waits.has(wait) }
  }

  claim is_wait_graph(waits, routes)

  prove every i, entry in table.keys() {
    if network.wait_of(entry, table) is some(wait) {
      routes[i].channels.size > 1 and wait_before(1, routes[i]) == wait
    }
  }

  prove every i, route in routes {
    every hop in 1..route.channels.size { waits.has(wait_before(hop, route)) }
  } by {
    prove network.is_traced(route, table.keys()[i], table)
    entry = network.entry_before(route.channels[hop - 1], route.to)
    prove network.wait_of(entry, table) == wait_before(hop, route)
  }
}
