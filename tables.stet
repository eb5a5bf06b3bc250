// Forwarding tables, in which each node only knows the next channel toward a destination.

part of gridlock

// The key of a forwarding table, whose value is the channel that the node sends the packet on.
pub data Entry { node: Size, destination: Size }

// A packet that sets out by this entry never arrives.
pub data BadEntry { entry: Entry, fault: Fault }

// `no_entry` and `wrong_link` hold the node where the packet is stuck.
pub type Fault = unknown_node | no_entry(Size) | wrong_link(Size) | endless

BadEntry is Shown {
  fn text(self) -> Text {
    reason = match @fault {
      :unknown_node => "node {@entry.node} doesn't exist"
      :no_entry(node) => "node {node} has no entry for it"
      :wrong_link(node) => "node {node} sends it on a link that doesn't start there"
      :endless => "it goes round in a loop"
    }

    "a packet from node {@entry.node} never reaches node {@entry.destination}: {reason}"
  }
}

// Returns a route for each entry, in the table's order, by following the table from its node to its
// destination. A packet stops when it arrives, so a node's entry for itself gives an empty route.
pub fn Network.follow(self, table: Map<Entry, Channel>) -> List<Route> fails BadEntry {
  claim never panics
  claim terminates
  claim succeeds == every entry in table.keys() { @arrives(entry, table) }
  claim if succeeds {
    result.size == table.size
      and every i, entry in table.keys() { @is_traced(result[i], entry, table) }
  }

  claim if fails BadEntry { entry, fault } {
    table.has(entry) and not @arrives(entry, table) and @has_fault(entry, fault, table)
  }

  table.keys().map(entry => @follow_until(entry, table, _ => false))
}

// Follows a packet until it arrives, or gets to an entry from which its journey is already known.
fn Network.follow_until(
  self,
  entry: Entry,
  table: Map<Entry, Channel>,
  is_known: fn(Entry) -> Bool,
) -> Route fails BadEntry {
  claim if succeeds {
    @is_under_way(result, entry, table)
      and (result.to == entry.destination or is_known(Entry { ..entry, node: result.to }))
  }

  claim if succeeds {
    every channel in result.channels { not is_known(@entry_before(channel, entry.destination)) }
  }

  claim if fails BadEntry { entry: named, fault } {
    named == entry and not @arrives(entry, table) and @has_fault(entry, fault, table)
  }

  if entry.node >= @node_count { fail BadEntry { entry, fault: :unknown_node } }
  var route = Route { from: entry.node, to: entry.node, channels: [] }
  while route.to != entry.destination and not is_known(Entry { ..entry, node: route.to }) {
    // The route is the packet's journey so far, so any fault that's found here is the packet's own.
    invariant @is_under_way(route, entry, table)
    invariant every whole: Route {
      if @is_traced(whole, entry, table) {
        route.channels.size <= whole.channels.size
          and @node_after(whole, route.channels.size) == route.to
      }
    }

    decreases table.size - route.channels.size

    prove every whole: Route {
      if @is_traced(whole, entry, table) {
        route.channels.size < whole.channels.size <= table.size
          and table.get(Entry { ..entry, node: route.to }) == whole.channels[route.channels.size]
      }
    } by {
      journey_fits_table(self, whole, entry, table)
    }

    node = route.to
    channel = table.get(Entry { ..entry, node })
      else fail BadEntry { entry, fault: :no_entry(node) }
    if @links.get(channel.link)?.from != node { fail BadEntry { entry, fault: :wrong_link(node) } }

    // A packet that needs more hops than there are entries has used one of them twice.
    if route.channels.size >= table.size {
      proof long_journey_returns(self, route, entry, table)
      fail BadEntry { entry, fault: :endless }
    }

    route.channels.push(channel)
    route.to = @links[channel.link].to
  }

  route
}

// A packet that sets out by this entry gets to its destination, however many hops that takes.
pub spec fn Network.arrives(self, entry: Entry, table: Map<Entry, Channel>) -> Bool {
  any route: Route { @is_traced(route, entry, table) }
}

// The route is the whole journey of a packet that sets out by this entry.
pub spec fn Network.is_traced(
  self,
  route: Route,
  entry: Entry,
  table: Map<Entry, Channel>,
) -> Bool {
  route.from == entry.node
    and route.to == entry.destination
    and @has_path(route)
    and @obeys_table(route, entry.destination, table)
}

// The route is the journey so far of a packet that sets out by this entry.
pub spec fn Network.is_under_way(
  self,
  route: Route,
  entry: Entry,
  table: Map<Entry, Channel>,
) -> Bool {
  route.from == entry.node and @has_path(route) and @obeys_table(route, entry.destination, table)
}

// What the fault's message says is true of a packet that sets out by this entry.
pub spec fn Network.has_fault(
  self,
  entry: Entry,
  fault: Fault,
  table: Map<Entry, Channel>,
) -> Bool {
  match fault {
    :unknown_node => entry.node >= @node_count
    :no_entry(node) => @passes(node, entry, table) and not table.has(Entry { ..entry, node })
    :wrong_link(node) => @passes(node, entry, table)
      and table.get(Entry { ..entry, node }) is some(channel)
      and @links.get(channel.link)?.from != node
    :endless => any route: Route { @is_under_way(route, entry, table) and @returns(route) }
  }
}

// The packet gets to this node, which isn't its destination.
pub spec fn Network.passes(self, node: Size, entry: Entry, table: Map<Entry, Channel>) -> Bool {
  node != entry.destination
    and any route: Route { @is_under_way(route, entry, table) and route.to == node }
}

// The route comes back to a node where it has been.
pub spec fn Network.returns(self, route: Route) -> Bool {
  require @has_path(route)

  any later in 0..=route.channels.size {
    any earlier in 0..later { @node_after(route, earlier) == @node_after(route, later) }
  }
}

// Each hop starts short of the destination, and takes the channel that the table gives there.
pub spec fn Network.obeys_table(
  self,
  route: Route,
  destination: Size,
  table: Map<Entry, Channel>,
) -> Bool {
  every channel in route.channels {
    @links.get(channel.link) is some(link)
      and link.from != destination
      and table.get(Entry { node: link.from, destination }) == channel
  }
}

// A packet that arrives uses a different entry for each hop.
proof fn journey_fits_table(
  network: Network,
  route: Route,
  entry: Entry,
  table: Map<Entry, Channel>,
) {
  require network.is_traced(route, entry, table)
  claim route.channels.size <= table.size

  used = List.filled_by(route.channels.size, hop => Entry {
    ..entry,
    node: network.links[route.channels[hop].link].from,
  })

  prove every later in 0..used.size {
    every earlier in 0..later { used[later] != used[earlier] }
  } by {
    journey_never_returns(network, route, entry, table, earlier, later)
  }

  pigeonhole(used, key => key, table.keys())
}

// A packet that has used as many entries as there are, and finds another, has used that one before.
proof fn long_journey_returns(
  network: Network,
  route: Route,
  entry: Entry,
  table: Map<Entry, Channel>,
) {
  require network.is_under_way(route, entry, table), route.channels.size >= table.size
  require table.has(Entry { ..entry, node: route.to })
  claim network.returns(route)

  used = route.channels.map(channel => Entry { ..entry, node: network.links[channel.link].from })
    + [Entry { ..entry, node: route.to }]
  prove every hop, key in used { key.node == network.node_after(route, hop) }
  if not network.returns(route) { pigeonhole(used, key => key, table.keys()) }
}

// Two hops from the same node would go on alike, so the earlier would also end in arriving.
proof fn journey_never_returns(
  network: Network,
  route: Route,
  entry: Entry,
  table: Map<Entry, Channel>,
  earlier: Int,
  later: Int,
) {
  require network.is_traced(route, entry, table), 0 <= earlier < later <= route.channels.size
  claim network.node_after(route, earlier) != network.node_after(route, later)
  decreases route.channels.size - later

  if later < route.channels.size {
    journey_never_returns(network, route, entry, table, earlier + 1, later + 1)
  }
}
