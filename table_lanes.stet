// Gives each entry of a forwarding table its own lane.
//
// A table's routes can be far larger than the table, so they're never all written out. A hop that
// has been placed would take the same lane again, since the lanes that it passed over still close a
// circle. So each packet is only followed until it meets an entry that an earlier one used.

part of gridlock

// The route of this entry can't be placed, since its hop on this link found no lane. That may be a
// later hop than the entry's own.
pub data NoLaneForEntry { entry: Entry, link: Size }

NoLaneForEntry is Shown {
  fn text(self) -> Text {
    packet = "a packet from node {@entry.node} to node {@entry.destination}"
    "ran out of lanes: {packet} found none on link {@link}"
  }
}

// Returns the same entries in the same order, with only their lanes changed. Following the new
// table gives what `assign_hop_lanes` makes of the old one's routes. A node's entry for itself is
// kept.
pub fn Network.assign_table_lanes(
  self,
  table: Map<Entry, Channel>,
  counts: LaneCounts,
) -> Map<Entry, Channel> fails BadLaneCounts | BadEntry | NoLaneForEntry {
  spec all_arrive = every entry in table.keys() { @arrives(entry, table) }
  spec is_kept = all_arrive and are_within(@follow(table), counts) and is_safe(@follow(table))

  claim never panics
  claim terminates
  claim if succeeds { has_same_entries(result, table) }
  claim if succeeds {
    is_safe(@follow(result)) and are_within(@follow(result), counts)
  }

  claim if @has_counts(counts) and is_kept { succeeds and identical(result, table) }
  claim if succeeds and not is_kept { is_hop_assignment(@follow(result), @follow(table), counts) }

  // The failures come in this order, and each is true.
  claim (fails BadLaneCounts) == not @has_counts(counts)
  claim if fails BadLaneCounts(problem) { @is_miscounted(problem, counts) }
  claim (fails BadEntry) == (@has_counts(counts) and not all_arrive)
  claim if fails BadEntry { entry, fault } {
    table.has(entry) and not @arrives(entry, table) and @has_fault(entry, fault, table)
  }

  claim if fails NoLaneForEntry { entry, link } {
    any number, key in table.keys() {
      key == entry and runs_out(number, link, @follow(table), counts)
    }
  }

  claim if @has_counts(counts)
      and all_arrive
      and every route in @follow(table) { is_ample(route, counts) } {
    succeeds
  }

  @validate_counts(counts)
  @validate_table(table)
  spec routes = @follow(table)
  proof entries_are_hops(self, table, routes, counts)
  is_within_lanes =
    table.all((entry, channel) => entry.node == entry.destination or counts.has(channel))
  if is_within_lanes
      and has_no_circle(@table_waits(table, proof_only(routes)), proof_only(routes)) {
    return table
  }

  var moved = Map<Entry, Channel>(), graph = ChannelGraph {}
  spec var placed: List<Route> = []
  for number, entry in table.keys() {
    invariant is_hop_assignment(placed, routes[..number], counts) and are_within(placed, counts)
    invariant are_waits_of(graph.waits, placed) and @are_journeys(placed, moved)
    invariant @are_settled(moved, table, counts, graph.waits)

    proof ample_routes_never_run_out(number, routes, counts)
    @place_entry(
      entry,
      table,
      counts,
      edit moved,
      edit graph,
      proof_only(routes[number]),
      proof_only(placed),
    )
    proof hop_assignment_grows(placed, @as_moved(routes[number], moved), routes, counts)
    spec placed = placed + [@as_moved(routes[number], moved)]
  }

  proof accepted_routes_are_safe(graph, placed)
  assigned = Map.of(table.keys(), entry => (entry, moved.get(entry) else table[entry]))
  proof moved_table_gives_placed(self, assigned, moved, table, placed, routes, counts, graph.waits)
  proof table_has_one_outcome(self, assigned, placed, @follow(assigned))
  assigned
}

// Following the new table gives exactly what assigning the old table's routes gives.
pub proof fn table_agrees_with_routes(
  network: Network,
  table: Map<Entry, Channel>,
  counts: LaneCounts,
) {
  claim if network.assign_table_lanes(table, counts) returns assigned {
    network.follow(assigned) == network.assign_hop_lanes(network.follow(table), counts)
  }

  if network.assign_table_lanes(table, counts) returns assigned {
    routes = network.follow(table)
    if not (are_within(routes, counts) and is_safe(routes)) {
      rule_has_one_outcome(network.follow(assigned), routes, counts)
    }
  }
}

// Fails just as `follow` would.
fn Network.validate_table(self, table: Map<Entry, Channel>) fails BadEntry {
  claim succeeds == every entry in table.keys() { @arrives(entry, table) }
  claim if fails BadEntry { entry, fault } {
    table.has(entry) and not @arrives(entry, table) and @has_fault(entry, fault, table)
  }

  var arriving = Set<Entry>()
  for number, entry in table.keys() {
    invariant every other in arriving { @arrives(other, table) }
    invariant every other in table.keys()[..number] { @arrives(other, table) }

    leg = @follow_until(entry, table, other => arriving.has(other))
    proof leg_arrives(self, leg, entry, table)
    for channel in leg.channels { arriving.add(@entry_before(channel, entry.destination)) }
  }
}

// Returns the wait graph of the table's routes.
fn Network.table_waits(
  self,
  table: Map<Entry, Channel>,
  routes: ProofOnly<List<Route>>,
) -> Set<Wait> {
  proved require @are_routes_of(routes, table)
  claim is_wait_graph(result, routes)

  proof entries_lead_on(self, table, routes)
  var waits = Set<Wait>()
  for entry, held in table {
    invariant every key in table.keys() {
      if not _rest.has(key) and @wait_of(key, table) is some(wait) { waits.has(wait) }
    }

    if entry.node == entry.destination { continue }
    if @next_channel(held, entry.destination, table) is some(wanted) {
      waits.add(Wait { held, wanted })
    }
  }

  proof entries_make_wait_graph(self, waits, table, routes)
  waits
}

// Places those hops of the entry's route that aren't in `moved` yet, and adds them to it.
fn Network.place_entry(
  self,
  entry: Entry,
  table: Map<Entry, Channel>,
  counts: LaneCounts,
  edit moved: Map<Entry, Channel>,
  edit graph: ChannelGraph,
  route: ProofOnly<Route>,
  earlier: ProofOnly<List<Route>>,
) fails BadEntry | NoLaneForEntry {
  proved require @has_counts(counts) and @is_traced(route, entry, table)
  proved require are_waits_of(graph.waits, earlier)
    and @are_settled(moved, table, counts, graph.waits)

  claim never fails BadEntry
  claim if fails NoLaneForEntry { entry: named, link } {
    named == entry and is_stuck(route, link, earlier, counts)
  }

  claim if succeeds {
    placed = @as_moved(route, moved)
    is_placed_from(0, placed, earlier, counts)
      and are_within([placed], counts)
      and are_waits_of(graph.waits, earlier + [placed])
      and @is_traced(placed, entry, moved)
  }

  claim if succeeds { @are_settled(moved, table, counts, graph.waits) }
  claim every key, channel in old moved { moved.get(key) == channel }

  leg = @follow_until(entry, table, other => moved.has(other))
  proof leg_starts_journey(self, leg.channels.size, leg, route, entry, table)
  proof rest_is_placed(self, leg.channels.size, route, entry, table, moved, counts, earlier, graph)
  for hop, channel in reverse leg.channels {
    invariant @is_moved_from(hop, route, moved) and @are_settled(moved, table, counts, graph.waits)
    invariant is_placed_from(hop, @as_moved(route, moved), earlier, counts)
    invariant are_waits_so_far(graph.waits, hop, @as_moved(route, moved), earlier)
    invariant every key, kept in old moved { moved.get(key) == kept }

    spec before = graph.waits
    spec moved_before = moved
    spec partial = @as_moved(route, moved)
    next = @next_channel(channel, entry.destination, moved)
    prove next == partial.channels.get(hop + 1)
    chosen = graph.place_hop(channel.link, counts.on(channel.link), next) else {
      proof no_fit_is_stuck(hop, partial, route, earlier, counts, before)
      fail NoLaneForEntry { entry, link: channel.link }
    }

    proof first_fit_is_placed(hop, chosen, partial, earlier, counts, before, graph)
    moved[@entry_before(channel, entry.destination)] = chosen
    proof one_hop_moves(self, hop, chosen, route, entry, table, moved_before, moved)
    proof one_more_is_settled(
      self,
      @entry_before(channel, entry.destination),
      chosen,
      table,
      moved_before,
      moved,
      counts,
      before,
      graph.waits,
    )
  }

  proof whole_route_is_placed(@as_moved(route, moved), earlier, counts, graph.waits)
}

// The entry that sends a packet for this destination onto the channel.
fn Network.entry_before(self, channel: Channel, destination: Size) -> Entry {
  Entry { node: @links[channel.link].from, destination }
}

// The channel that such a packet takes after this one, or none if it has arrived.
fn Network.next_channel(
  self,
  channel: Channel,
  destination: Size,
  table: Map<Entry, Channel>,
) -> Channel? {
  node = @links[channel.link].to
  if node == destination { none } else { table[Entry { node, destination }] }
}

// The tables have the same entries, order and links, and agree on each node's entry for itself.
pub spec fn has_same_entries(a: Map<Entry, Channel>, b: Map<Entry, Channel>) -> Bool {
  a.keys() == b.keys() and every entry, channel in a {
    b.get(entry) is some(other)
      and other.link == channel.link
      and (entry.node != entry.destination or other == channel)
  }
}
