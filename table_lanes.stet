// Gives each entry of a forwarding table its own lane.
//
// A table's routes can be far larger than the table, so they're never all written out. A hop that
// has been placed would take the same lane again, since the lanes that it passed over still close a
// circle. So each packet is only followed until it meets an entry that an earlier one used.

part of gridlock

// The route of this entry can't be placed, since its hop on this link found no lane. That may be a
// later hop than the entry's own.
pub data NoLaneForEntry { entry: Entry, link: Size }

NoLaneForEntry is Shown {
  fn text(self) -> Text {
    packet = "a packet from node {@entry.node} to node {@entry.destination}"
    "ran out of lanes: {packet} found none on link {@link}"
  }
}

// Returns the same entries in the same order, with only their lanes changed. Following the new
// table gives what `assign_hop_lanes` makes of the old one's routes. A node's entry for itself is
// kept.
pub fn Network.assign_table_lanes(
  self,
  table: Map<Entry, Channel>,
  counts: LaneCounts,
) -> Map<Entry, Channel> fails BadLaneCounts | BadEntry | NoLaneForEntry {
  @validate_counts(counts)
  @validate_table(table)
  is_within_lanes =
    table.all((entry, channel) => entry.node == entry.destination or counts.has(channel))
  if is_within_lanes and order_channels(@table_waits(table)) is :ranked(_) { return table }

  var moved = Map<Entry, Channel>(), graph = ChannelGraph {}
  for entry in table.keys() { @place_entry(entry, table, counts, edit moved, edit graph) }
  Map.of(table.keys(), entry => (entry, moved.get(entry) else table[entry]))
}

// Fails just as `follow` would.
fn Network.validate_table(self, table: Map<Entry, Channel>) fails BadEntry {
  var arriving = Set<Entry>()
  for entry in table.keys() {
    leg = @follow_until(entry, table, other => arriving.has(other))
    for channel in reverse leg.channels { arriving.add(@entry_before(channel, entry.destination)) }
  }
}

// Returns the wait graph of the table's routes.
fn Network.table_waits(self, table: Map<Entry, Channel>) -> Set<Wait> {
  var waits = Set<Wait>()
  for entry, held in table {
    if entry.node == entry.destination { continue }
    if @next_channel(held, entry.destination, table) is some(wanted) {
      waits.add(Wait { held, wanted })
    }
  }

  waits
}

// Places those hops of the entry's route that aren't in `moved` yet, and adds them to it.
fn Network.place_entry(
  self,
  entry: Entry,
  table: Map<Entry, Channel>,
  counts: LaneCounts,
  edit moved: Map<Entry, Channel>,
  edit graph: ChannelGraph,
) fails BadEntry | NoLaneForEntry {
  leg = @follow_until(entry, table, other => moved.has(other))
  for channel in reverse leg.channels {
    next = @next_channel(channel, entry.destination, moved)
    moved[@entry_before(channel, entry.destination)] = graph.place_hop(
      channel.link,
      counts.on(channel.link),
      next,
    ) else fail NoLaneForEntry { entry, link: channel.link }
  }
}

// The entry that sends a packet for this destination onto the channel.
fn Network.entry_before(self, channel: Channel, destination: Size) -> Entry {
  Entry { node: @links[channel.link].from, destination }
}

// The channel that such a packet takes after this one, or none if it has arrived.
fn Network.next_channel(
  self,
  channel: Channel,
  destination: Size,
  table: Map<Entry, Channel>,
) -> Channel? {
  node = @links[channel.link].to
  if node == destination { none } else { table[Entry { node, destination }] }
}
