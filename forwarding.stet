// Builds a forwarding table whose packets climb toward the root and then descend.

part of gridlock

// Returns an entry in lane 0 for each ordered pair of different nodes, by destination and then by
// node.
//
// A table can't tell whether a packet has descended already, so a node that can get there by only
// descending has to do so. Some journeys are therefore longer than those of `routes`. Where several
// links are equally good, the destination's number decides among them.
pub fn UpDown.forwarding_table(self) -> Map<Entry, Channel> {
  claim never panics
  claim terminates
  claim every entry: Entry { result.has(entry) == @is_pair(entry) }
  claim every _, channel in result { channel.lane == 0 }
  claim @keeps_to_turns(result)
  claim every entry, channel in result { @is_pair(entry) and @follows_rule(entry, channel.link) }

  // No packet is lost, and none can jam.
  claim every entry in result.keys() { @network.arrives(entry, result) }
  claim every routes: List<Route> {
    if @network.are_journeys(routes, result) { is_safe(routes) }
  }

  exits = @network.exits()
  var table = Map<Entry, Channel>()
  for destination in 0..@network.node_count {
    invariant every entry: Entry {
      table.has(entry) == (@is_pair(entry) and entry.destination < destination)
    }

    invariant @keeps_to_turns(table) and every _, channel in table { channel.lane == 0 }

    spec before = table
    next_links = @next_links_to(destination, exits)
    for node, next_link in next_links {
      invariant every entry: Entry {
        table.get(entry)
          == if entry.destination == destination
              and entry.node < node
              and next_links[entry.node] is some(link) {
                some(Channel { link })
              } else {
                before.get(entry)
              }
      }

      if next_link is some(link) { table[Entry { node, destination }] = Channel { link } }
    }
  }

  prove every entry in table.keys() { @network.arrives(entry, table) } by {
    packet_arrives(self, entry, table)
  }

  prove every routes: List<Route> {
    if @network.are_journeys(routes, table) { is_safe(routes) }
  } by {
    allowed_routes_are_safe(self, routes)
  }

  table
}

// The table passes this package's own check.
pub proof fn forwarding_table_is_declared_safe(up_down: UpDown) {
  claim up_down.network.check(up_down.network.follow(up_down.forwarding_table())) is :safe
}

// Returns the link on which each node sends a packet for this destination, which itself has none.
fn UpDown.next_links_to(self, destination: Size, exits: [List<Size>]) -> List<Size?> {
  proved require destination < @network.node_count
  proved require @network.are_exits(exits, @network.links.size)
  claim result.size == @network.node_count
  claim every node, found in result {
    match found {
      none => node == destination
      some(link) => node != destination
        and @leaves(node, link)
        and if result[@network.links[link].to] is some(next) { not @bans(link, next) }
    }
  }

  claim every node, found in result {
    if found is some(link) {
      node != destination and @follows_rule(Entry { node, destination }, link)
    }
  }

  descents = @descents_to(destination)
  ways = @add_climbs(descents, destination, :where_needed)
  List.filled_by(exits.size, node => {
    if node == destination {
      none
    } else {
      @choose(Entry { node, destination }, exits[node], ways, descents)
    }
  })
}

// The entry is for two different nodes of the network.
pub spec fn UpDown.is_pair(self, entry: Entry) -> Bool {
  entry.node < @network.node_count
    and entry.destination < @network.node_count
    and entry.node != entry.destination
}

pub spec fn UpDown.leaves(self, node: Int, link: Size) -> Bool {
  link < @network.links.size and @network.links[link].from == node
}

// Each entry sends a packet to its destination, or to a node that sends it on by an allowed turn.
pub spec fn UpDown.keeps_to_turns(self, table: Map<Entry, Channel>) -> Bool {
  (every entry, channel in table {
    entry.node != entry.destination and @leaves(entry.node, channel.link)
  })
    and every entry, channel in table {
      @network.links[channel.link].to == entry.destination
        or (table.get(Entry { ..entry, node: @network.links[channel.link].to }) is some(next)
          and not @bans(channel.link, next.link))
    }
}

// Each route is the whole journey of a packet that follows the table.
pub spec fn Network.are_journeys(self, routes: [Route], table: Map<Entry, Channel>) -> Bool {
  every route in routes { @has_path(route) and @obeys_table(route, route.to, table) }
}

// The ranks fall along a journey, so it ends, and takes no link twice.
spec fn UpDown.hops_from(self, entry: Entry, table: Map<Entry, Channel>) -> [Channel] {
  require @keeps_to_turns(table), table.has(entry)
  claim result.size > 0 and result[0] == table[entry]
  claim every channel in result {
    channel.link < @network.links.size
      and table.get(Entry { ..entry, node: @network.links[channel.link].from }) == channel
  }

  claim every i in 1..result.size {
    @network.links[result[i].link].from == @network.links[result[i - 1].link].to
  }

  claim @network.links[result[result.size - 1].link].to == entry.destination
  claim every j in 0..result.size {
    every i in 0..j { @rank(result[j].link) < @rank(result[i].link) }
  }

  decreases @rank(table[entry].link) + (1 << 57)

  node = @network.links[table[entry].link].to
  if node == entry.destination {
    [table[entry]]
  } else {
    [table[entry]] + @hops_from(Entry { ..entry, node }, table)
  }
}

proof fn packet_arrives(up_down: UpDown, entry: Entry, table: Map<Entry, Channel>) {
  require up_down.keeps_to_turns(table), table.has(entry)
  claim up_down.network.arrives(entry, table)

  hops = up_down.hops_from(entry, table)
  pigeonhole_in_range(hops, hop => hop.link, 0, up_down.network.links.size)
  prove up_down.network.is_traced(
    Route { from: entry.node, to: entry.destination, channels: hops },
    entry,
    table,
  )
}
