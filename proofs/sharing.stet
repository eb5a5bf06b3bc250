// Why sharing traffic leaves journeys as long as they were, and lone choices as they were.

part of gridlock

// Each entry takes the first link of the way that the search found, which is how the table would be
// built if it shared nothing.
pub spec fn UpDown.is_unshared(self, table: Map<Entry, Channel>) -> Bool {
  every entry, channel in table { @is_pair(entry) and @found_link(entry) == channel.link }
}

spec fn UpDown.found_link(self, entry: Entry) -> Size? {
  if @ways_of(entry.destination).get(entry.node) is some(some(way)) { way.first } else { none }
}

// A packet takes just as many hops as it would if the table shared nothing.
pub proof fn sharing_keeps_hop_counts(
  up_down: UpDown,
  unshared: Map<Entry, Channel>,
  entry: Entry,
  before: Route,
  after: Route,
) {
  require up_down.is_pair(entry), up_down.is_unshared(unshared)
  require up_down.network.is_traced(before, entry, unshared)
  require up_down.network.is_traced(after, entry, up_down.forwarding_table())
  claim after.channels.size == before.channels.size

  prove every key, channel in unshared { up_down.choices(key).has(channel.link) } by {
    found_link_is_a_choice(up_down, key, channel.link)
  }

  choices_count_down(up_down, unshared, entry, before, 0)
  choices_count_down(up_down, up_down.forwarding_table(), entry, after, 0)
}

// An entry that has one choice is what it would be if the table shared nothing.
pub proof fn sharing_keeps_lone_choices(
  up_down: UpDown,
  unshared: Map<Entry, Channel>,
  entry: Entry,
) {
  require up_down.is_unshared(unshared), unshared.has(entry), up_down.choices(entry).size == 1
  claim up_down.forwarding_table().get(entry)?.link == unshared[entry].link

  found_link_is_a_choice(up_down, entry, unshared[entry].link)
}

proof fn found_link_is_a_choice(up_down: UpDown, entry: Entry, link: Size) {
  require up_down.is_pair(entry), up_down.found_link(entry) == link
  claim up_down.choices(entry).has(link)
}

// Whichever choices a table takes, each hop leaves one fewer, and the last leaves none.
proof fn choices_count_down(
  up_down: UpDown,
  table: Map<Entry, Channel>,
  entry: Entry,
  route: Route,
  hop: Size,
) {
  require every key, channel in table {
    up_down.is_pair(key) and up_down.choices(key).has(channel.link)
  }

  require up_down.is_pair(entry), up_down.network.is_traced(route, entry, table)
  require hop <= route.channels.size
  claim up_down.hops_left(up_down.network.node_after(route, hop), entry.destination)
    == route.channels.size - hop
  decreases route.channels.size - hop

  if hop < route.channels.size {
    choices_count_down(up_down, table, entry, route, hop + 1)
    link = route.channels[hop].link
    choice_is_one_nearer(up_down, Entry { ..entry, node: up_down.network.links[link].from }, link)
  }
}

proof fn choice_is_one_nearer(up_down: UpDown, entry: Entry, link: Size) {
  require up_down.is_pair(entry), up_down.choices(entry).has(link)
  claim up_down.leaves(entry.node, link)
  claim up_down.hops_left(up_down.network.links[link].to, entry.destination)
    == up_down.hops_left(entry.node, entry.destination) - 1
}
