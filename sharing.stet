// Shares a forwarding table's traffic among a node's equally good links.

part of gridlock

// Returns the links that start at each node, in order of their numbers.
fn Network.exits(self) -> List<List<Size>> {
  claim @are_exits(result, @links.size)

  var exits = List.filled(@node_count, List<Size>())
  for number, link in @links {
    invariant @are_exits(exits, number)

    exits[link.from].push(number)
  }

  exits
}

// Returns the link on which the entry's node, which has these exits, sends a packet.
fn UpDown.choose(self, entry: Entry, exits: [Size], ways: [Way?], descents: [Way?]) -> Size {
  proved require @is_pair(entry) and @are_table_ways(entry.destination, ways, descents)
  proved require @network.are_exits_of(entry.node, exits, @network.links.size)
  claim @leaves(entry.node, result) and @is_choice(result, ways, descents)
  claim @can_go_on(result, descents)

  spec first = ways[entry.node]?.first else 0
  prove exits.has(first) and @is_choice(first, ways, descents) and @can_go_on(first, descents)

  choices = exits.filter(link => @is_choice(link, ways, descents))
  chosen = choices[entry.destination % choices.size]
  if @can_go_on(chosen, descents) { return chosen }

  // That packet would descend and then climb, which can jam, so it takes one of the other choices.
  allowed = choices.filter(link => @can_go_on(link, descents))
  allowed[entry.destination % allowed.size]
}

// Whether the link leads one hop nearer, without climbing from a node that can just descend.
fn UpDown.is_choice(self, link: Size, ways: [Way?], descents: [Way?]) -> Bool {
  require link < @network.links.size, ways.size == descents.size == @network.node_count

  Link { from, to } = @network.links[link]
  ways[from] is some(whole)
    and ways[to] is some(rest)
    and rest.hop_count == whole.hop_count - 1
    and (descents[from] is none or not @climbs(link))
}

// Whether a packet that takes this link can go on without a banned turn.
fn UpDown.can_go_on(self, link: Size, descents: [Way?]) -> Bool {
  require link < @network.links.size, descents.size == @network.node_count

  @climbs(link) or descents[@network.links[link].to] is not none
}

spec fn Network.are_exits(self, exits: [List<Size>], count: Int) -> Bool {
  exits.size == @node_count and every node, links in exits { @are_exits_of(node, links, count) }
}

// These are just the links that start at the node, among the first `count`, in order.
spec fn Network.are_exits_of(self, node: Int, exits: [Size], count: Int) -> Bool {
  (every link in exits { link < count and @links.get(link)?.from == node })
    and (every link in 0..count {
      if @links.get(link)?.from == node { exits.has(link) }
    })
    and every i in 1..exits.size { exits[i - 1] < exits[i] }
}

// Every node has a way, which is its shortest descent if it has one, and else its shortest climb.
spec fn UpDown.are_table_ways(self, destination: Size, ways: [Way?], descents: [Way?]) -> Bool {
  @are_descents_to(destination, descents)
    and @are_ways_to(destination, ways, descents)
    and keeps_descents(ways, descents)
    and descents.get(destination) == some(Way { first: none, hop_count: 0 })
    and (every found in ways { found is not none })
    and every link in 0..@network.links.size {
      (if @descends(link) { @is_no_shortcut(link, descents) })
        and if @may_climb(link, descents, :where_needed) { @is_no_shortcut(link, ways) }
    }
}
