// Shares a forwarding table's traffic among a node's equally good links.

part of gridlock

// Returns the links that start at each node, in order of their numbers.
fn Network.exits(self) -> List<List<Size>> {
  claim @are_exits(result, @links.size)

  var exits = List.filled(@node_count, List<Size>())
  for number, link in @links { exits[link.from].push(number) }
  exits
}

// Returns the link on which the entry's node, which has these exits, sends a packet.
fn UpDown.choose(self, entry: Entry, exits: [Size], ways: [Way?], descents: [Way?]) -> Size {
  proved require @is_pair(entry) and @are_table_ways(entry.destination, ways, descents)
  proved require exits == @network.exits_of(entry.node, @network.links.size)
  proved require ways == @ways_of(entry.destination) and descents == @descents_of(entry.destination)
  claim @follows_rule(entry, result)
  claim @leaves(entry.node, result) and @is_choice(result, ways, descents)
  claim @can_go_on(result, descents)

  // The link that the search found is always a choice, and a safe one, so neither list is empty.
  spec first = ways[entry.node]?.first else 0
  prove exits.has(first) and @is_choice(first, ways, descents) and @can_go_on(first, descents)

  choices = exits.filter(link => @is_choice(link, ways, descents))

  // The code and the rule agree on which links are choices, and on which of those are safe.
  prove choices == @choices(entry) and every link in choices {
    @can_go_on(link, descents) == not @is_valley(link, entry.destination)
  }

  chosen = choices[entry.destination % choices.size]
  if @can_go_on(chosen, descents) { return chosen }

  // That packet would descend and then climb, which can jam, so it takes one of the other choices.
  allowed = choices.filter(link => @can_go_on(link, descents))
  allowed[entry.destination % allowed.size]
}

// Whether the link leads one hop nearer, without climbing from a node that can just descend.
fn UpDown.is_choice(self, link: Size, ways: [Way?], descents: [Way?]) -> Bool {
  require link < @network.links.size, ways.size == descents.size == @network.node_count

  Link { from, to } = @network.links[link]
  ways[from] is some(whole)
    and ways[to] is some(rest)
    and rest.hop_count == whole.hop_count - 1
    and (descents[from] is none or not @climbs(link))
}

// Whether a packet that takes this link can go on without a banned turn.
fn UpDown.can_go_on(self, link: Size, descents: [Way?]) -> Bool {
  require link < @network.links.size, descents.size == @network.node_count

  @climbs(link) or descents[@network.links[link].to] is not none
}

// The links that the entry picks from, in order of their numbers.
pub spec fn UpDown.choices(self, entry: Entry) -> [Size] {
  require @is_pair(entry)

  Entry { node, destination } = entry
  @network.exits_of(node, @network.links.size).filter(link => {
    @network.links.get(link) is some(hop)
      and @hops_left(hop.to, destination) == @hops_left(node, destination) - 1
      and not (@can_descend(node, destination) and @climbs(link))
  })
}

// The entry takes choice number (destination mod k). If that would descend to a node that has to
// climb, it picks in the same way among the choices that wouldn't.
pub spec fn UpDown.follows_rule(self, entry: Entry, link: Size) -> Bool {
  require @is_pair(entry)

  choices = @choices(entry)
  allowed = choices.filter(choice => not @is_valley(choice, entry.destination))
  if choices.size == 0 or allowed.size == 0 { return false }
  chosen = choices[entry.destination % choices.size]
  link
    == if @is_valley(chosen, entry.destination) {
      allowed[entry.destination % allowed.size]
    } else {
      chosen
    }
}

// The link descends to a node from which a packet would have to climb.
spec fn UpDown.is_valley(self, link: Size, destination: Size) -> Bool {
  @network.links.get(link) is some(hop)
    and @descends(link)
    and not @can_descend(hop.to, destination)
}

// How many hops the search found for the node's journey.
spec fn UpDown.hops_left(self, node: Size, destination: Size) -> Int {
  if @ways_of(destination).get(node) is some(some(way)) { way.hop_count } else { 0 }
}

spec fn UpDown.can_descend(self, node: Size, destination: Size) -> Bool {
  @descents_of(destination).get(node) is some(some(_))
}

spec fn UpDown.descents_of(self, destination: Size) -> [Way?] {
  if destination < @network.node_count { @descents_to(destination) } else { [] }
}

spec fn UpDown.ways_of(self, destination: Size) -> [Way?] {
  if destination >= @network.node_count { return [] }
  @add_climbs(@descents_to(destination), destination, :where_needed)
}

spec fn Network.are_exits(self, exits: [List<Size>], count: Int) -> Bool {
  exits.size == @node_count and every node, links in exits { links == @exits_of(node, count) }
}

// The links that start at the node, among the first `count`, in order.
spec fn Network.exits_of(self, node: Int, count: Int) -> [Size] {
  claim every link in result { link < count and @links.get(link)?.from == node }
  claim every link in 0..count {
    if @links.get(link)?.from == node { result.has(link) }
  }

  if count <= 0 { return [] }
  earlier = @exits_of(node, count - 1)
  if @links.get(count - 1)?.from == node { earlier + [Size(count - 1)] } else { earlier }
}

// Every node has a way, which is its shortest descent if it has one, and else its shortest climb.
spec fn UpDown.are_table_ways(self, destination: Size, ways: [Way?], descents: [Way?]) -> Bool {
  @are_descents_to(destination, descents)
    and @are_ways_to(destination, ways, descents)
    and keeps_descents(ways, descents)
    and descents.get(destination) == some(Way { first: none, hop_count: 0 })
    and (every found in ways { found is not none })
    and every link in 0..@network.links.size {
      (if @descends(link) { @is_no_shortcut(link, descents) })
        and if @may_climb(link, descents, :where_needed) { @is_no_shortcut(link, ways) }
    }
}
