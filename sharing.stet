// Shares a forwarding table's traffic among a node's equally good links.

part of gridlock

// Returns the links that start at each node, in order of their numbers.
fn Network.exits(self) -> List<List<Size>> {
  var exits = List.filled(@node_count, List<Size>())
  for number, link in @links { exits[link.from].push(number) }
  exits
}

// Returns the link on which the node with these exits sends a packet for the destination.
fn UpDown.choose(self, exits: [Size], destination: Size, ways: [Way?], descents: [Way?]) -> Size {
  choices = exits.filter(link => @is_choice(link, ways, descents))
  chosen = choices[destination % choices.size]
  if @can_go_on(chosen, descents) { return chosen }

  // That packet would descend and then climb, which can jam, so it takes one of the other choices.
  allowed = choices.filter(link => @can_go_on(link, descents))
  allowed[destination % allowed.size]
}

// Whether the link leads one hop nearer, without climbing from a node that can just descend.
fn UpDown.is_choice(self, link: Size, ways: [Way?], descents: [Way?]) -> Bool {
  Link { from, to } = @network.links[link]
  ways[from] is some(whole)
    and ways[to] is some(rest)
    and rest.hop_count == whole.hop_count - 1
    and (descents[from] is none or not @climbs(link))
}

// Whether a packet that takes this link can go on without a banned turn.
fn UpDown.can_go_on(self, link: Size, descents: [Way?]) -> Bool {
  @climbs(link) or descents[@network.links[link].to] is not none
}
