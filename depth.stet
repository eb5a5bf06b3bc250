// Ties climbing and descending to how far each node is from the root.

part of gridlock

// It takes fewer two-way links to get from the root to `a` than to `b`.
pub spec fn UpDown.is_nearer(self, a: Size, b: Size) -> Bool {
  any walk: List<Size> {
    @network.is_walk(walk, @root, a) and every other: List<Size> {
      if @network.is_walk(other, @root, b) { walk.size < other.size }
    }
  }
}

// A link toward the root climbs, and one away from it descends. Any other link between two
// different nodes does just one of the two.
pub proof fn up_is_toward_the_root(up_down: UpDown, link: Size) {
  require link < up_down.network.links.size

  spec from = up_down.network.links[link].from
  spec to = up_down.network.links[link].to

  claim if up_down.is_nearer(to, from) { up_down.climbs(link) }
  claim if up_down.is_nearer(from, to) { up_down.descends(link) }
  claim (up_down.climbs(link) or up_down.descends(link)) == (from != to)
  claim not (up_down.climbs(link) and up_down.descends(link))

  nearer_is_higher(up_down, to, from)
  nearer_is_higher(up_down, from, to)
}

// This says "never climbs again" by distance alone: once a route that makes no banned turn has
// moved away from the root, it never moves toward it.
pub proof fn allowed_route_never_turns_back(up_down: UpDown, route: Route, hop: Size, later: Size) {
  require up_down.allows(route), hop < later < route.channels.size

  spec first = up_down.network.links[route.channels[hop].link]
  spec second = up_down.network.links[route.channels[later].link]

  claim not (up_down.is_nearer(first.from, first.to) and up_down.is_nearer(second.to, second.from))

  up_is_toward_the_root(up_down, route.channels[hop].link)
  up_is_toward_the_root(up_down, route.channels[later].link)
  if up_down.descends(route.channels[hop].link) {
    allowed_route_never_climbs_again(up_down, route, hop)
  }
}

proof fn nearer_is_higher(up_down: UpDown, a: Size, b: Size) {
  require a < up_down.places.size, b < up_down.places.size
  claim if up_down.is_nearer(a, b) { up_down.places[a] < up_down.places[b] }

  prove every walk: List<Size> {
    if up_down.network.is_walk(walk, up_down.root, a) and up_down.places[b] <= up_down.places[a] {
      up_down.is_within_reach(b, walk.size)
    }
  } by {
    higher_is_no_farther(up_down, walk, a, b)
  }
}

// By induction on the walk, since `b` has a neighbor that's as high as the node before `a`.
proof fn higher_is_no_farther(up_down: UpDown, walk: List<Size>, a: Size, b: Size) {
  require a < up_down.places.size, b < up_down.places.size, up_down.places[b] <= up_down.places[a]
  require up_down.network.is_walk(walk, up_down.root, a), walk.size <= 1 << 48
  claim up_down.is_within_reach(b, walk.size)
  decreases walk.size

  if b == up_down.root {
    prove up_down.network.is_walk(walk[..1], up_down.root, b)
    return
  }

  before = walk[walk.size - 2]

  prove every parent in 0..up_down.places.size {
    if up_down.places[parent] <= up_down.places[before] and up_down.network.joins(parent, b) {
      up_down.is_within_reach(b, walk.size)
    }
  } by {
    higher_is_no_farther(up_down, walk[..walk.size - 1], before, parent)
    neighbor_is_within_reach(up_down, parent, b, walk.size - 1)
  }
}

proof fn neighbor_is_within_reach(up_down: UpDown, node: Size, next: Size, limit: Int) {
  require up_down.is_within_reach(node, limit), up_down.network.joins(node, next), limit < 1 << 48
  claim up_down.is_within_reach(next, limit + 1)

  prove every walk: List<Size> {
    if up_down.network.is_walk(walk, up_down.root, node) and walk.size <= limit {
      up_down.is_within_reach(next, limit + 1)
    }
  } by {
    prove up_down.network.is_walk(walk + [next], up_down.root, next)
  }
}

// A walk of at most this many nodes leads from the root to the node.
spec fn UpDown.is_within_reach(self, node: Int, limit: Int) -> Bool {
  any walk: List<Size> { @network.is_walk(walk, @root, node) and walk.size <= limit }
}
