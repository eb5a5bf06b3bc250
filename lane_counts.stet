// How many lanes each link has, and how many it needs.

part of gridlock

// A link with this many lanes has those in `0..count`. A lane can be any Size, so a count can be
// one more than the largest.
pub type LaneCount = Int where 0 <= it <= (1 << 56) + 1

// One count for all the links, or a count for each in their order. A link with 0 can't be used.
pub type LaneCounts = all(LaneCount) | per_link(List<LaneCount>)

// A list of lane counts doesn't have one for each link.
pub data BadLaneCounts { counts: Size, links: Size }

BadLaneCounts is Shown {
  fn text(self) -> Text {
    "got {@counts.with_noun("lane count", "lane counts")} for {@links.with_noun("link", "links")}"
  }
}

fn Network.validate_counts(self, counts: LaneCounts) fails BadLaneCounts {
  claim succeeds == @has_counts(counts)
  claim if fails BadLaneCounts(problem) { @is_miscounted(problem, counts) }

  if counts is :per_link(list) and list.size != @links.size {
    fail BadLaneCounts { counts: list.size, links: @links.size }
  }
}

fn LaneCounts.on(self, link: Size) -> LaneCount {
  claim result == count_on(link, self)

  match self {
    :all(count) => count
    :per_link(counts) => counts[link]
  }
}

fn LaneCounts.has(self, channel: Channel) -> Bool { channel.lane < @on(channel.link) }

// Returns, for each link, its highest lane in use plus one, or 0 if no route takes it.
pub fn Network.lanes_needed(self, routes: [Route]) -> List<LaneCount> fails BadRoute {
  claim never panics
  claim terminates
  claim succeeds == every route in routes { @has_path(route) }
  claim if fails BadRoute { route, flaw } {
    @is_first_broken(route, routes) and @has_flaw(routes[route], flaw)
  }

  // The counts are enough, and each link uses the highest of its lanes.
  claim if succeeds {
    result.size == @links.size and are_within(routes, :per_link(result))
  }

  claim if succeeds {
    every link, count in result { count == 0 or is_used(link, count - 1, routes) }
  }

  @validate(routes)
  var counts = List<LaneCount>.filled(@links.size, 0)
  for route in routes {
    for channel in route.channels {
      counts[channel.link] = max(counts[channel.link], channel.lane + 1)
    }
  }

  counts
}

pub spec fn Network.has_counts(self, counts: LaneCounts) -> Bool {
  if counts is :per_link(list) { list.size == @links.size }
}

// What the failure's message says is true.
pub spec fn Network.is_miscounted(self, problem: BadLaneCounts, counts: LaneCounts) -> Bool {
  counts is :per_link(list)
    and problem.counts == list.size
    and problem.links == @links.size
    and list.size != @links.size
}

spec fn is_counted(link: Size, counts: LaneCounts) -> Bool {
  if counts is :per_link(list) { link < list.size }
}

pub spec fn count_on(link: Size, counts: LaneCounts) -> LaneCount {
  match counts {
    :all(count) => count
    :per_link(list) => list.get(link) else 0
  }
}

// Every hop is in a lane that its link has.
pub spec fn are_within(routes: [Route], counts: LaneCounts) -> Bool {
  every route in routes {
    every channel in route.channels { channel.lane < count_on(channel.link, counts) }
  }
}

pub spec fn is_used(link: Int, lane: Int, routes: [Route]) -> Bool {
  any route in routes {
    any channel in route.channels { channel.link == link and channel.lane == lane }
  }
}
