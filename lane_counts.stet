// How many lanes each link has, and how many it needs.

part of gridlock

// A link with this many lanes has those in `0..count`. A lane can be any Size, so a count can be
// one more than the largest.
pub type LaneCount = Int where 0 <= it <= (1 << 56) + 1

// One count for all the links, or a count for each in their order. A link with 0 can't be used.
pub type LaneCounts = all(LaneCount) | per_link(List<LaneCount>)

// A list of lane counts doesn't have one for each link.
pub data BadLaneCounts { counts: Size, links: Size }

BadLaneCounts is Shown {
  fn text(self) -> Text {
    "got {@counts.with_noun("lane count", "lane counts")} for {@links.with_noun("link", "links")}"
  }
}

fn Network.validate_counts(self, counts: LaneCounts) fails BadLaneCounts {
  if counts is :per_link(list) and list.size != @links.size {
    fail BadLaneCounts { counts: list.size, links: @links.size }
  }
}

fn LaneCounts.on(self, link: Size) -> LaneCount {
  match self {
    :all(count) => count
    :per_link(counts) => counts[link]
  }
}

fn LaneCounts.has(self, channel: Channel) -> Bool { channel.lane < @on(channel.link) }

// Returns, for each link, its highest lane in use plus one, or 0 if no route takes it.
pub fn Network.lanes_needed(self, routes: [Route]) -> List<LaneCount> fails BadRoute {
  @validate(routes)
  var counts = List<LaneCount>.filled(@links.size, 0)
  for route in routes {
    for channel in route.channels {
      counts[channel.link] = max(counts[channel.link], channel.lane + 1)
    }
  }

  counts
}
