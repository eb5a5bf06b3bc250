// How many lanes each link has, and how many it needs.

part of gridlock

// A link with this many lanes has those in `0..count`. A lane can be any Size, so a count can be
// one more than the largest.
pub type LaneCount = Int where 0 <= it <= (1 << 56) + 1

// Returns, for each link, its highest lane in use plus one, or 0 if no route takes it.
pub fn Network.lanes_needed(self, routes: [Route]) -> List<LaneCount> fails BadRoute {
  @validate(routes)
  var counts = List<LaneCount>.filled(@links.size, 0)
  for route in routes {
    for channel in route.channels {
      counts[channel.link] = max(counts[channel.link], channel.lane + 1)
    }
  }

  counts
}
