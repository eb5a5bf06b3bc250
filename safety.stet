// What "safe" means in this package's claims. Nothing here is compiled.

part of gridlock

// No channels wait on each other in a circle.
pub spec fn is_safe(routes: [Route]) -> Bool {
  every channels: List<Channel> { not is_circle(channels, routes) }
}

// Some route makes each channel wait on the next, and the last on the first.
pub spec fn is_circle(channels: [Channel], routes: [Route]) -> Bool {
  channels.size > 0 and every i in 0..channels.size {
    any route in routes { makes(route, wait_after(channels, i)) }
  }
}

pub spec fn wait_after(channels: [Channel], i: Int) -> Wait {
  require 0 <= i < channels.size

  Wait { held: channels[i], wanted: channels[if i + 1 < channels.size { i + 1 } else { 0 }] }
}

// Each channel of each route has a lower rank than the one before it.
spec fn ranks_fall(routes: [Route], rank: fn(Channel) -> Int) -> Bool {
  every route in routes {
    every i in 1..route.channels.size { rank(route.channels[i]) < rank(route.channels[i - 1]) }
  }
}

// Ranks can't fall all the way round a circle.
proof fn ranked_routes_are_safe(routes: [Route], rank: fn(Channel) -> Int) {
  require ranks_fall(routes, rank)
  claim is_safe(routes)

  prove every channels: List<Channel> { not is_circle(channels, routes) } by {
    if is_circle(channels, routes) {
      prove every i in 0..channels.size { rank(wait_after(channels, i).wanted) < rank(channels[i]) }
      prove every i in 0..channels.size { rank(channels[i]) <= rank(channels[0]) }
      prove rank(wait_after(channels, channels.size - 1).wanted) < rank(channels[0])
    }
  }
}
