// What "safe" means in this package's claims. Nothing here is compiled.

part of gridlock

// No channels wait on each other in a circle, and no packets can jam.
pub spec fn is_safe(routes: [Route]) -> Bool {
  (every channels: List<Channel> { not is_circle(channels, routes) })
    and every packets: List<Packet> { not is_jam(packets, routes) }
}

// Some route makes each channel wait on the next, and the last on the first.
pub spec fn is_circle(channels: [Channel], routes: [Route]) -> Bool {
  channels.size > 0 and every i in 0..channels.size {
    any route in routes { makes(route, wait_after(channels, i)) }
  }
}

pub spec fn wait_after(channels: [Channel], i: Int) -> Wait {
  require 0 <= i < channels.size

  Wait { held: channels[i], wanted: channels[if i + 1 < channels.size { i + 1 } else { 0 }] }
}

// A packet that's partway along a route. It holds the route's channels from `tail` up to `head`,
// and is waiting for the one at `head`.
pub spec data Packet { route: Size, tail: Size, head: Size }

// This is the harm itself, with no mention of a graph: each packet waits for a channel that one of
// them holds, so none of them will ever move.
pub spec fn is_jam(packets: [Packet], routes: [Route]) -> Bool {
  packets.size > 0
    and (every packet in packets { packet.is_on(routes) })
    and every packet in packets {
      any other in packets { other.holds(packet.wanted(routes), routes) }
    }
}

pub spec fn Packet.is_on(self, routes: [Route]) -> Bool {
  @route < routes.size and @tail < @head < routes[@route].channels.size
}

pub spec fn Packet.wanted(self, routes: [Route]) -> Channel {
  require @is_on(routes)

  routes[@route].channels[@head]
}

pub spec fn Packet.holds(self, channel: Channel, routes: [Route]) -> Bool {
  require @is_on(routes)

  any i in @tail..@head { routes[@route].channels[i] == channel }
}

// Each channel of each route has a lower rank than the one before it.
spec fn ranks_fall(routes: [Route], rank: fn(Channel) -> Int) -> Bool {
  every route in routes {
    every i in 1..route.channels.size { rank(route.channels[i]) < rank(route.channels[i - 1]) }
  }
}

proof fn ranked_routes_are_safe(routes: [Route], rank: fn(Channel) -> Int) {
  require ranks_fall(routes, rank)
  claim is_safe(routes)

  prove every channels: List<Channel> { not is_circle(channels, routes) } by {
    ranks_rule_out_circle(channels, routes, rank)
  }

  prove every packets: List<Packet> { not is_jam(packets, routes) } by {
    ranks_rule_out_jam(packets, routes, rank)
  }
}

// Ranks can't fall all the way round a circle.
proof fn ranks_rule_out_circle(channels: [Channel], routes: [Route], rank: fn(Channel) -> Int) {
  require ranks_fall(routes, rank)
  claim not is_circle(channels, routes)

  if is_circle(channels, routes) {
    prove every i in 0..channels.size { rank(channels[i]) <= rank(channels[0]) }
  }
}

// A packet holds only channels that outrank the one it wants, so nobody holds the wanted channel
// of the lowest rank.
proof fn ranks_rule_out_jam(packets: [Packet], routes: [Route], rank: fn(Channel) -> Int) {
  require ranks_fall(routes, rank)
  claim not is_jam(packets, routes)

  if is_jam(packets, routes) {
    prove every packet in packets {
      every i in packet.tail..packet.head {
        rank(packet.wanted(routes)) < rank(routes[packet.route].channels[i])
      }
    } by {
      ranks_keep_falling(routes[packet.route].channels, packet.head, rank)
    }

    wanted_ranks = packets.map(packet => rank(packet.wanted(routes)))
    lowest = lowest_at(wanted_ranks)
    prove every other in packets { not other.holds(packets[lowest].wanted(routes), routes) }
  }
}

proof fn ranks_keep_falling(channels: [Channel], head: Int, rank: fn(Channel) -> Int) {
  require 0 <= head < channels.size
  require every i in 1..channels.size { rank(channels[i]) < rank(channels[i - 1]) }
  claim every i in 0..head { rank(channels[head]) < rank(channels[i]) }

  if head > 0 { ranks_keep_falling(channels, head - 1, rank) }
}

spec fn lowest_at(numbers: [Int]) -> Int {
  require numbers.size > 0
  claim 0 <= result < numbers.size and every number in numbers { numbers[result] <= number }

  last = numbers.size - 1
  if last == 0 { return 0 }
  earlier = lowest_at(numbers[..last])
  if numbers[earlier] <= numbers[last] { earlier } else { last }
}
