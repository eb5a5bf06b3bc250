// Searches the graph of waits for a cycle. There's no recursion, so a cycle can be of any length.

part of gridlock

// With `ranked`, every channel waits only on channels of a lower rank, so there's no cycle.
type Ordering = ranked(Map<Channel, Size>) | cycle(List<Channel>)

// This is a depth-first search, which ranks a channel once it has ranked all that it waits on.
fn order_channels(waits: Set<Wait>) -> Ordering {
  claim match result {
    :ranked(ranks) => every wait in waits { is_ranked(wait, ranks) }
    :cycle(channels) => is_cycle(channels, waits)
  }

  var unexplored = wanted_by_held(waits)
  var ranks = Map<Channel, Size>(), depths = Map<Channel, Size>()
  for at, start in waits.keys() {
    invariant every wait in waits.keys()[..at] { ranks.has(wait.held) }
    invariant is_sound(waits, unexplored, ranks)
    invariant every channel, _ in depths { ranks.has(channel) }

    if ranks.has(start.held) { continue }
    var path: List<Channel> = [start.held]
    depths[start.held] = 0
    while path.last() is some(channel) {
      invariant every wait in waits.keys()[..at] { ranks.has(wait.held) }
      invariant ranks.has(start.held) or path.first() == start.held
      invariant is_sound(waits, unexplored, ranks)
      invariant is_chain(path, waits)
      invariant every depth, step in path { depths.get(step) == depth and not ranks.has(step) }
      invariant every step, depth in depths { ranks.has(step) or path.get(depth) == step }
      decreases (
        unseen_count(waits.keys(), next => depths.has(next)),
        unexplored.values().sum(list => list.size) + path.size,
      )

      if unexplored.get(channel)?.last() is some(wanted) {
        if ranks.has(wanted) {
          _ = unexplored[channel].pop()
        } else if depths.get(wanted) is some(depth) {
          return :cycle(path.split_off(depth))
        } else {
          spec before = depths
          depths[wanted] = path.size
          prove waits.keys().has(Wait { held: channel, wanted })
          proof fewer_are_unseen(waits.keys(), next => before.has(next), next => depths.has(next))
          path.push(wanted)
        }
      } else {
        ranks[channel] = ranks.size
        _ = path.pop()
      }
    }
  }

  :ranked(ranks)
}

// A channel that a breadth-first search has reached, and the position of the visit it came from.
type Visit { channel: Channel, parent: Size }

// A depth-first search can wander over the whole network before its cycle closes. This returns a
// shortest cycle through the same first channel, which is easier to read.
fn shorten(cycle: [Channel], waits: Set<Wait>) -> List<Channel> {
  proved require is_cycle(cycle, waits)
  claim is_cycle(result, waits)

  start = cycle[0]
  lists = wanted_by_held(waits)
  var visits: List<Visit> = [Visit { channel: start, parent: 0 }], seen = Set.of([start])
  var at: Size = 0
  while at < visits.size {
    invariant is_tree(visits, waits) and visits[0].channel == start
    invariant at <= visits.size and seen.has(start) and is_visited(seen, visits)
    invariant is_expanded(visits[..at], seen, waits, start)
    decreases visits.size - at + unseen_count(waits.keys(), next => seen.has(next))

    spec left = visits.size + unseen_count(waits.keys(), next => seen.has(next))
    held = visits[at].channel
    if waits.has(Wait { held, wanted: start }) { return chain_to(at, visits, waits) }
    if lists.get(held) is some(list) {
      for done, wanted in list {
        invariant is_tree(visits, waits) and visits[0].channel == start
        invariant at < visits.size and visits[at].channel == held
        invariant seen.has(start) and is_visited(seen, visits)
        invariant is_expanded(visits[..at], seen, waits, start)
        invariant every i in 0..done { seen.has(list[i]) }
        invariant visits.size + unseen_count(waits.keys(), next => seen.has(next)) <= left

        spec before = seen
        if seen.add(wanted) { visits.push(Visit { channel: wanted, parent: at }) }
        prove waits.keys().has(Wait { held, wanted })
        proof fewer_are_unseen(waits.keys(), next => before.has(next), next => seen.has(next))
      }
    }

    at += 1
  }

  // The search would have seen the whole cycle, whose last channel waits on the start.
  prove every i in 0..cycle.size { seen.has(cycle[i]) }
  panic("a search from a channel of a cycle gets back to it")
}

fn chain_to(end: Size, visits: [Visit], waits: Set<Wait>) -> List<Channel> {
  proved require end < visits.size and is_tree(visits, waits)
  claim is_chain(result, waits)
  claim result.first() == visits[0].channel and result.last() == visits[end].channel

  var at = end, backward: List<Channel> = [visits[end].channel]
  while at > 0 {
    invariant at < visits.size
    invariant backward.first() == visits[end].channel and backward.last() == visits[at].channel
    invariant every i in 1..backward.size {
      waits.has(Wait { held: backward[i], wanted: backward[i - 1] })
    }

    decreases at

    at = visits[at].parent
    backward.push(visits[at].channel)
  }

  backward.reversed()
}

// Lists the channels that each channel waits on.
fn wanted_by_held(waits: Set<Wait>) -> Map<Channel, List<Channel>> {
  claim has_only(result, waits)
  claim every wait in waits { is_listed(wait, result) }

  var lists = Map<Channel, List<Channel>>()
  for wait in waits { lists.get_or_insert(wait.held, []).push(wait.wanted) }
  lists
}

spec fn has_only(lists: Map<Channel, List<Channel>>, waits: Set<Wait>) -> Bool {
  every held, list in lists {
    every wanted in list { waits.has(Wait { held, wanted }) }
  }
}

spec fn is_listed(wait: Wait, lists: Map<Channel, List<Channel>>) -> Bool {
  lists.get(wait.held) is some(list) and list.has(wait.wanted)
}

spec fn is_ranked(wait: Wait, ranks: Map<Channel, Size>) -> Bool {
  ranks.get(wait.held) is some(held) and ranks.get(wait.wanted) is some(wanted) and wanted < held
}

// The search only passes a wait whose wanted channel has a rank, and the ranks so far are right.
spec fn is_sound(
  waits: Set<Wait>,
  unexplored: Map<Channel, List<Channel>>,
  ranks: Map<Channel, Size>,
) -> Bool {
  has_only(unexplored, waits)
    and (every _, rank in ranks { rank < ranks.size })
    and (every wait in waits { is_listed(wait, unexplored) or ranks.has(wait.wanted) })
    and every wait in waits {
      if ranks.has(wait.held) { is_ranked(wait, ranks) }
    }
}

// Each visit but the first is to a channel that an earlier one waits on.
spec fn is_tree(visits: [Visit], waits: Set<Wait>) -> Bool {
  visits.size > 0 and every i in 1..visits.size {
    visits[i].parent < i
      and waits.has(Wait { held: visits[visits[i].parent].channel, wanted: visits[i].channel })
  }
}

spec fn is_visited(seen: Set<Channel>, visits: [Visit]) -> Bool {
  every channel in seen {
    any visit in visits { visit.channel == channel }
  }
}

// The search has seen all that these visits wait on, and none of them waits on the start.
spec fn is_expanded(visits: [Visit], seen: Set<Channel>, waits: Set<Wait>, start: Channel) -> Bool {
  every visit in visits {
    every wait in waits {
      if wait.held == visit.channel { wait.wanted != start and seen.has(wait.wanted) }
    }
  }
}

// Both searches end because this falls each time that they reach a new channel.
spec fn unseen_count(waits: [Wait], is_seen: fn(Channel) -> Bool) -> Int {
  waits.count(wait => not is_seen(wait.wanted))
}

proof fn fewer_are_unseen(
  waits: [Wait],
  was_seen: fn(Channel) -> Bool,
  is_seen: fn(Channel) -> Bool,
) {
  require every wait in waits {
    if was_seen(wait.wanted) { is_seen(wait.wanted) }
  }

  claim unseen_count(waits, is_seen) <= unseen_count(waits, was_seen)
  claim if any wait in waits { is_seen(wait.wanted) and not was_seen(wait.wanted) } {
    unseen_count(waits, is_seen) < unseen_count(waits, was_seen)
  }

  if waits.size > 0 { fewer_are_unseen(waits[..waits.size - 1], was_seen, is_seen) }
}

// Each channel waits on the next.
spec fn is_chain(channels: [Channel], waits: Set<Wait>) -> Bool {
  every i in 1..channels.size {
    waits.has(Wait { held: channels[i - 1], wanted: channels[i] })
  }
}

spec fn is_cycle(channels: [Channel], waits: Set<Wait>) -> Bool {
  channels.size > 0
    and is_chain(channels, waits)
    and waits.has(Wait { held: channels[channels.size - 1], wanted: channels[0] })
}
