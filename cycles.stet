// Searches the graph of waits for a cycle. There's no recursion, so a cycle can be of any length.

part of gridlock

// With `ranked`, every channel waits only on channels of a lower rank, so there's no cycle.
type Ordering = ranked(Map<Channel, Size>) | cycle(List<Channel>)

// This is a depth-first search, which ranks a channel once it has ranked all that it waits on.
fn order_channels(waits: Set<Wait>) -> Ordering {
  claim match result {
    :ranked(ranks) => every wait in waits { is_ranked(wait, ranks) }
    :cycle(channels) => is_cycle(channels, waits)
  }

  var unexplored = wanted_by_held(waits)
  var ranks = Map<Channel, Size>(), depths = Map<Channel, Size>()
  for at, start in waits.keys() {
    invariant every wait in waits.keys()[..at] { ranks.has(wait.held) }
    invariant is_sound(waits, unexplored, ranks)
    invariant every channel, _ in depths { ranks.has(channel) }

    if ranks.has(start.held) { continue }
    var path: List<Channel> = [start.held]
    depths[start.held] = 0
    while path.last() is some(channel) {
      invariant every wait in waits.keys()[..at] { ranks.has(wait.held) }
      invariant ranks.has(start.held) or path.first() == start.held
      invariant is_sound(waits, unexplored, ranks)
      invariant is_chain(path, waits)
      invariant every depth, step in path { depths.get(step) == depth and not ranks.has(step) }
      invariant every step, depth in depths { ranks.has(step) or path.get(depth) == step }

      if unexplored.get(channel)?.last() is some(wanted) {
        if ranks.has(wanted) {
          _ = unexplored[channel].pop()
        } else if depths.get(wanted) is some(depth) {
          return :cycle(path.split_off(depth))
        } else {
          depths[wanted] = path.size
          path.push(wanted)
        }
      } else {
        ranks[channel] = ranks.size
        _ = path.pop()
      }
    }
  }

  :ranked(ranks)
}

// A channel that a breadth-first search has reached, and the position of the visit it came from.
type Visit { channel: Channel, parent: Size }

// A depth-first search can wander over the whole network before its cycle closes. This returns a
// shortest cycle through the same first channel, which is easier to read.
fn shorten(cycle: [Channel], waits: Set<Wait>) -> List<Channel> {
  proved require is_cycle(cycle, waits)
  claim is_cycle(result, waits)

  start = cycle[0]
  lists = wanted_by_held(waits)
  var visits: List<Visit> = [Visit { channel: start, parent: 0 }], seen = Set.of([start])
  var at: Size = 0
  while at < visits.size {
    invariant is_tree(visits, waits) and visits[0].channel == start

    held = visits[at].channel
    if waits.has(Wait { held, wanted: start }) { return chain_to(at, visits, waits) }
    if lists.get(held) is some(list) {
      for wanted in list {
        invariant is_tree(visits, waits) and visits[0].channel == start
        invariant at < visits.size and visits[at].channel == held

        if seen.add(wanted) { visits.push(Visit { channel: wanted, parent: at }) }
      }
    }

    at += 1
  }

  panic("a search from a channel of a cycle gets back to it")
}

fn chain_to(end: Size, visits: [Visit], waits: Set<Wait>) -> List<Channel> {
  proved require end < visits.size and is_tree(visits, waits)
  claim is_chain(result, waits)
  claim result.first() == visits[0].channel and result.last() == visits[end].channel

  var at = end, backward: List<Channel> = [visits[end].channel]
  while at > 0 {
    invariant at < visits.size
    invariant backward.first() == visits[end].channel and backward.last() == visits[at].channel
    invariant every i in 1..backward.size {
      waits.has(Wait { held: backward[i], wanted: backward[i - 1] })
    }

    decreases at

    at = visits[at].parent
    backward.push(visits[at].channel)
  }

  backward.reversed()
}

// Lists the channels that each channel waits on.
fn wanted_by_held(waits: Set<Wait>) -> Map<Channel, List<Channel>> {
  claim has_only(result, waits)
  claim every wait in waits { is_listed(wait, result) }

  var lists = Map<Channel, List<Channel>>()
  for wait in waits { lists.get_or_insert(wait.held, []).push(wait.wanted) }
  lists
}

spec fn has_only(lists: Map<Channel, List<Channel>>, waits: Set<Wait>) -> Bool {
  every held, list in lists {
    every wanted in list { waits.has(Wait { held, wanted }) }
  }
}

spec fn is_listed(wait: Wait, lists: Map<Channel, List<Channel>>) -> Bool {
  lists.get(wait.held) is some(list) and list.has(wait.wanted)
}

spec fn is_ranked(wait: Wait, ranks: Map<Channel, Size>) -> Bool {
  ranks.get(wait.held) is some(held) and ranks.get(wait.wanted) is some(wanted) and wanted < held
}

// The search only passes a wait whose wanted channel has a rank, and the ranks so far are right.
spec fn is_sound(
  waits: Set<Wait>,
  unexplored: Map<Channel, List<Channel>>,
  ranks: Map<Channel, Size>,
) -> Bool {
  has_only(unexplored, waits)
    and (every _, rank in ranks { rank < ranks.size })
    and (every wait in waits { is_listed(wait, unexplored) or ranks.has(wait.wanted) })
    and every wait in waits {
      if ranks.has(wait.held) { is_ranked(wait, ranks) }
    }
}

// Each visit but the first is to a channel that an earlier one waits on.
spec fn is_tree(visits: [Visit], waits: Set<Wait>) -> Bool {
  visits.size > 0 and every i in 1..visits.size {
    visits[i].parent < i
      and waits.has(Wait { held: visits[visits[i].parent].channel, wanted: visits[i].channel })
  }
}

// Each channel waits on the next.
spec fn is_chain(channels: [Channel], waits: Set<Wait>) -> Bool {
  every i in 1..channels.size {
    waits.has(Wait { held: channels[i - 1], wanted: channels[i] })
  }
}

spec fn is_cycle(channels: [Channel], waits: Set<Wait>) -> Bool {
  channels.size > 0
    and is_chain(channels, waits)
    and waits.has(Wait { held: channels[channels.size - 1], wanted: channels[0] })
}
