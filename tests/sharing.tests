// Which of its equally good links a node takes in the rebuilt table.

import gridlock { Link, Network, NotConnected, UpDown, two_way }
import random

// A slow model of the journeys to one destination.
type Journeys { hops: Map<Size, Int>, can_descend: Set<Size> }

// A node that can get there by only descending takes the fewest hops that do so. Any other climbs
// to whichever neighbor has the shortest journey.
fn journeys_to(destination: Size, up_down: UpDown) -> Journeys {
  var hops = Map.of_pairs([(destination, 0)])
  work_back(edit hops, up_down.network, link => up_down.descends(link))
  can_descend = Set.of(hops.keys())
  work_back(edit hops, up_down.network, link => up_down.climbs(link))
  Journeys { hops, can_descend }
}

// Gives a journey to each node that has none yet, if these links lead it to one that has.
fn work_back(edit hops: Map<Size, Int>, network: Network, may_take: fn(Size) -> Bool) {
  for count in 0..network.node_count {
    for number, link in network.links {
      if may_take(number) and hops.get(link.to) == count {
        _ = hops.get_or_insert(link.from, count + 1)
      }
    }
  }
}

fn choices_of(node: Size, journeys: Journeys, up_down: UpDown) -> List<Size> {
  var choices = List<Size>()
  for number, link in up_down.network.links {
    if link.from != node or journeys.hops[link.to] != journeys.hops[node] - 1 { continue }
    if not (journeys.can_descend.has(node) and up_down.climbs(number)) { choices.push(number) }
  }

  choices
}

fn expect_table_matches_model(up_down: UpDown) {
  models = List.filled_by(up_down.network.node_count, to => journeys_to(to, up_down))
  for route in up_down.network.follow(up_down.forwarding_table()) {
    journeys = models[route.to]
    expect route.channels.size == journeys.hops[route.from]
    expect route.channels.all(channel => up_down.descends(channel.link))
      == journeys.can_descend.has(route.from)
    expect choices_of(route.from, journeys, up_down).has(route.channels[0].link)
  }
}

test "the table of every connected network of five nodes matches a slow model" {
  var pairs = List<(Size, Size)>()
  for a in 0..5 {
    for b in 0..a {
      if each(false, true) { pairs.push((a, b)) }
    }
  }

  up_down = UpDown(Network(5, two_way(pairs)), 2) catch NotConnected(_) { return }
  expect_table_matches_model(up_down)
}

test "so does that of a deep network with shortcuts, one-way links, doubles and loops" (seed: u64) {
  var rng = random.new(seed)
  node_count = 1 + rng.below(32)
  var pairs = List<(Size, Size)>.filled_by(node_count - 1, i => (max(0, i - rng.below(4)), i + 1))
  for _ in 0..rng.below(2 * node_count) {
    pairs.push((rng.below(node_count), rng.below(node_count)))
  }

  var links = two_way(pairs)
  for _ in 0..rng.below(node_count) {
    links.push(Link { from: rng.below(node_count), to: rng.below(node_count) })
    links.push(links[rng.below(links.size)])
  }

  rng.shuffle(edit links)
  expect_table_matches_model(UpDown(Network(node_count, links), rng.below(node_count)))
}
