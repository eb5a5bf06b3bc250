// However a network is shaped, its ties are broken or its routes are ordered, each way of assigning
// lanes has to keep to 20 seconds for a million hops on a grid, or a million pairs of switches.
//
// The argument, if there is one, is how many hops or pairs each drawn input should have.

import gridlock { Channel, Entry, Network, Route, two_way }
import random
import tasks
import ./workloads { grid, shortest_table, steered_routes, switch_square }

type Shape = square | hypercube | chords
type Ties = first | by_destination | by_both | drawn
type Order = by_destination | by_node | shuffled

data Unsafe { job: Text }

fn timed<R: Copy + Owned, E: Copy>(job: Str, size: Size, work: concurrent fn() -> R fails E) -> R {
  start = Clock.monotonic()
  answer = tasks.isolated(limits: tasks.Limits { cpu: :total(20us * size) }, work)
  Console.print("  {(Clock.monotonic() - start).ms()} ms: {job}")
  answer
}

fn assign(network: Network, routes: [Route], table: Map<Entry, Channel>, size: Size) {
  by_hop = timed("by hop", size, () => network.assign_hop_lanes(routes, :all(100_000)))
  if network.check(by_hop) is not :safe { fail Unsafe { job: "by hop" } }

  by_route = timed("by route", size, () => network.assign_lanes(routes, 100_000))
  if network.check(by_route) is not :safe { fail Unsafe { job: "by route" } }

  // A table that's given back is only kept if it's safe.
  moved = timed("as a table", size, () => network.assign_table_lanes(table, :all(100_000)))
  if network.assign_table_lanes(moved, :all(100_000)) != moved { fail Unsafe { job: "a table" } }
}

fn draw_table(network: Network, size: Size, edit rng: random.Rng) -> Map<Entry, Channel> {
  (ties, order) = (Ties.all[rng.below(Ties.all.size)], Order.all[rng.below(Order.all.size)])
  Console.print("  ties: {ties}, order: {order}")
  var destinations = List<Size>.filled_by(network.node_count, node => node)
  rng.shuffle(edit destinations)
  destinations.truncate(size / network.node_count)
  destinations.sort()
  table = shortest_table(network, destinations, (entry, k) => match ties {
    :first => 0
    :by_destination => entry.destination % k
    :by_both => (entry.node + entry.destination) % k
    :drawn => rng.below(k)
  })

  var entries = table.keys()
  match order {
    :by_destination => {}
    :by_node => entries.sort_by_int(entry => entry.node)
    :shuffled => rng.shuffle(edit entries)
  }

  Map.of(entries, entry => (entry, table[entry]))
}

fn run_grid(size: Size, edit rng: random.Rng) {
  (side, is_shuffled) = (50 + rng.below(250), rng.below(2) == 0)
  Console.print("a grid of side {side}, steps shuffled: {is_shuffled}")

  // A route has two thirds of `side` hops on average.
  routes = steered_routes(side, 3 * size / (2 * side), (x, y) => {
    if is_shuffled { rng.below(x + y) < x } else { x >= y }
  })

  assign(grid(side), routes, draw_table(grid(side), size, edit rng), size)
}

fn hypercube(node_count: Size) -> Network {
  var pairs = List<(Size, Size)>()
  for node in 0..node_count {
    var bit = 1
    while bit <= node {
      if (node & bit) != 0 { pairs.push((node - bit, node)) }
      bit *= 2
    }
  }

  Network(node_count, two_way(pairs))
}

// A ring, with chords from each node to random ones.
fn ring_with_chords(node_count: Size, edit rng: random.Rng) -> Network {
  chord_count = 4 + rng.below(28)
  var pairs = List<(Size, Size)>()
  for node in 0..node_count {
    pairs.push((node, (node + 1) % node_count))
    for _ in 0..chord_count { pairs.push((node, rng.below(node_count))) }
  }

  Network(node_count, two_way(pairs))
}

fn run_switches(shape: Shape, size: Size, edit rng: random.Rng) {
  network = match shape {
    :square => switch_square(size.isqrt().isqrt())
    :hypercube => hypercube(size.isqrt())
    :chords => ring_with_chords(size.isqrt(), edit rng)
  }

  Console.print("{shape}, with {network.node_count} nodes and {network.links.size} links")
  table = draw_table(network, size, edit rng)
  assign(network, network.follow(table), table, size)
}

fn main() {
  size = Size(Env.args().first()?.to_int() else (1 << 18))
  var rng = random.new(1)
  for _ in 0..2 {
    for shape in Shape.all {
      run_switches(shape, size, edit rng)
      run_grid(size, edit rng)
    }
  }
}
