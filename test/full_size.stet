// Runs and times each job on the million routes of two networks of 1,024 nodes, and rebuilds the
// tables of two more.

import gridlock {
  Channel, Entry, LaneCount, Network, NoLaneForEntry, NoLaneForRoute, Route, UpDown, two_way,
}
import random

fn torus(side: Size) -> Network {
  var pairs = List<(Size, Size)>()
  for node in 0..side * side {
    (x, y) = (node % side, node / side)
    pairs.push((node, y * side + (x + 1) % side))
    pairs.push((node, (y + 1) % side * side + x))
  }

  Network(side * side, two_way(pairs))
}

// A ring, with a chord from each node to a random one.
fn irregular(node_count: Size) -> Network {
  var rng = random.new(1), pairs = List<(Size, Size)>()
  for node in 0..node_count {
    pairs.push((node, (node + 1) % node_count))
    pairs.push((node, rng.below(node_count)))
  }

  Network(node_count, two_way(pairs))
}

// Sends each packet to a neighbor that's nearer its destination, with no thought for gridlock.
fn shortest_table(network: Network) -> Map<Entry, Channel> {
  var incoming = List.filled(network.node_count, List<Size>())
  for number, link in network.links { incoming[link.to].push(number) }

  var table = Map<Entry, Channel>()
  for destination in 0..network.node_count {
    var queue = Deque<Size>()
    queue.push_back(destination)
    while queue.pop_front() is some(next) {
      for link in incoming[next] {
        entry = Entry { node: network.links[link].from, destination }
        if entry.node == destination or table.has(entry) { continue }
        table[entry] = Channel { link }
        queue.push_back(entry.node)
      }
    }
  }

  table
}

fn lap(edit start: MonotonicTime, what: Str) {
  now = Clock.monotonic()
  Console.print("{(now - start).ms()} ms: {what}")
  start = now
}

data Wrong { job: Text }

// The routes need just this many lanes when each hop has its own, and run out with one fewer.
fn run_hop_lanes(
  network: Network,
  table: Map<Entry, Channel>,
  routes: [Route],
  lane_count: LaneCount,
) {
  var start = Clock.monotonic()
  placed = network.assign_hop_lanes(routes, :all(1 << 40))
  lap(edit start, "gave each hop a lane")

  needed = network.lanes_needed(placed)
  lap(
    edit start,
    "counted {needed.max() else 0} lanes at most, and {needed.sum()} in all on {needed.size} links",
  )
  if needed.max() != lane_count or network.check(placed) is not :safe {
    fail Wrong { job: "assign_hop_lanes" }
  }

  lap(edit start, "checked the hops' lanes")

  moved = network.assign_table_lanes(table, :per_link(needed))
  lap(edit start, "gave each entry a lane")
  if network.follow(moved) != placed { fail Wrong { job: "assign_table_lanes" } }
  lap(edit start, "compared the table with the routes")

  _ = network.assign_hop_lanes(routes, :all(lane_count - 1)) catch NoLaneForRoute(stuck) {
    lap(edit start, "ran out of {lane_count - 1} lanes at route {stuck.route}")
    _ = network.assign_table_lanes(table, :all(lane_count - 1)) catch NoLaneForEntry(problem) {
      lap(edit start, "ran out for the table too")
      if problem == NoLaneForEntry { entry: table.key_at(stuck.route), link: stuck.link } { return }
    }
  }

  fail Wrong { job: "running out" }
}

fn run(name: Str, network: Network, lane_count: Size, hop_lane_count: LaneCount) {
  pair_count = network.node_count * (network.node_count - 1)
  table = shortest_table(network)
  Console.print(name)
  var start = Clock.monotonic()

  routes = network.follow(table)
  lap(edit start, "followed the table")
  if routes.size != pair_count { fail Wrong { job: "follow" } }

  :circle(circle) = network.check(routes) else fail Wrong { job: "check" }
  lap(edit start, "found a circle of {circle.steps.size} channels")

  in_lanes = network.assign_lanes(routes, lane_count)
  lap(edit start, "moved the routes into {lane_count} lanes")
  if in_lanes.size != pair_count or network.check(in_lanes) is not :safe {
    fail Wrong { job: "assign_lanes" }
  }

  lap(edit start, "checked the lanes")

  rebuilt = UpDown(network, 0).routes()
  lap(edit start, "rebuilt the routes")
  if rebuilt.size != pair_count or network.check(rebuilt) is not :safe {
    fail Wrong { job: "rebuild" }
  }

  lap(edit start, "checked the rebuilt routes")

  safe_table = UpDown(network, 0).forwarding_table()
  lap(edit start, "rebuilt the table")
  if safe_table.size != pair_count or network.check(network.follow(safe_table)) is not :safe {
    fail Wrong { job: "forwarding_table" }
  }

  run_hop_lanes(network, table, routes, hop_lane_count)
}

// Joins each of 992 leaves to each of 32 spines, which have to share the leaves' journeys evenly.
fn run_spines() {
  (spines, leaves) = (32, 992)
  pairs = List<(Size, Size)>.filled_by(spines * leaves, i => (spines + i / spines, i % spines))
  network = Network(spines + leaves, two_way(pairs))
  Console.print("leaves and spines")
  var start = Clock.monotonic()

  table = UpDown(network, root: spines).forwarding_table()
  lap(edit start, "rebuilt the table")

  var loads = List.filled(spines, 0)
  for entry, channel in table {
    if entry.node >= spines and entry.destination >= spines {
      loads[network.links[channel.link].to] += 1
    }
  }

  if loads != List.filled(spines, leaves * (leaves - 1) / spines)
      or network.check(network.follow(table)) is not :safe {
    fail Wrong { job: "sharing" }
  }
}

// A node of the ring that can get there by only descending goes round, and not through the hub.
fn run_wheel() {
  spokes = List<(Size, Size)>.filled_by(1023, i => (0, i + 1))
  rim = List<(Size, Size)>.filled_by(1023, i => (i + 1, (i + 1) % 1023 + 1))
  up_down = UpDown(Network(1024, two_way(spokes + rim)), root: 0)
  Console.print("a hub and a ring")
  var start = Clock.monotonic(), longest = 0, total = 0

  table = up_down.forwarding_table()
  for _, entries in table.keys().group_by(entry => entry.destination) {
    for journey in up_down.network.follow(Map.of(entries, entry => (entry, table[entry]))) {
      longest = max(longest, journey.channels.size)
      total += journey.channels.size
    }
  }

  lap(edit start, "measured the table's journeys")
  if longest != 1021
      or (total + table.size / 2) / table.size != 171
      or up_down.routes().any(route => route.channels.size > 2) {
    fail Wrong { job: "long journeys" }
  }
}

fn main() {
  run("torus", torus(32), 3, 3)
  run("irregular", irregular(1024), 19, 5)
  run_spines()
  run_wheel()
}
