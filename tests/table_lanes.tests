import gridlock {
  BadEntry, BadLaneCounts, Channel, Entry, LaneCount, LaneCounts, Network, NoLaneForEntry,
  NoLaneForRoute,
}
import random
import ./helpers { can_jam, one_way_ring, random_network, random_table }

// Has all the pairs of a one-way ring of 4, and last a node's entry for itself.
fn ring_table() -> Map<Entry, Channel> {
  var table = Map<Entry, Channel>()
  for destination in 0..4 {
    for node in 0..4 {
      if node != destination { table[Entry { node, destination }] = Channel { link: node } }
    }
  }

  table[Entry { node: 2, destination: 2 }] = Channel { link: 9, lane: 7 }
  table
}

test "three entries of a ring's table move to the next lane" {
  network = one_way_ring(4)
  var expected = ring_table()
  for (node, destination) in [(0, 2), (3, 2), (0, 3)] {
    expected[Entry { node, destination }].lane = 1
  }

  table = network.assign_table_lanes(ring_table(), :all(each(2, 1 << 40)))
  expect table.entry_list() == expected.entry_list()
  expect network.check(network.follow(table)) is :safe
}

test "running out names the entry and the link" {
  expect one_way_ring(4).assign_table_lanes(ring_table(), :all(1)) fails NoLaneForEntry {
    entry,
    link,
  }
    and entry == Entry { node: 0, destination: 2 }
    and link == 0

  // The first entry's route ends on link 3.
  expect one_way_ring(4).assign_table_lanes(ring_table(), :per_link([2, 2, 2, 0])) fails problem
    and "{problem}" == "ran out of lanes: a packet from node 1 to node 0 found none on link 3"
}

test "wrong counts are reported first, and then a dead end" {
  network = one_way_ring(4)
  table = ring_table().filter((entry, _) => entry != Entry { node: 3, destination: 0 })
  expect network.assign_table_lanes(table, :per_link([])) fails BadLaneCounts {
    counts: 0,
    links: 4,
  }

  expect network.assign_table_lanes(table, :all(each(0, 2))) fails problem
    and "{problem}" == "a packet from node 1 never reaches node 0: node 3 has no entry for it"
}

test "a safe table is kept, whatever a node's entry for itself says" {
  var table = ring_table()
  for entry in table.keys() {
    if entry.destination < entry.node { table[entry].lane = 2 }
  }

  expect one_way_ring(4).assign_table_lanes(table, :all(3)).entry_list() == table.entry_list()
}

// The model writes out all of the table's routes, and assigns those.
fn expect_as_routes(network: Network, table: Map<Entry, Channel>, counts: LaneCounts) {
  routes = network.follow(table) catch problem {
    expect network.assign_table_lanes(table, counts) fails BadEntry { entry, fault }
      and BadEntry { entry, fault } == problem
    return
  }

  expected = network.assign_hop_lanes(routes, counts) catch NoLaneForRoute(problem) {
    expect network.assign_table_lanes(table, counts) fails NoLaneForEntry { entry, link }
      and entry == table.key_at(problem.route)
      and link == problem.link
    return
  }

  moved = network.assign_table_lanes(table, counts)
  expect network.follow(moved) == expected and not can_jam(expected)
  expect moved.map((entry, channel) => (entry, channel.link))
    == table.map((entry, channel) => (entry, channel.link))
  expect table.all((entry, channel) => entry.node != entry.destination or moved[entry] == channel)
  expect network.assign_table_lanes(moved, counts).entry_list() == moved.entry_list()
}

// Has its entries in any order and in any lanes, and a few of a node for itself.
fn untidy_table(network: Network, edit rng: random.Rng) -> Map<Entry, Channel> {
  lane_count = 1 + rng.below(3)
  var entries = random_table(network, edit rng).into_list()
  for edit entry in entries { entry.1.lane = rng.below(lane_count) }
  for _ in 0..rng.below(3) {
    node = rng.below(network.node_count)
    channel = Channel { link: rng.below(2 * network.links.size), lane: rng.below(9) }
    entries.push((Entry { node, destination: node }, channel))
  }

  rng.shuffle(edit entries)
  Map.of_pairs(entries)
}

test "a table gets the lanes that its routes would" (seed: u64) {
  var rng = random.new(seed)
  network = random_network(edit rng)
  table = untidy_table(network, edit rng)
  fewest = each(0, 1, 2)
  counts = List<LaneCount>.filled_by(network.links.size, _ => fewest + rng.below(4))
  expect_as_routes(network, table, :per_link(counts))
}

test "a damaged table is refused just as following it is" (seed: u64) {
  var rng = random.new(seed)
  network = random_network(edit rng)
  var table = untidy_table(network, edit rng)
  for _ in 0..1 + rng.below(3) {
    link = rng.below(network.links.size)
    (node, destination) = (network.links[link].from, rng.below(network.node_count))
    match rng.below(4) {
      0 => _ = table.swap_remove(Entry { node, destination })
      1 => table[Entry { node: rng.below(network.node_count + 1), destination }] = Channel { link }
      else => table[Entry { node, destination }] = Channel { link }
    }
  }

  expect_as_routes(network, table, :all(rng.below(4)))
}
