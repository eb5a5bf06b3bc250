import gridlock { BadEntry, Channel, Entry }
import ./helpers { Node, complete, one_way_ring }

// Each node of a one-way ring sends everything on its only link.
fn ring_table(size: Size) -> Map<Entry, Channel> {
  var table = Map<Entry, Channel>()
  for node in 0..size {
    for destination in 0..size {
      if node != destination { table[Entry { node, destination }] = Channel { link: node } }
    }
  }

  table
}

test "a table gives a route for each entry" {
  network = one_way_ring(3)
  paths: List<List<Size>> = [[0, 1], [0, 1, 2], [1, 2, 0], [1, 2], [2, 0], [2, 0, 1]]
  expect network.follow(ring_table(3)) == paths.map(path => network.route(path))
}

test "a ring's table can gridlock, unless it changes lanes at a dateline" {
  network = one_way_ring(5)
  var table = ring_table(5)
  expect network.check(network.follow(table)) is :circle(_)

  for entry in table.keys() {
    if entry.destination < entry.node { table[entry].lane = 1 }
  }

  expect network.check(network.follow(table)) is :safe
}

test "a node's entry for itself isn't followed" {
  table = Map.of_pairs([(Entry { node: 1, destination: 1 }, Channel { link: 99 })])
  expect complete().follow(table) == [complete().route([1])]
}

test "a packet that never arrives is reported, with the reason" {
  // Link 1 leads from node 0 to node 1, and link 4 leads back.
  cases: List<(List<(Size, Size)>, Text)> = [
    ([(4, 0)], "node 4 doesn't exist"),
    ([(0, 1)], "node 1 has no entry for it"),
    ([(0, 1), (1, 1)], "node 1 sends it on a link that doesn't start there"),
    ([(0, 16)], "node 0 sends it on a link that doesn't start there"),
    ([(0, 1), (1, 4)], "it goes round in a loop"),
  ]

  (links, reason) = each(cases)
  table = Map.of(links, ((node, link)) => (Entry { node, destination: 3 }, Channel { link }))
  expect complete().follow(table) fails problem
    and "{problem}" == "a packet from node {links[0].0} never reaches node 3: {reason}"
}

test "a table is refused only if a packet goes round in a loop" {
  next = [each(0..4), each(0..4), each(0..4), 3]
  table = Map.of(
    [0, 1, 2],
    node => (Entry { node, destination: 3 }, Channel { link: node * 4 + next[node] }),
  )
  if [0, 1, 2].all(node => next[next[next[node]]] == 3) {
    expect complete().follow(table).size == 3
  } else {
    expect complete().follow(table) fails BadEntry { fault: :endless, .. }
  }
}
