import gridlock { Link, Network, NotConnected, UnknownNode, UpDown, two_way }
import ./helpers { one_way_ring, ring }

// Returns each banned turn as the three nodes that it visits, apart from U-turns.
fn banned_turns(up_down: UpDown) -> List<(Size, Size, Size)> {
  var turns = List<(Size, Size, Size)>()
  for i, first in up_down.network.links {
    for j, second in up_down.network.links {
      is_turn = first.to == second.from and first.from != second.to
      if is_turn and up_down.bans(i, j) { turns.push((first.from, first.to, second.to)) }
    }
  }

  turns
}

test "in a ring, only the turns through the node opposite the root are banned" {
  expect banned_turns(UpDown(ring(6), 0)) == [(2, 3, 4), (4, 3, 2)]
  expect banned_turns(UpDown(ring(6), 5)) == [(1, 2, 3), (3, 2, 1)]
}

test "a link between two nodes of the same depth climbs in just one direction" {
  up_down = UpDown(ring(3), 0)
  expect up_down.descends(2) and not up_down.climbs(2)
  expect up_down.climbs(3) and not up_down.descends(3)
}

test "a link from a node to itself can't be taken twice" {
  up_down = UpDown(Network(1, [Link { from: 0, to: 0 }]), 0)
  expect not up_down.climbs(0) and not up_down.descends(0) and up_down.bans(0, 0)
}

test "the root has to exist" {
  expect UpDown(ring(3), 3) fails UnknownNode { node: 3 }
  expect UpDown(Network(0, []), 0) fails UnknownNode { node: 0 }
}

test "two-way links have to reach every node" {
  expect UpDown(Network(4, two_way([(0, 1), (2, 3)])), 0) fails NotConnected { node: 2 }
  expect UpDown(one_way_ring(3), 1) fails NotConnected { node: 0 }
}

test "a node that's cut off is named" {
  expect UpDown(Network(3, two_way([(0, 1)])), 0) fails problem
    and "{problem}" == "no path of two-way links joins node 2 to the root"
}

test "a huge network with few links isn't connected" {
  expect UpDown(Network(1 << 40, two_way([(0, 1)])), 0) fails NotConnected { node: 2 }
}
