import gridlock { BadRoute, Channel, Link, Network, NoLink, Route, UnknownNode, two_way }

// Links 0 and 1 join nodes 0 and 1, links 2 and 3 join nodes 1 and 2, and link 4 doubles link 0.
fn line() -> Network {
  Network(3, two_way([(0, 1), (1, 2)]) + [Link { from: 0, to: 1 }])
}

fn along(from: Size, to: Size, links: [Size]) -> Route {
  Route { from, to, channels: links.map(link => Channel { link }) }
}

test "a link has to join nodes of the network" {
  expect Network(2, [Link { from: 0, to: 2 }]) fails UnknownNode { node: 2 }
  expect Network(2, [Link { from: 7, to: 1 }]) fails UnknownNode { node: 7 }
  expect Network(0, []).links.is_empty()
}

test "a route through nodes takes the first link between each two" {
  expect line().route([0, 1, 2]) == along(0, 2, [0, 2])
  expect line().route([1]) == along(1, 1, [])
  expect line().route([2, 1], lane: 3).channels == [Channel { link: 3, lane: 3 }]
}

test "a route through nodes needs the nodes and the links" {
  expect line().route([0, 2]) fails NoLink { from: 0, to: 2 }
  expect line().route([3]) fails UnknownNode { node: 3 }
}

test "routes that follow the links are valid" {
  expect line().validate([along(0, 2, [4, 2]), along(1, 1, []), along(0, 0, [0, 1])]) succeeds
}

test "a broken route is named, with what's wrong with it" {
  cases: List<(Route, Text)> = [
    (along(3, 3, []), "route 1 starts at node 3, which doesn't exist"),
    (along(0, 2, [0, 5]), "route 1 uses link 5, which doesn't exist"),
    (along(0, 2, [2]), "hop 0 of route 1 doesn't start where the packet is"),
    (along(0, 1, [0, 3]), "hop 1 of route 1 doesn't start where the packet is"),
    (along(0, 2, [0]), "route 1 ends at node 1, which isn't its destination"),
    (along(0, 2, []), "route 1 ends at node 0, which isn't its destination"),
  ]

  (broken, message) = each(cases)
  expect line().validate([along(0, 1, [0]), broken]) fails problem and "{problem}" == message
}

test "a missing node or link is named" {
  expect line().route([0, 3]) fails problem and "{problem}" == "the network has no node 3"
  expect line().route([1, 2, 0]) fails problem
    and "{problem}" == "no link leads from node 2 to node 0"
}
