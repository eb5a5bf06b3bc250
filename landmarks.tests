import ./edges { Edge }

// Chain i has the nodes 3i, 3i + 1 and 3i + 2, each of which is its own name.
fn chains(count: Size) -> (OrderedGraph, Map<Size, Size>) {
  var graph = OrderedGraph(), positions = Map<Size, Size>()
  for node in 0..3 * count {
    graph.add_node(:last)
    positions[node] = node
    if node % 3 > 0 { _ = graph.try_add([Edge { from: node - 1, to: node }]) }
  }

  (graph, positions)
}

test "a landmark shows a way back through itself, between any two nodes of a path" {
  (graph, positions) = chains(2)
  var landmarks = Landmarks()
  expect not landmarks.show_way_back([2, 0], positions, graph.edges)
  landmarks.learn_from(Meeting { node: 1, effort: 0 }, graph, size: 0)
  expect landmarks.show_way_back([2, 0], positions, graph.edges)
  expect landmarks.show_way_back([3, 1, 99, 4, 0], positions, graph.edges)
  expect not landmarks.show_way_back([0, 1, 2], positions, graph.edges)
  expect not landmarks.show_way_back([5, 3], positions, graph.edges)
}

test "the 65th landmark replaces the first, and isn't mistaken for it" {
  (graph, positions) = chains(65)
  var landmarks = Landmarks()
  for i in 0..65 {
    landmarks.learn_from(Meeting { node: 3 * i + 1, effort: 0 }, graph, size: 0)
  }

  for i in 0..65 {
    for j in 0..65 {
      expect landmarks.show_way_back([3 * i + 2, 3 * j], positions, graph.edges)
        == (0 < i and i == j)
    }
  }
}

test "a landmark is only added once searches have paid for the last" {
  (graph, positions) = chains(2)
  var landmarks = Landmarks()
  landmarks.learn_from(Meeting { node: 1, effort: 0 }, graph, size: 10)
  landmarks.learn_from(Meeting { node: 4, effort: 9 }, graph, size: 10)
  expect not landmarks.show_way_back([5, 3], positions, graph.edges)
  landmarks.learn_from(Meeting { node: 4, effort: 1 }, graph, size: 10)
  expect landmarks.show_way_back([5, 3], positions, graph.edges)
}
