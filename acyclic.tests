import graph
import random

test "a path that would close a cycle leaves no edges behind" {
  var dag = AcyclicGraph()
  expect dag.try_add_path([3, 1])
  expect not dag.try_add_path([1, 2, 3])

  // Either half of the refused path is still welcome, but not both.
  halves: List<List<Size>> = [[1, 2], [2, 3]]
  first = each(0, 1)
  expect dag.try_add_path(halves[first]) and not dag.try_add_path(halves[1 - first])
}

test "a path that comes back to itself is refused" {
  var dag = AcyclicGraph()
  expect not dag.try_add_path([1, 1]) and not dag.try_add_path([1, 2, 1, 2])
  expect dag.try_add_path([]) and dag.try_add_path([1]) and dag.try_add_path([2, 1])
}

fn AcyclicGraph.order_of(self, name: Size) -> Int { @graph.orders[@positions[name]] }

test "it agrees with sorting the whole graph again for each path" (seed: u64) {
  var rng = random.new(seed), dag = AcyclicGraph(), accepted = List<(Int, Int)>()
  size = 2 + rng.below(20)
  for _ in 0..60 {
    path = List<Size>.filled_by(2 + rng.below(3), _ => rng.below(size))
    edges = accepted + List<(Int, Int)>.filled_by(path.size - 1, i => (path[i], path[i + 1]))
    is_acyclic = graph.dependency_order(List<Int>.filled_by(size, i => i), edges) is :sorted(_)
    expect dag.try_add_path(path) == is_acyclic
    if is_acyclic { accepted = edges }
    expect accepted.all(((from, to)) => dag.order_of(from) < dag.order_of(to))
  }
}

// Each new node goes between the last one and node 1, which halves the gap that's left.
test "any number of nodes can be squeezed in between two others" {
  var dag = AcyclicGraph()
  is_mirrored = each(false, true)
  expect dag.try_add_path(if is_mirrored { [1, 2] } else { [2, 1] })
  for node in 2..300 {
    path: List<Size> = [node, node + 1, 1]
    expect dag.try_add_path(if is_mirrored { path.reversed() } else { path })
  }

  for node in 2..300 {
    expect (dag.order_of(node) < dag.order_of(node + 1)) != is_mirrored
  }

  expect not dag.try_add_path(if is_mirrored { [2, 300] } else { [300, 2] })
}
