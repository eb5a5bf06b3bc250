// The edges of a directed graph, and what it means for them to have a cycle.

pub data Edge { from: Size, to: Size }

// The edges from each node of a path to the next.
pub spec fn edges_of(path: [Size]) -> [Edge] {
  claim every i in 1..path.size { result.has(Edge { from: path[i - 1], to: path[i] }) }
  claim every edge in result {
    any i in 1..path.size { edge.from == path[i - 1] and edge.to == path[i] }
  }

  if path.size < 2 { return [] }
  edges_of(path[..path.size - 1]) + [Edge { from: path[path.size - 2], to: path[path.size - 1] }]
}

// An edge leads from each of some nodes to the next, and from the last to the first.
pub spec fn has_cycle(edges: [Edge]) -> Bool {
  any nodes: List<Size> { is_cycle_of(nodes, edges) }
}

pub spec fn is_cycle_of(nodes: [Size], edges: [Edge]) -> Bool {
  nodes.size > 0
    and (every i in 1..nodes.size { edges.has(Edge { from: nodes[i - 1], to: nodes[i] }) })
    and edges.has(Edge { from: nodes[nodes.size - 1], to: nodes[0] })
}

// A cycle is still one after its nodes are renamed, and among more edges.
pub proof fn cycle_carries_over(edges: [Edge], others: [Edge], rename: fn(Size) -> Size) {
  require every edge in edges {
    others.has(Edge { from: rename(edge.from), to: rename(edge.to) })
  }

  claim if has_cycle(edges) { has_cycle(others) }

  prove every nodes: List<Size> {
    if is_cycle_of(nodes, edges) { has_cycle(others) }
  } by {
    prove is_cycle_of(nodes.map(node => rename(node)), others)
  }
}

pub proof fn simple_path_has_no_cycle(path: [Size]) {
  require path.all_distinct(node => node)
  claim not has_cycle(edges_of(path))

  ranks_rule_out_cycle(edges_of(path), node => path.find_where(other => other == node) else 0)
}

// Ranks can't rise all the way round a cycle.
pub proof fn ranks_rule_out_cycle(edges: [Edge], rank: fn(Size) -> Int) {
  require every edge in edges { rank(edge.from) < rank(edge.to) }
  claim not has_cycle(edges)

  prove every nodes: List<Size> { not is_cycle_of(nodes, edges) } by {
    if is_cycle_of(nodes, edges) {
      prove every i in 0..nodes.size { rank(nodes[0]) <= rank(nodes[i]) }
    }
  }
}
