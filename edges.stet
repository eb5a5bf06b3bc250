// The edges of a directed graph, and what it means for them to have a cycle.

pub data Edge { from: Size, to: Size }

// The edges from each node of a path to the next.
pub spec fn edges_of(path: [Size]) -> [Edge] {
  claim result.size == max(path.size - 1, 0)
  claim every i in 1..path.size { result.has(Edge { from: path[i - 1], to: path[i] }) }
  claim every edge in result {
    any i in 1..path.size { edge.from == path[i - 1] and edge.to == path[i] }
  }

  if path.size < 2 { return [] }
  edges_of(path[..path.size - 1]) + [Edge { from: path[path.size - 2], to: path[path.size - 1] }]
}

// An edge leads from each of some nodes to the next, and from the last to the first.
pub spec fn has_cycle(edges: [Edge]) -> Bool {
  any nodes: List<Size> { is_cycle_of(nodes, edges) }
}

pub spec fn is_cycle_of(nodes: [Size], edges: [Edge]) -> Bool {
  nodes.size > 0
    and (every i in 1..nodes.size { edges.has(Edge { from: nodes[i - 1], to: nodes[i] }) })
    and edges.has(Edge { from: nodes[nodes.size - 1], to: nodes[0] })
}

// A cycle is still one after its nodes are renamed, and among more edges.
pub proof fn cycle_carries_over(edges: [Edge], others: [Edge], rename: fn(Size) -> Size) {
  require every edge in edges {
    others.has(Edge { from: rename(edge.from), to: rename(edge.to) })
  }

  claim if has_cycle(edges) { has_cycle(others) }

  prove every nodes: List<Size> {
    if is_cycle_of(nodes, edges) { has_cycle(others) }
  } by {
    prove is_cycle_of(nodes.map(node => rename(node)), others)
  }
}

pub proof fn simple_path_has_no_cycle(path: [Size]) {
  require path.all_distinct(node => node)
  claim not has_cycle(edges_of(path))

  ranks_rule_out_cycle(edges_of(path), node => path.find_where(other => other == node) else 0)
}

// Ranks can't rise all the way round a cycle.
pub proof fn ranks_rule_out_cycle(edges: [Edge], rank: fn(Size) -> Int) {
  require every edge in edges { rank(edge.from) < rank(edge.to) }
  claim not has_cycle(edges)

  prove every nodes: List<Size> { not is_cycle_of(nodes, edges) } by {
    if is_cycle_of(nodes, edges) {
      prove every i in 0..nodes.size { rank(nodes[0]) <= rank(nodes[i]) }
    }
  }
}

// Unlike a list in code, this can always be made longer.
spec data Walk { nodes: List<Size> }

spec fn is_walk(nodes: [Size], edges: [Edge], start: Size, end: Size) -> Bool {
  nodes.size > 0
    and nodes[0] == start
    and nodes[nodes.size - 1] == end
    and every i in 1..nodes.size { edges.has(Edge { from: nodes[i - 1], to: nodes[i] }) }
}

// Some edges, or none, lead from one node to the other.
pub spec fn reaches(edges: [Edge], start: Size, end: Size) -> Bool {
  opaque
  any walk: Walk { is_walk(walk.nodes, edges, start, end) }
}

proof fn walk_reaches(walk: Walk, edges: [Edge], start: Size, end: Size) {
  require is_walk(walk.nodes, edges, start, end)
  claim reaches(edges, start, end)
}

pub proof fn reaches_itself(edges: [Edge], node: Size) {
  claim reaches(edges, node, node)

  walk_reaches(Walk { nodes: [node] }, edges, node, node)
}

pub proof fn reaches_by_edge(edges: [Edge], edge: Edge) {
  require edges.has(edge)
  claim reaches(edges, edge.from, edge.to)

  walk_reaches(Walk { nodes: [edge.from, edge.to] }, edges, edge.from, edge.to)
}

pub proof fn reaches_through(edges: [Edge], start: Size, middle: Size, end: Size) {
  require reaches(edges, start, middle), reaches(edges, middle, end)
  claim reaches(edges, start, end)

  prove every first: Walk {
    every second: Walk {
      if is_walk(first.nodes, edges, start, middle) and is_walk(second.nodes, edges, middle, end) {
        reaches(edges, start, end)
      }
    }
  } by {
    walk_reaches(Walk { nodes: first.nodes + second.nodes[1..] }, edges, start, end)
  }
}

pub proof fn reaches_along(edges: [Edge], path: [Size], first: Int, last: Int) {
  require every edge in edges_of(path) { edges.has(edge) }
  require 0 <= first <= last < path.size
  claim reaches(edges, path[first], path[last])

  walk_reaches(Walk { nodes: path[first..last + 1] }, edges, path[first], path[last])
}

// A walk is still one after its nodes are renamed, and among more edges.
pub proof fn reach_carries_over(
  edges: [Edge],
  others: [Edge],
  rename: fn(Size) -> Size,
  start: Size,
  end: Size,
) {
  require every edge in edges {
    others.has(Edge { from: rename(edge.from), to: rename(edge.to) })
  }

  claim if reaches(edges, start, end) { reaches(others, rename(start), rename(end)) }

  prove every walk: Walk {
    if is_walk(walk.nodes, edges, start, end) { reaches(others, rename(start), rename(end)) }
  } by {
    renamed = Walk { nodes: walk.nodes.map(node => rename(node)) }
    walk_reaches(renamed, others, rename(start), rename(end))
  }
}

// There are no more such numbers than a list can hold, so any cycle without repeats fits in one.
pub spec fn are_small(edges: [Edge]) -> Bool {
  every edge in edges { edge.from < 1 << 48 and edge.to < 1 << 48 }
}

pub proof fn way_back_closes_cycle(edges: [Edge], edge: Edge) {
  require are_small(edges), edges.has(edge), reaches(edges, edge.to, edge.from)
  claim has_cycle(edges)

  prove every walk: Walk {
    if is_walk(walk.nodes, edges, edge.to, edge.from) { has_cycle(edges) }
  } by {
    long_cycle_has_short_one(walk.nodes, edges)
  }
}

// If a cycle has a node twice, the part between the two is a cycle too.
proof fn long_cycle_has_short_one(nodes: [Size], edges: [Edge]) {
  require are_small(edges), is_cycle_of(nodes, edges)
  claim has_cycle(edges)
  decreases nodes.size

  prove every j in 0..nodes.size {
    every i in 0..j {
      if nodes[i] == nodes[j] { has_cycle(edges) }
    }
  } by {
    long_cycle_has_short_one(nodes[i..j], edges)
  }

  if nodes.all_distinct(node => node) { pigeonhole_in_range(nodes, node => node, 0, 1 << 48) }
}
