// Relates an OrderedGraph's lists of neighbors to its edges, and its two searches to a cycle.

part of ordered

spec fn successors_of(node: Int, edges: [Edge]) -> [Size] {
  claim every next in result {
    any edge in edges { edge.from == node and edge.to == next }
  }

  claim every edge in edges {
    if edge.from == node { result.has(edge.to) }
  }

  last = edges.last() else return []
  earlier = successors_of(node, edges[..edges.size - 1])
  if last.from == node { earlier + [last.to] } else { earlier }
}

spec fn predecessors_of(node: Int, edges: [Edge]) -> [Size] {
  claim every next in result {
    any edge in edges { edge.to == node and edge.from == next }
  }

  claim every edge in edges {
    if edge.to == node { result.has(edge.from) }
  }

  last = edges.last() else return []
  earlier = predecessors_of(node, edges[..edges.size - 1])
  if last.to == node { earlier + [last.from] } else { earlier }
}

// The end of the edge that a search in this direction comes from.
pub spec fn Direction.near_end(self, edge: Edge) -> Size {
  if self is :forward { edge.from } else { edge.to }
}

pub spec fn Direction.far_end(self, edge: Edge) -> Size {
  if self is :forward { edge.to } else { edge.from }
}

pub spec fn Direction.edge(self, near: Size, far: Size) -> Edge {
  if self is :forward { Edge { from: near, to: far } } else { Edge { from: far, to: near } }
}

// A search in this direction could get from `start` to the node.
pub spec fn Direction.leads(self, edges: [Edge], start: Size, node: Size) -> Bool {
  if self is :forward { reaches(edges, start, node) } else { reaches(edges, node, start) }
}

// The lists have all of the edges and no others, each seen from the end that a search comes from.
pub spec fn has_edges(neighbors: [List<Size>], edges: [Edge], direction: Direction) -> Bool {
  (every node, list in neighbors {
    every next in list {
      next < neighbors.size and edges.has(direction.edge(node, next))
    }
  })
    and every edge in edges {
      direction.near_end(edge) < neighbors.size
        and neighbors[direction.near_end(edge)].has(direction.far_end(edge))
    }
}

pub proof fn leads_on(direction: Direction, edges: [Edge], start: Size, node: Size, next: Size) {
  require direction.leads(edges, start, node), edges.has(direction.edge(node, next))
  claim direction.leads(edges, start, next)

  reaches_by_edge(edges, direction.edge(node, next))

  // The edge goes on the end of a forward walk, and on the start of a backward one.
  if direction is :forward {
    reaches_through(edges, start, node, next)
  } else {
    reaches_through(edges, next, node, start)
  }
}

proof fn meeting_closes_cycle(edge: Edge, node: Size, edges: [Edge]) {
  require are_small(edges + [edge]), reaches(edges, edge.to, node), reaches(edges, node, edge.from)
  claim has_cycle(edges + [edge])

  reaches_through(edges, edge.to, node, edge.from)

  // The way back is still there once the edge has been added.
  reach_carries_over(edges, edges + [edge], each => each, edge.to, edge.from)
  way_back_closes_cycle(edges + [edge], edge)
}

// Each search has set out from its own end of the edge, and they haven't met.
spec fn are_under_way(
  ahead: Search,
  behind: Search,
  edge: Edge,
  orders: [Order],
  edges: [Edge],
) -> Bool {
  ahead.direction is :forward
    and behind.direction is :backward
    and ahead.is_under_way(edge.to, orders, edges)
    and behind.is_under_way(edge.from, orders, edges)
    and are_apart(ahead.is_found, behind.is_found)
}

spec fn have_room(ahead: Search, behind: Search) -> Bool {
  ahead.frontier() + behind.frontier() >= ahead.visited.size + behind.visited.size + 2
}
