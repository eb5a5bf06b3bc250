// Why an OrderedGraph's reordering keeps every edge leading forward.

part of ordered

spec fn successors_of(node: Int, edges: [Edge]) -> [Size] {
  claim every next in result {
    any edge in edges { edge.from == node and edge.to == next }
  }

  claim every edge in edges {
    if edge.from == node { result.has(edge.to) }
  }

  last = edges.last() else return []
  earlier = successors_of(node, edges[..edges.size - 1])
  if last.from == node { earlier + [last.to] } else { earlier }
}

spec fn predecessors_of(node: Int, edges: [Edge]) -> [Size] {
  claim every next in result {
    any edge in edges { edge.to == node and edge.from == next }
  }

  claim every edge in edges {
    if edge.to == node { result.has(edge.from) }
  }

  last = edges.last() else return []
  earlier = predecessors_of(node, edges[..edges.size - 1])
  if last.to == node { earlier + [last.from] } else { earlier }
}
