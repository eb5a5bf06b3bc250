// Why an OrderedGraph's searches are right, and why its reordering keeps every edge leading
// forward.

part of ordered

// The orders all differ, and lie between those that the next node could be given.
spec fn are_compact(orders: [Int]) -> Bool {
  (every order in orders { -orders.size <= order < orders.size })
    and orders.all_distinct(order => order)
}

spec fn successors_of(node: Int, edges: [Edge]) -> [Size] {
  claim every next in result {
    any edge in edges { edge.from == node and edge.to == next }
  }

  claim every edge in edges {
    if edge.from == node { result.has(edge.to) }
  }

  last = edges.last() else return []
  earlier = successors_of(node, edges[..edges.size - 1])
  if last.from == node { earlier + [last.to] } else { earlier }
}

spec fn predecessors_of(node: Int, edges: [Edge]) -> [Size] {
  claim every next in result {
    any edge in edges { edge.to == node and edge.from == next }
  }

  claim every edge in edges {
    if edge.to == node { result.has(edge.from) }
  }

  last = edges.last() else return []
  earlier = predecessors_of(node, edges[..edges.size - 1])
  if last.to == node { earlier + [last.from] } else { earlier }
}

spec fn are_neighbors(neighbors: [List<Size>], node_count: Int) -> Bool {
  neighbors.size == node_count and every list in neighbors {
    every next in list { next < node_count }
  }
}

// The lists have all of the edges and no others, each seen from the end that the search comes from.
spec fn has_edges(neighbors: [List<Size>], edges: [Edge], direction: Direction) -> Bool {
  (every node, list in neighbors {
    every next in list {
      edges.has(
        if direction is :forward {
          Edge { from: node, to: next }
        } else {
          Edge { from: next, to: node }
        }
      )
    }
  })
    and every edge in edges {
      if direction is :forward {
        is_step(neighbors, edge.from, edge.to)
      } else {
        is_step(neighbors, edge.to, edge.from)
      }
    }
}

// Unlike a list in code, this can always be made longer.
spec data Walk { nodes: List<Size> }

spec fn is_step(neighbors: [List<Size>], node: Size, next: Size) -> Bool {
  node < neighbors.size and neighbors[node].has(next)
}

spec fn is_walk(nodes: [Size], neighbors: [List<Size>], start: Size, end: Size) -> Bool {
  nodes.size > 0
    and nodes[0] == start
    and nodes[nodes.size - 1] == end
    and every i in 1..nodes.size { is_step(neighbors, nodes[i - 1], nodes[i]) }
}

spec fn reaches(neighbors: [List<Size>], start: Size, end: Size) -> Bool {
  opaque
  any walk: Walk { is_walk(walk.nodes, neighbors, start, end) }
}

proof fn walk_reaches(walk: Walk, neighbors: [List<Size>], start: Size, end: Size) {
  require is_walk(walk.nodes, neighbors, start, end)
  claim reaches(neighbors, start, end)
}

proof fn reaches_itself(neighbors: [List<Size>], node: Size) {
  claim reaches(neighbors, node, node)

  walk_reaches(Walk { nodes: [node] }, neighbors, node, node)
}

proof fn reaches_neighbor(neighbors: [List<Size>], start: Size, node: Size, next: Size) {
  require reaches(neighbors, start, node), is_step(neighbors, node, next)
  claim reaches(neighbors, start, next)

  prove every walk: Walk {
    if is_walk(walk.nodes, neighbors, start, node) { reaches(neighbors, start, next) }
  } by {
    walk_reaches(Walk { nodes: walk.nodes + [next] }, neighbors, start, next)
  }
}

// A search from `start` may have found these nodes, each once, without passing `end`.
spec fn is_region(
  found: [Size],
  start: Size,
  end: Size,
  direction: Direction,
  neighbors: [List<Size>],
  orders: [Int],
) -> Bool {
  end < orders.size
    and found.has(start)
    and found.all_distinct(node => node)
    and every node in found {
      node < orders.size
        and node != end
        and reaches(neighbors, start, node)
        and (node == start or direction.is_short_of(orders[node], orders[end]))
    }
}

// The search has looked at each neighbor of the nodes that are done.
spec fn are_expanded(
  done: [Size],
  found: [Size],
  end: Size,
  direction: Direction,
  neighbors: [List<Size>],
  orders: [Int],
) -> Bool {
  every node in done {
    node < neighbors.size
      and every next in neighbors[node] { is_passed(next, found, end, direction, orders) }
  }
}

// The node isn't `end`, and it has been found unless it lies beyond `end`.
spec fn is_passed(
  node: Size,
  found: [Size],
  end: Size,
  direction: Direction,
  orders: [Int],
) -> Bool {
  node < orders.size
    and end < orders.size
    and node != end
    and (found.has(node) or not direction.is_short_of(orders[node], orders[end]))
}

spec fn are_marked(found: [Size], is_found: [Bool]) -> Bool {
  (every node in found { node < is_found.size and is_found[node] })
    and every node, mark in is_found { not mark or found.has(node) }
}

spec fn are_rising(nodes: [Size], orders: [Int]) -> Bool {
  (every node in nodes { node < orders.size }) and every j in 0..nodes.size {
    every i in 0..j { orders[nodes[i]] < orders[nodes[j]] }
  }
}

// A walk back from an edge's end to its start is a cycle. It has no node twice, so it fits a list.
proof fn way_back_closes_cycle(edge: Edge, successors: [List<Size>], orders: [Int], edges: [Edge]) {
  require is_topological(orders, edges), has_edges(successors, edges, :forward)
  require edge.to < orders.size <= 1 << 48, reaches(successors, edge.to, edge.from)
  claim has_cycle(edges + [edge])

  prove every walk: Walk {
    if is_walk(walk.nodes, successors, edge.to, edge.from) { has_cycle(edges + [edge]) }
  } by {
    walk_rises(walk.nodes, orders, edges)
    pigeonhole_in_range(walk.nodes, node => node, 0, orders.size)
  }
}

proof fn walk_rises(nodes: [Size], orders: [Int], edges: [Edge]) {
  require is_topological(orders, edges), nodes.size > 0, nodes[0] < orders.size
  require every i in 1..nodes.size { edges.has(Edge { from: nodes[i - 1], to: nodes[i] }) }
  claim are_rising(nodes, orders)

  if nodes.size > 1 { walk_rises(nodes[..nodes.size - 1], orders, edges) }
}

// If the forward search had found a node that leads to the edge's start, it would have got there.
proof fn searches_never_meet(
  edge: Edge,
  later: [Size],
  successors: [List<Size>],
  predecessors: [List<Size>],
  orders: [Int],
  edges: [Edge],
) {
  require is_topological(orders, edges), edge.from < orders.size, not later.has(edge.from)
  require has_edges(successors, edges, :forward), has_edges(predecessors, edges, :backward)
  require are_expanded(later, later, edge.from, :forward, successors, orders)
  claim every node in later { not reaches(predecessors, edge.from, node) }

  prove every node in later {
    every walk: Walk { not is_walk(walk.nodes, predecessors, edge.from, node) }
  } by {
    if is_walk(walk.nodes, predecessors, edge.from, node) {
      prove every i in 1..walk.nodes.size {
        edges.has(Edge { from: walk.nodes[i], to: walk.nodes[i - 1] })
      }

      prove every i in 0..walk.nodes.size {
        walk.nodes[i] < orders.size
          and (walk.nodes[i] == edge.from or orders[walk.nodes[i]] < orders[edge.from])
          and not later.has(walk.nodes[i])
      }
    }
  }
}

// The earlier nodes only move back and the later ones only forward, each to an order that one of
// them had. They end up in the order of `earlier + later`.
spec fn is_shared_out(earlier: [Size], later: [Size], before: [Int], after: [Int]) -> Bool {
  after.size == before.size <= 1 << 48
    and are_rising(earlier, after)
    and are_rising(later, after)
    and (every a in earlier {
      every b in later { after[a] < after[b] }
    })
    and (every node in earlier { after[node] <= before[node] })
    and (every node in later { after[node] >= before[node] })
    and every node in 0..after.size {
      if earlier.has(node) or later.has(node) {
        any other in earlier + later { after[node] == before[other] }
      } else {
        after[node] == before[node]
      }
    }
}

spec fn is_increasing(numbers: [Int]) -> Bool {
  every j in 0..numbers.size {
    every i in 0..j { numbers[i] < numbers[j] }
  }
}

// The pool has the orders of the moved nodes, from the least to the greatest.
spec fn is_pool(pool: [Int], moved: [Size], orders: [Int]) -> Bool {
  pool.size == moved.size
    and is_increasing(pool)
    and (every node in moved { node < orders.size and pool.has(orders[node]) })
    and every order in pool {
      any node in moved { orders[node] == order }
    }
}

proof fn pool_is_sorted_orders(earlier: [Size], later: [Size], orders: [Int], pool: [Int]) {
  require are_compact(orders), are_rising(earlier, orders), are_rising(later, orders)
  require every node in earlier { not later.has(node) }
  require is_permutation(pool, (earlier + later).map(node => orders[node]))
  require every j in 0..pool.size {
    every i in 0..j { pool[i] <= pool[j] }
  }

  claim (earlier + later).all_distinct(node => node)
  claim is_pool(pool, earlier + later, orders)
}

proof fn pool_is_shared_out(
  earlier: [Size],
  later: [Size],
  before: [Int],
  after: [Int],
  pool: [Int],
) {
  spec moved = earlier + later

  require are_compact(before), are_rising(earlier, before), are_rising(later, before)
  require is_pool(pool, moved, before), after.size == before.size <= 1 << 48
  require every i, node in moved { after[node] == pool[i] }
  require every node in 0..after.size { moved.has(node) or after[node] == before[node] }

  claim are_compact(after)
  claim is_shared_out(earlier, later, before, after)

  prove every i, node in earlier { moved[i] == node and after[node] == pool[i] }

  prove every i, node in earlier { pool[i] <= before[node] } by {
    first_of_pool_are_least(earlier.map(each => before[each]), pool, i)
  }

  prove every i, node in later { pool[earlier.size + i] >= before[node] } by {
    last_of_pool_are_greatest(later.map(each => before[each]), pool, i)
  }
}

proof fn first_of_pool_are_least(part: [Int], pool: [Int], i: Int) {
  require is_increasing(part), is_increasing(pool), every number in part { pool.has(number) }
  require 0 <= i < part.size <= pool.size
  claim pool[i] <= part[i]
  decreases i

  if i > 0 { first_of_pool_are_least(part, pool, i - 1) }
}

proof fn last_of_pool_are_greatest(part: [Int], pool: [Int], i: Int) {
  require is_increasing(part), is_increasing(pool), every number in part { pool.has(number) }
  require 0 <= i < part.size <= pool.size
  claim pool[pool.size - part.size + i] >= part[i]
  decreases part.size - i

  if i + 1 < part.size { last_of_pool_are_greatest(part, pool, i + 1) }
}

// All the moved nodes lie between the new edge's ends. An edge from a later node or to an earlier
// one either stays within its group, or has its other end outside that span.
proof fn order_is_mended(
  edge: Edge,
  earlier: [Size],
  later: [Size],
  before: [Int],
  after: [Int],
  successors: [List<Size>],
  predecessors: [List<Size>],
  edges: [Edge],
) {
  require are_compact(before), is_topological(before, edges)
  require has_edges(successors, edges, :forward), has_edges(predecessors, edges, :backward)
  require is_region(later, edge.to, edge.from, :forward, successors, before)
  require is_region(earlier, edge.from, edge.to, :backward, predecessors, before)
  require are_expanded(later, later, edge.from, :forward, successors, before)
  require are_expanded(earlier, earlier, edge.to, :backward, predecessors, before)
  require are_rising(earlier, before),
    are_rising(later, before),
    before[edge.to] <= before[edge.from]
  require is_shared_out(earlier, later, before, after)
  claim is_topological(after, edges) and after[edge.from] < after[edge.to]

  prove every node in later { before[edge.to] <= before[node] } by {
    reached_is_later(successors, before, edges, edge.to, node)
  }

  prove every node in earlier { before[node] <= before[edge.from] } by {
    reached_is_earlier(predecessors, before, edges, edge.from, node)
  }

  // The moved nodes stay within the span, since they only trade orders.
  prove every node in earlier + later { before[edge.to] <= after[node] <= before[edge.from] }

  prove every other in edges {
    if later.has(other.from) { later.has(other.to) or before[edge.from] < before[other.to] }
  }

  prove every other in edges {
    if earlier.has(other.to) {
      earlier.has(other.from) or before[other.from] < before[edge.to]
    }
  }
}

proof fn reached_is_later(
  successors: [List<Size>],
  orders: [Int],
  edges: [Edge],
  start: Size,
  node: Size,
) {
  require is_topological(orders, edges), has_edges(successors, edges, :forward)
  require start < orders.size, node < orders.size, reaches(successors, start, node)
  claim orders[start] <= orders[node]
}

proof fn reached_is_earlier(
  predecessors: [List<Size>],
  orders: [Int],
  edges: [Edge],
  start: Size,
  node: Size,
) {
  require is_topological(orders, edges), has_edges(predecessors, edges, :backward)
  require start < orders.size, node < orders.size, reaches(predecessors, start, node)
  claim orders[node] <= orders[start]
}
