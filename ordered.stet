// A directed graph of numbered nodes that refuses any edges that would close a cycle.
//
// It keeps its nodes in a topological order, and mends only the part of that order which a new edge
// upsets (Pearce and Kelly's algorithm).

part proofs/ordered

import ./edges { Edge, cycle_carries_over, has_cycle, is_cycle_of }

// Each list has an item for each node.
pub type OrderedGraph {
  // Every edge leads to a node with a greater order.
  pub readonly orders: List<Int> = [],
  successors: List<List<Size>> = [],
  predecessors: List<List<Size>> = [],
  // What the current search has found.
  is_found: List<Bool> = [],
  // The edges, in the order that they were attached.
  pub readonly edges: ProofOnly<List<Edge>> = proof_only([]),
}
  claim @successors.size == @predecessors.size == @is_found.size == @orders.size
  claim are_compact(@orders) and is_topological(@orders, @edges)
  claim every node, list in @successors { list == successors_of(node, @edges) }
  claim every node, list in @predecessors { list == predecessors_of(node, @edges) }
  claim every is_found in @is_found { not is_found }

// Each edge joins two of the nodes, and leads to the one with the greater order.
pub spec fn is_topological(orders: [Int], edges: [Edge]) -> Bool {
  every edge in edges {
    edge.from < orders.size and edge.to < orders.size and orders[edge.from] < orders[edge.to]
  }
}

pub type End = first | last

// With `refused_alone`, the edge at that position would close a cycle even without the others.
pub type Outcome = added | refused | refused_alone(Size)

type Direction = forward | backward

pub fn OrderedGraph.new() -> OrderedGraph {
  claim result.orders.size == 0 and result.edges.size == 0

  OrderedGraph {}
}

// A new node has no edges, so it can go at either end of the order.
pub fn OrderedGraph.add_node(edit self, end: End) {
  claim @orders.size == old @orders.size + 1 and @edges == old @edges

  @orders.push(if end is :first { -1 - @orders.size } else { @orders.size })
  @successors.push([])
  @predecessors.push([])
  @is_found.push(false)
}

// Adds all the edges, or none of them if they would close a cycle.
pub fn OrderedGraph.try_add(edit self, edges: [Edge]) -> Outcome {
  proved require every edge in edges { edge.from < @orders.size and edge.to < @orders.size }
  claim never panics
  claim terminates
  claim @orders.size == old @orders.size
  claim @edges == if result is :added { old @edges + edges } else { old @edges }
  claim if result is not :added { has_cycle(old @edges + edges) }
  claim if result is :refused_alone(at) { at < edges.size and has_cycle(@edges + [edges[at]]) }

  spec before = @edges
  for at, edge in edges {
    invariant @orders.size == old @orders.size and @edges == before + edges[..at]

    if @make_room_for(edge) {
      @attach(edge)
      continue
    }

    // Removing edges leaves the order valid. The cycle may have needed them, so the edge that
    // closed it is tried again by itself.
    for left in reverse 0..at {
      invariant @orders.size == old @orders.size and @edges == before + edges[..left]

      @detach(edges[left])
    }

    return if at == 0 or not @make_room_for(edge) { :refused_alone(at) } else { :refused }
  }

  :added
}

fn OrderedGraph.attach(edit self, edge: Edge) {
  proved require is_topological(@orders, [edge])
  claim @orders == old @orders and @edges == old @edges + [edge]

  @successors[edge.from].push(edge.to)
  @predecessors[edge.to].push(edge.from)
  @edges = proof_only(@edges + [edge])
}

// Undoes the latest `attach`.
fn OrderedGraph.detach(edit self, edge: Edge) {
  proved require @edges.last() == edge
  claim @orders == old @orders and @edges + [edge] == old @edges

  _ = @successors[edge.from].pop()
  _ = @predecessors[edge.to].pop()
  @edges = proof_only(@edges[..@edges.size - 1])
}

// Reorders the nodes so that the edge leads forward, or returns false if it would close a cycle.
fn OrderedGraph.make_room_for(edit self, edge: Edge) -> Bool {
  proved require edge.from < @orders.size and edge.to < @orders.size
  claim @orders.size == old @orders.size and @edges == old @edges
  claim if result { @orders[edge.from] < @orders[edge.to] } else { has_cycle(@edges + [edge]) }

  if @orders[edge.from] < @orders[edge.to] { return true }

  later = search(edge.to, edge.from, :forward, @successors, @orders, edit @is_found) else {
    proof way_back_closes_cycle(edge, @successors, @orders, @edges)
    return false
  }

  proof searches_never_meet(edge, later, @successors, @predecessors, @orders, @edges)
  earlier = search(edge.from, edge.to, :backward, @predecessors, @orders, edit @is_found)
    else panic("both directions find the same paths")

  spec before = @orders
  share_out(earlier, later, edit @orders)
  proof order_is_mended(edge, earlier, later, before, @orders, @successors, @predecessors, @edges)
  true
}

// Returns, in order, the nodes that `start` reaches without passing `end` in the order. It returns
// none if it reaches `end` itself.
fn search(
  start: Size,
  end: Size,
  direction: Direction,
  neighbors: [List<Size>],
  orders: [Int],
  edit is_found: List<Bool>,
) -> List<Size>? {
  proved require start < orders.size and end < orders.size and are_neighbors(neighbors, orders.size)
  proved require is_found.size == orders.size and every mark in is_found { not mark }
  proved require are_compact(orders)
  claim is_found.size == orders.size and every mark in is_found { not mark }
  claim if result is none { reaches(neighbors, start, end) }
  claim if result is some(nodes) {
    is_region(nodes, start, end, direction, neighbors, orders)
      and are_expanded(nodes, nodes, end, direction, neighbors, orders)
      and are_rising(nodes, orders)
  }

  proof reaches_itself(neighbors, start)
  if start == end { return none }
  var found: List<Size> = [start]
  is_found[start] = true
  has_reached_end = spread(edit found, end, direction, neighbors, orders, edit is_found)
  for at, node in found {
    invariant every other, mark in is_found {
      not mark or any i in at..found.size { found[i] == other }
    }

    is_found[node] = false
  }

  if has_reached_end { return none }
  spec unsorted = found
  found.sort_by_int(node => orders[node])
  proof permutation_distinct(found, unsorted, node => node)
  found
}

// Adds the neighbors of each node that's found, and returns true as soon as one of them is `end`.
fn spread(
  edit found: List<Size>,
  end: Size,
  direction: Direction,
  neighbors: [List<Size>],
  orders: [Int],
  edit is_found: List<Bool>,
) -> Bool {
  proved require end < orders.size and are_neighbors(neighbors, orders.size)
  proved require found.size == 1 and is_region(found, found[0], end, direction, neighbors, orders)
  proved require is_found.size == orders.size and are_marked(found, is_found)

  spec start = (old found)[0]

  claim is_region(found, start, end, direction, neighbors, orders)
  claim is_found.size == orders.size and are_marked(found, is_found)
  claim if result {
    reaches(neighbors, start, end)
  } else {
    are_expanded(found, found, end, direction, neighbors, orders)
  }

  limit = orders[end]
  var at: Size = 0
  while found.get(at) is some(node) {
    // `found` is the queue too, and the nodes before `at` are done.
    invariant are_expanded(found[..at], found, end, direction, neighbors, orders)
    invariant is_found.size == orders.size and are_marked(found, is_found)
    decreases found.size - at + is_found.count(mark => not mark)

    spec left = found.size + is_found.count(mark => not mark)
    for done, next in neighbors[node] {
      invariant is_region(found, start, end, direction, neighbors, orders)
      invariant every i in 0..done { is_passed(neighbors[node][i], found, end, direction, orders) }
      invariant found.size + is_found.count(mark => not mark) == left

      proof reaches_neighbor(neighbors, start, node, next)
      if next == end { return true }
      if direction.is_short_of(orders[next], limit) and not is_found[next] {
        is_found[next] = true
        found.push(next)
      }
    }

    at += 1
  }

  false
}

fn Direction.is_short_of(self, order: Int, limit: Int) -> Bool {
  (order < limit) == (self is :forward)
}

// The two groups share out the orders that they had, with all of the earlier one first.
fn share_out(earlier: [Size], later: [Size], edit orders: List<Int>) {
  proved require are_compact(orders) and are_rising(earlier, orders) and are_rising(later, orders)
  proved require every node in earlier { not later.has(node) }
  claim are_compact(orders) and is_shared_out(earlier, later, old orders, orders)

  spec before = orders
  moved = earlier + later
  var pool = moved.map(node => orders[node])
  pool.sort()
  proof pool_is_sorted_orders(earlier, later, before, pool)
  for at, node in moved {
    invariant orders.size == before.size and every i in 0..at { orders[moved[i]] == pool[i] }

    orders[node] = pool[at]
  }

  proof pool_is_shared_out(earlier, later, before, orders, pool)
}
