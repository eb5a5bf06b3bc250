// A directed graph of numbered nodes that refuses any edges that would close a cycle.
//
// It keeps its nodes in a topological order, and mends only the part of that order which a new edge
// upsets. It finds that part by searching from both ends of the edge, nearest nodes first, until
// the searches meet or have passed each other (after Haeupler, Kavitha, Mathew, Sen and Tarjan).
// The orders leave gaps, so the nodes that were visited can move without disturbing the others.

part search
part proofs/ordered
part proofs/search

import ./edges {
  Edge, are_small, has_cycle, reach_carries_over, reaches, reaches_by_edge, reaches_itself,
  reaches_through, way_back_closes_cycle,
}

const order_limit = 1 << 61

// The gap between nodes that have room to spare. It's as wide as lets each of 2^48 nodes have one.
const spacing = 1 << 12

pub type Order = Int where -order_limit < it < order_limit

// Each list has an item for each node.
pub type OrderedGraph {
  // Every edge leads to a node with a greater order. Other nodes may tie.
  pub readonly orders: List<Order> = [],
  pub readonly successors: List<List<Size>> = [],
  pub readonly predecessors: List<List<Size>> = [],
  // These are idle between calls, and are only kept for their memory.
  ahead: Search = Search { direction: :forward },
  behind: Search = Search { direction: :backward },
  // The edges, in the order that they were attached.
  pub readonly edges: ProofOnly<List<Edge>> = proof_only([]),
}
  claim @successors.size == @predecessors.size == @orders.size and is_topological(@orders, @edges)
  claim every node, list in @successors { list == successors_of(node, @edges) }
  claim every node, list in @predecessors { list == predecessors_of(node, @edges) }
  claim @ahead.is_idle(:forward, @orders.size) and @behind.is_idle(:backward, @orders.size)

// Each edge joins two of the nodes, and leads to the one with the greater order.
pub spec fn is_topological(orders: [Order], edges: [Edge]) -> Bool {
  every edge in edges {
    edge.from < orders.size and edge.to < orders.size and orders[edge.from] < orders[edge.to]
  }
}

pub type End = first | last

// The searches found a cycle through this node, after finding `effort` nodes in all.
pub data Meeting { node: Size, effort: Size }

// The edge at position `alone_at`, if there is one, would close a cycle even without the others.
pub data Refusal { meeting: Meeting, alone_at: Size? }

pub type Outcome = added | refused(Refusal)

pub fn OrderedGraph.new() -> OrderedGraph {
  claim result.orders.size == 0 and result.edges.size == 0

  OrderedGraph {}
}

// A new node has no edges, so it can go at either end of the order.
pub fn OrderedGraph.add_node(edit self, end: End) {
  claim @orders.size == old @orders.size + 1 and @edges == old @edges

  @orders.push(spacing * if end is :first { -1 - @orders.size } else { @orders.size })
  @successors.push([])
  @predecessors.push([])
  @ahead.is_found.push(false)
  @behind.is_found.push(false)
}

// Keeps just the first `count` nodes.
pub fn OrderedGraph.truncate(edit self, count: Size) {
  proved require count <= @orders.size
    and every edge in @edges { edge.from < count and edge.to < count }
  claim @orders.size == count and @edges == old @edges

  @orders.truncate(count)
  @successors.truncate(count)
  @predecessors.truncate(count)
  @ahead.is_found.truncate(count)
  @behind.is_found.truncate(count)
}

pub fn OrderedGraph.shrink_to_fit(edit self) {
  claim @orders == old @orders and @edges == old @edges

  @orders.shrink_to_fit()
  @successors.shrink_to_fit()
  @predecessors.shrink_to_fit()
  @ahead = Search { direction: :forward, is_found: List.filled(@orders.size, false) }
  @behind = Search { direction: :backward, is_found: List.filled(@orders.size, false) }
}

// Adds all the edges, or none of them if they would close a cycle.
pub fn OrderedGraph.try_add(edit self, edges: [Edge]) -> Outcome {
  proved require every edge in edges { edge.from < @orders.size and edge.to < @orders.size }
  claim never panics
  claim terminates
  claim @orders.size == old @orders.size
  claim @edges == if result is :added { old @edges + edges } else { old @edges }
  claim if result is not :added { has_cycle(old @edges + edges) }
  claim if result is :refused(refusal) and refusal.alone_at is some(at) {
    at < edges.size and has_cycle(@edges + [edges[at]])
  }

  spec before = @edges
  for at, edge in edges {
    invariant @orders.size == old @orders.size and @edges == before + edges[..at]

    meeting = @make_room_for(edge) else {
      @attach(edge)
      continue
    }

    // Removing edges leaves the order valid. The cycle may have needed them, so the edge that
    // closed it is tried again by itself.
    for left in reverse 0..at {
      invariant @orders.size == old @orders.size and @edges == before + edges[..left]

      @detach(edges[left])
    }

    is_alone = at == 0 or @make_room_for(edge) is not none
    return :refused(Refusal { meeting, alone_at: if is_alone { at } else { none } })
  }

  :added
}

fn OrderedGraph.attach(edit self, edge: Edge) {
  proved require is_topological(@orders, [edge])
  claim @orders == old @orders and @edges == old @edges + [edge]

  @successors[edge.from].push(edge.to)
  @predecessors[edge.to].push(edge.from)
  @edges = proof_only(@edges + [edge])
}

// Undoes the latest `attach`.
fn OrderedGraph.detach(edit self, edge: Edge) {
  proved require @edges.last() == edge
  claim @orders == old @orders and @edges + [edge] == old @edges

  _ = @successors[edge.from].pop()
  _ = @predecessors[edge.to].pop()
  @edges = proof_only(@edges[..@edges.size - 1])
}

// Reorders the nodes so that the edge leads forward, and returns none. If the edge would close a
// cycle, it returns where the searches met.
fn OrderedGraph.make_room_for(edit self, edge: Edge) -> Meeting? {
  proved require edge.from < @orders.size and edge.to < @orders.size
  claim @orders.size == old @orders.size and @edges == old @edges
  claim if result is none {
    @orders[edge.from] < @orders[edge.to]
  } else {
    has_cycle(@edges + [edge])
  }

  if @orders[edge.from] < @orders[edge.to] { return none }
  proof reaches_itself(@edges, edge.from)
  proof reaches_itself(@edges, edge.to)
  if edge.from == edge.to { return Meeting { node: edge.to, effort: 0 } }

  @ahead.find(edge.to, @orders)
  @behind.find(edge.from, @orders)
  met_at = search_both_ways(
    edit @ahead,
    edit @behind,
    @successors,
    @predecessors,
    @orders,
    proof_only(edge),
    @edges,
  )
  if met_at is none { move_apart(edge, @ahead, @behind, edit @orders, @edges) }
  effort = @ahead.found_count() + @behind.found_count()
  @ahead.reset()
  @behind.reset()
  met_at.map(node => Meeting { node, effort })
}

// The searches take turns. It returns the node where they meet, or none once there's room between
// their frontiers for all the nodes that they have visited.
fn search_both_ways(
  edit ahead: Search,
  edit behind: Search,
  successors: [List<Size>],
  predecessors: [List<Size>],
  orders: [Order],
  edge: ProofOnly<Edge>,
  edges: ProofOnly<List<Edge>>,
) -> Size? {
  proved require successors.size == predecessors.size == orders.size
    and is_topological(orders, edges)
  proved require has_edges(successors, edges, :forward)
    and has_edges(predecessors, edges, :backward)
  proved require are_under_way(ahead, behind, edge, orders, edges)
  claim ahead.is_tidy() and ahead.direction is :forward and ahead.is_found.size == orders.size
  claim behind.is_tidy() and behind.direction is :backward and behind.is_found.size == orders.size
  claim if result is none {
    are_under_way(ahead, behind, edge, orders, edges) and have_room(ahead, behind)
  } else {
    has_cycle(edges + [edge])
  }

  while not (ahead.waiting.is_empty() and behind.waiting.is_empty()) {
    decreases (1 << 49) - ahead.visited.size - behind.visited.size

    // The frontiers are heights, so their sum is the room between them in the order. The more nodes
    // have to move, the wider their gaps have to be. So a crowded stretch of the order is spread
    // out well, and doesn't need it again soon.
    if ahead.frontier() + behind.frontier() > 0
        and widest_gap(ahead, behind) > ahead.visited.size + behind.visited.size {
      return none
    }

    is_turn_ahead = behind.waiting.is_empty()
      or (ahead.visited.size <= behind.visited.size and not ahead.waiting.is_empty())
    met_at = if is_turn_ahead {
      ahead.visit_next(successors, orders, behind.is_found, proof_only(edge.to), edges)
    } else {
      behind.visit_next(predecessors, orders, ahead.is_found, proof_only(edge.from), edges)
    }

    if met_at is some(node) {
      proof meeting_closes_cycle(edge, node, edges)
      return node
    }
  }

  none
}

// The gap that the visited nodes would have if they were spread evenly between the frontiers.
fn widest_gap(ahead: Search, behind: Search) -> Int {
  (ahead.frontier() + behind.frontier()) / (ahead.visited.size + behind.visited.size + 2)
}

// Moves the nodes that each search has visited to its own side of a point between the frontiers.
fn move_apart(
  edge: Edge,
  ahead: Search,
  behind: Search,
  edit orders: List<Order>,
  edges: ProofOnly<List<Edge>>,
) {
  proved require is_topological(orders, edges) and are_under_way(ahead, behind, edge, orders, edges)
  proved require have_room(ahead, behind)
  claim orders.size == old orders.size and is_topological(orders, edges + [edge])

  gap = min(widest_gap(ahead, behind), spacing)
  lowest = gap * (behind.visited.size + 1) - behind.frontier()
  highest = ahead.frontier() - gap * (ahead.visited.size + 1)
  point = ((orders[edge.from] + orders[edge.to]) / 2).clamp(lowest, highest)
  ahead.move_past(point, gap, edit orders, edges)
  behind.move_past(-point, gap, edit orders, edges)
}
