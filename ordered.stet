// A directed graph of numbered nodes that refuses any edges that would close a cycle.
//
// It keeps its nodes in a topological order, and mends only the part of that order which a new edge
// upsets (Pearce and Kelly's algorithm).

pub data Edge { from: Size, to: Size }

// Each list has an item for each node.
pub type OrderedGraph {
  // Every edge leads to a node with a greater order.
  pub readonly orders: List<Int> = [],
  successors: List<List<Size>> = [],
  predecessors: List<List<Size>> = [],
  // What the current search has found.
  is_found: List<Bool> = [],
}

pub type End = first | last

// With `refused_alone`, the edge at that position would close a cycle even without the others.
pub type Outcome = added | refused | refused_alone(Size)

type Direction = forward | backward

pub fn OrderedGraph.new() -> OrderedGraph { OrderedGraph {} }

// A new node has no edges, so it can go at either end of the order.
pub fn OrderedGraph.add_node(edit self, end: End) {
  @orders.push(if end is :first { -1 - @orders.size } else { @orders.size })
  @successors.push([])
  @predecessors.push([])
  @is_found.push(false)
}

// Adds all the edges, or none of them if they would close a cycle.
pub fn OrderedGraph.try_add(edit self, edges: [Edge]) -> Outcome {
  for at, edge in edges {
    if @make_room_for(edge) {
      @attach(edge)
      continue
    }

    // Removing edges leaves the order valid. The cycle may have needed them, so the edge that
    // closed it is tried again by itself.
    for added in reverse edges[..at] { @detach(added) }
    return if at == 0 or not @make_room_for(edge) { :refused_alone(at) } else { :refused }
  }

  :added
}

fn OrderedGraph.attach(edit self, edge: Edge) {
  @successors[edge.from].push(edge.to)
  @predecessors[edge.to].push(edge.from)
}

// Undoes the latest `attach`.
fn OrderedGraph.detach(edit self, edge: Edge) {
  _ = @successors[edge.from].pop()
  _ = @predecessors[edge.to].pop()
}

// Reorders the nodes so that the edge leads forward, or returns false if it would close a cycle.
fn OrderedGraph.make_room_for(edit self, edge: Edge) -> Bool {
  if @orders[edge.from] < @orders[edge.to] { return true }

  later =
    search(edge.to, edge.from, :forward, @successors, @orders, edit @is_found) else return false
  earlier = search(edge.from, edge.to, :backward, @predecessors, @orders, edit @is_found)
    else panic("both directions find the same paths")
  share_out(earlier, later, edit @orders)
  true
}

// Returns, in order, the nodes that `start` reaches without passing `end` in the order. It returns
// none if it reaches `end` itself.
fn search(
  start: Size,
  end: Size,
  direction: Direction,
  neighbors: [List<Size>],
  orders: [Int],
  edit is_found: List<Bool>,
) -> List<Size>? {
  if start == end { return none }
  var found: List<Size> = [start]
  is_found[start] = true
  has_reached_end = spread(edit found, end, direction, neighbors, orders, edit is_found)
  for node in found { is_found[node] = false }
  if has_reached_end { return none }
  found.sort_by_int(node => orders[node])
  found
}

// Adds the neighbors of each node that's found, and returns true as soon as one of them is `end`.
fn spread(
  edit found: List<Size>,
  end: Size,
  direction: Direction,
  neighbors: [List<Size>],
  orders: [Int],
  edit is_found: List<Bool>,
) -> Bool {
  limit = orders[end]
  var at: Size = 0
  while found.get(at) is some(node) {
    for next in neighbors[node] {
      if next == end { return true }
      if direction.is_short_of(orders[next], limit) and not is_found[next] {
        is_found[next] = true
        found.push(next)
      }
    }

    at += 1
  }

  false
}

fn Direction.is_short_of(self, order: Int, limit: Int) -> Bool {
  (order < limit) == (self is :forward)
}

// The two groups share out the orders that they had, with all of the earlier one first.
fn share_out(earlier: [Size], later: [Size], edit orders: List<Int>) {
  moved = earlier + later
  var pool = moved.map(node => orders[node])
  pool.sort()
  for i, node in moved { orders[node] = pool[i] }
}
