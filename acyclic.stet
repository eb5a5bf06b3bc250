// A directed graph that refuses any path that would close a cycle.
//
// It keeps its nodes in a topological order, and mends only the part of that order which a new edge
// upsets (Pearce and Kelly's algorithm).

// Callers name nodes by any numbers. Inside, a node is its position in `nodes`, so that a search
// needs no hashing.
type Edge { from: Size, to: Size }

type Node {
  // Every edge leads to a node with a greater order.
  order: Int,
  successors: List<Size> = [],
  predecessors: List<Size> = [],
  // The number of the latest search that found this node.
  found_by: Int = 0,
}

type Direction = forward | backward

pub type AcyclicGraph {
  nodes: List<Node> = [],
  positions: Map<Size, Size> = Map(),
  search_count: Int = 0,
  // Whether the graph has an edge between two names, or else has found that it would close a cycle
  // by itself. The graph only grows, so neither answer ever changes.
  is_accepted: Map<(Size, Size), Bool> = Map(),
}

pub fn AcyclicGraph.new() -> AcyclicGraph { AcyclicGraph {} }

// Adds an edge from each node of the path to the next. If that would close a cycle, it adds none of
// them, and returns false.
pub fn AcyclicGraph.try_add_path(edit self, path: [Size]) -> Bool {
  var missing = List<(Size, Size)>()
  for i in 1..path.size {
    names = (path[i - 1], path[i])
    match @is_accepted.get(names) {
      some(true) => {}
      some(false) => return false
      none => missing.push(names)
    }
  }

  edges = missing.map(((from, to)) => @edge_between(from, to))
  for at, edge in edges {
    if @make_room_for(edge) {
      @attach(edge)
      continue
    }

    // Removing edges leaves the order valid. The cycle may have needed them, so the edge that
    // closed it is tried again by itself.
    for added in reverse edges[..at] { @detach(added) }
    if at == 0 or not @make_room_for(edge) { @is_accepted[missing[at]] = false }
    return false
  }

  for names in missing { @is_accepted[names] = true }
  true
}

// A new node has no edges, so it can go first or last in the order, whichever suits this edge.
fn AcyclicGraph.edge_between(edit self, from_name: Size, to_name: Size) -> Edge {
  from = @find_or_add(from_name, order: -1 - @nodes.size)
  to = @find_or_add(to_name, order: @nodes.size)
  Edge { from, to }
}

fn AcyclicGraph.find_or_add(edit self, name: Size, order: Int) -> Size {
  position = @positions.get_or_insert(name, @nodes.size)
  if position == @nodes.size { @nodes.push(Node { order }) }
  position
}

// Reorders the nodes so that the edge leads forward, or returns false if it would close a cycle.
fn AcyclicGraph.make_room_for(edit self, edge: Edge) -> Bool {
  if @nodes[edge.from].order < @nodes[edge.to].order { return true }

  later = @search(edge.to, edge.from, :forward) else return false
  earlier = @search(edge.from, edge.to, :backward) else panic("both directions find the same paths")

  // The two groups share out the orders that they had, with all of the earlier one first.
  moved = earlier + later
  orders = moved.map(node => @nodes[node].order).sorted()
  for i, node in moved { @nodes[node].order = orders[i] }
  true
}

// Returns, in order, the nodes that `start` reaches without passing `end` in the order. It returns
// none if it reaches `end` itself.
fn AcyclicGraph.search(edit self, start: Size, end: Size, direction: Direction) -> List<Size>? {
  if start == end { return none }
  limit = @nodes[end].order
  @search_count += 1
  var found: List<Size> = [start], at: Size = 0
  while found.get(at) is some(node) {
    for i in 0..@nodes[node].neighbors(direction).size {
      next = @nodes[node].neighbors(direction)[i]
      if next == end { return none }
      is_between = (@nodes[next].order < limit) == (direction is :forward)
      if is_between and @nodes[next].found_by != @search_count {
        @nodes[next].found_by = @search_count
        found.push(next)
      }
    }

    at += 1
  }

  found.sort_by_int(node => @nodes[node].order)
  found
}

fn Node.neighbors(self, direction: Direction) -> [Size] {
  match direction {
    :forward => @successors
    :backward => @predecessors
  }
}

fn AcyclicGraph.attach(edit self, edge: Edge) {
  @nodes[edge.from].successors.push(edge.to)
  @nodes[edge.to].predecessors.push(edge.from)
}

// Undoes the latest `attach`.
fn AcyclicGraph.detach(edit self, edge: Edge) {
  _ = @nodes[edge.from].successors.pop()
  _ = @nodes[edge.to].predecessors.pop()
}
