// A directed graph that refuses any path that would close a cycle.
//
// It keeps its nodes in a topological order, and mends only the part of that order which a new edge
// upsets (Pearce and Kelly's algorithm).

type Edge = (Size, Size)

// Every edge leads to a node with a greater `order`.
type Node { order: Int, successors: List<Size> = [], predecessors: List<Size> = [] }

type Direction = forward | backward

pub type AcyclicGraph {
  nodes: Map<Size, Node> = Map(),
  edges: Set<Edge> = Set(),
  // Each of these would close a cycle by itself. The graph only grows, so it always will.
  refused: Set<Edge> = Set(),
}

pub fn AcyclicGraph.new() -> AcyclicGraph { AcyclicGraph {} }

// Adds an edge from each node of the path to the next. If that would close a cycle, it adds none of
// them, and returns false.
pub fn AcyclicGraph.try_add_path(edit self, path: [Size]) -> Bool {
  var missing = List<Edge>()
  for i in 1..path.size {
    edge = (path[i - 1], path[i])
    if @edges.has(edge) { continue }
    if @refused.has(edge) { return false }
    missing.push(edge)
  }

  for at, edge in missing {
    if @make_room_for(edge) {
      @attach(edge)
      continue
    }

    // Removing edges leaves the order valid. The cycle may have needed them, so the edge that
    // closed it is tried again by itself.
    for added in reverse missing[..at] { @detach(added) }
    if at == 0 or not @make_room_for(edge) { @refused.add(edge) }
    return false
  }

  @edges.extend(missing)
  true
}

// Reorders the nodes so that the edge leads forward, or returns false if it would close a cycle.
fn AcyclicGraph.make_room_for(edit self, edge: Edge) -> Bool {
  (from, to) = edge

  // A new node has no edges, so it can go first or last, whichever suits this one.
  if not @nodes.has(from) { @nodes[from] = Node { order: -1 - @nodes.size } }
  if not @nodes.has(to) { @nodes[to] = Node { order: @nodes.size } }
  if @nodes[from].order < @nodes[to].order { return true }

  later = @search(to, from, :forward) else return false
  earlier = @search(from, to, :backward) else panic("both directions find the same paths")

  // The two groups share out the orders that they had, with all of the earlier one first.
  moved = earlier + later
  orders = moved.map(node => @nodes[node].order).sorted()
  for i, node in moved { @nodes[node].order = orders[i] }
  true
}

// Returns, in order, the nodes that `start` reaches without passing `end` in the order. It returns
// none if it reaches `end` itself.
fn AcyclicGraph.search(self, start: Size, end: Size, direction: Direction) -> List<Size>? {
  if start == end { return none }
  limit = @nodes[end].order
  var found = Set.of([start]), stack: List<Size> = [start]
  while stack.pop() is some(number) {
    node = @nodes[number]
    for next in if direction is :forward { node.successors[..] } else { node.predecessors[..] } {
      if next == end { return none }
      is_before_end = @nodes[next].order < limit
      if is_before_end == (direction is :forward) and found.add(next) { stack.push(next) }
    }
  }

  var reached = found.into_list()
  reached.sort_by_int(number => @nodes[number].order)
  reached
}

fn AcyclicGraph.attach(edit self, edge: Edge) {
  @nodes[edge.0].successors.push(edge.1)
  @nodes[edge.1].predecessors.push(edge.0)
}

// Undoes the latest `attach`.
fn AcyclicGraph.detach(edit self, edge: Edge) {
  _ = @nodes[edge.0].successors.pop()
  _ = @nodes[edge.1].predecessors.pop()
}
