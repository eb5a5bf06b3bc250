// A directed graph that refuses any path that would close a cycle.

import ./edges { Edge }
import ./ordered { End, OrderedGraph }

// Callers name nodes by any numbers. Inside, a node is its position in `graph`, so that a search
// needs no hashing.
pub type AcyclicGraph {
  graph: OrderedGraph = OrderedGraph(),
  positions: Map<Size, Size> = Map(),
  // Whether the graph has an edge between two names, or else has found that it would close a cycle
  // by itself. The graph only grows, so neither answer ever changes.
  is_accepted: Map<Edge, Bool> = Map(),
}
  claim every _, position in @positions { position < @graph.orders.size }

pub fn AcyclicGraph.new() -> AcyclicGraph { AcyclicGraph {} }

// Adds an edge from each node of the path to the next. If that would close a cycle, it adds none of
// them, and returns false.
pub fn AcyclicGraph.try_add_path(edit self, path: [Size]) -> Bool {
  missing = @missing_edges(path) else return false
  placed = @place_edges(missing)
  match @graph.try_add(placed) {
    :added => {
      for edge in missing { @is_accepted[edge] = true }
      true
    }
    :refused => false
    :refused_alone(at) => {
      @is_accepted[missing[at]] = false
      false
    }
  }
}

// Returns the path's edges that the graph lacks, or none if one is known to close a cycle.
fn AcyclicGraph.missing_edges(self, path: [Size]) -> List<Edge>? {
  var missing = List<Edge>()
  for i in 1..path.size {
    edge = Edge { from: path[i - 1], to: path[i] }
    match @is_accepted.get(edge) {
      some(true) => {}
      some(false) => return none
      none => missing.push(edge)
    }
  }

  missing
}

// Returns the same edges between positions. A new node goes at the end that suits its edge.
fn AcyclicGraph.place_edges(edit self, edges: [Edge]) -> List<Edge> {
  claim every edge in result {
    edge.from < @graph.orders.size and edge.to < @graph.orders.size
  }

  var placed = List<Edge>()
  for edge in edges {
    from = @find_or_add(edge.from, :first)
    to = @find_or_add(edge.to, :last)
    placed.push(Edge { from, to })
  }

  placed
}

fn AcyclicGraph.find_or_add(edit self, name: Size, end: End) -> Size {
  position = @positions.get_or_insert(name, @graph.orders.size)
  if position == @graph.orders.size { @graph.add_node(end) }
  position
}
