// A directed graph that refuses any path that would close a cycle.

import ./edges {
  Edge, are_small, cycle_carries_over, edges_of, has_cycle, ranks_rule_out_cycle,
  reach_carries_over, reaches, reaches_along, reaches_through, way_back_closes_cycle,
}
import ./landmarks { Landmarks, has_way_back, landmarks_stay_true }
import ./ordered { End, OrderedGraph }

// Callers name nodes by any numbers that could be positions in a list. Inside, a node is its
// position in `graph`, so that a search needs no hashing.
pub type AcyclicGraph {
  graph: OrderedGraph = OrderedGraph(),
  positions: Map<Size, Size> = Map(),
  // The name at each position.
  names: List<Size> = [],
  // Whether the graph has an edge between two names, or else has found that it would close a cycle
  // by itself. The graph only grows, so neither answer ever changes.
  is_accepted: Map<Edge, Bool> = Map(),
  // How many more refusals the cache may hold. Each edge of an accepted path pays for one.
  allowance: Size = 0,
  landmarks: Landmarks = Landmarks(),
  // The edges of all the paths that it has accepted, by name.
  pub readonly edges: ProofOnly<List<Edge>> = proof_only([]),
}
  claim @names.size == @graph.orders.size and are_positions(@positions, @names)
  claim are_placed(@edges, @graph.edges, @names)
  claim are_names(@names) and @landmarks.are_true_of(@graph.edges)
  // The cache is never wrong.
  claim every edge, is_accepted in @is_accepted {
    if is_accepted { @edges.has(edge) } else { has_cycle(@edges + [edge]) }
  }
  claim every pub method {
    if (old self).is_lean() { @is_lean() }
  }

// What it keeps is in proportion to the paths that it has accepted, however many it has refused.
spec fn AcyclicGraph.is_lean(self) -> Bool {
  @graph.orders.size <= 2 * @edges.size and @is_accepted.size + @allowance <= 2 * @edges.size
}

pub fn AcyclicGraph.new() -> AcyclicGraph {
  claim result.edges.size == 0 and result.is_lean()

  AcyclicGraph {}
}

// Adds an edge from each node of the path to the next. If that would close a cycle, it adds none of
// them, and returns false.
pub fn AcyclicGraph.try_add_path(edit self, path: [Size]) -> Bool {
  proved require are_names(path)
  claim never panics
  claim terminates
  claim result == not has_cycle(old @edges + edges_of(path))
  claim @edges == if result { old @edges + edges_of(path) } else { old @edges }

  spec before = @edges
  spec after = before + edges_of(path)
  missing = @missing_edges(path) else return false
  if not missing.is_empty() and @landmarks.show_way_back(path, @positions, @graph.edges) {
    proof way_back_is_cycle(self, path)
    return false
  }

  node_count = @names.size
  placed = @place_edges(missing)
  spec placed_before = @graph.edges
  outcome = @graph.try_add(placed)
  proof more_are_placed(before, placed_before, missing, placed, after, @names)
  proof cycle_has_names(after, placed_before + placed, @names)
  if outcome is :refused(refusal) {
    if refusal.alone_at is some(at) and @allowance > 0 {
      spec alone = before + [missing[at]]
      proof more_are_placed(before, placed_before, [missing[at]], [placed[at]], alone, @names)
      proof cycle_has_names(alone, placed_before + [placed[at]], @names)
      @is_accepted[missing[at]] = false
      @allowance -= 1
    }

    @forget_nodes_from(node_count)
    @landmarks.learn_from(refusal.meeting, @graph, node_count + @is_accepted.size)
    return false
  }

  prove every edge, is_accepted in @is_accepted { is_accepted or has_cycle(after + [edge]) } by {
    cycle_carries_over(before + [edge], after + [edge], name => name)
  }

  for done, edge in missing {
    invariant @is_accepted.size <= old @is_accepted.size + done
    invariant every known, is_accepted in @is_accepted {
      if is_accepted { after.has(known) } else { has_cycle(after + [known]) }
    }

    @is_accepted[edge] = true
  }

  @allowance = min(@allowance + max(path.size - 1, 0), Size.max_items())
  @edges = proof_only(after)
  proof landmarks_stay_true(@landmarks, placed_before, placed)
  proof ranks_rise(self)
  proof ranks_rule_out_cycle(after, name => @rank(name))
  true
}

// Returns the path's edges that the graph lacks, or none if one is known to close a cycle.
fn AcyclicGraph.missing_edges(self, path: [Size]) -> List<Edge>? {
  proved require are_names(path)
  claim match result {
    some(missing) => have_same_edges(@edges + missing, @edges + edges_of(path))
      and missing.size <= edges_of(path).size
      and are_small(missing)
    none => has_cycle(@edges + edges_of(path))
  }

  var missing = List<Edge>()
  for i in 1..path.size {
    invariant every j in 1..i {
      (@edges + missing).has(Edge { from: path[j - 1], to: path[j] })
    }

    edge = Edge { from: path[i - 1], to: path[i] }
    proof cycle_carries_over(@edges + [edge], @edges + edges_of(path), name => name)
    match @is_accepted.get(edge) {
      some(true) => {}
      some(false) => return none
      none => missing.push(edge)
    }
  }

  missing
}

// Returns the same edges between positions. A new node goes at the end that suits its edge.
fn AcyclicGraph.place_edges(edit self, edges: [Edge]) -> List<Edge> {
  proved require are_small(edges)
  claim @has_only_more_nodes(old self) and @names.size <= old @names.size + 2 * edges.size
  claim result.size == edges.size and every i, edge in edges { is_placed(edge, result[i], @names) }

  var placed = List<Edge>()
  for at, edge in edges {
    invariant @has_only_more_nodes(old self) and placed.size == at

    from = @find_or_add(edge.from, :first)
    to = @find_or_add(edge.to, :last)
    placed.push(Edge { from, to })
  }

  placed
}

fn AcyclicGraph.find_or_add(edit self, name: Size, end: End) -> Size {
  proved require name < 1 << 48
  claim @has_only_more_nodes(old self) and @names.size <= old @names.size + 1
  claim @names.get(result) == name

  position = @positions.get_or_insert(name, @graph.orders.size)
  if position == @graph.orders.size {
    @graph.add_node(end)
    @names.push(name)
  }

  position
}

// Removes the nodes that a refused path added. Otherwise each lane would keep every link that it
// had been offered.
fn AcyclicGraph.forget_nodes_from(edit self, count: Size) {
  proved require count <= @names.size
  proved require every edge in @graph.edges { edge.from < count and edge.to < count }
  claim (old self).has_only_more_nodes(self) and @names.size == count

  // Spare room only matters if the path was longer than the graph, and then it's cheap to return.
  is_mostly_spare = @names.size > 2 * count
  for position in reverse count..@names.size {
    invariant are_positions(@positions, @names[..position])

    @positions.swap_remove(@names[position])
  }

  @names.truncate(count)
  @graph.truncate(count)
  if is_mostly_spare {
    @positions.shrink_to_fit()
    @names.shrink_to_fit()
    @graph.shrink_to_fit()
  }
}

// Where the node comes in the order, if it has an edge.
pub spec fn AcyclicGraph.rank(self, name: Size) -> Int {
  if @positions.get(name) is some(position) { @graph.orders[position] } else { 0 }
}

// Every edge leads to a node of a greater rank.
pub proof fn ranks_rise(graph: AcyclicGraph) {
  claim every edge in graph.edges { graph.rank(edge.from) < graph.rank(edge.to) }
}

pub spec fn are_names(names: [Size]) -> Bool {
  every name in names { name < 1 << 48 }
}

spec fn AcyclicGraph.has_only_more_nodes(self, other: AcyclicGraph) -> Bool {
  other.names.is_prefix_of(@names)
    and @edges == other.edges
    and @graph.edges == other.graph.edges
    and @is_accepted.size == other.is_accepted.size
    and @allowance == other.allowance
}

spec fn are_positions(positions: Map<Size, Size>, names: [Size]) -> Bool {
  (every name, position in positions { names.get(position) == name })
    and every position, name in names { positions.get(name) == position }
}

// The two are the same edge, by its names and by its positions.
spec fn is_placed(named: Edge, placed: Edge, names: [Size]) -> Bool {
  names.get(placed.from) == named.from and names.get(placed.to) == named.to
}

spec fn are_placed(named: [Edge], placed: [Edge], names: [Size]) -> Bool {
  (every edge in named {
    any other in placed { is_placed(edge, other, names) }
  })
    and every other in placed {
      any edge in named { is_placed(edge, other, names) }
    }
}

spec fn have_same_edges(a: [Edge], b: [Edge]) -> Bool {
  (every edge in a { b.has(edge) }) and every edge in b { a.has(edge) }
}

proof fn more_are_placed(
  named: [Edge],
  placed: [Edge],
  more_named: [Edge],
  more_placed: [Edge],
  all: [Edge],
  names: [Size],
) {
  require are_placed(named, placed, names), have_same_edges(named + more_named, all)
  require more_placed.size == more_named.size,
    every i, edge in more_named { is_placed(edge, more_placed[i], names) }
  claim are_placed(all, placed + more_placed, names)
}

proof fn cycle_has_names(named: [Edge], placed: [Edge], names: [Size]) {
  require are_placed(named, placed, names)
  claim if has_cycle(placed) { has_cycle(named) }

  cycle_carries_over(placed, named, position => names.get(position) else 0)
}

// The way back and the path between its ends make a cycle.
proof fn way_back_is_cycle(graph: AcyclicGraph, path: [Size]) {
  require are_names(path), has_way_back(path, graph.positions, graph.graph.edges)

  spec all = graph.edges + edges_of(path)

  claim has_cycle(all)

  prove every j in 0..path.size {
    every i in 0..j {
      if graph.positions.get(path[j]) is some(later)
          and graph.positions.get(path[i]) is some(earlier)
          and reaches(graph.graph.edges, later, earlier) {
        has_cycle(all)
      }
    }
  } by {
    reach_carries_over(
      graph.graph.edges,
      all,
      position => graph.names.get(position) else 0,
      graph.positions[path[j]],
      graph.positions[path[i]],
    )
    reaches_along(all, path, i, j - 1)
    reaches_through(all, path[j], path[i], path[j - 1])
    way_back_closes_cycle(all, Edge { from: path[j - 1], to: path[j] })
  }
}
