// Remembers which nodes of a growing graph reach a few chosen nodes, and which are reached by them.
//
// Once a graph is crowded, most paths are refused, and their cycles tend to pass through the same
// few nodes. So a node where one cycle was found can refuse many more paths, with no search.

part proofs/landmarks

import ./edges { Edge, reach_carries_over, reaches, reaches_itself, reaches_through }
import ./ordered { Direction, Meeting, OrderedGraph, has_edges, leads_on }

// Each landmark has one bit of a word.
type Slot = Int where 0 <= it < 64

// What's known is always true, since the graph only grows, but it leaves out the later edges.
pub type Landmarks {
  // For each node, the landmarks that it reaches, and those that reach it.
  ahead: List<u64> = [],
  behind: List<u64> = [],
  // The oldest landmark, which is the next to be replaced.
  next_slot: Slot = 0,
  // How much more the searches have to cost before another landmark is worth its own cost.
  debt: Size = 0,
  // The node in each slot.
  nodes: ProofOnly<List<Size>> = proof_only(List.filled(64, 0)),
}
  claim @ahead.size == @behind.size and @nodes.size == 64

pub fn Landmarks.new() -> Landmarks {
  claim result.are_true_of([])

  Landmarks {}
}

// Returns true only if the graph leads from some node of the path back to an earlier one.
pub fn Landmarks.show_way_back(
  self,
  path: [Size],
  positions: Map<Size, Size>,
  edges: ProofOnly<List<Edge>>,
) -> Bool {
  proved require @are_true_of(edges)
  claim if result { has_way_back(path, positions, edges) }

  var behind_earlier: u64 = 0
  for at, name in path {
    invariant every slot in 0..64 {
      if has_bit(behind_earlier, slot) { reaches_any(@nodes[slot], path[..at], positions, edges) }
    }

    node = positions.get(name) else continue
    if node >= @ahead.size { continue }
    if (@ahead[node] & behind_earlier) != 0 {
      prove every slot in 0..64 {
        if has_bit(@ahead[node], slot) and has_bit(behind_earlier, slot) {
          reaches_any(node, path[..at], positions, edges)
        }
      } by {
        reaches_any_through(node, @nodes[slot], path[..at], positions, edges)
      }

      return true
    }

    behind_earlier |= @behind[node]
  }

  false
}

// Makes the meeting's node a landmark, once searches have paid for the last one. A landmark costs
// about the number of the graph's nodes and edges, which is `size`.
pub fn Landmarks.learn_from(edit self, meeting: Meeting, graph: OrderedGraph, size: Size) {
  proved require @are_true_of(graph.edges)
  claim @are_true_of(graph.edges)

  @debt = max(@debt - meeting.effort, 0)
  if @debt > 0 or meeting.node >= graph.orders.size { return }
  mark_from(
    meeting.node,
    @next_slot,
    graph.predecessors,
    edit @ahead,
    proof_only(:backward),
    graph.edges,
  )
  mark_from(
    meeting.node,
    @next_slot,
    graph.successors,
    edit @behind,
    proof_only(:forward),
    graph.edges,
  )
  @nodes = proof_only(@nodes.with_item_at(@next_slot, meeting.node))
  @next_slot = (@next_slot + 1) % 64
  @debt = size
}

// Gives the slot's bit to just the nodes that `start` leads to.
fn mark_from(
  start: Size,
  slot: Slot,
  neighbors: [List<Size>],
  edit marks: List<u64>,
  direction: ProofOnly<Direction>,
  edges: ProofOnly<List<Edge>>,
) {
  proved require start < neighbors.size and has_edges(neighbors, edges, direction)
  claim marks.size == max(old marks.size, neighbors.size)
  claim every node, mark in marks {
    if has_bit(mark, slot) { direction.leads(edges, start, node) }
  }

  claim every node, mark in marks {
    every other in 0..64 {
      if other != slot and has_bit(mark, other) { has_bit((old marks).get(node) else 0, other) }
    }
  }

  is_found = find_all(start, neighbors, direction, edges)
  marks.grow_to(neighbors.size, 0)
  for node in 0..marks.size {
    marks[node] = with_bit(marks[node], slot, is_found.get(node) == true)
  }
}

// Says for each node whether `start` leads to it.
fn find_all(
  start: Size,
  neighbors: [List<Size>],
  direction: ProofOnly<Direction>,
  edges: ProofOnly<List<Edge>>,
) -> List<Bool> {
  proved require start < neighbors.size and has_edges(neighbors, edges, direction)
  claim every node, is_found in result { not is_found or direction.leads(edges, start, node) }

  proof reaches_itself(edges, start)
  var is_found = List.filled(neighbors.size, false), waiting: List<Size> = [start]
  is_found[start] = true
  while not waiting.is_empty() {
    invariant every node, mark in is_found { not mark or direction.leads(edges, start, node) }
    decreases waiting.size + is_found.count(mark => not mark)

    node = waiting.remove(waiting.size - 1)
    spec left = waiting.size + is_found.count(mark => not mark)
    for next in neighbors[node] {
      invariant is_found.size == neighbors.size
        and every other in waiting { is_found.get(other) == true }
      invariant waiting.size + is_found.count(mark => not mark) == left

      proof leads_on(direction, edges, start, node, next)
      if not is_found[next] {
        is_found[next] = true
        waiting.push(next)
      }
    }
  }

  is_found
}

fn with_bit(word: u64, slot: Slot, is_set: Bool) -> u64 {
  claim every other in 0..64 {
    has_bit(result, other) == if other == slot { is_set } else { has_bit(word, other) }
  }

  bit = u64(1) << slot
  if is_set { word | bit } else { word & ~bit }
}

// Each bit that's set stands for a real way to or from its landmark.
pub spec fn Landmarks.are_true_of(self, edges: [Edge]) -> Bool {
  every node in 0..@ahead.size {
    every slot in 0..64 {
      (not has_bit(@ahead[node], slot) or reaches(edges, node, @nodes[slot]))
        and (not has_bit(@behind[node], slot) or reaches(edges, @nodes[slot], node))
    }
  }
}

pub spec fn has_way_back(path: [Size], positions: Map<Size, Size>, edges: [Edge]) -> Bool {
  any at, name in path {
    positions.get(name) is some(node) and reaches_any(node, path[..at], positions, edges)
  }
}

pub spec fn reaches_any(
  start: Size,
  names: [Size],
  positions: Map<Size, Size>,
  edges: [Edge],
) -> Bool {
  any name in names {
    positions.get(name) is some(node) and reaches(edges, start, node)
  }
}
