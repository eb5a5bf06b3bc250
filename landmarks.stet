// Remembers which nodes of a growing graph reach a few chosen nodes, and which are reached by them.
//
// Once a graph is crowded, most paths are refused, and their cycles tend to pass through the same
// few nodes. So a node where one cycle was found can refuse many more paths, with no search.

import ./ordered { Meeting, OrderedGraph }

// Each landmark has one bit of a word.
type Slot = Int where 0 <= it < 64

// What's known is always true, since the graph only grows, but it leaves out the later edges.
pub type Landmarks {
  // For each node, the landmarks that it reaches, and those that reach it.
  ahead: List<u64> = [],
  behind: List<u64> = [],
  // The oldest landmark, which is the next to be replaced.
  next_slot: Slot = 0,
  // How much more the searches have to cost before another landmark is worth its own cost.
  debt: Size = 0,
}

pub fn Landmarks.new() -> Landmarks { Landmarks {} }

// Returns true only if the graph leads from some node of the path back to an earlier one.
pub fn Landmarks.show_way_back(self, path: [Size], positions: Map<Size, Size>) -> Bool {
  var behind_earlier: u64 = 0
  for name in path {
    node = positions.get(name) else continue
    if node >= @ahead.size { continue }
    if (@ahead[node] & behind_earlier) != 0 { return true }
    behind_earlier |= @behind[node]
  }

  false
}

// Makes the meeting's node a landmark, once searches have paid for the last one. A landmark costs
// about the number of the graph's nodes and edges, which is `size`.
pub fn Landmarks.learn_from(edit self, meeting: Meeting, graph: OrderedGraph, size: Size) {
  @debt = max(@debt - meeting.effort, 0)
  if @debt > 0 or meeting.node >= graph.orders.size { return }
  mark_from(meeting.node, @next_slot, graph.predecessors, edit @ahead)
  mark_from(meeting.node, @next_slot, graph.successors, edit @behind)
  @next_slot = (@next_slot + 1) % 64
  @debt = size
}

// Gives the slot's bit to just the nodes that `start` leads to.
fn mark_from(start: Size, slot: Slot, neighbors: [List<Size>], edit marks: List<u64>) {
  bit = u64(1) << slot
  for edit mark in marks { mark &= ~bit }
  marks.grow_to(neighbors.size, 0)
  marks[start] |= bit
  var waiting: List<Size> = [start]
  while waiting.pop() is some(node) {
    for next in neighbors[node] {
      if (marks[next] & bit) == 0 {
        marks[next] |= bit
        waiting.push(next)
      }
    }
  }
}
