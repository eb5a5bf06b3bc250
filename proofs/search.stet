// What a search knows at each step.

part of ordered

spec fn Search.is_idle(self, direction: Direction, node_count: Int) -> Bool {
  @direction == direction
    and @visited.size == 0
    and @waiting.size == 0
    and @is_found.size == node_count
    and every is_found in @is_found { not is_found }
}

spec fn Search.is_waiting(self, node: Int) -> Bool {
  any stop in @waiting.items() { stop.node == node }
}

// The nodes that are marked as found are just those that are visited or waiting, and each only
// once.
spec fn Search.is_tidy(self) -> Bool {
  @visited.all_distinct(node => node)
    and @waiting.items().all_distinct(stop => stop.node)
    and (every node in @visited { @is_found.get(node) == true })
    and (every stop in @waiting.items() {
      @is_found.get(stop.node) == true and not @visited.has(stop.node)
    })
    and every node, is_found in @is_found {
      not is_found or @visited.has(node) or @is_waiting(node)
    }
}

// The visited nodes are in order of height, and none is above one that's waiting.
spec fn Search.is_sorted(self, orders: [Order]) -> Bool {
  @is_found.size == orders.size
    and is_heap(@waiting.items(), is_lower)
    and (every node in @visited { node < orders.size })
    and (every stop in @waiting.items() {
      stop.node < orders.size and stop.height == @direction.height(orders[stop.node])
    })
    and (every j in 0..@visited.size {
      every i in 0..j {
        @direction.height(orders[@visited[i]]) <= @direction.height(orders[@visited[j]])
      }
    })
    and every node in @visited {
      every stop in @waiting.items() { @direction.height(orders[node]) <= stop.height }
    }
}

// Each neighbor of a visited node has been found.
spec fn Search.is_closed(self, edges: [Edge]) -> Bool {
  every edge in edges {
    if @visited.has(@direction.near_end(edge)) { @is_found.get(@direction.far_end(edge)) == true }
  }
}

spec fn Search.is_led_from(self, start: Size, edges: [Edge]) -> Bool {
  @is_found.get(start) == true
    and every node, is_found in @is_found { not is_found or @direction.leads(edges, start, node) }
}

spec fn Search.is_under_way(self, start: Size, orders: [Order], edges: [Edge]) -> Bool {
  @is_tidy() and @is_sorted(orders) and @is_closed(edges) and @is_led_from(start, edges)
}

// No node has been found by both searches.
spec fn are_apart(a: [Bool], b: [Bool]) -> Bool {
  a.size == b.size and every node in 0..a.size { not (a[node] and b[node]) }
}

// The node is now above the floor. If it moved at all, it went up, but not past the ceiling.
spec fn Direction.is_raised(self, before: Order, after: Order, floor: Int, ceiling: Int) -> Bool {
  floor < @height(after) and (after == before or @height(before) < @height(after) <= ceiling)
}

// Of the first `count` visited nodes, one that was below another still is.
spec fn Search.keeps_order(self, count: Int, before: [Order], after: [Order]) -> Bool {
  require 0 <= count <= @visited.size and after.size == before.size
  require every node in @visited { node < before.size }

  every j in 0..count {
    every i in 0..j {
      if @direction.height(before[@visited[i]]) < @direction.height(before[@visited[j]]) {
        @direction.height(after[@visited[i]]) < @direction.height(after[@visited[j]])
      }
    }
  }
}

// An edge from a visited node leads to another, or to one that's waiting above the ceiling. Any
// other edge starts where it did, and ends no lower.
proof fn order_is_mended(
  search: Search,
  floor: Int,
  ceiling: Int,
  before: [Order],
  after: [Order],
  edges: [Edge],
) {
  require search.is_tidy(), search.is_sorted(before), search.is_closed(edges)
  require is_topological(before, edges), after.size == before.size
  require every stop in search.waiting.items() { ceiling < stop.height }
  require every node in 0..after.size { after[node] == before[node] or search.visited.has(node) }
  require every node in search.visited {
    search.direction.is_raised(before[node], after[node], floor, ceiling)
  }

  require search.keeps_order(search.visited.size, before, after)
  claim is_topological(after, edges)
}
