// One of the two searches that an edge sets off when it leads backward in the order.

part of ordered

pub type Direction = forward | backward

// A node's height is its order for a forward search, and the opposite for a backward one. So either
// search only ever climbs. The same call turns a height back into an order.
fn Direction.height(self, order: Order) -> Order {
  if self is :forward { order } else { -order }
}

data Stop { height: Order, node: Size }

fn is_lower(a: Stop, b: Stop) -> Bool { a.height < b.height }

// It visits the nodes that it finds from the lowest up.
type Search {
  direction: Direction,
  visited: List<Size> = [],
  waiting: Heap<Stop> = Heap(),
  // For each node, whether it has been visited or is waiting.
  is_found: List<Bool> = [],
}

fn Search.find(edit self, node: Size, orders: [Order]) {
  proved require @is_tidy() and @is_sorted(orders) and node < orders.size and not @is_found[node]
  proved require every other in @visited {
    @direction.height(orders[other]) <= @direction.height(orders[node])
  }

  claim @direction == old @direction and @visited == old @visited
  claim @is_found == (old @is_found).with_item_at(node, true)
  claim @is_tidy()
  claim @is_sorted(orders)

  stop = Stop { height: @direction.height(orders[node]), node }
  @is_found[node] = true
  @waiting.push(stop, is_lower)
}

// Marks the lowest node that's waiting as visited, and returns it.
fn Search.take_lowest(edit self, orders: [Order]) -> Size {
  proved require @is_tidy() and @is_sorted(orders) and not @waiting.is_empty()
  claim @direction == old @direction and @is_found == old @is_found
  claim @visited == old @visited + [result]
  claim @is_tidy()
  claim @is_sorted(orders)

  stop = @waiting.pop(is_lower) else panic("a node is waiting")
  @visited.push(stop.node)
  stop.node
}

fn Search.found_count(self) -> Int { @visited.size + @waiting.size }

// The search has visited every node below this height that it can reach.
fn Search.frontier(self) -> Int { @waiting.peek()?.height else order_limit }

// Finds the neighbors of the lowest node that's waiting. If the other search has found one of them,
// it stops and returns that one.
fn Search.visit_next(
  edit self,
  neighbors: [List<Size>],
  orders: [Order],
  is_found_by_other: [Bool],
  start: ProofOnly<Size>,
  edges: ProofOnly<List<Edge>>,
) -> Size? {
  proved require is_topological(orders, edges) and neighbors.size == orders.size
  proved require has_edges(neighbors, edges, @direction) and not @waiting.is_empty()
  proved require @is_under_way(start, orders, edges) and are_apart(@is_found, is_found_by_other)
  claim @direction == old @direction and @visited.size == old @visited.size + 1
  claim @is_tidy() and are_apart(@is_found, is_found_by_other)
  claim match result {
    some(node) => is_found_by_other.get(node) == true and @direction.leads(edges, start, node)
    none => @is_under_way(start, orders, edges)
  }

  node = @take_lowest(orders)
  for at, next in neighbors[node] {
    invariant are_apart(@is_found, is_found_by_other) and @is_led_from(start, edges)
    invariant every other, was_found in old @is_found { not was_found or @is_found[other] }
    invariant every i in 0..at { @is_found.get(neighbors[node][i]) == true }

    proof leads_on(@direction, edges, start, node, next)
    if @is_found[next] { continue }
    if is_found_by_other[next] { return next }
    @find(next, orders)
  }

  none
}

// Raises the visited nodes above the height `floor`, keeping their order. None is ever lowered,
// since the search hasn't seen what else leads to it.
fn Search.move_past(
  self,
  floor: Int,
  gap: Int,
  edit orders: List<Order>,
  edges: ProofOnly<List<Edge>>,
) {
  proved require @is_tidy() and @is_sorted(orders) and @is_closed(edges)
  proved require is_topological(orders, edges)
  proved require gap > 0 and -order_limit <= floor and floor + gap * @visited.size < @frontier()
  claim orders.size == old orders.size and is_topological(orders, edges)
  claim every node, is_found in @is_found {
    if is_found {
      @direction.height(orders[node]) > floor
    } else {
      orders[node] == (old orders)[node]
    }
  }

  spec before = orders
  var height = floor
  for at, node in @visited {
    invariant orders.size == before.size and height == floor + gap * at and floor <= height
    invariant every other in 0..orders.size {
      orders[other] == before[other] or any i in 0..at { @visited[i] == other }
    }

    invariant every i in 0..at {
      @direction.is_raised(before[@visited[i]], orders[@visited[i]], floor, height)
    }

    invariant @keeps_order(at, before, orders)

    height += gap
    orders[node] = @direction.height(max(height, @direction.height(orders[node])))
  }

  proof order_is_mended(self, floor, height, before, orders, edges)
}

fn Search.reset(edit self) {
  proved require @is_tidy()
  claim @is_idle(old @direction, old @is_found.size)

  for at, node in @visited {
    invariant every other, is_found in @is_found {
      not is_found or (any i in at..@visited.size { @visited[i] == other }) or @is_waiting(other)
    }

    @is_found[node] = false
  }

  for stop in @waiting.unordered() { @is_found[stop.node] = false }
  @visited.clear()
  @waiting.clear()
}
