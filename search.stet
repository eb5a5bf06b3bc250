// One of the two searches that an edge sets off when it leads backward in the order.

part of ordered

type Direction = forward | backward

// A node's height is its order for a forward search, and the opposite for a backward one. So either
// search only ever climbs. The same call turns a height back into an order.
fn Direction.height(self, order: Order) -> Order {
  if self is :forward { order } else { -order }
}

data Stop { height: Order, node: Size }

fn is_lower(a: Stop, b: Stop) -> Bool { a.height < b.height }

// It visits the nodes that it finds from the lowest up.
type Search {
  direction: Direction,
  visited: List<Size> = [],
  waiting: Heap<Stop> = Heap(),
  // For each node, whether it has been visited or is waiting.
  is_found: List<Bool> = [],
}

fn Search.find(edit self, node: Size, orders: [Order]) {
  @is_found[node] = true
  @waiting.push(Stop { height: @direction.height(orders[node]), node }, is_lower)
}

fn Search.found_count(self) -> Int { @visited.size + @waiting.size }

// The search has visited every node below this height that it can reach.
fn Search.frontier(self) -> Int { @waiting.peek()?.height else order_limit }

// Finds the neighbors of the lowest node that's waiting. If the other search has found one of them,
// it stops and returns that one.
fn Search.visit_next(
  edit self,
  neighbors: [List<Size>],
  orders: [Order],
  is_found_by_other: [Bool],
) -> Size? {
  stop = @waiting.pop(is_lower) else panic("a node is waiting")
  @visited.push(stop.node)
  for next in neighbors[stop.node] {
    if @is_found[next] { continue }
    if is_found_by_other[next] { return next }
    @find(next, orders)
  }

  none
}

// Raises the visited nodes above this height, keeping their order. None is ever lowered, since the
// search hasn't seen what else leads to it.
fn Search.move_past(self, start: Int, gap: Int, edit orders: List<Order>) {
  var height = start
  for node in @visited {
    height += gap
    orders[node] = @direction.height(max(height, @direction.height(orders[node])))
  }
}

fn Search.reset(edit self) {
  for node in @visited { @is_found[node] = false }
  for stop in @waiting.unordered() { @is_found[stop.node] = false }
  @visited.clear()
  @waiting.clear()
}
