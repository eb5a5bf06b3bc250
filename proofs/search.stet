// What a search knows at each step.

part of ordered

spec fn Search.is_idle(self, direction: Direction, node_count: Int) -> Bool {
  @direction == direction
    and @visited.size == 0
    and @waiting.size == 0
    and @is_found.size == node_count
    and every is_found in @is_found { not is_found }
}
