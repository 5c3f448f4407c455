part of free_room

proof fn root_is_largest(free: FreeRoom, end: Int) {
  require 0 <= end <= free.nodes.size

  claim every node in 1..end { free.nodes[node] <= free.nodes[1] }

  if end > 2 {
    root_is_largest(free, end - 1)
    prove is_larger_child(free.nodes, (end - 1) / 2)
  }
}
