part of free_room

// No node before `end` has more room than the root.
proof fn root_is_largest(free: FreeRoom, end: Int) {
  require 0 <= end <= free.nodes.size

  claim every node in 1..end { free.nodes[node] <= free.nodes[1] }

  if end > 2 { root_is_largest(free, end - 1) }
}
