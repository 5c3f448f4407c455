// How much room each bank has left. A ROM may have as many banks as assets, so the lowest bank with
// enough room is found in a tree, and not by trying each.

// Node 1 is the root, and node n has the larger of its children, 2n and 2n + 1. The second half of
// the nodes are the banks.
pub type FreeRoom { depth: Depth, nodes: List<u32> }

type Depth = Int where 0 <= it <= 32

// At first, no bank has any room.
pub fn FreeRoom.new(max_banks: u32) -> FreeRoom {
  var depth: Depth = 0
  while (1 << depth) < Int(max_banks) { depth += 1 }
  FreeRoom { depth, nodes: List.filled(2 << depth, u32(0)) }
}

pub fn FreeRoom.set(edit self, bank: Int, room: u32) {
  require 0 <= bank < (1 << @depth)

  var node = (1 << @depth) + bank
  @nodes[node] = room
  while node > 1 {
    node /= 2
    @nodes[node] = max(@nodes[2 * node], @nodes[2 * node + 1])
  }
}

pub fn FreeRoom.lowest_with(self, room: u32) -> Int? {
  if @nodes[1] < room { return none }
  var node = 1
  for _ in 0..@depth {
    node = if @nodes[2 * node] >= room { 2 * node } else { 2 * node + 1 }
  }

  node - (1 << @depth)
}
