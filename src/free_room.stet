// How much room each bank has left. A ROM may have as many banks as assets, so the lowest bank with
// enough room is found in a tree, and not by trying each.

part proofs/free_room

// Node 1 is the root, and node n has the larger of its children, 2n and 2n + 1. The second half of
// the nodes are the banks.
pub type FreeRoom { depth: Depth, nodes: List<u32> }
  claim @nodes.size == 2 * (1 << @depth)
  claim every node in 1..(1 << @depth) { is_larger_child(@nodes, node) }

type Depth = Int where 0 <= it <= 32

spec fn is_larger_child(nodes: [u32], node: Int) -> Bool {
  0 <= 2 * node < nodes.size - 1 and nodes[node] == max(nodes[2 * node], nodes[2 * node + 1])
}

// The room in each bank.
pub spec fn FreeRoom.rooms(self) -> [u32] { @nodes[1 << @depth..] }

// At first, no bank has any room.
pub fn FreeRoom.new(max_banks: u32) -> FreeRoom {
  claim result.rooms().size >= max_banks and every room in result.rooms() { room == 0 }

  var depth: Depth = 0
  while (1 << depth) < Int(max_banks) { depth += 1 }
  FreeRoom { depth, nodes: List.filled(2 << depth, u32(0)) }
}

pub fn FreeRoom.set(edit self, bank: Int, room: u32) {
  require 0 <= bank < (1 << @depth)

  claim @rooms() == (old self).rooms().with_item_at(bank, room)

  var node = (1 << @depth) + bank
  @nodes[node] = room
  while node > 1 {
    // Only the node's parent may be out of date.
    invariant every other in 1..(1 << @depth) {
      other == node / 2 or is_larger_child(@nodes, other)
    }

    node /= 2
    @nodes[node] = max(@nodes[2 * node], @nodes[2 * node + 1])
  }
}

pub fn FreeRoom.lowest_with(self, room: u32) -> Int? {
  claim result == @rooms().find_where(left => left >= room)

  proof root_is_largest(self, @nodes.size)
  if @nodes[1] < room { return none }
  var node = 1
  for level in 0..@depth {
    // The node is the first on its level that has enough.
    invariant (1 << level) <= node < 2 * (1 << level)
      and node < @nodes.size
      and @nodes[node] >= room
    invariant every earlier in (1 << level)..node { @nodes[earlier] < room }

    node = if @nodes[2 * node] >= room { 2 * node } else { 2 * node + 1 }
  }

  node - (1 << @depth)
}
