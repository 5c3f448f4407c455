part of index

pub spec fn is_beginning(part: [u8], whole: [u8]) -> Bool { appears_at(whole, part, 0) }

pub spec fn is_ending(part: [u8], whole: [u8]) -> Bool {
  appears_at(whole, part, whole.size - part.size)
}

pub spec fn Index.is_of(self, strings: [[u8]]) -> Bool {
  @all.size == strings.size and every i in 0..strings.size { @all[i] == strings[i] }
}

// Every node's level has been begun.
pub spec fn Index.is_whole(self) -> Bool {
  @has_levels() and every bytes in @spelled { bytes.size < @level_starts.size }
}

spec fn Index.has_levels(self) -> Bool {
  every length, start in @level_starts {
    start <= @nodes.size and every id, bytes in @spelled { (start <= id) == (length <= bytes.size) }
  }
}

// The first so many nodes have true children, and the last of them has all the newest nodes.
spec fn Index.has_children(self, count: Int) -> Bool {
  count == 0
    or (0 < count <= @nodes.size
      and @has_children_up_to(count - 2)
      and @are_children(count - 1, @nodes.size))
}

// The only change is that nodes of this length were added.
spec fn are_added(before: [List<u8>], after: [List<u8>], length: Int) -> Bool {
  before.size <= after.size and every id, bytes in after {
    if id < before.size { bytes == before[id] } else { bytes.size == length }
  }
}

spec fn Index.has_children_up_to(self, last: Int) -> Bool {
  last + 1 < @nodes.size
    and every id in 0..last + 1 { @are_children(id, @nodes[id + 1].first_child) }
}

spec fn Index.are_children(self, parent: Int, end: Int) -> Bool {
  require 0 <= parent < @nodes.size

  end <= @nodes.size and every child in Int(@nodes[parent].first_child)..end {
    @spelled[child] == @spelled[parent] + [@last_bytes[child]]
  }
}
