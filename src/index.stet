// An index of overlaps: a trie of all the strings, with Aho-Corasick suffix links.
//
// There's a node for each distinct beginning of a string. Its suffix link leads to the longest of
// its own endings that also begins some string. So the links from a whole string visit every
// overlap that its end has with any beginning, longest first. Building it takes linear time.
//
// Nodes are numbered by length, and then in byte order. So a node's children are neighbors, the
// short nodes that most links lead to share a few cache lines, and a higher node is never shorter.

part proofs/index

import ./hosts { Inside, are_true_hosts }

pub type NodeId = u32

// The node of no bytes, where every chain of links ends.
pub const root: NodeId = 0

const prefetch_distance = 16

// The strings are known by their positions in the sorted list, so those with the same beginning
// are a range, `first..end`. A node's children run up to the next node's first child.
type Node { first: u32, end: u32, first_child: NodeId = 0, link: NodeId = root }

pub type Index {
  nodes: List<Node>,
  last_bytes: List<u8>,  // Kept apart from the nodes, so that a search for a child is a scan.
  level_starts: List<NodeId>,  // The first node of each length.
  pub readonly leaves: List<NodeId>,  // The node of each whole string.
  pub readonly all: ProofOnly<List<List<u8>>>,  // The bytes of each string.
  pub readonly spelled: ProofOnly<List<List<u8>>>,  // The bytes of each node.
}
  claim @nodes.size == @spelled.size == @last_bytes.size and @leaves.size == @all.size
  claim @nodes.size > 0 and @spelled[root].size == 0 and @nodes[root].link == root
  claim every id, node in @nodes {
    node.end <= @all.size and (id == root or node.first < node.end)
  }
  claim every id, node in @nodes {
    every string in Int(node.first)..Int(node.end) { is_beginning(@spelled[id], @all[string]) }
  }
  claim every id, node in @nodes {
    id == root
      or (node.link < id
        and @spelled[node.link].size < @spelled[id].size
        and is_ending(@spelled[node.link], @spelled[id]))
  }
  claim every string, leaf in @leaves {
    leaf < @nodes.size and (leaf == root or @spelled[leaf] == @all[string])
  }

// The strings have to be sorted, and none may be empty or begin with another.
pub fn Index.new(strings: [[u8]]) -> Index {
  claim result.is_of(strings) and result.is_whole()

  var index = Index {
    nodes: [Node { first: 0, end: u32(strings.size) }],
    last_bytes: [0],
    level_starts: [],
    leaves: List.filled(strings.size, root),
    all: proof_only(strings.map(string => copy string)),
    spelled: proof_only([[]]),
  }

  total_size = strings.sum(string => string.size)
  index.nodes.reserve(total_size)
  index.last_bytes.reserve(total_size)

  var level_start = 0
  while level_start < index.nodes.size {
    invariant every id, bytes in index.spelled {
      if id < level_start {
        bytes.size < index.level_starts.size
      } else {
        bytes.size == index.level_starts.size
      }
    }

    length = index.level_starts.size
    level_end = index.nodes.size
    index.level_starts.push(u32(level_start))
    for parent in level_start..level_end {
      invariant every id, bytes in index.spelled {
        if id < level_start {
          bytes.size < length
        } else {
          bytes.size == length + Int(id >= level_end)
        }
      }

      index.add_children(u32(parent), length, strings)
    }

    level_start = level_end
  }

  index
}

// Splits the parent's strings by the byte that follows their first `length`.
inline fn Index.add_children(edit self, parent: NodeId, length: Int, strings: [[u8]]) {
  proved require parent < @nodes.size and @spelled[parent].size == length
  proved require @is_of(strings) and @has_children(parent)

  claim @all == old @all and @level_starts == old @level_starts and @has_children(parent + 1)
  claim are_added(old @spelled, @spelled, length + 1)

  @nodes[parent].first_child = u32(@nodes.size)
  node = @nodes[parent]
  var first = node.first
  while first < node.end {
    invariant @all == old @all and @level_starts == old @level_starts and first >= node.first
    invariant are_added(old @spelled, @spelled, length + 1)
    invariant @nodes[parent] == node and @has_children(parent + 1)

    // Each string is in a different cache line, and those just ahead are read next.
    if strings.get(first + prefetch_distance) is some(ahead) { ahead.prefetch(length) }
    byte = strings[first].get(length) else {
      @leaves[first] = parent
      return
    }

    var end = first + 1
    while end < node.end and strings[end][length] == byte {
      invariant first < end <= node.end
      invariant every string in Int(first)..Int(end) {
        length < @all[string].size and @all[string][length] == byte
      }

      end += 1
    }

    link = if parent == root { root } else { @longest_extension(node.link, byte) }
    @nodes.push(Node { first, end, link })
    @last_bytes.push(byte)
    @spelled = proof_only(@spelled + [@spelled[parent] + [byte]])
    first = end
  }
}

// Returns the longest node that's an ending of `start` followed by the byte.
inline fn Index.longest_extension(self, start: NodeId, byte: u8) -> NodeId {
  proved require @has_children_up_to(start)

  claim result < @nodes.size and is_ending(@spelled[result], @spelled[start] + [byte])

  var id = start
  loop {
    invariant id <= start and is_ending(@spelled[id], @spelled[start])

    first_child = @nodes[id].first_child
    children = @last_bytes[first_child..@nodes[id + 1].first_child]
    if children.find(byte) is some(at) { return first_child + u32(at) }
    if id == root { return root }
    id = @nodes[id].link
  }
}

// Returns the longest shorter ending of the node that begins some string.
pub fn Index.link(self, id: NodeId) -> NodeId {
  claim id < @spelled.size and result <= id and is_ending(@spelled[result], @spelled[id])

  @nodes[id].link
}

pub fn Index.length(self, id: NodeId) -> Int {
  claim if @is_whole() and id < @spelled.size { result == @spelled[id].size }

  @level_starts.partition_point(start => start <= id) - 1
}

// Returns the range of the strings that begin with the node's bytes.
pub fn Index.strings_from(self, id: NodeId) -> (Int, Int) { (@nodes[id].first, @nodes[id].end) }

// Returns, for each string, a place where it's found whole inside another, if there is one.
//
// Such a string is on the chain of links from the node where it ends in its host, so some node
// links straight to it. That makes one look at each link enough.
pub fn Index.find_hosts(self) -> List<Inside?> {
  proved require @is_whole()

  claim are_true_hosts(result, @all)

  var hosts = List<Inside?>.filled(@leaves.size, none)
  for id, node in @nodes {
    if node.link == root { continue }
    guest = @nodes[node.link].first
    if @leaves[guest] == node.link and hosts[guest] is none {
      hosts[guest] = Inside { host: node.first, offset: u32(@length(u32(id)) - @length(node.link)) }
    }
  }

  hosts
}
