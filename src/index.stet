// An index of overlaps: a trie of all the strings, with Aho-Corasick suffix links.
//
// There's a node for each distinct beginning of a string. Its suffix link leads to the longest of
// its own endings that also begins some string. So the links from a whole string visit every
// overlap that its end has with any beginning, longest first. Building it takes linear time.
//
// Nodes are numbered by length, and then in byte order. So a node's children are neighbors, the
// short nodes that most links lead to share a few cache lines, and a higher node is never shorter.

pub type NodeId = u32

// The node of no bytes, where every chain of links ends.
pub const root: NodeId = 0

const prefetch_distance = 16

// The strings are known by their positions in the sorted list, so those with the same beginning
// are a range, `first..end`. A node's children run up to the next node's first child.
type Node { first: u32, end: u32, first_child: NodeId = 0, link: NodeId = root }

pub type Index {
  nodes: List<Node>,
  last_bytes: List<u8>,  // Kept apart from the nodes, so that a search for a child is a scan.
  level_starts: List<NodeId>,  // The first node of each length.
  pub readonly leaves: List<NodeId>,  // The node of each whole string.
}

// The strings have to be sorted, and none may be empty or begin with another.
pub fn Index.new(strings: [[u8]]) -> Index {
  var index = Index {
    nodes: [Node { first: 0, end: u32(strings.size) }],
    last_bytes: [0],
    level_starts: [],
    leaves: List.filled(strings.size, root),
  }

  total_size = strings.sum(string => string.size)
  index.nodes.reserve(total_size)
  index.last_bytes.reserve(total_size)

  var level_start = 0
  while level_start < index.nodes.size {
    length = index.level_starts.size
    level_end = index.nodes.size
    index.level_starts.push(u32(level_start))
    for parent in level_start..level_end { index.add_children(u32(parent), length, strings) }
    level_start = level_end
  }

  index
}

// Splits the parent's strings by the byte that follows their first `length`.
inline fn Index.add_children(edit self, parent: NodeId, length: Int, strings: [[u8]]) {
  @nodes[parent].first_child = u32(@nodes.size)
  node = @nodes[parent]
  var first = node.first
  while first < node.end {
    // Each string is in a different cache line, and those just ahead are read next.
    if strings.get(first + prefetch_distance) is some(ahead) { ahead.prefetch(length) }
    byte = strings[first].get(length) else {
      @leaves[first] = parent
      return
    }

    var end = first + 1
    while end < node.end and strings[end][length] == byte { end += 1 }
    link = if parent == root { root } else { @longest_extension(node.link, byte) }
    @nodes.push(Node { first, end, link })
    @last_bytes.push(byte)
    first = end
  }
}

// Returns the longest node that's an ending of `start` followed by the byte.
inline fn Index.longest_extension(self, start: NodeId, byte: u8) -> NodeId {
  var id = start
  loop {
    first_child = @nodes[id].first_child
    children = @last_bytes[first_child..@nodes[id + 1].first_child]
    if children.find(byte) is some(at) { return first_child + u32(at) }
    if id == root { return root }
    id = @nodes[id].link
  }
}

// Returns the longest shorter ending of the node that begins some string.
pub fn Index.link(self, id: NodeId) -> NodeId { @nodes[id].link }

pub fn Index.length(self, id: NodeId) -> Int {
  @level_starts.partition_point(start => start <= id) - 1
}

// Returns the range of the strings that begin with the node's bytes.
pub fn Index.strings_from(self, id: NodeId) -> (Int, Int) { (@nodes[id].first, @nodes[id].end) }

// A place in a longer string.
pub data Inside { host: u32, offset: u32 }

// The guest is really there.
pub spec fn Inside.has(self, guest: Int, strings: [List<u8>]) -> Bool {
  0 <= guest < strings.size
    and @host < strings.size
    and strings[guest].size < strings[@host].size
    and appears_at(strings[@host], strings[guest], @offset)
}

pub spec fn are_true_hosts(hosts: [Inside?], strings: [List<u8>]) -> Bool {
  hosts.size == strings.size and every guest, host in hosts {
    if host is some(place) { place.has(guest, strings) }
  }
}

// Returns, for each string, a place where it's found whole inside another, if there is one.
//
// Such a string is on the chain of links from the node where it ends in its host, so some node
// links straight to it. That makes one look at each link enough.
pub fn Index.find_hosts(self) -> List<Inside?> {
  var hosts = List<Inside?>.filled(@leaves.size, none)
  for id, node in @nodes {
    if node.link == root { continue }
    guest = @nodes[node.link].first
    if @leaves[guest] == node.link and hosts[guest] is none {
      hosts[guest] = Inside { host: node.first, offset: u32(@length(u32(id)) - @length(node.link)) }
    }
  }

  hosts
}
