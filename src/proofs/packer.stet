part of packer

// Each string is where its start says, with nothing left to add, or else it all may be added yet.
spec fn are_laid(strings: [List<u8>], left: [Int], data: [u8], starts: [u32]) -> Bool {
  strings.size == left.size == starts.size and every i, string in strings {
    if left[i] == 0 { appears_at(data, string, starts[i]) } else { left[i] == string.size }
  }
}

// These are the strings that have hosts, each with its own.
spec fn lists_guests(guests: [(Int, Inside)], hosts: [Inside?]) -> Bool {
  (every pair in guests { 0 <= pair.0 < hosts.size and hosts[pair.0] == pair.1 })
    and every guest, host in hosts {
      host is none or any pair in guests { pair.0 == guest }
    }
}
