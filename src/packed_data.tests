test "any stretch reads as it would from the joined pieces" {
  var data = PackedData("dragontail", 0)
  for (source, size) in [(6, 4), (0, 1), (1, 5), (1, 3)] { data.add(u32(source), u32(size)) }
  whole = "taildragonrag".bytes
  for to in 0..=whole.size {
    for from in 0..=to {
      expect data.bytes(from, to) == whole[from..to]
      for start in 0..=whole.size {
        expect data.has_at(u32(start), whole[from..to])
          == whole[start..].starts_with(whole[from..to])
      }
    }
  }
}
