// Many short strings of bytes in one buffer, which spares an allocation and a pointer for each.

import ./cartridge { TooLarge }

// Offsets have 32 bits, and the index of overlaps needs a number for each byte and one more.
pub const max_total_size = 0xffff_fffe

pub type ByteStrings {
  pub readonly bytes: List<u8> = [],  // The strings, end to end.
  pub readonly ends: List<u32> = [],  // Where each of them ends.
} where bytes.size <= max_total_size
  claim (@ends.last() else 0) == @bytes.size
  claim every j in 0..@ends.size {
    @ends[j] <= @bytes.size and every i in 0..j { @ends[i] <= @ends[j] }
  }

pub fn ByteStrings.new() -> ByteStrings { ByteStrings {} }

pub fn ByteStrings.with_room(count: Size, size: Size) -> ByteStrings {
  var all = ByteStrings {}
  all.bytes.reserve_exact(size)
  all.ends.reserve_exact(count)
  all
}

pub fn ByteStrings.of(strings: [[u8]]) -> ByteStrings fails TooLarge {
  var all = ByteStrings {}
  for string in strings { all.push(string) }
  all
}

pub inline fn ByteStrings.count(self) -> Int { @ends.size }

pub inline fn ByteStrings.start(self, index: Int) -> u32 {
  if index == 0 { 0 } else { @ends[index - 1] }
}

pub inline fn ByteStrings.at(self, index: Int) -> [u8] {
  require 0 <= index < @count()

  claim never panics

  @bytes[@start(index)..@ends[index]]
}

// For strings that were added as text.
pub inline fn ByteStrings.text_at(self, index: Int) -> Str {
  @at(index).utf8() else panic("only text was added")
}

pub fn ByteStrings.slices(self) -> List<[u8]> { List.filled_by(@count(), index => @at(index)) }

pub fn ByteStrings.push(edit self, string: [u8]) fails TooLarge { @push_joined("", string) }

// Adds one string, which is made of two parts.
pub fn ByteStrings.push_joined(edit self, first: [u8], second: [u8]) fails TooLarge {
  claim if succeeds {
    @count() == old @count() + 1
      and @at(old @count()) == first + second
      and every i in 0..old @count() { @at(i) == (old self).at(i) }
  }

  if @bytes.size + first.size + second.size > max_total_size { fail TooLarge {} }
  @bytes.extend(first)
  @bytes.extend(second)
  @ends.push(u32(@bytes.size))
}

pub fn ByteStrings.extend(edit self, more: ByteStrings) fails TooLarge {
  claim if succeeds {
    @count() == old @count() + more.count()
      and (every i in 0..old @count() { @at(i) == (old self).at(i) })
      and every i in 0..more.count() { @at(old @count() + i) == more.at(i) }
  }

  if @bytes.size + more.bytes.size > max_total_size { fail TooLarge {} }
  for end in more.ends { @ends.push(u32(@bytes.size) + end) }

  @bytes.extend(more.bytes)
}
