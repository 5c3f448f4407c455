part of checksum

spec fn times_x(a: u32, power: Int) -> u32 { Crc.shift_bits(a, 0xedb8_8320, power) }

// The product of `b` and the lowest `count` terms of `a`.
spec fn product_of(a: u32, b: u32, count: Int) -> u32 {
  require count <= 32
  decreases count

  if count <= 0 { return 0 }
  product_of(a, b, count - 1)
    ^ (if (a >> (32 - count)) & 1 == 1 { times_x(b, count - 1) } else { 0 })
}

proof fn one_moves_down(power: Int) {
  require 0 <= power < 32
  decreases power

  claim times_x(one, power) == one >> power

  if power > 0 { one_moves_down(power - 1) }
}

spec fn lowest_terms(a: u32, count: Int) -> u32 {
  require 0 <= count <= 32

  a & ~u32.wrap(u64(0xffff_ffff) >> count)
}

proof fn part_product_by_power(a: u32, power: Int, count: Int) {
  require power >= 0, 0 <= count <= 32
  decreases count

  claim product_of(a, times_x(one, power), count) == times_x(lowest_terms(a, count), power)

  if count == 0 {
    crc.shift_bits_zero(polynomial, power)
  } else {
    part_product_by_power(a, power, count - 1)
    one_moves_down(count - 1)
    crc.shift_bits_add(one, polynomial, power, count - 1)
    crc.shift_bits_add(one, polynomial, count - 1, power)
    crc.shift_bits_xor(lowest_terms(a, count - 1), one >> (count - 1), polynomial, power)
    prove lowest_terms(a, count)
      == lowest_terms(a, count - 1)
        ^ (if (a >> (32 - count)) & 1 == 1 { one >> (count - 1) } else { 0 }) by bits
  }
}

proof fn product_by_power(a: u32, power: Int) {
  require power >= 0

  claim product_of(a, times_x(one, power), 32) == times_x(a, power)

  part_product_by_power(a, power, 32)
}

proof fn next_bit(size: Size, bit: Int) {
  require 0 <= bit < 60

  claim size % (1 << (bit + 1))
    == size % (1 << bit) + (if (size >> bit) & 1 == 1 { 1 << bit } else { 0 })
}

// What a checksum begins with is only multiplied by x to the 8th for each byte.
proof fn start_is_shifted(start: u32, data: [u8], count: Int) {
  require 0 <= count <= data.size
  decreases count

  claim Crc.register_after(~start, polynomial, data, count)
    == Crc.register_after(~u32(0), polynomial, data, count) ^ times_x(start, 8 * count)

  if count > 0 {
    start_is_shifted(start, data, count - 1)
    plain = Crc.register_after(~u32(0), polynomial, data, count - 1) ^ u32(data[count - 1])
    crc.shift_bits_xor(plain, times_x(start, 8 * count - 8), polynomial, 8)
    crc.shift_bits_add(start, polynomial, 8 * count - 8, 8)
  }
}
