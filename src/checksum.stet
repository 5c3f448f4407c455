// Joins the CRC-32s of neighboring parts, so that each can be computed by itself.

part proofs/checksum

import crc { Crc }

// In a polynomial here, the highest bit stands for 1, and the lowest for x to the 31st.
const polynomial: u32 = 0xedb8_8320
const one: u32 = 1 << 31

// Returns the CRC-32 of two parts end to end. Each byte that follows the first part multiplies its
// checksum by x to the 8th.
pub fn join(first: u32, second: u32, second_size: Size) -> u32 {
  claim result == joined(first, second, second_size)

  var shifted = first, factor = one >> 8
  for bit in 0..u64(second_size).bit_width() {
    invariant factor == times_x(one, 8 * (1 << bit))
    invariant shifted == times_x(first, 8 * (second_size % (1 << bit)))

    proof product_by_power(shifted, 8 * (1 << bit))
    proof product_by_power(factor, 8 * (1 << bit))
    proof crc.shift_bits_add(first, polynomial, 8 * (second_size % (1 << bit)), 8 * (1 << bit))
    proof crc.shift_bits_add(one, polynomial, 8 * (1 << bit), 8 * (1 << bit))
    proof next_bit(second_size, bit)
    if (second_size >> bit) & 1 == 1 { shifted = multiply(shifted, factor) }
    factor = multiply(factor, factor)
  }

  shifted ^ second
}

pub spec fn joined(first: u32, second: u32, second_size: Int) -> u32 {
  times_x(first, 8 * second_size) ^ second
}

pub proof fn joined_is_whole(bytes: [u8], middle: Int, end: Int) {
  require 0 <= middle <= end <= bytes.size

  claim joined(crc.crc32_of(0, bytes[..middle]), crc.crc32_of(0, bytes[middle..end]), end - middle)
    == crc.crc32_of(0, bytes[..end])

  continues(bytes, 0, middle, end)
  start_is_shifted(crc.crc32_of(0, bytes[..middle]), bytes[middle..end], end - middle)
}

// A checksum can also be carried on from one stretch to the next.
proof fn continues(bytes: [u8], from: Int, middle: Int, to: Int) {
  require 0 <= from <= middle <= to <= bytes.size

  claim crc.crc32_of(crc.crc32_of(0, bytes[from..middle]), bytes[middle..to])
    == crc.crc32_of(0, bytes[from..to])
}

fn multiply(a: u32, b: u32) -> u32 {
  claim result == product_of(a, b, 32)

  var product = u32(0), term = b
  for power in 0..32 {
    invariant term == times_x(b, power) and product == product_of(a, b, power)

    product ^= term * ((a >> (31 - power)) & 1)
    term = (term >> 1) ^ (polynomial * (term & 1))
  }

  product
}
