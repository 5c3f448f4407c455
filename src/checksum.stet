// Joins the CRC-32s of neighboring parts, so that each can be computed by itself.

// In a polynomial here, the highest bit stands for 1, and the lowest for x to the 31st.
const polynomial: u32 = 0xedb8_8320
const one: u32 = 1 << 31

// Returns the CRC-32 of two parts end to end. Each byte that follows the first part multiplies its
// checksum by x to the 8th.
pub fn join(first: u32, second: u32, second_size: Size) -> u32 {
  var shifted = first, factor = one >> 8
  for bit in 0..u64(second_size).bit_width() {
    if (second_size >> bit) & 1 == 1 { shifted = multiply(shifted, factor) }
    factor = multiply(factor, factor)
  }

  shifted ^ second
}

fn multiply(a: u32, b: u32) -> u32 {
  var product = u32(0), term = b
  for power in 0..32 {
    product ^= term * ((a >> (31 - power)) & 1)
    term = (term >> 1) ^ (polynomial * (term & 1))
  }

  product
}
