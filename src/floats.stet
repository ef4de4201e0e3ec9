// Converts between floats and their little-endian bytes, with vector instructions.

pub const float_size = 8

pub simd fn decode(bytes: [u8]) -> List<F64> {
  require bytes.size % float_size == 0

  bytes.load_le64s(F64.from_bits)
}

pub simd fn encode(values: [F64], edit bytes: [u8]) {
  require bytes.size == values.size * float_size

  for at in 0..values.size { bytes.store_le64(at * float_size, values[at].bits()) }
}
