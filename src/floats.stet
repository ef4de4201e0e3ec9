// Converts between floats and their little-endian bytes, with vector instructions.

pub const float_size = 8

// Long ranges are converted in groups of cache lines.
const group_lines = 8
const line_size = 64
const line_floats = line_size / float_size
const group_floats = group_lines * line_floats
const group_size = group_floats * float_size

// How many bytes ahead to start loading. The processor's own prefetching stops at each real page.
const lookahead = 4096

// Each value is the float that its eight bytes stand for.
pub spec fn are_floats_of(values: [F64], bytes: [u8]) -> Bool {
  bytes.size == values.size * float_size and every at in 0..values.size {
    identical(values[at], F64.from_bits(bytes.load_le64(at * float_size)))
  }
}

// Each eight bytes are their value's bits.
pub spec fn are_bytes_of(bytes: [u8], values: [F64]) -> Bool {
  bytes.size == values.size * float_size and are_stored(values, bytes, 0, values.size)
}

spec fn are_stored(values: [F64], bytes: [u8], first: Int, end: Int) -> Bool {
  0 <= first
    and end <= values.size
    and end * float_size <= bytes.size
    and every at in first..end { bytes.load_le64(at * float_size) == values[at].bits() }
}

pub simd fn decode(bytes: [u8]) -> List<F64> {
  require bytes.size % float_size == 0
  claim are_floats_of(result, bytes)

  var values = List<F64>()
  values.reserve_exact(bytes.size / float_size)
  groups_end = bytes.size.round_down(group_size)
  for start in 0..groups_end by group_size {
    for line in 0..group_lines { bytes.prefetch(start + lookahead + line * line_size) }
    group = bytes[start..start + group_size]
    for at in 0..group_floats { values.push(F64.from_bits(group.load_le64(at * float_size))) }
  }

  for at in groups_end..bytes.size by float_size { values.push(F64.from_bits(bytes.load_le64(at))) }
  values
}

// This goes backward, since a caller that has just made the values has their end in the cache.
pub simd fn encode(values: [F64], edit bytes: [u8]) {
  require bytes.size == values.size * float_size
  claim are_bytes_of(bytes, values)

  group_count = values.size / group_floats
  for at in group_count * group_floats..values.size {
    bytes.store_le64(at * float_size, values[at].bits())
  }

  for group in reverse 0..group_count {
    invariant are_stored(values, bytes, group * group_floats, values.size)

    for line in 0..group_lines {
      bytes.prefetch(group * group_size - lookahead + line * line_size)
    }

    from = values.chunk(group, group_floats)
    edit to = bytes.chunk(group, group_size)
    for line in 0..group_lines {
      invariant are_stored(from, to, 0, line * line_floats)

      var words = [u64(0); line_floats]
      for at in 0..line_floats { words[at] = from[line * line_floats + at].bits() }
      for at in 0..line_floats {
        invariant are_stored(from, to, 0, line * line_floats + at)

        to.store_le64(line * line_size + at * float_size, words[at])
      }
    }
  }
}
