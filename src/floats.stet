// Converts between floats and their little-endian bytes, with vector instructions.

pub const float_size = 8

// Long ranges are converted in groups of cache lines.
const group_lines = 8
const line_size = 64
const line_floats = line_size / float_size
const group_floats = group_lines * line_floats
const group_size = group_floats * float_size

// How many bytes ahead to start loading. The processor's own prefetching stops at each real page.
const lookahead = 4096

pub simd fn decode(bytes: [u8]) -> List<F64> {
  require bytes.size % float_size == 0

  var values = List<F64>()
  values.reserve_exact(bytes.size / float_size)
  groups_end = bytes.size.round_down(group_size)
  for start in 0..groups_end by group_size {
    for line in 0..group_lines { bytes.prefetch(start + lookahead + line * line_size) }
    group = bytes[start..start + group_size]
    for at in 0..group_floats { values.push(F64.from_bits(group.load_le64(at * float_size))) }
  }

  for at in groups_end..bytes.size by float_size { values.push(F64.from_bits(bytes.load_le64(at))) }
  values
}

// This goes backward, since a caller that has just made the values has their end in the cache.
pub simd fn encode(values: [F64], edit bytes: [u8]) {
  require bytes.size == values.size * float_size

  group_count = values.size / group_floats
  for at in group_count * group_floats..values.size {
    bytes.store_le64(at * float_size, values[at].bits())
  }

  for group in reverse 0..group_count {
    for line in 0..group_lines {
      bytes.prefetch(group * group_size - lookahead + line * line_size)
    }

    from = values.chunk(group, group_floats)
    edit to = bytes.chunk(group, group_size)
    for line in 0..group_lines {
      var words = [u64(0); line_floats]
      for at in 0..line_floats { words[at] = from[line * line_floats + at].bits() }
      for at in 0..line_floats { to.store_le64(line * line_size + at * float_size, words[at]) }
    }
  }
}
