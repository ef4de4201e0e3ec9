// Shows that carrying out a batch a stretch at a time is the same as running it in order. A stretch
// is a run of consecutive accesses to one array.

part of contents

spec fn is_within(access: Access, base: Int, bytes: [u8]) -> Bool {
  base <= access.address and access.address + access.size <= base + bytes.size
}

// Whether `accesses[first..end]` turned an array's `stored` into `bytes`, and `given` into
// `buffer`.
spec fn is_stretch(
  accesses: [Access],
  first: Int,
  end: Int,
  base: Int,
  stored: [u8],
  bytes: [u8],
  given: [u8],
  buffer: [u8],
) -> Bool {
  0 <= first <= end <= accesses.size
    and bytes.size == stored.size
    and buffer.size == given.size
    and (every at in first..end { is_within(accesses[at], base, stored) })
    and (every at in 0..bytes.size {
      bytes[at] == last_written(accesses, first, end, given, base + at, stored[at])
    })
    and (every at in 0..buffer.size {
      offset_of(accesses, first) <= at < offset_of(accesses, end) or buffer[at] == given[at]
    })
    and every at in first..end {
      every address in accesses[at].address..accesses[at].address + accesses[at].size {
        buffer.get(offset_of(accesses, at) + address - accesses[at].address)
          == last_written(accesses, first, at + 1, given, address, stored[address - base])
      }
    }
}

proof fn access_continues_stretch(
  accesses: [Access],
  first: Int,
  at: Int,
  base: Int,
  original: [u8],
  stored: [u8],
  bytes: [u8],
  original_buffer: [u8],
  given: [u8],
  buffer: [u8],
) {
  require is_stretch(accesses, first, at, base, original, stored, original_buffer, given)
  require at < accesses.size, is_within(accesses[at], base, stored)

  spec (kind, address, size) = (accesses[at].kind, accesses[at].address, accesses[at].size)
  spec (start, offset) = (address - base, offset_of(accesses, at))

  require bytes.size == stored.size, buffer.size == given.size, offset + size <= given.size
  require every index in 0..bytes.size {
    bytes[index]
      == if kind is :write and start <= index < start + size {
        given[offset + index - start]
      } else {
        stored[index]
      }
  }

  require every index in 0..buffer.size {
    buffer[index]
      == if kind is :read and offset <= index < offset + size {
        stored[start + index - offset]
      } else {
        given[index]
      }
  }

  claim is_stretch(accesses, first, at + 1, base, original, bytes, original_buffer, buffer)
}

spec fn are_moves_of(
  moves: [Move],
  accesses: [Access],
  first: Int,
  kind: Kind,
  base: Int,
  bytes: [u8],
) -> Bool {
  0 <= first and first + moves.size <= accesses.size and every at, move in moves {
    access = accesses[first + at]
    (in_array, in_buffer) = if kind is :write { (move.to, move.from) } else { (move.from, move.to) }
    access.kind == kind
      and is_within(access, base, bytes)
      and move.size == access.size
      and in_array == access.address - base
      and in_buffer == offset_of(accesses, first + at)
  }
}

proof fn moves_write(
  moves: [Move],
  count: Int,
  accesses: [Access],
  first: Int,
  base: Int,
  bytes: [u8],
  given: [u8],
  index: Int,
  before: u8,
) {
  require are_moves_of(moves, accesses, first, :write, base, bytes), 0 <= count <= moves.size
  decreases count
  claim copying.byte_after(moves, count, given, index, before)
    == last_written(accesses, first, first + count, given, base + index, before)

  if count > 0 {
    moves_write(moves, count - 1, accesses, first, base, bytes, given, index, before)
  }
}

proof fn moves_read(
  moves: [Move],
  count: Int,
  accesses: [Access],
  first: Int,
  base: Int,
  bytes: [u8],
  index: Int,
  before: u8,
) {
  require are_moves_of(moves, accesses, first, :read, base, bytes), 0 <= count <= moves.size
  decreases count

  spec byte = copying.byte_after(moves, count, bytes, index, before)
  claim offset_of(accesses, first) <= index < offset_of(accesses, first + count) or byte == before
  claim every at in first..first + count {
    if offset_of(accesses, at) <= index < offset_of(accesses, at) + accesses[at].size {
      bytes.get(accesses[at].address - base + index - offset_of(accesses, at)) == byte
    }
  }

  if count > 0 {
    moves_read(moves, count - 1, accesses, first, base, bytes, index, before)
  }
}

proof fn unwritten_byte_stays(
  accesses: [Access],
  first: Int,
  end: Int,
  given: [u8],
  address: Int,
  before: u8,
) {
  require 0 <= first <= end <= accesses.size
  require every at in first..end {
    accesses[at].kind is :read
      or address < accesses[at].address
      or address >= accesses[at].address + accesses[at].size
  }

  decreases end
  claim last_written(accesses, first, end, given, address, before) == before

  if first < end {
    unwritten_byte_stays(accesses, first, end - 1, given, address, before)
  }
}

proof fn moves_make_stretch(
  moves: [Move],
  accesses: [Access],
  first: Int,
  kind: Kind,
  base: Int,
  stored: [u8],
  bytes: [u8],
  given: [u8],
  buffer: [u8],
) {
  require are_moves_of(moves, accesses, first, kind, base, stored)
  require bytes.size == stored.size, buffer.size == given.size

  spec end = first + moves.size

  require offset_of(accesses, end) <= given.size
  require if kind is :write {
    buffer == given and every at in 0..bytes.size {
      bytes[at] == copying.byte_after(moves, moves.size, given, at, stored[at])
    }
  } else {
    bytes == stored and every at in 0..buffer.size {
      buffer[at] == copying.byte_after(moves, moves.size, stored, at, given[at])
    }
  }

  claim is_stretch(accesses, first, end, base, stored, bytes, given, buffer)

  prove every at in 0..bytes.size {
    bytes[at] == last_written(accesses, first, end, given, base + at, stored[at])
  } by {
    if kind is :write {
      moves_write(moves, moves.size, accesses, first, base, stored, given, at, stored[at])
    }
  }

  prove every at in 0..buffer.size {
    offset_of(accesses, first) <= at < offset_of(accesses, end) or buffer[at] == given[at]
  } by {
    if kind is :read {
      moves_read(moves, moves.size, accesses, first, base, stored, at, given[at])
    }
  }

  prove every at in first..end {
    every address in accesses[at].address..accesses[at].address + accesses[at].size {
      buffer.get(offset_of(accesses, at) + address - accesses[at].address)
        == last_written(accesses, first, at + 1, given, address, stored[address - base])
    }
  } by {
    if kind is :read {
      index = offset_of(accesses, at) + address - accesses[at].address
      moves_read(moves, moves.size, accesses, first, base, stored, index, given[index])
      unwritten_byte_stays(accesses, first, at + 1, given, address, stored[address - base])
    }
  }
}

// Running some accesses and then some more is running them all.
proof fn writes_compose(
  accesses: [Access],
  first: Int,
  end: Int,
  original: [u8],
  given: [u8],
  address: Int,
  before: u8,
) {
  require 0 <= first <= end <= accesses.size, given.size == original.size
  require every at in offset_of(accesses, first)..given.size { given[at] == original[at] }
  decreases end
  claim last_written(accesses, 0, end, original, address, before) == last_written(
    accesses,
    first,
    end,
    given,
    address,
    last_written(accesses, 0, first, original, address, before),
  )

  if first < end {
    writes_compose(accesses, first, end - 1, original, given, address, before)
  }
}

proof fn stretch_continues_batch(
  space: AddressSpace,
  accesses: [Access],
  first: Int,
  end: Int,
  array: Int,
  original: Contents,
  earlier: Contents,
  later: Contents,
  original_buffer: [u8],
  given: [u8],
  buffer: [u8],
) {
  require earlier.backs(space), later.backs(space), space.is_live(array)
  require earlier.has_stored(original, space, accesses, first, original_buffer)
  require original.has_filled(space, accesses, first, original_buffer, given)
  require every other, backing in later.backings {
    other == array or backing.bytes == earlier.backings[other].bytes
  }

  spec (base, stored) = (earlier.backings[array].address, earlier.backings[array].bytes)

  require is_stretch(accesses, first, end, base, stored, later.backings[array].bytes, given, buffer)

  claim later.has_stored(original, space, accesses, end, original_buffer)
  claim original.has_filled(space, accesses, end, original_buffer, buffer)

  prove every address: Int {
    if space.is_in_an_array(address, 1) {
      later.byte_at(space, address) == last_written(
        accesses,
        0,
        end,
        original_buffer,
        address,
        original.byte_at(space, address),
      )
    }
  } by {
    writes_compose(
      accesses,
      first,
      end,
      original_buffer,
      given,
      address,
      original.byte_at(space, address),
    )
    if not space.has(array, address, 1) {
      unwritten_byte_stays(accesses, first, end, given, address, earlier.byte_at(space, address))
    }
  }

  prove every at in first..end {
    every address in accesses[at].address..accesses[at].address + accesses[at].size {
      buffer.get(offset_of(accesses, at) + address - accesses[at].address) == last_written(
        accesses,
        0,
        at + 1,
        original_buffer,
        address,
        original.byte_at(space, address),
      )
    }
  } by {
    writes_compose(
      accesses,
      first,
      at + 1,
      original_buffer,
      given,
      address,
      original.byte_at(space, address),
    )
  }
}
