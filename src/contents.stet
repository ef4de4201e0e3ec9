// The bytes of every array.
//
// They're stored once. Copies of a page exist together only while nobody may write it, so they
// never differ, and a page crosses the simulated link without its bytes moving in real memory.

part proofs/contents

import ./address_space { AddressSpace, Array }
import ./batch { Access, Kind }
import ./copying { Move, copy_all }

// A scattered batch spends most of its time on cache misses. They overlap if we start each load
// this many accesses before it's used.
const lookahead = 16
const word_size = 8

// Accesses of at least this many bytes are collected, so that threads can share them.
const long_size = 2048

type Backing { address: Int, bytes: List<u8> }

// How much of a batch, and of its buffer, has been carried out.
type Progress { accesses: Size, bytes: Size }

// Indexed by an array's position in the address space.
pub type Contents { backings: List<Backing> = [] }

pub fn Contents.new() -> Contents { Contents {} }

// Adds zeros for the next array.
pub fn Contents.add(edit self, array: Array) {
  @backings.push(Backing { address: array.address, bytes: List.filled(array.size, u8(0)) })
}

pub fn Contents.remove(edit self, array: Int) { @backings[array].bytes = [] }

pub fn Contents.at(self, array: Int, address: Int, size: Int) -> edit [u8] {
  start = address - @backings[array].address
  @backings[array].bytes[start..start + size]
}

// Whether each live array has its bytes here, and each freed one has none.
pub spec fn Contents.backs(self, space: AddressSpace) -> Bool {
  @backings.size == space.arrays.size and every position, backing in @backings {
    backing.address == space.arrays[position].address
      and backing.bytes.size
        == if space.is_live(position) { space.arrays[position].size } else { 0 }
  }
}

// The byte at an address of a live array.
pub spec fn Contents.byte_at(self, space: AddressSpace, address: Int) -> u8 {
  backing = @backings.get(space.owner_of(address)) else return 0
  backing.bytes.get(address - backing.address) else 0
}

// Where an access's bytes start in its batch's buffer.
pub spec fn offset_of(accesses: [Access], at: Int) -> Int {
  decreases at
  claim result >= 0
  claim if 0 <= at <= accesses.size { result == accesses[..at].sum(access => Int(access.size)) }

  if 0 < at <= accesses.size { offset_of(accesses, at - 1) + accesses[at - 1].size } else { 0 }
}

// What the last write to this address among `accesses[first..end]` takes from the buffer, or
// `before` if there's no such write.
pub spec fn last_written(
  accesses: [Access],
  first: Int,
  end: Int,
  buffer: [u8],
  address: Int,
  before: u8,
) -> u8 {
  decreases end

  if not (0 <= first < end <= accesses.size) { return before }
  access = accesses[end - 1]
  if access.kind is :write and access.address <= address < access.address + access.size {
    return buffer.get(offset_of(accesses, end - 1) + address - access.address) else 0
  }

  last_written(accesses, first, end - 1, buffer, address, before)
}

// Carries out accesses in order. `buffer` has their bytes end to end.
pub fn Contents.exchange(edit self, space: AddressSpace, accesses: [Access], edit buffer: [u8]) {
  proved require @backs(space) and offset_of(accesses, accesses.size) <= buffer.size
  proved require every access in accesses { space.is_in_an_array(access.address, access.size) }
  claim @backs(space)
  claim @has_stored(old self, space, accesses, accesses.size, old buffer)
  claim (old self).has_filled(space, accesses, accesses.size, old buffer, buffer)
  claim never panics
  claim terminates

  var done = Progress { accesses: 0, bytes: 0 }
  while accesses.get(done.accesses) is some(next) {
    // Memory and the buffer are as the accesses that are done would leave them.
    invariant @has_stored(old self, space, accesses, done.accesses, old buffer)
      and (old self).has_filled(space, accesses, done.accesses, old buffer, buffer)
    decreases accesses.size - done.accesses

    spec (earlier, given, first) = (self, buffer, done.accesses)
    array = space.find(next.address, next.size) else panic("a batch is checked before it runs")
    edit backing = @backings[array]
    done = if next.size < long_size {
      exchange_short(backing.address, edit backing.bytes, accesses, edit buffer, done)
    } else {
      exchange_long(backing.address, edit backing.bytes, accesses, edit buffer, done)
    }

    proof stretch_continues_batch(
      space,
      accesses,
      first,
      done.accesses,
      array,
      old self,
      earlier,
      self,
      old buffer,
      given,
      buffer,
    )
  }
}

// Whether every byte is what the first `count` accesses last wrote there, or else as it was.
pub spec fn Contents.has_stored(
  self,
  before: Contents,
  space: AddressSpace,
  accesses: [Access],
  count: Int,
  given: [u8],
) -> Bool {
  every address: Int {
    if space.is_in_an_array(address, 1) {
      @byte_at(space, address)
        == last_written(accesses, 0, count, given, address, before.byte_at(space, address))
    }
  }
}

// Whether each of the first `count` accesses has, in its part of the buffer, what its addresses
// held just after it. For a write, that's what it was given. The rest of the buffer is unchanged.
pub spec fn Contents.has_filled(
  self,
  space: AddressSpace,
  accesses: [Access],
  count: Int,
  given: [u8],
  buffer: [u8],
) -> Bool {
  0 <= count <= accesses.size
    and buffer.size == given.size
    and (every at in offset_of(accesses, count)..buffer.size { buffer[at] == given[at] })
    and every at in 0..count {
      every address in accesses[at].address..accesses[at].address + accesses[at].size {
        buffer.get(offset_of(accesses, at) + address - accesses[at].address)
          == last_written(accesses, 0, at + 1, given, address, @byte_at(space, address))
      }
    }
}

// Goes on from `done` for as long as the accesses are short, and in the array that starts at
// `base`.
fn exchange_short(
  base: Int,
  edit bytes: [u8],
  accesses: [Access],
  edit buffer: [u8],
  done: Progress,
) -> Progress {
  proved require done.accesses < accesses.size and done.bytes == offset_of(accesses, done.accesses)
  proved require offset_of(accesses, accesses.size) <= buffer.size
  proved require base >= 0 and every access in accesses { access.address >= 0 }
  claim never panics
  claim result.bytes == offset_of(accesses, result.accesses)
  claim is_stretch(
    accesses,
    done.accesses,
    result.accesses,
    base,
    old bytes,
    bytes,
    old buffer,
    buffer,
  )
  claim if is_within(accesses[done.accesses], base, bytes)
      and accesses[done.accesses].size < long_size {
    result.accesses > done.accesses
  }

  var offset = done.bytes
  for at in done.accesses..accesses.size {
    invariant offset == offset_of(accesses, at)

    // The array and the buffer are as the accesses before this one would leave them.
    invariant is_stretch(accesses, done.accesses, at, base, old bytes, bytes, old buffer, buffer)

    spec (stored, given) = (bytes, buffer)
    Access { kind, address, size } = accesses[at]
    start = address - base
    if start < 0 or start > bytes.size - size { return Progress { accesses: at, bytes: offset } }
    if accesses.get(at + lookahead) is some(later) { bytes.prefetch(later.address - base) }

    if size == word_size {
      if kind is :write {
        bytes.store_le64(start, buffer.load_le64(offset))
      } else {
        buffer.store_le64(offset, bytes.load_le64(start))
      }
    } else if size >= long_size {
      return Progress { accesses: at, bytes: offset }
    } else if kind is :write {
      bytes[start..start + size].copy_from(buffer[offset..offset + size])
    } else {
      buffer[offset..offset + size].copy_from(bytes[start..start + size])
    }

    proof access_continues_stretch(
      accesses,
      done.accesses,
      at,
      base,
      old bytes,
      stored,
      bytes,
      old buffer,
      given,
      buffer,
    )
    offset += size
  }

  Progress { accesses: accesses.size, bytes: offset }
}

// Does the same for long accesses of one kind.
fn exchange_long(
  base: Int,
  edit bytes: [u8],
  accesses: [Access],
  edit buffer: [u8],
  done: Progress,
) -> Progress {
  proved require done.accesses < accesses.size and done.bytes == offset_of(accesses, done.accesses)
  proved require offset_of(accesses, accesses.size) <= buffer.size
  proved require base >= 0 and every access in accesses { access.address >= 0 }
  claim never panics
  claim result.bytes == offset_of(accesses, result.accesses)
  claim is_stretch(
    accesses,
    done.accesses,
    result.accesses,
    base,
    old bytes,
    bytes,
    old buffer,
    buffer,
  )
  claim if is_within(accesses[done.accesses], base, bytes)
      and accesses[done.accesses].size >= long_size {
    result.accesses > done.accesses
  }

  kind = accesses[done.accesses].kind
  var moves = List<Move>(), offset = done.bytes
  for at, access in accesses[done.accesses..] {
    invariant moves.size == at and offset == offset_of(accesses, done.accesses + at)
    invariant moves.sum(move => Int(move.size)) <= offset <= buffer.size

    (start, size) = (access.address - base, access.size)
    if access.kind != kind or size < long_size or start < 0 or start > bytes.size - size { break }
    (from, to) = if kind is :write { (offset, start) } else { (start, offset) }
    moves.push(Move { from, to, size })
    offset += size
  }

  match kind {
    :write => copy_all(moves, buffer, edit bytes)
    :read => copy_all(moves, bytes, edit buffer)
  }

  proof moves_make_stretch(
    moves,
    accesses,
    done.accesses,
    kind,
    base,
    old bytes,
    bytes,
    old buffer,
    buffer,
  )
  Progress { accesses: done.accesses + moves.size, bytes: offset }
}
