// The bytes of every array.
//
// They're stored once. Copies of a page exist together only while nobody may write it, so they
// never differ, and a page crosses the simulated link without its bytes moving in real memory.

import ./address_space { AddressSpace, Array }
import ./batch { Access }
import ./copying { Move, copy_all }

// A scattered batch spends most of its time on cache misses. They overlap if we start each load
// this many accesses before it's used.
const lookahead = 16
const word_size = 8

// Accesses of at least this many bytes are collected, so that threads can share them.
const long_size = 2048

type Backing { address: Int, bytes: List<u8> }

// How much of a batch, and of its buffer, has been carried out.
type Progress { accesses: Size, bytes: Size }

// Indexed by an array's position in the address space.
pub type Contents { backings: List<Backing> = [] }

pub fn Contents.new() -> Contents { Contents {} }

// Adds zeros for the next array.
pub fn Contents.add(edit self, array: Array) {
  @backings.push(Backing { address: array.address, bytes: List.filled(array.size, u8(0)) })
}

pub fn Contents.remove(edit self, array: Int) { @backings[array].bytes = [] }

pub fn Contents.at(self, array: Int, address: Int, size: Int) -> edit [u8] {
  start = address - @backings[array].address
  @backings[array].bytes[start..start + size]
}

// Carries out accesses in order. `buffer` has their bytes end to end.
pub fn Contents.exchange(edit self, space: AddressSpace, accesses: [Access], edit buffer: [u8]) {
  var done = Progress { accesses: 0, bytes: 0 }
  while accesses.get(done.accesses) is some(next) {
    array = space.find(next.address, next.size) else panic("a batch is checked before it runs")
    edit backing = @backings[array]
    done = if next.size < long_size {
      exchange_short(backing.address, edit backing.bytes, accesses, edit buffer, done)
    } else {
      exchange_long(backing.address, edit backing.bytes, accesses, edit buffer, done)
    }
  }
}

// Goes on from `done` for as long as the accesses are short, and in the array that starts at
// `base`.
fn exchange_short(
  base: Int,
  edit bytes: [u8],
  accesses: [Access],
  edit buffer: [u8],
  done: Progress,
) -> Progress {
  var offset = done.bytes
  for at in done.accesses..accesses.size {
    Access { kind, address, size } = accesses[at]
    start = address - base
    if start < 0 or start > bytes.size - size { return Progress { accesses: at, bytes: offset } }
    if accesses.get(at + lookahead) is some(later) { bytes.prefetch(later.address - base) }

    if size == word_size {
      if kind is :write {
        bytes.store_le64(start, buffer.load_le64(offset))
      } else {
        buffer.store_le64(offset, bytes.load_le64(start))
      }
    } else if size >= long_size {
      return Progress { accesses: at, bytes: offset }
    } else if kind is :write {
      bytes[start..start + size].copy_from(buffer[offset..offset + size])
    } else {
      buffer[offset..offset + size].copy_from(bytes[start..start + size])
    }

    offset += size
  }

  Progress { accesses: accesses.size, bytes: offset }
}

// Does the same for long accesses of one kind.
fn exchange_long(
  base: Int,
  edit bytes: [u8],
  accesses: [Access],
  edit buffer: [u8],
  done: Progress,
) -> Progress {
  kind = accesses[done.accesses].kind
  var moves = List<Move>(), offset = done.bytes
  for access in accesses[done.accesses..] {
    (start, size) = (access.address - base, access.size)
    if access.kind != kind or size < long_size or start < 0 or start > bytes.size - size { break }
    (from, to) = if kind is :write { (offset, start) } else { (start, offset) }
    moves.push(Move { from, to, size })
    offset += size
  }

  match kind {
    :write => copy_all(moves, buffer, edit bytes)
    :read => copy_all(moves, bytes, edit buffer)
  }

  Progress { accesses: done.accesses + moves.size, bytes: offset }
}
