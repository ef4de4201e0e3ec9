// The bytes of every array.
//
// They're stored once. Copies of a page exist together only while nobody may write it, so they
// never differ, and a page crosses the simulated link without its bytes moving in real memory.

import ./address_space { AddressSpace, Array }
import ./batch { Access }

type Backing { address: Int, bytes: List<u8> }

// Indexed by an array's position in the address space.
pub type Contents { backings: List<Backing> = [] }

pub fn Contents.new() -> Contents { Contents {} }

// Adds zeros for the next array.
pub fn Contents.add(edit self, array: Array) {
  @backings.push(Backing { address: array.address, bytes: List.filled(array.size, u8(0)) })
}

pub fn Contents.remove(edit self, array: Int) { @backings[array].bytes = [] }

pub fn Contents.at(self, array: Int, address: Int, size: Int) -> edit [u8] {
  start = address - @backings[array].address
  @backings[array].bytes[start..start + size]
}

// Carries out accesses in order. `buffer` has their bytes end to end.
pub fn Contents.exchange(edit self, space: AddressSpace, accesses: [Access], edit buffer: [u8]) {
  var offset = 0
  for access in accesses {
    array = space.find(access.address, access.size) else panic("a batch is checked before it runs")
    edit bytes = @at(array, access.address, access.size)
    edit part = buffer[offset..offset + access.size]
    if access.kind is :write { bytes.copy_from(part) } else { part.copy_from(bytes) }
    offset += access.size
  }
}
