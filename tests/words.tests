// Helpers for tests that touch the first word of pages of the default size.

import uvm { Access, Advice, Array, Kind, Memory, Side, Traffic }

pub const page_size = 4096

pub fn advised(edit memory: Memory, name: Str, size: Size, advice: Advice) -> Array {
  array = memory.allocate(name, size)
  memory.advise(array, advice)
  array
}

pub fn first_pages(count: Size) -> List<Int> { List.filled_by(count, page => page) }

pub fn word(kind: Kind, array: Array, page: Int) -> Access {
  Access { kind, address: array.address + page * page_size, size: 8 }
}

// Reads the first word of each page, or fills it with ones, in one batch.
pub fn touch(edit memory: Memory, side: Side, kind: Kind, array: Array, pages: [Int]) {
  var buffer = List.filled(pages.size * 8, u8(1))
  memory.run(side, pages.map(page => word(kind, array, page)), edit buffer)
}

// Draws an array with the first letter of each page's placement.
pub fn layout(memory: Memory, array: Array) -> Text {
  var letters = ""
  for offset in 0..array.size by page_size {
    letters.add(memory.placement(array.address + offset).name.first_bytes(1))
  }

  letters
}

// Counts all the bytes that have crossed the link.
pub fn moved(traffic: Traffic) -> Int {
  traffic.bytes_to_accelerator + traffic.bytes_to_host + traffic.remote_bytes
}
