import uvm { Access, Array, Kind, Memory, Placement, Side }

pub const page_size = 8

// Runs one batch that reads or writes the first byte of each of these pages.
pub fn touch(edit memory: Memory, side: Side, kind: Kind, array: Array, pages: [Int]) {
  accesses = pages.map(page => Access { kind, address: array.address + page * page_size, size: 1 })
  var buffer = List.filled(pages.size, u8(1))
  memory.run(side, accesses, edit buffer)
}

// Draws an array with the first letter of each page's placement.
pub fn layout(memory: Memory, array: Array) -> Text {
  var letters = ""
  for offset in 0..array.size by page_size {
    letters.add(memory.placement(array.address + offset).name.first_bytes(1))
  }

  letters
}
