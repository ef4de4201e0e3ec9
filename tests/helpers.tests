// Helpers for tests that name the pages they use. The drawn workloads are in worlds.tests.
//
// A Memory doesn't tell its page size. So if that isn't the default, pass it last, as `page_bytes`.

import uvm { Access, Advice, Array, Kind, Memory, Side, Traffic }

// The default.
pub const page_size = 4096

// For tests that spell out each byte.
pub const small_page = 8

// For drawn tests with many pages. It's the least at which a write needn't be an overwrite.
pub const tiny_page = 2

const word_size = 8

pub fn advised(edit memory: Memory, name: Str, size: Size, advice: Advice) -> Array {
  array = memory.allocate(name, size)
  memory.advise(array, advice)
  array
}

pub fn first_pages(count: Size) -> List<Int> { List.filled_by(count, page => page) }

// To touch a page is to access its first word. If it's no larger than a word, that's just its first
// byte, since a write of all of it would be an overwrite.
pub fn touches(
  kind: Kind,
  array: Array,
  pages: [Int],
  page_bytes: Size = page_size,
) -> List<Access> {
  size = if page_bytes > word_size { word_size } else { 1 }
  pages.map(page => Access { kind, address: array.address + page * page_bytes, size })
}

// Runs a batch whose writes store `fill` in every byte.
pub fn run(edit memory: Memory, side: Side, accesses: [Access], fill: u8 = 1) {
  var buffer = List.filled(accesses.sum(access => access.size), fill)
  memory.run(side, accesses, edit buffer)
}

// Touches these pages in one batch.
pub fn touch(
  edit memory: Memory,
  side: Side,
  kind: Kind,
  array: Array,
  pages: [Int],
  page_bytes: Size = page_size,
) {
  run(edit memory, side, touches(kind, array, pages, page_bytes))
}

// Has the sides take turns to write these pages, starting with the accelerator.
pub fn bounce(
  edit memory: Memory,
  array: Array,
  pages: [Int],
  round_trips: Int,
  page_bytes: Size = page_size,
) {
  for _ in 0..round_trips {
    for side in [Side.accelerator, :host] {
      touch(edit memory, side, :write, array, pages, page_bytes)
    }
  }
}

// Draws an array with the first letter of each page's placement.
pub fn layout(memory: Memory, array: Array, page_bytes: Size = page_size) -> Text {
  var letters = ""
  for page in 0..array.size.ceil_div(page_bytes) {
    letters.add(memory.placement(array.address + page * page_bytes).name.first_bytes(1))
  }

  letters
}

// Counts all the bytes that have crossed the link.
pub fn moved(traffic: Traffic) -> Int {
  traffic.bytes_to_accelerator + traffic.bytes_to_host + traffic.remote_bytes
}

// A pass is a list of batches, each of which is the pages that the accelerator touches in it.
pub type Pass = List<List<Int>>

// Returns a pass over these pages, with one to a batch.
pub fn by_page(pages: [Int]) -> Pass { pages.map(page => [page].list()) }

// Returns a pass over the columns from `first` up to `end`, with a row of `width` pages to a batch.
pub fn by_row(rows: Size, width: Int, first: Int, end: Int) -> Pass {
  List.filled_by(rows, row => List.filled_by(end - first, at => row * width + first + at))
}

// Has the accelerator make a pass.
pub fn pass_over(
  edit memory: Memory,
  kind: Kind,
  array: Array,
  pass: Pass,
  page_bytes: Size = page_size,
) {
  for pages in pass {
    touch(edit memory, :accelerator, kind, array, pages, page_bytes)
  }
}

pub data Cost { bytes: Int, faults: Int }

// Does the same, and returns what it added to the array's traffic.
pub fn cost_of_pass(
  edit memory: Memory,
  kind: Kind,
  array: Array,
  pass: Pass,
  page_bytes: Size = page_size,
) -> Cost {
  before = memory.traffic(array)
  pass_over(edit memory, kind, array, pass, page_bytes)
  after = memory.traffic(array)
  Cost { bytes: moved(after) - moved(before), faults: after.faults - before.faults }
}
