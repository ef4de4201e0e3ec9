// Passes over a whole array that have few frames to work with.

import uvm { Array, Memory }
import ./words { advised, first_pages, moved, page_size, touch }

test "a whole pass after some columns fetches about what the array holds" {
  var memory = Memory(32)
  matrix = memory.allocate("matrix", 512 * 8 * page_size)
  _ = pass_over(edit memory, matrix, columns(512, 8, 0, 5))
  expect pass_over(edit memory, matrix, first_pages(4096)).bytes <= 20_971_520
}

test "so does one beside a kept table that fills most frames, and the table loses no page" {
  var memory = Memory(1024)
  table = advised(edit memory, "table", 992 * page_size, :keep)
  matrix = memory.allocate("matrix", 512 * 8 * page_size)
  _ = memory.read(:accelerator, table.address, table.size)
  _ = pass_over(edit memory, matrix, columns(512, 8, 0, 5))
  expect pass_over(edit memory, matrix, first_pages(4096)).bytes <= 20_971_520
  expect memory.traffic(table).evicted_pages == 0
}

test "so does one in descending order" {
  var memory = Memory(32)
  matrix = memory.allocate("matrix", 512 * 8 * page_size)
  expect pass_over(edit memory, matrix, first_pages(4096).reversed()).bytes <= 20_971_520
}

test "on a small array, the waste doesn't keep coming back" {
  var memory = Memory(32)
  matrix = memory.allocate("matrix", 8 * 8 * page_size)
  _ = pass_over(edit memory, matrix, columns(8, 8, 0, 5))
  expect pass_over(edit memory, matrix, first_pages(64).repeat(200)).bytes <= 104_857_600
}

test "the second whole pass after some columns costs no more than in a new Memory" {
  (after_columns, when_new) = (second_pass(columns(64, 60, 1, 7).repeat(3)), second_pass([]))
  expect after_columns.faults <= when_new.faults and after_columns.bytes <= when_new.bytes
  expect when_new.faults <= 1000
}

fn second_pass(earlier: [Int]) -> Cost {
  var memory = Memory(32)
  matrix = memory.allocate("matrix", 64 * 60 * page_size)
  _ = pass_over(edit memory, matrix, earlier + first_pages(64 * 60))
  pass_over(edit memory, matrix, first_pages(64 * 60))
}

type Cost { bytes: Int, faults: Int }

// Touches each of these pages in a batch of its own.
fn pass_over(edit memory: Memory, matrix: Array, pages: [Int]) -> Cost {
  before = memory.traffic(matrix)
  for page in pages { touch(edit memory, :accelerator, :read, matrix, [page]) }
  after = memory.traffic(matrix)
  Cost { bytes: moved(after) - moved(before), faults: after.faults - before.faults }
}

// Lists the pages from `first` up to `end` in each row.
fn columns(rows: Int, width: Int, first: Int, end: Int) -> List<Int> {
  first_pages(rows * width).filter(page => first <= page % width < end)
}
