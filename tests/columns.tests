// A calculation that changes from some columns of a matrix to others.

import uvm { Advice, Array, Memory }
import ./words { advised, moved, page_size, touch }

test "after a change to columns that fit, the traffic stops" {
  var memory = Memory(1024)
  advice = each(Advice.automatic, :keep, :stream)
  matrix = advised(edit memory, "matrix", 64 * 64 * page_size, advice)
  _ = pass_over(edit memory, matrix, 48, 64, 5)
  expect pass_over(edit memory, matrix, 0, 8, 50) <= 10_485_760
  expect pass_over(edit memory, matrix, 0, 8, 50) == 0
}

// Touches some pages of each row of 64, with a row to a batch, and returns the bytes that it moves.
fn pass_over(edit memory: Memory, matrix: Array, first: Int, end: Int, passes: Int) -> Int {
  before = moved(memory.traffic(matrix))
  for _ in 0..passes {
    for start in 0..matrix.size / page_size by 64 {
      pages = List.filled_by(end - first, at => start + first + at)
      touch(edit memory, :accelerator, :read, matrix, pages)
    }
  }

  moved(memory.traffic(matrix)) - before
}
