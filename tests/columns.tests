// A calculation that changes from some columns of a matrix to others.

import random { Rng }
import uvm { Advice, Array, Kind, Memory, Options }
import ./words { advised, moved, page_size, touch }
import ./worlds { first_bytes }

test "after a change to columns that fit, the traffic stops" {
  var memory = Memory(1024)
  advice = each(Advice.automatic, :keep, :stream)
  matrix = advised(edit memory, "matrix", 64 * 64 * page_size, advice)
  _ = pass_over(edit memory, matrix, 48, 64, 5)
  expect pass_over(edit memory, matrix, 0, 8, 50) <= 10_485_760
  expect pass_over(edit memory, matrix, 0, 8, 50) == 0
}

test "whatever columns came before, the traffic of those that fit soon stops" (seed: u64) {
  set_time_limit(120s)
  var rng = random.new(seed)
  (width, rows) = (rng.between(2, 100), rng.between(1, 12))
  calculations = List.filled_by(rng.between(2, 3), _ => random_rows(edit rng, width, rows))
  used = calculations[calculations.size - 1].sum(pages => pages.size)
  frames = used + (rng.below(width * rows) >> rng.below(8))
  var memory = Memory(frames, Options { page_size: 2, prefetch: rng.chance(0.7), pinning: none })
  matrix = advised(edit memory, "matrix", rows * width * 2, each(Advice.automatic, :keep, :stream))
  kind = Kind.all[rng.below(2)]
  for at, batches in calculations {
    is_last = at == calculations.size - 1
    for pass in 0..if is_last { 24 } else { 3 } {
      before = memory.traffic(matrix)
      for pages in batches {
        var buffer = List.filled(pages.size, u8(0))
        memory.run(:accelerator, first_bytes(kind, matrix, 2, pages), edit buffer)
      }

      expect pass < 20 or memory.traffic(matrix) == before
    }
  }
}

// Returns the pages that some columns have in each row, going forward or backward.
fn random_rows(edit rng: Rng, width: Int, rows: Int) -> List<List<Int>> {
  columns = rng.between(1, width)
  first = rng.between(0, width - columns)
  var batches = List.filled_by(rows, row => List.filled_by(columns, at => row * width + first + at))
  if rng.chance(0.3) { batches.reverse() }
  batches
}

// Touches some pages of each row of 64, with a row to a batch, and returns the bytes that it moves.
fn pass_over(edit memory: Memory, matrix: Array, first: Int, end: Int, passes: Int) -> Int {
  before = moved(memory.traffic(matrix))
  for _ in 0..passes {
    for start in 0..matrix.size / page_size by 64 {
      pages = List.filled_by(end - first, at => start + first + at)
      touch(edit memory, :accelerator, :read, matrix, pages)
    }
  }

  moved(memory.traffic(matrix)) - before
}
