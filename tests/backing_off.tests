// Prefetching to an accelerator that has run out of frames.

import random
import uvm { Array, FrameCount, Memory, Options, Traffic }
import ./helpers {
  Pass, by_page, by_row, cost_of_pass, first_pages, moved, page_size, pass_over, run, touch,
  touches,
}

const row_pages = 8

test "reading columns that fit stops moving pages" {
  var memory = Memory(4096)
  matrix = memory.allocate("matrix", 600 * row_pages * page_size)
  for _ in 0..3 {
    pass_over(edit memory, :read, matrix, five_columns(matrix, 0))
  }

  settled = moved(memory.traffic(matrix))
  for _ in 3..100 {
    pass_over(edit memory, :read, matrix, five_columns(matrix, 0))
  }

  expect moved(memory.traffic(matrix)) <= 49_152_000
  expect moved(memory.traffic(matrix)) == settled
}

test "with prefetching off, those columns are moved once" {
  var memory = Memory(4096, Options { prefetch: false })
  matrix = memory.allocate("matrix", 600 * row_pages * page_size)
  for _ in 0..100 {
    pass_over(edit memory, :read, matrix, five_columns(matrix, 0))
  }

  expect moved(memory.traffic(matrix)) == 12_288_000
}

test "writing columns that fit stops moving pages, and the host reads the last pass" {
  var memory = Memory(1024)
  matrix = memory.allocate("matrix", 200 * row_pages * page_size)
  for pass in 1..=5 { fill_columns(edit memory, matrix, u8(pass)) }

  settled = moved(memory.traffic(matrix))
  for pass in 6..=100 { fill_columns(edit memory, matrix, u8(pass)) }

  expect moved(memory.traffic(matrix)) <= 16_384_000
  expect moved(memory.traffic(matrix)) == settled

  for page in 0..200 * row_pages {
    var expected = List.filled(page_size, u8(0))
    if page % row_pages >= 3 { expected[..8].fill(100) }
    expect memory.read(:host, matrix.address + page * page_size, page_size) == expected
  }
}

test "arrays that are scanned side by side take seven faults a block" {
  for traffic in scan_side_by_side(512) {
    expect traffic.faults <= 224 and traffic.bytes_to_accelerator == 8_388_608
  }
}

test "scans keep their guesses even when pages are evicted from the blocks that they're in" {
  expect scan_side_by_side(128).map(traffic => traffic.faults) == [224, 224, 384]
}

test "a slow scan keeps its guesses beside a fast one that goes round and round" {
  var memory = Memory(256)
  matrix = memory.allocate("matrix", 1024 * page_size)
  totals = memory.allocate("totals", 64 * page_size)
  for step in 0..64 * 512 {
    touch(edit memory, :accelerator, :read, matrix, [step % 1024])
    touch(edit memory, :accelerator, :write, totals, [step / 512])
  }

  expect memory.traffic(totals).faults == 7
  expect moved(memory.traffic(totals)) == totals.size
}

test "prefetching helps again once all of a matrix is used" {
  var memory = Memory(1024)
  matrix = memory.allocate("matrix", 600 * row_pages * page_size)
  for _ in 0..10 {
    pass_over(edit memory, :read, matrix, five_columns(matrix, 0))
  }

  for scan in 0..3 {
    cost = cost_of_pass(edit memory, :read, matrix, by_page(first_pages(4800)))
    expect scan == 0 or cost.faults <= 600
  }
}

test "random reads still move more with prefetching, by RULES.md's figures" {
  (prefetch, megabytes, faults) = each((true, 331, 50_859), (false, 209, 51_067))
  var memory = Memory(4096, Options { prefetch }), rng = random.new(1)
  matrix = memory.allocate("matrix", 8192 * page_size)
  for _ in 0..100_000 {
    touch(edit memory, :accelerator, :read, matrix, [rng.below(8192)])
  }

  expect moved(memory.traffic(matrix)) / 1_000_000 == megabytes
    and memory.traffic(matrix).faults == faults
}

fn scan_side_by_side(frames: FrameCount) -> List<Traffic> {
  var memory = Memory(frames)
  arrays = ["soil", "rain", "roots"].map(name => memory.allocate(name, 2048 * page_size))
  for page in 0..2048 {
    for array in arrays { touch(edit memory, :accelerator, :read, array, [page]) }
  }

  arrays.map(array => memory.traffic(array))
}

// Returns a pass over the five columns from `first` on, with a row to a batch.
fn five_columns(matrix: Array, first: Int) -> Pass {
  by_row(matrix.size / page_size / row_pages, row_pages, first, first + 5)
}

// Fills the first word of each page in the last five columns with this byte.
fn fill_columns(edit memory: Memory, matrix: Array, byte: u8) {
  for pages in five_columns(matrix, 3) {
    run(edit memory, :accelerator, touches(:write, matrix, pages), byte)
  }
}
