// A calculation that changes from some columns of a matrix to others.

import random { Rng }
import uvm { Advice, Array, Kind, Memory, Options }
import ./helpers { advised, first_pages, moved, page_size, touch, touches }

test "after a change to columns that fit, the traffic stops" {
  var memory = Memory(1024)
  advice = each(Advice.automatic, :keep, :stream)
  matrix = advised(edit memory, "matrix", 64 * 64 * page_size, advice)
  _ = pass_over(edit memory, matrix, 48, 64, 5)
  bytes = pass_over(edit memory, matrix, 0, 8, 50)
  expect bytes <= 10_485_760
  expect bytes == 2_097_152  // README.md gives this.
  expect pass_over(edit memory, matrix, 0, 8, 50) == 0
}

test "whatever columns came before, those that fit soon stop moving if no row spans blocks" (
  seed: u64,
) {
  set_time_limit(120s)
  var rng = random.new(seed)
  width = 2 << rng.below(6)
  rows = rng.between(1, 512 / width)

  // A stream evicts from the block that it has just left, so its gap moves just a block in a pass.
  (advice, passes) = each((Advice.automatic, 6), (:keep, 6), (:stream, 20))
  var study = Study.after_other_columns(edit rng, width, rows, advice)
  for pass in 0..passes + 4 {
    before = study.memory.traffic(study.matrix)
    for pages in copy study.batches { study.touch(pages) }
    expect pass < passes or study.memory.traffic(study.matrix) == before
  }
}

test "no block gives up a page that's in use while it has one from earlier columns" (seed: u64) {
  set_time_limit(120s)
  var rng = random.new(seed)
  (width, rows) = (rng.between(2, 100), rng.between(1, 12))
  advice = each(Advice.automatic, :keep, :stream)
  var study = Study.after_other_columns(edit rng, width, rows, advice)

  // Both have only pages that have stayed on the accelerator.
  var earlier = Set.of(first_pages(width * rows).filter(page => study.holds(page)))
  var in_use = Set<Int>()
  for _ in 0..3 {
    for pages in copy study.batches {
      study.touch(pages)
      in_use.extend(pages)
      earlier.retain(page => study.holds(page) and not in_use.has(page))
      losers = Set.of(in_use.keys().filter(page => not study.holds(page)).map(page => page / 64))
      expect earlier.all(page => not losers.has(page / 64))
      in_use.retain(page => study.holds(page))
    }
  }
}

test "a block that's never the least recently used keeps its old pages, by README.md's figures" {
  var memory = Memory(1024)
  matrix = memory.allocate("matrix", 64 * 64 * page_size)
  _ = pass_over(edit memory, matrix, 48, 64, 5)
  before = moved(memory.traffic(matrix))
  for step in 0..100 * 8 {
    touch(edit memory, :accelerator, :read, matrix, List.filled_by(64, row => row * 64 + step % 8))
  }

  expect moved(memory.traffic(matrix)) - before == 14_161_192
}

test "a loop in one block that doesn't quite fit loses each page, by README.md's figures" {
  var memory = Memory(60)
  matrix = memory.allocate("matrix", 64 * page_size)
  for step in 0..100 * 128 {
    touch(edit memory, :accelerator, :read, matrix, [step / 2 % 64])
  }

  expect moved(memory.traffic(matrix)) == 26_214_400
}

// A matrix with pages of 2 bytes, and the batches of one pass over some of its columns, which fit.
type Study { memory: Memory, matrix: Array, kind: Kind, batches: List<List<Int>> }

// Makes a study whose matrix has been through one or two other calculations.
fn Study.after_other_columns(edit rng: Rng, width: Int, rows: Int, advice: Advice) -> Study {
  batches = random_rows(edit rng, width, rows)
  frames = batches.sum(pages => pages.size) + (rng.below(width * rows) >> rng.below(8))
  var memory = Memory(frames, Options { page_size: 2, prefetch: rng.chance(0.7), pinning: none })
  matrix = advised(edit memory, "matrix", rows * width * 2, advice)
  var study = Study { memory, matrix, kind: Kind.all[rng.below(2)], batches }
  for _ in 0..rng.between(1, 2) {
    for pages in random_rows(edit rng, width, rows).repeat(3) { study.touch(pages) }
  }

  study
}

fn Study.touch(edit self, pages: [Int]) {
  var buffer = List.filled(pages.size, u8(0))
  @memory.run(:accelerator, touches(@kind, @matrix, pages, 2), edit buffer)
}

fn Study.holds(self, page: Int) -> Bool { @memory.placement(@matrix.address + 2 * page) != :host }

// Returns the pages that some columns have in each row, going forward or backward.
fn random_rows(edit rng: Rng, width: Int, rows: Int) -> List<List<Int>> {
  columns = rng.between(1, width)
  first = rng.between(0, width - columns)
  var batches = List.filled_by(rows, row => List.filled_by(columns, at => row * width + first + at))
  if rng.chance(0.3) { batches.reverse() }
  batches
}

// Touches some pages of each row of 64, with a row to a batch, and returns the bytes that it moves.
fn pass_over(edit memory: Memory, matrix: Array, first: Int, end: Int, passes: Int) -> Int {
  before = moved(memory.traffic(matrix))
  for _ in 0..passes {
    for start in 0..matrix.size / page_size by 64 {
      pages = List.filled_by(end - first, at => start + first + at)
      touch(edit memory, :accelerator, :read, matrix, pages)
    }
  }

  moved(memory.traffic(matrix)) - before
}
