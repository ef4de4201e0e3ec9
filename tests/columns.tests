// A calculation that changes from some columns of a matrix to others.

import random { Rng }
import uvm { Advice, Array, Kind, Memory, Options }
import ./helpers {
  Pass, advised, by_page, by_row, cost_of_pass, first_pages, page_size, pass_over, tiny_page, touch,
}

test "after a change to columns that fit, the traffic stops" {
  var memory = Memory(1024)
  advice = each(Advice.automatic, :keep, :stream)
  matrix = advised(edit memory, "matrix", 64 * 64 * page_size, advice)
  pass_over(edit memory, :read, matrix, by_row(64, 64, 48, 64).repeat(5))
  passes = by_row(64, 64, 0, 8).repeat(50)
  bytes = cost_of_pass(edit memory, :read, matrix, passes).bytes
  expect bytes <= 10_485_760
  expect bytes == 2_097_152  // RULES.md gives this.
  expect cost_of_pass(edit memory, :read, matrix, passes).bytes == 0
}

test "whatever columns came before, those that fit soon stop moving if no row spans blocks" (
  seed: u64,
) {
  set_time_limit(120s)
  var rng = random.new(seed)
  width = 2 << rng.below(6)
  rows = rng.between(1, 512 / width)

  // A stream evicts from the block that it has just left, so its gap moves just a block in a pass.
  (advice, passes) = each((Advice.automatic, 6), (:keep, 6), (:stream, 20))
  var study = Study.after_other_columns(edit rng, width, rows, advice)
  for pass in 0..passes + 4 {
    before = study.memory.traffic(study.matrix)
    pass_over(edit study.memory, study.kind, study.matrix, study.pass, tiny_page)
    expect pass < passes or study.memory.traffic(study.matrix) == before
  }
}

test "no block gives up a page that's in use while it has one from earlier columns" (seed: u64) {
  set_time_limit(120s)
  var rng = random.new(seed)
  (width, rows) = (rng.between(2, 100), rng.between(1, 12))
  advice = each(Advice.automatic, :keep, :stream)
  var study = Study.after_other_columns(edit rng, width, rows, advice)

  // Both have only pages that have stayed on the accelerator.
  var earlier = Set.of(first_pages(width * rows).filter(page => study.holds(page)))
  var in_use = Set<Int>()
  for _ in 0..3 {
    for pages in study.pass {
      touch(edit study.memory, :accelerator, study.kind, study.matrix, pages, tiny_page)
      in_use.extend(pages)
      earlier.retain(page => study.holds(page) and not in_use.has(page))
      losers = Set.of(in_use.keys().filter(page => not study.holds(page)).map(page => page / 64))
      expect earlier.all(page => not losers.has(page / 64))
      in_use.retain(page => study.holds(page))
    }
  }
}

test "a block that's never the least recently used keeps its old pages, by RULES.md's figures" {
  var memory = Memory(1024)
  matrix = memory.allocate("matrix", 64 * 64 * page_size)
  pass_over(edit memory, :read, matrix, by_row(64, 64, 48, 64).repeat(5))
  by_column = List.filled_by(8, column => List.filled_by(64, row => row * 64 + column))
  expect cost_of_pass(edit memory, :read, matrix, by_column.repeat(100)).bytes == 14_161_192
}

test "a loop in one block that doesn't quite fit loses each page, by RULES.md's figures" {
  var memory = Memory(60)
  matrix = memory.allocate("matrix", 64 * page_size)
  each_twice = by_page(List.filled_by(128, step => step / 2))
  expect cost_of_pass(edit memory, :read, matrix, each_twice.repeat(100)).bytes == 26_214_400
}

// A matrix with tiny pages, and one pass over some of its columns, which fit.
type Study { memory: Memory, matrix: Array, kind: Kind, pass: Pass }

// Makes a study whose matrix has been through one or two other calculations.
fn Study.after_other_columns(edit rng: Rng, width: Int, rows: Int, advice: Advice) -> Study {
  pass = random_rows(edit rng, width, rows)
  frames = pass.sum(pages => pages.size) + (rng.below(width * rows) >> rng.below(8))
  var memory =
    Memory(frames, Options { page_size: tiny_page, prefetch: rng.chance(0.7), pinning: none })
  matrix = advised(edit memory, "matrix", rows * width * tiny_page, advice)
  var study = Study { memory, matrix, kind: Kind.all[rng.below(2)], pass }
  for _ in 0..rng.between(1, 2) {
    earlier = random_rows(edit rng, width, rows).repeat(3)
    pass_over(edit study.memory, study.kind, study.matrix, earlier, tiny_page)
  }

  study
}

fn Study.holds(self, page: Int) -> Bool {
  @memory.placement(@matrix.address + page * tiny_page) != :host
}

// Returns a pass over some columns, with a row to a batch, going forward or backward.
fn random_rows(edit rng: Rng, width: Int, rows: Int) -> Pass {
  columns = rng.between(1, width)
  first = rng.between(0, width - columns)
  var pass = by_row(rows, width, first, first + columns)
  if rng.chance(0.3) { pass.reverse() }
  pass
}
