// Passes over a whole array that have few frames to work with.

import random { Rng }
import uvm { Advice, Kind, Memory, Options, Traffic }
import ./helpers {
  Cost, Pass, advised, by_page, cost_of_pass, first_pages, layout, page_size, pass_over, tiny_page,
  touch,
}
import ./worlds { random_pass }

test "a whole pass after some columns fetches about what the array holds" {
  var memory = Memory(32)
  matrix = memory.allocate("matrix", 512 * 8 * page_size)
  pass_over(edit memory, :read, matrix, columns(512, 8, 0, 5))
  expect cost_of_pass(edit memory, :read, matrix, whole(4096)).bytes <= 20_971_520
}

test "so does one beside a kept table that fills most frames, and the table loses no page" {
  var memory = Memory(1024)
  table = advised(edit memory, "table", 992 * page_size, :keep)
  matrix = memory.allocate("matrix", 512 * 8 * page_size)
  _ = memory.read(:accelerator, table.address, table.size)
  pass_over(edit memory, :read, matrix, columns(512, 8, 0, 5))
  expect cost_of_pass(edit memory, :read, matrix, whole(4096)).bytes <= 20_971_520
  expect memory.traffic(table).evicted_pages == 0
}

test "so does one in descending order" {
  var memory = Memory(32)
  matrix = memory.allocate("matrix", 512 * 8 * page_size)
  expect cost_of_pass(edit memory, :read, matrix, whole(4096).reversed()).bytes <= 20_971_520
}

test "on a small array, the waste doesn't keep coming back" {
  var memory = Memory(32)
  matrix = memory.allocate("matrix", 8 * 8 * page_size)
  pass_over(edit memory, :read, matrix, columns(8, 8, 0, 5))
  expect cost_of_pass(edit memory, :read, matrix, whole(64).repeat(200)).bytes <= 104_857_600
}

test "the second whole pass after some columns costs no more than in a new Memory" {
  (after_columns, when_new) = (second_pass(columns(64, 60, 1, 7).repeat(3)), second_pass([]))
  expect after_columns.faults <= when_new.faults and after_columns.bytes <= when_new.bytes
  expect when_new.faults <= 1000
}

test "narrower neighborhoods save bytes and cost faults, by RULES.md's figures" {
  (frames, width, first, end, cost) = each(
    (32, 8, 0, 5, Cost { bytes: 16_777_216, faults: 2304 }),
    (32, 8, 0, 0, Cost { bytes: 16_777_216, faults: 768 }),
    (64, 8, 0, 0, Cost { bytes: 16_777_216, faults: 448 }),
    (64, 64, 36, 39, Cost { bytes: 22_970_368, faults: 2023 }),
  )
  var memory = Memory(frames)
  matrix = memory.allocate("matrix", 4096 * page_size)
  pass_over(edit memory, :read, matrix, columns(4096 / width, width, first, end))
  expect cost_of_pass(edit memory, :read, matrix, whole(4096)) == cost
}

test "a neighborhood is prefetched only if it fits, or the array's whole block does" {
  (frames, page_count, expected) =
    each((7, 16, "ssssshhhhhhhhhhh"), (8, 16, "sssssssshhhhhhhh"), (7, 7, "sssssss"))
  var memory = Memory(frames)
  soil = memory.allocate("soil", page_count * page_size)
  touch(edit memory, :accelerator, :read, soil, first_pages(5))
  expect layout(memory, soil) == expected
  expect memory.traffic(soil) is Traffic { faults: 5, transfers: 1, .. }
}

test "a kept page's frame doesn't count toward that, but an automatic one's does" {
  (advice, expected, evicted) =
    each((Advice.keep, "ssssshhhhhhhhhhh", 0), (:automatic, "sssssssshhhhhhhh", 1))
  var memory = Memory(8)
  soil = memory.allocate("soil", 16 * page_size)
  table = advised(edit memory, "table", page_size, advice)
  touch(edit memory, :accelerator, :read, table, [0])
  touch(edit memory, :accelerator, :read, soil, first_pages(5))
  expect layout(memory, soil) == expected and memory.traffic(table).evicted_pages == evicted
}

test "whatever came before, a pass in order fetches about what the array holds" (seed: u64) {
  set_time_limit(120s)
  var rng = random.new(seed)
  (page_count, earlier) = random_pass(edit rng)
  (frames, kept) = (1 + (rng.below(200) >> rng.below(3)), rng.below(2) * rng.below(100))
  var memory = Memory(frames + kept, Options { page_size: tiny_page })
  table = advised(edit memory, "table", kept * tiny_page, :keep)
  matrix =
    advised(edit memory, "matrix", page_count * tiny_page, each(Advice.automatic, :keep, :stream))
  _ = memory.read(:accelerator, table.address, table.size)
  pass_over(edit memory, Kind.all[rng.below(2)], matrix, earlier, tiny_page)

  // The first pass can end a block's lap while up to half of the block is guesses that it hasn't
  // reached. Those are judged wrong, and may be evicted and come again.
  (kind, pass) = (Kind.all[rng.below(2)], in_order(edit rng, page_count))
  for most in [matrix.size * 3 / 2, matrix.size] {
    before = memory.traffic(matrix).bytes_to_accelerator
    pass_over(edit memory, kind, matrix, pass, tiny_page)
    expect memory.traffic(matrix).bytes_to_accelerator - before <= most
  }
}

test "whatever came before, the second pass in order costs what it does in a new Memory" (
  seed: u64,
) {
  set_time_limit(120s)
  var rng = random.new(seed)
  (page_count, earlier) = random_pass(edit rng)
  frames = rng.between(1, if rng.chance(0.8) { 64 } else { 800 })
  (kind, pass) = (Kind.all[rng.below(2)], in_order(edit rng, page_count, most_down: 1))
  costs = [earlier.repeat(rng.between(1, 3)), []].map(batches => {
    var memory = Memory(frames, Options { page_size: tiny_page, pinning: none })
    matrix = memory.allocate("matrix", page_count * tiny_page)
    pass_over(edit memory, kind, matrix, batches + pass, tiny_page)
    cost_of_pass(edit memory, kind, matrix, pass, tiny_page)
  })

  expect costs[0] == costs[1]
}

// Returns the batches of a whole pass, which goes up or down by one or a few pages at a time.
fn in_order(edit rng: Rng, page_count: Size, most_down: Int = 20) -> Pass {
  goes_down = rng.chance(0.5)
  step = if rng.chance(0.5) {
    1
  } else {
    rng.between(1, if goes_down { most_down } else { 20 })
  }

  var batches = first_pages(page_count).chunks(step).map(pages => copy pages)
  if goes_down { batches.reverse() }
  batches
}

fn second_pass(earlier: Pass) -> Cost {
  var memory = Memory(32)
  matrix = memory.allocate("matrix", 64 * 60 * page_size)
  pass_over(edit memory, :read, matrix, earlier + whole(64 * 60))
  cost = cost_of_pass(edit memory, :read, matrix, whole(64 * 60))
  expect memory.traffic(matrix).pinned_pages == 0  // That's a condition of RULES.md's promise.
  cost
}

// Returns a pass over the pages from `first` up to `end` in each row, with a page to a batch.
fn columns(rows: Int, width: Int, first: Int, end: Int) -> Pass {
  by_page(first_pages(rows * width).filter(page => first <= page % width < end))
}

fn whole(page_count: Size) -> Pass { by_page(first_pages(page_count)) }
