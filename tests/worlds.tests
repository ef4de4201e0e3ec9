// Small random workloads, crowded enough that pages are often evicted, prefetched and pinned.

import random { Rng }
import uvm { Access, Advice, Array, Memory, Options, PageSize, Pinning, Side }
import ./helpers { Pass, by_page, by_row }

pub data World { frames: Int, options: Options, memory: Memory, arrays: List<Array> }

// Makes a Memory that has arrays of these sizes.
pub fn World.new(frames: Int, options: Options, sizes: [Int]) -> World {
  var memory = Memory(frames, options)
  arrays = sizes.map(size => memory.allocate("soil", size))
  World { frames, options, memory, arrays }
}

pub fn random_world(edit rng: Rng) -> World {
  page_size = 1 << rng.below(3)
  world_with_pages(edit rng, page_size)
}

pub fn world_with_pages(edit rng: Rng, page_size: PageSize) -> World {
  frames = 1 + skewed_below(edit rng, 200)
  pinning = Pinning {
    crossings: rng.between(1, 4),
    window: rng.between(1, 8),
    duration: rng.between(1, 8),
  }

  options = Options {
    page_size,
    prefetch: rng.chance(0.9),
    pinning: if rng.chance(0.8) { pinning } else { none },
  }

  sizes = [skewed_below(edit rng, 20), 64 * options.page_size, rng.below(150 * options.page_size)]
  World(frames, options, sizes)
}

pub fn random_side(edit rng: Rng) -> Side {
  if rng.chance(0.3) { :host } else { :accelerator }
}

pub fn random_advice(edit rng: Rng) -> Advice { Advice.all[rng.below(Advice.all.size)] }

pub fn random_batch(edit rng: Rng, arrays: [Array]) -> List<Access> {
  List.filled_by(rng.below(7), _ => {
    array = arrays[rng.below(arrays.size)]
    size = skewed_below(edit rng, array.size + 1)
    address = array.address + rng.between(0, array.size - size)
    Access { kind: if rng.chance(0.4) { :write } else { :read }, address, size }
  })
}

// Returns writes that start and end where pages do.
pub fn random_overwrites(edit rng: Rng, world: World) -> List<Access> {
  page_size = world.options.page_size
  List.filled_by(rng.below(4), _ => {
    array = world.arrays[rng.below(world.arrays.size)]
    count = skewed_below(edit rng, array.size / page_size + 1)
    address = array.address + rng.between(0, array.size / page_size - count) * page_size
    Access { kind: :write, address, size: count * page_size }
  })
}

// Returns words and other accesses of up to two pages, anywhere in the arrays.
pub fn scattered_batch(edit rng: Rng, world: World, count: Size) -> List<Access> {
  write_chance = rng.float()
  List.filled_by(count, _ => {
    array = world.arrays[rng.below(world.arrays.size)]
    wanted_size = if rng.chance(0.7) { 8 } else { rng.between(0, 2 * world.options.page_size) }
    size = min(wanted_size, array.size)
    address = array.address + rng.between(0, array.size - size)
    Access { kind: if rng.chance(write_chance) { :write } else { :read }, address, size }
  })
}

// Returns a count of pages, and one pass over some columns of a matrix.
// The pass may go round a second, smaller matrix many times as it goes.
pub fn random_pass(edit rng: Rng) -> (Size, Pass) {
  (large, small) = (640, 128)
  var batches: Pass = []
  inner = if rng.chance(0.5) { over_columns(edit rng, large, small) } else { [] }
  for at, pages in over_columns(edit rng, 0, large) {
    batches.push(pages)
    if not inner.is_empty() { batches.push(inner[at % inner.size]) }
  }

  (large + small, batches)
}

// A batch is a row, a column or one page, and the batches go forward, backward or in any order.
fn over_columns(edit rng: Rng, first_page: Int, page_count: Int) -> Pass {
  width = 2 + skewed_below(edit rng, 100)
  rows = rng.between(1, page_count / width)
  columns = rng.between(1, width)
  start = first_page + rng.between(0, width - columns)
  row_by_row = by_row(rows, width, start, start + columns)
  var batches: Pass = match rng.below(3) {
    0 => row_by_row
    1 => List.filled_by(columns, at => row_by_row.map(row => row[at]))
    else => row_by_row.flat_map(by_page)
  }

  if rng.chance(0.5) { batches.reverse() }
  if rng.chance(0.3) { rng.shuffle(edit batches) }
  batches
}

// Lists the pages that an access touches.
pub fn pages_of(access: Access, page_size: Int) -> List<Int> {
  if access.size == 0 { return [] }
  (first, last) = (access.address / page_size, (access.address + access.size - 1) / page_size)
  List.filled_by(last + 1 - first, at => first + at)
}

// Favors small numbers.
fn skewed_below(edit rng: Rng, limit: Int) -> Int { rng.below(limit) >> rng.below(5) }
