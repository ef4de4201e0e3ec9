// Pinning in an array that doesn't fit, and that only the accelerator uses.

import random
import uvm { Access, Kind, Memory, Options }
import ./helpers { moved, page_size }

test "reading a matrix half by half moves little more than fetching each half in its turn" {
  set_time_limit(120s)
  bytes = read_by_halves(Options {})
  expect bytes <= 838_860_800
  expect bytes == 520_093_696  // RULES.md gives this.
}

test "with pinning off, each half is fetched once in its turn" {
  set_time_limit(120s)
  expect read_by_halves(Options { pinning: none }) == 419_430_400
}

test "reads of single columns keep their benefit from pinning" {
  expect read_columns(Options {}, 8, 64) == 56_785_408
  expect read_columns(Options { pinning: none }, 8, 64) == 809_500_672
}

test "wider columns lose some of that benefit, by RULES.md's figures" {
  set_time_limit(120s)
  expect read_columns(Options {}, 512, 256) == 1_373_896_704
}

test "pinning never doubles the traffic of work that goes tile by tile" (seed: u64) {
  set_time_limit(120s)
  var rng = random.new(seed)
  tiling = Tiling {
    frames: rng.between(1, 150),
    tiles: rng.between(2, 4),
    kinds: List.filled_by(rng.between(1, 30), _ => if rng.chance(0.1) { :write } else { :read }),
    width: rng.between(1, tile_page),
  }

  options = Options { page_size: tile_page, prefetch: rng.chance(0.8) }
  expect work_on(tiling, options) <= 2 * work_on(tiling, Options { ..options, pinning: none })
}

const tile_page = 32

// Each tile fills the accelerator. In its turn it gets a batch of each of `kinds`, which accesses
// the first `width` bytes of each of its pages.
type Tiling { frames: Int, tiles: Int, kinds: List<Kind>, width: Int }

// Returns the bytes that are moved in 12 rounds.
fn work_on(tiling: Tiling, options: Options) -> Int {
  Tiling { frames, tiles, kinds, width } = tiling
  var memory = Memory(frames, options), buffer = List.filled(frames * width, u8(0))
  matrix = memory.allocate("matrix", tiles * frames * tile_page)
  for turn in 0..12 * tiles {
    start = matrix.address + turn % tiles * frames * tile_page
    for kind in kinds {
      accesses = List.filled_by(frames, page => {
        Access { kind, address: start + page * tile_page, size: width }
      })

      memory.run(:accelerator, accesses, edit buffer)
    }
  }

  moved(memory.traffic(matrix))
}

// Returns the bytes that are moved in 50 rounds, which each read one half 30 times and then the
// other.
fn read_by_halves(options: Options) -> Int {
  var memory = Memory(1024, options), buffer = List.filled(1024 * page_size, u8(0))
  matrix = memory.allocate("matrix", 2 * buffer.size)
  for turn in 0..2 * 50 {
    address = matrix.address + turn % 2 * buffer.size
    for _ in 0..30 {
      memory.run(:accelerator, [Access { kind: :read, address, size: buffer.size }], edit buffer)
    }
  }

  moved(memory.traffic(matrix))
}

// Returns the bytes that are moved by `count` batches, which each read the next `width` bytes of
// every page, and start again at its end.
fn read_columns(options: Options, width: Size, count: Int) -> Int {
  var memory = Memory(1024, options), buffer = List.filled(4096 * width, u8(0))
  matrix = memory.allocate("matrix", 4096 * page_size)
  for column in 0..count {
    accesses = List.filled_by(4096, page => {
      Access {
        kind: :read,
        address: matrix.address + page * page_size + column * width % page_size,
        size: width,
      }
    })

    memory.run(:accelerator, accesses, edit buffer)
  }

  moved(memory.traffic(matrix))
}
