// A side that faults on a page just to overwrite it takes the page with no transfer.

import uvm { Access, Array, Kind, Memory, Options, Side, Traffic }
import ./helpers { advised, bounce, first_pages, layout, page_size, run, touch, touches }

test "filling a large array a page at a time faults on each, and brings nothing in" {
  var memory = Memory(1024)
  matrix = memory.allocate("matrix", 4096 * page_size)
  for page in 0..4096 {
    run(edit memory, :accelerator, [whole(:write, matrix, page)])
  }

  expect memory.traffic(matrix)
    == Traffic { faults: 4096, evicted_pages: 3072, transfers: 3072, bytes_to_host: 12_582_912 }
}

test "the host reloads an array that the accelerator has written, and brings nothing out" {
  var memory = Memory(16)
  soil = memory.allocate("soil", 8 * page_size)
  touch(edit memory, :accelerator, :write, soil, first_pages(8))
  memory.write(:host, soil.address, pattern(soil.size))
  expect memory.resident_pages() == 0
  expect memory.traffic(soil) == Traffic { faults: 16, transfers: 1, bytes_to_accelerator: 32_768 }

  expect memory.read(:accelerator, soil.address, soil.size) == pattern(soil.size)
  expect memory.traffic(soil).bytes_to_accelerator == 65_536
}

test "the pages at a write's ragged ends are fetched, each by its own transfer" {
  var memory = Memory(16)
  soil = memory.allocate("soil", 8 * page_size)
  var expected = pattern(soil.size)
  memory.write(:host, soil.address, expected)
  memory.write(:accelerator, soil.address + 2048, List.filled(12_288, u8(255)))
  expect layout(memory, soil) == "aaaahhhh"
  expect memory.traffic(soil) == Traffic { faults: 4, transfers: 2, bytes_to_accelerator: 8192 }

  expected[2048..2048 + 12_288].fill(255)
  expect memory.read(each(Side.all), soil.address, soil.size) == expected
}

test "an array's short last page is never overwritten" {
  var memory = Memory(16)
  soil = memory.allocate("soil", 4100)
  memory.write(:accelerator, soil.address, pattern(4100))
  expect memory.traffic(soil) == Traffic { faults: 2, transfers: 1, bytes_to_accelerator: 4096 }
}

test "two halves don't add up to an overwrite" {
  var memory = Memory(16)
  soil = memory.allocate("soil", page_size)
  half = Access { kind: :write, address: soil.address, size: 2048 }
  run(edit memory, :accelerator, [half, Access { ..half, address: soil.address + 2048 }])
  expect memory.traffic(soil)
    == Traffic { faults: 1, duplicate_faults: 1, transfers: 1, bytes_to_accelerator: 4096 }
}

test "a page that the sides overwrite in turn never crosses, so it isn't pinned" {
  var memory = Memory(16)
  soil = memory.allocate("soil", page_size)
  for _ in 0..100 {
    for side in [Side.accelerator, :host] { memory.write(side, soil.address, pattern(page_size)) }
  }

  expect memory.traffic(soil) == Traffic { faults: 200 }
}

test "overwritten pages take frames, and are sent back when they're evicted" {
  var memory = Memory(16)
  soil = memory.allocate("soil", 100 * page_size)
  memory.write(:accelerator, soil.address, pattern(soil.size))
  expect memory.traffic(soil) is Traffic {
    faults: 100,
    evicted_pages: 84,
    bytes_to_accelerator: 0,
    bytes_to_host: 344_064,
    ..,
  }

  expect memory.read(:host, soil.address, soil.size) == pattern(soil.size)
  expect memory.traffic(soil).bytes_to_host == 409_600
}

test "an overwrite grows no neighborhood" {
  var memory = Memory(16)
  soil = memory.allocate("soil", 8 * page_size)
  memory.write(:accelerator, soil.address, pattern(5 * page_size))
  expect memory.traffic(soil) == Traffic { faults: 5 } and layout(memory, soil) == "aaaaahhh"
}

test "overwritten pages are already there in another fault's neighborhood" {
  var memory = Memory(16)
  soil = memory.allocate("soil", 8 * page_size)
  write = Access { kind: :write, address: soil.address, size: 4 * page_size }
  run(edit memory, :accelerator, [write].list() + touches(:read, soil, [4]))
  expect layout(memory, soil) == "aaaassss"
  expect memory.traffic(soil)
    == Traffic { faults: 5, prefetched_pages: 3, transfers: 1, bytes_to_accelerator: 16_384 }
}

test "a page is fetched if its batch reads it, or writes part of it, before overwriting it" {
  (is_overwritten_first, transfers) = each((true, 0), (false, 1))
  var memory = Memory(16)
  soil = memory.allocate("soil", page_size)
  var accesses = touches(each(Kind.all), soil, [0]) + [whole(:write, soil, 0)]
  if is_overwritten_first { accesses.reverse() }
  run(edit memory, :accelerator, accesses)
  expect layout(memory, soil) == "a"
  expect memory.traffic(soil)
    == Traffic { faults: 1, duplicate_faults: 1, transfers, bytes_to_accelerator: transfers * 4096 }
}

test "a bouncing page is pinned though the fault is to overwrite it, and costs all of its bytes" {
  var memory = Memory(16)
  soil = memory.allocate("soil", page_size)
  bounce(edit memory, soil, [0], 2)
  for _ in 0..2 { run(edit memory, :accelerator, [whole(:write, soil, 0)]) }
  expect layout(memory, soil) == "p"
  expect memory.traffic(soil) is Traffic { faults: 5, pinned_pages: 1, remote_bytes: 8192, .. }
}

test "floats overwrite a page too, whatever the options are, unless the array is remote" {
  var memory = Memory(16, each(Options {}, Options { prefetch: false, pinning: none }))
  advice = each(uvm.Advice.all)
  soil = advised(edit memory, "soil", page_size, advice)
  memory.write_floats(:accelerator, soil.address, List.filled(512, 0.5))
  expect memory.traffic(soil)
    == if advice is :remote { Traffic { remote_bytes: 4096 } } else { Traffic { faults: 1 } }
}

test "rows save the most if they start and end where pages do, by RULES.md's figures" {
  (row_size, offset, bytes, faults, transfers) = each(
    (page_size, 0, 0, 4096, 3072),
    (8 * page_size, 0, 0, 4096, 384),
    (8 * page_size, 8, 14_942_208, 704, 448),
    (page_size / 2, 0, 16_777_216, 448, 784),
  )
  var memory = Memory(1024)
  matrix = memory.allocate("matrix", 4096 * page_size)
  write_rows(edit memory, :accelerator, matrix, offset, row_size)
  traffic = memory.traffic(matrix)
  expect (traffic.bytes_to_accelerator, traffic.faults, traffic.transfers)
    == (bytes, faults, transfers)
  expect traffic.bytes_to_host == 12_582_912
}

test "the host's reload of a large array costs only faults, by RULES.md's figures" {
  var memory = Memory(1024)
  matrix = memory.allocate("matrix", 4096 * page_size)
  write_rows(edit memory, :accelerator, matrix, 0, page_size)
  filled = memory.traffic(matrix)
  write_rows(edit memory, :host, matrix, 0, page_size)
  expect memory.traffic(matrix) == Traffic { ..filled, faults: filled.faults + 1024 }
}

// Writes as many rows as fit after the first `offset` bytes, with a row to a batch.
fn write_rows(edit memory: Memory, side: Side, array: Array, offset: Int, row_size: Size) {
  row = List.filled(row_size, u8(1))
  for at in 0..(array.size - offset) / row_size {
    memory.write(side, array.address + offset + at * row_size, row)
  }
}

fn whole(kind: Kind, array: Array, page: Int) -> Access {
  Access { kind, address: array.address + page * page_size, size: page_size }
}

fn pattern(size: Size) -> List<u8> { List.filled_by(size, at => u8(at % 251)) }
