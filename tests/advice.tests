// What each kind of advice does, and what happens when it changes. The workloads that each kind
// suits are in advice_figures.tests.

import uvm { Advice, Memory, NotAllocated, Options, Pinning, Side, Traffic }
import ./helpers { advised, bounce, first_pages, layout, page_size, touch, touches }

test "a batch that doesn't fit spares kept pages, and one that fits takes only what it must" {
  var memory = Memory(16)
  kept = advised(edit memory, "K", 12 * page_size, :keep)
  (large, small) = (memory.allocate("M", 100 * page_size), memory.allocate("N", 16 * page_size))
  touch(edit memory, :accelerator, :read, kept, first_pages(12))
  touch(edit memory, :accelerator, :read, large, first_pages(100))
  expect memory.traffic(large).bytes_to_accelerator == 409_600
  expect memory.traffic(kept).evicted_pages == 0

  touch(edit memory, :accelerator, :read, small, first_pages(10))
  expect layout(memory, small) == "sssssssssshhhhhh"
  expect [kept, large, small].all(array => memory.traffic(array).prefetched_pages == 0)
  expect memory.traffic(kept).evicted_pages == 6 and layout(memory, kept) == "hhhhhhssssss"
}

test "if kept pages hold every frame, a batch that doesn't fit works through one" {
  var memory = Memory(16)
  kept = advised(edit memory, "K", 16 * page_size, :keep)
  large = memory.allocate("M", 40 * page_size)
  contents = List.filled_by(kept.size, at => u8(at % 251))
  memory.write(:accelerator, kept.address, contents)
  touch(edit memory, :accelerator, :read, large, first_pages(40))
  expect memory.traffic(large).bytes_to_accelerator == 163_840
  expect memory.traffic(kept) is Traffic { evicted_pages: 1, bytes_to_host: 4096, .. }
  expect memory.read(:host, kept.address, kept.size) == contents
}

test "keeping more than fits is no error" {
  var memory = Memory(each(1, 16, 100))
  kept = advised(edit memory, "K", 150 * page_size, :keep)
  touch(edit memory, :accelerator, :write, kept, first_pages(150))
  expect memory.traffic(kept).bytes_to_accelerator == kept.size

  contents = List.filled_by(kept.size, at => u8(at % 251))
  memory.write(:accelerator, kept.address, contents)
  expect memory.traffic(kept).bytes_to_accelerator == kept.size
  for side in Side.all {
    expect memory.read(side, kept.address, kept.size) == contents
  }
}

test "pages that are already there are kept, and afterward go in their old turn" {
  var memory = Memory(3)
  arrays = ["a", "b", "c", "d", "e", "f"].map(name => memory.allocate(name, page_size))
  for array in arrays[..3] { touch(edit memory, :accelerator, :read, array, [0]) }
  memory.advise(arrays[0], :keep)
  touch(edit memory, :accelerator, :read, arrays[3], [0])
  expect arrays.map(array => layout(memory, array)).join("") == "shsshh"

  memory.advise(arrays[0], :automatic)
  touch(edit memory, :accelerator, :read, arrays[4], [0])
  expect arrays.map(array => layout(memory, array)).join("") == "hhsssh"
}

test "streams side by side keep the blocks that they're at" {
  var memory = Memory(512)
  arrays = ["soil", "rain", "roots"].map(name => memory.allocate(name, 2048 * page_size))
  for array in arrays { memory.advise(array, :stream) }
  for page in 0..2048 {
    for array in arrays { touch(edit memory, :accelerator, :read, array, [page]) }
  }

  for array in arrays {
    expect memory.traffic(array).bytes_to_accelerator == 8_388_608
    expect memory.traffic(array).faults <= 224
  }
}

test "blocks that streams have left go in order of their use, whenever the advice came" {
  var memory = Memory(6)
  (table, rain) = (memory.allocate("table", 8), memory.allocate("rain", 64 * 64 * page_size))
  (slow, fast) = (memory.allocate("slow", 65 * page_size), memory.allocate("fast", 129 * page_size))
  is_early = each(true, false)
  for array in [slow, fast] {
    if is_early { memory.advise(array, :stream) }
  }

  // The slow stream's first block is left last, but it was used first.
  for (array, block) in [(table, 0), (slow, 0), (fast, 0), (fast, 1), (fast, 2), (slow, 1)] {
    touch(edit memory, :accelerator, :read, array, [block * 64])
  }

  for array in [slow, fast] { memory.advise(array, :stream) }

  // Neither of these moves a stream.
  touch(edit memory, :host, :read, fast, [0])
  _ = memory.read(:accelerator, fast.address, 0)
  for at, (array, block) in [(fast, 1), (fast, 0), (slow, 0), (table, 0), (fast, 2), (slow, 1)] {
    expect memory.placement(array.address + block * 64 * page_size) == :shared
    touch(edit memory, :accelerator, :read, rain, [at * 64])
    expect memory.placement(array.address + block * 64 * page_size) == :host
  }
}

test "an array that's no longer a stream goes in its old turn" {
  var memory = Memory(4)
  (table, rain) = (memory.allocate("table", 8), memory.allocate("rain", 8))
  matrix = advised(edit memory, "matrix", 4 * 64 * page_size, :stream)
  touch(edit memory, :accelerator, :read, table, [0])

  // With a fourth block, the stream has already had to give up a page.
  for block in 0..each(3, 4) {
    touch(edit memory, :accelerator, :read, matrix, [block * 64])
  }

  expect layout(memory, table) == "s"
  memory.advise(matrix, :automatic)
  touch(edit memory, :accelerator, :read, rain, [0])
  expect layout(memory, table) == "h"
}

test "making an array remote evicts its pages at once" {
  var memory = Memory(16), buffer = copy "drought!tolerant????????".bytes
  soil = memory.allocate("soil", 8 * page_size)
  accesses = touches(:write, soil, [0, 1]) + touches(:read, soil, [6])
  memory.run(:accelerator, accesses, edit buffer)
  memory.advise(soil, :remote)
  expect memory.resident_pages() == 0 and layout(memory, soil) == "pppppppp"
  evicted = Traffic {
    faults: 3,
    evicted_pages: 3,
    transfers: 3,
    bytes_to_accelerator: 12_288,
    bytes_to_host: 8192,
  }

  expect memory.traffic(soil) == evicted
  expect memory.read(:accelerator, soil.address, 8) == "drought!"
  expect memory.traffic(soil) == Traffic { ..evicted, remote_bytes: 8 }

  memory.advise(soil, :automatic)
  expect layout(memory, soil) == "hhhhhhhh"
  memory.free(soil)
  expect memory.advise(soil, each(Advice.all)) fails NotAllocated { name: "soil" }
  expect memory.advice(soil) == :automatic
}

test "advice for an unknown array is refused, and changes nothing" {
  var memory = Memory(1), other = Memory(1)
  soil = memory.allocate("soil", 100)
  rain = other.allocate("rain", 100)
  expect memory.advise(rain, :remote) fails NotAllocated { name: "rain" }
  expect memory.advice(rain) fails NotAllocated { name: "rain" }
  expect memory.advice(soil) == :automatic and layout(memory, soil) == "h"
}

test "a change lifts the array's pins and forgets its crossings, but a repeat doesn't" {
  var memory = Memory(16, Options { prefetch: false })
  soil = memory.allocate("soil", 2 * page_size)
  bounce(edit memory, soil, [0], 1)
  bounce(edit memory, soil, [0, 1], 2)
  memory.advise(soil, :automatic)
  expect layout(memory, soil) == "ph"

  // One more fault would have pinned the second page.
  memory.advise(soil, each(Advice.all.filter(advice => advice is not :automatic)))
  memory.advise(soil, :automatic)
  expect layout(memory, soil) == "hh"
  touch(edit memory, :accelerator, :write, soil, [0, 1])
  expect layout(memory, soil) == "aa"
}

test "giving advice takes no time off another array's pin" {
  var memory = Memory(16, Options { pinning: Pinning { duration: 2 } })
  (soil, rain) = (memory.allocate("soil", 8), memory.allocate("rain", 8))
  bounce(edit memory, soil, [0], 3)
  for advice in Advice.all.reversed() { memory.advise(rain, advice) }
  for expected in ["p", "a"] {
    touch(edit memory, :accelerator, :write, soil, [0])
    expect layout(memory, soil) == expected
  }
}

test "the report shows advice unless all are automatic, and a freed array's last" {
  var memory = Memory(8)
  soil = memory.allocate("soil", 0)
  _ = memory.allocate("rainfall", 1)
  plain = memory.report()
  memory.advise(soil, :remote)
  memory.advise(soil, :automatic)
  expect memory.report() == plain

  memory.advise(soil, :remote)
  memory.free(soil)
  expect memory.advice(soil) == :remote
  expect memory.report().lines() == [
    "array     faults  duplicates  prefetched  evicted  pinned  transfers  bytes in  bytes out  bytes remote  advice",
    "soil           0           0           0        0       0          0         0          0             0  remote",
    "rainfall       0           0           0        0       0          0         0          0             0  automatic",
  ]
}
