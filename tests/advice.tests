// What each kind of advice does, and what happens when it changes.

import uvm { Access, Advice, Array, Kind, Memory, NotAllocated, Options, Pinning, Side, Traffic }

const page_size = 4096

test "a remote counter moves only the bytes that are written" {
  var memory = Memory(16, each(Options {}, Options { pinning: none }))
  counter = advised(edit memory, "counter", 8, :remote)
  for round in 0..40 {
    for batch in 1..=100 {
      memory.write_floats(:accelerator, counter.address, [F64(round * 100 + batch)])
    }

    expect memory.read_floats(:host, counter.address, 1) == [F64(round * 100 + 100)]
  }

  expect memory.traffic(counter) == Traffic { remote_bytes: 32_000 }
}

test "making an array remote evicts its pages at once" {
  var memory = Memory(16), buffer = copy "drought!tolerant????????".bytes
  soil = memory.allocate("soil", 8 * page_size)
  accesses = [word(:write, soil, 0), word(:write, soil, 1), word(:read, soil, 6)]
  memory.run(:accelerator, accesses, edit buffer)
  memory.advise(soil, :remote)
  expect memory.resident_pages() == 0 and layout(memory, soil) == "pppppppp"
  evicted = Traffic {
    faults: 3,
    evicted_pages: 3,
    transfers: 3,
    bytes_to_accelerator: 12_288,
    bytes_to_host: 8192,
  }

  expect memory.traffic(soil) == evicted
  expect memory.read(:accelerator, soil.address, 8) == "drought!"
  expect memory.traffic(soil) == Traffic { ..evicted, remote_bytes: 8 }

  memory.advise(soil, :automatic)
  expect layout(memory, soil) == "hhhhhhhh"
  memory.free(soil)
  expect memory.advise(soil, each(Advice.all)) fails NotAllocated { name: "soil" }
  expect memory.advice(soil) == :automatic
}

test "advice for an unknown array is refused, and changes nothing" {
  var memory = Memory(1), other = Memory(1)
  soil = memory.allocate("soil", 100)
  rain = other.allocate("rain", 100)
  expect memory.advise(rain, :remote) fails NotAllocated { name: "rain" }
  expect memory.advice(rain) fails NotAllocated { name: "rain" }
  expect memory.advice(soil) == :automatic and layout(memory, soil) == "h"
}

test "a change lifts the array's pins and forgets its crossings, but a repeat doesn't" {
  var memory = Memory(16, Options { prefetch: false })
  soil = memory.allocate("soil", 2 * page_size)
  bounce(edit memory, soil, [0], 1)
  bounce(edit memory, soil, [0, 1], 2)
  memory.advise(soil, :automatic)
  expect layout(memory, soil) == "ph"

  // One more fault would have pinned the second page.
  memory.advise(soil, each(Advice.all.filter(advice => advice is not :automatic)))
  memory.advise(soil, :automatic)
  expect layout(memory, soil) == "hh"
  touch(edit memory, :accelerator, :write, soil, [0, 1])
  expect layout(memory, soil) == "aa"
}

test "giving advice takes no time off another array's pin" {
  var memory = Memory(16, Options { pinning: Pinning { duration: 2 } })
  (soil, rain) = (memory.allocate("soil", 8), memory.allocate("rain", 8))
  bounce(edit memory, soil, [0], 3)
  for advice in Advice.all.reversed() { memory.advise(rain, advice) }
  for expected in ["p", "a"] {
    touch(edit memory, :accelerator, :write, soil, [0])
    expect layout(memory, soil) == expected
  }
}

test "the report shows advice unless all are automatic, and a freed array's last" {
  var memory = Memory(8)
  soil = memory.allocate("soil", 0)
  _ = memory.allocate("rainfall", 1)
  plain = memory.report()
  memory.advise(soil, :remote)
  memory.advise(soil, :automatic)
  expect memory.report() == plain

  memory.advise(soil, :remote)
  memory.free(soil)
  expect memory.advice(soil) == :remote
  expect memory.report().lines() == [
    "array     faults  duplicates  prefetched  evicted  pinned  transfers  bytes in  bytes out  bytes remote  advice",
    "soil           0           0           0        0       0          0         0          0             0  remote",
    "rainfall       0           0           0        0       0          0         0          0             0  automatic",
  ]
}

fn advised(edit memory: Memory, name: Str, size: Size, advice: Advice) -> Array {
  array = memory.allocate(name, size)
  memory.advise(array, advice)
  array
}

fn word(kind: Kind, array: Array, page: Int) -> Access {
  Access { kind, address: array.address + page * page_size, size: 8 }
}

// Reads the first word of each page, or fills it with ones, in one batch.
fn touch(edit memory: Memory, side: Side, kind: Kind, array: Array, pages: [Int]) {
  var buffer = List.filled(pages.size * 8, u8(1))
  memory.run(side, pages.map(page => word(kind, array, page)), edit buffer)
}

fn bounce(edit memory: Memory, array: Array, pages: [Int], round_trips: Int) {
  for _ in 0..round_trips {
    for side in [Side.accelerator, :host] { touch(edit memory, side, :write, array, pages) }
  }
}

// Draws an array with the first letter of each page's placement.
fn layout(memory: Memory, array: Array) -> Text {
  var letters = ""
  for offset in 0..array.size by page_size {
    letters.add(memory.placement(array.address + offset).name.first_bytes(1))
  }

  letters
}
