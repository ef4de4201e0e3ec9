import uvm { BadAddress, Memory, NotAllocated, Traffic }

test "freeing an array gives back its frames without traffic, and its addresses stay dead" {
  var memory = Memory(1)
  soil = memory.allocate("soil", 4)
  memory.write(:accelerator, soil.address, "loam")
  memory.free(soil)
  expect memory.resident_pages() == 0

  rain = memory.allocate("rain", 4)
  expect memory.read(:accelerator, rain.address, 4) == [0, 0, 0, 0]
  expect memory.traffic(soil) == Traffic { faults: 1, transfers: 1, bytes_to_accelerator: 4096 }
  expect memory.read(:host, soil.address, 1) fails BadAddress { .. }
  expect memory.free(soil) fails NotAllocated { name: "soil" }
}

test "another memory's array is refused if this one has none like it" {
  var memory = Memory(1), other = Memory(1)
  _ = memory.allocate("soil", 100)
  rain = other.allocate("rain", 10)
  expect memory.traffic(rain) fails NotAllocated { .. }
  expect memory.free(rain) fails NotAllocated { .. }
}

test "an empty array can be read and freed" {
  var memory = Memory(1)
  empty = memory.allocate("empty", 0)
  expect memory.read(:accelerator, empty.address, 0).is_empty()
  expect memory.free(empty) succeeds
}

expect "{BadAddress { address: 9, size: 2 }}" == "no array has 2 bytes at address 9"
expect "{NotAllocated { name: "soil" }}" == "the array soil isn't allocated in this memory"

test "the report has a row for each array" {
  var memory = Memory(8)
  soil = memory.allocate("soil", 4 * 4096)
  _ = memory.allocate("rainfall", 1)
  memory.write(:accelerator, soil.address + 1, List.filled(3 * 4096 - 2, u8(1)))
  _ = memory.read(:host, soil.address, 1)
  expect memory.report().lines() == [
    "array     faults  duplicates  prefetched  evicted  pinned  transfers  bytes in  bytes out  bytes remote",
    "soil           4           0           1        0       0          3    12,288      4,096             0",
    "rainfall       0           0           0        0       0          0         0          0             0",
  ]
}

test "floats cross the link bit for bit, even when they straddle pages" (values: List<F64>) {
  var memory = Memory(2, uvm.Options { page_size: 16 })
  soil = memory.allocate("soil", 3 + values.size * uvm.float_size)
  memory.write_floats(:accelerator, soil.address + 3, values)
  found = memory.read_floats(:host, soil.address + 3, values.size)
  expect found.map(value => value.bits()) == values.map(value => value.bits())
}

test "the largest count of floats is refused before anything is allocated for it" {
  var memory = Memory(1)
  soil = memory.allocate("soil", 8)
  expect memory.read_floats(:host, soil.address, 1 << 53) fails BadAddress { .. }
}
