// This looks at a record that callers can't see. The tests of what they can are in tests/.

test "freeing an array releases its crossings and pins, and keeps its counts" {
  var memory = Memory(16)
  soil = memory.allocate("soil", 2 * 4096)
  rain = memory.allocate("rain", 4096)
  for (address, round_trips) in [(soil.address, 3), (soil.address + 4096, 1), (rain.address, 3)] {
    for _ in 0..round_trips {
      memory.write_floats(:accelerator, address, [1.0])
      memory.write_floats(:host, address, [2.0])
    }
  }

  block = soil.address / 4096 / pages_per_block
  report = memory.report()
  expect memory.placement(soil.address) == :pinned
  claim not memory.pager.bounces.is_blank(block)

  memory.free(soil)
  claim memory.pager.bounces.is_blank(block)
  expect memory.report() == report
  expect memory.placement(rain.address) == :pinned
}
