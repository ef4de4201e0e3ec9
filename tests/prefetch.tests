import uvm { Memory, Options, Traffic }
import ./helpers { layout, page_size, touch }

const options = Options { page_size }

test "a scan's transfers double, so a block takes seven faults" {
  var memory = Memory(64, options)
  soil = memory.allocate("soil", 64 * page_size)
  kind = each(uvm.Kind.all)
  for page in 0..64 { touch(edit memory, :accelerator, kind, soil, [page]) }
  expect memory.traffic(soil)
    == Traffic { faults: 7, prefetched_pages: 57, transfers: 7, bytes_to_accelerator: soil.size }
}

test "the host's faults grow in the same way" {
  var memory = Memory(64, options)
  soil = memory.allocate("soil", 64 * page_size)
  memory.write(:accelerator, soil.address, List.filled(soil.size, u8(7)))
  for page in 0..64 {
    expect memory.read(:host, soil.address + page * page_size, 1) == [7]
  }

  expect memory.traffic(soil).transfers == 7
}

test "the neighbors of a write are moved, and those of a read are shared" {
  var memory = Memory(16, options)
  soil = memory.allocate("soil", 16 * page_size)
  touch(edit memory, :accelerator, :read, soil, [0, 1, 3])
  touch(edit memory, :accelerator, :write, soil, [9, 10, 11])
  expect layout(memory, soil) == "sssshhhhaaaahhhh"
}

test "the neighbors of the host's write are shared, and writing one needs no transfer" {
  var memory = Memory(64, options)
  soil = memory.allocate("soil", 64 * page_size)
  memory.write(:accelerator, soil.address, List.filled(soil.size, u8(7)))
  for page in 0..64 {
    touch(edit memory, :host, :write, soil, [page])
    if page == 4 { expect layout(memory, soil).starts_with("hhhhhsssa") }
  }

  expect memory.traffic(soil) is Traffic { faults: 128, transfers: 7, bytes_to_host: 512, .. }
}

test "the host's writes beside the accelerator's pages don't get those pinned" {
  var memory = Memory(64, options)
  soil = memory.allocate("soil", 8 * page_size)
  for _ in 0..10 {
    touch(edit memory, :accelerator, :write, soil, [0, 1, 2])
    touch(edit memory, :host, :write, soil, [3])
  }

  expect layout(memory, soil) == "aaahhhhh"
  expect memory.traffic(soil) is Traffic { transfers: 2, remote_bytes: 0, .. }
}

test "speculation may evict an idle page, but not one that the batch uses without a fault" {
  (pages, expected) =
    each(([0, 1, 2].list(), "sssshhhhhhhhh"), ([0, 1, 2, 12].list(), "ssshhhhhhhhhs"))
  var memory = Memory(4, options)
  soil = memory.allocate("soil", 13 * page_size)
  touch(edit memory, :accelerator, :read, soil, [12])
  touch(edit memory, :accelerator, :read, soil, pages)
  expect layout(memory, soil) == expected
}

test "speculation leaves room for the faults of later blocks" {
  var memory = Memory(each(1..=4), options)
  soil = memory.allocate("soil", 128 * page_size)
  touch(edit memory, :accelerator, :read, soil, [0, 1, 2, 100])
  expect memory.traffic(soil).prefetched_pages == 0
  expect memory.traffic(soil).evicted_pages == 4 - memory.resident_pages()
}

test "a neighborhood stops at the end of its array" {
  var memory = Memory(64, options)
  soil = memory.allocate("soil", 2 * page_size + 1)
  touch(edit memory, :accelerator, :read, soil, [0, 1])
  expect layout(memory, soil) == "sss" and memory.resident_pages() == 3
}
