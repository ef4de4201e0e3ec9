import uvm { Memory, Options, Traffic }
import ./helpers { layout, small_page, touch }

const options = Options { page_size: small_page }

test "a scan's transfers double, so a block takes seven faults" {
  var memory = Memory(64, options)
  soil = memory.allocate("soil", 64 * small_page)
  kind = each(uvm.Kind.all)
  for page in 0..64 {
    touch(edit memory, :accelerator, kind, soil, [page], small_page)
  }

  expect memory.traffic(soil)
    == Traffic { faults: 7, prefetched_pages: 57, transfers: 7, bytes_to_accelerator: soil.size }
}

test "the host's faults grow in the same way" {
  var memory = Memory(64, options)
  soil = memory.allocate("soil", 64 * small_page)
  memory.write(:accelerator, soil.address, List.filled(soil.size, u8(7)))
  for page in 0..64 {
    expect memory.read(:host, soil.address + page * small_page, 1) == [7]
  }

  expect memory.traffic(soil).transfers == 7
}

test "the neighbors of a write are moved, and those of a read are shared" {
  var memory = Memory(16, options)
  soil = memory.allocate("soil", 16 * small_page)
  touch(edit memory, :accelerator, :read, soil, [0, 1, 3], small_page)
  touch(edit memory, :accelerator, :write, soil, [9, 10, 11], small_page)
  expect layout(memory, soil, small_page) == "sssshhhhaaaahhhh"
}

test "the neighbors of the host's write are shared, and writing one needs no transfer" {
  var memory = Memory(64, options)
  soil = memory.allocate("soil", 64 * small_page)
  memory.write(:accelerator, soil.address, List.filled(soil.size, u8(7)))
  for page in 0..64 {
    touch(edit memory, :host, :write, soil, [page], small_page)
    if page == 4 {
      expect layout(memory, soil, small_page).starts_with("hhhhhsssa")
    }
  }

  expect memory.traffic(soil) is Traffic { faults: 128, transfers: 7, bytes_to_host: 512, .. }
}

test "the host's writes beside the accelerator's pages don't get those pinned" {
  var memory = Memory(64, options)
  soil = memory.allocate("soil", 8 * small_page)
  for _ in 0..10 {
    touch(edit memory, :accelerator, :write, soil, [0, 1, 2], small_page)
    touch(edit memory, :host, :write, soil, [3], small_page)
  }

  expect layout(memory, soil, small_page) == "aaahhhhh"
  expect memory.traffic(soil) is Traffic { transfers: 2, remote_bytes: 0, .. }
}

test "speculation may evict an idle page, but not one that the batch uses without a fault" {
  (pages, expected) =
    each(([0, 1, 2].list(), "sssshhhhhhhhh"), ([0, 1, 2, 12].list(), "ssshhhhhhhhhs"))
  var memory = Memory(4, options)
  soil = memory.allocate("soil", 13 * small_page)
  touch(edit memory, :accelerator, :read, soil, [12], small_page)
  touch(edit memory, :accelerator, :read, soil, pages, small_page)
  expect layout(memory, soil, small_page) == expected
}

test "speculation leaves room for the faults of later blocks" {
  var memory = Memory(each(1..=4), options)
  soil = memory.allocate("soil", 128 * small_page)
  touch(edit memory, :accelerator, :read, soil, [0, 1, 2, 100], small_page)
  expect memory.traffic(soil).prefetched_pages == 0
  expect memory.traffic(soil).evicted_pages == 4 - memory.resident_pages()
}

test "a neighborhood stops at the end of its array" {
  var memory = Memory(64, options)
  soil = memory.allocate("soil", 2 * small_page + 1)
  touch(edit memory, :accelerator, :read, soil, [0, 1], small_page)
  expect layout(memory, soil, small_page) == "sss" and memory.resident_pages() == 3
}
