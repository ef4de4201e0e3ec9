// The order in which pages are evicted.

import uvm { Array, Memory, Options }
import ./helpers { page_size, touch }

test "a block's pages go in the order of the accelerator's use, however many batches that took" {
  (batches, host_reads) = each((1, true), (1000, false))
  var memory = Memory(4, Options { prefetch: false })
  soil = memory.allocate("soil", 8 * page_size)
  touch(edit memory, :accelerator, :read, soil, [3])
  touch(edit memory, :accelerator, :read, soil, [2, 1])
  for _ in 0..batches { touch(edit memory, :accelerator, :read, soil, [0]) }
  if host_reads { touch(edit memory, :host, :read, soil, [3]) }
  for (page, victim) in [(4, 3), (5, 1), (6, 2), (7, 0)] {
    expect_eviction(edit memory, soil, page, soil.address + victim * page_size)
  }
}

test "kept arrays go in the order of their use, and not of their advice" {
  var memory = Memory(3)
  arrays = List.filled_by(6, _ => memory.allocate("plant", page_size))
  for array in arrays[..3] { touch(edit memory, :accelerator, :read, array, [0]) }
  for at in [2, 0, 1, 3, 4, 5] { memory.advise(arrays[at], :keep) }
  for at in 0..3 {
    expect_eviction(edit memory, arrays[at + 3], 0, arrays[at].address)
  }
}

// Checks that touching a page evicts the one at the address `victim`.
fn expect_eviction(edit memory: Memory, array: Array, page: Int, victim: Int) {
  resident = memory.resident_pages()
  expect memory.placement(victim) == :shared
  touch(edit memory, :accelerator, :read, array, [page])
  expect memory.placement(victim) == :host and memory.resident_pages() == resident
}
