import uvm { Advice, Array, Memory, Options, Pinning, Side, Traffic }
import ./helpers { bounce, layout, page_size, small_page, touch }

test "after two round trips a page stays on the host, and both sides can still use it" {
  var memory = Memory(4, Options { page_size: small_page })
  tally = memory.allocate("tally", small_page)
  bounce(edit memory, tally, [0], 10, small_page)
  memory.write(:accelerator, tally.address, "dry")
  memory.write(:host, tally.address, "t")
  expect memory.read(:accelerator, tally.address, 3) == "try"
  expect layout(memory, tally, small_page) == "p" and memory.resident_pages() == 0
  expect memory.traffic(tally)
    is Traffic { faults: 5, pinned_pages: 1, transfers: 4, remote_bytes: 14, .. }
}

test "with pinning off, a page goes on bouncing" {
  var memory = Memory(4, Options { page_size: small_page, pinning: none })
  tally = memory.allocate("tally", small_page)
  bounce(edit memory, tally, [0], 10, small_page)
  expect memory.traffic(tally) is Traffic { transfers: 20, remote_bytes: 0, .. }
}

test "a page that the host keeps reading is pinned, and loses its second copy" {
  var memory = Memory(4, Options { page_size: small_page })
  tally = memory.allocate("tally", small_page)
  for step in 0..5 {
    memory.write(:accelerator, tally.address, [u8(step)])
    expect memory.read(:host, tally.address, 1) == [u8(step)]
  }

  expect layout(memory, tally, small_page) == "p" and memory.resident_pages() == 0
}

test "of two pages that keep evicting each other, one is pinned and the other stays" {
  var memory = Memory(1)
  soil = memory.allocate("soil", 2 * page_size)
  for step in 0..40 { touch(edit memory, :accelerator, :read, soil, [step % 2]) }

  expect layout(memory, soil) == "ps" and memory.traffic(soil).transfers == 8
}

test "a pin runs out at a page's worth of bytes, if the page has been evicted since its last" {
  var memory = Memory(1, Options { page_size: small_page })
  (tally, soil) = (memory.allocate("tally", small_page), memory.allocate("soil", small_page))
  for array in [tally, soil] {
    touch(edit memory, :accelerator, :read, array, [0], small_page)
  }

  for pinned_batches in [small_page, 256] {
    // Each of these writes is of one byte, and the third round trip's is the pin's first.
    touch(edit memory, :host, :write, tally, [0], small_page)
    bounce(edit memory, tally, [0], 3, small_page)
    for _ in 1..pinned_batches {
      touch(edit memory, :accelerator, :write, tally, [0], small_page)
    }

    expect layout(memory, tally, small_page) == "p"
    touch(edit memory, :accelerator, :write, tally, [0], small_page)
    expect layout(memory, tally, small_page) == "a"

    // This outlasts the window, so the next streak starts afresh.
    for _ in 0..65 {
      touch(edit memory, :accelerator, :write, tally, [0], small_page)
    }
  }
}

test "a metered pin lasts up to the last byte of a page's worth" {
  var memory = Memory(1)
  tally = evicted_then_bouncing(edit memory, [])
  for (size, expected) in [(4095, "p"), (1, "p"), (1, "s")] {
    _ = memory.read(:accelerator, tally.address, size)
    expect layout(memory, tally) == expected
  }

  expect memory.traffic(tally) is Traffic {
    faults: 7,
    pinned_pages: 1,
    bytes_to_accelerator: 16_384,
    bytes_to_host: 8192,
    remote_bytes: 4096,
    ..,
  }
}

test "a pin isn't metered for an eviction from before a change of advice" {
  (changes, expected, remote_bytes) =
    each(([Advice.stream, :automatic].list(), "p", 40_960), ([], "s", 4096))
  var memory = Memory(1)
  tally = evicted_then_bouncing(edit memory, changes)
  for _ in 0..10 { _ = memory.read(:accelerator, tally.address, tally.size) }
  expect layout(memory, tally) == expected
  expect memory.traffic(tally).remote_bytes == remote_bytes
}

test "a word that the sides write in turn stays pinned, even if its page has been evicted" {
  var memory = Memory(1)
  (tally, soil) = (memory.allocate("tally", 8), memory.allocate("soil", 8))
  for array in [tally, soil] { touch(edit memory, :accelerator, :read, array, [0]) }
  bounce(edit memory, tally, [0], 2 + 256)
  expect memory.traffic(tally) is Traffic { pinned_pages: 1, transfers: 5, remote_bytes: 2048, .. }
}

test "crossings that are far apart aren't bouncing" {
  (pause, pins) = each((2, 1), (3, 0))
  var memory = Memory(4, Options { page_size: small_page, pinning: Pinning { window: 3 } })
  tally = memory.allocate("tally", small_page)
  soil = memory.allocate("soil", small_page)
  for _ in 0..10 {
    bounce(edit memory, tally, [0], 1, small_page)
    for _ in 0..pause {
      touch(edit memory, :accelerator, :read, soil, [0], small_page)
    }
  }

  expect memory.traffic(tally).pinned_pages == pins
}

test "a pin wears off" {
  var memory = Memory(4, Options { page_size: small_page, pinning: Pinning { duration: 3 } })
  tally = memory.allocate("tally", small_page)
  bounce(edit memory, tally, [0], 2, small_page)
  for expected in ["p", "p", "p", "a"] {
    touch(edit memory, :accelerator, :write, tally, [0], small_page)
    expect layout(memory, tally, small_page) == expected
  }
}

test "a pinned page isn't fetched with its neighborhood" {
  forever = Int.max_value()
  var memory = Memory(4, Options {
    page_size: small_page,
    pinning: Pinning { window: forever, duration: forever },
  })

  soil = memory.allocate("soil", 4 * small_page)
  bounce(edit memory, soil, [0], 3, small_page)
  touch(edit memory, :accelerator, :read, soil, [1, 2], small_page)
  expect layout(memory, soil, small_page) == "psss"
}

test "by default the window is 64 batches, and a pin lasts 256" {
  (pause, pinned_batches) = each((63, 256), (64, 0))
  var memory = Memory(16)
  tally = memory.allocate("tally", 4096)
  soil = memory.allocate("soil", 4096)
  for side in [Side.accelerator, :host, :accelerator, :host] {
    memory.write_floats(side, tally.address, [1.0])
  }

  for _ in 0..pause { _ = memory.read_floats(:accelerator, soil.address, 1) }
  for batch in 0..=256 {
    memory.write_floats(:accelerator, tally.address, [1.0])
    expect memory.placement(tally.address)
      == if batch < pinned_batches { :pinned } else { :accelerator }
  }
}

// Returns an array of one page that has been evicted from the only frame, given this advice, and
// then written twice by each side.
fn evicted_then_bouncing(edit memory: Memory, changes: [Advice]) -> Array {
  tally = memory.allocate("tally", page_size)
  soil = memory.allocate("soil", page_size)
  for array in [tally, soil] { touch(edit memory, :accelerator, :read, array, [0]) }
  for advice in changes { memory.advise(tally, advice) }
  bounce(edit memory, tally, [0], 2)
  tally
}
