// The traffic that README.md gives for advice, where it helps and where it makes things worse.

import uvm { Advice, Array, Memory, Side, Traffic }
import ./helpers { advised, first_pages, moved, page_size, touch }

const frames = 1024

test "keep suits a table that's reused beside a large matrix" {
  (advice, bytes) = each((Advice.automatic, 16_777_216), (:keep, 2_097_152))
  var memory = Memory(frames)
  table = advised(edit memory, "table", 512 * page_size, advice)
  matrix = memory.allocate("matrix", 8192 * page_size)
  for page in 0..8192 {
    touch(edit memory, :accelerator, :read, matrix, [page])
    if page % 1024 == 1023 {
      touch(edit memory, :accelerator, :read, table, first_pages(512))
    }
  }

  expect moved(memory.traffic(table)) == bytes
}

test "keep suits a vector that's read many times between updates" {
  (advice, bytes) = each((Advice.automatic, 34_209_792), (:keep, 1_310_720))
  expect moved(measure(16, advice, (edit memory, vector) => {
    for _ in 0..20 {
      memory.write(:host, vector.address, List.filled(vector.size, u8(1)))
      for _ in 0..50 { _ = memory.read(:accelerator, vector.address, vector.size) }
    }
  })) == bytes
}

test "stream suits a matrix that's a little too large, and keep costs it its prefetching" {
  (advice, bytes, faults) = each(
    (Advice.automatic, 46_120_960, 1260),
    (:stream, 8_372_224, 234),
    (:keep, 46_120_960, 10_348),
  )
  traffic = measure(1126, advice, (edit memory, matrix) => scan(edit memory, matrix, 10))
  expect moved(traffic) == bytes and traffic.faults == faults
}

test "remote suits a counter that the host watches" {
  (advice, bytes) = each((Advice.automatic, 167_936), (:remote, 32_000))
  expect moved(measure(1, advice, (edit memory, counter) => {
    for _ in 0..40 {
      for _ in 0..100 { touch(edit memory, :accelerator, :write, counter, [0]) }
      touch(edit memory, :host, :read, counter, [0])
    }
  })) == bytes
}

test "keep is worse for a page that the sides write in turn" {
  (advice, bytes) = each((Advice.automatic, 73_472), (:keep, 8_187_904))
  expect moved(measure(1, advice, (edit memory, counter) => {
    for _ in 0..1000 {
      for side in [Side.host, :accelerator] { touch(edit memory, side, :write, counter, [0]) }
    }
  })) == bytes
}

test "keep is worse for other arrays once the table is no longer used" {
  (advice, bytes) = each((Advice.automatic, 2_097_152), (:keep, 20_971_520))
  expect moved(measure(512, :automatic, (edit memory, matrix) => {
    table = advised(edit memory, "table", 768 * page_size, advice)
    touch(edit memory, :accelerator, :read, table, first_pages(768))
    scan(edit memory, matrix, 10)
  })) == bytes
}

test "keep is worse for a batch that doesn't fit" {
  (advice, transfers) = each((Advice.automatic, 128), (:keep, 7184))
  traffic = measure(8192, advice, (edit memory, matrix) => {
    touch(edit memory, :accelerator, :read, matrix, first_pages(8192))
  })

  expect traffic.transfers == transfers
}

test "stream is worse for a scan that looks back" {
  (advice, bytes) = each((Advice.automatic, 33_554_432), (:stream, 62_906_368))
  expect moved(measure(8192, advice, (edit memory, matrix) => {
    for page in 0..8192 {
      touch(edit memory, :accelerator, :read, matrix, [page])
      if page >= 128 {
        touch(edit memory, :accelerator, :read, matrix, [page - 128])
      }
    }
  })) == bytes
}

test "remote is worse for a vector that's read again and again" {
  (advice, bytes) = each((Advice.automatic, 65_536), (:remote, 65_536_000))
  expect moved(measure(16, advice, (edit memory, vector) => {
    for _ in 0..1000 { _ = memory.read(:accelerator, vector.address, vector.size) }
  })) == bytes
}

// Returns the traffic of a new array that has this advice while the work is done.
fn measure<E>(page_count: Size, advice: Advice, work: fn(edit Memory, Array) fails E) -> Traffic {
  var memory = Memory(frames)
  array = advised(edit memory, "measured", page_count * page_size, advice)
  work(edit memory, array)
  memory.traffic(array)
}

fn scan(edit memory: Memory, array: Array, passes: Int) {
  for _ in 0..passes {
    for page in 0..array.size / page_size { touch(edit memory, :accelerator, :read, array, [page]) }
  }
}
