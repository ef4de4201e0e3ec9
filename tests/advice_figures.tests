// The traffic that RULES.md gives for advice, where it helps and where it makes things worse.

import uvm { Advice, Array, Memory, Options, Side, Traffic }
import ./helpers { advised, by_page, first_pages, moved, page_size, pass_over, touch }

const frames = 1024

test "a table that's reused beside a matrix is fetched once if it's kept, or the matrix streams" {
  (for_table, for_matrix) = each((Advice.keep, Advice.automatic), (:automatic, :stream))
  (table, matrix) = reuse_table(for_table, for_matrix)
  expect table is Traffic { bytes_to_accelerator: 2_097_152, evicted_pages: 0, .. }
  expect moved(table) == 2_097_152
  expect matrix.bytes_to_accelerator == 33_554_432 and matrix.faults <= 896
}

test "with no advice, that table is fetched for every use" {
  (table, _) = reuse_table(:automatic, :automatic)
  expect moved(table) == 16_777_216
}

test "keep suits a vector that's read many times between updates, and it's never pinned" {
  (advice, bytes) = each((Advice.automatic, 34_209_792), (:keep, 1_310_720))
  traffic = measure(16, advice, (edit memory, vector) => {
    for round in 0..20 {
      contents = List.filled(vector.size, u8(round))
      memory.write(:host, vector.address, contents)
      expect memory.resident_pages() == 0
      for _ in 0..50 {
        expect memory.read(:accelerator, vector.address, vector.size) == contents
      }
    }
  })

  expect moved(traffic) == bytes
  if advice is :keep {
    expect traffic.bytes_to_accelerator == bytes and traffic.pinned_pages == 0
  }
}

test "stream suits a matrix that's a little too large, and keep costs it its prefetching" {
  (advice, bytes, faults) = each(
    (Advice.automatic, 46_120_960, 1260),
    (:stream, 8_372_224, 234),
    (:keep, 46_120_960, 10_348),
  )
  traffic = measure(1126, advice, (edit memory, matrix) => {
    pass_over(edit memory, :read, matrix, by_page(first_pages(1126)).repeat(10))
  })

  expect moved(traffic) == bytes and traffic.faults == faults
}

test "remote suits a counter that the host watches" {
  (advice, bytes) = each((Advice.automatic, 167_936), (:remote, 32_000))
  expect moved(measure(1, advice, watch_counter)) == bytes
}

test "a remote counter moves only the bytes that are written, even with pinning off" {
  var memory = Memory(16, each(Options {}, Options { pinning: none }))
  counter = advised(edit memory, "counter", 8, :remote)
  watch_counter(edit memory, counter)
  expect memory.traffic(counter) == Traffic { remote_bytes: 32_000 }
}

test "keep is worse for a page that the sides write in turn" {
  (advice, bytes) = each((Advice.automatic, 73_472), (:keep, 8_187_904))
  expect moved(measure(1, advice, (edit memory, counter) => {
    for _ in 0..1000 {
      for side in [Side.host, :accelerator] { touch(edit memory, side, :write, counter, [0]) }
    }
  })) == bytes
}

test "keep is worse for other arrays once the table is no longer used" {
  (advice, bytes) = each((Advice.automatic, 2_097_152), (:keep, 20_971_520))
  expect moved(measure(512, :automatic, (edit memory, matrix) => {
    table = advised(edit memory, "table", 768 * page_size, advice)
    touch(edit memory, :accelerator, :read, table, first_pages(768))
    pass_over(edit memory, :read, matrix, by_page(first_pages(512)).repeat(10))
  })) == bytes
}

test "keep is worse for a batch that doesn't fit" {
  (advice, transfers) = each((Advice.automatic, 128), (:keep, 7184))
  traffic = measure(8192, advice, (edit memory, matrix) => {
    touch(edit memory, :accelerator, :read, matrix, first_pages(8192))
  })

  expect traffic.transfers == transfers
}

test "stream is worse for a scan that looks back" {
  (advice, bytes) = each((Advice.automatic, 33_554_432), (:stream, 62_906_368))
  expect moved(measure(8192, advice, (edit memory, matrix) => {
    for page in 0..8192 {
      touch(edit memory, :accelerator, :read, matrix, [page])
      if page >= 128 {
        touch(edit memory, :accelerator, :read, matrix, [page - 128])
      }
    }
  })) == bytes
}

test "remote is worse for a vector that's read again and again" {
  (advice, bytes) = each((Advice.automatic, 65_536), (:remote, 65_536_000))
  expect moved(measure(16, advice, (edit memory, vector) => {
    for _ in 0..1000 { _ = memory.read(:accelerator, vector.address, vector.size) }
  })) == bytes
}

// Returns the traffic of a new array that has this advice while the work is done.
fn measure<E>(page_count: Size, advice: Advice, work: fn(edit Memory, Array) fails E) -> Traffic {
  var memory = Memory(frames)
  array = advised(edit memory, "measured", page_count * page_size, advice)
  work(edit memory, array)
  memory.traffic(array)
}

// Reads a table of 2 MiB 8 times during a scan of 32 MiB, and returns the traffic of each.
fn reuse_table(for_table: Advice, for_matrix: Advice) -> (Traffic, Traffic) {
  var memory = Memory(frames)
  table = advised(edit memory, "table", 512 * page_size, for_table)
  matrix = advised(edit memory, "matrix", 8192 * page_size, for_matrix)
  for stretch in first_pages(8192).chunks(1024) {
    pass_over(edit memory, :read, matrix, by_page(stretch))
    touch(edit memory, :accelerator, :read, table, first_pages(512))
  }

  (memory.traffic(table), memory.traffic(matrix))
}

// Has the accelerator write a counter 100 times before each of the host's 40 looks.
fn watch_counter(edit memory: Memory, counter: Array) {
  for round in 0..40 {
    for batch in 1..=100 {
      memory.write_floats(:accelerator, counter.address, [F64(round * 100 + batch)])
    }

    expect memory.read_floats(:host, counter.address, 1) == [F64(round * 100 + 100)]
  }
}
