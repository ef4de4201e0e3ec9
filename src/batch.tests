// With pages of 8 bytes, a block has 512.
const page_shift = 3

fn loaded(accesses: [Access], block_count: Size) -> Batch {
  var batch = Batch.new(page_shift)
  batch.cover(block_count)
  batch.load(accesses)
  batch
}

test "blocks are sorted, a page is named once, and a write outranks a read" {
  accesses = [
    Access { kind: :read, address: 1040, size: 4 },
    Access { kind: :read, address: 8, size: 8 },
    Access { kind: :write, address: 1044, size: 2 },
    Access { kind: :read, address: 1024, size: 1 },
    Access { kind: :read, address: 8, size: 8 },
    Access { kind: :write, address: 1040, size: 9 },
  ]

  batch = loaded(accesses, 3)
  expect batch.blocks() == [0, 2]
  expect batch.demands.map(demand => demand.needed) == [0b10, 0, 0b1101]
  expect batch.demands.map(demand => demand.written) == [0, 0, 0b1100]
  expect batch.repeats == [
    Repeat { block: 2, demand: Demand { needed: 0b100 } },
    Repeat { block: 0, demand: Demand { needed: 0b10 } },
    Repeat { block: 2, demand: Demand { needed: 0b100, written: 0b100 } },
  ]
}

test "an access is cut where a block ends" {
  access = Access { kind: :read, address: 510, size: 11 }
  expect loaded([access], 2).demands == [Demand { needed: 1 << 63 }, Demand { needed: 0b11 }]
  expect bytes_in(access, page_shift, 0, 1 << 63) == 2
    and bytes_in(access, page_shift, 1, 0b11) == 9
}

test "a load forgets the last batch, and an empty access needs no page" {
  write = Access { kind: :write, address: 0, size: 1000 }
  var batch = loaded([write, write], 2)
  batch.load([Access { kind: :write, address: 9, size: 0 }])
  expect batch.blocks().is_empty() and batch.repeats.is_empty()
  expect batch.demands.all(demand => demand == Demand {})
}

test "a write overwrites the pages of which it has every byte, in each of its blocks" {
  (address, size, expected) = each(
    (8, 8, [0b10, 0]),
    (8, 7, [0, 0]),
    (9, 7, [0, 0]),
    (9, 14, [0, 0]),
    (4, 24, [0b110, 0]),
    (503, 18, [1 << 63, 0b1]),
    (505, 15, [0, 0b1]),
    (0, 513, [page_set.every_page, 0]),
  )
  write = Access { kind: :write, address, size }
  expect loaded([write], 2).demands.map(demand => demand.overwritten) == expected
  expect loaded([Access { ..write, kind: :read }], 2).demands.all(demand => demand.overwritten == 0)
}

test "a page is overwritten only by the first access to it" {
  whole = Access { kind: :write, address: 0, size: 16 }
  other = Access { kind: each(Kind.all), address: 8, size: 4 }
  expect loaded([whole, other], 1).demands[0].overwritten == 0b11
  expect loaded([other, whole], 1).demands[0].overwritten == 0b01
  expect loaded([other, Access { ..other, address: 12 }], 1).demands[0].overwritten == 0
}
