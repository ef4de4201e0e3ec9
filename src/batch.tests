// With pages of 8 bytes, a block has 512.
const page_shift = 3

test "blocks are sorted, a page is named once, and a write outranks a read" {
  var batch = Batch.new(page_shift)
  accesses = [
    Access { kind: :read, address: 1040, size: 4 },
    Access { kind: :read, address: 8, size: 8 },
    Access { kind: :write, address: 1044, size: 2 },
    Access { kind: :read, address: 1024, size: 1 },
    Access { kind: :read, address: 8, size: 8 },
  ]

  batch.load(accesses, 3)
  expect batch.blocks == [0, 2]
  expect batch.demands.map(demand => demand.needed) == [0b10, 0, 0b101]
  expect batch.demands.map(demand => demand.written) == [0, 0, 0b100]
  expect batch.pieces_in(2).map(piece => piece.offset) == [0, 12, 14]
}

test "an access is cut where a block ends" {
  var batch = Batch.new(page_shift)
  batch.load([Access { kind: :read, address: 510, size: 11 }], 2)
  expect batch.pieces_in(0) is [Piece { address: 510, size: 2, offset: 0, .. }]
  expect batch.pieces_in(1) is [Piece { address: 512, size: 9, offset: 2, pages: 0b11, .. }]
}

test "a load forgets the last batch, and an empty access needs no page" {
  var batch = Batch.new(page_shift)
  batch.load([Access { kind: :write, address: 0, size: 1000 }], 2)
  batch.load([Access { kind: :write, address: 9, size: 0 }], 2)
  expect batch.blocks.is_empty() and batch.demands.all(demand => demand == Demand {})
}
