// Sorts a batch of accesses by address, and merges those that touch the same page.
//
// Only the distinct blocks go through a real sort. Within a block, setting a page's bit both
// removes its duplicates and puts it in order.

import sorted/numbers { sort_u32s }
import ./page_set { PageSet, block_shift, pages_per_block }

pub type Kind = read | write

// A read or a write of `size` bytes, which may span any number of one array's pages.
pub data Access { kind: Kind, address: Int, size: Size }

// The part of an access that's inside one block. `offset` is where its bytes start, when those of
// all the batch's accesses are laid end to end.
pub data Piece { kind: Kind, address: Int, size: Int, offset: Int, pages: PageSet }

// What a batch asks of one block.
pub type Demand {
  pub readonly needed: PageSet = 0,
  pub readonly written: PageSet = 0,
  first_piece: Int = 0,
  piece_count: Int = 0,
}

// One Batch is loaded again and again, so that its lists are seldom allocated.
pub type Batch {
  page_shift: Int,

  // The blocks that the batch touches, in ascending order.
  pub readonly blocks: List<u32> = [],

  // Indexed by block, and empty for those that the batch doesn't touch.
  pub readonly demands: List<Demand> = [],
  pieces: List<Piece> = [],
}

pub fn Batch.new(page_shift: Int) -> Batch { Batch { page_shift } }

// Replaces the batch. The accesses have to be inside the first `block_count` blocks.
pub fn Batch.load(edit self, accesses: [Access], block_count: Size) {
  for block in @blocks { @demands[block] = Demand {} }
  @blocks.clear()
  @demands.grow_to(block_count, Demand {})

  @merge(accesses)
  sort_u32s(edit @blocks)
  @group_pieces(accesses)
}

// Returns a block's pieces in the order of their accesses.
pub fn Batch.pieces_in(self, block: Int) -> [Piece] {
  demand = @demands[block]
  @pieces[demand.first_piece..demand.first_piece + demand.piece_count]
}

// Counts the bytes that the batch reads or writes in some of a block's pages.
pub fn Batch.bytes_in(self, block: Int, pages: PageSet) -> Int {
  var total = 0
  for piece in @pieces_in(block) {
    for member in page_set.members(piece.pages & pages) {
      start = (block * pages_per_block + member) << @page_shift
      total += min(piece.address + piece.size, start + (1 << @page_shift))
        - max(piece.address, start)
    }
  }

  total
}

fn Batch.merge(edit self, accesses: [Access]) {
  each_piece(accesses, @page_shift, (block, piece) => {
    edit demand = @demands[block]
    if demand.needed == 0 { @blocks.push(u32(block)) }
    demand.needed |= piece.pages
    demand.written |= if piece.kind is :write { piece.pages } else { 0 }
    demand.piece_count += 1
  })
}

// This is a counting sort. It has to be stable, so that accesses to a byte keep their order.
fn Batch.group_pieces(edit self, accesses: [Access]) {
  var total = 0
  for block in @blocks {
    edit demand = @demands[block]
    demand.first_piece = total
    total += replace(edit demand.piece_count, 0)
  }

  @pieces.grow_to(total, Piece { kind: :read, address: 0, size: 0, offset: 0, pages: 0 })
  each_piece(accesses, @page_shift, (block, piece) => {
    edit demand = @demands[block]
    @pieces[demand.first_piece + demand.piece_count] = piece
    demand.piece_count += 1
  })
}

// Cuts the accesses where blocks end, and visits each piece with its block.
inline fn each_piece(accesses: [Access], page_shift: Int, visit: fn(Int, Piece)) {
  var offset = 0
  for access in accesses {
    var address = access.address
    end = address + access.size
    while address < end {
      block = address >> (page_shift + block_shift)
      stop = min(end, (block + 1) << (page_shift + block_shift))
      base = block * pages_per_block
      pages = page_set.span((address >> page_shift) - base, ((stop - 1) >> page_shift) - base)
      visit(block, Piece { kind: access.kind, address, size: stop - address, offset, pages })
      offset += stop - address
      address = stop
    }
  }
}
