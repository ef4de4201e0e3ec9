// The two memories and the link between them. This module moves pages and counts the traffic, and
// the pager decides which ones to move.

import ./address_space { Array }
import ./batch { Kind, Piece }
import ./frames { FrameCount, Frames }
import ./page_set { PageSet, block_shift, members, pages_per_block }
import ./recency { Recency }
import ./residency { Residency, Side }
import ./traffic { Traffic }

// An array's place in the host's memory, in whole pages.
type Backing { address: Int, bytes: List<u8>, traffic: Traffic = Traffic {} }

// `extent` has the pages that the array reaches, which in its last block is only some.
type Block { array: u32, extent: PageSet, residency: Residency = Residency.new() }

pub type Pages {
  page_shift: Int,
  backings: List<Backing> = [],
  blocks: List<Block> = [],
  pub readonly frames: Frames,

  // Has just the blocks with a page on the accelerator.
  pub readonly recency: Recency = Recency.new(),
}

pub fn Pages.new(frame_count: FrameCount, page_shift: Int) -> Pages {
  Pages { page_shift, frames: Frames.new(frame_count, page_shift) }
}

// Adds zeroed pages for the next array, after which there are `block_count` blocks in all.
pub fn Pages.add(edit self, array: Array, block_count: Size) {
  bytes = List.filled(array.size.round_up(@page_size()), u8(0))
  var pages_left = bytes.size >> @page_shift
  while @blocks.size < block_count {
    extent = page_set.lowest(page_set.every_page, pages_left)
    @blocks.push(Block { array: u32(@backings.size), extent })
    pages_left -= extent.count_ones()
  }

  @backings.push(Backing { address: array.address, bytes })
  @frames.cover(block_count * pages_per_block)
  @recency.cover(block_count)
}

// Discards an array's pages on both sides, without sending any. Its traffic is kept.
pub fn Pages.remove(edit self, array: Int, first_block: Int, end_block: Int) {
  for block in first_block..end_block {
    @release_frames(block, page_set.every_page)
    @blocks[block].residency = Residency.new()
  }

  @backings[array].bytes = []
}

pub fn Pages.residency(self, block: Int) -> Residency { @blocks[block].residency }

pub fn Pages.extent(self, block: Int) -> PageSet { @blocks[block].extent }

pub fn Pages.array_traffic(self, array: Int) -> Traffic { @backings[array].traffic }

// Returns the counts of the array that the block belongs to.
pub fn Pages.traffic(self, block: Int) -> edit Traffic { @backings[@blocks[block].array].traffic }

// Notes that the accelerator has used the block.
pub fn Pages.touch(edit self, block: Int) {
  if @residency(block).held(:accelerator) != 0 { @recency.touch(block) }
}

// Sends pages over the link to a side that lacks them. The accelerator must have room for them.
pub fn Pages.send(edit self, to: Side, block: Int, pages: PageSet) {
  require (pages & @residency(block).held(to)) == 0

  size = @page_size()
  edit backing = @backings[@blocks[block].array]
  for member in members(pages) {
    page = block * pages_per_block + member
    address = page * size
    if to is :accelerator {
      @frames.map(page)
      @frames.at(address, size).copy_from(backing.at(address, size))
      backing.traffic.bytes_to_accelerator += size
    } else {
      backing.at(address, size).copy_from(@frames.at(address, size))
      backing.traffic.bytes_to_host += size
    }
  }

  backing.traffic.transfers += page_set.run_count(pages)
  @blocks[block].residency.share(to, pages)
  if to is :accelerator { @touch(block) }
}

// Discards the other side's copies of pages that this side holds.
pub fn Pages.make_writable(edit self, side: Side, block: Int, pages: PageSet) {
  if side is :host { @release_frames(block, pages) }
  @blocks[block].residency.make_writable(side, pages)
}

// Frees the frames of pages that the accelerator holds. Only those that the host lacks are sent.
pub fn Pages.evict(edit self, block: Int, pages: PageSet) {
  @send(:host, block, pages & ~@residency(block).held(:host))
  @make_writable(:host, block, pages)
  @traffic(block).evicted_pages += pages.count_ones()
}

// Carries out the parts of a block's pieces that fall in these pages, on the side's own copies.
// `exchange` gets each part's kind, its offset in the batch's data, and the bytes in memory.
pub fn Pages.replay(
  edit self,
  side: Side,
  block: Int,
  pages: PageSet,
  pieces: [Piece],
  exchange: fn(Kind, Int, edit [u8]),
) {
  residency = @residency(block)
  edit backing = @backings[@blocks[block].array]
  for piece in pieces {
    allowed = if piece.kind is :write { residency.writable(side) } else { residency.held(side) }
    if (piece.pages & pages & ~allowed) != 0 { panic("a fault is served before its access runs") }

    for member in members(piece.pages & pages) {
      page_start = (block * pages_per_block + member) << @page_shift
      start = max(piece.address, page_start)
      size = min(piece.address + piece.size, page_start + (1 << @page_shift)) - start
      edit bytes = if side is :host { backing.at(start, size) } else { @frames.at(start, size) }
      exchange(piece.kind, piece.offset + (start - piece.address), edit bytes)
    }
  }
}

// Carries out the accelerator's pieces on the host's copies. Only the bytes that they name cross.
pub fn Pages.replay_remotely(
  edit self,
  block: Int,
  pages: PageSet,
  pieces: [Piece],
  exchange: fn(Kind, Int, edit [u8]),
) {
  var total = 0
  @replay(:host, block, pages, pieces, (kind, offset, edit bytes) => {
    total += bytes.size
    exchange(kind, offset, edit bytes)
  })

  @traffic(block).remote_bytes += total
}

fn Pages.release_frames(edit self, block: Int, pages: PageSet) {
  resident = @residency(block).held(:accelerator)
  for member in members(pages & resident) { @frames.unmap(block * pages_per_block + member) }
  if (resident & ~pages) == 0 { @recency.remove(block) }
}

fn Pages.page_size(self) -> Int { 1 << @page_shift }

fn Backing.at(self, address: Int, size: Int) -> edit [u8] {
  start = address - @address
  @bytes[start..start + size]
}
