// The two memories and the link between them. This module moves pages and counts the traffic, and
// the pager decides which ones to move.

import ./address_space { PageShift }
import ./page_set { PageSet }
import ./recency { Recency }
import ./residency { Residency, Side }
import ./traffic { Traffic }

// The accelerator's memory is divided into frames of one page each.
pub type FrameCount = Int where 1 <= it <= 0xffff_ffff

// `extent` has the pages that the array reaches, which in its last block is only some.
type Block { array: u32, extent: PageSet, residency: Residency = Residency.new() }

pub type Pages {
  pub readonly page_shift: PageShift,
  pub readonly frame_count: FrameCount,
  pub readonly vacant_frames: Size,
  traffic_by_array: List<Traffic> = [],
  blocks: List<Block> = [],

  // Has just the blocks with a page on the accelerator.
  pub readonly recency: Recency = Recency.new(),
}

pub fn Pages.new(frame_count: FrameCount, page_shift: PageShift) -> Pages {
  Pages { page_shift, frame_count, vacant_frames: frame_count }
}

// Adds the pages of the next array, after which there are `block_count` blocks in all.
pub fn Pages.add(edit self, array_size: Size, block_count: Size) {
  var pages_left = array_size.ceil_div(1 << @page_shift)
  while @blocks.size < block_count {
    extent = page_set.lowest(page_set.every_page, pages_left)
    @blocks.push(Block { array: u32(@traffic_by_array.size), extent })
    pages_left -= extent.count_ones()
  }

  @traffic_by_array.push(Traffic {})
  @recency.cover(block_count)
}

// Discards an array's pages on both sides, without sending any. Its traffic is kept.
pub fn Pages.remove(edit self, first_block: Int, end_block: Int) {
  for block in first_block..end_block {
    @release_frames(block, page_set.every_page)
    @blocks[block].residency = Residency.new()
  }
}

pub fn Pages.residency(self, block: Int) -> Residency { @blocks[block].residency }

pub fn Pages.extent(self, block: Int) -> PageSet { @blocks[block].extent }

pub fn Pages.array_traffic(self, array: Int) -> Traffic { @traffic_by_array[array] }

// Returns the counts of the array that the block belongs to.
pub fn Pages.traffic(self, block: Int) -> edit Traffic { @traffic_by_array[@blocks[block].array] }

// Notes that the accelerator has used the block.
pub fn Pages.touch(edit self, block: Int) {
  if @residency(block).held(:accelerator) != 0 { @recency.touch(block) }
}

// Sends pages over the link to a side that lacks them. The accelerator must have room for them.
pub fn Pages.send(edit self, to: Side, block: Int, pages: PageSet) {
  require (pages & @residency(block).held(to)) == 0

  edit traffic = @traffic(block)
  traffic.transfers += page_set.run_count(pages)
  if to is :accelerator {
    traffic.bytes_to_accelerator += pages.count_ones() << @page_shift
    @vacant_frames -= pages.count_ones()
  } else {
    traffic.bytes_to_host += pages.count_ones() << @page_shift
  }

  @blocks[block].residency.share(to, pages)
  if to is :accelerator { @touch(block) }
}

// Discards the other side's copies of pages that this side holds.
pub fn Pages.make_writable(edit self, side: Side, block: Int, pages: PageSet) {
  if side is :host { @release_frames(block, pages) }
  @blocks[block].residency.make_writable(side, pages)
}

// Frees the frames of pages that the accelerator holds. Only those that the host lacks are sent.
pub fn Pages.evict(edit self, block: Int, pages: PageSet) {
  @send(:host, block, pages & ~@residency(block).held(:host))
  @make_writable(:host, block, pages)
  @traffic(block).evicted_pages += pages.count_ones()
}

// Panics unless the side may read all of `needed` and write all of `written`.
pub fn Pages.check_usable(self, side: Side, block: Int, needed: PageSet, written: PageSet) {
  residency = @residency(block)
  if ((needed & ~residency.held(side)) | (written & ~residency.writable(side))) != 0 {
    panic("a page is in place when its fault has been served")
  }
}

fn Pages.release_frames(edit self, block: Int, pages: PageSet) {
  resident = @residency(block).held(:accelerator)
  @vacant_frames += (pages & resident).count_ones()
  if (resident & ~pages) == 0 { @recency.remove(block) }
}
