// The two memories and the link between them. This module moves pages and counts the traffic, and
// the pager decides which ones to move.

import ./address_space { PageShift }
import ./page_set { PageSet }
import ./recency { Recency }
import ./residency { Residency, Side }
import ./traffic { Traffic }

// The accelerator's memory is divided into frames of one page each.
pub type FrameCount = Int where 1 <= it <= 0xffff_ffff

// `extent` has the pages that the array reaches, which in its last block is only some.
type Block { array: u32, extent: PageSet, residency: Residency = Residency.new() }

pub type Pages {
  pub readonly page_shift: PageShift,
  pub readonly frame_count: FrameCount,
  pub readonly vacant_frames: Size,
  traffic_by_array: List<Traffic> = [],
  blocks: List<Block> = [],

  // Has just the blocks with a page on the accelerator.
  pub readonly recency: Recency = Recency.new(),
}
  // The frames in use are just those of the pages that the accelerator holds, and they all exist.
  claim @frame_count - @vacant_frames
    == @blocks.sum(block => block.residency.held(:accelerator).count_ones())
  claim @recency.block_count() == @blocks.size
  claim every at, block in @blocks {
    @recency.has(at) == (block.residency.held(:accelerator) != 0)
  }
  claim every block in @blocks { block.array < @traffic_by_array.size }

pub fn Pages.new(frame_count: FrameCount, page_shift: PageShift) -> Pages {
  claim result.block_count() == 0
    and result.frame_count == frame_count
    and result.page_shift == page_shift

  Pages { page_shift, frame_count, vacant_frames: frame_count }
}

// Adds the pages of the next array, after which there are `block_count` blocks in all.
pub fn Pages.add(edit self, array_size: Size, block_count: Size) {
  proved require block_count >= @block_count()
  claim @block_count() == block_count
  claim every block in 0..(old self).block_count() {
    @residency(block) == (old self).residency(block) and @extent(block) == (old self).extent(block)
  }

  claim every block in (old self).block_count()..block_count {
    @resident(block) == 0 and every member in 0..64 {
      has_bit(@extent(block), member)
        == ((block - (old self).block_count()) * 64 + member
          < array_size.ceil_div(1 << @page_shift))
    }
  }

  array = u32(@traffic_by_array.size)
  @traffic_by_array.push(Traffic {})
  spec first = @blocks.size
  spec page_count = array_size.ceil_div(1 << @page_shift)
  var pages_left = array_size.ceil_div(1 << @page_shift)
  while @blocks.size < block_count {
    invariant first <= @blocks.size <= block_count and @blocks[..first] == old @blocks
    invariant pages_left == max(page_count - (@blocks.size - first) * 64, 0)
    invariant @frame_count - @vacant_frames
      == @blocks.sum(block => block.residency.held(:accelerator).count_ones())
    invariant every block in first..@blocks.size {
      @blocks[block].array == array
        and @blocks[block].residency.held(:accelerator) == 0
        and every member in 0..64 {
          has_bit(@blocks[block].extent, member) == ((block - first) * 64 + member < page_count)
        }
    }

    extent = page_set.lowest(page_set.every_page, pages_left)
    @blocks.push(Block { array, extent })
    pages_left -= extent.count_ones()
  }

  @recency.cover(block_count)
}

// Discards an array's pages on both sides, without sending any. Its traffic is kept.
pub fn Pages.remove(edit self, first_block: Int, end_block: Int) {
  claim @has_layout_of(old self)
  claim every block in 0..@block_count() {
    @resident(block)
      == if first_block <= block < end_block { 0 } else { (old self).resident(block) }
  }

  for block in first_block..end_block {
    invariant @has_layout_of(old self)
    invariant every other in 0..@block_count() {
      @resident(other) == if first_block <= other < block { 0 } else { (old self).resident(other) }
    }

    @blocks[block].residency.share(:host, page_set.every_page)
    @make_writable(:host, block, page_set.every_page)
  }
}

pub spec fn Pages.block_count(self) -> Int { @blocks.size }

// The block's pages that take a frame.
pub spec fn Pages.resident(self, block: Int) -> PageSet {
  if 0 <= block < @blocks.size { @blocks[block].residency.held(:accelerator) } else { 0 }
}

pub spec fn Pages.frames_in_use(self) -> Int {
  claim result == @frame_count - @vacant_frames and result >= 0
  claim result == range_list(0, @blocks.size).sum(block => @resident(block).count_ones())

  @blocks.sum(block => block.residency.held(:accelerator).count_ones())
}

pub spec fn Pages.has_layout_of(self, before: Pages) -> Bool {
  @blocks.size == before.blocks.size
    and every block in 0..@blocks.size { @blocks[block].extent == before.blocks[block].extent }
}

// Whether no block but this one has changed.
pub spec fn Pages.differs_only_at(self, block: Int, before: Pages) -> Bool {
  @has_layout_of(before) and every other in 0..@blocks.size {
    other == block
      or (@blocks[other].residency == before.blocks[other].residency
        and @recency.last_use(other) == before.recency.last_use(other))
  }
}

pub fn Pages.residency(self, block: Int) -> Residency { @blocks[block].residency }

pub fn Pages.extent(self, block: Int) -> PageSet { @blocks[block].extent }

pub fn Pages.array_traffic(self, array: Int) -> Traffic { @traffic_by_array[array] }

// Returns the counts of the array that the block belongs to.
pub fn Pages.traffic(self, block: Int) -> edit Traffic { @traffic_by_array[@blocks[block].array] }

// Notes that the accelerator has used the block.
pub fn Pages.touch(edit self, block: Int) {
  if @residency(block).held(:accelerator) != 0 { @recency.touch(block) }
}

// Sends pages over the link to a side that lacks them.
pub fn Pages.send(edit self, to: Side, block: Int, pages: PageSet) {
  require (pages & @residency(block).held(to)) == 0
  proved require to is :host or pages.count_ones() <= @vacant_frames
  claim @differs_only_at(block, old self)
  claim @residency(block).held(to) == ((old self).residency(block).held(to) | pages)
  claim @residency(block).held(to.other()) == (old self).residency(block).held(to.other())

  proof page_set.count_of_union(@residency(block).held(to), pages)
  edit traffic = @traffic(block)
  traffic.transfers += page_set.run_count(pages)
  if to is :accelerator {
    traffic.bytes_to_accelerator += pages.count_ones() << @page_shift
    @vacant_frames -= pages.count_ones()
    if pages != 0 { @recency.touch(block) }
  } else {
    traffic.bytes_to_host += pages.count_ones() << @page_shift
  }

  @blocks[block].residency.share(to, pages)
}

// Discards the other side's copies of pages that this side holds.
pub fn Pages.make_writable(edit self, side: Side, block: Int, pages: PageSet) {
  claim @differs_only_at(block, old self)
  claim @residency(block).held(side) == (old self).residency(block).held(side)
  claim @residency(block).held(side.other())
    == ((old self).residency(block).held(side.other()) & ~pages)

  if side is :host {
    resident = @residency(block).held(:accelerator)
    @vacant_frames += (pages & resident).count_ones()
    if (resident & ~pages) == 0 { @recency.remove(block) }
  }

  @blocks[block].residency.make_writable(side, pages)
}

// Frees the frames of pages that the accelerator holds. Only those that the host lacks are sent.
pub fn Pages.evict(edit self, block: Int, pages: PageSet) {
  claim @differs_only_at(block, old self)
  claim @resident(block) == ((old self).resident(block) & ~pages)
  claim @residency(block).held(:host) == ((old self).residency(block).held(:host) | pages)

  @send(:host, block, pages & ~@residency(block).held(:host))
  @make_writable(:host, block, pages)
  @traffic(block).evicted_pages += pages.count_ones()
}

// Panics unless the side may read all of `needed` and write all of `written`.
pub fn Pages.check_usable(self, side: Side, block: Int, needed: PageSet, written: PageSet) {
  residency = @residency(block)
  if ((needed & ~residency.held(side)) | (written & ~residency.writable(side))) != 0 {
    panic("a page is in place when its fault has been served")
  }
}
