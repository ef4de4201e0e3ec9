// The order in which the blocks on the accelerator were last used, which decides whose turn it is
// to give up pages. PageOrder decides which of a block's pages those are.

import ./linked_list { LinkedList }
import ./page_set { PageSet }
import ./skip_list { SkipList }

// A kept page is one on the accelerator whose array is advised so, other than a wrong guess. Every
// other page on the accelerator is unkept.
pub type Rank = unkept | kept

pub spec fn Rank.other(self) -> Rank {
  if self is :kept { :unkept } else { :kept }
}

// A block's pages on the accelerator, by rank.
pub data Ranks { unkept: PageSet, kept: PageSet }

pub inline fn Ranks.pages(self, rank: Rank) -> PageSet {
  if rank is :kept { @kept } else { @unkept }
}

pub inline fn Ranks.without(self, pages: PageSet) -> Ranks {
  Ranks { unkept: @unkept & ~pages, kept: @kept & ~pages }
}

// A later use is greater. A batch uses its blocks in ascending order, and then again as it fetches
// pages for them.
pub data Use { batch: Size, has_fetched: Bool, block: u32 }

pub Use is Ordered

// Each rank has a list of just the blocks with such a page, so that an eviction needn't pass over
// the others.
pub type BlockOrder { lists: [SkipList; 2] }

pub fn BlockOrder.new() -> BlockOrder {
  claim result.covers(0)

  BlockOrder { lists: [SkipList.new(), SkipList.new()] }
}

// Returns the blocks that have a page of this rank, from the least to the most recently used.
pub inline fn BlockOrder.blocks(self, rank: Rank) -> read LinkedList { @lists[Int(rank)].items }

pub spec fn BlockOrder.covers(self, block_count: Int) -> Bool {
  @blocks(:unkept).capacity() == block_count and @blocks(:kept).capacity() == block_count
}

// Whether the block is in the lists of just the ranks that it has.
pub spec fn BlockOrder.lists_block(self, block: Int, ranks: Ranks) -> Bool {
  @blocks(:unkept).has(block) == (ranks.unkept != 0)
    and @blocks(:kept).has(block) == (ranks.kept != 0)
}

// Whether the block hasn't joined, left or moved in either list.
pub spec fn BlockOrder.keeps_turn(self, block: Int, before: BlockOrder) -> Bool {
  @blocks(:unkept).key(block) == before.blocks(:unkept).key(block)
    and @blocks(:kept).key(block) == before.blocks(:kept).key(block)
}

// Whether no block has been made the most recently used.
pub spec fn BlockOrder.has_no_use_since(self, before: BlockOrder) -> Bool {
  @blocks(:unkept).highest_key() == before.blocks(:unkept).highest_key()
    and @blocks(:kept).highest_key() == before.blocks(:kept).highest_key()
}

// Allows for this many blocks.
pub fn BlockOrder.cover(edit self, block_count: Size) {
  each_rank(rank => @lists[Int(rank)].cover(block_count))
}

// Makes the block the most recently used, in each rank that it has.
pub inline fn BlockOrder.use(edit self, block: Int, ranks: Ranks) {
  proved require every rank: Rank { 0 <= block < @blocks(rank).capacity() }
  claim never panics

  each_rank(rank => {
    if ranks.pages(rank) != 0 { @lists[Int(rank)].put_last(block) }
  })
}

// Takes the block out of each rank in which it has lost its last page.
pub inline fn BlockOrder.leave(edit self, block: Int, before: Ranks, after: Ranks) {
  proved require every rank: Rank { 0 <= block < @blocks(rank).capacity() }
  claim never panics

  each_rank(rank => {
    if before.pages(rank) != 0 and after.pages(rank) == 0 { @lists[Int(rank)].remove(block) }
  })
}

// Adds the block to each rank in which it has gained its first page. That's no use of the block, so
// it goes just before those for which `is_newer` holds.
pub inline fn BlockOrder.join(
  edit self,
  block: Int,
  before: Ranks,
  after: Ranks,
  is_newer: pure fn(Int) -> Bool,
) {
  proved require every rank: Rank { 0 <= block < @blocks(rank).capacity() }
  claim never panics

  each_rank(rank => {
    if before.pages(rank) == 0 and after.pages(rank) != 0 {
      @lists[Int(rank)].insert(block, is_newer)
    }
  })
}

// A loop over `Rank.all` isn't unrolled, and made batches about a tenth slower.
inline fn each_rank(visit: fn(Rank)) {
  visit(:unkept)
  visit(:kept)
}
