// The two memories and the link between them. This module moves pages and counts the traffic, and
// the pager decides which ones to move.

import ./address_space { PageShift }
import ./advice { Advice }
import ./batch { Demand }
import ./block_order { BlockOrder, Rank, Ranks, Use }
import ./page_order { PageOrder }
import ./page_set { PageSet }
import ./linked_list { LinkedList }
import ./residency { Residency, Side }
import ./traffic { Traffic, increase }

// The accelerator's memory is divided into frames of one page each.
pub type FrameCount = Int where 1 <= it <= 0xffff_ffff

type Block {
  array: u32,

  // All of an array's blocks have the same advice.
  advice: Advice = :automatic,

  // The pages that the array reaches, which in its last block is only some.
  extent: PageSet,
  residency: Residency = Residency.new(),

  // The guesses that have been judged wrong and not touched since, wherever those pages are now.
  wrong: PageSet = 0,

  // The latest of the accelerator's batches to touch the block, and whether it fetched a page here.
  used_at: Size = 0,
  has_fetched: Bool = false,
}

inline fn Block.last_use(self, number: u32) -> Use {
  Use { batch: @used_at, has_fetched: @has_fetched, block: number }
}

spec fn Block.keepable(self) -> PageSet {
  if @advice is :keep { ~@wrong } else { 0 }
}

// Whether its extent is its first `count` pages.
spec fn Block.reaches_first(self, count: Int) -> Bool {
  opaque

  every member in 0..64 { has_bit(@extent, member) == (member < count) }
}

proof fn page_is_reached(block: Block, page: Int, first_block: Int, page_count: Int) {
  require block.reaches_first(page_count - ((page >> page_set.block_shift) - first_block) * 64)
  claim has_bit(block.extent, page.floor_mod(64)) == (page - first_block * 64 < page_count)
}

proof fn ranks_shrink(block: Block, pages: PageSet) {
  spec left = block.residency.held(:accelerator) & ~pages
  claim (left & block.keepable()) == (block.ranked(:kept) & ~pages)
  claim (left & ~block.keepable()) == (block.ranked(:unkept) & ~pages)
  claim block.ranked(:kept).count_ones()
    == (pages & block.ranked(:kept)).count_ones() + (left & block.keepable()).count_ones()
}

proof fn ranks_grow(block: Block, pages: PageSet) {
  spec held = block.residency.held(:accelerator) | pages
  claim if (held & block.keepable()) == 0 { block.ranked(:kept) == 0 }
  claim if (held & ~block.keepable()) == 0 { block.ranked(:unkept) == 0 }
}

inline fn Block.ranks(self) -> Ranks {
  claim result.kept == (@residency.held(:accelerator) & @keepable())
  claim result.unkept == (@residency.held(:accelerator) & ~@keepable())

  resident = @residency.held(:accelerator)
  if @advice is not :keep { return Ranks { unkept: resident, kept: 0 } }
  Ranks { unkept: resident & @wrong, kept: resident & ~@wrong }
}

inline fn Block.ranked(self, rank: Rank) -> PageSet {
  claim result
    == (@residency.held(:accelerator) & if rank is :kept { @keepable() } else { ~@keepable() })

  @ranks().pages(rank)
}

// What has happened to a block's pages in the current batch. Only proofs keep this.
pub data Log {
  // The pages whose accesses have been served, by the side whose copy they used.
  served_on_host: PageSet = 0,
  served_on_accelerator: PageSet = 0,

  // The pages that have come to a side, with their contents and without.
  fetched: PageSet = 0,
  skipped: PageSet = 0,
  evicted: PageSet = 0,

  // The pages of which the accelerator has had to give up any copy, whether by eviction or not.
  lost: PageSet = 0,
}

pub type Pages {
  pub readonly page_shift: PageShift,
  pub readonly frame_count: FrameCount,
  pub readonly vacant_frames: Size,
  pub readonly kept_frames: Size = 0,
  traffic_by_array: List<Traffic> = [],
  blocks: List<Block> = [],

  // For each block. A page is used by the accelerator's batches that touch it or bring it in.
  page_orders: List<PageOrder> = [],
  block_order: BlockOrder = BlockOrder.new(),
  logs: ProofOnly<List<Log>> = proof_only([]),
}
  // The frames in use are just those of the pages that the accelerator holds, and they all exist.
  claim @frame_count - @vacant_frames
    == @blocks.sum(block => block.residency.held(:accelerator).count_ones())
  claim @kept_frames == @blocks.sum(block => block.ranked(:kept).count_ones())
  claim @block_order.covers(@blocks.size)
  claim @logs.size == @blocks.size and @page_orders.size == @blocks.size
  claim every at, block in @blocks { @block_order.lists_block(at, block.ranks()) }
  claim every block in @blocks { block.array < @traffic_by_array.size }

pub fn Pages.new(frame_count: FrameCount, page_shift: PageShift) -> Pages {
  claim result.block_count() == 0
    and result.frame_count == frame_count
    and result.page_shift == page_shift

  Pages { page_shift, frame_count, vacant_frames: frame_count }
}

// Adds the pages of the next array, after which there are `block_count` blocks in all.
pub fn Pages.add(edit self, array_size: Size, block_count: Size) {
  proved require block_count >= @block_count()
  claim @block_count() == block_count
  claim @extends(old self, array_size)
  claim every block in 0..block_count { @resident(block) == (old self).resident(block) }
  claim @array_count() == (old self).array_count() + 1
  claim every block in 0..block_count {
    @advice(block)
      == if block < (old self).block_count() { (old self).advice(block) } else { :automatic }
  }

  array = u32(@traffic_by_array.size)
  @traffic_by_array.push(Traffic {})
  spec first = @blocks.size
  spec page_count = array_size.ceil_div(1 << @page_shift)
  var pages_left = array_size.ceil_div(1 << @page_shift)
  while @blocks.size < block_count {
    invariant pages_left == max(page_count - (@blocks.size - first) * 64, 0)

    // The new blocks reach just the array's pages. An importer's proof needs this.
    invariant every at in first..@blocks.size {
      @blocks[at].reaches_first(page_count - (at - first) * 64)
    }

    extent = page_set.lowest(page_set.every_page, pages_left)
    @blocks.push(Block { array, extent })
    pages_left -= extent.count_ones()
  }

  @page_orders.grow_to(block_count, PageOrder.new())
  @block_order.cover(block_count)
  @logs = proof_only(empty_logs(block_count))

  // An importer's proof needs this too.
  prove every page in first * 64..block_count * 64 {
    @has_page(page) == (page - first * 64 < page_count)
  } by {
    page_is_reached(@blocks[page >> page_set.block_shift], page, first, page_count)
  }
}

// Empties the log, which costs nothing at run time.
pub fn Pages.start_batch(edit self) {
  claim every block in 0..@block_count() { @log(block) == Log {} }

  @logs = proof_only(empty_logs(@blocks.size))
}

spec fn empty_logs(count: Int) -> List<Log> { range_list(0, count).map(_ => Log {}) }

pub spec fn Pages.log(self, block: Int) -> Log { @logs.get(block) else Log {} }

// Discards an array's pages on both sides, without sending any. Its traffic is kept.
pub fn Pages.remove(edit self, first_block: Int, end_block: Int) {
  proved require 0 <= first_block and end_block <= @block_count()
  claim @has_layout_of(old self)
  claim every block in 0..@block_count() {
    @resident(block)
      == if first_block <= block < end_block { 0 } else { (old self).resident(block) }
  }

  // A page is never left with no copy, so the host is first marked as holding each one. That's not
  // a fetch, and nothing is sent. The accelerator's copies can then go as they do for a host's
  // write.
  for block in first_block..end_block {
    @blocks[block].residency.share(:host, page_set.every_page)
    @make_writable(:host, block, page_set.every_page)
  }
}

pub spec fn Pages.block_count(self) -> Int { @blocks.size }

pub spec fn Pages.array_count(self) -> Int { @traffic_by_array.size }

// Whether these are the pages of `before`, and then those of an array of this size.
pub spec fn Pages.extends(self, before: Pages, array_size: Int) -> Bool {
  first = before.blocks.size * page_set.pages_per_block
  @page_shift == before.page_shift and every page in 0..@blocks.size * page_set.pages_per_block {
    @has_page(page)
      == if page < first {
        before.has_page(page)
      } else {
        page - first < array_size.ceil_div(1 << @page_shift)
      }
  }
}

// Whether an array reaches the page with this number.
pub spec fn Pages.has_page(self, page: Int) -> Bool {
  @blocks.get(page >> page_set.block_shift) is some(block)
    and has_bit(block.extent, page.floor_mod(page_set.pages_per_block))
}

// Like `advice`, for any number.
pub spec fn Pages.advice_of(self, block: Int) -> Advice {
  if 0 <= block < @blocks.size { @blocks[block].advice } else { :automatic }
}

// The block's pages that take a frame.
pub spec fn Pages.resident(self, block: Int) -> PageSet {
  if 0 <= block < @blocks.size { @blocks[block].residency.held(:accelerator) } else { 0 }
}

pub spec fn Pages.kept(self, block: Int) -> PageSet {
  if 0 <= block < @blocks.size { @blocks[block].ranked(:kept) } else { 0 }
}

pub spec fn Pages.frames_in_use(self) -> Int {
  claim result == @frame_count - @vacant_frames and result >= 0
  claim result == range_list(0, @blocks.size).sum(block => @resident(block).count_ones())

  @blocks.sum(block => block.residency.held(:accelerator).count_ones())
}

pub proof fn each_page_has_one_rank(pages: Pages, rank: Rank, block: Int) {
  require 0 <= block < pages.block_count()
  claim (pages.ranked(rank, block) | pages.ranked(rank.other(), block)) == pages.resident(block)
  claim (pages.ranked(rank, block) & pages.ranked(rank.other(), block)) == 0
}

// The frames in use hold just the kept pages and the unkept ones.
pub proof fn frames_are_ranked(pages: Pages) {
  claim pages.kept_frames
    == range_list(0, pages.block_count()).sum(block => pages.kept(block).count_ones())
  claim pages.kept_frames <= pages.frames_in_use()
  claim pages.kept_frames == 0
    or any block in 0..pages.block_count() { pages.ranked(:kept, block) != 0 }
  claim pages.kept_frames == pages.frames_in_use()
    or any block in 0..pages.block_count() { pages.ranked(:unkept, block) != 0 }

  sum_le(
    pages.blocks,
    block => block.ranked(:kept).count_ones(),
    block => block.residency.held(:accelerator).count_ones(),
  )
  if every block in 0..pages.block_count() { pages.ranked(:unkept, block) == 0 } {
    sum_same(
      pages.blocks,
      block => block.ranked(:kept).count_ones(),
      block => block.residency.held(:accelerator).count_ones(),
    )
  }
}

pub spec fn Pages.has_extents_of(self, before: Pages) -> Bool {
  @blocks.size == before.blocks.size
    and @array_count() == before.array_count()
    and every block in 0..@blocks.size { @blocks[block].extent == before.blocks[block].extent }
}

pub spec fn Pages.has_layout_of(self, before: Pages) -> Bool {
  @has_extents_of(before)
    and every block in 0..@blocks.size { @blocks[block].advice == before.blocks[block].advice }
}

// Whether every page is where it was, and nothing has been logged.
pub spec fn Pages.has_places_of(self, before: Pages) -> Bool {
  @blocks.size == before.blocks.size
    and @vacant_frames == before.vacant_frames
    and every block in 0..@blocks.size {
      @blocks[block].residency == before.blocks[block].residency
        and @log(block) == before.log(block)
    }
}

// Whether the same pages have this rank.
pub spec fn Pages.keeps_rank(self, rank: Rank, before: Pages) -> Bool {
  @blocks.size == before.blocks.size
    and (rank is :unkept or @kept_frames == before.kept_frames)
    and every block in 0..@blocks.size { @ranked(rank, block) == before.ranked(rank, block) }
}

// Whether no block but this one has changed.
pub spec fn Pages.differs_only_at(self, block: Int, before: Pages) -> Bool {
  @has_layout_of(before) and every other in 0..@blocks.size {
    other == block
      or (@log(other) == before.log(other)
        and @blocks[other].residency == before.blocks[other].residency
        and @blocks[other].wrong == before.blocks[other].wrong
        and @block_order.keeps_turn(other, before.block_order))
  }
}

pub spec fn Pages.has_no_use_since(self, before: Pages) -> Bool {
  @block_order.has_no_use_since(before.block_order)
}

pub fn Pages.residency(self, block: Int) -> Residency { @blocks[block].residency }

pub fn Pages.extent(self, block: Int) -> PageSet { @blocks[block].extent }

pub fn Pages.array_of(self, block: Int) -> Int { @blocks[block].array }

pub fn Pages.advice(self, block: Int) -> Advice { @blocks[block].advice }

pub fn Pages.wrong(self, block: Int) -> PageSet { @blocks[block].wrong }

// Returns the block's pages on the accelerator that have this rank.
pub inline fn Pages.ranked(self, rank: Rank, block: Int) -> PageSet { @blocks[block].ranked(rank) }

// Returns the blocks that have such a page, from the least to the most recently used.
pub inline fn Pages.blocks_by_use(self, rank: Rank) -> read LinkedList { @block_order.blocks(rank) }

pub fn Pages.last_use(self, block: Int) -> Use { @blocks[block].last_use(u32(block)) }

pub inline fn Pages.page_order(self, block: Int) -> read PageOrder { @page_orders[block] }

// Starts loading the block's order of pages into the processor's cache.
pub inline fn Pages.warm_page_order(self, block: Int) { @page_orders.prefetch(block) }

pub fn Pages.array_traffic(self, array: Int) -> Traffic { @traffic_by_array[array] }

// Returns the counts of the array that the block belongs to.
pub fn Pages.traffic(self, block: Int) -> edit Traffic { @traffic_by_array[@blocks[block].array] }

// Changes the advice for an array's blocks. Only a change to remote moves any page.
pub fn Pages.advise(edit self, first_block: Int, end_block: Int, advice: Advice) {
  proved require 0 <= first_block <= end_block <= @block_count()
  claim @has_advice(old self, first_block, end_block, advice)

  for block in first_block..end_block {
    // The blocks so far have the advice, and all the others are as they were.
    invariant @has_advice(old self, first_block, block, advice)

    if advice is :remote { @evict(block, @residency(block).held(:accelerator)) }
    @rank_again(block, advice, @wrong(block))
  }
}

// Whether just these blocks have been given the advice, and lost their frames only if it's remote.
pub spec fn Pages.has_advice(
  self,
  before: Pages,
  first_block: Int,
  end_block: Int,
  advice: Advice,
) -> Bool {
  @has_extents_of(before) and every block in 0..@blocks.size {
    is_advised = first_block <= block < end_block
    @advice(block) == (if is_advised { advice } else { before.advice(block) })
      and if is_advised and advice is :remote {
        @resident(block) == 0
      } else {
        @residency(block) == before.residency(block)
      }
  }
}

// Records which of the block's pages are wrong guesses.
pub fn Pages.set_wrong(edit self, block: Int, wrong: PageSet) {
  proved require 0 <= block < @block_count()
  claim @has_layout_of(old self) and @has_places_of(old self)
  claim never panics

  @rank_again(block, @advice(block), wrong)
}

// Changes what decides the ranks of a block's pages. That's no use of the block, so if it gains a
// rank, it goes where its last use puts it.
fn Pages.rank_again(edit self, block: Int, advice: Advice, wrong: PageSet) {
  proved require 0 <= block < @block_count()
  claim @blocks
    == (old @blocks).with_item_at(block, Block { ..(old @blocks)[block], advice, wrong })
  claim never panics

  before = @blocks[block].ranks()
  @blocks[block] = Block { ..@blocks[block], advice, wrong }
  after = @blocks[block].ranks()
  @kept_frames += after.kept.count_ones() - before.kept.count_ones()
  @block_order.leave(block, before, after)
  use = @blocks[block].last_use(u32(block))
  @block_order.join(block, before, after, other => is_used_after(@blocks, other, use))
}

// It takes any number, since the proofs don't follow what a search of the order asks about.
inline fn is_used_after(blocks: [Block], block: Int, use: Use) -> Bool {
  u32.of(block) is some(number) and blocks.get(block) is some(it) and it.last_use(number) > use
}

// Notes that the accelerator has touched these pages of the block in batch `now`, which makes them
// and the block the most recently used.
pub inline fn Pages.touch(edit self, block: Int, pages: PageSet, now: Size) {
  proved require 0 <= block < @block_count()
  claim @has_layout_of(old self) and @has_places_of(old self)
  claim never panics

  @blocks[block].used_at = now
  @blocks[block].has_fetched = false
  @page_orders[block].use(pages)
  @block_order.use(block, @blocks[block].ranks())
}

// Brings pages to a side that lacks them. Any that are to be `overwritten` need no transfer.
pub inline fn Pages.fetch(edit self, to: Side, block: Int, pages: PageSet, overwritten: PageSet) {
  proved require 0 <= block < @block_count() and (pages & @residency(block).held(to)) == 0
  proved require to is :host or pages.count_ones() <= @vacant_frames

  // No batch fetches a page twice.
  proved require (pages & (@log(block).fetched | @log(block).skipped)) == 0
  claim @differs_only_at(block, old self)
  claim @residency(block).held(to) == ((old self).residency(block).held(to) | pages)
  claim @residency(block).held(to.other()) == (old self).residency(block).held(to.other())
  claim @vacant_frames == old @vacant_frames - if to is :host { 0 } else { pages.count_ones() }
  claim @log(block) == (old self).log(block).with_arrived(pages & ~overwritten, pages & overwritten)
  claim never panics except [increase]

  sent = pages & ~overwritten
  @deliver(to, block, pages, sent)
  @logs = proof_only(@logs.with_item_at(block, @log(block).with_arrived(sent, pages & overwritten)))
}

// Has a side hold pages that it lacks, of which only those that are `sent` cross the link. Bringing
// a page to the accelerator is a use of it, and of its block.
inline fn Pages.deliver(edit self, to: Side, block: Int, pages: PageSet, sent: PageSet) {
  require (pages & @residency(block).held(to)) == 0
  proved require 0 <= block < @block_count()
  proved require to is :host or pages.count_ones() <= @vacant_frames
  claim @differs_only_at(block, old self)
  claim @residency(block).held(to) == ((old self).residency(block).held(to) | pages)
  claim @residency(block).held(to.other()) == (old self).residency(block).held(to.other())
  claim @vacant_frames == old @vacant_frames - if to is :host { 0 } else { pages.count_ones() }
  claim to is :accelerator or (@has_no_use_since(old self) and @kept_frames == old @kept_frames)
  claim @wrong(block) == (old self).wrong(block)
  claim never panics except [increase]

  proof page_set.count_of_union(@residency(block).held(to), pages)
  proof ranks_grow(@blocks[block], pages)
  edit traffic = @traffic(block)
  increase(edit traffic.transfers, page_set.run_count(sent))
  if to is :accelerator {
    increase(edit traffic.bytes_to_accelerator, sent.count_ones() << @page_shift)
    @vacant_frames -= pages.count_ones()
  } else {
    increase(edit traffic.bytes_to_host, sent.count_ones() << @page_shift)
  }

  edit it = @blocks[block]
  kept_before = it.ranked(:kept)
  it.residency.share(to, pages)
  if to is :accelerator and pages != 0 {
    it.has_fetched = true
    @page_orders[block].join_latest(pages)
    ranks = it.ranks()
    if ranks.kept != 0 {
      @kept_frames += ranks.kept.count_ones() - kept_before.count_ones()
    }

    @block_order.use(block, ranks)
  }
}

// Discards the other side's copies of pages that this side holds.
pub inline fn Pages.make_writable(edit self, side: Side, block: Int, pages: PageSet) {
  proved require 0 <= block < @block_count() and (pages & ~@residency(block).held(side)) == 0
  claim @differs_only_at(block, old self)
  claim @residency(block).held(side) == (old self).residency(block).held(side)
  claim @residency(block).held(side.other())
    == ((old self).residency(block).held(side.other()) & ~pages)
  claim @vacant_frames
    == old @vacant_frames
      + if side is :host { (pages & (old self).resident(block)).count_ones() } else { 0 }
  claim @kept_frames
    == old @kept_frames
      - if side is :host { (pages & (old self).ranked(:kept, block)).count_ones() } else { 0 }
  claim @has_no_use_since(old self) and @wrong(block) == (old self).wrong(block)
  claim @log(block) == (old self).log(block).with_discarded(side.other(), pages)
  claim never panics

  @logs = proof_only(@logs.with_item_at(block, @log(block).with_discarded(side.other(), pages)))
  if side is :host {
    resident = @residency(block).held(:accelerator)
    before = @blocks[block].ranks()
    proof page_set.count_of_removal(resident, pages)
    proof ranks_shrink(@blocks[block], pages)
    @vacant_frames += (pages & resident).count_ones()
    if before.kept != 0 { @kept_frames -= (pages & before.kept).count_ones() }
    @block_order.leave(block, before, before.without(pages))
    prove @block_order.lists_block(block, before.without(pages))
  }

  @blocks[block].residency.make_writable(side, pages)
  spec lost: PageSet = if side is :host { pages } else { 0 }
  prove @blocks[block].ranked(:kept) == ((old @blocks)[block].ranked(:kept) & ~lost)
  prove @blocks[block].ranked(:unkept) == ((old @blocks)[block].ranked(:unkept) & ~lost)
  prove @blocks[block].ranked(:kept).count_ones()
    == (old @blocks)[block].ranked(:kept).count_ones() + @kept_frames - old @kept_frames
  proof sum_with(old @blocks, block, @blocks[block], each => each.ranked(:kept).count_ones())

  // An importer proves this again without proofs/found/, and needs these steps to do so.
  prove @blocks[block].ranks() == (old @blocks)[block].ranks().without(lost)
  prove @block_order.lists_block(block, @blocks[block].ranks())
}

// Frees the frames of pages that the accelerator holds. Only those that the host lacks are sent.
pub fn Pages.evict(edit self, block: Int, pages: PageSet) {
  proved require 0 <= block < @block_count() and (pages & ~@resident(block)) == 0
  claim @differs_only_at(block, old self)
  claim @resident(block) == ((old self).resident(block) & ~pages)
  claim @residency(block).held(:host) == ((old self).residency(block).held(:host) | pages)
  claim @vacant_frames == old @vacant_frames + pages.count_ones()
  claim @has_no_use_since(old self)
  claim @ranked(:unkept, block) == ((old self).ranked(:unkept, block) & ~pages)
  claim @ranked(:kept, block) == ((old self).ranked(:kept, block) & ~pages)
  claim @kept_frames == old @kept_frames - (pages & (old self).ranked(:kept, block)).count_ones()
  spec before = (old self).log(block)
  claim @log(block) == Log { ..before, evicted: before.evicted | pages, lost: before.lost | pages }
  claim never panics except [increase]

  written = pages & ~@residency(block).held(:host)
  @deliver(:host, block, written, written)
  @make_writable(:host, block, pages)
  increase(edit @traffic(block).evicted_pages, pages.count_ones())
  spec log = @log(block)
  @logs = proof_only(@logs.with_item_at(block, Log { ..log, evicted: log.evicted | pages }))
}

// Serves a demand's accesses to some of its pages, with this side's copies. The side has to hold
// those pages, and have the only copy of each one that's written.
pub inline fn Pages.serve(edit self, side: Side, block: Int, demand: Demand, pages: PageSet) {
  proved require 0 <= block < @block_count()
  proved require (demand.needed & pages & ~@residency(block).held(side)) == 0
  proved require (demand.written & pages & ~@residency(block).writable(side)) == 0
  claim @differs_only_at(block, old self)
  claim @log(block) == (old self).log(block).with_served(side, demand.needed & pages)
  claim never panics

  residency = @residency(block)
  unusable = (demand.needed & ~residency.held(side)) | (demand.written & ~residency.writable(side))
  if (unusable & pages) != 0 { panic("a page is in place when its fault has been served") }
  @logs =
    proof_only(@logs.with_item_at(block, @log(block).with_served(side, demand.needed & pages)))
}

pub spec fn Log.with_served(self, side: Side, pages: PageSet) -> Log {
  match side {
    :host => Log { ..self, served_on_host: @served_on_host | pages }
    :accelerator => Log { ..self, served_on_accelerator: @served_on_accelerator | pages }
  }
}

pub spec fn Log.with_arrived(self, fetched: PageSet, skipped: PageSet) -> Log {
  Log { ..self, fetched: @fetched | fetched, skipped: @skipped | skipped }
}

pub spec fn Log.with_discarded(self, side: Side, pages: PageSet) -> Log {
  if side is :host { self } else { Log { ..self, lost: @lost | pages } }
}
