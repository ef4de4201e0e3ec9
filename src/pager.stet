// Serves a batch's faults: decides which pages to fetch, evict and pin.
//
// This file has the pager's state, and the steps that both sides' batches share. Each job has a
// part in pager/, and pager/accelerator.stet is the one to read first. To read a file without its
// claims and proofs, run `stet doc FILE --code`.

part pager/host, pager/accelerator, pager/planning, pager/eviction, pager/fetching, pager/served
part proofs/pager, proofs/block

import ./address_space { PageShift }
import ./advice { Advice }
import ./batch { Access, Batch, Demand, are_inside, bytes_in, each_block, is_ascending }
import ./block_order { Rank }
import ./bounces { Bounces, Pinning, one_more }
import ./guesses { Guesses }
import ./neighborhoods
import ./page_set { PageSet, every_page, lowest, pages_per_block }
import ./pages { FrameCount, Log, Pages }
import ./linked_list
import ./residency { Side }
import ./streams { Streams }
import ./traffic { increase }

pub type Pager {
  pub readonly pages: Pages,
  pub readonly bounces: Bounces,
  prefetch: Bool,
  guesses: Guesses = Guesses.new(),
  streams: Streams = Streams.new(),

  // The blocks in which the current batch has a fault or a pin, and what it's to fetch for them.
  // These are kept between batches only to save allocating them.
  unsettled: List<u32> = [],
  fetches: List<Fetch> = [],

  // Whether the accelerator has a frame for every page that the current batch needs there.
  batch_fits: ProofOnly<Bool> = proof_only(true),
}
  claim @bounces.block_count() == @pages.block_count()
  claim @guesses.block_count() == @pages.block_count()
  claim @streams.covers(@pages)
  // A pinned page's only copy is the host's.
  claim every block in 0..@pages.block_count() {
    (@bounces.pinned_in(block) & @pages.resident(block)) == 0
  }
  // An array that's to be kept has no pin.
  claim every block in 0..@pages.block_count() {
    @pages.advice(block) is not :keep or @bounces.pinned_in(block) == 0
  }
  // A remote array never takes a frame.
  claim every block in 0..@pages.block_count() {
    @pages.advice(block) is not :remote or @pages.resident(block) == 0
  }

pub fn Pager.new(
  frame_count: FrameCount,
  page_shift: PageShift,
  prefetch: Bool,
  pinning: Pinning?,
) -> Pager {
  Pager { pages: Pages.new(frame_count, page_shift), bounces: Bounces.new(pinning), prefetch }
}

// Adds the pages of the next array, after which there are `block_count` blocks in all.
pub fn Pager.add(edit self, array_size: Size, block_count: Size) {
  proved require block_count >= @pages.block_count()
  claim @block_count() == block_count and @pages.extends(old @pages, array_size)

  @pages.add(array_size, block_count)
  @bounces.cover(block_count)
  @guesses.add(block_count)
  @streams.add(@pages)
}

// Forgets a freed array's pages.
pub fn Pager.remove(edit self, first_block: Int, end_block: Int) {
  proved require 0 <= first_block < end_block <= @pages.block_count()

  @pages.remove(first_block, end_block)
  @streams.stop(@pages.array_of(first_block))
  @bounces.forget(first_block, end_block)
}

// Gives advice for the array with these blocks. If it's a change, the array's pins are lifted.
pub fn Pager.advise(edit self, first_block: Int, end_block: Int, advice: Advice) {
  proved require 0 <= first_block < end_block <= @pages.block_count()
  claim (old @pages).advice(first_block) == advice
    or @bounces.has_forgotten(first_block, end_block, old @bounces)

  earlier = @pages.advice(first_block)
  if earlier == advice { return }
  if earlier is :stream { @streams.stop(@pages.array_of(first_block)) }
  if advice is :stream { @streams.start(first_block, end_block, @pages) }
  @pages.advise(first_block, end_block, advice)
  @bounces.forget(first_block, end_block)
}

// Returns the pages that the accelerator reaches remotely.
pub inline fn Pager.pinned(self, block: Int) -> PageSet {
  if @pages.advice(block) is :remote { every_page } else { @bounces.pinned(block) }
}

// `batch` has to have been loaded with `accesses`.
pub fn Pager.serve(edit self, side: Side, batch: Batch, accesses: [Access]) {
  proved require @covers(batch) and @covers_accesses(accesses)
  claim @has_served(side, batch)
  claim @pages.has_layout_of(old @pages)
  claim never panics except [increase, one_more, bytes_in]
  claim terminates

  @pages.start_batch()
  if side is :accelerator { @bounces.start_batch() }
  @count_duplicates(side, batch)
  match side {
    :host => @serve_host(batch)
    :accelerator => @serve_accelerator(batch, accesses)
  }
}

// Counts the faults that repeat an earlier one of the batch's. This has to come before any page
// moves, and after the block's pins have expired, since a pinned page doesn't fault.
fn Pager.count_duplicates(edit self, side: Side, batch: Batch) {
  proved require @covers(batch) and @is_fresh()
  claim @covers(batch) and @is_fresh() and @pages.has_layout_of(old @pages)
  claim never panics except [increase]

  for repeat in batch.repeats {
    if side is :accelerator { @expire_pins(repeat.block) }
    faults = @faults(side, repeat.block, repeat.demand)
    if faults != 0 {
      increase(edit @pages.traffic(repeat.block).duplicate_faults, faults.count_ones())
    }
  }
}

inline fn Pager.expire_pins(edit self, block: Int) {
  proved require 0 <= block < @block_count()
  claim @differs_only_at(block, old self) and identical(@pages, old @pages)
  claim never panics

  spec before = @view(block)
  @bounces.expire_pins(block)
  proof page_set.subset_is_disjoint(@bounces.pinned_in(block), before.pinned, before.on_accelerator)
}

// Returns the pages of a demand that the side can't use as they are. A pinned page never faults,
// since both sides use the host's copy.
inline fn Pager.faults(self, side: Side, block: Int, demand: Demand) -> PageSet {
  proved require 0 <= block < @block_count()
  claim result == @view(block).faults(side, demand)
  claim never panics

  residency = @pages.residency(block)
  unusable = (demand.needed & ~residency.held(side)) | (demand.written & ~residency.writable(side))
  unusable & ~@pinned(block)
}

// Returns the block's faults, and counts them.
fn Pager.count_faults(edit self, side: Side, batch: Batch, block: Int) -> PageSet {
  proved require @covers(batch) and 0 <= block < @block_count()
  claim @differs_only_at(no_block, old self)
    and result == @view(block).faults(side, batch.demands[block])
  claim never panics except [increase]

  faults = @faults(side, block, batch.demands[block])
  if faults != 0 {
    increase(edit @pages.traffic(block).faults, faults.count_ones())
  }

  faults
}

// Fetches pages, and records their crossings.
//
// A speculative crossing isn't held against a page, or a wrong guess could pin one that only the
// accelerator uses. An overwritten page doesn't cross at all.
inline fn Pager.send(edit self, to: Side, batch: Batch, block: Int, pages: PageSet) {
  proved require batch.demands.size == @block_count()
    and 0 <= block < @block_count()
    and @view(block).can_fetch(to, pages)
  proved require to is :host or pages.count_ones() <= @pages.vacant_frames
  claim @differs_only_at(block, old self) and @keeps_pins(old self)
  claim @view(block) == (old self).view(block).after_fetch(to, batch.demands[block], pages)
  claim to is :host or @pages.vacant_frames == old @pages.vacant_frames - pages.count_ones()
  claim never panics except [increase, one_more]

  demand = batch.demands[block]
  proof fetching_is_sound(@view(block), to, demand, pages)
  @pages.fetch(to, block, pages, demand.overwritten)
  @bounces.record_crossing(block, pages & demand.needed & ~demand.overwritten)
}

inline fn Pager.make_writable(edit self, side: Side, block: Int, pages: PageSet) {
  proved require 0 <= block < @block_count() and (pages & ~@view(block).held(side)) == 0
  claim @differs_only_at(block, old self) and @keeps_pins(old self)
  claim @view(block) == (old self).view(block).after_discard(side.other(), pages)
  claim side is :host or @pages.vacant_frames == old @pages.vacant_frames
  claim never panics

  proof discarding_is_sound(@view(block), pages)
  @pages.make_writable(side, block, pages)
}

inline fn Pager.serve_pages(edit self, side: Side, batch: Batch, block: Int, pages: PageSet) {
  proved require batch.demands.size == @block_count() and 0 <= block < @block_count()
  proved require @view(block).can_serve(side, batch.demands[block], pages)
  claim @differs_only_at(block, old self) and @keeps_pins(old self)
  claim @view(block) == (old self).view(block).after_serving(side, batch.demands[block], pages)
  claim never panics

  @pages.serve(side, block, batch.demands[block], pages)
}
