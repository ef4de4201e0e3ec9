// Serves a batch's faults: decides which pages to fetch, evict and pin.
//
// To read it without its claims and proofs, run `stet doc src/pager.stet --code`.

part served, proofs/pager, proofs/block

import ./address_space { PageShift }
import ./advice { Advice }
import ./batch { Access, Batch, Demand, are_inside, bytes_in, each_block, is_ascending }
import ./block_order { Rank }
import ./bounces { Bounces, Pinning, one_more }
import ./guesses { Guesses }
import ./neighborhoods
import ./page_set { PageSet, every_page, lowest, pages_per_block }
import ./pages { FrameCount, Log, Pages }
import ./linked_list
import ./residency { Side }
import ./streams { Streams }
import ./traffic { increase }

// The pages that are to come to one side for a block, and those that it's likely to write. A page
// that the batch overwrites comes like any other, but with no transfer.
type Fetch { block: Int, pages: PageSet, writable: PageSet }

// Which of a block's pages are evicted first: those at the lowest addresses, or the least recently
// used.
type Choice = lowest | oldest

// How many blocks ahead to start loading a history or an order of pages.
const lookahead = 8

pub type Pager {
  pub readonly pages: Pages,
  pub readonly bounces: Bounces,
  prefetch: Bool,
  guesses: Guesses = Guesses.new(),
  streams: Streams = Streams.new(),

  // These are kept between batches only to save allocating them.
  unsettled: List<u32> = [],
  fetches: List<Fetch> = [],

  // Whether the accelerator has a frame for every page that the current batch needs there.
  has_room: ProofOnly<Bool> = proof_only(true),
}
  claim @bounces.block_count() == @pages.block_count()
  claim @guesses.block_count() == @pages.block_count()
  claim @streams.covers(@pages)
  // A pinned page's only copy is the host's.
  claim every block in 0..@pages.block_count() {
    (@bounces.pinned_in(block) & @pages.resident(block)) == 0
  }
  // An array that's to be kept has no pin.
  claim every block in 0..@pages.block_count() {
    @pages.advice(block) is not :keep or @bounces.pinned_in(block) == 0
  }
  // A remote array never takes a frame.
  claim every block in 0..@pages.block_count() {
    @pages.advice(block) is not :remote or @pages.resident(block) == 0
  }

pub fn Pager.new(
  frame_count: FrameCount,
  page_shift: PageShift,
  prefetch: Bool,
  pinning: Pinning?,
) -> Pager {
  Pager { pages: Pages.new(frame_count, page_shift), bounces: Bounces.new(pinning), prefetch }
}

// Adds the pages of the next array, after which there are `block_count` blocks in all.
pub fn Pager.add(edit self, array_size: Size, block_count: Size) {
  proved require block_count >= @pages.block_count()
  claim @block_count() == block_count and @pages.extends(old @pages, array_size)

  @pages.add(array_size, block_count)
  @bounces.cover(block_count)
  @guesses.add(block_count)
  @streams.add(@pages)
}

// Forgets a freed array's pages.
pub fn Pager.remove(edit self, first_block: Int, end_block: Int) {
  proved require 0 <= first_block < end_block <= @pages.block_count()

  @pages.remove(first_block, end_block)
  @streams.stop(@pages.array_of(first_block))
  @bounces.forget(first_block, end_block)
}

// Gives advice for the array with these blocks. If it's a change, the array's pins are lifted.
pub fn Pager.advise(edit self, first_block: Int, end_block: Int, advice: Advice) {
  proved require 0 <= first_block < end_block <= @pages.block_count()

  earlier = @pages.advice(first_block)
  if earlier == advice { return }
  if earlier is :stream { @streams.stop(@pages.array_of(first_block)) }
  if advice is :stream { @streams.start(first_block, end_block, @pages) }
  @pages.advise(first_block, end_block, advice)
  @bounces.forget(first_block, end_block)
}

// Returns the pages that the accelerator reaches remotely.
pub inline fn Pager.pinned(self, block: Int) -> PageSet {
  if @pages.advice(block) is :remote { every_page } else { @bounces.pinned(block) }
}

// `batch` has to have been loaded with `accesses`.
pub fn Pager.serve(edit self, side: Side, batch: Batch, accesses: [Access]) {
  proved require @covers(batch) and @covers_accesses(accesses)
  claim @has_served(side, batch)
  claim @pages.has_layout_of(old @pages)
  claim never panics except [increase, one_more, bytes_in]
  claim terminates

  @pages.start_batch()
  if side is :accelerator { @bounces.start_batch() }
  @count_duplicates(side, batch)
  match side {
    :host => @serve_host(batch)
    :accelerator => @serve_accelerator(batch, accesses)
  }
}

// This has to come before any page moves.
fn Pager.count_duplicates(edit self, side: Side, batch: Batch) {
  proved require @covers(batch) and @is_fresh()
  claim @covers(batch) and @is_fresh() and @pages.has_layout_of(old @pages)
  claim never panics except [increase]

  for repeat in batch.repeats {
    if side is :accelerator { @expire_pins(repeat.block) }
    faults = @faults(side, repeat.block, repeat.demand)
    if faults != 0 {
      increase(edit @pages.traffic(repeat.block).duplicate_faults, faults.count_ones())
    }
  }
}

inline fn Pager.expire_pins(edit self, block: Int) {
  proved require 0 <= block < @block_count()
  claim @differs_only_at(block, old self) and identical(@pages, old @pages)
  claim never panics

  spec before = @view(block)
  @bounces.expire_pins(block)
  proof page_set.subset_is_disjoint(@bounces.pinned_in(block), before.pinned, before.on_accelerator)
}

// The host has room for every page, so nothing is evicted.
fn Pager.serve_host(edit self, batch: Batch) {
  proved require @covers(batch) and @is_fresh()
  claim @has_served(:host, batch) and @pages.has_layout_of(old @pages)
  claim never panics except [increase, one_more]

  for at, block in batch.blocks() {
    invariant @covers(batch) and @pages.has_layout_of(old @pages)
    invariant every later in at..batch.blocks().size { @view(batch.blocks()[later]).log == Log {} }
    invariant every other in 0..@block_count() {
      @view(other).is_served(:host, batch.demands[other], true)
        or is_listed(batch.blocks(), at, other)
    }

    @serve_host_block(batch, block)
  }
}

inline fn Pager.serve_host_block(edit self, batch: Batch, block: Int) {
  proved require @covers(batch) and 0 <= block < @block_count() and @view(block).log == Log {}
  claim @differs_only_at(block, old self)
    and @view(block).is_served(:host, batch.demands[block], true)
  claim never panics except [increase, one_more]

  spec before = @view(block)
  demand = batch.demands[block]
  _ = @count_faults(:host, batch, block)
  fetch = @plan(:host, batch, block, pages_per_block, pages_per_block)
  proof host_is_served(before, demand, fetch)
  @send(:host, batch, block, fetch.pages)

  // The neighbors stay shared. If both sides' guesses took pages away, each side's fault could undo
  // the other's forever.
  @make_writable(:host, block, demand.written)
  @serve_pages(:host, batch, block, every_page)
}

// Pages that are already on the accelerator are used first, and each other one as it arrives. So
// the batch has finished with any page that it has to evict, and never fetches one twice.
simd fn Pager.serve_accelerator(edit self, batch: Batch, accesses: [Access]) {
  proved require @covers(batch) and @covers_accesses(accesses) and @is_fresh()
  claim @has_served(:accelerator, batch) and @pages.has_layout_of(old @pages)
  claim never panics except [increase, one_more, bytes_in]

  if @prefetch { @record_batch(batch) }
  var frames_needed = @use_blocks(batch)
  @streams.record_batch(batch, @bounces.now, @pages)
  if @unsettled.is_empty() {
    proof settled_batch_is_served(self, batch)
    return
  }

  remote_pages = @settle_blocks(batch)
  proof pinned_pages_take_no_frames(self, batch)
  if remote_pages > 0 { @count_remote_bytes(accesses) }
  frames_needed -= remote_pages

  @has_room = proof_only(frames_needed <= @pages.frame_count)
  spec prepared = self
  @prepare_fetches(batch, frames_needed)
  @fetch_all(batch)
  proof pins_decide_frames(prepared, self, batch)
  proof fetched_batch_is_served(self, batch)
}

inline fn Pager.record_batch(edit self, batch: Batch) {
  proved require @covers(batch)
  claim @differs_only_at(no_block, old self)
  claim never panics

  @guesses.record_batch(batch, @bounces.now, edit @pages)
}

// Marks the batch's blocks as used, and returns how many pages it needs. Most blocks can be served
// at once, and those that have a fault or a pin are listed in `unsettled`.
simd fn Pager.use_blocks(edit self, batch: Batch) -> Int {
  proved require @covers(batch) and @is_fresh()
  claim @pages.has_layout_of(old @pages) and @lists_unsettled(batch)
  claim every at in 0..@unsettled.size { @view(@unsettled[at]).log == Log {} }
  claim result
    == range_list(0, @block_count()).sum(block => batch.demands[block].needed.count_ones())
  claim 0 <= result <= 1 << 40
  claim never panics

  var needed_pages = 0
  @unsettled.clear()
  for at, block in batch.blocks() {
    invariant @covers(batch) and @pages.has_layout_of(old @pages)
    invariant needed_pages
        == batch.blocks()[..at].sum(other => batch.demands[other].needed.count_ones())
      and 0 <= needed_pages <= 64 * at
    invariant is_ascending(@unsettled) and every listed in @unsettled {
      listed < @block_count()
        and @view(listed).log == Log {}
        and (at == batch.blocks().size or listed < batch.blocks()[at])
    }

    invariant every later in at..batch.blocks().size { @view(batch.blocks()[later]).log == Log {} }
    invariant every other in 0..@block_count() {
      @view(other).is_settled(batch.demands[other])
        or is_listed(batch.blocks(), at, other)
        or is_listed(@unsettled, 0, other)
    }

    if batch.blocks().get(at + lookahead) is some(later) { @pages.warm_page_order(later) }
    needed_pages += batch.demands[block].needed.count_ones()
    if not @use_block(batch, block) { @unsettled.push(block) }
  }

  proof sum_of_listed(
    batch.blocks(),
    @block_count(),
    block => batch.demand(block).needed.count_ones(),
  )
  needed_pages
}

// Serves the block and returns true, unless it has a fault or a pin.
inline fn Pager.use_block(edit self, batch: Batch, block: Int) -> Bool {
  proved require @covers(batch) and 0 <= block < @block_count() and @view(block).log == Log {}
  claim @differs_only_at(block, old self)
  claim if result {
    @view(block).is_settled(batch.demands[block])
  } else {
    @view(block).log == Log {}
  }

  claim never panics

  demand = batch.demands[block]
  proof block_is_settled(@view(block), demand)
  is_settled = (@faults(:accelerator, block, demand) | @pinned(block)) == 0
  if is_settled {
    @serve_pages(:accelerator, batch, block, every_page)
  } else {
    @bounces.warm(block)
  }

  @touch(block, demand.needed)
  is_settled
}

inline fn Pager.touch(edit self, block: Int, pages: PageSet) {
  proved require 0 <= block < @block_count()
  claim @differs_only_at(no_block, old self)
  claim never panics

  @pages.touch(block, pages, @bounces.now)
}

// Serves all that needs no fetch in the unsettled blocks, and returns how many of those pages are
// pinned.
inline fn Pager.settle_blocks(edit self, batch: Batch) -> Int {
  proved require @covers(batch) and @lists_unsettled(batch)
  proved require every at in 0..@unsettled.size { @view(@unsettled[at]).log == Log {} }
  claim @pages.has_layout_of(old @pages) and @lists_unsettled(batch)
  claim every block in 0..@block_count() { @view(block).is_prepared(batch.demands[block]) }
  claim result
    == range_list(0, @block_count()).sum(block => @view(block).log.served_on_host.count_ones())
  claim 0 <= result <= 1 << 40
  claim never panics except [increase]

  proof settled_blocks_are_prepared(self, batch)
  var remote_pages = 0
  for at in 0..@unsettled.size {
    invariant @covers(batch) and @pages.has_layout_of(old @pages) and @lists_unsettled(batch)
    invariant every block in 0..@block_count() {
      @view(block).is_prepared(batch.demands[block]) or is_listed(@unsettled, at, block)
    }

    invariant every later in at..@unsettled.size { @view(@unsettled[later]).log == Log {} }
    invariant remote_pages
      == range_list(0, @block_count()).sum(block => @view(block).log.served_on_host.count_ones())

    spec before = self
    block = @unsettled[at]
    if @unsettled.get(at + lookahead) is some(later) { @bounces.warm_streaks(later) }
    remote_pages += @serve_in_place(batch, block).count_ones()
    proof sum_differs_at(
      range_list(0, @block_count()),
      block,
      other => @view(other).log.served_on_host.count_ones(),
      other => before.view(other).log.served_on_host.count_ones(),
    )
  }

  remote_pages
}

// Lists the accelerator's fetches, and makes as much room for them as it can without evicting a
// page that the batch needs, or a kept page if the batch doesn't fit.
inline fn Pager.prepare_fetches(edit self, batch: Batch, frames_needed: Int) {
  proved require @covers(batch) and @lists_unsettled(batch)
  proved require every block in 0..@block_count() { @view(block).is_prepared(batch.demands[block]) }
  proved require @has_room == @fits(batch) and frames_needed == @frames_needed(batch)
  claim @keeps_pins(old self) and @awaits_fetches(batch, 0)
  claim never panics except [increase, one_more]

  // Speculation gets only the frames that are left over when every needed or kept page has one.
  spare = max(@pages.frame_count - frames_needed - @count_idle_kept(batch), 0)
  incoming = @list_fetches(batch, spare)
  spec listed = self
  @evict_wrong_guesses(batch, incoming)
  @evict_left_blocks(batch, incoming)
  @evict_unneeded(batch, :unkept, incoming)
  proof kept_pages_leave_room(listed, self, batch)
  if frames_needed <= @pages.frame_count { @evict_unneeded(batch, :kept, incoming) }
  prove if @has_room and @pages.vacant_frames < incoming {
    every block in 0..@block_count() {
      (@pages.resident(block) & ~batch.demands[block].needed) == 0
    }
  } by {
    no_rank_is_left(self, batch)
  }

  proof room_is_made(listed, self, batch)
  proof pins_decide_frames(old self, listed, batch)
  prove every fetch in @fetches { @is_planned(batch, fetch) }
}

// Counts the kept pages that the batch doesn't need.
inline fn Pager.count_idle_kept(self, batch: Batch) -> Int {
  proved require @covers(batch)
  claim result == @idle_kept(batch) and 0 <= result <= @pages.kept_frames
  claim never panics

  proof kept_pages_are_idle_or_needed(self, batch)
  if @pages.kept_frames == 0 { return 0 }
  var needed = 0
  for at, block in batch.blocks() {
    invariant needed == batch.blocks()[..at].sum(other => @needed_kept(batch, other))
      and 0 <= needed <= 64 * at

    needed += (@pages.ranked(:kept, block) & batch.demands[block].needed).count_ones()
  }

  @pages.kept_frames - needed
}

// Plans a fetch for each unsettled block that lacks a page, and returns how many pages they have.
inline fn Pager.list_fetches(edit self, batch: Batch, spare: Int) -> Int {
  proved require @covers(batch)
    and @lists_unsettled(batch)
    and spare >= 0
    and (@has_room or spare == 0)
  proved require every block in 0..@block_count() { @view(block).is_prepared(batch.demands[block]) }
  claim @differs_only_at(no_block, old self)
    and @keeps_pins(old self)
    and @are_planned(batch, @fetches)
  claim every block in 0..@block_count() {
    @view(block).awaits(batch.demands[block], 0, @has_room) or is_fetched(@fetches, 0, block)
  }

  claim result == @fetches.sum(fetch => fetch.pages.count_ones())
  claim spare > 0 or @plans_no_guess(batch)
  claim result <= spare + range_list(0, @block_count()).sum(block => @missing_count(batch, block))
  claim never panics except [increase]

  proof settled_blocks_await_nothing(self, batch)
  var incoming = 0, speculative = 0
  @fetches.clear()
  for at in 0..@unsettled.size {
    invariant 0 <= speculative <= spare and 0 <= incoming <= 64 * at and speculative <= incoming
    invariant spare > 0 or @plans_no_guess(batch)
    invariant incoming - speculative
      == @unsettled[..at].sum(block => (old self).missing_count(batch, block))
    invariant every fetch in @fetches {
      (old self).is_planned(batch, fetch)
        and (at == @unsettled.size or fetch.block < @unsettled[at])
    }

    invariant every block in 0..@block_count() {
      (old self).view(block).awaits(batch.demands[block], 0, @has_room)
        or is_listed(@unsettled, at, block)
        or is_fetched(@fetches, 0, block)
    }

    block = @unsettled[at]
    fetch =
      @plan(:accelerator, batch, block, spare - speculative, @widest_node(batch, block, spare))
    proof fetch_is_awaited((old self).view(block), batch.demands[block], fetch, @has_room)
    if fetch.pages == 0 { continue }
    @fetches.push(fetch)
    incoming += fetch.pages.count_ones()
    speculative += (fetch.pages & ~batch.demands[block].needed).count_ones()
  }

  proof sum_of_listed(@unsettled, @block_count(), block => (old self).missing_count(batch, block))
  incoming
}

// Returns the width of the block's largest neighborhood that may be prefetched. If all of one can't
// be there at once, each fault in it would fetch back the pages that the last had evicted.
inline fn Pager.widest_node(self, batch: Batch, block: Int, spare: Int) -> Int {
  proved require @covers(batch) and 0 <= block < @block_count() and spare >= 0
  claim never panics

  if spare >= pages_per_block { return pages_per_block }
  reserved = (batch.demands[block].needed & ~@pinned(block)) | @pages.ranked(:kept, block)
  room = spare + reserved.count_ones()
  if @pages.extent(block).count_ones() <= room { pages_per_block } else { room }
}

// Carries out the fetches in the order of their blocks.
inline fn Pager.fetch_all(edit self, batch: Batch) {
  proved require @covers(batch) and @awaits_fetches(batch, 0)
  claim @keeps_pins(old self)
  claim every block in 0..@block_count() { @view(block).awaits(batch.demands[block], 0, @has_room) }
  claim never panics except [increase, one_more]

  for at in 0..@fetches.size {
    invariant @keeps_pins(old self) and @covers(batch) and @awaits_fetches(batch, at)

    @fetch_and_serve(batch, @fetches[at])
  }
}

// Returns the pages of a demand that the side can't use as they are. A pinned page never faults,
// since both sides use the host's copy.
inline fn Pager.faults(self, side: Side, block: Int, demand: Demand) -> PageSet {
  proved require 0 <= block < @block_count()
  claim result == @view(block).faults(side, demand)
  claim never panics

  residency = @pages.residency(block)
  unusable = (demand.needed & ~residency.held(side)) | (demand.written & ~residency.writable(side))
  unusable & ~@pinned(block)
}

// Returns the block's faults, and counts them.
fn Pager.count_faults(edit self, side: Side, batch: Batch, block: Int) -> PageSet {
  proved require @covers(batch) and 0 <= block < @block_count()
  claim @differs_only_at(no_block, old self)
    and result == @view(block).faults(side, batch.demands[block])
  claim never panics except [increase]

  faults = @faults(side, block, batch.demands[block])
  if faults != 0 {
    increase(edit @pages.traffic(block).faults, faults.count_ones())
  }

  faults
}

// Only the bytes that the accelerator names in a pinned page cross the link.
fn Pager.count_remote_bytes(edit self, accesses: [Access]) {
  proved require @covers_accesses(accesses)
  claim @differs_only_at(no_block, old self) and @keeps_pins(old self)
  claim never panics except [increase, bytes_in]

  for access in accesses {
    each_block(access, @pages.page_shift, (block, pages) => {
      remote = pages & @pinned(block)
      if remote != 0 {
        bytes = bytes_in(access, @pages.page_shift, block, remote)
        increase(edit @pages.traffic(block).remote_bytes, bytes)
        @bounces.charge(access, @pages.page_shift, block, remote)
      }
    })
  }
}

// Leaves the faults that keep bouncing on the host.
fn Pager.pin_bouncing(edit self, block: Int, faults: PageSet) {
  proved require 0 <= block < @block_count() and (faults & ~@view(block).on_host) == 0
  proved require @view(block).log == Log {} and @pages.advice(block) is not :keep
  claim @differs_only_at(block, old self) and @view(block).has_only_pinned()
  claim never panics except [increase]

  spec before = @view(block)
  bouncing = @bounces.pin_bouncing(block, faults)
  proof pinning_is_sound(before, faults, bouncing)
  if bouncing == 0 { return }

  // A write may have faulted on a shared page, whose second copy has to go.
  @pages.make_writable(:host, block, bouncing)
  increase(edit @pages.traffic(block).pinned_pages, bouncing.count_ones())
}

// Chooses the block's missing pages, and at most `spare` of their neighbors in nodes that are at
// most `widest` pages wide, which it counts as prefetched.
inline fn Pager.plan(
  edit self,
  side: Side,
  batch: Batch,
  block: Int,
  spare: Int,
  widest: Int,
) -> Fetch {
  proved require @covers(batch) and 0 <= block < @block_count() and spare >= 0
  spec view = (old self).view(block)
  claim @differs_only_at(no_block, old self) and @keeps_pins(old self) and result.block == block
  claim result.is_for(batch.demands[block], view.held(side), view.extent & ~view.pinned)
  claim (result.pages & ~batch.demands[block].needed).count_ones() <= spare
  claim result == choose_fetch(
    block,
    batch.demands[block],
    view.held(side),
    view.extent & ~view.pinned,
    if side is :accelerator { (old @pages).wrong(block) } else { 0 },
    if @prefetch { spare } else { 0 },
    widest,
  )
  claim never panics except [increase]

  demand = batch.demands[block]
  held = @pages.residency(block).held(side)
  movable = @pages.extent(block) & ~@pinned(block)
  wrong = if side is :accelerator { @pages.wrong(block) } else { 0 }
  most = if @prefetch { spare } else { 0 }
  fetch = choose_fetch(block, demand, held, movable, wrong, most, widest)
  neighbors = fetch.pages & ~demand.needed
  if neighbors != 0 {
    increase(edit @pages.traffic(block).prefetched_pages, neighbors.count_ones())
    if side is :accelerator { @guesses.record_prefetch(block, neighbors, @bounces.now) }
  }

  fetch
}

// The neighbors of a write reach the accelerator writable, or each would fault again when written.
// An overwritten page grows no neighborhood, and is already there for those of other faults.
inline fn choose_fetch(
  block: Int,
  demand: Demand,
  held: PageSet,
  movable: PageSet,
  wrong: PageSet,
  spare: Int,
  widest: Int,
) -> Fetch {
  proved require spare >= 0
  claim result.block == block and result.is_for(demand, held, movable)

  // It takes as much of the missing pages' neighborhoods as there's room for, but no wrong guess.
  spec growing = demand.needed & movable & ~held & ~demand.overwritten
  spec grown = neighborhoods.grow(growing, held | demand.overwritten, movable, widest) & ~wrong
  claim (result.pages & ~demand.needed & ~grown) == 0
  claim (result.pages & ~demand.needed).count_ones() == min(grown.count_ones(), spare)
  claim never panics

  missing = demand.needed & movable & ~held
  written = missing & demand.written
  exact = Fetch { block, pages: missing, writable: written }
  sent = missing & ~demand.overwritten
  if sent == 0 or spare == 0 { return exact }

  around_faults = neighborhoods.grow(sent, held | demand.overwritten, movable, widest)
  neighbors = lowest(around_faults & ~wrong, spare)
  if neighbors == 0 { return exact }

  around_writes = neighborhoods.grow(written & sent, held | missing, movable, widest)
  fetch = Fetch {
    block,
    pages: missing | neighbors,
    writable: written | (neighbors & around_writes),
  }

  proof neighbors_are_extra(demand, held, movable, grown, neighbors, around_writes, fetch)
  fetch
}

// Pins the block's bouncing faults, and serves the accelerator's demands that need no page to move.
// Returns the pages that it reached remotely.
fn Pager.serve_in_place(edit self, batch: Batch, block: Int) -> PageSet {
  proved require @covers(batch) and 0 <= block < @block_count() and @view(block).log == Log {}
  claim @differs_only_at(block, old self) and @view(block).is_prepared(batch.demands[block])
  claim result == @view(block).log.served_on_host
  claim never panics except [increase]

  demand = batch.demands[block]
  @expire_pins(block)
  proof faults_are_on_host(@view(block), demand)
  faults = @count_faults(:accelerator, batch, block)
  if @pages.advice(block) is not :keep { @pin_bouncing(block, faults) }
  proof block_is_prepared(@view(block), demand)
  resident = demand.needed & @pages.residency(block).held(:accelerator)
  if resident != 0 {
    @make_writable(:accelerator, block, resident & demand.written)
    @serve_pages(:accelerator, batch, block, resident)
  }

  remote = demand.needed & @pinned(block)
  if remote != 0 { @serve_pages(:host, batch, block, remote) }
  remote
}

// Evicts wrong guesses, from the lowest address up, until there's room for `incoming` pages or none
// is left.
inline fn Pager.evict_wrong_guesses(edit self, batch: Batch, incoming: Int) {
  proved require @covers(batch)
  claim @keeps_pins(old self) and @keeps_waiting(old self, batch, no_block)
  claim @pages.keeps_rank(:kept, old @pages)
  claim every block in 0..@block_count() {
    @missing_count(batch, block) == (old self).missing_count(batch, block)
  }

  claim never panics except [increase, one_more]
  claim terminates

  while @pages.vacant_frames < incoming {
    invariant @keeps_pins(old self) and @keeps_waiting(old self, batch, no_block) and @covers(batch)
    invariant @pages.keeps_rank(:kept, old @pages)
    invariant every other in 0..@block_count() {
      @missing_count(batch, other) == (old self).missing_count(batch, other)
    }

    decreases @guesses.evictable_count()

    block = @guesses.first_evictable() else return
    candidates = @pages.wrong(block) & ~batch.demands[block].needed
    @evict_from(batch, block, :unkept, candidates, incoming, :lowest)
    if @pages.vacant_frames >= incoming { return }
    @guesses.pop_evictable()
  }
}

// Evicts from the blocks that streams have left, until there's room for `incoming` pages or none is
// left. The newest go first, so that a stream's next pass finds its start still there.
inline fn Pager.evict_left_blocks(edit self, batch: Batch, incoming: Int) {
  proved require @covers(batch)
  claim @keeps_pins(old self) and @keeps_waiting(old self, batch, no_block)
  claim @pages.keeps_rank(:kept, old @pages)
  claim every block in 0..@block_count() {
    @missing_count(batch, block) == (old self).missing_count(batch, block)
  }

  claim never panics except [increase, one_more]
  claim terminates

  if @pages.vacant_frames < incoming { @streams.sort_left() }
  while @pages.vacant_frames < incoming {
    invariant @keeps_pins(old self) and @keeps_waiting(old self, batch, no_block) and @covers(batch)
    invariant every other in 0..@block_count() {
      @missing_count(batch, other) == (old self).missing_count(batch, other)
    }

    decreases @streams.left_count()

    entry = @streams.newest_left() else return
    if @streams.is_current(entry, @pages) {
      block = entry.use.block
      @evict_from(batch, block, :unkept, ~batch.demands[block].needed, incoming)
    }

    if @pages.vacant_frames >= incoming { return }
    @streams.pop_left()
  }
}

// Evicts pages of one rank that the batch doesn't need, from the least recently used blocks, until
// there's room for `incoming` pages or no such page is left.
inline fn Pager.evict_unneeded(edit self, batch: Batch, rank: Rank, incoming: Int) {
  proved require @covers(batch)
  proved require rank is :unkept
    or @pages.vacant_frames >= incoming
    or (@has_room and @may_evict_kept(batch, incoming))
  claim @pages.keeps_rank(rank.other(), old @pages)
  claim @keeps_pins(old self) and @keeps_waiting(old self, batch, no_block)
  claim every block in 0..@block_count() {
    @missing_count(batch, block) == (old self).missing_count(batch, block)
  }

  claim @pages.vacant_frames >= incoming or @has_only_needed(rank, batch)
  claim @pages.vacant_frames >= old @pages.vacant_frames
  claim never panics except [increase, one_more]
  claim terminates

  var next = @pages.blocks_by_use(rank).first()
  while @pages.vacant_frames < incoming {
    invariant @pages.keeps_rank(rank.other(), old @pages)
      and @pages.vacant_frames >= old @pages.vacant_frames
    invariant next is none or next is some(block) and @pages.blocks_by_use(rank).has(block)
    invariant @pages.vacant_frames >= incoming or every other in 0..@block_count() {
      (@pages.ranked(rank, other) & ~batch.demands[other].needed) == 0
        or next is some(block)
          and @pages.blocks_by_use(rank).key(other) >= @pages.blocks_by_use(rank).key(block)
    }

    decreases if next is some(block) {
      @pages.blocks_by_use(rank).highest_key() + 1 - @pages.blocks_by_use(rank).key(block)
    } else {
      0
    }

    block = next else return
    proof linked_list.keys_differ(@pages.blocks_by_use(rank), block)
    next = @pages.blocks_by_use(rank).after(block)
    @evict_from(batch, block, rank, ~batch.demands[block].needed, incoming)
  }
}

// Takes more than one round only if the fetch alone needs more frames than kept pages leave it.
inline fn Pager.fetch_and_serve(edit self, batch: Batch, fetch: Fetch) {
  proved require @covers(batch) and @is_planned(batch, fetch)
  proved require not @has_room or fetch.pages.count_ones() <= @pages.vacant_frames
  claim @keeps_pins(old self) and @keeps_waiting(old self, batch, fetch.block)
  claim @view(fetch.block).awaits(batch.demands[fetch.block], 0, @has_room)
  claim if @has_room {
    @pages.vacant_frames == old @pages.vacant_frames - fetch.pages.count_ones()
  }

  claim never panics except [increase, one_more]
  claim terminates

  var waiting = fetch.pages
  while waiting != 0 {
    invariant @keeps_pins(old self)
      and @keeps_waiting(old self, batch, fetch.block)
      and @covers(batch)
    invariant (waiting & ~fetch.pages) == 0
      and @view(fetch.block).awaits(batch.demands[fetch.block], waiting, @has_room)
    invariant if @has_room {
      @pages.vacant_frames - waiting.count_ones()
        == old @pages.vacant_frames - fetch.pages.count_ones()
    }

    decreases waiting.count_ones()

    round = lowest(waiting, @working_frames())
    proof round_is_part(fetch, batch.demands[fetch.block], waiting, round)
    @evict_served(batch, round.count_ones())
    @serve_round(batch, fetch, round, proof_only(waiting))
    waiting &= ~round
  }
}

// Counts the frames that a batch can work through. If kept pages hold them all, one has to go.
inline fn Pager.working_frames(self) -> Int { max(@pages.frame_count - @pages.kept_frames, 1) }

// Fetches and serves those of the waiting pages for which there's now room.
inline fn Pager.serve_round(
  edit self,
  batch: Batch,
  fetch: Fetch,
  round: PageSet,
  waiting: ProofOnly<PageSet>,
) {
  proved require @covers(batch) and 0 <= fetch.block < @block_count()
  proved require @view(fetch.block).awaits(batch.demands[fetch.block], waiting, @has_room)
  proved require (round & ~waiting) == 0 and round.count_ones() <= @pages.vacant_frames
  proved require (round & batch.demands[fetch.block].written & ~fetch.writable) == 0
  claim @keeps_pins(old self) and @differs_only_at(fetch.block, old self)
  claim @view(fetch.block).awaits(batch.demands[fetch.block], waiting & ~round, @has_room)
  claim @pages.vacant_frames == old @pages.vacant_frames - round.count_ones()
  claim never panics except [increase, one_more]

  proof round_is_served(
    @view(fetch.block),
    batch.demands[fetch.block],
    waiting,
    round,
    fetch.writable,
    @has_room,
  )
  @send(:accelerator, batch, fetch.block, round)
  @make_writable(:accelerator, fetch.block, round & fetch.writable)
  @serve_pages(:accelerator, batch, fetch.block, round)
}

// A speculative crossing isn't held against a page, or a wrong guess could pin one that only the
// accelerator uses. An overwritten page doesn't cross at all.
inline fn Pager.send(edit self, to: Side, batch: Batch, block: Int, pages: PageSet) {
  proved require batch.demands.size == @block_count()
    and 0 <= block < @block_count()
    and @view(block).can_fetch(to, pages)
  proved require to is :host or pages.count_ones() <= @pages.vacant_frames
  claim @differs_only_at(block, old self) and @keeps_pins(old self)
  claim @view(block) == (old self).view(block).after_fetch(to, batch.demands[block], pages)
  claim to is :host or @pages.vacant_frames == old @pages.vacant_frames - pages.count_ones()
  claim never panics except [increase, one_more]

  demand = batch.demands[block]
  proof fetching_is_sound(@view(block), to, demand, pages)
  @pages.fetch(to, block, pages, demand.overwritten)
  @bounces.record_crossing(block, pages & demand.needed & ~demand.overwritten)
}

inline fn Pager.make_writable(edit self, side: Side, block: Int, pages: PageSet) {
  proved require 0 <= block < @block_count() and (pages & ~@view(block).held(side)) == 0
  claim @differs_only_at(block, old self) and @keeps_pins(old self)
  claim @view(block) == (old self).view(block).after_discard(side.other(), pages)
  claim side is :host or @pages.vacant_frames == old @pages.vacant_frames
  claim never panics

  proof discarding_is_sound(@view(block), pages)
  @pages.make_writable(side, block, pages)
}

inline fn Pager.serve_pages(edit self, side: Side, batch: Batch, block: Int, pages: PageSet) {
  proved require batch.demands.size == @block_count() and 0 <= block < @block_count()
  proved require @view(block).can_serve(side, batch.demands[block], pages)
  claim @differs_only_at(block, old self) and @keeps_pins(old self)
  claim @view(block) == (old self).view(block).after_serving(side, batch.demands[block], pages)
  claim never panics

  @pages.serve(side, block, batch.demands[block], pages)
}

// Makes room in a batch that's larger than the accelerator's memory. The newest blocks go first,
// so that if the batch is run again, as a sweep over a matrix is, the others are still there.
inline fn Pager.evict_served(edit self, batch: Batch, incoming: Int) {
  proved require @covers(batch) and incoming <= @working_frames()
  proved require not @has_room or incoming <= @pages.vacant_frames
  claim @keeps_pins(old self) and @keeps_waiting(old self, batch, no_block)
  claim incoming <= @pages.vacant_frames
  claim if @has_room { @pages.vacant_frames == old @pages.vacant_frames }
  claim never panics except [increase, one_more]
  claim terminates

  while @pages.vacant_frames < incoming {
    invariant @keeps_pins(old self) and @keeps_waiting(old self, batch, no_block) and @covers(batch)
    invariant incoming <= @working_frames()
    decreases incoming - @pages.vacant_frames

    proof pages.frames_are_ranked(@pages)
    rank: Rank = if @pages.kept_frames == @pages.frame_count { :kept } else { :unkept }
    prove any other in 0..@block_count() { @pages.blocks_by_use(rank).has(other) }
    block = @pages.blocks_by_use(rank).last()
      else panic("a frame that's in use has a block in the order of use")
    prove (@pages.ranked(rank, block) & every_page) != 0
    @evict_from(batch, block, rank, every_page, incoming)
  }
}

// Evicts as many of a block's candidates of one rank as it takes to make room for `incoming` pages.
inline fn Pager.evict_from(
  edit self,
  batch: Batch,
  block: Int,
  rank: Rank,
  candidates: PageSet,
  incoming: Int,
  choice: Choice = :oldest,
) {
  proved require @covers(batch) and 0 <= block < @block_count() and @pages.vacant_frames < incoming

  // A page that the batch needs is evicted only if the batch doesn't fit.
  proved require not @has_room or (candidates & batch.demands[block].needed) == 0

  // A kept page is evicted only as a last resort, and no page goes unless its frame is wanted.
  proved require rank is :unkept or @may_evict_kept(batch, incoming)
  claim @pages.keeps_rank(rank.other(), old @pages)
  claim old @pages.vacant_frames <= @pages.vacant_frames <= incoming

  spec evictable = (old @pages).ranked(rank, block) & candidates
  claim @keeps_pins(old self) and @keeps_waiting(old self, batch, no_block)
  claim @pages.differs_only_at(block, old @pages) and @pages.has_no_use_since(old @pages)
  claim @pages.vacant_frames >= incoming or (@pages.ranked(rank, block) & candidates) == 0
  claim if (candidates & batch.demands[block].needed) == 0 {
    @missing_count(batch, block) == (old self).missing_count(batch, block)
  }

  claim evictable == 0 or @pages.vacant_frames > old @pages.vacant_frames
  claim never panics except [increase, one_more]

  spec before = @view(block)
  residency = @pages.residency(block)
  shortfall = incoming - @pages.vacant_frames
  victims = match choice {
    :lowest => lowest(@pages.ranked(rank, block) & candidates, shortfall)
    :oldest => @pages.page_order(block).oldest(@pages.ranked(rank, block) & candidates, shortfall)
  }

  prove evictable == (@pages.ranked(rank, block) & candidates)
  prove evictable == 0 or evictable.count_ones() > 0
  proof pages.each_page_has_one_rank(@pages, rank, block)
  proof victims_have_one_rank(
    before,
    @pages.ranked(rank, block),
    @pages.ranked(rank.other(), block),
    candidates,
    victims,
  )
  proof evicting_is_sound(before, batch.demands[block], candidates, victims, @has_room)
  @pages.evict(block, victims)
  @guesses.record_eviction(block, victims)
  @bounces.record_eviction(block, victims, victims & ~residency.held(:host))
  prove @differs_only_at(block, old self)
  prove @view(block) == before.after_eviction(victims)
}
