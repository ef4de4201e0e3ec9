// Chooses the pages to fetch: those that a side lacks, and the neighbors that are worth a guess.

part of pager

// The pages that are to come to one side for a block, and those that it's likely to write. A page
// that the batch overwrites comes like any other, but with no transfer.
type Fetch { block: Int, pages: PageSet, writable: PageSet }

// How many of a block's neighbors may be prefetched, and the widest node that they may come from.
type PrefetchLimit { count: Int, width: Int }

// No neighborhood is larger than its block.
const no_limit = PrefetchLimit { count: pages_per_block, width: pages_per_block }

// Lists the accelerator's fetches, and returns how many pages they have.
inline fn Pager.plan_fetches(edit self, batch: Batch, frames_needed: Int) -> Int {
  proved require @covers(batch) and @lists_unsettled(batch)
  proved require every block in 0..@block_count() { @view(block).is_prepared(batch.demands[block]) }
  proved require @batch_fits == @fits(batch) and frames_needed == @frames_needed(batch)
  claim @keeps_pins(old self) and @has_planned(batch, result)
  claim never panics except [increase]

  // Speculation gets only the frames that are left over when every needed or kept page has one.
  spare = max(@pages.frame_count - frames_needed - @count_idle_kept(batch), 0)
  @list_fetches(batch, spare)
}

// Counts the kept pages that the batch doesn't need.
inline fn Pager.count_idle_kept(self, batch: Batch) -> Int {
  proved require @covers(batch)
  claim result == @idle_kept(batch) and 0 <= result <= @pages.kept_frames
  claim never panics

  proof kept_pages_are_idle_or_needed(self, batch)
  if @pages.kept_frames == 0 { return 0 }
  var needed = 0
  for at, block in batch.blocks() {
    invariant needed == batch.blocks()[..at].sum(other => @needed_kept(batch, other))
      and 0 <= needed <= 64 * at

    needed += (@pages.ranked(:kept, block) & batch.demands[block].needed).count_ones()
  }

  @pages.kept_frames - needed
}

// Plans a fetch for each unsettled block that lacks a page, and returns how many pages they have.
inline fn Pager.list_fetches(edit self, batch: Batch, spare: Int) -> Int {
  proved require @covers(batch)
    and @lists_unsettled(batch)
    and spare >= 0
    and (@batch_fits or spare == 0)
  proved require every block in 0..@block_count() { @view(block).is_prepared(batch.demands[block]) }
  claim @differs_only_at(no_block, old self)
    and @keeps_pins(old self)
    and @are_planned(batch, @fetches)
  claim every block in 0..@block_count() {
    @view(block).awaits(batch.demands[block], 0, @batch_fits) or is_fetched(@fetches, 0, block)
  }

  claim result == @fetches.sum(fetch => fetch.pages.count_ones())
  claim spare > 0 or @plans_no_guess(batch)
  claim result <= spare + range_list(0, @block_count()).sum(block => @missing_count(batch, block))
  claim never panics except [increase]

  proof settled_blocks_await_nothing(self, batch)
  var incoming = 0, speculative = 0
  @fetches.clear()
  for at in 0..@unsettled.size {
    invariant 0 <= speculative <= spare and 0 <= incoming <= 64 * at and speculative <= incoming
    invariant spare > 0 or @plans_no_guess(batch)
    invariant incoming - speculative
      == @unsettled[..at].sum(block => (old self).missing_count(batch, block))
    invariant every fetch in @fetches {
      (old self).is_planned(batch, fetch)
        and (at == @unsettled.size or fetch.block < @unsettled[at])
    }

    invariant every block in 0..@block_count() {
      (old self).view(block).awaits(batch.demands[block], 0, @batch_fits)
        or is_listed(@unsettled, at, block)
        or is_fetched(@fetches, 0, block)
    }

    block = @unsettled[at]
    limit = PrefetchLimit { count: spare - speculative, width: @widest_node(batch, block, spare) }
    fetch = @plan(:accelerator, batch, block, limit)
    proof fetch_is_awaited((old self).view(block), batch.demands[block], fetch, @batch_fits)
    if fetch.pages == 0 { continue }
    @fetches.push(fetch)
    incoming += fetch.pages.count_ones()
    speculative += (fetch.pages & ~batch.demands[block].needed).count_ones()
  }

  proof sum_of_listed(@unsettled, @block_count(), block => (old self).missing_count(batch, block))
  incoming
}

// Returns the width of the block's largest neighborhood that may be prefetched. If all of one can't
// be there at once, each fault in it would fetch back the pages that the last had evicted.
inline fn Pager.widest_node(self, batch: Batch, block: Int, spare: Int) -> Int {
  proved require @covers(batch) and 0 <= block < @block_count() and spare >= 0
  claim never panics

  if spare >= pages_per_block { return no_limit.width }

  // A block's allowance is all the frames that other blocks' needed and kept pages don't take.
  reserved = (batch.demands[block].needed & ~@pinned(block)) | @pages.ranked(:kept, block)
  allowance = spare + reserved.count_ones()
  if @pages.extent(block).count_ones() <= allowance { no_limit.width } else { allowance }
}

// Chooses the block's missing pages, and their neighbors up to a limit, which it counts as
// prefetched.
inline fn Pager.plan(
  edit self,
  side: Side,
  batch: Batch,
  block: Int,
  limit: PrefetchLimit,
) -> Fetch {
  proved require @covers(batch) and 0 <= block < @block_count() and limit.count >= 0
  spec view = (old self).view(block)
  claim @differs_only_at(no_block, old self) and @keeps_pins(old self) and result.block == block
  claim result.is_for(batch.demands[block], view.held(side), view.extent & ~view.pinned)
  claim (result.pages & ~batch.demands[block].needed).count_ones() <= limit.count
  claim result == choose_fetch(
    block,
    batch.demands[block],
    view.held(side),
    view.extent & ~view.pinned,
    if side is :accelerator { (old @pages).wrong(block) } else { 0 },
    if @prefetch { limit.count } else { 0 },
    limit.width,
  )
  claim never panics except [increase]

  demand = batch.demands[block]
  held = @pages.residency(block).held(side)
  movable = @pages.extent(block) & ~@pinned(block)
  wrong = if side is :accelerator { @pages.wrong(block) } else { 0 }
  most = if @prefetch { limit.count } else { 0 }
  fetch = choose_fetch(block, demand, held, movable, wrong, most, limit.width)
  neighbors = fetch.pages & ~demand.needed
  if neighbors != 0 {
    increase(edit @pages.traffic(block).prefetched_pages, neighbors.count_ones())
    if side is :accelerator { @guesses.record_prefetch(block, neighbors, @bounces.now) }
  }

  fetch
}

// The neighbors of a write reach the accelerator writable, or each would fault again when written.
// An overwritten page grows no neighborhood, and is already there for those of other faults.
inline fn choose_fetch(
  block: Int,
  demand: Demand,
  held: PageSet,
  movable: PageSet,
  wrong: PageSet,
  spare: Int,
  widest: Int,
) -> Fetch {
  proved require spare >= 0
  claim result.block == block and result.is_for(demand, held, movable)

  // It takes as much of the missing pages' neighborhoods as `spare` allows, but no wrong guess.
  spec growing = demand.needed & movable & ~held & ~demand.overwritten
  spec grown = neighborhoods.grow(growing, held | demand.overwritten, movable, widest) & ~wrong
  claim (result.pages & ~demand.needed & ~grown) == 0
  claim (result.pages & ~demand.needed).count_ones() == min(grown.count_ones(), spare)
  claim never panics

  missing = demand.needed & movable & ~held
  written = missing & demand.written
  exact = Fetch { block, pages: missing, writable: written }
  sent = missing & ~demand.overwritten
  if sent == 0 or spare == 0 { return exact }

  around_faults = neighborhoods.grow(sent, held | demand.overwritten, movable, widest)
  neighbors = lowest(around_faults & ~wrong, spare)
  if neighbors == 0 { return exact }

  around_writes = neighborhoods.grow(written & sent, held | missing, movable, widest)
  fetch = Fetch {
    block,
    pages: missing | neighbors,
    writable: written | (neighbors & around_writes),
  }

  proof neighbors_are_extra(demand, held, movable, grown, neighbors, around_writes, fetch)
  fetch
}
