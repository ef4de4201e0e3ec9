// Serves a batch's faults: decides which pages to fetch, evict and pin.

import ./batch { Access, Batch, Demand, bytes_in, each_block }
import ./bounces { Bounces, Pinning }
import ./neighborhoods
import ./page_set { PageSet, every_page, lowest, pages_per_block }
import ./pages { Pages }
import ./residency { Side }

// The pages that are to be sent to one side for a block, and those of them that it may write.
type Fetch { block: Int, pages: PageSet, writable: PageSet }

// How many blocks ahead to start loading a history.
const lookahead = 8

pub type Pager {
  pub pages: Pages,
  pub bounces: Bounces,
  prefetch: Bool,

  // These are kept between batches only to save allocating them.
  unsettled: List<u32> = [],
  fetches: List<Fetch> = [],
}

pub fn Pager.new(take pages: Pages, prefetch: Bool, pinning: Pinning?) -> Pager {
  Pager { pages, bounces: Bounces.new(pinning), prefetch }
}

// `batch` has to have been loaded with `accesses`.
pub fn Pager.serve(edit self, side: Side, batch: Batch, accesses: [Access]) {
  if side is :accelerator { @bounces.start_batch() }
  @count_duplicates(side, batch)
  match side {
    :host => @serve_host(batch)
    :accelerator => @serve_accelerator(batch, accesses)
  }
}

// This has to come before any page moves.
fn Pager.count_duplicates(edit self, side: Side, batch: Batch) {
  for repeat in batch.repeats {
    if side is :accelerator { @bounces.expire_pins(repeat.block) }
    faults = @faults(side, repeat.block, repeat.demand)
    if faults != 0 {
      @pages.traffic(repeat.block).duplicate_faults += faults.count_ones()
    }
  }
}

// The host has room for every page, so nothing is evicted.
fn Pager.serve_host(edit self, batch: Batch) {
  for block in batch.blocks() {
    _ = @count_faults(:host, batch, block)
    fetch = @plan(:host, batch, block, pages_per_block)
    @send(:host, batch, block, fetch.pages)
    @pages.make_writable(:host, block, fetch.writable | batch.demands[block].written)
    @check_served(:host, batch, block, every_page)
  }
}

// Pages that are already on the accelerator are used first, and each other one as it arrives. So
// the batch has finished with any page that it has to evict, and never fetches one twice.
simd fn Pager.serve_accelerator(edit self, batch: Batch, accesses: [Access]) {
  var frames_needed = @use_blocks(batch)
  if @unsettled.is_empty() { return }

  var remote_pages = 0
  for at in 0..@unsettled.size {
    block = @unsettled[at]
    if @unsettled.get(at + lookahead) is some(later) { @bounces.warm_streaks(later) }
    @bounces.expire_pins(block)
    @pin_bouncing(block, @count_faults(:accelerator, batch, block))
    @serve_in_place(batch, block)
    remote_pages += (batch.demands[block].needed & @bounces.pinned(block)).count_ones()
  }

  if remote_pages > 0 { @count_remote_bytes(accesses) }
  frames_needed -= remote_pages

  // Speculation gets only the frames that are left over when every needed page has one.
  @prepare_fetches(batch, max(@pages.frame_count - frames_needed, 0))
  for at in 0..@fetches.size { @fetch_and_serve(batch, @fetches[at]) }
}

// Marks the batch's blocks as used, and returns how many pages it needs. Most blocks take nothing
// more, and those that have a fault or a pin are listed in `unsettled`.
simd fn Pager.use_blocks(edit self, batch: Batch) -> Int {
  var needed_pages = 0
  @unsettled.clear()
  for block in batch.blocks() {
    demand = batch.demands[block]
    needed_pages += demand.needed.count_ones()
    @pages.touch(block)
    if (@faults(:accelerator, block, demand) | @bounces.pinned(block)) != 0 {
      @unsettled.push(block)
      @bounces.warm(block)
    }
  }

  needed_pages
}

// Lists the accelerator's fetches, with at most `spare` speculative pages in all, and makes as much
// room for them as it can without evicting a page that the batch needs.
inline fn Pager.prepare_fetches(edit self, batch: Batch, spare: Int) {
  var incoming = 0, speculative = 0
  @fetches.clear()
  for at in 0..@unsettled.size {
    block = @unsettled[at]
    fetch = @plan(:accelerator, batch, block, spare - speculative)
    if fetch.pages == 0 { continue }
    @fetches.push(fetch)
    incoming += fetch.pages.count_ones()
    speculative += (fetch.pages & ~batch.demands[block].needed).count_ones()
  }

  @evict_unneeded(batch, incoming)
  if speculative > 0 and @pages.vacant_frames < incoming {
    panic("a batch that speculates has room without evicting a page that it needs")
  }
}

// Returns the pages of a demand that the side can't use as they are. A pinned page never faults,
// since both sides use the host's copy.
inline fn Pager.faults(self, side: Side, block: Int, demand: Demand) -> PageSet {
  residency = @pages.residency(block)
  unusable = (demand.needed & ~residency.held(side)) | (demand.written & ~residency.writable(side))
  unusable & ~@bounces.pinned(block)
}

// Returns the block's faults, and counts them.
fn Pager.count_faults(edit self, side: Side, batch: Batch, block: Int) -> PageSet {
  faults = @faults(side, block, batch.demands[block])
  if faults != 0 { @pages.traffic(block).faults += faults.count_ones() }
  faults
}

// Only the bytes that the accelerator names in a pinned page cross the link.
fn Pager.count_remote_bytes(edit self, accesses: [Access]) {
  for access in accesses {
    each_block(access, @pages.page_shift, (block, pages) => {
      remote = pages & @bounces.pinned(block)
      if remote != 0 {
        @pages.traffic(block).remote_bytes += bytes_in(access, @pages.page_shift, block, remote)
      }
    })
  }
}

// Leaves the faults that keep bouncing on the host.
fn Pager.pin_bouncing(edit self, block: Int, faults: PageSet) {
  bouncing = @bounces.pin_bouncing(block, faults)
  if bouncing == 0 { return }

  // A write may have faulted on a shared page, whose second copy has to go.
  @pages.make_writable(:host, block, bouncing)
  @pages.traffic(block).pinned_pages += bouncing.count_ones()
}

// Chooses the block's missing pages, and at most `spare` of their neighbors, which it counts as
// prefetched. The neighbors of a write arrive writable, or each would fault again when written.
inline fn Pager.plan(edit self, side: Side, batch: Batch, block: Int, spare: Int) -> Fetch {
  demand = batch.demands[block]
  held = @pages.residency(block).held(side)
  movable = @pages.extent(block) & ~@bounces.pinned(block)
  missing = demand.needed & movable & ~held
  written = missing & demand.written
  exact = Fetch { block, pages: missing, writable: written }
  if missing == 0 or spare == 0 or not @prefetch { return exact }

  neighbors = lowest(neighborhoods.grow(missing, held, movable), spare)
  if neighbors == 0 { return exact }

  near_writes = neighbors & neighborhoods.grow(written, held | missing, movable)
  @pages.traffic(block).prefetched_pages += neighbors.count_ones()
  Fetch { block, pages: missing | neighbors, writable: written | near_writes }
}

// Serves the accelerator's demands that need no page to move.
fn Pager.serve_in_place(edit self, batch: Batch, block: Int) {
  demand = batch.demands[block]
  resident = demand.needed & @pages.residency(block).held(:accelerator)
  if resident != 0 {
    @pages.make_writable(:accelerator, block, resident & demand.written)
    @check_served(:accelerator, batch, block, resident)
  }

  remote = demand.needed & @bounces.pinned(block)
  if remote != 0 { @check_served(:host, batch, block, remote) }
}

// Evicts pages that the batch doesn't need, from the least recently used blocks, until there's
// room for `incoming` pages or no such page is left.
inline fn Pager.evict_unneeded(edit self, batch: Batch, incoming: Int) {
  var next = @pages.recency.oldest()
  while @pages.vacant_frames < incoming {
    block = next else return
    next = @pages.recency.after(block)
    @evict_from(block, ~batch.demands[block].needed, incoming)
  }
}

// Takes more than one round only if the fetch alone is larger than the accelerator's memory.
inline fn Pager.fetch_and_serve(edit self, batch: Batch, fetch: Fetch) {
  var waiting = fetch.pages
  while waiting != 0 {
    round = lowest(waiting, @pages.frame_count)
    @evict_served(round.count_ones())
    @send(:accelerator, batch, fetch.block, round)
    @pages.make_writable(:accelerator, fetch.block, round & fetch.writable)
    @check_served(:accelerator, batch, fetch.block, round)
    waiting &= ~round
  }
}

// A speculative crossing isn't held against a page, or a wrong guess could pin one that only the
// accelerator uses.
inline fn Pager.send(edit self, to: Side, batch: Batch, block: Int, pages: PageSet) {
  @pages.send(to, block, pages)
  @bounces.record_crossing(block, pages & batch.demands[block].needed)
}

// Makes room in a batch that's larger than the accelerator's memory. The newest pages go first, so
// that if the batch is run again, as a sweep over a matrix is, the others are still there.
inline fn Pager.evict_served(edit self, incoming: Int) {
  while @pages.vacant_frames < incoming {
    block = @pages.recency.newest() else panic("a frame that's in use has a block in the queue")
    @evict_from(block, every_page, incoming)
  }
}

// Evicts as many of a block's candidates as it takes to make room for `incoming` pages.
inline fn Pager.evict_from(edit self, block: Int, candidates: PageSet, incoming: Int) {
  residency = @pages.residency(block)
  shortfall = incoming - @pages.vacant_frames
  victims = lowest(residency.held(:accelerator) & candidates, shortfall)
  @pages.evict(block, victims)
  @bounces.record_crossing(block, victims & ~residency.held(:host))
}

fn Pager.check_served(self, side: Side, batch: Batch, block: Int, pages: PageSet) {
  demand = batch.demands[block]
  @pages.check_usable(side, block, demand.needed & pages, demand.written & pages)
}
