// Serves a batch of the accelerator's: first all that needs no page to move, and then the rest.

part of pager

// How many blocks ahead to start loading a block's streaks or its order of pages.
const lookahead = 8

// Pages that are already on the accelerator are used first, and each other one as it arrives. So
// the batch has finished with any page that it has to evict, and never fetches one twice.
simd fn Pager.serve_accelerator(edit self, batch: Batch, accesses: [Access]) {
  proved require @covers(batch) and @covers_accesses(accesses) and @is_fresh()
  claim @has_served(:accelerator, batch) and @pages.has_layout_of(old @pages)
  claim never panics except [increase, one_more, bytes_in]

  if @prefetch { @record_batch(batch) }
  var frames_needed = @use_blocks(batch)
  @streams.record_batch(batch, @bounces.now, @pages)
  if @unsettled.is_empty() {
    proof settled_batch_is_served(self, batch)
    return
  }

  remote_pages = @settle_blocks(batch)
  proof pinned_pages_take_no_frames(self, batch)
  if remote_pages > 0 { @count_remote_bytes(accesses) }
  frames_needed -= remote_pages

  fits = frames_needed <= @pages.frame_count
  @batch_fits = proof_only(fits)
  spec prepared = self
  incoming = @plan_fetches(batch, frames_needed)
  proof pins_decide_frames(prepared, self, batch)
  @make_room(batch, incoming, fits)
  @fetch_all(batch)
  proof pins_decide_frames(prepared, self, batch)
  proof fetched_batch_is_served(self, batch)
}

// This and `touch` only wrap a call, to tell the proofs that it moves no page.
inline fn Pager.record_batch(edit self, batch: Batch) {
  proved require @covers(batch)
  claim @differs_only_at(no_block, old self)
  claim never panics

  @guesses.record_batch(batch, @bounces.now, edit @pages)
}

// Marks the batch's blocks as used, and returns how many pages it needs. Most blocks can be served
// at once, and those that have a fault or a pin are listed in `unsettled`.
simd fn Pager.use_blocks(edit self, batch: Batch) -> Int {
  proved require @covers(batch) and @is_fresh()
  claim @pages.has_layout_of(old @pages) and @lists_unsettled(batch)
  claim every at in 0..@unsettled.size { @view(@unsettled[at]).log == Log {} }
  claim result
    == range_list(0, @block_count()).sum(block => batch.demands[block].needed.count_ones())
  claim 0 <= result <= 1 << 40
  claim never panics

  var needed_pages = 0
  @unsettled.clear()
  for at, block in batch.blocks() {
    invariant @covers(batch) and @pages.has_layout_of(old @pages)
    invariant needed_pages
        == batch.blocks()[..at].sum(other => batch.demands[other].needed.count_ones())
      and 0 <= needed_pages <= 64 * at
    invariant is_ascending(@unsettled) and every listed in @unsettled {
      listed < @block_count()
        and @view(listed).log == Log {}
        and (at == batch.blocks().size or listed < batch.blocks()[at])
    }

    invariant every later in at..batch.blocks().size { @view(batch.blocks()[later]).log == Log {} }
    invariant every other in 0..@block_count() {
      @view(other).is_settled(batch.demands[other])
        or is_listed(batch.blocks(), at, other)
        or is_listed(@unsettled, 0, other)
    }

    if batch.blocks().get(at + lookahead) is some(later) { @pages.warm_page_order(later) }
    needed_pages += batch.demands[block].needed.count_ones()
    if not @use_block(batch, block) { @unsettled.push(block) }
  }

  proof sum_of_listed(
    batch.blocks(),
    @block_count(),
    block => batch.demand(block).needed.count_ones(),
  )
  needed_pages
}

// Serves the block and returns true, unless it has a fault or a pin.
inline fn Pager.use_block(edit self, batch: Batch, block: Int) -> Bool {
  proved require @covers(batch) and 0 <= block < @block_count() and @view(block).log == Log {}
  claim @differs_only_at(block, old self)
  claim if result {
    @view(block).is_settled(batch.demands[block])
  } else {
    @view(block).log == Log {}
  }

  claim never panics

  demand = batch.demands[block]
  proof block_is_settled(@view(block), demand)
  is_settled = (@faults(:accelerator, block, demand) | @pinned(block)) == 0
  if is_settled {
    @serve_pages(:accelerator, batch, block, every_page)
  } else {
    @bounces.warm(block)
  }

  @touch(block, demand.needed)
  is_settled
}

inline fn Pager.touch(edit self, block: Int, pages: PageSet) {
  proved require 0 <= block < @block_count()
  claim @differs_only_at(no_block, old self)
  claim never panics

  @pages.touch(block, pages, @bounces.now)
}

// Serves all that needs no fetch in the unsettled blocks, and returns how many of those pages are
// pinned.
inline fn Pager.settle_blocks(edit self, batch: Batch) -> Int {
  proved require @covers(batch) and @lists_unsettled(batch)
  proved require every at in 0..@unsettled.size { @view(@unsettled[at]).log == Log {} }
  claim @pages.has_layout_of(old @pages) and @lists_unsettled(batch)
  claim every block in 0..@block_count() { @view(block).is_prepared(batch.demands[block]) }
  claim result
    == range_list(0, @block_count()).sum(block => @view(block).log.served_on_host.count_ones())
  claim 0 <= result <= 1 << 40
  claim never panics except [increase]

  proof settled_blocks_are_prepared(self, batch)
  var remote_pages = 0
  for at in 0..@unsettled.size {
    invariant @covers(batch) and @pages.has_layout_of(old @pages) and @lists_unsettled(batch)
    invariant every block in 0..@block_count() {
      @view(block).is_prepared(batch.demands[block]) or is_listed(@unsettled, at, block)
    }

    invariant every later in at..@unsettled.size { @view(@unsettled[later]).log == Log {} }
    invariant remote_pages
      == range_list(0, @block_count()).sum(block => @view(block).log.served_on_host.count_ones())

    spec before = self
    block = @unsettled[at]
    if @unsettled.get(at + lookahead) is some(later) { @bounces.warm_streaks(later) }
    remote_pages += @serve_in_place(batch, block).count_ones()
    proof sum_differs_at(
      range_list(0, @block_count()),
      block,
      other => @view(other).log.served_on_host.count_ones(),
      other => before.view(other).log.served_on_host.count_ones(),
    )
  }

  remote_pages
}

// Pins the block's bouncing faults, and serves the accelerator's demands that need no page to move.
// Returns the pages that it reached remotely.
fn Pager.serve_in_place(edit self, batch: Batch, block: Int) -> PageSet {
  proved require @covers(batch) and 0 <= block < @block_count() and @view(block).log == Log {}
  claim @differs_only_at(block, old self) and @view(block).is_prepared(batch.demands[block])
  claim result == @view(block).log.served_on_host
  claim never panics except [increase]

  demand = batch.demands[block]
  @expire_pins(block)
  proof faults_are_on_host(@view(block), demand)
  faults = @count_faults(:accelerator, batch, block)
  if @pages.advice(block) is not :keep { @pin_bouncing(block, faults) }
  proof block_is_prepared(@view(block), demand)
  resident = demand.needed & @pages.residency(block).held(:accelerator)
  if resident != 0 {
    @make_writable(:accelerator, block, resident & demand.written)
    @serve_pages(:accelerator, batch, block, resident)
  }

  remote = demand.needed & @pinned(block)
  if remote != 0 { @serve_pages(:host, batch, block, remote) }
  remote
}

// Leaves the faults that keep bouncing on the host.
fn Pager.pin_bouncing(edit self, block: Int, faults: PageSet) {
  proved require 0 <= block < @block_count() and (faults & ~@view(block).on_host) == 0
  proved require @view(block).log == Log {} and @pages.advice(block) is not :keep
  claim @differs_only_at(block, old self) and @view(block).has_only_pinned()
  claim never panics except [increase]

  spec before = @view(block)
  bouncing = @bounces.pin_bouncing(block, faults)
  proof pinning_is_sound(before, faults, bouncing)
  if bouncing == 0 { return }

  // A write may have faulted on a shared page, whose second copy has to go.
  @pages.make_writable(:host, block, bouncing)
  increase(edit @pages.traffic(block).pinned_pages, bouncing.count_ones())
}

// Only the bytes that the accelerator names in a pinned page cross the link.
fn Pager.count_remote_bytes(edit self, accesses: [Access]) {
  proved require @covers_accesses(accesses)
  claim @differs_only_at(no_block, old self) and @keeps_pins(old self)
  claim never panics except [increase, bytes_in]

  for access in accesses {
    each_block(access, @pages.page_shift, (block, pages) => {
      remote = pages & @pinned(block)
      if remote != 0 {
        bytes = bytes_in(access, @pages.page_shift, block, remote)
        increase(edit @pages.traffic(block).remote_bytes, bytes)
        @bounces.charge(access, @pages.page_shift, block, remote)
      }
    })
  }
}
