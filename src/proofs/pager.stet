// The stages that a block goes through while a batch is served, and the arguments by counting.

part of pager

// Stands in for a block in a claim that every other block is unchanged.
const no_block = -1

// Nothing has happened yet in this batch.
spec fn Pager.is_fresh(self) -> Bool {
  every block in 0..@block_count() { @view(block).log == Log {} }
}

spec fn Pager.differs_only_at(self, block: Int, before: Pager) -> Bool {
  @pages.has_layout_of(before.pages)
    and every other in 0..@block_count() { other == block or @view(other) == before.view(other) }
}

spec fn Pager.keeps_pins(self, before: Pager) -> Bool {
  @pages.has_layout_of(before.pages)
    and every block in 0..@block_count() { @pinned_in(block) == before.pinned_in(block) }
}

spec fn is_listed(blocks: [u32], first: Int, block: Int) -> Bool {
  any at in max(first, 0)..blocks.size { blocks[at] == block }
}

spec fn is_fetched(fetches: [Fetch], first: Int, block: Int) -> Bool {
  any at in max(first, 0)..fetches.size { fetches[at].block == block }
}

// Nothing has happened in this batch, except that pages may have been pinned.
spec fn View.has_only_pinned(self) -> Bool { @log == Log { lost: @log.lost & @pinned } }

// All that needs no fetch has been served, and nothing has moved.
spec fn View.is_prepared(self, demand: Demand) -> Bool {
  opaque

  @log == Log {
    served_on_host: demand.needed & @pinned,
    served_on_accelerator: demand.needed & @on_accelerator,
    lost: @log.lost & @pinned,
  } and (demand.written & @on_host & @on_accelerator) == 0
}

// The same, in a block that needs no fetch and reaches nothing remotely.
spec fn View.is_settled(self, demand: Demand) -> Bool {
  opaque

  @is_prepared(demand) and (demand.needed & ~@on_accelerator) == 0 and @log.served_on_host == 0
}

// Every block is settled, or else listed as unsettled.
spec fn Pager.lists_unsettled(self, batch: Batch) -> Bool {
  is_ascending(@unsettled)
    and (every block in @unsettled { block < @block_count() })
    and every block in 0..@block_count() {
      @view(block).is_settled(batch.demand(block)) or is_listed(@unsettled, 0, block)
    }
}

// The block will have been served once the `waiting` pages have been fetched.
spec fn View.awaits(self, demand: Demand, waiting: PageSet, fits: Bool) -> Bool {
  opaque

  served = @log.served_on_accelerator
  @log.served_on_host == (demand.needed & @pinned)
    and (served | (waiting & demand.needed)) == (demand.needed & ~@pinned)
    and (waiting & (@on_accelerator | @pinned | @log.fetched | @log.skipped)) == 0
    and @skips_just_overwrites(demand)
    and (demand.needed != demand.overwritten or (waiting & ~demand.needed) == 0)
    and if fits {
      (@log.evicted & demand.needed) == 0
        and (@log.lost & demand.needed & ~@pinned) == 0
        and (served & ~@on_accelerator) == 0
        and (demand.written & served & @on_host) == 0
    } else {
      ((@log.fetched | waiting) & ~demand.needed) == 0
    }
}

// Every block but this one awaits just what it did before.
spec fn Pager.keeps_waiting(self, before: Pager, batch: Batch, block: Int) -> Bool {
  every other in 0..@block_count() {
    every waiting: PageSet {
      if other != block and before.view(other).awaits(batch.demand(other), waiting, @batch_fits) {
        @view(other).awaits(batch.demand(other), waiting, @batch_fits)
      }
    }
  }
}

// The fetch is all that its block awaits, and makes the written pages writable.
spec fn Pager.is_planned(self, batch: Batch, fetch: Fetch) -> Bool {
  0 <= fetch.block < @block_count()
    and @view(fetch.block).awaits(batch.demand(fetch.block), fetch.pages, @batch_fits)
    and (fetch.pages & batch.demand(fetch.block).written & ~fetch.writable) == 0
}

spec fn Pager.are_planned(self, batch: Batch, fetches: [Fetch]) -> Bool {
  (every fetch in fetches { @is_planned(batch, fetch) }) and are_in_order(fetches)
}

spec fn are_in_order(fetches: [Fetch]) -> Bool {
  every later in 0..fetches.size {
    every earlier in 0..later { fetches[earlier].block < fetches[later].block }
  }
}

// Only the fetches from `first` on are left to do.
spec fn Pager.awaits_fetches(self, batch: Batch, first: Int) -> Bool {
  0 <= first <= @fetches.size
    and @are_planned(batch, @fetches[first..])
    and (every block in 0..@block_count() {
      @view(block).awaits(batch.demand(block), 0, @batch_fits) or is_fetched(@fetches, first, block)
    })
    and (not @batch_fits
      or @fetches[first..].sum(fetch => fetch.pages.count_ones()) <= @pages.vacant_frames)
}

spec fn Pager.missing_count(self, batch: Batch, block: Int) -> Int {
  @view(block).missing(batch.demand(block)).count_ones()
}

// The fetches have `incoming` pages in all, of which no more are guesses than have spare frames.
spec fn Pager.has_planned(self, batch: Batch, incoming: Int) -> Bool {
  spare = max(@pages.frame_count - @frames_needed(batch) - @idle_kept(batch), 0)
  @are_planned(batch, @fetches)
    and (every block in 0..@block_count() {
      @view(block).awaits(batch.demands[block], 0, @batch_fits) or is_fetched(@fetches, 0, block)
    })
    and incoming == @fetches.sum(fetch => fetch.pages.count_ones())
    and (spare > 0 or @plans_no_guess(batch))
    and incoming <= spare + range_list(0, @block_count()).sum(block => @missing_count(batch, block))
}

// Only pages of this rank may have been evicted, and every block awaits just what it did before.
spec fn Pager.has_lost_only(self, rank: Rank, before: Pager, batch: Batch) -> Bool {
  @keeps_pins(before)
    and @covers(batch)
    and @keeps_waiting(before, batch, no_block)
    and @pages.keeps_rank(rank.other(), before.pages)
    and @pages.vacant_frames >= before.pages.vacant_frames
}

// The same, and the batch needed none of them.
spec fn Pager.has_lost_only_unneeded(self, rank: Rank, before: Pager, batch: Batch) -> Bool {
  @has_lost_only(rank, before, batch) and @misses_the_same(before, batch)
}

spec fn Pager.misses_the_same(self, before: Pager, batch: Batch) -> Bool {
  every block in 0..@block_count() {
    @missing_count(batch, block) == before.missing_count(batch, block)
  }
}

// Like `has_only_needed`, for the blocks that were last used before `next`.
spec fn Pager.has_only_needed_before(self, next: Int?, rank: Rank, batch: Batch) -> Bool {
  every other in 0..@block_count() {
    (@pages.ranked(rank, other) & ~batch.demand(other).needed) == 0
      or next is some(block)
        and @pages.blocks_by_use(rank).key(other) >= @pages.blocks_by_use(rank).key(block)
  }
}

// A sum over some blocks is the sum over them all, if the others add nothing.
proof fn sum_of_listed(blocks: [u32], count: Int, amount: fn(Int) -> Int) {
  require count >= 0, is_ascending(blocks), every block in blocks { block < count }
  require every block in 0..count { amount(block) == 0 or is_listed(blocks, 0, block) }
  decreases count
  claim blocks.sum(block => amount(block)) == range_list(0, count).sum(amount)

  if count > 0 {
    if blocks.size > 0 and blocks[blocks.size - 1] == count - 1 {
      sum_of_listed(blocks[..blocks.size - 1], count - 1, amount)
    } else {
      sum_of_listed(blocks, count - 1, amount)
    }
  }
}

proof fn sums_add(count: Int, first: fn(Int) -> Int, second: fn(Int) -> Int, both: fn(Int) -> Int) {
  require count >= 0, every block in 0..count { first(block) + second(block) == both(block) }
  decreases count
  claim range_list(0, count).sum(first) + range_list(0, count).sum(second)
    == range_list(0, count).sum(both)

  if count > 0 { sums_add(count - 1, first, second, both) }
}

proof fn no_rank_is_left(pager: Pager, batch: Batch) {
  require pager.covers(batch),
    pager.has_only_needed(:unkept, batch),
    pager.has_only_needed(:kept, batch)
  claim every block in 0..pager.block_count() {
    (pager.pages.resident(block) & ~batch.demands[block].needed) == 0
  } by {
    pages.each_page_has_one_rank(pager.pages, :kept, block)
  }
}

// Once only needed pages are left, each needed page either has a frame or is missing.
proof fn room_is_made(before: Pager, after: Pager, batch: Batch) {
  require after.keeps_pins(before), after.covers(batch)
  require after.misses_the_same(before, batch)

  spec blocks = range_list(0, after.block_count())
  claim if every block in 0..after.block_count() {
    (after.pages.resident(block) & ~batch.demands[block].needed) == 0
  } {
    after.pages.frames_in_use() + blocks.sum(block => before.missing_count(batch, block))
      == before.frames_needed(batch)
  }

  if every block in 0..after.block_count() {
    (after.pages.resident(block) & ~batch.demands[block].needed) == 0
  } {
    prove every block in 0..after.block_count() {
      after.pages.resident(block).count_ones() + before.missing_count(batch, block)
        == (batch.demand(block).needed & ~before.pinned_in(block)).count_ones()
    } by {
      needed_page_is_held_or_missing(after.view(block), batch.demand(block))
    }

    sums_add(
      after.block_count(),
      block => after.pages.resident(block).count_ones(),
      block => before.missing_count(batch, block),
      block => (batch.demand(block).needed & ~before.pinned_in(block)).count_ones(),
    )
  }
}

spec fn Pager.needed_kept(self, batch: Batch, block: Int) -> Int {
  (@pages.kept(block) & batch.demand(block).needed).count_ones()
}

spec fn Pager.idle_kept(self, batch: Batch) -> Int {
  range_list(0, @block_count())
    .sum(block => (@pages.kept(block) & ~batch.demand(block).needed).count_ones())
}

proof fn kept_pages_are_idle_or_needed(pager: Pager, batch: Batch) {
  require pager.covers(batch)

  spec needed = batch.blocks().sum(block => pager.needed_kept(batch, block))
  claim pager.pages.kept_frames == pager.idle_kept(batch) + needed
  claim pager.idle_kept(batch) >= 0 and needed >= 0

  pages.frames_are_ranked(pager.pages)
  sum_of_listed(batch.blocks(), pager.block_count(), block => pager.needed_kept(batch, block))

  sums_add(
    pager.block_count(),
    block => pager.needed_kept(batch, block),
    block => (pager.pages.kept(block) & ~batch.demand(block).needed).count_ones(),
    block => pager.pages.kept(block).count_ones(),
  )
}

// Once only needed and kept pages are left, each of those either has a frame or is missing.
proof fn kept_pages_leave_room(before: Pager, after: Pager, batch: Batch) {
  require after.keeps_pins(before), after.covers(batch), after.pages.keeps_rank(:kept, before.pages)
  require after.misses_the_same(before, batch)

  spec blocks = range_list(0, after.block_count())
  claim if after.has_only_needed(:unkept, batch) {
    after.pages.frames_in_use() + blocks.sum(block => before.missing_count(batch, block))
      == before.frames_needed(batch) + before.idle_kept(batch)
  }

  if after.has_only_needed(:unkept, batch) {
    prove every block in 0..after.block_count() {
      after.pages.resident(block).count_ones() + before.missing_count(batch, block)
        == (batch.demand(block).needed & ~before.pinned_in(block)).count_ones()
          + (before.pages.kept(block) & ~batch.demand(block).needed).count_ones()
    } by {
      resident_page_is_needed_or_kept(
        after.view(block),
        batch.demand(block),
        after.pages.kept(block),
        after.pages.ranked(:unkept, block),
      )
    }
  }
}

proof fn pins_decide_frames(before: Pager, after: Pager, batch: Batch) {
  require after.keeps_pins(before)
  claim after.frames_needed(batch) == before.frames_needed(batch)
}

proof fn pinned_pages_take_no_frames(pager: Pager, batch: Batch) {
  require pager.covers(batch),
    every block in 0..pager.block_count() { pager.view(block).is_prepared(batch.demands[block]) }

  spec blocks = range_list(0, pager.block_count())
  claim pager.frames_needed(batch)
      + blocks.sum(block => pager.view(block).log.served_on_host.count_ones())
    == blocks.sum(block => batch.demands[block].needed.count_ones())
  claim pager.frames_needed(batch) >= 0

  prove every block in 0..pager.block_count() {
    (batch.demand(block).needed & ~pager.pinned_in(block)).count_ones()
        + pager.view(block).log.served_on_host.count_ones()
      == batch.demand(block).needed.count_ones()
  } by {
    needed_page_is_pinned_or_not(pager.view(block), batch.demand(block))
  }
}

proof fn settled_batch_is_served(pager: Pager, batch: Batch) {
  require pager.covers(batch), pager.lists_unsettled(batch), pager.unsettled.is_empty()
  claim pager.has_served(:accelerator, batch)

  prove every block in 0..pager.block_count() {
    pager.view(block).is_served(:accelerator, batch.demand(block), pager.fits(batch))
  } by {
    settled_block_is_done(pager.view(block), batch.demand(block), pager.fits(batch))
  }
}

proof fn settled_blocks_are_prepared(pager: Pager, batch: Batch) {
  require pager.covers(batch), pager.lists_unsettled(batch)
  require every at in 0..pager.unsettled.size { pager.view(pager.unsettled[at]).log == Log {} }
  claim every block in 0..pager.block_count() {
    pager.view(block).is_prepared(batch.demands[block]) or is_listed(pager.unsettled, 0, block)
  }

  claim range_list(0, pager.block_count())
      .sum(block => pager.view(block).log.served_on_host.count_ones())
    == 0

  sum_same(
    range_list(0, pager.block_count()),
    block => pager.view(block).log.served_on_host.count_ones(),
    _ => 0,
  )
}

proof fn settled_blocks_await_nothing(pager: Pager, batch: Batch) {
  require pager.covers(batch), pager.lists_unsettled(batch)
  claim every block in 0..pager.block_count() {
    is_listed(pager.unsettled, 0, block)
      or (pager.view(block).awaits(batch.demands[block], 0, pager.batch_fits)
        and pager.missing_count(batch, block) == 0)
  }

  prove every block in 0..pager.block_count() {
    if pager.view(block).is_settled(batch.demand(block)) {
      pager.view(block).awaits(batch.demands[block], 0, pager.batch_fits)
        and pager.missing_count(batch, block) == 0
    }
  } by {
    settled_block_is_done(pager.view(block), batch.demand(block), pager.batch_fits)
  }
}

proof fn fetched_batch_is_served(pager: Pager, batch: Batch) {
  require pager.covers(batch), pager.batch_fits == pager.fits(batch)
  require every block in 0..pager.block_count() {
    pager.view(block).awaits(batch.demands[block], 0, pager.batch_fits)
  }

  claim pager.has_served(:accelerator, batch)

  prove every block in 0..pager.block_count() {
    pager.view(block).is_served(:accelerator, batch.demand(block), pager.fits(batch))
  } by {
    awaiting_nothing_is_served(pager.view(block), batch.demand(block), pager.batch_fits)
  }
}
