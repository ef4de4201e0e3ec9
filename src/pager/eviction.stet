// Chooses the pages that give up their frames, and evicts them. Each way of choosing stops as soon
// as there are vacant frames for the `incoming` pages, or it has no page left to give.

part of pager

// Makes as much room as it can without evicting a page that the batch needs, or a kept page if the
// batch doesn't fit. If it does fit, that's room for all of its fetches.
inline fn Pager.make_room(edit self, batch: Batch, incoming: Int, fits: Bool) {
  proved require @covers(batch) and fits == @batch_fits and fits == @fits(batch)
  proved require @has_planned(batch, incoming)
  claim @keeps_pins(old self) and @awaits_fetches(batch, 0)
  claim never panics except [increase, one_more]

  @evict_wrong_guesses(batch, incoming)
  @evict_left_blocks(batch, incoming)
  @evict_unneeded(batch, :unkept, incoming)
  proof kept_pages_leave_room(old self, self, batch)
  if fits { @evict_unneeded(batch, :kept, incoming) }
  prove if @batch_fits and @pages.vacant_frames < incoming {
    every block in 0..@block_count() {
      (@pages.resident(block) & ~batch.demands[block].needed) == 0
    }
  } by {
    no_rank_is_left(self, batch)
  }

  proof room_is_made(old self, self, batch)
  prove every fetch in @fetches { @is_planned(batch, fetch) }
}

// Evicts wrong guesses, from the lowest address up.
inline fn Pager.evict_wrong_guesses(edit self, batch: Batch, incoming: Int) {
  proved require @covers(batch)
  claim @has_lost_only_unneeded(:unkept, old self, batch)
  claim never panics except [increase, one_more]
  claim terminates

  while @pages.vacant_frames < incoming {
    invariant @has_lost_only_unneeded(:unkept, old self, batch)
    decreases @guesses.evictable_count()

    block = @guesses.first_evictable() else return
    wrong = @pages.ranked(:unkept, block) & @pages.wrong(block) & ~batch.demands[block].needed
    @evict(batch, block, :unkept, lowest(wrong, incoming - @pages.vacant_frames), incoming)
    if @pages.vacant_frames >= incoming { return }
    @guesses.pop_evictable()
  }
}

// Evicts from the blocks that streams have left. The newest go first, so that a stream's next pass
// finds its start still there.
inline fn Pager.evict_left_blocks(edit self, batch: Batch, incoming: Int) {
  proved require @covers(batch)
  claim @has_lost_only_unneeded(:unkept, old self, batch)
  claim never panics except [increase, one_more]
  claim terminates

  if @pages.vacant_frames < incoming { @streams.sort_left() }
  while @pages.vacant_frames < incoming {
    invariant @has_lost_only_unneeded(:unkept, old self, batch)
    decreases @streams.left_count()

    entry = @streams.newest_left() else return
    if @streams.is_current(entry, @pages) {
      block = entry.use.block
      @evict_oldest(batch, block, :unkept, ~batch.demands[block].needed, incoming)
    }

    if @pages.vacant_frames >= incoming { return }
    @streams.pop_left()
  }
}

// Evicts pages of one rank that the batch doesn't need, from the least recently used blocks.
inline fn Pager.evict_unneeded(edit self, batch: Batch, rank: Rank, incoming: Int) {
  proved require @covers(batch)
  proved require rank is :unkept
    or @pages.vacant_frames >= incoming
    or (@batch_fits and @may_evict_kept(batch, incoming))
  claim @has_lost_only_unneeded(rank, old self, batch)
  claim @pages.vacant_frames >= incoming or @has_only_needed(rank, batch)
  claim never panics except [increase, one_more]
  claim terminates

  var next = @pages.blocks_by_use(rank).first()
  while @pages.vacant_frames < incoming {
    invariant @has_lost_only_unneeded(rank, old self, batch)
    invariant next is none or next is some(block) and @pages.blocks_by_use(rank).has(block)
    invariant @pages.vacant_frames >= incoming or @has_only_needed_before(next, rank, batch)
    decreases @pages.blocks_by_use(rank).distance_to_end(next)

    block = next else return
    proof linked_list.keys_differ(@pages.blocks_by_use(rank), block)
    next = @pages.blocks_by_use(rank).after(block)
    @evict_oldest(batch, block, rank, ~batch.demands[block].needed, incoming)
  }
}

// Makes room in a batch that's larger than the accelerator's memory. The newest blocks go first,
// so that if the batch is run again, as a sweep over a matrix is, the others are still there.
inline fn Pager.evict_served(edit self, batch: Batch, incoming: Int) {
  proved require @covers(batch) and incoming <= @working_frames()
  proved require not @batch_fits or incoming <= @pages.vacant_frames
  claim @keeps_pins(old self) and @keeps_waiting(old self, batch, no_block)
  claim incoming <= @pages.vacant_frames
  claim if @batch_fits { @pages.vacant_frames == old @pages.vacant_frames }
  claim never panics except [increase, one_more]
  claim terminates

  while @pages.vacant_frames < incoming {
    invariant @keeps_pins(old self) and @keeps_waiting(old self, batch, no_block) and @covers(batch)
    invariant incoming <= @working_frames()
    decreases incoming - @pages.vacant_frames

    proof pages.frames_are_ranked(@pages)
    rank: Rank = if @pages.kept_frames == @pages.frame_count { :kept } else { :unkept }
    prove any other in 0..@block_count() { @pages.blocks_by_use(rank).has(other) }
    block = @pages.blocks_by_use(rank).last() else panic("a frame that's in use has a listed block")
    prove (@pages.ranked(rank, block) & every_page) != 0
    @evict_oldest(batch, block, rank, every_page, incoming)
  }
}

// Evicts the least recently used of a block's candidates of one rank.
inline fn Pager.evict_oldest(
  edit self,
  batch: Batch,
  block: Int,
  rank: Rank,
  candidates: PageSet,
  incoming: Int,
) {
  proved require @covers(batch) and 0 <= block < @block_count() and @pages.vacant_frames < incoming
  proved require not @batch_fits or (candidates & batch.demands[block].needed) == 0
  proved require rank is :unkept or @may_evict_kept(batch, incoming)
  claim @has_lost_only(rank, old self, batch) and @pages.vacant_frames <= incoming
  claim @pages.differs_only_at(block, old @pages) and @pages.has_no_use_since(old @pages)
  claim if (candidates & batch.demands[block].needed) == 0 { @misses_the_same(old self, batch) }
  claim @pages.vacant_frames >= incoming or (@pages.ranked(rank, block) & candidates) == 0
  claim ((old @pages).ranked(rank, block) & candidates) == 0
    or @pages.vacant_frames > old @pages.vacant_frames
  claim never panics except [increase, one_more]

  evictable = @pages.ranked(rank, block) & candidates
  victims = @pages.page_order(block).oldest(evictable, incoming - @pages.vacant_frames)
  proof victims_are_candidates(
    @pages.ranked(rank, block),
    candidates,
    batch.demands[block].needed,
    victims,
  )
  @evict(batch, block, rank, victims, incoming)
}

// Every eviction for a batch comes through here, so these conditions hold of them all.
inline fn Pager.evict(
  edit self,
  batch: Batch,
  block: Int,
  rank: Rank,
  victims: PageSet,
  incoming: Int,
) {
  proved require @covers(batch) and 0 <= block < @block_count()
  proved require (victims & ~@pages.ranked(rank, block)) == 0

  // No page goes unless its frame is wanted.
  proved require @pages.vacant_frames + victims.count_ones() <= incoming

  // A page that the batch needs is evicted only if the batch doesn't fit.
  proved require not @batch_fits or (victims & batch.demands[block].needed) == 0

  // A kept page is evicted only as a last resort.
  proved require rank is :unkept or @may_evict_kept(batch, incoming)
  claim @has_lost_only(rank, old self, batch)
  claim @pages.differs_only_at(block, old @pages) and @pages.has_no_use_since(old @pages)
  claim if (victims & batch.demands[block].needed) == 0 { @misses_the_same(old self, batch) }
  claim @pages.ranked(rank, block) == ((old @pages).ranked(rank, block) & ~victims)
  claim @pages.vacant_frames == old @pages.vacant_frames + victims.count_ones()
  claim @guesses.evictable_count() == old @guesses.evictable_count()
  claim never panics except [increase, one_more]

  spec before = @view(block)
  written = victims & ~@pages.residency(block).held(:host)
  proof pages.each_page_has_one_rank(@pages, rank, block)
  proof victims_have_one_rank(
    before,
    @pages.ranked(rank, block),
    @pages.ranked(rank.other(), block),
    victims,
  )
  proof evicting_is_sound(before, batch.demands[block], victims, @batch_fits)
  @pages.evict(block, victims)
  @guesses.record_eviction(block, victims)
  @bounces.record_eviction(block, victims, written)
  prove @differs_only_at(block, old self)
  prove @view(block) == before.after_eviction(victims)
}
