// Chooses the pages that give up their frames, and evicts them.

part of pager

// Which of a block's pages are evicted first: those at the lowest addresses, or the least recently
// used.
type Choice = lowest | oldest

// Evicts wrong guesses, from the lowest address up, until there's room for `incoming` pages or none
// is left.
inline fn Pager.evict_wrong_guesses(edit self, batch: Batch, incoming: Int) {
  proved require @covers(batch)
  claim @keeps_pins(old self) and @keeps_waiting(old self, batch, no_block)
  claim @pages.keeps_rank(:kept, old @pages)
  claim every block in 0..@block_count() {
    @missing_count(batch, block) == (old self).missing_count(batch, block)
  }

  claim never panics except [increase, one_more]
  claim terminates

  while @pages.vacant_frames < incoming {
    invariant @keeps_pins(old self) and @keeps_waiting(old self, batch, no_block) and @covers(batch)
    invariant @pages.keeps_rank(:kept, old @pages)
    invariant every other in 0..@block_count() {
      @missing_count(batch, other) == (old self).missing_count(batch, other)
    }

    decreases @guesses.evictable_count()

    block = @guesses.first_evictable() else return
    candidates = @pages.wrong(block) & ~batch.demands[block].needed
    @evict_from(batch, block, :unkept, candidates, incoming, :lowest)
    if @pages.vacant_frames >= incoming { return }
    @guesses.pop_evictable()
  }
}

// Evicts from the blocks that streams have left, until there's room for `incoming` pages or none is
// left. The newest go first, so that a stream's next pass finds its start still there.
inline fn Pager.evict_left_blocks(edit self, batch: Batch, incoming: Int) {
  proved require @covers(batch)
  claim @keeps_pins(old self) and @keeps_waiting(old self, batch, no_block)
  claim @pages.keeps_rank(:kept, old @pages)
  claim every block in 0..@block_count() {
    @missing_count(batch, block) == (old self).missing_count(batch, block)
  }

  claim never panics except [increase, one_more]
  claim terminates

  if @pages.vacant_frames < incoming { @streams.sort_left() }
  while @pages.vacant_frames < incoming {
    invariant @keeps_pins(old self) and @keeps_waiting(old self, batch, no_block) and @covers(batch)
    invariant every other in 0..@block_count() {
      @missing_count(batch, other) == (old self).missing_count(batch, other)
    }

    decreases @streams.left_count()

    entry = @streams.newest_left() else return
    if @streams.is_current(entry, @pages) {
      block = entry.use.block
      @evict_from(batch, block, :unkept, ~batch.demands[block].needed, incoming)
    }

    if @pages.vacant_frames >= incoming { return }
    @streams.pop_left()
  }
}

// Evicts pages of one rank that the batch doesn't need, from the least recently used blocks, until
// there's room for `incoming` pages or no such page is left.
inline fn Pager.evict_unneeded(edit self, batch: Batch, rank: Rank, incoming: Int) {
  proved require @covers(batch)
  proved require rank is :unkept
    or @pages.vacant_frames >= incoming
    or (@has_room and @may_evict_kept(batch, incoming))
  claim @pages.keeps_rank(rank.other(), old @pages)
  claim @keeps_pins(old self) and @keeps_waiting(old self, batch, no_block)
  claim every block in 0..@block_count() {
    @missing_count(batch, block) == (old self).missing_count(batch, block)
  }

  claim @pages.vacant_frames >= incoming or @has_only_needed(rank, batch)
  claim @pages.vacant_frames >= old @pages.vacant_frames
  claim never panics except [increase, one_more]
  claim terminates

  var next = @pages.blocks_by_use(rank).first()
  while @pages.vacant_frames < incoming {
    invariant @pages.keeps_rank(rank.other(), old @pages)
      and @pages.vacant_frames >= old @pages.vacant_frames
    invariant next is none or next is some(block) and @pages.blocks_by_use(rank).has(block)
    invariant @pages.vacant_frames >= incoming or every other in 0..@block_count() {
      (@pages.ranked(rank, other) & ~batch.demands[other].needed) == 0
        or next is some(block)
          and @pages.blocks_by_use(rank).key(other) >= @pages.blocks_by_use(rank).key(block)
    }

    decreases if next is some(block) {
      @pages.blocks_by_use(rank).highest_key() + 1 - @pages.blocks_by_use(rank).key(block)
    } else {
      0
    }

    block = next else return
    proof linked_list.keys_differ(@pages.blocks_by_use(rank), block)
    next = @pages.blocks_by_use(rank).after(block)
    @evict_from(batch, block, rank, ~batch.demands[block].needed, incoming)
  }
}

// Makes room in a batch that's larger than the accelerator's memory. The newest blocks go first,
// so that if the batch is run again, as a sweep over a matrix is, the others are still there.
inline fn Pager.evict_served(edit self, batch: Batch, incoming: Int) {
  proved require @covers(batch) and incoming <= @working_frames()
  proved require not @has_room or incoming <= @pages.vacant_frames
  claim @keeps_pins(old self) and @keeps_waiting(old self, batch, no_block)
  claim incoming <= @pages.vacant_frames
  claim if @has_room { @pages.vacant_frames == old @pages.vacant_frames }
  claim never panics except [increase, one_more]
  claim terminates

  while @pages.vacant_frames < incoming {
    invariant @keeps_pins(old self) and @keeps_waiting(old self, batch, no_block) and @covers(batch)
    invariant incoming <= @working_frames()
    decreases incoming - @pages.vacant_frames

    proof pages.frames_are_ranked(@pages)
    rank: Rank = if @pages.kept_frames == @pages.frame_count { :kept } else { :unkept }
    prove any other in 0..@block_count() { @pages.blocks_by_use(rank).has(other) }
    block = @pages.blocks_by_use(rank).last()
      else panic("a frame that's in use has a block in the order of use")
    prove (@pages.ranked(rank, block) & every_page) != 0
    @evict_from(batch, block, rank, every_page, incoming)
  }
}

// Evicts as many of a block's candidates of one rank as it takes to make room for `incoming` pages.
inline fn Pager.evict_from(
  edit self,
  batch: Batch,
  block: Int,
  rank: Rank,
  candidates: PageSet,
  incoming: Int,
  choice: Choice = :oldest,
) {
  proved require @covers(batch) and 0 <= block < @block_count() and @pages.vacant_frames < incoming

  // A page that the batch needs is evicted only if the batch doesn't fit.
  proved require not @has_room or (candidates & batch.demands[block].needed) == 0

  // A kept page is evicted only as a last resort, and no page goes unless its frame is wanted.
  proved require rank is :unkept or @may_evict_kept(batch, incoming)
  claim @pages.keeps_rank(rank.other(), old @pages)
  claim old @pages.vacant_frames <= @pages.vacant_frames <= incoming

  spec evictable = (old @pages).ranked(rank, block) & candidates
  claim @keeps_pins(old self) and @keeps_waiting(old self, batch, no_block)
  claim @pages.differs_only_at(block, old @pages) and @pages.has_no_use_since(old @pages)
  claim @pages.vacant_frames >= incoming or (@pages.ranked(rank, block) & candidates) == 0
  claim if (candidates & batch.demands[block].needed) == 0 {
    @missing_count(batch, block) == (old self).missing_count(batch, block)
  }

  claim evictable == 0 or @pages.vacant_frames > old @pages.vacant_frames
  claim never panics except [increase, one_more]

  spec before = @view(block)
  residency = @pages.residency(block)
  shortfall = incoming - @pages.vacant_frames
  victims = match choice {
    :lowest => lowest(@pages.ranked(rank, block) & candidates, shortfall)
    :oldest => @pages.page_order(block).oldest(@pages.ranked(rank, block) & candidates, shortfall)
  }

  prove evictable == (@pages.ranked(rank, block) & candidates)
  prove evictable == 0 or evictable.count_ones() > 0
  proof pages.each_page_has_one_rank(@pages, rank, block)
  proof victims_have_one_rank(
    before,
    @pages.ranked(rank, block),
    @pages.ranked(rank.other(), block),
    candidates,
    victims,
  )
  proof evicting_is_sound(before, batch.demands[block], candidates, victims, @has_room)
  @pages.evict(block, victims)
  @guesses.record_eviction(block, victims)
  @bounces.record_eviction(block, victims, victims & ~residency.held(:host))
  prove @differs_only_at(block, old self)
  prove @view(block) == before.after_eviction(victims)
}
