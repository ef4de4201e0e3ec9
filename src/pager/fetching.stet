// Brings the planned pages to the accelerator, and serves each as it arrives.

part of pager

// Carries out the fetches in the order of their blocks.
inline fn Pager.fetch_all(edit self, batch: Batch) {
  proved require @covers(batch) and @awaits_fetches(batch, 0)
  claim @keeps_pins(old self)
  claim every block in 0..@block_count() {
    @view(block).awaits(batch.demands[block], 0, @batch_fits)
  }

  claim never panics except [increase, one_more]

  for at in 0..@fetches.size {
    invariant @keeps_pins(old self) and @covers(batch) and @awaits_fetches(batch, at)

    @fetch_and_serve(batch, @fetches[at])
  }
}

// Brings a block's pages in rounds. It takes more than one only if the fetch alone needs more
// frames than kept pages leave it.
inline fn Pager.fetch_and_serve(edit self, batch: Batch, fetch: Fetch) {
  proved require @covers(batch) and @is_planned(batch, fetch)
  proved require not @batch_fits or fetch.pages.count_ones() <= @pages.vacant_frames
  claim @keeps_pins(old self) and @keeps_waiting(old self, batch, fetch.block)
  claim @view(fetch.block).awaits(batch.demands[fetch.block], 0, @batch_fits)
  claim if @batch_fits {
    @pages.vacant_frames == old @pages.vacant_frames - fetch.pages.count_ones()
  }

  claim never panics except [increase, one_more]
  claim terminates

  var waiting = fetch.pages
  while waiting != 0 {
    invariant @keeps_pins(old self)
      and @keeps_waiting(old self, batch, fetch.block)
      and @covers(batch)
    invariant (waiting & ~fetch.pages) == 0
      and @view(fetch.block).awaits(batch.demands[fetch.block], waiting, @batch_fits)
    invariant if @batch_fits {
      @pages.vacant_frames - waiting.count_ones()
        == old @pages.vacant_frames - fetch.pages.count_ones()
    }

    decreases waiting.count_ones()

    round = lowest(waiting, @working_frames())
    proof round_is_part(fetch, batch.demands[fetch.block], waiting, round)
    @evict_served(batch, round.count_ones())
    @serve_round(batch, fetch, round, proof_only(waiting))
    waiting &= ~round
  }
}

// Counts the frames that a batch can work through. If kept pages hold them all, one has to go.
inline fn Pager.working_frames(self) -> Int { max(@pages.frame_count - @pages.kept_frames, 1) }

// Fetches and serves those of the waiting pages for which there's now room.
inline fn Pager.serve_round(
  edit self,
  batch: Batch,
  fetch: Fetch,
  round: PageSet,
  waiting: ProofOnly<PageSet>,
) {
  proved require @covers(batch) and 0 <= fetch.block < @block_count()
  proved require @view(fetch.block).awaits(batch.demands[fetch.block], waiting, @batch_fits)
  proved require (round & ~waiting) == 0 and round.count_ones() <= @pages.vacant_frames
  proved require (round & batch.demands[fetch.block].written & ~fetch.writable) == 0
  claim @keeps_pins(old self) and @differs_only_at(fetch.block, old self)
  claim @view(fetch.block).awaits(batch.demands[fetch.block], waiting & ~round, @batch_fits)
  claim @pages.vacant_frames == old @pages.vacant_frames - round.count_ones()
  claim never panics except [increase, one_more]

  proof round_is_served(
    @view(fetch.block),
    batch.demands[fetch.block],
    waiting,
    round,
    fetch.writable,
    @batch_fits,
  )
  @send(:accelerator, batch, fetch.block, round)
  @make_writable(:accelerator, fetch.block, round & fetch.writable)
  @serve_pages(:accelerator, batch, fetch.block, round)
}
