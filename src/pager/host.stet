// Serves a batch of the host's.

part of pager

// The host has room for every page, so nothing is evicted.
fn Pager.serve_host(edit self, batch: Batch) {
  proved require @covers(batch) and @is_fresh()
  claim @has_served(:host, batch) and @pages.has_layout_of(old @pages)
  claim never panics except [increase, one_more]

  for at, block in batch.blocks() {
    invariant @covers(batch) and @pages.has_layout_of(old @pages)
    invariant every later in at..batch.blocks().size { @view(batch.blocks()[later]).log == Log {} }
    invariant every other in 0..@block_count() {
      @view(other).is_served(:host, batch.demands[other], true)
        or is_listed(batch.blocks(), at, other)
    }

    @serve_host_block(batch, block)
  }
}

inline fn Pager.serve_host_block(edit self, batch: Batch, block: Int) {
  proved require @covers(batch) and 0 <= block < @block_count() and @view(block).log == Log {}
  claim @differs_only_at(block, old self)
    and @view(block).is_served(:host, batch.demands[block], true)
  claim never panics except [increase, one_more]

  spec before = @view(block)
  demand = batch.demands[block]
  _ = @count_faults(:host, batch, block)
  fetch = @plan(:host, batch, block, no_limit)
  proof host_is_served(before, demand, fetch)
  @send(:host, batch, block, fetch.pages)

  // The neighbors stay shared. If both sides' guesses took pages away, each side's fault could undo
  // the other's forever.
  @make_writable(:host, block, demand.written)
  @serve_pages(:host, batch, block, every_page)
}
