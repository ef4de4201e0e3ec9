// What it means for a batch to have been served. The pager's claims rest on these definitions.

part of pager

// All that the pager knows of one block.
pub data View {
  on_host: PageSet,
  on_accelerator: PageSet,
  pinned: PageSet,
  extent: PageSet,
  log: Log,
}

pub spec fn Pager.view(self, block: Int) -> View {
  claim result.is_sound()

  if not (0 <= block < @block_count()) {
    return View { on_host: every_page, on_accelerator: 0, pinned: 0, extent: 0, log: Log {} }
  }

  View {
    on_host: @pages.residency(block).held(:host),
    on_accelerator: @pages.resident(block),
    pinned: @pinned_in(block),
    extent: @pages.extent(block),
    log: @pages.log(block),
  }
}

pub spec fn View.is_sound(self) -> Bool {
  (@on_host | @on_accelerator) == every_page and (@pinned & @on_accelerator) == 0
}

pub spec fn View.held(self, side: Side) -> PageSet {
  if side is :host { @on_host } else { @on_accelerator }
}

// Like `pinned`, for any number.
pub spec fn Pager.pinned_in(self, block: Int) -> PageSet {
  if 0 <= block < @block_count() and @pages.advice(block) is :remote {
    every_page
  } else {
    @bounces.pinned_in(block)
  }
}

pub spec fn Pager.block_count(self) -> Int { @pages.block_count() }

// Whether the batch is for these blocks, and names only pages that an array reaches.
pub spec fn Pager.covers(self, batch: Batch) -> Bool {
  batch.demands.size == @block_count() and every block in 0..@block_count() {
    (batch.demands[block].needed & ~@pages.extent(block)) == 0
  }
}

pub spec fn Pager.covers_accesses(self, accesses: [Access]) -> Bool {
  are_inside(accesses, @pages.page_shift, @block_count())
}

// Whether the accelerator has a frame for each page that the batch needs and that isn't pinned.
pub spec fn Pager.fits(self, batch: Batch) -> Bool { @frames_needed(batch) <= @pages.frame_count }

pub spec fn Pager.frames_needed(self, batch: Batch) -> Int {
  range_list(0, @block_count())
    .sum(block => (batch.demand(block).needed & ~@pinned_in(block)).count_ones())
}

// Whether kept pages may be evicted to make room for `incoming` pages. A batch that fits has to be
// fetching no guess, and have emptied every frame that's neither kept nor needed. One that doesn't
// fit has to find kept pages in every frame, and then gets just one.
pub spec fn Pager.may_evict_kept(self, batch: Batch, incoming: Int) -> Bool {
  if not @batch_fits {
    return @pages.kept_frames == @pages.frame_count and incoming <= 1
  }

  @plans_no_guess(batch)
    and @has_only_needed(:unkept, batch)
    and incoming == @fetches.sum(fetch => fetch.pages.count_ones())
}

pub spec fn Pager.plans_no_guess(self, batch: Batch) -> Bool {
  every fetch in @fetches { (fetch.pages & ~batch.demand(fetch.block).needed) == 0 }
}

// Whether the batch needs every page of this rank.
pub spec fn Pager.has_only_needed(self, rank: Rank, batch: Batch) -> Bool {
  every block in 0..@block_count() {
    (@pages.ranked(rank, block) & ~batch.demand(block).needed) == 0
  }
}

// Whether this is the batch that the pager has just finished.
pub spec fn Pager.has_served(self, side: Side, batch: Batch) -> Bool {
  fits = side is :host or @fits(batch)
  every block in 0..@block_count() { @view(block).is_served(side, batch.demand(block), fits) }
}

// A page has come without its contents only if it's overwritten, and with them only if it isn't.
// And if all that's needed is overwritten, no neighbor has been fetched either.
pub spec fn View.skips_just_overwrites(self, demand: Demand) -> Bool {
  (@log.skipped & ~demand.overwritten) == 0
    and (@log.fetched & demand.overwritten) == 0
    and (demand.needed != demand.overwritten or @log.fetched == 0)
}

pub spec fn View.is_served(self, side: Side, demand: Demand, fits: Bool) -> Bool {
  opaque

  migrated = if side is :host { 0 } else { demand.needed & ~@pinned }
  at_host = demand.needed & ~migrated

  // Every page was served, with the side's own copy or, if it's pinned, with the host's.
  is_complete = @log.served_on_accelerator == migrated and @log.served_on_host == at_host

  // Those copies are all still there, and the written ones are the only copies.
  is_in_place = (migrated & ~@on_accelerator) == 0
    and (at_host & ~@on_host) == 0
    and (demand.written & @on_host & @on_accelerator) == 0

  // The host takes only the pages that it writes away from the accelerator.
  takes_no_extra = side is :accelerator or (@log.lost & ~demand.written) == 0

  // A batch that fits gives up nothing that it needs, and one that doesn't fetches nothing else.
  is_complete
    and takes_no_extra
    and @skips_just_overwrites(demand)
    and if fits {
      is_in_place and (@log.evicted & demand.needed) == 0 and (@log.lost & migrated) == 0
    } else {
      (@log.fetched & ~demand.needed) == 0
    }
}
