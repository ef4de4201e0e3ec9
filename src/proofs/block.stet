// What each of the pager's steps does to one block. These facts are only about bits.

part of pager

spec fn View.faults(self, side: Side, demand: Demand) -> PageSet {
  ((demand.needed & ~@held(side)) | (demand.written & ~(@held(side) & ~@held(side.other()))))
    & ~@pinned
}

spec fn View.missing(self, demand: Demand) -> PageSet {
  demand.needed & ~@pinned & ~@on_accelerator
}

spec fn View.covers(self, demand: Demand) -> Bool {
  @is_sound()
    and (demand.needed & ~@extent) == 0
    and (demand.written & ~demand.needed) == 0
    and (demand.overwritten & ~demand.written) == 0
}

spec fn View.can_fetch(self, to: Side, pages: PageSet) -> Bool {
  (pages & @held(to)) == 0
    and (pages & @pinned) == 0
    and (pages & (@log.fetched | @log.skipped)) == 0
}

spec fn View.can_serve(self, side: Side, demand: Demand, pages: PageSet) -> Bool {
  (demand.needed & pages & ~@held(side)) == 0
    and (demand.written & pages & ~(@held(side) & ~@held(side.other()))) == 0
}

spec fn View.after_fetch(self, to: Side, demand: Demand, pages: PageSet) -> View {
  log = @log.with_arrived(pages & ~demand.overwritten, pages & demand.overwritten)
  if to is :host {
    View { ..self, on_host: @on_host | pages, log }
  } else {
    View { ..self, on_accelerator: @on_accelerator | pages, log }
  }
}

spec fn View.after_discard(self, side: Side, pages: PageSet) -> View {
  if side is :host {
    View { ..self, on_host: @on_host & ~pages }
  } else {
    View { ..self, on_accelerator: @on_accelerator & ~pages, log: @log.with_discarded(side, pages) }
  }
}

spec fn View.after_serving(self, side: Side, demand: Demand, pages: PageSet) -> View {
  View { ..self, log: @log.with_served(side, demand.needed & pages) }
}

spec fn View.after_eviction(self, pages: PageSet) -> View {
  View {
    ..self,
    on_host: @on_host | pages,
    on_accelerator: @on_accelerator & ~pages,
    log: Log { ..@log, evicted: @log.evicted | pages, lost: @log.lost | pages },
  }
}

// Whether the fetch has all of the demand's missing pages, and only pages that can come.
spec fn Fetch.is_for(self, demand: Demand, held: PageSet, movable: PageSet) -> Bool {
  opaque

  (@pages & demand.needed) == (demand.needed & movable & ~held)
    and (@pages & (held | ~movable)) == 0
    and (@writable & ~@pages) == 0
    and (@pages & demand.written & demand.needed & ~@writable) == 0
    and (demand.needed != demand.overwritten or (@pages & ~demand.needed) == 0)
}

proof fn neighbors_are_extra(
  demand: Demand,
  held: PageSet,
  movable: PageSet,
  grown: PageSet,
  neighbors: PageSet,
  around_writes: PageSet,
  fetch: Fetch,
) {
  spec missing = demand.needed & movable & ~held

  require (grown & (missing | held | ~movable)) == 0, (neighbors & ~grown) == 0
  require (missing & ~demand.overwritten) != 0
  require fetch.pages == (missing | neighbors),
    fetch.writable == ((missing & demand.written) | (neighbors & around_writes))

  claim fetch.is_for(demand, held, movable) and (fetch.pages & ~demand.needed) == neighbors
}

proof fn fetching_is_sound(view: View, to: Side, demand: Demand, pages: PageSet) {
  require view.is_sound(), view.can_fetch(to, pages)
  claim view.after_fetch(to, demand, pages).is_sound()
}

proof fn discarding_is_sound(view: View, pages: PageSet) {
  require view.is_sound()
  claim (view.pinned & (view.on_accelerator & ~pages)) == 0
}

proof fn pinning_is_sound(view: View, faults: PageSet, bouncing: PageSet) {
  require view.is_sound(), (faults & ~view.on_host) == 0, (bouncing & ~faults) == 0
  claim (bouncing & ~view.on_host) == 0
    and ((view.pinned | bouncing) & (view.on_accelerator & ~bouncing)) == 0
}

proof fn faults_are_on_host(view: View, demand: Demand) {
  require view.is_sound()
  claim (view.faults(:accelerator, demand) & ~view.on_host) == 0
}

proof fn host_is_served(view: View, demand: Demand, fetch: Fetch) {
  require view.covers(demand),
    view.log == Log {},
    fetch.is_for(demand, view.on_host, view.extent & ~view.pinned)

  spec arrived = view.after_fetch(:host, demand, fetch.pages)
  spec ready = arrived.after_discard(:accelerator, demand.written)
  claim view.can_fetch(:host, fetch.pages) and (demand.written & ~arrived.on_host) == 0
  claim ready.can_serve(:host, demand, every_page)
  claim ready.after_serving(:host, demand, every_page).is_served(:host, demand, true)
}

proof fn block_is_settled(view: View, demand: Demand) {
  require view.covers(demand), view.log == Log {}
  claim if (view.faults(:accelerator, demand) | view.pinned) == 0 {
    view.can_serve(:accelerator, demand, every_page)
      and view.after_serving(:accelerator, demand, every_page).is_settled(demand)
  }
}

proof fn block_is_prepared(view: View, demand: Demand) {
  require view.covers(demand), view.has_only_pinned()

  spec resident = demand.needed & view.on_accelerator
  spec remote = demand.needed & view.pinned
  spec ready = view.after_discard(:host, resident & demand.written)
  spec used = if resident == 0 { view } else { ready.after_serving(:accelerator, demand, resident) }
  spec done = if remote == 0 { used } else { used.after_serving(:host, demand, remote) }
  claim (resident & demand.written & ~view.on_accelerator) == 0
    and ready.can_serve(:accelerator, demand, resident)
  claim used.can_serve(:host, demand, remote)
  claim done.is_prepared(demand) and done.log.served_on_host == remote
}

proof fn settled_block_is_done(view: View, demand: Demand, fits: Bool) {
  require view.covers(demand), view.is_settled(demand)
  claim view.is_served(:accelerator, demand, fits)
    and view.awaits(demand, 0, fits)
    and view.missing(demand) == 0
}

proof fn awaiting_nothing_is_served(view: View, demand: Demand, fits: Bool) {
  require view.covers(demand), view.awaits(demand, 0, fits)
  claim view.is_served(:accelerator, demand, fits)
}

proof fn fetch_is_awaited(view: View, demand: Demand, fetch: Fetch, fits: Bool) {
  require view.covers(demand),
    view.is_prepared(demand),
    fetch.is_for(demand, view.on_accelerator, view.extent & ~view.pinned)
  require fits or (fetch.pages & ~demand.needed) == 0
  claim view.awaits(demand, fetch.pages, fits)
    and (fetch.pages & demand.written & ~fetch.writable) == 0
  claim fetch.pages.count_ones()
    == view.missing(demand).count_ones() + (fetch.pages & ~demand.needed).count_ones()

  prove view.missing(demand) == (fetch.pages & demand.needed)
}

proof fn count_of_parts(pages: PageSet, part: PageSet) {
  claim pages.count_ones() == (pages & part).count_ones() + (pages & ~part).count_ones()
}

proof fn round_is_part(fetch: Fetch, demand: Demand, waiting: PageSet, round: PageSet) {
  require (waiting & ~fetch.pages) == 0,
    (round & ~waiting) == 0,
    (fetch.pages & demand.written & ~fetch.writable) == 0
  claim (round & demand.written & ~fetch.writable) == 0 and (waiting & ~round & ~fetch.pages) == 0
  claim waiting.count_ones() == round.count_ones() + (waiting & ~round).count_ones()
}

proof fn round_is_served(
  view: View,
  demand: Demand,
  waiting: PageSet,
  round: PageSet,
  writable: PageSet,
  fits: Bool,
) {
  require view.covers(demand), view.awaits(demand, waiting, fits)
  require (round & ~waiting) == 0, (round & demand.written & ~writable) == 0

  spec arrived = view.after_fetch(:accelerator, demand, round)
  spec ready = arrived.after_discard(:host, round & writable)
  claim view.can_fetch(:accelerator, round) and (round & writable & ~arrived.on_accelerator) == 0
  claim ready.can_serve(:accelerator, demand, round)
  claim ready.after_serving(:accelerator, demand, round).awaits(demand, waiting & ~round, fits)
}

proof fn evicting_is_sound(view: View, demand: Demand, victims: PageSet, fits: Bool) {
  require view.covers(demand), (victims & ~view.on_accelerator) == 0
  require not fits or (victims & demand.needed) == 0

  spec after = view.after_eviction(victims)
  claim after.is_sound()
  claim if (victims & demand.needed) == 0 { after.missing(demand) == view.missing(demand) }
  claim every waiting: PageSet {
    if view.awaits(demand, waiting, fits) { after.awaits(demand, waiting, fits) }
  } by {
    evicting_keeps_waiting(view, demand, victims, waiting, fits)
  }
}

proof fn evicting_keeps_waiting(
  view: View,
  demand: Demand,
  victims: PageSet,
  waiting: PageSet,
  fits: Bool,
) {
  require not fits or (victims & demand.needed) == 0
  claim if view.awaits(demand, waiting, fits) {
    view.after_eviction(victims).awaits(demand, waiting, fits)
  } by bits
}

proof fn needed_page_is_held_or_missing(view: View, demand: Demand) {
  require view.is_sound(), (view.on_accelerator & ~demand.needed) == 0
  claim view.on_accelerator.count_ones() + view.missing(demand).count_ones()
    == (demand.needed & ~view.pinned).count_ones()
}

proof fn needed_page_is_pinned_or_not(view: View, demand: Demand) {
  require view.is_prepared(demand)
  claim (demand.needed & ~view.pinned).count_ones() + view.log.served_on_host.count_ones()
    == demand.needed.count_ones()

  count_of_parts(demand.needed, view.pinned)
}

proof fn victims_are_candidates(
  ranked: PageSet,
  candidates: PageSet,
  needed: PageSet,
  victims: PageSet,
) {
  spec evictable = ranked & candidates

  require (victims & ~evictable) == 0

  claim (victims & ~ranked) == 0 and (evictable == 0 or evictable.count_ones() > 0)
  claim if (candidates & needed) == 0 { (victims & needed) == 0 }
  claim if victims == evictable { (ranked & ~victims & candidates) == 0 }
}

proof fn victims_have_one_rank(view: View, ranked: PageSet, others: PageSet, victims: PageSet) {
  require (ranked | others) == view.on_accelerator, (ranked & others) == 0
  require (victims & ~ranked) == 0
  claim (victims & ~view.on_accelerator) == 0
  claim (victims & others) == 0 and (others & ~victims) == others
}

proof fn resident_page_is_needed_or_kept(
  view: View,
  demand: Demand,
  kept: PageSet,
  unkept: PageSet,
) {
  require view.is_sound(), (kept | unkept) == view.on_accelerator, (unkept & ~demand.needed) == 0
  claim view.on_accelerator.count_ones() + view.missing(demand).count_ones()
    == (demand.needed & ~view.pinned).count_ones() + (kept & ~demand.needed).count_ones()

  count_of_parts(view.on_accelerator, demand.needed)
  count_of_parts(demand.needed & ~view.pinned, view.on_accelerator)
  prove (view.on_accelerator & ~demand.needed) == (kept & ~demand.needed)
  prove (view.on_accelerator & demand.needed)
    == (demand.needed & ~view.pinned & view.on_accelerator)
}
