// The spec's rules, a page at a time. They hold after every call that runs a batch.

part of uvm

// Every page that an access touches is served, with that side's copy or a pinned one on the host.
pub proof fn every_fault_is_served(memory: Memory, side: Side, accesses: [Access], page: Int) {
  require memory.has_run(side, accesses)
  require any access in accesses { memory.touches(access, page) }

  spec log = memory.view_of(page).log
  spec is_at_host = side is :host or memory.place_of(page) is :pinned
  claim is_member(page, if is_at_host { log.served_on_host } else { log.served_on_accelerator })

  page_is_served(memory, side, accesses, page)
}

// A batch that fetches a page which it doesn't touch evicts no page which it does.
pub proof fn speculation_evicts_no_needed_page(
  memory: Memory,
  side: Side,
  accesses: [Access],
  guess: Int,
  page: Int,
) {
  require memory.has_run(side, accesses)
  require is_member(guess, memory.view_of(guess).log.fetched)
  require every access in accesses { not memory.touches(access, guess) }
  require any access in accesses { memory.touches(access, page) }
  claim not is_member(page, memory.view_of(page).log.evicted)

  // Nor does the accelerator give up such a page in any other way, unless it's to pin it.
  claim if side is :accelerator and is_member(page, memory.view_of(page).log.lost) {
    memory.place_of(page) is :pinned
  }

  page_is_served(memory, side, accesses, guess)
  page_is_served(memory, side, accesses, page)
}

// After a batch that fits, each page that it touched is within that side's reach, and the other
// side has no copy of one that it wrote, unless that's the pinned one.
pub proof fn a_written_page_has_one_copy(
  memory: Memory,
  side: Side,
  accesses: [Access],
  page: Int,
) {
  require memory.has_run(side, accesses)
  require side is :host or memory.pager.fits(memory.batch)

  spec place = memory.place_of(page)
  spec is_alone = place is :pinned
    or place == if side is :host { Placement.host } else { Placement.accelerator }
  claim every access in accesses {
    if memory.touches(access, page) { is_alone or (place is :shared and access.kind is :read) }
  }

  page_is_served(memory, side, accesses, page)
}

// A page comes without its contents only if the first access to it overwrites it, so nothing can
// read what's missing. A batch with no write of a whole page therefore skips no transfer.
pub proof fn just_overwrites_skip_a_transfer(
  memory: Memory,
  side: Side,
  accesses: [Access],
  page: Int,
) {
  require memory.has_run(side, accesses)

  spec log = memory.view_of(page).log
  spec shift = memory.space.page_shift
  claim if batch.is_overwritten_first(accesses, accesses.size, shift, page) {
    not is_member(page, log.fetched)
  } else {
    not is_member(page, log.skipped)
  }

  if 0 <= page >> block_shift < memory.pager.block_count() {
    batch.overwritten_is_exact(accesses, accesses.size, shift, page)
    block_skips_just_overwrites(memory, side, page >> block_shift)
  }
}

// A batch that does nothing but overwrite whole pages fetches nothing, in any block.
pub proof fn overwriting_fetches_nothing(
  memory: Memory,
  side: Side,
  accesses: [Access],
  block: Int,
) {
  require memory.has_run(side, accesses)
  require every access in accesses { batch.is_only_overwriting(access, memory.space.page_shift) }
  claim memory.pager.view(block).log.fetched == 0

  if 0 <= block < memory.pager.block_count() {
    batch.only_overwrites(accesses, accesses.size, memory.space.page_shift, block)
  }
}

// A remote array never takes a frame, and all of its pages are pinned. This holds at all times.
pub proof fn a_remote_array_takes_no_frame(memory: Memory, array: Array, page: Int) {
  require memory.space.arrays.has(array), memory.is_block_of(array, page >> block_shift)
  require memory.advice_for(array) is :remote
  claim memory.view_of(page).on_accelerator == 0 and memory.place_of(page) is :pinned
}

// No page of an array that's to be kept is ever pinned.
pub proof fn a_kept_array_has_no_pin(memory: Memory, array: Array, page: Int) {
  require memory.space.arrays.has(array), memory.is_block_of(array, page >> block_shift)
  require memory.advice_for(array) is :keep
  claim memory.place_of(page) is not :pinned
}

// What each of those calls claims when it succeeds.
spec fn Memory.has_run(self, side: Side, accesses: [Access]) -> Bool {
  @has_served(side, accesses) and every access in accesses { @has(access.address, access.size) }
}

// Pages are numbered from address 0.
spec fn Memory.touches(self, access: Access, page: Int) -> Bool {
  batch.touches(access, @space.page_shift, page)
}

spec fn Memory.place_of(self, page: Int) -> Placement {
  block = @view_of(page)
  if is_member(page, block.pinned) { return :pinned }
  if not is_member(page, block.on_host) { return :accelerator }
  if is_member(page, block.on_accelerator) { :shared } else { :host }
}

spec fn Memory.view_of(self, page: Int) -> View { @pager.view(page >> block_shift) }

spec fn is_member(page: Int, pages: u64) -> Bool { has_bit(pages, page.floor_mod(pages_per_block)) }
