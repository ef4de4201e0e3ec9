// Shows that the pager has a page for every byte of every array.

part of uvm

spec fn has_pages_of(pages: Pages, array: Array) -> Bool {
  first = array.address >> pages.page_shift
  every page in first..first + array.size.ceil_div(1 << pages.page_shift) { pages.has_page(page) }
}

proof fn new_array_has_pages(before: Pages, after: Pages, array: Array) {
  spec shift = before.page_shift + block_shift

  require after.extends(before, array.size), array.address == before.block_count() << shift
  require after.block_count() == before.block_count() + (array.size >> shift) + 1

  claim has_pages_of(after, array)
  claim every older: Array {
    if has_pages_of(before, older) { has_pages_of(after, older) }
  }

  prove array.address >> before.page_shift == before.block_count() * pages_per_block
  prove array.size.ceil_div(1 << before.page_shift) <= ((array.size >> shift) + 1) * pages_per_block
}

spec fn has_pages_for(pager: Pager, accesses: [Access]) -> Bool {
  pager.covers_accesses(accesses) and every access in accesses {
    every page: Int {
      if batch.touches(access, pager.pages.page_shift, page) { pager.pages.has_page(page) }
    }
  }
}

proof fn arrays_have_pages(memory: Memory, accesses: [Access]) {
  require every access in accesses { memory.has(access.address, access.size) }
  claim has_pages_for(memory.pager, accesses)

  prove every access in accesses { has_pages_for(memory.pager, [access]) } by {
    prove every position in 0..memory.space.arrays.size {
      if memory.space.has(position, access.address, access.size) {
        has_pages_for(memory.pager, [access])
      }
    } by {
      array_has_pages(memory, position, access)
    }
  }
}

proof fn array_has_pages(memory: Memory, position: Int, access: Access) {
  require memory.space.has(position, access.address, access.size)
  claim has_pages_for(memory.pager, [access])

  array = memory.space.arrays[position]
  shift = memory.space.page_shift
  pages_are_inside(
    array.address >> (shift + block_shift),
    array.size,
    shift,
    access.address,
    access.size,
  )
}

proof fn pages_are_inside(first_block: Int, array_size: Int, shift: Int, address: Int, size: Int) {
  require 0 <= shift <= 56, first_block >= 0, size >= 0

  spec start = first_block << (shift + block_shift)

  require start <= address, address + size <= start + array_size

  claim start >> shift <= address >> shift
  claim size == 0
    or (address + size - 1) >> shift < (start >> shift) + array_size.ceil_div(1 << shift)
  claim ((address + size) >> shift) >> block_shift <= (start + array_size) >> (shift + block_shift)
}

proof fn batch_is_covered(pager: Pager, merged: Batch, accesses: [Access]) {
  require has_pages_for(pager, accesses), merged.has_merged(accesses)
  require merged.demands.size == pager.block_count() and merged.page_shift == pager.pages.page_shift
  claim pager.covers(merged)

  prove every block in 0..pager.block_count() {
    (merged.demands[block].needed & ~pager.pages.extent(block)) == 0
  } by {
    prove every member in 0..64 {
      if has_bit(merged.demands[block].needed, member) {
        has_bit(pager.pages.extent(block), member)
      }
    } by {
      batch.demand_is_exact(accesses, accesses.size, merged.page_shift, block * 64 + member)
    }
  }
}

// Turns what's known of a block into what's known of one of its pages.
proof fn page_is_served(memory: Memory, side: Side, accesses: [Access], page: Int) {
  require memory.has_run(side, accesses)

  spec demand = memory.batch.demand(page >> block_shift)
  spec fits = side is :host or memory.pager.fits(memory.batch)
  claim is_member(page, demand.needed) == any access in accesses { memory.touches(access, page) }
  claim every access in accesses {
    if access.kind is :write and memory.touches(access, page) { is_member(page, demand.written) }
  }

  claim is_served_at(memory.view_of(page), side, demand, fits, page.floor_mod(pages_per_block))

  arrays_have_pages(memory, accesses)
  if 0 <= page >> block_shift < memory.pager.block_count() {
    batch.demand_is_exact(accesses, accesses.size, memory.space.page_shift, page)
    member_is_served(memory.view_of(page), side, demand, fits, page.floor_mod(pages_per_block))
  }
}

spec fn is_served_at(
  view: View,
  side: Side,
  demand: batch.Demand,
  fits: Bool,
  member: Int,
) -> Bool {
  if not has_bit(demand.needed, member) { return fits or not has_bit(view.log.fetched, member) }
  is_at_host = side is :host or has_bit(view.pinned, member)
  is_shared = has_bit(view.on_host, member) and has_bit(view.on_accelerator, member)
  (if is_at_host {
    has_bit(view.log.served_on_host, member)
  } else {
    has_bit(view.log.served_on_accelerator, member)
  })
    and (not fits
      or (not has_bit(view.log.evicted, member)
        and (if is_at_host {
          has_bit(view.on_host, member)
        } else {
          has_bit(view.on_accelerator, member) and not has_bit(view.log.lost, member)
        })
        and not (is_shared and has_bit(demand.written, member))))
}

proof fn member_is_served(view: View, side: Side, demand: batch.Demand, fits: Bool, member: Int) {
  require view.is_served(side, demand, fits), 0 <= member < pages_per_block
  claim is_served_at(view, side, demand, fits, member)
}

proof fn block_skips_just_overwrites(memory: Memory, side: Side, block: Int) {
  require memory.pager.has_served(side, memory.batch), 0 <= block < memory.pager.block_count()
  claim memory.pager.view(block).skips_just_overwrites(memory.batch.demand(block))
}
