// Lemmas for the proof that a batch is merged exactly.

part of batch

proof fn sorting_keeps_blocks(unsorted: [u32], blocks: [u32], demands: [Demand]) {
  require lists_blocks(unsorted, demands), is_permutation(blocks, unsorted)
  require every at in 1..blocks.size { blocks[at - 1] <= blocks[at] }
  claim lists_blocks(blocks, demands) and is_ascending(blocks)
}

// Relates the pages that `each_block` works out to `pages_in`.
proof fn access_spans_blocks(access: Access, page_shift: PageShift) {
  spec first = access.address >> page_shift
  spec last = (access.address + access.size - 1) >> page_shift
  claim access.size == 0 or first <= last
  claim every block: Int {
    if access.size == 0 or block < first >> block_shift or block > last >> block_shift {
      pages_in(access, page_shift, block) == 0
    }
  }
}

proof fn filled_in_is_exact(access: Access, page_shift: PageShift, page: Int) {
  spec filled = filled_in(access, page_shift, page >> block_shift)
  claim overwrites(access, page_shift, page)
    == (access.kind is :write and has_bit(filled, page.floor_mod(pages_per_block)))
  claim if overwrites(access, page_shift, page) { touches(access, page_shift, page) }
}

// If each access overwrites every page that it touches, so does the first to touch each page.
pub proof fn only_overwrites(accesses: [Access], count: Int, page_shift: PageShift, block: Int) {
  require 0 <= count <= accesses.size, 0 <= block < 1 << 32
  require every access in accesses { is_only_overwriting(access, page_shift) }
  decreases count

  spec demand = demand_of(accesses, count, page_shift, block)
  claim demand.needed == demand.overwritten

  if count > 0 {
    only_overwrites(accesses, count - 1, page_shift, block)
    access_only_overwrites(accesses[count - 1], page_shift, block)
  }
}

proof fn access_only_overwrites(access: Access, page_shift: PageShift, block: Int) {
  require is_only_overwriting(access, page_shift), 0 <= block < 1 << 32

  spec asked = asked_by(access, page_shift, block)
  claim asked.needed == asked.overwritten

  prove every member in 0..64 {
    has_bit(asked.needed, member) == has_bit(asked.overwritten, member)
  } by {
    asked_by_is_exact(access, page_shift, block * 64 + member)
  }
}

proof fn asked_by_is_exact(access: Access, page_shift: PageShift, page: Int) {
  spec asked = asked_by(access, page_shift, page >> block_shift)
  spec member = page.floor_mod(pages_per_block)
  claim has_bit(asked.needed, member) == touches(access, page_shift, page)
  claim has_bit(asked.written, member)
    == (access.kind is :write and touches(access, page_shift, page))
  claim has_bit(asked.overwritten, member) == overwrites(access, page_shift, page)

  filled_in_is_exact(access, page_shift, page)
}

proof fn other_blocks_are_unchanged(accesses: [Access], count: Int, page_shift: PageShift) {
  require 0 <= count < accesses.size
  claim every block: Int {
    if pages_in(accesses[count], page_shift, block) == 0 {
      demand_of(accesses, count + 1, page_shift, block)
        == demand_of(accesses, count, page_shift, block)
    }
  }
}
