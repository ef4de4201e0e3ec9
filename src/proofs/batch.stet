// Lemmas for the proof that a batch is merged exactly.

part of batch

proof fn sorting_keeps_blocks(unsorted: [u32], blocks: [u32], demands: [Demand]) {
  require lists_blocks(unsorted, demands), is_permutation(blocks, unsorted)
  require every at in 1..blocks.size { blocks[at - 1] <= blocks[at] }
  claim lists_blocks(blocks, demands) and is_ascending(blocks)
}

// Relates the pages that `each_block` works out to `pages_in`.
proof fn access_spans_blocks(access: Access, page_shift: PageShift) {
  spec first = access.address >> page_shift
  spec last = (access.address + access.size - 1) >> page_shift
  claim access.size == 0 or first <= last
  claim every block: Int {
    if access.size == 0 or block < first >> block_shift or block > last >> block_shift {
      pages_in(access, page_shift, block) == 0
    }
  }
}

proof fn pages_in_is_exact(access: Access, page_shift: PageShift, page: Int) {
  claim has_bit(pages_in(access, page_shift, page >> block_shift), page.floor_mod(pages_per_block))
    == touches(access, page_shift, page)
}
