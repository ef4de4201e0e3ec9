// Sorts a batch of accesses by address, and merges those that touch the same page.
//
// Only the distinct blocks go through a real sort. Within a block, setting a page's bit both
// removes its duplicates and puts it in order.

import sorted/numbers { sort_u32s }
import ./address_space { PageShift }
import ./page_set { PageSet, block_shift, member_of, pages_per_block }

pub type Kind = read | write

// A read or a write of `size` bytes, which may span any number of one array's pages.
pub data Access { kind: Kind, address: Int, size: Size }

// What's asked of one block. A page that's written is also needed.
pub data Demand { needed: PageSet = 0, written: PageSet = 0 }

// The part of an access's demand on a block that earlier accesses had already made.
pub data Repeat { block: Int, demand: Demand }

// One Batch is loaded again and again, so that its lists are seldom allocated.
pub type Batch {
  page_shift: PageShift,

  // The first `block_count` are the blocks that the batch touches. There's always room for one
  // more.
  touched: List<u32> = [0],
  block_count: Size = 0,

  // Indexed by block, and empty for those that the batch doesn't touch.
  pub readonly demands: List<Demand> = [],
  pub readonly repeats: List<Repeat> = [],
}

pub fn Batch.new(page_shift: PageShift) -> Batch { Batch { page_shift } }

// Allows for this many blocks.
pub fn Batch.cover(edit self, block_count: Size) {
  @demands.grow_to(block_count, Demand {})
  @touched.grow_to(block_count + 1, 0)
}

// Returns the blocks that the batch touches, in ascending order.
pub fn Batch.blocks(self) -> [u32] { @touched[..@block_count] }

// Replaces the batch. The accesses have to be inside the blocks that it covers.
pub fn Batch.load(edit self, accesses: [Access]) {
  for block in @touched[..@block_count] { @demands[block] = Demand {} }
  @repeats.clear()
  @block_count = merge(accesses, @page_shift, edit @demands, edit @touched, edit @repeats)
  if not @blocks().is_sorted() { sort_u32s(edit @touched[..@block_count]) }
}

// Returns how many blocks it has listed in `touched`. Whether a block is new and whether an access
// is a write can't be predicted, so neither takes a branch.
simd fn merge(
  accesses: [Access],
  page_shift: PageShift,
  edit demands: [Demand],
  edit touched: [u32],
  edit repeats: List<Repeat>,
) -> Size {
  var count = 0
  for access in accesses {
    writes = page_set.every_page * u64(Int(access.kind is :write))
    each_block(access, page_shift, (block, pages) => {
      Demand { needed, written } = demands[block]
      demands[block] = Demand { needed: needed | pages, written: written | (pages & writes) }
      touched[count] = u32(block)
      count += Int(needed == 0)
      if (needed & pages) != 0 {
        demand = Demand { needed: needed & pages, written: written & pages & writes }
        repeats.push(Repeat { block, demand })
      }
    })
  }

  count
}

// Visits each block that the access touches, with the pages that it touches there.
pub inline fn each_block(access: Access, page_shift: PageShift, visit: fn(Int, PageSet)) {
  if access.size == 0 { return }
  first = access.address >> page_shift
  last = (access.address + access.size - 1) >> page_shift
  if first == last {
    visit(first >> block_shift, page_set.only(member_of(first)))
    return
  }

  var pages = page_set.span(member_of(first), pages_per_block - 1)
  for block in first >> block_shift..last >> block_shift {
    visit(block, replace(edit pages, page_set.every_page))
  }

  visit(last >> block_shift, pages & page_set.span(0, member_of(last)))
}

// Counts the access's bytes that are in some of a block's pages.
pub fn bytes_in(access: Access, page_shift: PageShift, block: Int, pages: PageSet) -> Int {
  var total = 0
  for member in page_set.members(pages) {
    start = (block * pages_per_block + member) << page_shift
    total += min(access.address + access.size, start + (1 << page_shift))
      - max(access.address, start)
  }

  total
}
