// Sorts a batch of accesses by address, and merges those that touch the same page.
//
// Only the distinct blocks go through a real sort. Within a block, setting a page's bit both
// removes its duplicates and puts it in order.

part proofs/batch

import sorted/numbers { sort_u32s }
import ./address_space { PageShift }
import ./page_set { PageSet, block_shift, member_of, pages_per_block }

pub type Kind = read | write

// A read or a write of `size` bytes, which may span any number of one array's pages.
pub data Access { kind: Kind, address: Int, size: Size }

// What's asked of one block. A page that's written is also needed. One is `overwritten` if the
// first access to it writes all of its bytes, so that nothing looks at what it held before.
pub data Demand { needed: PageSet = 0, written: PageSet = 0, overwritten: PageSet = 0 }

// The part of an access's demand on a block that earlier accesses had already made.
pub data Repeat { block: Int, demand: Demand }

// One Batch is loaded again and again, so that its lists are seldom allocated.
pub type Batch {
  pub readonly page_shift: PageShift,

  // The first `block_count` are the blocks that the batch touches. There's always a place for one
  // more, so that `add_demand` can write a block there before it knows whether that block is new.
  touched: List<u32> = [0],
  block_count: Size = 0,

  // Indexed by block, and empty for those that the batch doesn't touch.
  pub readonly demands: List<Demand> = [],
  pub readonly repeats: List<Repeat> = [],
}
  claim @touched.size == @demands.size + 1 and @block_count <= @demands.size
  claim lists_blocks(@touched[..@block_count], @demands)
  claim is_ascending(@touched[..@block_count])
  claim every demand in @demands { (demand.written & ~demand.needed) == 0 }
  claim every demand in @demands { (demand.overwritten & ~demand.written) == 0 }
  claim every repeat in @repeats { 0 <= repeat.block < @demands.size }

pub fn Batch.new(page_shift: PageShift) -> Batch { Batch { page_shift } }

// Allows for this many blocks.
pub fn Batch.cover(edit self, block_count: Size) {
  claim @demands.size == max(block_count, old @demands.size)

  @demands.grow_to(block_count, Demand {})
  @touched.grow_to(block_count + 1, 0)
}

// Returns the blocks that the batch touches, in ascending order.
pub fn Batch.blocks(self) -> [u32] { @touched[..@block_count] }

// Replaces the batch. The accesses have to be inside the blocks that it covers.
pub fn Batch.load(edit self, accesses: [Access]) {
  proved require @demands.size < 1 << 32 and are_inside(accesses, @page_shift, @demands.size)
  claim @demands.size == old @demands.size
  claim @has_merged(accesses)
  claim never panics

  for done, block in @touched[..@block_count] {
    invariant every other, demand in @demands {
      demand == Demand {} or any at in done..@block_count { @touched[at] == other }
    }

    @demands[block] = Demand {}
  }

  @repeats.clear()
  @block_count = merge(accesses, @page_shift, edit @demands, edit @touched, edit @repeats)
  edit blocks = @touched[..@block_count]
  spec unsorted = blocks
  if not blocks.is_sorted() { sort_u32s(edit blocks) }
  proof sorting_keeps_blocks(unsorted, blocks, @demands)
}

// Like `demands[block]`, for any number.
pub spec fn Batch.demand(self, block: Int) -> Demand { @demands.get(block) else Demand {} }

// Whether each block's demand is just what the accesses ask of it.
pub spec fn Batch.has_merged(self, accesses: [Access]) -> Bool {
  every block, demand in @demands {
    demand == demand_of(accesses, accesses.size, @page_shift, block)
  }
}

// What the first `count` accesses ask of a block.
pub spec fn demand_of(accesses: [Access], count: Int, page_shift: PageShift, block: Int) -> Demand {
  decreases count
  claim (result.written & ~result.needed) == 0 and (result.overwritten & ~result.written) == 0

  if not (0 < count <= accesses.size) { return Demand {} }
  joined(
    demand_of(accesses, count - 1, page_shift, block),
    asked_by(accesses[count - 1], page_shift, block),
  )
}

// A page is needed just if an access has a byte in it, and written just if a write does.
pub proof fn demand_is_exact(accesses: [Access], count: Int, page_shift: PageShift, page: Int) {
  require 0 <= count <= accesses.size
  decreases count

  spec demand = demand_of(accesses, count, page_shift, page >> block_shift)
  claim has_bit(demand.needed, page.floor_mod(pages_per_block))
    == any at in 0..count { touches(accesses[at], page_shift, page) }
  claim has_bit(demand.written, page.floor_mod(pages_per_block)) == any at in 0..count {
    accesses[at].kind is :write and touches(accesses[at], page_shift, page)
  }

  if count > 0 {
    demand_is_exact(accesses, count - 1, page_shift, page)
    asked_by_is_exact(accesses[count - 1], page_shift, page)
  }
}

// A page is overwritten just if the first access to it overwrites it.
pub proof fn overwritten_is_exact(
  accesses: [Access],
  count: Int,
  page_shift: PageShift,
  page: Int,
) {
  require 0 <= count <= accesses.size
  decreases count

  spec demand = demand_of(accesses, count, page_shift, page >> block_shift)
  claim has_bit(demand.overwritten, page.floor_mod(pages_per_block))
    == is_overwritten_first(accesses, count, page_shift, page)

  if count > 0 {
    overwritten_is_exact(accesses, count - 1, page_shift, page)
    demand_is_exact(accesses, count - 1, page_shift, page)
    asked_by_is_exact(accesses[count - 1], page_shift, page)
  }
}

// Whether one of the first `count` accesses overwrites the page, and none before it touches it.
pub spec fn is_overwritten_first(
  accesses: [Access],
  count: Int,
  page_shift: PageShift,
  page: Int,
) -> Bool {
  require count <= accesses.size

  any at in 0..count {
    overwrites(accesses[at], page_shift, page)
      and every earlier in 0..at { not touches(accesses[earlier], page_shift, page) }
  }
}

// Whether the access is a write that covers every byte of this page.
pub spec fn overwrites(access: Access, page_shift: PageShift, page: Int) -> Bool {
  access.kind is :write
    and access.address <= page << page_shift
    and (page + 1) << page_shift <= access.address + access.size
}

// Whether the access overwrites every page that it touches.
pub spec fn is_only_overwriting(access: Access, page_shift: PageShift) -> Bool {
  every page: Int {
    if touches(access, page_shift, page) { overwrites(access, page_shift, page) }
  }
}

// Whether the access has a byte in this page. Pages are numbered from address 0.
pub spec fn touches(access: Access, page_shift: PageShift, page: Int) -> Bool {
  access.size > 0
    and access.address >> page_shift <= page <= (access.address + access.size - 1) >> page_shift
}

spec fn joined(earlier: Demand, later: Demand) -> Demand {
  Demand {
    needed: earlier.needed | later.needed,
    written: earlier.written | later.written,
    overwritten: earlier.overwritten | (later.overwritten & ~earlier.needed),
  }
}

spec fn asked_by(access: Access, page_shift: PageShift, block: Int) -> Demand {
  opaque

  claim result.needed == pages_in(access, page_shift, block)
  claim (result.written & ~result.needed) == 0 and (result.overwritten & ~result.written) == 0

  pages = pages_in(access, page_shift, block)
  if access.kind is :read { return Demand { needed: pages } }
  Demand {
    needed: pages,
    written: pages,
    overwritten: pages & filled_in(access, page_shift, block),
  }
}

// The pages of a block in which the access has every byte.
spec fn filled_in(access: Access, page_shift: PageShift, block: Int) -> PageSet {
  first = ((access.address - 1) >> page_shift) + 1 - block * pages_per_block
  last = ((access.address + access.size) >> page_shift) - 1 - block * pages_per_block
  if last < 0 or first >= pages_per_block or last < first { return 0 }
  page_set.span(max(first, 0), min(last, pages_per_block - 1))
}

// The pages of a block in which the access has a byte.
pub spec fn pages_in(access: Access, page_shift: PageShift, block: Int) -> PageSet {
  first = (access.address >> page_shift) - block * pages_per_block
  last = ((access.address + access.size - 1) >> page_shift) - block * pages_per_block
  if access.size == 0 or last < 0 or first >= pages_per_block or last < first { return 0 }
  page_set.span(max(first, 0), min(last, pages_per_block - 1))
}

// Whether each access, and the address after it, is in the first `block_count` blocks.
pub spec fn are_inside(accesses: [Access], page_shift: PageShift, block_count: Int) -> Bool {
  every access in accesses {
    end = access.address + access.size
    0 <= access.address
      and end <= Int.max_value()
      and (end >> page_shift) >> block_shift < block_count
  }
}

// Whether the list has each block with a demand once, and no other.
pub spec fn lists_blocks(blocks: [u32], demands: [Demand]) -> Bool {
  (every block in blocks { block < demands.size and demands[block].needed != 0 })
    and (every block, demand in demands {
      demand.needed == 0 or any at in 0..blocks.size { blocks[at] == block }
    })
    and every later in 0..blocks.size {
      every earlier in 0..later { blocks[earlier] != blocks[later] }
    }
}

pub spec fn is_ascending(blocks: [u32]) -> Bool {
  every later in 0..blocks.size {
    every earlier in 0..later { blocks[earlier] < blocks[later] }
  }
}

// Returns how many blocks it has listed in `touched`. Whether a block is new and whether an access
// is a write can't be predicted, so neither takes a branch.
simd fn merge(
  accesses: [Access],
  page_shift: PageShift,
  edit demands: [Demand],
  edit touched: [u32],
  edit repeats: List<Repeat>,
) -> Size {
  proved require touched.size == demands.size + 1 and repeats.is_empty()
  proved require every demand in demands { demand == Demand {} }
  proved require demands.size < 1 << 32 and are_inside(accesses, page_shift, demands.size)
  claim never panics
  claim result <= demands.size and lists_blocks(touched[..result], demands)
  claim every block, demand in demands {
    demand == demand_of(accesses, accesses.size, page_shift, block)
  }

  claim every repeat in repeats { 0 <= repeat.block < demands.size }

  var count = 0
  for done, access in accesses {
    invariant 0 <= count <= demands.size and lists_blocks(touched[..count], demands)
    invariant every block, demand in demands {
      demand == demand_of(accesses, done, page_shift, block)
    }

    proof access_spans_blocks(access, page_shift)
    proof other_blocks_are_unchanged(accesses, done, page_shift)
    each_block(access, page_shift, (block, pages) => {
      invariant 0 <= count <= demands.size and lists_blocks(touched[..count], demands)
      invariant every other, demand in demands {
        demand == demand_of(accesses, done + Int(other < block), page_shift, other)
      }

      invariant every repeat in repeats { 0 <= repeat.block < demands.size }

      prove pages == pages_in(access, page_shift, block) and pages != 0
      asked = demand_for(access, page_shift, block, pages)
      prove joined(demands[block], asked) == demand_of(accesses, done + 1, page_shift, block)
      count = add_demand(block, asked, edit demands, edit touched, count, edit repeats)
    })
  }

  count
}

// Returns what an access asks of a block in which it touches these pages.
inline fn demand_for(access: Access, page_shift: PageShift, block: Int, pages: PageSet) -> Demand {
  proved require 0 <= access.address and access.address + access.size <= Int.max_value()
  proved require 0 <= block < 1 << 32 and pages == pages_in(access, page_shift, block)
  claim result == asked_by(access, page_shift, block)
  claim never panics

  written = pages & (page_set.every_page * u64(Int(access.kind is :write)))
  Demand { needed: pages, written, overwritten: written & whole_pages(access, page_shift, block) }
}

// Adds to a block's demand, and returns how many blocks are then listed in `touched`.
inline fn add_demand(
  block: Int,
  asked: Demand,
  edit demands: [Demand],
  edit touched: [u32],
  count: Int,
  edit repeats: List<Repeat>,
) -> Int {
  proved require touched.size == demands.size + 1 and asked.needed != 0
  proved require 0 <= block < demands.size < 1 << 32
  proved require 0 <= count <= demands.size and lists_blocks(touched[..count], demands)
  claim never panics
  claim 0 <= result <= demands.size and lists_blocks(touched[..result], demands)
  claim demands == (old demands).with_item_at(block, joined((old demands)[block], asked))
  claim every at, repeat in repeats {
    repeat.block == block or (at < old repeats.size and repeat == (old repeats)[at])
  }

  Demand { needed, written, .. } = demands[block]
  demands[block].needed = needed | asked.needed
  demands[block].written = written | asked.written

  // Accesses that are smaller than a page, as scattered ones are, never take this branch.
  if asked.overwritten != 0 { demands[block].overwritten |= asked.overwritten & ~needed }
  touched[count] = u32(block)
  if (needed & asked.needed) != 0 {
    demand = Demand { needed: needed & asked.needed, written: written & asked.written }
    repeats.push(Repeat { block, demand })
  }

  listed = count + Int(needed == 0)
  prove lists_blocks(touched[..listed], demands)
  proof pigeonhole_in_range(touched[..listed], other => Int(other), 0, demands.size)
  listed
}

// Visits each block that the access touches, with the pages that it touches there.
pub inline fn each_block(access: Access, page_shift: PageShift, visit: fn(Int, PageSet)) {
  if access.size == 0 { return }
  first = access.address >> page_shift
  last = (access.address + access.size - 1) >> page_shift
  if first == last {
    visit(first >> block_shift, page_set.only(member_of(first)))
    return
  }

  var pages = page_set.span(member_of(first), pages_per_block - 1)
  for block in first >> block_shift..last >> block_shift {
    invariant pages
      == if block == first >> block_shift {
        page_set.span(member_of(first), pages_per_block - 1)
      } else {
        page_set.every_page
      }

    visit(block, replace(edit pages, page_set.every_page))
  }

  visit(last >> block_shift, pages & page_set.span(0, member_of(last)))
}

// Returns the pages of a block in which the access has every byte. No access goes past its array's
// end, so a short last page is never one of them.
inline fn whole_pages(access: Access, page_shift: PageShift, block: Int) -> PageSet {
  proved require 0 <= access.address and access.address + access.size <= Int.max_value()
  proved require 0 <= block < 1 << 32
  claim result == filled_in(access, page_shift, block)
  claim never panics

  if access.size < 1 << page_shift { return 0 }
  start = block * pages_per_block
  first = max(((access.address - 1) >> page_shift) + 1 - start, 0)
  end = min(((access.address + access.size) >> page_shift) - start, pages_per_block)
  if first < end { page_set.span(first, end - 1) } else { 0 }
}

// Counts the access's bytes that are in some of a block's pages.
pub fn bytes_in(access: Access, page_shift: PageShift, block: Int, pages: PageSet) -> Int {
  var total = 0
  for member in page_set.members(pages) {
    start = (block * pages_per_block + member) << page_shift
    total += min(access.address + access.size, start + (1 << page_shift))
      - max(access.address, start)
  }

  total
}
