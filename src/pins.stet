// The pages that are pinned to the host because they bounced, and when each pin runs out.
//
// Every pin runs out after a time. One that's metered also runs out once its page's remote bytes
// add up to a page's size, which is what a fetch would have cost.

import ./address_space { PageShift }
import ./batch { Access, bytes_in }
import ./page_set { PageSet, pages_per_block }
import ./traffic { increase }

// Pages that were pinned together, in the batch `since`.
type Pin { pages: PageSet, since: Size }

// A block's `pages` whose pins are metered, with the remote bytes that each has cost so far. Those
// that are `spent` have reached the limit, and have yet to be lifted.
type Meter {
  pages: PageSet = 0,
  spent: PageSet = 0,
  costs: [Int; pages_per_block] = [0; pages_per_block],
}

// What decides when a block's pins run out.
type Terms {
  // In order of age. No page is in two of them, and none is empty.
  pins: List<Pin> = [],

  // Most blocks never have a metered pin.
  meter: Box<Meter>? = none,
}

pub type Pins {
  terms: List<Terms> = [],

  // All the pages of each block's pins. Every batch asks for these, so they're packed together.
  pinned_pages: List<PageSet> = [],
}
  claim @terms.size == @pinned_pages.size

pub fn Pins.new() -> Pins { Pins {} }

pub spec fn Pins.block_count(self) -> Int { @pinned_pages.size }

// Like `pinned`, for any number.
pub spec fn Pins.pinned_in(self, block: Int) -> PageSet { @pinned_pages.get(block) else 0 }

// Whether no pin is on record for the block.
pub spec fn Pins.is_blank(self, block: Int) -> Bool {
  @pinned_in(block) == 0
    and @terms.get(block) is some(terms)
    and terms.pins.is_empty()
    and terms.meter is none
}

pub spec fn Pins.keeps_record(self, block: Int, before: Pins) -> Bool {
  @pinned_in(block) == before.pinned_in(block)
    and identical(@terms.get(block), before.terms.get(block))
}

// Allows for this many blocks.
pub fn Pins.cover(edit self, block_count: Size) {
  @terms.grow_to(block_count, Terms {})
  @pinned_pages.grow_to(block_count, 0)
}

// Lifts all the pins of these blocks, and releases their records.
pub fn Pins.forget(edit self, first_block: Int, end_block: Int) {
  @terms[first_block..end_block].fill(Terms {})
  @pinned_pages[first_block..end_block].fill(0)
}

pub inline fn Pins.pinned(self, block: Int) -> PageSet { @pinned_pages[block] }

// Starts loading the terms of the block's pins, if it has any, into the processor's cache.
pub inline fn Pins.warm(self, block: Int) {
  if @pinned_pages[block] != 0 { @terms.prefetch(block) }
}

// Pins pages that have no pin, and meters those of them that are in `metered`.
pub fn Pins.add(edit self, block: Int, pages: PageSet, metered: PageSet, now: Size) {
  proved require 0 <= block < @block_count()
  claim never panics

  edit terms = @terms[block]
  terms.pins.push(Pin { pages, since: now })
  @pinned_pages[block] |= pages
  if (pages & metered) == 0 { return }

  if terms.meter is none { terms.meter = Box.of(Meter {}) }
  if edit terms.meter is some(meter) { meter.pages |= pages & metered }
}

// Charges an access to the metered pins among the `pages` that it touches in this block.
pub inline fn Pins.charge(
  edit self,
  access: Access,
  page_shift: PageShift,
  block: Int,
  pages: PageSet,
) {
  proved require 0 <= block < @block_count()
  claim never panics except [increase, bytes_in]

  // A remote array's pages have no pins here, so its terms needn't be loaded.
  if @pinned_pages[block] == 0 { return }
  if edit @terms[block].meter is some(meter) {
    for page in page_set.members(pages & meter.pages) {
      increase(edit meter.costs[page], bytes_in(access, page_shift, block, page_set.only(page)))
      if meter.costs[page] >= 1 << page_shift { meter.spent |= page_set.only(page) }
    }
  }
}

// Lifts the block's pins that have cost enough, or have lasted for `duration` batches.
pub fn Pins.expire(edit self, block: Int, now: Size, duration: Int) {
  proved require 0 <= block < @block_count()
  claim never panics
  claim terminates

  edit terms = @terms[block]
  var lifted: PageSet = terms.meter?.spent else 0
  if lifted != 0 {
    for edit pin in terms.pins { pin.pages &= ~lifted }
    terms.pins.retain(pin => pin.pages != 0)
  }

  while terms.pins.first() is some(oldest) and now - oldest.since >= duration {
    decreases terms.pins.size

    lifted |= oldest.pages
    terms.pins.remove(0)
  }

  if lifted == 0 { return }
  @pinned_pages[block] &= ~lifted
  if edit terms.meter is some(meter) { meter.release(lifted) }
}

// Stops metering these pages, so that a later pin's cost starts from nothing.
inline fn Meter.release(edit self, lifted: PageSet) {
  for page in page_set.members(lifted & @pages) { @costs[page] = 0 }
  @pages &= ~lifted
  @spent &= ~lifted
}
