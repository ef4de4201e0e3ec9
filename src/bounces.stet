// Notices the pages that keep crossing the link, and pins them to the host for a while.
//
// Time is counted in the accelerator's batches, so that a run repeats exactly.

import ./address_space { PageShift }
import ./batch { Access, bytes_in }
import ./page_set { PageSet, pages_per_block }
import ./traffic { increase }

pub type Positive = Int where it >= 1

// A page is bouncing once it has crossed the link `crossings` times, each within `window` batches
// of the last. If the accelerator faults on it within `window` more, it's pinned for `duration`.
// If the page had been evicted, its pin also runs out once it has cost as many bytes as a fetch.
pub data Pinning { crossings: Positive = 4, window: Positive = 64, duration: Positive = 256 }

// Pages that last crossed in batch `latest`, which made `length` crossings in a row. Pages mostly
// cross together and a streak soon ends, so a block has far fewer of these than it has pages.
type Streak { pages: PageSet, length: Size, latest: Size }

type Pin { pages: PageSet, since: Size }

// The remote bytes of each page's metered pin, and the pages whose pins have run out by that cost
// and have yet to be lifted.
type Meter { costs: [Int; pages_per_block] = [0; pages_per_block], spent: PageSet = 0 }

// No page is in two of a block's streaks or in two of its pins, and none of those is empty.
type History {
  streaks: List<Streak> = [],

  // The pages whose last streak was long enough to pin them, though it may have ended since.
  suspects: PageSet = 0,

  // In order of age.
  pins: List<Pin> = [],

  // Most blocks never have a metered pin.
  meter: Box<Meter>? = none,
}

// With no rule, nothing is ever pinned.
pub type Bounces {
  rule: Pinning?,
  pub readonly now: Size = 0,
  histories: List<History> = [],

  // The pages of each block's pins, which every batch asks for.
  pinned_pages: List<PageSet> = [],

  // Each block's pages that have been evicted since their last pin, if any, was lifted. They may
  // have been crossing only for want of room, so their pins are metered.
  metered_pages: List<PageSet> = [],
}
  claim @histories.size == @pinned_pages.size and @metered_pages.size == @pinned_pages.size

pub fn Bounces.new(rule: Pinning?) -> Bounces { Bounces { rule } }

pub spec fn Bounces.block_count(self) -> Int { @pinned_pages.size }

// Like `pinned`, for any number.
pub spec fn Bounces.pins(self, block: Int) -> PageSet { @pinned_pages.get(block) else 0 }

pub spec fn Bounces.differs_only_at(self, block: Int, before: Bounces) -> Bool {
  @block_count() == before.block_count()
    and every other in 0..@block_count() { other == block or @pins(other) == before.pins(other) }
}

// Whether no crossing or pin is on record for the block.
pub spec fn Bounces.is_blank(self, block: Int) -> Bool {
  @pins(block) == 0
    and @histories.get(block) is some(history)
    and history.streaks.is_empty()
    and history.suspects == 0
    and history.pins.is_empty()
    and history.meter is none
    and @metered_pages[block] == 0
}

pub spec fn Bounces.keeps_record(self, block: Int, before: Bounces) -> Bool {
  @pins(block) == before.pins(block)
    and identical(@histories.get(block), before.histories.get(block))
    and @metered_pages.get(block) == before.metered_pages.get(block)
}

// Allows for this many blocks.
pub fn Bounces.cover(edit self, block_count: Size) {
  @histories.grow_to(block_count, History {})
  @pinned_pages.grow_to(block_count, 0)
  @metered_pages.grow_to(block_count, 0)
}

// Releases what's recorded about a freed array's blocks.
pub fn Bounces.forget(edit self, first_block: Int, end_block: Int) {
  @histories[first_block..end_block].fill(History {})
  @pinned_pages[first_block..end_block].fill(0)
  @metered_pages[first_block..end_block].fill(0)
}

pub fn Bounces.start_batch(edit self) { @now = one_more(@now) }

pub fn Bounces.pinned(self, block: Int) -> PageSet { @pinned_pages[block] }

// Starts loading the block's history into the processor's cache.
pub fn Bounces.warm(self, block: Int) { @histories.prefetch(block) }

// Does the same for the streaks that it leads to.
pub fn Bounces.warm_streaks(self, block: Int) {
  proved require 0 <= block < @block_count()
  claim never panics

  streaks = @histories[block].streaks[..]
  for at in 0..4 { streaks.prefetch(at * 2) }
}

pub inline fn Bounces.record_crossing(edit self, block: Int, pages: PageSet) {
  proved require 0 <= block < @block_count()
  claim never panics except [one_more]

  rule = @rule else return
  if pages == 0 { return }

  edit history = @histories[block]
  edit streaks = history.streaks
  var unmatched = pages, suspects = if rule.crossings == 1 { pages } else { 0 }

  // Going backward, a streak that's added or moved by a removal isn't visited again.
  for at in reverse 0..streaks.size {
    streak = streaks[at]
    crossed = streak.pages & unmatched
    if @now - streak.latest > rule.window {
      streaks.swap_remove(at)
    } else if crossed != 0 {
      longer = Streak { pages: crossed, length: one_more(streak.length), latest: @now }
      rest = Streak { ..streak, pages: streak.pages & ~crossed }
      if join_last(edit streaks[..at], longer) {
        if rest.pages == 0 { streaks.swap_remove(at) } else { streaks[at] = rest }
      } else {
        streaks[at] = longer
        if rest.pages != 0 { streaks.push(rest) }
      }

      if longer.length >= rule.crossings { suspects |= crossed }
      unmatched &= ~crossed
      if unmatched == 0 { break }
    }
  }

  started = Streak { pages: unmatched, length: 1, latest: @now }
  if unmatched != 0 and not join_last(edit streaks, started) { streaks.push(started) }
  history.suspects = (history.suspects & ~pages) | suspects
}

// Only pages that were `written` cross the link when they're evicted.
pub inline fn Bounces.record_eviction(edit self, block: Int, pages: PageSet, written: PageSet) {
  proved require 0 <= block < @block_count()
  claim never panics except [one_more]

  @metered_pages[block] |= pages
  @record_crossing(block, written)
}

// Charges an access to the metered pins among the `pages` that it touches in this block.
pub inline fn Bounces.charge(
  edit self,
  access: Access,
  page_shift: PageShift,
  block: Int,
  pages: PageSet,
) {
  proved require 0 <= block < @block_count()
  claim never panics except [increase, bytes_in]

  metered = pages & @metered_pages[block]
  if metered == 0 { return }

  edit history = @histories[block]
  if history.meter is none { history.meter = Box.of(Meter {}) }
  if edit history.meter is some(meter) {
    for page in page_set.members(metered) {
      increase(edit meter.costs[page], bytes_in(access, page_shift, block, page_set.only(page)))
      if meter.costs[page] >= 1 << page_shift { meter.spent |= page_set.only(page) }
    }
  }
}

// Adds a streak's pages to the last one and returns true, if they're alike. A batch that kept pages
// leave few frames sends a block in many rounds, which would otherwise each leave a streak.
inline fn join_last(edit streaks: [Streak], streak: Streak) -> Bool {
  if streaks.is_empty() { return false }
  edit last = streaks[streaks.size - 1]
  is_alike = last.latest == streak.latest and last.length == streak.length
  if is_alike { last.pages |= streak.pages }
  is_alike
}

// Pins those of the accelerator's faults that are bouncing, and returns them.
pub fn Bounces.pin_bouncing(edit self, block: Int, faults: PageSet) -> PageSet {
  proved require 0 <= block < @block_count()
  claim (result & ~faults) == 0
  claim @differs_only_at(block, old self) and @pins(block) == ((old self).pins(block) | result)
  claim never panics

  rule = @rule else return 0
  edit history = @histories[block]
  suspects = faults & history.suspects
  if suspects == 0 { return 0 }

  var bouncing: PageSet = 0
  for edit streak in history.streaks {
    if @now - streak.latest <= rule.window { bouncing |= streak.pages & suspects }
    streak.pages &= ~suspects
  }

  history.suspects &= ~suspects
  history.streaks.retain(streak => streak.pages != 0)
  if bouncing == 0 { return 0 }

  history.pins.push(Pin { pages: bouncing, since: @now })
  @pinned_pages[block] |= bouncing
  bouncing
}

// Lets the block's pages migrate again if their pins have lasted long enough, or cost enough.
pub fn Bounces.expire_pins(edit self, block: Int) {
  proved require 0 <= block < @block_count()
  claim @differs_only_at(block, old self) and (@pins(block) & ~(old self).pins(block)) == 0
  claim never panics
  claim terminates

  rule = @rule else return
  if @pinned_pages[block] == 0 { return }

  edit history = @histories[block]
  var lifted: PageSet = history.meter?.spent else 0
  if lifted != 0 {
    for edit pin in history.pins { pin.pages &= ~lifted }
    history.pins.retain(pin => pin.pages != 0)
  }

  while history.pins.first() is some(oldest) and @now - oldest.since >= rule.duration {
    decreases history.pins.size

    lifted |= oldest.pages
    history.pins.remove(0)
  }

  if lifted == 0 { return }
  @pinned_pages[block] &= ~lifted
  @metered_pages[block] &= ~lifted
  if edit history.meter is some(meter) {
    meter.spent = 0
    for page in page_set.members(lifted) { meter.costs[page] = 0 }
  }
}

// The pager's proofs allow a panic here, since nothing keeps a count from passing 2^56.
pub inline fn one_more(count: Size) -> Size { count + 1 }
