// Notices the pages that keep crossing the link, and pins them to the host for a while.
//
// Time is counted in the accelerator's batches, so that a run repeats exactly.

import ./address_space { PageShift }
import ./batch { Access, bytes_in }
import ./page_set { PageSet }
import ./pins { Pins }
import ./traffic { increase }

pub type Positive = Int where it >= 1

// A page is bouncing once it has crossed the link `crossings` times, each within `window` batches
// of the last. If the accelerator faults on it within `window` more, it's pinned for `duration`.
// If the page had been evicted, its pin also runs out once it has cost as many bytes as a fetch.
pub data Pinning { crossings: Positive = 4, window: Positive = 64, duration: Positive = 256 }

// Pages that last crossed in batch `latest`, which made `length` crossings in a row. Pages mostly
// cross together and a streak soon ends, so a block has far fewer of these than it has pages.
type Streak { pages: PageSet, length: Size, latest: Size }

// A block's recent crossings.
type History {
  // No page is in two of these, and none is empty.
  streaks: List<Streak> = [],

  // The pages whose last streak was long enough to pin them, though it may have ended since.
  suspects: PageSet = 0,
}

// A Streak is 24 bytes, so every second one reaches each of the cache's 64-byte lines. Four such
// loads cover the few streaks that most blocks have, and a fixed count takes no branch.
const warming_stride = 2
const warming_loads = 4

// With no rule, nothing is ever pinned.
pub type Bounces {
  rule: Pinning?,
  pub readonly now: Size = 0,
  histories: List<History> = [],

  // Each block's pages that have been evicted since they were last pinned. They may be crossing
  // only for want of room, so their next pins are metered. These aren't part of a History, so that
  // an eviction that sends nothing needn't load one.
  evicted_pages: List<PageSet> = [],
  pins: Pins = Pins.new(),
}
  claim @histories.size == @pins.block_count() and @evicted_pages.size == @pins.block_count()

pub fn Bounces.new(rule: Pinning?) -> Bounces { Bounces { rule } }

pub spec fn Bounces.block_count(self) -> Int { @pins.block_count() }

// Like `pinned`, for any number.
pub spec fn Bounces.pinned_in(self, block: Int) -> PageSet { @pins.pinned_in(block) }

pub spec fn Bounces.differs_only_at(self, block: Int, before: Bounces) -> Bool {
  @block_count() == before.block_count() and every other in 0..@block_count() {
    other == block or @pinned_in(other) == before.pinned_in(other)
  }
}

// Whether no crossing, eviction or pin is on record for the block.
pub spec fn Bounces.is_blank(self, block: Int) -> Bool {
  @pins.is_blank(block)
    and @histories.get(block) is some(history)
    and history.streaks.is_empty()
    and history.suspects == 0
    and @evicted_pages[block] == 0
}

pub spec fn Bounces.keeps_record(self, block: Int, before: Bounces) -> Bool {
  @pins.keeps_record(block, before.pins)
    and identical(@histories.get(block), before.histories.get(block))
    and @evicted_pages.get(block) == before.evicted_pages.get(block)
}

// Whether these blocks' records are now blank, and all the others are as they were.
pub spec fn Bounces.has_forgotten(self, first_block: Int, end_block: Int, before: Bounces) -> Bool {
  @block_count() == before.block_count() and every block in 0..@block_count() {
    if first_block <= block < end_block { @is_blank(block) } else { @keeps_record(block, before) }
  }
}

// Allows for this many blocks.
pub fn Bounces.cover(edit self, block_count: Size) {
  @histories.grow_to(block_count, History {})
  @evicted_pages.grow_to(block_count, 0)
  @pins.cover(block_count)
}

// Lifts the pins of an array's blocks, and forgets their crossings and evictions. That's for when
// the array is freed, or its advice changes.
pub fn Bounces.forget(edit self, first_block: Int, end_block: Int) {
  claim @has_forgotten(first_block, end_block, old self)

  @histories[first_block..end_block].fill(History {})
  @evicted_pages[first_block..end_block].fill(0)
  @pins.forget(first_block, end_block)
}

pub fn Bounces.start_batch(edit self) { @now = one_more(@now) }

pub fn Bounces.pinned(self, block: Int) -> PageSet { @pins.pinned(block) }

// Starts loading the block's history, and the terms of its pins, into the processor's cache.
pub inline fn Bounces.warm(self, block: Int) {
  @histories.prefetch(block)
  @pins.warm(block)
}

// Does the same for the first streaks that its history leads to. A load past their end is harmless.
pub fn Bounces.warm_streaks(self, block: Int) {
  proved require 0 <= block < @block_count()
  claim never panics

  streaks = @histories[block].streaks[..]
  for at in 0..warming_loads { streaks.prefetch(at * warming_stride) }
}

// Lengthens the streaks of pages that have just crossed the link, or starts new ones.
pub inline fn Bounces.record_crossing(edit self, block: Int, pages: PageSet) {
  proved require 0 <= block < @block_count()
  claim never panics except [one_more]

  rule = @rule else return
  if pages == 0 { return }

  edit history = @histories[block]
  edit streaks = history.streaks
  var unmatched = pages, suspects = if rule.crossings == 1 { pages } else { 0 }

  // Going backward, a streak that's added or moved by a removal isn't visited again.
  for at in reverse 0..streaks.size {
    streak = streaks[at]
    crossed = streak.pages & unmatched
    if @now - streak.latest > rule.window {
      streaks.swap_remove(at)
    } else if crossed != 0 {
      longer = Streak { pages: crossed, length: one_more(streak.length), latest: @now }
      rest = Streak { ..streak, pages: streak.pages & ~crossed }
      if join_last(edit streaks[..at], longer) {
        if rest.pages == 0 { streaks.swap_remove(at) } else { streaks[at] = rest }
      } else {
        streaks[at] = longer
        if rest.pages != 0 { streaks.push(rest) }
      }

      if longer.length >= rule.crossings { suspects |= crossed }
      unmatched &= ~crossed
      if unmatched == 0 { break }
    }
  }

  started = Streak { pages: unmatched, length: 1, latest: @now }
  if unmatched != 0 and not join_last(edit streaks, started) { streaks.push(started) }
  history.suspects = (history.suspects & ~pages) | suspects
}

// Adds a streak's pages to the last one and returns true, if they're alike. A batch that kept pages
// leave few frames sends a block in many rounds, which would otherwise each leave a streak.
inline fn join_last(edit streaks: [Streak], streak: Streak) -> Bool {
  if streaks.is_empty() { return false }
  edit last = streaks[streaks.size - 1]
  is_alike = last.latest == streak.latest and last.length == streak.length
  if is_alike { last.pages |= streak.pages }
  is_alike
}

// Only pages that were `written` cross the link when they're evicted.
pub inline fn Bounces.record_eviction(edit self, block: Int, pages: PageSet, written: PageSet) {
  proved require 0 <= block < @block_count()
  claim never panics except [one_more]

  @evicted_pages[block] |= pages
  @record_crossing(block, written)
}

// Charges an access to the metered pins among the `pages` that it touches in this block.
pub inline fn Bounces.charge(
  edit self,
  access: Access,
  page_shift: PageShift,
  block: Int,
  pages: PageSet,
) {
  proved require 0 <= block < @block_count()
  claim never panics except [increase, bytes_in]

  @pins.charge(access, page_shift, block, pages)
}

// Pins those of the accelerator's faults that are bouncing, and returns them.
pub fn Bounces.pin_bouncing(edit self, block: Int, faults: PageSet) -> PageSet {
  proved require 0 <= block < @block_count()
  claim (result & ~faults) == 0
  claim @differs_only_at(block, old self)
    and @pinned_in(block) == ((old self).pinned_in(block) | result)
  claim never panics

  rule = @rule else return 0
  edit history = @histories[block]
  suspects = faults & history.suspects
  if suspects == 0 { return 0 }

  var bouncing: PageSet = 0
  for edit streak in history.streaks {
    if @now - streak.latest <= rule.window { bouncing |= streak.pages & suspects }
    streak.pages &= ~suspects
  }

  history.suspects &= ~suspects
  history.streaks.retain(streak => streak.pages != 0)
  if bouncing == 0 { return 0 }

  @pins.add(block, bouncing, @evicted_pages[block], @now)
  @evicted_pages[block] &= ~bouncing
  bouncing
}

// Lets the block's pages migrate again if their pins have lasted long enough, or cost enough.
pub inline fn Bounces.expire_pins(edit self, block: Int) {
  proved require 0 <= block < @block_count()
  claim @differs_only_at(block, old self)
    and (@pinned_in(block) & ~(old self).pinned_in(block)) == 0
  claim never panics
  claim terminates

  rule = @rule else return
  if @pinned(block) != 0 { @pins.expire(block, @now, rule.duration) }
}

// The pager's proofs allow a panic here, since nothing keeps a count from passing 2^56.
pub inline fn one_more(count: Size) -> Size { count + 1 }
