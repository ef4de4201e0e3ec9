// Notices the pages that keep crossing the link, and pins them to the host for a while.
//
// Time is counted in the accelerator's batches, so that a run repeats exactly.

import ./page_set { PageSet, members, only, pages_per_block }

pub type Positive = Int where it >= 1

// A page is bouncing once it has crossed the link `crossings` times, each within `window` batches
// of the last. If the accelerator faults on it within `window` more, it's pinned for `duration`.
pub data Pinning { crossings: Positive = 4, window: Positive = 64, duration: Positive = 256 }

// `latest` is when the page last crossed, or when it was pinned.
type History { streak: Int = 0, latest: Int = 0 }

// A block's pinned pages, and when the earliest of them was pinned.
type Pins { pages: PageSet = 0, earliest: Int = 0 }

// With no rule, nothing is ever pinned.
pub type Bounces {
  rule: Pinning?,
  now: Int = 0,
  histories: List<History> = [],
  pins: List<Pins> = [],
}

pub fn Bounces.new(rule: Pinning?) -> Bounces { Bounces { rule } }

// Allows for this many blocks.
pub fn Bounces.cover(edit self, block_count: Size) {
  @histories.grow_to(block_count * pages_per_block, History {})
  @pins.grow_to(block_count, Pins {})
}

pub fn Bounces.start_batch(edit self) { @now += 1 }

pub fn Bounces.pinned(self, block: Int) -> PageSet { @pins[block].pages }

pub fn Bounces.record_crossing(edit self, block: Int, pages: PageSet) {
  rule = @rule else return
  for member in members(pages) {
    edit history = @histories[block * pages_per_block + member]
    history.streak = if @now - history.latest <= rule.window { history.streak + 1 } else { 1 }
    history.latest = @now
  }
}

// Pins those of the accelerator's faults that are bouncing, and returns them.
pub fn Bounces.pin_bouncing(edit self, block: Int, faults: PageSet) -> PageSet {
  rule = @rule else return 0
  var bouncing: PageSet = 0
  for member in members(faults) {
    edit history = @histories[block * pages_per_block + member]
    if history.streak >= rule.crossings and @now - history.latest <= rule.window {
      history = History { latest: @now }
      @pins[block].add(member, @now)
      bouncing |= only(member)
    }
  }

  bouncing
}

// Lets the block's pages migrate again if they've been pinned for long enough.
pub fn Bounces.expire_pins(edit self, block: Int) {
  rule = @rule else return
  edit pins = @pins[block]
  if pins.pages == 0 or @now - pins.earliest < rule.duration { return }

  for member in members(replace(edit pins.pages, 0)) {
    since = @histories[block * pages_per_block + member].latest
    if @now - since < rule.duration { pins.add(member, since) }
  }
}

fn Pins.add(edit self, member: Int, since: Int) {
  @earliest = if @pages == 0 { since } else { min(@earliest, since) }
  @pages |= only(member)
}
