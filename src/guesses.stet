// Notices the pages that were prefetched to the accelerator in vain.
//
// Neither age nor eviction shows that a guess was wrong, since a slow scan may yet reach it. It's
// wrong once the calculation has come round again without it. So each block's use is divided into
// laps, and a lap ends when the accelerator returns to a page that it used and then lost.
//
// The verdicts are recorded in Pages, since they decide what a frame is worth.

import ./batch { Batch }
import ./page_set { PageSet }
import ./pages { Pages }
import ./linked_list { LinkedList }

// Times are counted in the accelerator's batches. `evicted` has only pages that were touched first.
type Lap { start: Size = 0, touched: PageSet = 0, evicted: PageSet = 0 }

type Record {
  array: u32,
  lap: Lap = Lap {},

  // The guesses that the accelerator hasn't touched since, wherever those pages are now.
  open: PageSet = 0,

  // When an open guess was last made or touched.
  advanced_at: Size = 0,
  is_evictable: Bool = false,
}

pub type Guesses {
  records: List<Record> = [],

  // For each array, has every block with an open guess.
  guessed_blocks: List<Set<Int>> = [],

  // Has every array's blocks with an open guess, in order of `advanced_at`.
  unjudged: LinkedList = LinkedList.new(),

  // Has every block whose wrong guesses take a frame. `is_evictable` marks those that it has.
  evictable: Heap<Int> = Heap(),
}
  claim @unjudged.capacity() == @records.size
  claim every record in @records { record.array < @guessed_blocks.size }
  claim every blocks in @guessed_blocks {
    every block in blocks { 0 <= block < @records.size }
  }
  claim every block in @evictable.items() { 0 <= block < @records.size }

pub fn Guesses.new() -> Guesses { Guesses {} }

pub spec fn Guesses.block_count(self) -> Int { @records.size }

// Adds the blocks of the next array, after which there are `block_count` in all.
pub fn Guesses.add(edit self, block_count: Size) {
  @records.grow_to(block_count, Record { array: u32(@guessed_blocks.size) })
  @guessed_blocks.push(Set())
  @unjudged.cover(block_count)
}

// Notes the pages that one of the accelerator's batches touches, before any of them move.
pub inline fn Guesses.record_batch(edit self, batch: Batch, now: Size, edit pages: Pages) {
  proved require batch.demands.size == @block_count() and pages.block_count() == @block_count()
  claim @block_count() == (old self).block_count()
  claim pages.has_layout_of(old pages) and pages.has_places_of(old pages)
  claim never panics
  claim terminates

  var latest_start: Size = 0, partly_used = List<u32>()
  for block in batch.blocks() {
    needed = batch.demands[block].needed
    if (@records[block].open & needed) != 0 { @advance(block, now) }
    @records[block].open &= ~needed
    if (pages.wrong(block) & needed) != 0 { pages.set_wrong(block, pages.wrong(block) & ~needed) }

    var lap = @records[block].lap
    has_ended = (lap.evicted & needed) != 0
    if has_ended {
      if @records[block].open != 0 { partly_used.push(@records[block].array) }
      latest_start = max(latest_start, lap.start)
    }

    if has_ended or lap.touched == 0 { lap = Lap { start: now } }
    lap.touched |= needed
    @records[block].lap = lap
  }

  for array in partly_used { @judge_array(array, edit pages) }
  if latest_start > 0 { @judge_idle_since(latest_start, edit pages) }
}

// A page that has been touched in this lap is no guess, though it may be prefetched again.
pub inline fn Guesses.record_prefetch(edit self, block: Int, pages: PageSet, now: Size) {
  proved require 0 <= block < @block_count()
  claim never panics

  guessed = pages & ~@records[block].lap.touched
  if guessed == 0 { return }
  if @records[block].open == 0 { @guessed_blocks[@records[block].array].add(block) }
  @records[block].open |= guessed
  @advance(block, now)
}

pub inline fn Guesses.record_eviction(edit self, block: Int, pages: PageSet) {
  proved require 0 <= block < @block_count()
  claim never panics

  edit lap = @records[block].lap
  lap.evicted |= pages & lap.touched
}

// Returns the lowest block whose wrong guesses may still take a frame.
pub fn Guesses.first_evictable(self) -> Int? { @evictable.peek() }

pub spec fn Guesses.evictable_count(self) -> Int { @evictable.size }

// Notes that the first evictable block's wrong guesses have all left the accelerator.
pub fn Guesses.pop_evictable(edit self) {
  claim never panics

  if @evictable.pop(is_lower) is some(block) { @records[block].is_evictable = false }
}

fn Guesses.advance(edit self, block: Int, now: Size) {
  proved require 0 <= block < @block_count()
  claim never panics

  @records[block].advanced_at = now
  @unjudged.put_last(block)
}

// An array's blocks are mostly used alike, so one with wrong guesses speaks for them all.
fn Guesses.judge_array(edit self, array: u32, edit pages: Pages) {
  proved require array < @guessed_blocks.size and pages.block_count() == @block_count()
  claim pages.has_layout_of(old pages) and pages.has_places_of(old pages)
  claim never panics

  for block in replace(edit @guessed_blocks[array], Set()) { @judge(block, edit pages) }
}

// A busy block never loses a page, so its own lap never ends. It's judged by the others' laps.
fn Guesses.judge_idle_since(edit self, time: Size, edit pages: Pages) {
  proved require pages.block_count() == @block_count()
  claim @block_count() == (old self).block_count()
  claim pages.has_layout_of(old pages) and pages.has_places_of(old pages)
  claim never panics
  claim terminates

  // Each turn removes a block, so this count never cuts it short. It only shows that the loop ends.
  for _ in 0..@records.size {
    block = @unjudged.first() else return
    if @records[block].advanced_at > time { return }
    @unjudged.remove(block)
    @judge(block, edit pages)
  }
}

// Counts the block's open guesses as wrong.
fn Guesses.judge(edit self, block: Int, edit pages: Pages) {
  proved require 0 <= block < @block_count() and pages.block_count() == @block_count()
  claim pages.has_layout_of(old pages) and pages.has_places_of(old pages)
  claim never panics

  edit record = @records[block]
  if record.open == 0 { return }
  pages.set_wrong(block, pages.wrong(block) | replace(edit record.open, 0))
  if not replace(edit record.is_evictable, true) { @evictable.push(block, is_lower) }
}

fn is_lower(block: Int, other: Int) -> Bool { block < other }
