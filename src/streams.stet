// Follows each stream, to find the blocks that it has left.

import ./batch { Batch }
import ./block_order { Use }
import ./pages { Pages }

// The blocks that a stream is at, and the batch that took it there. `stops` counts the times that
// the array has stopped being a stream.
type Position { blocks: List<u32> = [], since: Size = 0, stops: Int = 0 }

// The last use of a block that a stream has left, and the stream's `stops` at that time.
pub data Entry { use: Use, stops: Int }

// Fewer entries than this aren't worth a search for the stale ones.
const least_purge = 64

pub type Streams {
  // Until there's been a stream, batches needn't be looked at.
  is_in_use: Bool = false,

  // For each array. It has no blocks unless the array is a stream.
  positions: List<Position> = [],

  // These have an entry for every block that a stream has left, if the block takes a frame. A
  // slow stream's block belongs behind those that others have left meanwhile, so `left` has to be
  // a heap. Entries stay in `unsorted` until an eviction needs them.
  left: Heap<Entry> = Heap(),
  unsorted: List<Entry> = [],

  // An entry goes stale when its block is used again or its stream stops. They're purged whenever
  // the entries double.
  purge_size: Int = least_purge,
  block_count: ProofOnly<Int> = proof_only(0),
}
  claim every position in @positions {
    every block in position.blocks { block < @block_count }
  }
  claim every entry in @left.items() { entry.use.block < @block_count }
  claim every entry in @unsorted { entry.use.block < @block_count }

pub fn Streams.new() -> Streams { Streams {} }

pub spec fn Streams.covers(self, pages: Pages) -> Bool {
  @block_count == pages.block_count() and @positions.size == pages.array_count()
}

// Allows for the next array, which `pages` already has.
pub fn Streams.add(edit self, pages: Pages) {
  proved require @block_count <= pages.block_count() and @positions.size + 1 == pages.array_count()
  claim @covers(pages)

  @positions.push(Position {})
  @block_count = proof_only(pages.block_count())
}

// Makes a stream of the array with these blocks, as if it had always been one.
pub fn Streams.start(edit self, first_block: Int, end_block: Int, pages: Pages) {
  proved require @covers(pages)
  claim @covers(pages)

  @is_in_use = true
  array = pages.array_of(first_block)
  var position = Position { stops: @positions[array].stops }
  for block in first_block..end_block {
    position.since = max(position.since, pages.last_use(block).batch)
  }

  // No batch is numbered 0, so that's an array that the accelerator has never touched.
  if position.since == 0 { return }
  for block in first_block..end_block {
    if pages.last_use(block).batch == position.since {
      position.blocks.push(u32(block))
    } else {
      @leave(block, pages)
    }
  }

  @positions[array] = position
}

// Stops following an array, whose pages are then evicted like any others.
pub fn Streams.stop(edit self, array: Int) {
  @positions[array] = Position { stops: @positions[array].stops + 1 }
}

// Moves each stream that a batch touches. `pages` has to have recorded the batch's uses.
pub inline fn Streams.record_batch(edit self, batch: Batch, now: Size, pages: Pages) {
  proved require @covers(pages) and batch.demands.size == pages.block_count()
  claim @covers(pages)
  claim never panics
  claim terminates

  if not @is_in_use { return }
  for block in batch.blocks() {
    if pages.advice(block) is not :stream { continue }
    array = pages.array_of(block)
    if @positions[array].since != now { @move_on(array, now, pages) }
    @positions[array].blocks.push(block)
  }
}

pub fn Streams.sort_left(edit self) {
  claim never panics

  for entry in @unsorted { @left.push(entry, is_newer) }
  @unsorted.clear()
}

// Returns the entry with the most recent use, of those that have been sorted. It may be stale.
pub fn Streams.newest_left(self) -> Entry? { @left.peek() }

pub spec fn Streams.left_count(self) -> Int { @left.size }

// Notes that the newest entry has no pages to give.
pub fn Streams.pop_left(edit self) { _ = @left.pop(is_newer) }

pub inline fn Streams.is_current(self, entry: Entry, pages: Pages) -> Bool {
  entry.is_current(@positions, pages)
}

// Whether the block still takes a frame, and since then neither has it been used nor has its stream
// stopped.
inline fn Entry.is_current(self, positions: [Position], pages: Pages) -> Bool {
  pages.last_use(@use.block) == @use
    and takes_a_frame(@use.block, pages)
    and positions[pages.array_of(@use.block)].stops == @stops
}

fn Streams.move_on(edit self, array: Int, now: Size, pages: Pages) {
  proved require @covers(pages) and 0 <= array < pages.array_count()
  claim @covers(pages)
  claim never panics

  for at in 0..@positions[array].blocks.size {
    block = @positions[array].blocks[at]
    if pages.last_use(block).batch != now { @leave(block, pages) }
  }

  @positions[array].blocks.clear()
  @positions[array].since = now
}

fn Streams.leave(edit self, block: Int, pages: Pages) {
  proved require @covers(pages) and 0 <= block < pages.block_count()
  claim never panics

  if not takes_a_frame(block, pages) { return }
  stops = @positions[pages.array_of(block)].stops
  @unsorted.push(Entry { use: pages.last_use(block), stops })
  if @entry_count() < @purge_size { return }

  @unsorted.retain(entry => entry.is_current(@positions, pages))
  @left.retain(entry => entry.is_current(@positions, pages), is_newer)
  @purge_size = 2 * @entry_count() + least_purge
}

fn Streams.entry_count(self) -> Int { @left.size + @unsorted.size }

inline fn takes_a_frame(block: Int, pages: Pages) -> Bool {
  pages.residency(block).held(:accelerator) != 0
}

fn is_newer(entry: Entry, other: Entry) -> Bool { entry.use > other.use }
