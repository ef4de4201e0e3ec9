// Follows each stream, to find the blocks that it has left.

import ./batch { Batch }
import ./pages { Pages, Use }

// The blocks that a stream is at, and the batch that took it there.
type Position { blocks: List<u32> = [], since: Size = 0 }

// Fewer entries than this aren't worth a search for the stale ones.
const least_purge = 64

pub type Streams {
  // Until there's been a stream, batches needn't be looked at.
  is_in_use: Bool = false,

  // For each array. It's empty unless the array is a stream.
  positions: List<Position> = [],

  // These have the last use of every block that a stream has left, if the block takes a frame. A
  // slow stream's block belongs behind those that others have left meanwhile, so a queue wouldn't
  // do. Entries stay in `unsorted` until an eviction needs them.
  left: Heap<Use> = Heap(),
  unsorted: List<Use> = [],

  // An entry goes stale when its block is used again. They're purged whenever the entries double.
  purge_size: Int = least_purge,
  block_count: ProofOnly<Int> = proof_only(0),
}
  claim every position in @positions {
    every block in position.blocks { block < @block_count }
  }
  claim every use in @left.items() { use.block < @block_count }
  claim every use in @unsorted { use.block < @block_count }

pub fn Streams.new() -> Streams { Streams {} }

pub spec fn Streams.covers(self, pages: Pages) -> Bool {
  @block_count == pages.block_count() and @positions.size == pages.array_count()
}

// Allows for the next array, which `pages` already has.
pub fn Streams.add(edit self, pages: Pages) {
  proved require @block_count <= pages.block_count() and @positions.size + 1 == pages.array_count()
  claim @covers(pages)

  @positions.push(Position {})
  @block_count = proof_only(pages.block_count())
}

// Makes a stream of the array with these blocks, as if it had always been one.
pub fn Streams.start(edit self, first_block: Int, end_block: Int, pages: Pages) {
  proved require @covers(pages)
  claim @covers(pages)

  @is_in_use = true
  var position = Position {}
  for block in first_block..end_block {
    position.since = max(position.since, pages.last_use(block).batch)
  }

  // No batch is numbered 0, so that's an array that the accelerator has never touched.
  if position.since == 0 { return }
  for block in first_block..end_block {
    if pages.last_use(block).batch == position.since {
      position.blocks.push(u32(block))
    } else {
      @leave(block, pages)
    }
  }

  @positions[pages.array_of(first_block)] = position
}

// Stops following an array, whose pages are then evicted like any others.
pub fn Streams.stop(edit self, array: Int, pages: Pages) {
  proved require @covers(pages)
  claim @covers(pages)

  @forget(array)
  @unsorted.retain(use => pages.array_of(use.block) != array)
  @left.retain(use => pages.array_of(use.block) != array, is_newer)
}

// That's all that a freed array needs, since it has no pages left to evict.
pub fn Streams.forget(edit self, array: Int) { @positions[array] = Position {} }

// Moves each stream that a batch touches. `pages` has to have recorded the batch's uses.
pub inline fn Streams.record_batch(edit self, batch: Batch, now: Size, pages: Pages) {
  proved require @covers(pages) and batch.demands.size == pages.block_count()
  claim @covers(pages)
  claim never panics
  claim terminates

  if not @is_in_use { return }
  for block in batch.blocks() {
    if pages.advice(block) is not :stream { continue }
    array = pages.array_of(block)
    if @positions[array].since != now { @move_on(array, now, pages) }
    @positions[array].blocks.push(block)
  }
}

pub fn Streams.sort_left(edit self) {
  claim never panics

  for use in @unsorted { @left.push(use, is_newer) }
  @unsorted.clear()
}

// Returns the most recent use of a block that a stream has left, of those that have been sorted. It
// may be stale.
pub fn Streams.newest_left(self) -> Use? { @left.peek() }

pub spec fn Streams.left_count(self) -> Int { @left.size }

// Notes that the newest entry has no pages to give.
pub fn Streams.pop_left(edit self) { _ = @left.pop(is_newer) }

// Whether the block still takes a frame, and hasn't been used since.
pub inline fn is_current(use: Use, pages: Pages) -> Bool {
  pages.last_use(use.block) == use and takes_a_frame(use.block, pages)
}

fn Streams.move_on(edit self, array: Int, now: Size, pages: Pages) {
  proved require @covers(pages) and 0 <= array < pages.array_count()
  claim @covers(pages)
  claim never panics

  for at in 0..@positions[array].blocks.size {
    block = @positions[array].blocks[at]
    if pages.last_use(block).batch != now { @leave(block, pages) }
  }

  @positions[array].blocks.clear()
  @positions[array].since = now
}

fn Streams.leave(edit self, block: Int, pages: Pages) {
  proved require @covers(pages) and 0 <= block < pages.block_count()
  claim never panics

  if not takes_a_frame(block, pages) { return }
  @unsorted.push(pages.last_use(block))
  if @entry_count() < @purge_size { return }

  @unsorted.retain(use => is_current(use, pages))
  @left.retain(use => is_current(use, pages), is_newer)
  @purge_size = 2 * @entry_count() + least_purge
}

fn Streams.entry_count(self) -> Int { @left.size + @unsorted.size }

inline fn takes_a_frame(block: Int, pages: Pages) -> Bool {
  pages.residency(block).held(:accelerator) != 0
}

fn is_newer(use: Use, other: Use) -> Bool { use > other }
