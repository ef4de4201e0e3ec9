// Follows each stream, to find the blocks that it has left.

import ./batch { Batch }
import ./pages { Pages, Use }

// The blocks that a stream is at, and the batch that took it there.
type Position { blocks: List<u32> = [], since: Size = 0 }

// Fewer entries than this aren't worth a search for the stale ones.
const least_purge = 64

pub type Streams {
  // For each array. It's empty unless the array is a stream.
  positions: List<Position> = [],

  // Has the last use of every block that a stream has left, if the block takes a frame. A slow
  // stream's block belongs behind those that others have left meanwhile, so a queue wouldn't do.
  // An entry goes stale when its block is used again, and they're purged as the heap doubles.
  left: Heap<Use> = Heap(),
  purge_size: Int = least_purge,
}

pub fn Streams.new() -> Streams { Streams {} }

// Allows for the next array.
pub fn Streams.add(edit self) { @positions.push(Position {}) }

// Makes a stream of the array with these blocks, as if it had always been one.
pub fn Streams.start(edit self, first_block: Int, end_block: Int, pages: Pages) {
  var position = Position {}
  for block in first_block..end_block {
    position.since = max(position.since, pages.last_use(block).batch)
  }

  // No batch is numbered 0, so that's an array that the accelerator has never touched.
  if position.since == 0 { return }
  for block in first_block..end_block {
    if pages.last_use(block).batch == position.since {
      position.blocks.push(u32(block))
    } else {
      @leave(block, pages)
    }
  }

  @positions[pages.array_of(first_block)] = position
}

// Stops following an array, whose pages are then evicted like any others.
pub fn Streams.stop(edit self, array: Int, pages: Pages) {
  @forget(array)
  @left.retain(use => pages.array_of(use.block) != array, is_newer)
}

// That's all that a freed array needs, since it has no pages left to evict.
pub fn Streams.forget(edit self, array: Int) { @positions[array] = Position {} }

// Moves each stream that a batch touches. `pages` has to have recorded the batch's uses.
pub inline fn Streams.record_batch(edit self, batch: Batch, now: Size, pages: Pages) {
  for block in batch.blocks() {
    if pages.advice(block) is not :stream { continue }
    array = pages.array_of(block)
    if @positions[array].since != now { @move_on(array, now, pages) }
    @positions[array].blocks.push(block)
  }
}

// Returns the most recent use of a block that a stream has left. It may be stale.
pub fn Streams.newest_left(self) -> Use? { @left.peek() }

pub spec fn Streams.left_count(self) -> Int { @left.size }

// Notes that the newest entry has no pages to give.
pub fn Streams.pop_left(edit self) { _ = @left.pop(is_newer) }

// Whether the block still takes a frame, and hasn't been used since.
pub inline fn is_current(use: Use, pages: Pages) -> Bool {
  pages.last_use(use.block) == use and takes_a_frame(use.block, pages)
}

fn Streams.move_on(edit self, array: Int, now: Size, pages: Pages) {
  for at in 0..@positions[array].blocks.size {
    block = @positions[array].blocks[at]
    if pages.last_use(block).batch != now { @leave(block, pages) }
  }

  @positions[array].blocks.clear()
  @positions[array].since = now
}

fn Streams.leave(edit self, block: Int, pages: Pages) {
  if not takes_a_frame(block, pages) { return }
  @left.push(pages.last_use(block), is_newer)
  if @left.size < @purge_size { return }

  @left.retain(use => is_current(use, pages), is_newer)
  @purge_size = 2 * @left.size + least_purge
}

inline fn takes_a_frame(block: Int, pages: Pages) -> Bool {
  pages.residency(block).held(:accelerator) != 0
}

fn is_newer(use: Use, other: Use) -> Bool { use > other }
