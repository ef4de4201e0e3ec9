// A queue of blocks in the order of their last use, which a block can also join in the middle.
//
// It's a skip list. Above the blocks are lanes, each of which has about one in 16 of the members of
// the one below, in the same order. A search goes through a few members of each, so its steps grow
// only with the logarithm of the queue's length. The lanes just speed that search, and the proofs
// take nothing from them.

import ./recency { Recency }

// A lane's member n stands for one of the 16 below it whose numbers start at 16n, its delegate.
const group_shift = 4
const lane_count = 7

pub type Queue { pub readonly blocks: Recency, lanes: List<Recency> }
  claim @lanes.size == lane_count
  claim every at, lane in @lanes { lane.block_count() >= members_for(@blocks.block_count(), at) }

pub fn Queue.new() -> Queue {
  claim result.blocks.block_count() == 0

  Queue { blocks: Recency.new(), lanes: List.filled(lane_count, Recency.new()) }
}

// Allows for this many blocks.
pub fn Queue.cover(edit self, block_count: Size) {
  claim @blocks.block_count() == max(block_count, old @blocks.block_count())
  claim every block in 0..@blocks.block_count() {
    @blocks.last_use(block) == (old @blocks).last_use(block)
  }

  for at in 0..lane_count { @lanes[at].cover(members_for(block_count, at)) }
  @blocks.cover(block_count)
}

// Makes the block the newest, whether or not it was in the queue.
pub inline fn Queue.touch(edit self, block: Int) {
  proved require 0 <= block < @blocks.block_count()
  claim @blocks.has_touched(block, old @blocks)
  claim never panics

  @blocks.touch(block)
  for at in 0..lanes_with(block) { @lanes[at].touch(member_of(block, at)) }
}

// Does nothing if the block isn't in the queue.
pub inline fn Queue.remove(edit self, block: Int) {
  proved require 0 <= block < @blocks.block_count()
  claim @blocks.has_removed(block, old @blocks)
  claim never panics

  @blocks.remove(block)
  for at in 0..lanes_with(block) { @lanes[at].remove(member_of(block, at)) }
}

// Puts the block just before those for which `is_newer` holds, which have to be the last ones.
pub fn Queue.insert(edit self, block: Int, is_newer: pure fn(Int) -> Bool) {
  proved require 0 <= block < @blocks.block_count()
  claim @blocks.has_added(block, old @blocks)
  claim never panics
  claim terminates

  @remove(block)
  height = lanes_with(block)
  var hint: Int? = none
  for at in reverse 0..lane_count {
    newer = @lanes[at].first_where(member => is_newer(block_of(member, at)), hint)
    if at < height { @lanes[at].insert(member_of(block, at), newer) }
    hint = newer.map(delegate)
  }

  @blocks.insert(block, @blocks.first_where(is_newer, hint))
}

// Counts the lanes that a block is in, whenever it's in the queue.
inline fn lanes_with(block: Int) -> Int {
  claim 0 <= result <= lane_count

  var member = block
  for at in 0..lane_count {
    if delegate(member >> group_shift) != member { return at }
    member >>= group_shift
  }

  lane_count
}

// A hash picks it, since arrays that are alike could leave out every block of a fixed pattern.
inline fn delegate(member: Int) -> Int {
  hash = (u64.wrap(member) *% 0x9e37_79b9_7f4a_7c15) >> (64 - group_shift)
  (member <<% group_shift) | Int(hash)
}

// Returns the block that a lane's member stands for.
fn block_of(member: Int, lane: Int) -> Int {
  var block = member
  for _ in 0..=lane { block = delegate(block) }
  block
}

inline fn member_of(block: Int, lane: Int) -> Int { block >> (group_shift * (lane + 1)) }

// Counts the members that a lane needs for this many blocks.
fn members_for(block_count: Int, lane: Int) -> Int { member_of(block_count - 1, lane) + 1 }
