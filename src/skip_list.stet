// A LinkedList with an index, so that an item's place in the middle can be found quickly.
//
// Above the items are lanes, each of which stands for about one in 16 of the entries of the one
// below, in the same order. A search goes through a few entries of each, so its steps grow only
// with the logarithm of the list's length. The lanes just speed that search, and the proofs take
// nothing from them.

import ./linked_list { LinkedList }

// A lane's entries are groups. Group n is the 16 numbers in the list below that start at 16n, and
// it stands for just one of them, its delegate.
const group_shift = 4

// That's enough for the top lane to have at most 16 groups, with 2^32 items.
const lane_count = 7

pub type SkipList { pub readonly items: LinkedList, lanes: List<LinkedList> }
  claim @lanes.size == lane_count
  claim every at, lane in @lanes { lane.capacity() >= group_count(@items.capacity(), at) }

pub fn SkipList.new() -> SkipList {
  claim result.items.capacity() == 0

  SkipList { items: LinkedList.new(), lanes: List.filled(lane_count, LinkedList.new()) }
}

// Allows for items up to `capacity`.
pub fn SkipList.cover(edit self, capacity: Size) {
  claim @items.capacity() == max(capacity, old @items.capacity())
  claim every item in 0..@items.capacity() { @items.key(item) == (old @items).key(item) }

  for at in 0..lane_count { @lanes[at].cover(group_count(capacity, at)) }
  @items.cover(capacity)
}

// Makes the item the last, whether or not it was in the list.
pub inline fn SkipList.put_last(edit self, item: Int) {
  proved require 0 <= item < @items.capacity()
  claim @items.has_put_last(item, old @items)
  claim never panics

  @items.put_last(item)
  for at in 0..lanes_with(item) { @lanes[at].put_last(group_of(item, at)) }
}

// Does nothing if the item isn't in the list.
pub inline fn SkipList.remove(edit self, item: Int) {
  proved require 0 <= item < @items.capacity()
  claim @items.has_removed(item, old @items)
  claim never panics

  @items.remove(item)
  for at in 0..lanes_with(item) { @lanes[at].remove(group_of(item, at)) }
}

// Puts the item just before those for which `is_later` holds, which have to be the last ones.
pub fn SkipList.insert(edit self, item: Int, is_later: pure fn(Int) -> Bool) {
  proved require 0 <= item < @items.capacity()
  claim @items.has_added(item, old @items)
  claim never panics
  claim terminates

  @remove(item)
  height = lanes_with(item)
  var hint: Int? = none
  for at in reverse 0..lane_count {
    later = @lanes[at].first_where(group => is_later(item_for(group, at)), hint)
    if at < height { @lanes[at].insert(group_of(item, at), later) }
    hint = later.map(delegate)
  }

  @items.insert(item, @items.first_where(is_later, hint))
}

// Counts the lanes that stand for an item, whenever it's in the list.
inline fn lanes_with(item: Int) -> Int {
  claim 0 <= result <= lane_count

  var entry = item
  for at in 0..lane_count {
    if delegate(entry >> group_shift) != entry { return at }
    entry >>= group_shift
  }

  lane_count
}

// A hash picks it, since items that follow a pattern could leave out every one of a fixed choice.
inline fn delegate(group: Int) -> Int {
  hash = (u64.wrap(group) *% 0x9e37_79b9_7f4a_7c15) >> (64 - group_shift)
  (group <<% group_shift) | Int(hash)
}

// Returns the item that a lane's group stands for.
fn item_for(group: Int, lane: Int) -> Int {
  var entry = group
  for _ in 0..=lane { entry = delegate(entry) }
  entry
}

inline fn group_of(item: Int, lane: Int) -> Int { item >> (group_shift * (lane + 1)) }

// Counts the groups that a lane needs for items up to `capacity`.
fn group_count(capacity: Int, lane: Int) -> Int { group_of(capacity - 1, lane) + 1 }
