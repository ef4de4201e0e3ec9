// A list of distinct small numbers, called items, in which every change takes constant time. What
// the items stand for, and what their order means, is up to the caller.

// The list is a doubly linked ring. Node n + 1 is item n, and node 0 joins the two ends.
const ends: u32 = 0

// A node that isn't in the ring links to itself.
type Node { previous: u32, next: u32 }

// Proofs follow the order by giving each node a key. Keys rise from the first node to the last, and
// a node that isn't in the list has 0. No key is above `highest`.
spec data Keys { by_node: List<Int>, highest: Int }

pub type LinkedList { nodes: List<Node>, keys: ProofOnly<Keys> }
  claim 1 <= @nodes.size <= 1 << 32
    and @keys.by_node.size == @nodes.size
    and @keys.by_node[0] == 0
    and @keys.highest >= 0
  claim every key in @keys.by_node { 0 <= key <= @keys.highest }
  claim every links in @nodes { links.previous < @nodes.size and links.next < @nodes.size }
  // The ring has the ends and the nodes that are in the list, and its links agree both ways.
  claim every node, links in @nodes {
    if node == 0 or @keys.by_node[node] > 0 {
      (links.next == 0 or @keys.by_node[links.next] > @keys.by_node[node])
        and (links.previous == 0 or @keys.by_node[links.previous] > 0)
        and @nodes[links.next].previous == node
        and @nodes[links.previous].next == node
    } else {
      links.previous == node and links.next == node
    }
  }
  // No link skips a node.
  claim every node, links in @nodes {
    every other, key in @keys.by_node {
      if (node == 0 or @keys.by_node[node] > 0)
          and other != node
          and key > 0
          and key >= @keys.by_node[node] {
        links.next != 0 and (links.next == other or @keys.by_node[links.next] < key)
      }
    }
  }

pub fn LinkedList.new() -> LinkedList {
  claim result.capacity() == 0

  LinkedList { nodes: [alone(ends)], keys: proof_only(Keys { by_node: [0], highest: 0 }) }
}

// Any number from 0 up to this can be an item.
pub spec fn LinkedList.capacity(self) -> Int { @nodes.size - 1 }

// It's greater for a later item, and 0 for one that isn't in the list.
pub spec fn LinkedList.key(self, item: Int) -> Int {
  claim 0 <= result <= @highest_key()

  if 0 <= item < @capacity() { @keys.by_node[item + 1] } else { 0 }
}

pub spec fn LinkedList.highest_key(self) -> Int { @keys.highest }

pub spec fn LinkedList.has(self, item: Int) -> Bool { @key(item) > 0 }

// It falls with each step toward the end of the list, which is none.
pub spec fn LinkedList.distance_to_end(self, from: Int?) -> Int {
  if from is some(item) { @highest_key() + 1 - @key(item) } else { 0 }
}

// Allows for items up to `capacity`.
pub fn LinkedList.cover(edit self, capacity: Size) {
  claim @capacity() == max(capacity, (old self).capacity())
  claim every item in 0..@capacity() { @key(item) == (old self).key(item) }

  while @nodes.size <= capacity {
    @nodes.push(alone(u32(@nodes.size)))
    @keys = proof_only(Keys { ..@keys, by_node: @keys.by_node + [0] })
  }
}

pub fn LinkedList.first(self) -> Int? {
  claim @is_next(0, result)

  item_at(@nodes[ends].next)
}

pub fn LinkedList.last(self) -> Int? {
  claim result is none or result is some(last) and @has(last)
  claim every item in 0..@capacity() {
    if @has(item) { result is some(last) and @key(item) <= @key(last) }
  }

  item_at(@nodes[ends].previous)
}

// Returns the item that follows this one, which has to be in the list.
pub fn LinkedList.after(self, item: Int) -> Int? {
  proved require 0 <= item < @capacity()
  claim if @has(item) { @is_next(@key(item), result) }
  claim never panics

  item_at(@nodes[item + 1].next)
}

// Returns the first item that passes a test, if those that do are the last ones. It searches back
// from the end, or from a `hint` that passes, if that's in the list.
pub fn LinkedList.first_where(self, passes: pure fn(Int) -> Bool, hint: Int?) -> Int? {
  claim result is none or result is some(item) and @has(item)
  claim never panics
  claim terminates

  var node = ends
  if hint is some(item) and 0 <= item < @nodes.size - 1 and @nodes[item + 1].previous != item + 1 {
    node = u32(item + 1)
  }

  while item_at(@nodes[node].previous) is some(earlier) and passes(earlier) {
    invariant node < @nodes.size and (node == ends or @keys.by_node[node] > 0)
    decreases if node == ends { @keys.highest + 1 } else { @keys.by_node[node] }

    node = @nodes[node].previous
  }

  item_at(node)
}

pub proof fn keys_differ(list: LinkedList, item: Int) {
  require list.has(item)
  claim every other in 0..list.capacity() { other == item or list.key(other) != list.key(item) }
}

// Whether `next` is the first item whose key is above this one, or none if there's no such item.
pub spec fn LinkedList.is_next(self, key: Int, next: Int?) -> Bool {
  (next is none or next is some(found) and @key(found) > key) and every item in 0..@capacity() {
    if @key(item) > key { next is some(found) and @key(found) <= @key(item) }
  }
}

pub spec fn LinkedList.has_put_last(self, item: Int, before: LinkedList) -> Bool {
  @capacity() == before.capacity() and every other in 0..@capacity() {
    @key(other) == if other == item { before.highest_key() + 1 } else { before.key(other) }
  }
}

pub spec fn LinkedList.has_removed(self, item: Int, before: LinkedList) -> Bool {
  @capacity() == before.capacity()
    and @highest_key() == before.highest_key()
    and every other in 0..@capacity() {
      @key(other) == if other == item { 0 } else { before.key(other) }
    }
}

pub spec fn LinkedList.has_added(self, item: Int, before: LinkedList) -> Bool {
  @capacity() == before.capacity()
    and every other in 0..@capacity() { @has(other) == (other == item or before.has(other)) }
}

// Makes the item the last, whether or not it was in the list.
pub fn LinkedList.put_last(edit self, item: Int) {
  proved require 0 <= item < @capacity()
  claim @has_put_last(item, old self)
  claim never panics

  @remove(item)
  node = u32(item + 1)
  previous = replace(edit @nodes[ends].previous, node)
  @nodes[previous].next = node
  @nodes[node] = Node { previous, next: ends }
  spec key = @keys.highest + 1
  @keys = proof_only(Keys { by_node: @keys.by_node.with_item_at(node, key), highest: key })
}

// Adds an item just before `later`, or else as the last.
pub fn LinkedList.insert(edit self, item: Int, later: Int?) {
  proved require 0 <= item < @capacity() and not @has(item)
  proved require later is none or later is some(other) and @has(other)
  claim @has_added(item, old self)
  claim never panics

  (node, next) = (u32(item + 1), if later is some(other) { u32(other + 1) } else { ends })
  previous = replace(edit @nodes[next].previous, node)
  @nodes[previous].next = node
  @nodes[node] = Node { previous, next }
  spec key = if next == ends { @keys.highest + 1 } else { @keys.by_node[next] }
  spec shifted = @keys.by_node.map(other => if other >= key { other + 1 } else { other })
  @keys = proof_only(Keys { by_node: shifted.with_item_at(node, key), highest: @keys.highest + 1 })
}

// Does nothing if the item isn't in the list.
pub fn LinkedList.remove(edit self, item: Int) {
  proved require 0 <= item < @capacity()
  claim @has_removed(item, old self)
  claim never panics

  node = u32(item + 1)
  Node { previous, next } = replace(edit @nodes[node], alone(node))
  @nodes[previous].next = next
  @nodes[next].previous = previous
  @keys = proof_only(Keys { ..@keys, by_node: @keys.by_node.with_item_at(node, 0) })
}

fn alone(node: u32) -> Node { Node { previous: node, next: node } }

fn item_at(node: u32) -> Int? {
  if node == ends { none } else { Int(node) - 1 }
}
