// A queue of blocks in the order of their last use, in which every change takes constant time.

// The queue is a doubly linked ring. Node n + 1 is block n, and node 0 joins the two ends.
const ends: u32 = 0

// A node that isn't in the ring links to itself.
type Node { older: u32, newer: u32 }

// When each node was last touched, counting from 1, or 0 if it isn't in the queue.
spec data Uses { times: List<Int>, latest: Int }

pub type Recency { nodes: List<Node>, uses: ProofOnly<Uses> }
  claim 1 <= @nodes.size <= 1 << 32
    and @uses.times.size == @nodes.size
    and @uses.times[0] == 0
    and @uses.latest >= 0
  claim every time in @uses.times { 0 <= time <= @uses.latest }
  claim every links in @nodes { links.older < @nodes.size and links.newer < @nodes.size }
  // The ring has the ends and the nodes that are in the queue, and its links agree both ways.
  claim every node, links in @nodes {
    if node == 0 or @uses.times[node] > 0 {
      (links.newer == 0 or @uses.times[links.newer] > @uses.times[node])
        and (links.older == 0 or @uses.times[links.older] > 0)
        and @nodes[links.newer].older == node
        and @nodes[links.older].newer == node
    } else {
      links.older == node and links.newer == node
    }
  }
  // No link skips a node.
  claim every node, links in @nodes {
    every other, time in @uses.times {
      if (node == 0 or @uses.times[node] > 0)
          and other != node
          and time > 0
          and time >= @uses.times[node] {
        links.newer != 0 and (links.newer == other or @uses.times[links.newer] < time)
      }
    }
  }

pub fn Recency.new() -> Recency {
  claim result.block_count() == 0

  Recency { nodes: [alone(ends)], uses: proof_only(Uses { times: [0], latest: 0 }) }
}

pub spec fn Recency.block_count(self) -> Int { @nodes.size - 1 }

// When the block was last touched, or 0 if it isn't in the queue.
pub spec fn Recency.last_use(self, block: Int) -> Int {
  claim 0 <= result <= @latest_use()

  if 0 <= block < @block_count() { @uses.times[block + 1] } else { 0 }
}

pub spec fn Recency.latest_use(self) -> Int { @uses.latest }

pub spec fn Recency.has(self, block: Int) -> Bool { @last_use(block) > 0 }

// Allows for this many blocks.
pub fn Recency.cover(edit self, block_count: Size) {
  claim @block_count() == max(block_count, (old self).block_count())
  claim every block in 0..@block_count() { @last_use(block) == (old self).last_use(block) }

  while @nodes.size <= block_count {
    @nodes.push(alone(u32(@nodes.size)))
    @uses = proof_only(Uses { ..@uses, times: @uses.times + [0] })
  }
}

pub fn Recency.oldest(self) -> Int? {
  claim @is_next(0, result)

  block_of(@nodes[ends].newer)
}

pub fn Recency.newest(self) -> Int? {
  claim result is none or result is some(newest) and @has(newest)
  claim every block in 0..@block_count() {
    if @has(block) {
      result is some(newest) and @last_use(block) <= @last_use(newest)
    }
  }

  block_of(@nodes[ends].older)
}

// Returns the next newer block than this one, which has to be in the queue.
pub fn Recency.after(self, block: Int) -> Int? {
  proved require 0 <= block < @block_count()
  claim if @has(block) { @is_next(@last_use(block), result) }
  claim never panics

  block_of(@nodes[block + 1].newer)
}

// Returns the oldest block that passes a test, if those that do are the newest ones. It searches
// back from the end, or from a `hint` that passes, if that's in the queue.
pub fn Recency.first_where(self, passes: pure fn(Int) -> Bool, hint: Int?) -> Int? {
  claim result is none or result is some(block) and @has(block)
  claim never panics
  claim terminates

  var node = ends
  if hint is some(block) and 0 <= block < @nodes.size - 1 and @nodes[block + 1].older != block + 1 {
    node = u32(block + 1)
  }

  while block_of(@nodes[node].older) is some(older) and passes(older) {
    invariant node < @nodes.size and (node == ends or @uses.times[node] > 0)
    decreases if node == ends { @uses.latest + 1 } else { @uses.times[node] }

    node = @nodes[node].older
  }

  block_of(node)
}

pub proof fn uses_differ(recency: Recency, block: Int) {
  require recency.has(block)
  claim every other in 0..recency.block_count() {
    other == block or recency.last_use(other) != recency.last_use(block)
  }
}

// Whether `next` is the block that was used soonest after `time`, or none if no block was.
pub spec fn Recency.is_next(self, time: Int, next: Int?) -> Bool {
  (next is none or next is some(found) and @last_use(found) > time)
    and every block in 0..@block_count() {
      if @last_use(block) > time { next is some(found) and @last_use(found) <= @last_use(block) }
    }
}

pub spec fn Recency.has_touched(self, block: Int, before: Recency) -> Bool {
  @block_count() == before.block_count() and every other in 0..@block_count() {
    @last_use(other)
      == if other == block { before.latest_use() + 1 } else { before.last_use(other) }
  }
}

pub spec fn Recency.has_removed(self, block: Int, before: Recency) -> Bool {
  @block_count() == before.block_count()
    and @latest_use() == before.latest_use()
    and every other in 0..@block_count() {
      @last_use(other) == if other == block { 0 } else { before.last_use(other) }
    }
}

pub spec fn Recency.has_added(self, block: Int, before: Recency) -> Bool {
  @block_count() == before.block_count()
    and every other in 0..@block_count() { @has(other) == (other == block or before.has(other)) }
}

// Makes the block the newest, whether or not it was in the queue.
pub fn Recency.touch(edit self, block: Int) {
  proved require 0 <= block < @block_count()
  claim @has_touched(block, old self)
  claim never panics

  @remove(block)
  node = u32(block + 1)
  older = replace(edit @nodes[ends].older, node)
  @nodes[older].newer = node
  @nodes[node] = Node { older, newer: ends }
  @uses = proof_only(
    Uses { times: @uses.times.with_item_at(node, @uses.latest + 1), latest: @uses.latest + 1 }
  )
}

// Adds a block just before `newer`, or else as the newest.
pub fn Recency.insert(edit self, block: Int, newer: Int?) {
  proved require 0 <= block < @block_count() and not @has(block)
  proved require newer is none or newer is some(other) and @has(other)
  claim @has_added(block, old self)
  claim never panics

  (node, next) = (u32(block + 1), if newer is some(other) { u32(other + 1) } else { ends })
  older = replace(edit @nodes[next].older, node)
  @nodes[older].newer = node
  @nodes[node] = Node { older, newer: next }
  spec time = if next == ends { @uses.latest + 1 } else { @uses.times[next] }
  spec times = @uses.times.map(other => if other >= time { other + 1 } else { other })
  @uses = proof_only(Uses { times: times.with_item_at(node, time), latest: @uses.latest + 1 })
}

// Does nothing if the block isn't in the queue.
pub fn Recency.remove(edit self, block: Int) {
  proved require 0 <= block < @block_count()
  claim @has_removed(block, old self)
  claim never panics

  node = u32(block + 1)
  Node { older, newer } = replace(edit @nodes[node], alone(node))
  @nodes[older].newer = newer
  @nodes[newer].older = older
  @uses = proof_only(Uses { ..@uses, times: @uses.times.with_item_at(node, 0) })
}

fn alone(node: u32) -> Node { Node { older: node, newer: node } }

fn block_of(node: u32) -> Int? {
  if node == ends { none } else { Int(node) - 1 }
}
