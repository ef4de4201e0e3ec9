// A queue of blocks in the order of their last use, in which every change takes constant time.

// The queue is a doubly linked ring. Node n + 1 is block n, and node 0 joins the two ends.
const ends: u32 = 0

// A node that isn't in the ring links to itself.
type Node { older: u32, newer: u32 }

pub type Recency { nodes: List<Node> }

pub fn Recency.new() -> Recency { Recency { nodes: [alone(ends)] } }

// Allows for this many blocks.
pub fn Recency.cover(edit self, block_count: Size) {
  while @nodes.size <= block_count { @nodes.push(alone(u32(@nodes.size))) }
}

pub fn Recency.oldest(self) -> Int? { block_of(@nodes[ends].newer) }

pub fn Recency.newest(self) -> Int? { block_of(@nodes[ends].older) }

// Returns the next newer block than this one, which has to be in the queue.
pub fn Recency.after(self, block: Int) -> Int? { block_of(@nodes[block + 1].newer) }

// Makes the block the newest, whether or not it was in the queue.
pub fn Recency.touch(edit self, block: Int) {
  @remove(block)
  node = u32(block + 1)
  older = replace(edit @nodes[ends].older, node)
  @nodes[older].newer = node
  @nodes[node] = Node { older, newer: ends }
}

// Does nothing if the block isn't in the queue.
pub fn Recency.remove(edit self, block: Int) {
  node = u32(block + 1)
  Node { older, newer } = replace(edit @nodes[node], alone(node))
  @nodes[older].newer = newer
  @nodes[newer].older = older
}

fn alone(node: u32) -> Node { Node { older: node, newer: node } }

fn block_of(node: u32) -> Int? {
  if node == ends { none } else { Int(node) - 1 }
}
