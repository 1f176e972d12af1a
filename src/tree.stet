// The shape of the checksum tree, which doesn't depend on what the blocks hold.
//
// A node covers a run of blocks whose size is a power of two, and it exists once its last block
// does. An edition is covered by its peaks, which are the largest nodes that fit in it:
//
//     level 2          (2,0)
//     level 1    (1,0)       (1,1)       (1,2)
//     level 0  0       1   2       3   4       5   6     The peaks of 7 are (2,0), (1,2) and (0,6).
//
// So a node is the same in every edition that has it, and only the roots differ.

pub const top_level = 48

// A number of blocks, or a position between two of them. No disk comes near the limit, which keeps
// the top node out of every edition, so that each node in one has a parent.
pub const max_length = (1 << top_level) - 1
pub type Length = Int where 0 <= it <= max_length

// A block's number.
pub type Block = Int where 0 <= it < max_length

type Level = Int where 0 <= it <= top_level

pub data Node { level: Level, index: Length } where index < 1 << (top_level - level)

pub fn leaf(block: Length) -> Node { Node { level: 0, index: block } }

// The first block under the node.
pub fn Node.start(self) -> Size {
  claim never panics
  claim result == @index * (1 << @level)

  @index * (1 << @level)
}

// The position after the last block under the node.
pub fn Node.end(self) -> Size {
  claim never panics
  claim result == @start() + (1 << @level)

  (@index + 1) * (1 << @level)
}

pub fn Node.is_cut_at(self, position: Length) -> Bool { @start() < position < @end() }

pub fn Node.is_left_child(self) -> Bool { @index % 2 == 0 }

pub fn Node.parent(self) -> Node {
  require @level < top_level

  claim never panics
  claim result.start() == if @is_left_child() { @start() } else { @start() - (1 << @level) }
  claim result.end() == if @is_left_child() { @end() + (1 << @level) } else { @end() }

  Node { level: @level + 1, index: @index / 2 }
}

pub fn Node.sibling(self) -> Node {
  require @level < top_level

  claim never panics

  Node { level: @level, index: if @is_left_child() { @index + 1 } else { @index - 1 } }
}

// These two are only for claims, since the server only ever climbs.
pub spec fn Node.left(self) -> Node {
  require @level > 0

  claim result.parent() == self and result.start() == @start()

  Node { level: @level - 1, index: 2 * @index }
}

pub spec fn Node.right(self) -> Node {
  require @level > 0

  claim result.parent() == self and result.start() == @left().end() and result.end() == @end()

  Node { level: @level - 1, index: 2 * @index + 1 }
}

pub spec fn Node.has_block(self, block: Int) -> Bool { @start() <= block < @end() }

// Whether the node lies between two positions, and its parent doesn't.
pub spec fn Node.is_largest_in(self, start: Int, end: Int) -> Bool {
  @level < top_level
    and start <= @start()
    and @end() <= end
    and not (start <= @parent().start() and @parent().end() <= end)
}

// Whether the nodes go down by level, and from left to right within one. So none comes twice.
pub spec fn is_highest_first(nodes: [Node]) -> Bool {
  every i in 0..nodes.size {
    every j in i + 1..nodes.size {
      nodes[i].level > nodes[j].level
        or (nodes[i].level == nodes[j].level and nodes[i].index < nodes[j].index)
    }
  }
}

// Returns the fewest nodes that cover just the blocks between two positions, the highest first.
pub fn cover(start: Length, end: Length) -> List<Node> {
  claim every node: Node { result.has(node) == node.is_largest_in(start, end) }
  claim is_highest_first(result)

  var nodes = List<Node>()
  for level in reverse 0..top_level {
    invariant every node: Node {
      nodes.has(node) == (node.level >= level and node.is_largest_in(start, end))
    }

    // Of this level's nodes that fit, only the first and the last can lack a sibling that fits too.
    first = start.ceil_div(1 << level)
    last = end / (1 << level) - 1
    if first > last { continue }
    if first % 2 == 1 { nodes.push(Node { level, index: first }) }
    if last % 2 == 0 { nodes.push(Node { level, index: last }) }
  }

  nodes
}

// Returns an edition's peaks, from left to right.
pub fn peaks(length: Length) -> List<Node> {
  claim every node: Node { result.has(node) == node.is_largest_in(0, length) }
  claim every i in 0..result.size {
    every j in i + 1..result.size { result[i].end() <= result[j].start() }
  }

  nodes = cover(0, length)
  prove every i in 0..nodes.size {
    every j in i + 1..nodes.size { nodes[i].end() <= nodes[j].start() }
  } by {
    higher_peak_is_earlier(nodes[i], nodes[j], length)
  }

  nodes
}

proof fn higher_peak_is_earlier(first: Node, second: Node, length: Length) {
  require first.is_largest_in(0, length) and second.is_largest_in(0, length)
  require first.level > second.level or (first.level == second.level and first.index < second.index)

  claim first.end() <= second.start()

  if first.level > second.level and second.start() < first.end() {
    holder = Node { level: first.level, index: second.start() / (1 << first.level) }
    nodes_nest(second.parent(), holder, second.start())
  }
}

// Two nodes that have a block in common lie one inside the other.
pub proof fn nodes_nest(inner: Node, outer: Node, block: Length) {
  require inner.has_block(block) and outer.has_block(block) and inner.level <= outer.level
  decreases outer.level - inner.level

  claim outer.start() <= inner.start() and inner.end() <= outer.end()
  claim if inner.level == outer.level { inner == outer }

  if inner.level < outer.level { nodes_nest(inner.parent(), outer, block) }
}
