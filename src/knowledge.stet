// What a caller has verified, and so which nodes it still needs.
//
// The server doesn't list a caller's nodes. Checking a block gives the caller both children of each
// node above that block, and checking an edition does the same for each node that the edition's end
// cuts through. So a few spans say which nodes are "opened", and the caller holds their children.
import ./spans { Span, SpanSet }
import ./tree { Length, Node }

pub type Knowledge {
  pub readonly edition: Length = 0,    // the newest that the caller has confirmed
  confirmed: SpanSet = SpanSet.new(),  // its blocks, and a cut at the end of each earlier edition
}

pub fn Knowledge.new() -> Knowledge { Knowledge {} }

// This meets no node, where any other empty span would be a cut.
const no_blocks = Span { start: 0, end: 0 }

// A block may rely on those before it in the same reply, which the functions below call `earlier`.
pub fn blocks_before(block: Length, reply: Span) -> Span {
  require reply.start <= block

  if block == reply.start { no_blocks } else { Span { start: reply.start, end: block } }
}

// Whether the caller has both of the node's children, or as much of them as is in its edition.
fn Knowledge.has_opened(self, node: Node, earlier: Span) -> Bool {
  claim never panics

  (start, end) = (node.start(), node.end())
  start < @edition < end or earlier.meets(start, end) or @confirmed.meets(start, end)
}

// ## Editions

// Returns the nodes that take the caller from its edition to one that's at least as long.
pub fn Knowledge.nodes_to_extend(self, length: Length) -> List<Node> {
  require length >= @edition

  tree.cover(@edition, length)
}

// Returns false, and changes nothing, if the caller is at its quota of spans.
pub fn Knowledge.confirm_edition(edit self, length: Length) -> Bool {
  require length >= @edition

  if length == @edition { return true }
  if not @confirmed.add(Span { start: @edition, end: @edition }) { return false }
  @edition = length
  true
}

// ## Blocks

// Returns the nodes to send with a block, from the lowest up.
pub fn Knowledge.nodes_for_block(self, block: Length, earlier: Span) -> List<Node> {
  require block < @edition

  var node = tree.leaf(block), siblings = List<Node>()
  while not @has_opened(node.parent(), earlier) {
    siblings.push(node.sibling())
    node = node.parent()
  }

  siblings
}

// Returns false, and changes nothing, if the caller is at its quota of spans.
pub fn Knowledge.confirm_blocks(edit self, blocks: Span) -> Bool {
  require blocks.start < blocks.end <= @edition

  @confirmed.add(blocks)
}
