// What a caller has verified, and so which nodes it still needs.
//
// The server doesn't list a caller's nodes. Checking a block gives the caller both children of each
// node above that block, and checking an edition does the same for each node that the edition's end
// cuts through. So a few spans say which nodes are "opened", and the caller holds their children.
import ./spans { Span, SpanSet }
import ./tree { Block, Length, Node }

part resume_proofs, reply_proofs

pub type Knowledge {
  pub readonly edition: Length = 0,    // the newest that the caller has confirmed
  confirmed: SpanSet = SpanSet.new(),  // its blocks, and a cut at the end of each earlier edition
}
  // Nothing beyond the caller's edition is confirmed.
  claim every start: Size, end: Size {
    if @edition <= start < end { not @confirmed.meets(start, end) }
  }

pub fn Knowledge.new() -> Knowledge {
  // A new caller is taken to hold nothing.
  claim every node: Node { not result.holds(node, none) }

  Knowledge {}
}

// Whether the caller has both of the node's children, or as much of them as is in its edition.
//
// A block may also rely on those sent before it in the same reply, and `previous` is the last of
// them. It stands for them all, since they go up: a node that's above both an earlier one and the
// next is above the last too. reply_proofs.stet proves that this is enough.
fn Knowledge.has_opened(self, node: Node, previous: Block?) -> Bool {
  claim never panics

  (start, end) = (node.start(), node.end())
  node.is_cut_at(@edition)
    or (previous is some(block) and start <= block < end)
    or @confirmed.meets(start, end)
}

// Whether the caller has a verified checksum for the node.
pub spec fn Knowledge.holds(self, node: Node, previous: Block?) -> Bool {
  node.level < tree.top_level and node.end() <= @edition and @has_opened(node.parent(), previous)
}

// Whether the caller can work out the node's checksum from those that it holds and those in `sent`.
spec fn Knowledge.can_compute(self, node: Node, previous: Block?, sent: [Node]) -> Bool {
  decreases node.level

  if @holds(node, previous) or sent.has(node) { return true }
  node.level > 0
    and @can_compute(node.left(), previous, sent)
    and @can_compute(node.right(), previous, sent)
}

// Whether the node is beside the path above the block, where the caller hasn't been yet.
spec fn Knowledge.lacks_for(self, block: Length, node: Node, previous: Block?) -> Bool {
  node.level < tree.top_level
    and node.sibling().has_block(block)
    and not @has_opened(node.parent(), previous)
}

// The node that a caller reaches by combining a block with each of `sent` in turn. It's none unless
// each is the sibling of the node reached so far.
pub spec fn climb(block: Length, sent: [Node]) -> Node? {
  last = sent.last() else return tree.leaf(block)
  node = try climb(block, sent[..sent.size - 1])
  if node.level < tree.top_level and last == node.sibling() { node.parent() } else { none }
}

// ## Editions

// Returns the nodes that take the caller from its edition to one that's at least as long.
pub fn Knowledge.nodes_to_extend(self, length: Length) -> List<Node> {
  require length >= @edition

  // **Enough.** With these, the caller can compute each of the new edition's peaks, and so its
  // root.
  claim every peak: Node {
    if peak.is_largest_in(0, length) { @can_compute(peak, none, result) }
  }

  // **An extension.** They only stand for new blocks, so the rest of that root has to come from the
  // caller's own edition.
  claim every node in result { @edition <= node.start() and node.end() <= length }

  // **No more.** It neither holds any of them nor can compute one, and none comes twice.
  claim every node in result { not @can_compute(node, none, []) }
  claim tree.is_highest_first(result)

  nodes = tree.cover(@edition, length)
  prove every peak: Node {
    if peak.is_largest_in(0, length) { @can_compute(peak, none, nodes) }
  } by {
    cover_completes(self, length, nodes, peak)
  }

  prove every node in nodes { not @can_compute(node, none, []) } by { new_is_unknown(self, node) }

  nodes
}

// Returns false, and changes nothing, if the caller is at its quota of spans.
pub fn Knowledge.confirm_edition(edit self, length: Length) -> Bool {
  require length >= @edition

  spec before = old self
  spec sent = before.nodes_to_extend(length)

  claim if result { @edition == length } else { identical(self, before) and @confirmed.is_full() }

  // The caller is taken to hold what it held before and what it was sent, and nothing that it
  // couldn't compute from those.
  claim if result {
    every node: Node {
      if before.holds(node, none) or sent.has(node) { @holds(node, none) }
    }
  }

  claim every node: Node {
    if @holds(node, none) { before.can_compute(node, none, sent) }
  }

  if length == @edition { return true }
  if not @confirmed.add(Span { start: @edition, end: @edition }) { return false }
  @edition = length
  prove every node: Node {
    if @holds(node, none) { before.can_compute(node, none, sent) }
  } by {
    if not before.holds(node, none) { cover_completes(before, length, sent, node) }
  }

  true
}

// ## Blocks

// Returns the nodes to send with a block, from the lowest up.
pub fn Knowledge.nodes_for_block(self, block: Length, previous: Block?) -> List<Node> {
  require block < @edition

  claim never panics
  claim terminates

  // **Enough.** With these, the caller climbs from the block to a node that it has verified.
  claim climb(block, result) is some(top) and @holds(top, previous)

  // **No more.** It neither holds any of them nor can compute one, and all are in its edition.
  claim every node in result {
    not @can_compute(node, previous, []) and node.end() <= @edition
  }

  claim every node: Node { result.has(node) == @lacks_for(block, node, previous) }

  var node = tree.leaf(block), siblings = List<Node>()
  while not @has_opened(node.parent(), previous) {
    decreases tree.top_level - node.level
    invariant siblings.size == node.level  // One is sent for each level climbed.
    invariant climb(block, siblings) == some(node) and node.end() <= @edition

    // The caller lacks each one so far.
    invariant every sent in siblings {
      not @can_compute(sent, previous, []) and sent.end() <= @edition
    }

    invariant node.has_block(block)
    invariant every other: Node {
      siblings.has(other) == (other.level < node.level and @lacks_for(block, other, previous))
    }

    proof unopened_hides_children(self, node.sibling(), previous)
    prove every other: Node {
      if other.level == node.level and @lacks_for(block, other, previous) {
        other == node.sibling()
      }
    } by {
      tree.nodes_nest(node, other.sibling(), block)
    }

    siblings.push(node.sibling())
    node = node.parent()
  }

  prove every other: Node {
    if other.level >= node.level { not @lacks_for(block, other, previous) }
  } by {
    if @lacks_for(block, other, previous) { tree.nodes_nest(node.parent(), other.parent(), block) }
  }

  siblings
}

// Returns false, and changes nothing, if the caller is at its quota of spans.
pub fn Knowledge.confirm_blocks(edit self, blocks: Span) -> Bool {
  require blocks.start < blocks.end <= @edition

  claim if result {
    @edition == old @edition
  } else {
    identical(self, old self) and @confirmed.is_full()
  }

  // The caller is taken to hold just what a reply with these blocks left it with. What that is,
  // block by block, is in `a_block_has_just_the_nodes_needed`.
  spec checked = blocks_between(blocks.start, blocks.end)
  claim if result {
    every node: Node { @holds(node, none) == (old self).holds_after(node, checked) }
  }

  @confirmed.add(blocks)
}

// ## Lemmas

proof fn path_is_computed(
  known: Knowledge,
  block: Length,
  previous: Block?,
  sent: [Node],
  node: Node,
) {
  require node.has_block(block) and node.end() <= known.edition and sent.has(tree.leaf(block))
  require every other: Node {
    if known.lacks_for(block, other, previous) { sent.has(other) }
  }

  decreases node.level

  claim known.can_compute(node, previous, sent)

  if node.level > 0 {
    child = if node.left().has_block(block) { node.left() } else { node.right() }
    path_is_computed(known, block, previous, sent, child)
  }
}

proof fn unopened_hides_children(known: Knowledge, node: Node, previous: Block?) {
  require node.level < tree.top_level and not known.has_opened(node.parent(), previous)
  decreases node.level

  claim not known.can_compute(node, previous, [])

  if node.level > 0 { unopened_hides_children(known, node.left(), previous) }
}

proof fn new_is_unknown(known: Knowledge, node: Node) {
  require node.start() >= known.edition
  decreases node.level

  claim not known.can_compute(node, none, [])

  if node.level > 0 { new_is_unknown(known, node.left()) }
}

// A cover of the new blocks gives both children of each node that either edition's end cuts
// through.
proof fn cover_completes(known: Knowledge, length: Length, sent: [Node], node: Node) {
  require known.edition <= length
  require every other: Node {
    sent.has(other) == other.is_largest_in(known.edition, length)
  }

  require node.level < tree.top_level and node.end() <= length
  require node.parent().is_cut_at(known.edition) or node.parent().is_cut_at(length)
  decreases node.level

  claim known.can_compute(node, none, sent)

  if node.is_cut_at(known.edition) {
    cover_completes(known, length, sent, node.left())
    cover_completes(known, length, sent, node.right())
  }
}
