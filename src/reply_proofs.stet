// Only proofs: the nodes of any reply, even one with gaps from a history or from a limit.
//
// The server only remembers the last block that it sent. These claims go by all that it has sent so
// far, which they call `checked`, and by none that was passed over.
part of knowledge

spec fn Knowledge.has_opened_after(self, node: Node, checked: [Block]) -> Bool {
  @has_opened(node, none) or any block in checked { node.has_block(block) }
}

pub spec fn Knowledge.holds_after(self, node: Node, checked: [Block]) -> Bool {
  node.level < tree.top_level
    and node.end() <= @edition
    and @has_opened_after(node.parent(), checked)
}

pub spec fn Knowledge.can_compute_after(self, node: Node, checked: [Block], sent: [Node]) -> Bool {
  decreases node.level

  if @holds_after(node, checked) or sent.has(node) { return true }
  node.level > 0
    and @can_compute_after(node.left(), checked, sent)
    and @can_compute_after(node.right(), checked, sent)
}

spec fn leads_up_to(checked: [Block], block: Block) -> Bool {
  every earlier in checked { earlier <= checked[checked.size - 1] < block }
}

// The blocks of a run, in the order in which a reply with no limit sends them.
spec fn blocks_between(start: Length, end: Length) -> [Block] {
  decreases end

  claim every block: Block { result.has(block) == (start <= block < end) }

  // So the proof below applies to each block of a run in turn.
  claim if end < tree.max_length { leads_up_to(result, end) }

  if end <= start { [] } else { blocks_between(start, end - 1) + [end - 1] }
}

pub proof fn a_block_has_just_the_nodes_needed(
  known: Knowledge,
  checked: [Block],
  block: Block,
  node: Node,
) {
  require leads_up_to(checked, block) and block < known.edition

  spec sent = known.nodes_for_block(block, checked.last())

  // **Enough.** With these, the caller climbs from the block to a node that it has verified.
  claim climb(block, sent) is some(top) and known.holds_after(top, checked)

  // **No more.** It neither holds any of them nor can compute one.
  claim if sent.has(node) { not known.can_compute_after(node, checked, []) }

  // Afterward it's taken to hold what it held before and what came with the block, and nothing that
  // it couldn't compute from those and the block itself.
  claim if known.holds_after(node, checked) or sent.has(node) {
    known.holds_after(node, checked + [block])
  }

  claim if known.holds_after(node, checked + [block]) {
    known.can_compute_after(node, checked, sent + [tree.leaf(block)])
  }

  if sent.has(node) { unopened_hides_children_after(known, node, checked) }
  if known.holds_after(node, checked + [block]) and node.has_block(block) {
    path_is_computed(known, block, checked.last(), sent + [tree.leaf(block)], node)
    all_give_as_much(known, node, checked, sent + [tree.leaf(block)])
  }
}

proof fn unopened_hides_children_after(known: Knowledge, node: Node, checked: [Block]) {
  require node.level < tree.top_level and not known.has_opened_after(node.parent(), checked)
  decreases node.level

  claim not known.can_compute_after(node, checked, [])

  if node.level > 0 { unopened_hides_children_after(known, node.left(), checked) }
}

// What can be computed after the last block can be computed after them all.
proof fn all_give_as_much(known: Knowledge, node: Node, checked: [Block], sent: [Node]) {
  decreases node.level

  claim if known.can_compute(node, checked.last(), sent) {
    known.can_compute_after(node, checked, sent)
  }

  if node.level > 0 {
    all_give_as_much(known, node.left(), checked, sent)
    all_give_as_much(known, node.right(), checked, sent)
  }
}
