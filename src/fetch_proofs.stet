// Only proofs: the reply to a fetch, whichever of its blocks are skipped.
part of reading

// The blocks between two positions that a caller is sent, and so can check.
spec fn blocks_sent(register: Register, limit: Limit, start: Length, end: Length) -> [Block] {
  decreases end

  claim every block: Block {
    result.has(block) == (start <= block < end and not is_skipped(register, limit, block))
  }

  claim every block in result { block <= result[result.size - 1] < end }
  claim result.last() == last_sent(register, limit, none, start, end)

  if end <= start { return [] }
  earlier = blocks_sent(register, limit, start, end - 1)
  if is_skipped(register, limit, end - 1) { earlier } else { earlier + [end - 1] }
}

// A block never relies on one that was skipped, nor gets a node again because one was.
pub proof fn a_fetch_has_just_the_nodes_needed(
  register: Register,
  known: Knowledge,
  limit: Limit,
  first: Length,
  block: Block,
  node: Node,
) {
  require first <= block < known.edition

  spec checked = blocks_sent(register, limit, first, block)
  spec previous = last_sent(register, limit, none, first, block)
  spec sent = known.nodes_for_block(block, previous)

  // **Enough.** With these, the caller climbs from the block to a node that it has verified.
  claim knowledge.climb(block, sent) is some(top) and known.holds_after(top, checked)

  // **No more.** It neither holds any of them nor can compute one.
  claim if sent.has(node) { not known.can_compute_after(node, checked, []) }

  knowledge.a_block_has_just_the_nodes_needed(known, checked, block, node)
}

// Two batches in a row are the same as one that covers them both.
pub proof fn a_fetch_batch_can_end_anywhere(
  register: Register,
  known: Knowledge,
  limit: Limit,
  previous: Block?,
  start: Length,
  middle: Length,
  end: Length,
) {
  require start <= middle <= end <= known.edition
  decreases end

  spec carried = last_sent(register, limit, previous, start, middle)

  claim last_sent(register, limit, previous, start, end)
    == last_sent(register, limit, carried, middle, end)

  claim reply_part(register, known, limit, previous, start, end)
    == reply_part(register, known, limit, previous, start, middle)
      + reply_part(register, known, limit, carried, middle, end)

  if middle < end {
    a_fetch_batch_can_end_anywhere(register, known, limit, previous, start, middle, end - 1)
  }
}
