// Only proofs: what a caller gets when it checks a block as README.md says.
//
// knowledge.stet shows that a block's nodes lead to a node that the caller has. This shows that
// their checksums lead to that node's checksum too, so that an undamaged block is never rejected.
import ./checksum { Checksum }
import ./knowledge { Knowledge }
import ./register { Register }
import ./tree { Block, Length, Node }

// The checksum that a caller reaches by combining a block's own with each of `sent` in turn.
spec fn checksum_reached(register: Register, block: Length, sent: [Node]) -> Checksum {
  last = sent.last() else return checksum.expected_block(register.stored_record(block))
  below = checksum_reached(register, block, sent[..sent.size - 1])
  beside = register.stored_checksum(last)
  if last.is_left_child() {
    checksum.expected_pair(beside, below)
  } else {
    checksum.expected_pair(below, beside)
  }
}

pub proof fn a_block_checks_out(
  register: Register,
  known: Knowledge,
  block: Length,
  previous: Block?,
) {
  require register.is_sound() and block < known.edition <= register.length

  spec sent = known.nodes_for_block(block, previous)

  claim knowledge.climb(block, sent) is some(top)
    and known.holds(top, previous)
    and checksum_reached(register, block, sent) == register.stored_checksum(top)

  if knowledge.climb(block, sent) is some(top) {
    checksums_follow_a_climb(register, block, sent, top)
  }
}

proof fn checksums_follow_a_climb(register: Register, block: Length, sent: [Node], top: Node) {
  require register.is_sound() and knowledge.climb(block, sent) == some(top)
  require top.end() <= register.length
  decreases sent.size

  claim checksum_reached(register, block, sent) == register.stored_checksum(top)

  if sent.size > 0 and knowledge.climb(block, sent[..sent.size - 1]) is some(child) {
    checksums_follow_a_climb(register, block, sent[..sent.size - 1], child)
  }
}
