// Only for proofs and tests: a caller that resumes is taken to hold just what it held before.
part of knowledge

// README.md's number. It isn't taken from the quota, so that lowering the quota breaks the proof.
const promised_requests = 100_000

type Confirmation = edition(Length) | blocks(Span)

// Whether checking that edition, or those blocks, gave the caller the node's children.
spec fn Confirmation.opens(self, node: Node) -> Bool {
  match self {
    :edition(length) => node.is_cut_at(length)
    :blocks(run) => run.meets(node.start(), node.end())
  }
}

spec fn confirms_block(confirmations: [Confirmation], block: Int) -> Bool {
  any it in confirmations { it is :blocks(run) and run.start <= block < run.end }
}

// Whether no edition that's confirmed is longer than this, which is one of them or the empty one.
spec fn is_newest(confirmations: [Confirmation], newest: Length) -> Bool {
  (newest == 0 or confirmations.has(:edition(newest))) and every it in confirmations {
    if it is :edition(length) { length <= newest }
  }
}

// README.md's order: the editions, oldest first, and then runs of their blocks in any order.
spec fn is_in_resuming_order(confirmations: [Confirmation], newest: Length) -> Bool {
  every j, it in confirmations {
    match it {
      :edition(length) => every i in 0..j {
        confirmations[i] is :edition(older) and older <= length
      }
      :blocks(run) => run.start < run.end <= newest
    }
  }
}

spec fn has_no_empty_run(confirmations: [Confirmation]) -> Bool {
  every it in confirmations {
    if it is :blocks(run) { run.start < run.end }
  }
}

// Whether `all` has each block and edition that `others` has. It needn't have an edition if it has
// the block just before or just after that edition's end.
spec fn includes(all: [Confirmation], others: [Confirmation]) -> Bool {
  (every block: Int {
    if confirms_block(others, block) { confirms_block(all, block) }
  })
    and every it in others {
      if it is :edition(length) {
        all.has(it) or confirms_block(all, length - 1) or confirms_block(all, length)
      }
    }
}

// Returns the server's picture of a new caller that confirms all these, or none if one is refused.
fn after_confirming(confirmations: [Confirmation]) -> Knowledge? {
  claim never panics
  claim result is none or has_no_empty_run(confirmations)

  // Only what was confirmed matters, and not the order.
  claim if result is some(known) {
    is_newest(confirmations, known.edition) and every node: Node {
      known.has_opened(node, none) == any it in confirmations { it.opens(node) }
    }
  }

  claim every newest: Length {
    if is_newest(confirmations, newest)
        and is_in_resuming_order(confirmations, newest)
        and confirmations.size <= promised_requests {
      result is not none
    }
  }

  var known = Knowledge.new()
  for done, next in confirmations {
    invariant is_newest(confirmations[..done], known.edition) and known.confirmed.size() <= done

    is_accepted = match next {
      :edition(length) => length >= known.edition and known.confirm_edition(length)
      :blocks(run) => run.start < run.end <= known.edition and known.confirm_blocks(run)
    }

    if not is_accepted { return none }
  }

  known
}

// `past` is all that a caller confirmed on one connection, and `again` is what it says on the next.
pub proof fn resuming_restores_a_caller(
  past: [Confirmation],
  before: Knowledge,
  again: [Confirmation],
) {
  require after_confirming(past) is some(known) and identical(known, before)
  require is_newest(again, before.edition) and is_in_resuming_order(again, before.edition)
  require again.size <= promised_requests
  require includes(again, past) and includes(past, again)

  claim after_confirming(again) is some(after)
    and after.edition == before.edition
    and every node: Node { after.holds(node, none) == before.holds(node, none) }

  prove every node: Node {
    (any it in again { it.opens(node) }) == any it in past { it.opens(node) }
  } by {
    more_opens_more(again, past, node)
    more_opens_more(past, again, node)
  }
}

proof fn more_opens_more(all: [Confirmation], others: [Confirmation], node: Node) {
  require includes(all, others) and has_no_empty_run(others)

  claim if any it in others { it.opens(node) } {
    any it in all { it.opens(node) }
  }

  prove every other in others {
    if other.opens(node) {
      any it in all { it.opens(node) }
    }
  } by {
    if other is :blocks(run) { prove confirms_block(others, max(run.start, node.start())) }
  }
}
