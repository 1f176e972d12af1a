// Each node is written as its level and its index.
fn names(nodes: [Node]) -> Text { nodes.map(node => "{node.level},{node.index}").join(" ") }

fn at_edition(length: Length) -> Knowledge {
  var knowledge = Knowledge.new()
  expect knowledge.confirm_edition(length)
  knowledge
}

test "a new caller needs an edition's peaks, and then the siblings between a block and its peak" {
  expect names(Knowledge.new().nodes_to_extend(13)) == "3,0 2,2 0,12"
  expect names(at_edition(13).nodes_for_block(5, none)) == "0,4 1,3 2,0"
  expect names(at_edition(13).nodes_for_block(9, none)) == "0,8 1,5"
  expect names(at_edition(13).nodes_for_block(12, none)) == ""
}

test "a block needs no node that came with, or was computed from, another" {
  var knowledge = at_edition(8)
  expect names(knowledge.nodes_for_block(6, 5)) == "0,7"
  expect knowledge.confirm_blocks(Span { start: 5, end: 6 })
  expect [1, 4, 5, 6].map(block => names(knowledge.nodes_for_block(block, none)))
    == ["0,0 1,1", "", "", "0,7"]
}

test "the nodes that linked two editions aren't needed again" {
  var knowledge = at_edition(3)
  expect names(knowledge.nodes_to_extend(3)) == ""
  expect names(knowledge.nodes_to_extend(8)) == "2,1 0,3"
  expect knowledge.confirm_edition(8)
  expect [0, 2, 3, 4].map(block => names(knowledge.nodes_for_block(block, none)))
    == ["0,1", "", "", "0,5 1,3"]
}

test "the longest edition" {
  expect at_edition(tree.max_length).nodes_for_block(0, none).size == 47
  expect at_edition(tree.max_length).nodes_for_block(tree.max_length - 1, none).size == 0
}

// ## Resuming

test "a caller that resumes needs the same nodes, though its runs are joined and in another order" {
  past: List<Confirmation> = [
    :edition(3),
    :blocks(Span { start: 1, end: 2 }),
    :edition(11),
    :blocks(Span { start: 2, end: 3 }),
    :edition(16),
    :blocks(Span { start: 14, end: 15 }),
  ]
  again: List<Confirmation> = [
    :edition(11),
    :edition(16),
    :blocks(Span { start: 14, end: 15 }),
    :blocks(Span { start: 1, end: 3 }),
  ]

  known = after_confirming(each(past, again)) else panic("it was refused")
  expect [0, 3, 4, 8, 10, 12].map(block => names(known.nodes_for_block(block, none)))
    == ["", "", "0,5 1,3", "0,9", "", "0,13"]
}

test "a caller that has followed more editions than the quota resumes by leaving them out" {
  newest = spans.max_spans + 1
  editions = List.filled_by(newest, i => Confirmation.edition(i + 1))
  all_blocks = Confirmation.blocks(Span { start: 0, end: newest })

  // Each edition's block takes up the cut before it, so the first connection stays at one span.
  followed = List.filled_by(2 * newest, i => {
    if i % 2 == 0 { editions[i / 2] } else { :blocks(Span { start: i / 2, end: i / 2 + 1 }) }
  })

  before = after_confirming(followed) else panic("it was refused")
  expect after_confirming(editions + [all_blocks]) is none
  expect after_confirming([:edition(newest), all_blocks]) == before
}
