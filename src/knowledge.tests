// Each node is written as its level and its index.
fn names(nodes: [Node]) -> Text { nodes.map(node => "{node.level},{node.index}").join(" ") }

fn at_edition(length: Length) -> Knowledge {
  var knowledge = Knowledge.new()
  expect knowledge.confirm_edition(length)
  knowledge
}

test "a new caller needs an edition's peaks, and then the siblings between a block and its peak" {
  expect names(Knowledge.new().nodes_to_extend(13)) == "3,0 2,2 0,12"
  expect names(at_edition(13).nodes_for_block(5, no_blocks)) == "0,4 1,3 2,0"
  expect names(at_edition(13).nodes_for_block(9, no_blocks)) == "0,8 1,5"
  expect names(at_edition(13).nodes_for_block(12, no_blocks)) == ""
}

test "a block needs no node that came with, or was computed from, another" {
  var knowledge = at_edition(8)
  expect names(knowledge.nodes_for_block(6, Span { start: 5, end: 6 })) == "0,7"
  expect knowledge.confirm_blocks(Span { start: 5, end: 6 })
  expect [1, 4, 5, 6].map(block => names(knowledge.nodes_for_block(block, no_blocks)))
    == ["0,0 1,1", "", "", "0,7"]
}

test "the nodes that linked two editions aren't needed again" {
  var knowledge = at_edition(3)
  expect names(knowledge.nodes_to_extend(3)) == ""
  expect names(knowledge.nodes_to_extend(8)) == "2,1 0,3"
  expect knowledge.confirm_edition(8)
  expect [0, 2, 3, 4].map(block => names(knowledge.nodes_for_block(block, no_blocks)))
    == ["0,1", "", "", "0,5 1,3"]
}

test "the longest edition" {
  expect at_edition(tree.max_length).nodes_for_block(0, no_blocks).size == 47
  expect at_edition(tree.max_length).nodes_for_block(tree.max_length - 1, no_blocks).size == 0
}
