// The exact replies to FETCH.
import server/scenarios
import ./helpers/calls { expect_final_refusal, send }
import ./helpers/deeds
import ./helpers/trees

with scenarios

test "each block comes after the nodes that it needs, and no node comes twice in a reply" {
  trees.with_both_editions(() => {
    expect send("notary", "CONFIRM {trees.edition_5}") == "OK\n"
    expect send("notary", "FETCH 0 5\n")
      == "NODE 0 1 95ee6d5e311abdf6\nNODE 1 1 20a5155cf094bc14\n{trees.block_0}{trees.block_1}"
        + "NODE 0 3 203d543ebb2baeb4\n{trees.block_2}{trees.block_3}{trees.block_4}END\n"
  })
}

test "a later reply leaves out nodes only once they are confirmed" {
  trees.with_both_editions(() => {
    expect send("notary", "CONFIRM {trees.edition_5}") == "OK\n"
    whole = "NODE 0 3 203d543ebb2baeb4\nNODE 1 0 5e94fd16cf48efcb\n{trees.block_2}END\n"
    expect send("notary", "FETCH 2 1\nFETCH 2 1\n") == "{whole}{whole}"
    expect send("notary", "CONFIRM BLOCKS 2 1\n") == "OK\n"
    expect send("notary", "FETCH 1 3\n")
      == "NODE 0 0 21ee0714614c9af6\n{trees.block_1}{trees.block_2}{trees.block_3}END\n"
  })
}

test "blocks beyond the caller's edition are refused" {
  trees.with_both_editions(() => {
    expect send("notary", "FETCH 0 1\n") == "ERR range\n"
    expect send("notary", "CONFIRM {trees.edition_3}") == "OK\n"
    expect send("notary", "FETCH 2 2\nCONFIRM BLOCKS 2 2\n") == "ERR range\nERR range\n"
    expect send("notary", "FETCH 2 1\n") == "{trees.block_2}END\n"
  })
}

// ## Skipping large records

test "a block is skipped just when it's over the limit of that same request" {
  deeds.with_edition(13, () => {
    beginning = "NODE 0 11 908422cfb6e2d3d4\n{deeds.node_8_to_9}{deeds.block_10}"
    for limit in ["1000", "1048575"] {
      expect send("notary", "FETCH 10 3 {limit}\n")
        == "{beginning}{deeds.skipped_11}{deeds.block_12}END\n"
    }

    for limit in ["", " 1048576", " 281474976710655"] {
      expect send("notary", "FETCH 10 3{limit}\n")
        == "{beginning}{deeds.block_11}{deeds.block_12}END\n"
    }
  })
}

test "a reply ends in END, even if its last block or every block is skipped" {
  deeds.with_edition(13, () => {
    expect send("notary", "FETCH 2 2 9\n")
      == "NODE 0 3 8ac9264065177c59\nNODE 1 0 4952c9c9de49564e\nNODE 2 1 dd92dea55119fc79\n"
        + "BLOCK 2 9\n7/1 grant\nSKIPPED 3 13\nEND\n"
    expect send("notary", "FETCH 2 2 8\n") == "SKIPPED 2 9\nSKIPPED 3 13\nEND\n"
  })
}

test "a skipped block can be fetched later, and a history skips nothing" {
  deeds.with_edition(13, () => {
    expect send("notary", "FETCH 10 3 0\n")
      == "SKIPPED 10 8\n{deeds.skipped_11}{deeds.block_12}END\n"
    expect send("notary", "FETCH 11 1\n")
      == "NODE 0 10 14bb7e3eb2b10f72\n{deeds.node_8_to_9}{deeds.block_11}END\n"

    expect send("notary", "CONFIRM BLOCKS 10 1\n") == "OK\n"
    expect send("notary", "FETCH 10 2 7\n") == "SKIPPED 10 8\n{deeds.skipped_11}END\n"
    expect send("notary", "HISTORY 10 3 7/1\n") == "{deeds.block_10}{deeds.block_11}END\n"
  })
}

test "a confirmed block still counts in a reply that skips it" {
  deeds.with_edition(19, () => {
    expect send("notary", "CONFIRM BLOCKS 11 1\n") == "OK\n"
    expect send("notary", "FETCH 10 4 9\n")
      == "{deeds.block_10}{deeds.skipped_11}NODE 0 13 a017a76783c565ec\nNODE 1 7 4f7fcd46933b3b62\n"
        + "{deeds.block_12}{deeds.block_13}END\n"
  })
}

test "a range keeps its rules with a limit, and a malformed limit is refused" {
  deeds.with_edition(13, () => {
    expect send("notary", "FETCH 12 2 1000\n") == "ERR range\n"
    for i, request in ["0 1 -1", "0 1 1k", "0 1 281474976710656", "0 1 5 5", "0 0 5"] {
      expect_final_refusal("stranger-{i}", "FETCH {request}\n", "syntax")
    }
  })
}
