// Extending and confirming editions.
import server/scenarios
import /src/main { empty_edition }
import ./helpers/calls { send }
import ./helpers/deeds
import ./helpers/trees

with scenarios

test "a newer edition comes with just the nodes after the caller's" {
  trees.with_both_editions(() => {
    expect send("notary", "EXTEND 0\n") == empty_edition
    expect send("notary", "EXTEND 3\n")
      == "NODE 1 0 5e94fd16cf48efcb\nNODE 0 2 975d71cfcc09e2b0\n{trees.edition_3}"
    expect send("notary", "CONFIRM {trees.edition_3}") == "OK\n"
    expect send("notary", "EXTEND 3\n") == trees.edition_3
    expect send("notary", "EXTEND 5\n")
      == "NODE 0 3 203d543ebb2baeb4\nNODE 0 4 f72c0f0f48c6af92\n{trees.edition_5}"
  })
}

test "an edition counts only for the caller that confirms it, and only with the right root" {
  trees.with_both_editions(() => {
    from_nothing = "NODE 2 0 cdef9c2df4e93120\nNODE 0 4 f72c0f0f48c6af92\n{trees.edition_5}"
    expect send("other", "CONFIRM {trees.edition_3}") == "OK\n"
    expect send("notary", "EXTEND 5\n") == from_nothing
    expect send("notary", "CONFIRM EDITION 3 cc32adc719456d9c\n") == "ERR diverged\n"
    expect send("notary", "CONFIRM EDITION 4 cc32adc719456d9c\n") == "ERR unpublished\n"
    expect send("notary", "EXTEND 5\n") == from_nothing
  })
}

test "a caller only moves forward, to a published length" {
  trees.with_both_editions(() => {
    expect send("notary", "EXTEND 4\nEXTEND 6\n") == "ERR unpublished\nERR unpublished\n"
    expect send("notary", "CONFIRM {trees.edition_5}CONFIRM {trees.edition_5}") == "OK\nOK\n"
    expect send("notary", "EXTEND 3\nCONFIRM {trees.edition_3}") == "ERR older\nERR older\n"
  })
}

test "an edition is called unpublished or diverged before older, and the caller keeps its own" {
  deeds.with_edition(17, () => {
    expect send("notary", "EXTEND 12\n") == "ERR unpublished\n"
    expect send("notary", "CONFIRM EDITION 13 04cde4be8a10dbcd\n") == "ERR diverged\n"
    expect send("notary", "CONFIRM {deeds.edition_13}") == "ERR older\n"
    expect send("notary", "FETCH 16 1\n") == "BLOCK 16 13\n8/2 discharge\nEND\n"
  })
}
