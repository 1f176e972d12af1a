// A register of 19 deeds on a few parcels, with one plan of the largest size among them.
import /src/main { with_server }
import ./calls { append, send, sign_in }

pub const plan = "7/1 {"x".repeat(1_048_572)}"

pub const records: List<Text> = [
  "12/3 grant",
  "12/34 grant",
  "7/1 grant",
  "12/3 mortgage",
  " 12/3 note",
  "7/1",
  "12/3\tsale",
  "A/9 grant",
  "12/3 discharge",
  "a/9 grant",
  "7/1 sale",
  plan,
  "",
  "7/1 lease",
  "8/2 grant",
  "8/2 mortgage",
  "8/2 discharge",
  "9/4 grant",
  "9/4\r",
]

pub const edition_6 = "EDITION 6 bb6b47b2917468d3\n"
pub const edition_10 = "EDITION 10 90db305b1ab895ac\n"
pub const edition_13 = "EDITION 13 67bbda898072d914\n"
pub const edition_14 = "EDITION 14 b80a389d149a3439\n"
pub const edition_15 = "EDITION 15 a484b4b7b3b4d8e9\n"
pub const edition_16 = "EDITION 16 af268aaa30859961\n"
pub const edition_17 = "EDITION 17 04cde4be8a10dbcd\n"
pub const edition_19 = "EDITION 19 495a75fdb648a58e\n"

const editions: List<(Int, Text)> = [
  (6, edition_6),
  (10, edition_10),
  (13, edition_13),
  (14, edition_14),
  (15, edition_15),
  (16, edition_16),
  (17, edition_17),
  (19, edition_19),
]

pub const block_0 = "BLOCK 0 10\n12/3 grant\n"
pub const block_3 = "BLOCK 3 13\n12/3 mortgage\n"
pub const block_6 = "BLOCK 6 9\n12/3\tsale\n"
pub const block_8 = "BLOCK 8 14\n12/3 discharge\n"
pub const block_10 = "BLOCK 10 8\n7/1 sale\n"
pub const block_11 = "BLOCK 11 1048576\n{plan}\n"
pub const block_12 = "BLOCK 12 0\n\n"
pub const block_13 = "BLOCK 13 9\n7/1 lease\n"
pub const block_15 = "BLOCK 15 12\n8/2 mortgage\n"
pub const skipped_11 = "SKIPPED 11 1048576\n"

// These are named for the blocks that they cover.
pub const nodes_1_to_3 = "NODE 0 1 18926c8c7ace3bfb\nNODE 1 1 4cf908d947d847f7\n"
pub const node_8_to_9 = "NODE 1 4 272524725395ad23\n"

pub const nodes_0_to_13 =
  "NODE 1 6 8f482384ac85b4b5\nNODE 2 2 edb7ed0fb38f735f\nNODE 3 0 776be3638f3080ad\n"

// Runs a server that has published each edition up to this one, on the connection "registry". The
// connection "notary" has confirmed this edition, and nothing else.
pub fn with_edition(length: Int, scenario: fn()) {
  with_server(() => {
    sign_in("registry")
    var after = 0
    for (end, edition) in editions.filter(it => it.0 <= length) {
      expect append(after, records[after..end]) == edition
      after = end
    }

    expect after == length
    expect send("notary", "CONFIRM {send("registry", "LATEST\n")}") == "OK\n"
    scenario()
  })
}

// Expects the history of the parcel 12/3 in edition 10, on a connection that has confirmed nothing.
pub fn expect_whole_history(connection: Str) {
  expect send(connection, "CONFIRM {edition_10}") == "OK\n"
  expect send(connection, "HISTORY 0 10 12/3\n")
    == "{nodes_1_to_3}NODE 2 1 dd92dea55119fc79\n{block_0}NODE 0 2 84062611db60ce37\n{block_3}"
      + "NODE 0 7 2cc1a3b10254d534\nNODE 1 2 8fad7f76b9ef8e57\n{block_6}"
      + "NODE 0 9 b9f36476eaa09b78\n{block_8}END\n"
}
