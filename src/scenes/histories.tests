// The replies to HISTORY.
import server/scenarios { connect_to, power_loss, start, write_bytes }
import /src/main { registry_port, with_both_addresses, with_server }
import /test/notary { Notary }
import ./helpers/calls { append, expect_final_refusal, send, sign_in }
import ./helpers/deeds
import ./helpers/folders { back_up, restart_on }
import ./helpers/notaries { ask, move_to, trace_parcels }
import ./helpers/numbered { publish }

with scenarios

test "a history has each block of its parcels once, in order, and the request confirms nothing" {
  deeds.with_edition(6, () => {
    expect send("notary", "HISTORY 0 6 12/3\n")
      == "{deeds.nodes_1_to_3}{deeds.block_0}NODE 0 2 84062611db60ce37\n{deeds.block_3}END\n"
    expect send("notary", "HISTORY 0 6 7/1 12/3 7/1\n")
      == "{deeds.nodes_1_to_3}{deeds.block_0}"
        + "NODE 0 3 8ac9264065177c59\nBLOCK 2 9\n7/1 grant\n{deeds.block_3}"
        + "NODE 0 4 9766c17a8328d3ce\nBLOCK 5 3\n7/1\nEND\n"
  })
}

test "a history has a plan whole, and a record whose parcel ends at a carriage return" {
  deeds.with_edition(19, () => {
    expect send("notary", "HISTORY 11 8 9/4 7/1\n")
      == "NODE 0 10 14bb7e3eb2b10f72\nNODE 1 4 272524725395ad23\nNODE 2 3 acc6923514fdd728\n"
        + "NODE 3 0 776be3638f3080ad\n{deeds.block_11}"
        + "NODE 0 12 ef46db3751d8e999\nNODE 1 7 4f7fcd46933b3b62\n{deeds.block_13}"
        + "NODE 0 16 7f438f9696e5e426\nBLOCK 17 9\n9/4 grant\nBLOCK 18 4\n9/4\r\nEND\n"
  })
}

test "a history is refused until the caller has confirmed an edition that has its range" {
  deeds.with_edition(6, () => {
    expect send("newcomer", "HISTORY 0 6 12/3\n") == "ERR range\n"
    expect send("newcomer", "CONFIRM {deeds.edition_6}HISTORY 0 6 12\n") == "OK\nEND\n"
  })
}

test "a history with no match is just its end" {
  deeds.with_edition(6, () => {
    request = each("0 6 12", "1 2 12/3", "0 6 {"x".repeat(64)}", "0 6 HTTP/1.1")
    expect send("notary", "HISTORY {request}\n") == "END\n"
  })
}

test "a mistake in a history's request never looks like a clean title" {
  deeds.with_edition(6, () => {
    request = each("0 6", "0 0 12/3", "0 6 12/3 é", "0 6 {"x".repeat(65)}")
    expect_final_refusal(each("notary", "stranger"), "HISTORY {request}\n", "syntax")
  })
}

test "a history leaves out confirmed nodes, goes on in a newer edition, and outlasts a kill" {
  deeds.with_edition(6, () => {
    expect send("notary", "CONFIRM BLOCKS 0 1\nHISTORY 1 5 12/3\n")
      == "OK\nNODE 0 2 84062611db60ce37\n{deeds.block_3}END\n"
    expect send("notary", "CONFIRM BLOCKS 3 1\nHISTORY 0 6 12/3 12/34\n")
      == "OK\n{deeds.block_0}BLOCK 1 11\n12/34 grant\n{deeds.block_3}END\n"

    expect append(6, deeds.records[6..10]) == deeds.edition_10
    expect send("notary", "HISTORY 6 4 12/3\n") == "ERR range\n"
    expect send("notary", "CONFIRM {deeds.edition_10}HISTORY 6 4 12/3\n")
      == "OK\nNODE 0 7 2cc1a3b10254d534\n{deeds.block_6}"
        + "NODE 0 9 b9f36476eaa09b78\n{deeds.block_8}END\n"
    expect send("notary", "HISTORY 0 10 A/9\n")
      == "NODE 0 6 cfc411bf6f1322ea\nBLOCK 7 9\nA/9 grant\nEND\n"

    if each(true, false) { scenarios.kill() } else { power_loss() }
    start([])
    deeds.expect_whole_history("newcomer")
  })
}

test "a history needs no token on either address" {
  with_both_addresses(() => {
    sign_in("registry")
    expect append(0, deeds.records[..10]) == deeds.edition_10
    connect_to("clerk", registry_port)
    for connection in ["notary", "clerk"] { deeds.expect_whole_history(connection) }
  })
}

// ## Long histories and long lines

// A search finds 1,024 blocks, and this has none, one or many after the last full search.
test "a long history goes on from one search to the next" {
  with_server(() => {
    sign_in("registry")
    publish(0, 3_000)
    var caller = Notary.new()
    move_to(edit caller, "notary", 3_000)
    (count, parcels) =
      each<(Int, List<Int>)>((1_024, [0, 1, 2, 3, 4]), (2_049, [4, 3, 2, 1, 0]), (2_999, [0, 2, 3]))
    trace_parcels(edit caller, "notary", 1, count, parcels)
  })
}

test "a history that's cut off goes on from a higher first block, in a restored backup" {
  with_server(() => {
    sign_in("registry")
    publish(0, 200)
    var caller = Notary.new()
    move_to(edit caller, "before", 200)
    caller.receive(write_bytes("before", "HISTORY 0 200 1 3\n", 10s).bytes().first_items(1_000))
    caller.hang_up()
    next = 1 + (caller.arrivals.last() else panic("no block arrived"))
    expect next < 100

    back_up("copy")
    _ = restart_on("copy")
    ask(edit caller, "after", caller.resumption())
    trace_parcels(edit caller, "after", next, 200 - next, [1, 3])
  })
}

test "a history can name as many parcels as fit in a line" {
  with_server(() => {
    sign_in("registry")
    publish(0, 9)
    var caller = Notary.new()
    move_to(edit caller, "notary", 9)

    // The line has 1,024 bytes, and only its last name has any blocks.
    parcels = List.filled_by(252, i => 100 + i) + [10, 2]
    trace_parcels(edit caller, "notary", 0, 9, parcels)
    expect caller.arrivals == [4, 7]
  })
}
