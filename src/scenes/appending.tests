// Appends: what is published, what is refused, and what outlasts a failure.
import tasks
import server/scenarios { close, power_loss, set_disk_fault, start, wait, write_bytes }
import /src/main { empty_edition, token, with_server }
import /test/notary { Notary }
import ./helpers/calls { append, append_request, expect_final_refusal, send, sign_in }
import ./helpers/deeds
import ./helpers/notaries { ask, move_to }
import ./helpers/trees

with scenarios

test "each published length keeps its root, through appends and a power failure" {
  trees.with_both_editions(() => {
    power_loss()
    start([])
    expect send("notary", "LATEST\n") == trees.edition_5
    expect send("notary", "ROOT 0\nROOT 3\nROOT 5\n")
      == "{empty_edition}{trees.edition_3}{trees.edition_5}"
    expect send("notary", "ROOT 4\nROOT 6\n") == "ERR unpublished\nERR unpublished\n"
  })
}

test "a record can be empty, or hold any bytes" {
  with_server(() => {
    sign_in("registry")
    record: List<u8> = [0, 0xff, '\r', '\n', 'E', 'N', 'D', '\n', '\r']
    request = concat(["APPEND 0 2\n0\n\n9\n", record, "\n"])
    edition = write_bytes("registry", request, 10s).bytes().utf8_lossy()
    expect send("notary", "CONFIRM {edition}CONFIRM BLOCKS 0 2\n") == "OK\nOK\n"
    expect write_bytes("notary", "FETCH 0 2\n", 10s).bytes()
      == concat(["BLOCK 0 0\n\nBLOCK 1 9\n", record, "\nEND\n"])
  })
}

test "lines and records may end in CR LF, and a record keeps a CR of its own" {
  deeds.with_edition(17, () => {
    expect send("clerk", "AUTH {token}\r\n") == "OK\n"
    expect send("clerk", "APPEND 17 2\r\n9\r\n9/4 grant\r\n4\r\n9/4\r\r\n") == deeds.edition_19
  })
}

// ## Refused appends

test "an append that is repeated, or that skips ahead, adds nothing" {
  trees.with_both_editions(() => {
    expect_final_refusal("registry", append_request(each(3, 6), ["dogwood", "elm"]), "stale")
    expect send("notary", "LATEST\n") == trees.edition_5
  })
}

test "an append with a bad record adds none of its records" {
  trees.with_both_editions(() => {
    (record, word) = each(("2\ngum\n", "syntax"), ("gum\n", "syntax"), ("1048577\n", "large"))
    expect_final_refusal("registry", "APPEND 5 2\n3\nfir\n{record}", word)
    expect send("notary", "LATEST\n") == trees.edition_5
  })
}

test "an append that is cut off adds none of its records" {
  trees.with_both_editions(() => {
    expect send("registry", "APPEND 5 2\n3\nfir\n3\ngu") == ""
    close("registry")
    expect send("notary", "LATEST\n") == trees.edition_5
  })
}

test "an append that is both too large and stale is called large" {
  deeds.with_edition(17, () => {
    sign_in("clerk")
    expect_final_refusal("clerk", "APPEND 16 1\n1048577\n", "large")
  })
}

fn grant_and_mortgage(after: Int) -> Text {
  append_request(after, ["8/2 grant"]) + append_request(after + 1, ["8/2 mortgage"])
}

test "a mortgage isn't published behind a grant that was stale" {
  deeds.with_edition(13, () => {
    sign_in("clerk")
    expect append(13, ["7/1 lease"]) == deeds.edition_14
    expect_final_refusal("clerk", grant_and_mortgage(13), "stale")
    expect send("notary", "LATEST\n") == deeds.edition_14

    sign_in("again")
    expect send("again", grant_and_mortgage(14)) == "{deeds.edition_15}{deeds.edition_16}"
    expect send("reader", "CONFIRM {deeds.edition_16}HISTORY 0 16 8/2\n")
      == "OK\nNODE 0 15 23cfea453832b0e1\n{deeds.nodes_0_to_13}"
        + "BLOCK 14 9\n8/2 grant\n{deeds.block_15}END\n"
  })
}

test "a clerk gets to read stale, even with the largest append behind it" {
  deeds.with_edition(16, () => {
    plans = append_request(16, List.filled(8, deeds.plan))
    expect_final_refusal("registry", append_request(15, ["8/2 mortgage"]) + plans, "stale")
    expect send("notary", "LATEST\n") == deeds.edition_16
  })
}

// ## Races and failures

test "of several appends at once after one length, just one is published" {
  trees.with_both_editions(() => {
    clerks = ["ann", "bo", "cy"]
    for clerk in clerks { sign_in(clerk) }

    replies = simulate(only: [], () => tasks.map(clerks, it => send(it, append_request(5, [it]))))
    latest = send("notary", "LATEST\n")
    expect latest.starts_with("EDITION 6 ")
    expect replies.sorted() == [latest, "ERR stale\n", "ERR stale\n"]
  })
}

test "an append that can't be saved isn't published" {
  trees.with_both_editions(() => {
    set_disk_fault(:full)
    expect_final_refusal("registry", append_request(5, ["fir"]), "down")
    expect send("notary", "LATEST\n") == trees.edition_5

    set_disk_fault(:ok)
    sign_in("clerk")
    expect send("clerk", append_request(5, ["fir"])).starts_with("EDITION 6 ")
  })
}

test "a retry that overtakes a slow append is only called stale once that append is published" {
  trees.with_both_editions(() => {
    set_disk_fault(:slow(3s))
    expect write_bytes("registry", append_request(5, ["fir"]), 500ms).end is :gave_up
    close("registry")
    expect send("notary", "LATEST\n") == trees.edition_5

    sign_in("clerk")
    expect send("clerk", append_request(5, ["fir"])) == "ERR stale\n"
    expect send("notary", "LATEST\n").starts_with("EDITION 6 ")
  })
}

test "whatever fails, an append is whole or absent, and an acknowledged one is kept" {
  with_server(() => {
    sign_in("registry")
    expect append(0, ["ash", "birch", "cedar"]) == trees.edition_3
    reply = simulate(() => append(3, ["dogwood", "elm"]))

    at_once = send("notary", "LATEST\n")
    expect at_once == trees.edition_5 or (at_once == trees.edition_3 and reply != trees.edition_5)

    wait(30s)  // An append whose connection was lost may still be on its way to the disk.
    latest = send("notary", "LATEST\n")
    expect latest == trees.edition_5 or latest == at_once

    sign_in("clerk")
    retry = send("clerk", append_request(3, ["dogwood", "elm"]))
    expect retry == if latest == trees.edition_5 { "ERR stale\n" } else { trees.edition_5 }
    expect send("notary", "ROOT 3\nLATEST\n") == "{trees.edition_3}{trees.edition_5}"

    // The records, their parcels' entries and the nodes are all there too.
    var caller = Notary.new()
    move_to(edit caller, "notary", 3)
    move_to(edit caller, "notary", 5)
    var searcher = copy caller
    ask(edit searcher, "notary", "HISTORY 0 5 ash dogwood elm\n")
    expect searcher.arrivals == [0, 3, 4]

    ask(edit caller, "notary", "FETCH 0 5\n")
    expect caller.records.values().join(" ") == "ash birch cedar dogwood elm"
  })
}
