// A caller that is slow to send or to read holds nobody else up.
import net
import server/listener
import server/scenarios { wait, write_bytes }
import /src/main { public_port, with_server }
import /test/notary { Notary }
import ./helpers/calls { append_request, send, sign_in }
import ./helpers/deeds
import ./helpers/notaries { download, move_to }
import ./helpers/numbered { publish }

with scenarios

test "a clerk who pauses in the middle of a record holds up no notary" {
  deeds.with_edition(16, () => {
    expect write_bytes("registry", "APPEND 16 1\n13\n8/2 dis", 1s).end is :gave_up
    expect write_bytes("notary", "FETCH 15 1\n", 1s).bytes()
      == "NODE 0 14 88c4f9b3203ad0b7\n{deeds.nodes_0_to_13}{deeds.block_15}END\n"

    wait(2s)
    expect send("registry", "charge\n") == deeds.edition_17
  })
}

// There are more of them than the reads that can be under way at once.
test "notaries who stop reading or writing hold up neither another notary nor the registry" {
  deeds.with_edition(13, () => {
    unfinished = each("FETCH 11 1\n", "HISTORY 0 13 7/1\n", "LATEST\n".repeat(4_000), "FETCH 1")
    var stalled = List<net.Conn>()
    for _ in 0..12 {
      socket = net.connect("127.0.0.1", public_port)
      expect Net.write(socket, "CONFIRM {deeds.edition_13}{unfinished}") is :sent
      stalled.push(socket)
    }

    wait(5s)
    expect write_bytes("notary", "FETCH 12 1\n", 1s).bytes() == "{deeds.block_12}END\n"
    expect write_bytes("registry", append_request(13, ["7/1 lease"]), 1s).bytes()
      == deeds.edition_14
  })
}

test "a download that stalls holds nobody up, and is still right after an append in its middle" {
  with_server(() => {
    padding = 40_000
    sign_in("registry")
    publish(0, 13, padding)
    var slow = Notary.new()
    move_to(edit slow, "slow", 13)

    socket = net.connect("127.0.0.1", public_port)
    var stalled = listener.wrap_outgoing(socket.id(), 10s)
    stalled.send("{slow.resumption()}{each("FETCH 0 13", "HISTORY 0 13 0 1 2 3 4")}\n")
    slow.receive(stalled.read_exact(50_000))
    expect slow.records.size == 1

    publish(13, 17, padding)
    var other = Notary.new()
    move_to(edit other, "other", 17)
    download(edit other, "other", 0, 17, padding)

    replies = slow.reply_count
    while slow.reply_count == replies { slow.receive(stalled.read_some(1 << 20)) }

    expect slow.records.size == 13
    for block, record in slow.records { expect other.records.get(block) == record }
  })
}
