// How a connection begins and ends, and the limits on its lines.
import net
import server/listener
import server/scenarios { checkpoint, send_sigterm, write_bytes }
import /src/main { empty_edition, public_port, token, with_server }
import ./helpers/calls { append_request, expect_final_refusal, is_closed_within, send, sign_in }
import ./helpers/deeds
import ./helpers/trees

with scenarios

test "a new register has the empty edition" {
  with_server(() => { expect send("notary", "LATEST\n") == empty_edition })
}

test "a line that isn't a request closes the connection, and the lines after it aren't run" {
  with_server(() => {
    expect_final_refusal("stranger", "{each("HELLO", "x".repeat(2_000))}\n", "syntax")
  })
}

test "a web page's request is closed with no reply, and the lines after it aren't run" {
  with_server(() => {
    start_line = each("GET / HTTP/1.1", "POST /form HTTP/1.1")
    requests = "{start_line}\r\nAUTH {token}\n{append_request(0, ["fir"])}"
    reply = write_bytes("browser", requests, 10s)
    expect reply.bytes().is_empty() and reply.is_closed()
    expect send("notary", "LATEST\n") == empty_edition
  })
}

test "a caller that closes its sending side is answered for each whole line, and no other" {
  deeds.with_edition(17, () => {
    socket = net.connect("127.0.0.1", public_port)
    expect Net.write(socket, "ROOT 013\nLATEST\nLATEST") is :sent
    Net.shutdown(socket)

    var connection = listener.wrap_outgoing(socket.id(), 10s)
    replies = "{deeds.edition_13}{deeds.edition_17}"
    expect connection.read_exact(replies.size) == replies.bytes
    expect connection.read_some(100) fails :closed
  })
}

test "a shutdown doesn't wait for an idle caller" {
  with_server(() => {
    expect send("notary", "LATEST\n") == empty_edition
    since = checkpoint()
    send_sigterm()
    expect since.exit_codes() == [0]
    expect checkpoint().at - since.at < 1000
  })
}

// ## Time limits

test "a connection is closed after a minute of silence, between requests or within one" {
  with_server(() => {
    sign_in("registry")
    expect not is_closed_within("registry", 58s)

    // Each request starts the minute again.
    unfinished = each("", "LAT", "APPEND 0 2\n3\nash\n")
    expect send("registry", "LATEST\n{unfinished}") == empty_edition
    expect not is_closed_within("registry", 58s)
    expect is_closed_within("registry", 4s)
    expect send("notary", "LATEST\n") == empty_edition
  })
}

test "a request has two minutes to arrive, however steadily it comes" {
  with_server(() => {
    sign_in("registry")
    for piece in ["APPEND 0 3\n", "3\nash\n", "5\nbirch\n"] {
      expect write_bytes("registry", piece, 39s).end is :gave_up
    }

    if each(true, false) {
      expect send("registry", "5\ncedar\n") == trees.edition_3
    } else {
      expect write_bytes("registry", "5\nced", 5s).is_closed()
      expect send("notary", "LATEST\n") == empty_edition
    }
  })
}

test "a line that comes in pieces has the same limits on its time and its size" {
  with_server(() => {
    for piece in ["LA", "TE", "ST"] { expect write_bytes("notary", piece, 39s).end is :gave_up }

    match each(1_024, 1_025, 0) {
      1_024 => expect send("notary", "{" ".repeat(1_018)}\r\n") == empty_edition
      1_025 => expect_final_refusal("notary", "{" ".repeat(1_019)}\n", "syntax")
      else => expect write_bytes("notary", " ", 5s).is_closed()
    }
  })
}
