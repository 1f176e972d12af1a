// These tests run the real main on a simulated network, disk and clock.
import server/scenarios { checkpoint, send_sigterm, write_bytes }

with scenarios

const empty_edition = "EDITION 0 91df0c78c3e912c9\n"

fn with_server(scenario: fn()) {
  scenarios.run(main, settings: ["--listen", "127.0.0.1:8090"], scenario)
}

// Sends text on the named connection, which stays open, and returns the reply.
fn send(connection: Str, text: Str) -> Text {
  write_bytes(connection, text, 10s).bytes().utf8_lossy()
}

test "a new register has the empty edition" {
  with_server(() => { expect send("notary", "LATEST\n") == empty_edition })
}

test "a line that isn't a request closes the connection, and the lines after it aren't run" {
  with_server(() => {
    reply = write_bytes("stranger", "{each("HELLO", "x".repeat(2_000))}\nLATEST\n", 1s)
    expect reply.bytes() == "ERR syntax\n"
    expect reply.is_closed()
  })
}

test "a shutdown doesn't wait for an idle caller" {
  with_server(() => {
    expect send("notary", "LATEST\n") == empty_edition
    since = checkpoint()
    send_sigterm()
    expect since.exit_codes() == [0]
    expect checkpoint().at - since.at < 1000
  })
}
