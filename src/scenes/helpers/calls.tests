// What a scene's callers send. Each connection has a name, and is opened when it's first used.
import fake_net
import net
import server/listener
import server/scenarios { write_bytes }
import /src/main { public_port, token }

// Sends text on the named connection, which stays open, and returns the reply.
pub fn send(connection: Str, text: Str) -> Text {
  write_bytes(connection, text, 10s).bytes().utf8_lossy()
}

pub fn sign_in(connection: Str) { expect send(connection, "AUTH {token}\n") == "OK\n" }

pub fn append_request(after: Int, records: [Text]) -> Text {
  lines = records.map(record => "{record.size}\n{record}\n")
  "APPEND {after} {records.size}\n{lines.join("")}"
}

// Appends on the connection "registry", and returns the reply.
pub fn append(after: Int, records: [Text]) -> Text {
  send("registry", append_request(after, records))
}

// Sends a LATEST behind the request, which must get no reply.
pub fn expect_final_refusal(connection: Str, request: Str, word: Str) {
  reply = write_bytes(connection, "{request}LATEST\n", 10s)
  expect reply.bytes() == "ERR {word}\n"
  expect reply.is_closed()
}

// Listens for this long, in which the server mustn't say anything.
pub fn is_closed_within(connection: Str, time: Duration) -> Bool {
  reply = write_bytes(connection, "", time)
  expect reply.bytes().is_empty()
  reply.is_closed()
}

// Tries a token on a new connection from this address, and returns the reply's line.
pub fn try_token(address: Str, attempt: Str, port: net.Port = public_port) -> Text {
  fake_net.at(address)
  socket = net.connect("127.0.0.1", port)
  var connection = listener.wrap_outgoing(socket.id(), 10s)
  connection.send("AUTH {attempt}\n")
  connection.read_line(100).utf8_lossy()
}
