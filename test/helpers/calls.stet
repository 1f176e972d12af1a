// What the scripts' callers send to the built server.
import codec
import net
import sockets { Sockets }
import server/listener
import /test/notary { Notary }
import ./program { token }

// ## Connections

pub fn with_connection<E>(port: net.Port, talk: fn(edit listener.Connection) fails E) {
  socket = net.connect("127.0.0.1", port)
  var connection = listener.wrap_outgoing(socket.id(), 60s)
  talk(edit connection)
}

pub fn with_registry<E>(port: net.Port, talk: fn(edit listener.Connection) fails E) {
  with_connection(port, connection => {
    connection.send("AUTH {token}\n")
    expect_line(edit connection, "OK")
    talk(edit connection)
  })
}

// Connects from the nth of this machine's addresses.
pub fn connect_from(n: Int, port: net.Port) -> net.Conn {
  :ok(socket) = Sockets.open(:ipv4) else panic("there's no socket to be had")
  host = net.any_host("127.0.{n / 250}.{n % 250 + 1}")
  if Sockets.bind(socket, host, 0) is not :done { panic("can't bind") }
  if Sockets.connect(socket, "127.0.0.1", port) is not :connected { panic("can't connect") }
  socket
}

pub fn expect_line(edit connection: listener.Connection, beginning: Str) {
  line = connection.read_line(100).utf8_lossy()
  if not line.starts_with(beginning) { panic("expected {beginning}, and got {line}") }
}

pub fn expect_close(edit connection: listener.Connection) {
  _ = connection.read_some(100) catch :closed { return }
  panic("the connection is still open")
}

pub fn latest_length(edit connection: listener.Connection) -> Int {
  connection.send("LATEST\n")
  connection.read_line(100).words().get(1)?.to_int() else panic("LATEST was refused")
}

// ## Appends

pub fn append_request(after: Int, records: [List<u8>]) -> List<u8> {
  var request = concat(["APPEND {after} {records.size}\n"])
  for record in records { request.extend(concat(["{record.size}\n", record, "\n"])) }

  request
}

pub fn append_records(edit connection: listener.Connection, after: Int, records: [List<u8>]) {
  connection.send(append_request(after, records))
  expect_line(edit connection, "EDITION {after + records.size} ")
}

// Each record has a new parcel, with the longest name.
pub fn append_largest(edit registry: listener.Connection, count: Int) {
  records = List.filled_by(count, _ => {
    concat([codec.hex(Random.bytes(32)), " ", Random.bytes((8 << 20) / count - 65)])
  })

  append_records(edit registry, latest_length(edit registry), records)
}

// These add up to enough that the store writes and merges its files meanwhile.
pub fn append_every_shape(edit registry: listener.Connection) {
  for count in [8, 3_000, 9, 128, 8, 1_000, 3_000, 8] { append_largest(edit registry, count) }
}

// ## A strict notary

pub fn receive_replies(edit caller: Notary, edit connection: listener.Connection, count: Int) {
  expected = caller.reply_count + count
  while caller.reply_count < expected { caller.receive(connection.read_some(1 << 20)) }
}

pub fn ask(edit caller: Notary, edit connection: listener.Connection, requests: Str) {
  connection.send(requests)
  receive_replies(edit caller, edit connection, requests.count("\n"))
}

pub fn move_to(edit caller: Notary, edit connection: listener.Connection, edition: Int) {
  ask(edit caller, edit connection, "EXTEND {edition}\n")
  ask(edit caller, edit connection, caller.edition_confirmation())
}
