// Callers that take up what the server has: its places, a connection's quota, and its core.
import net
import server/listener
import ./calls { connect_from }

// ## Places

// Where the callers come from. This machine's addresses are numbered as `connect_from` has them.
pub type Source = one_address | own_addresses(first: Int)

// Connects callers until the server turns one away, and returns those that it took. Each is passed
// to `settle` before the next one connects.
pub fn take_every_place<E>(
  port: net.Port,
  source: Source,
  settle: fn(edit listener.Connection) fails E,
) -> List<net.Conn> {
  var held = List<net.Conn>()
  loop {
    socket = connect_from(if source is :own_addresses(first) { first + held.size } else { 0 }, port)
    var connection = listener.wrap_outgoing(socket.id(), 60s)
    connection.send("LATEST\n")
    if connection.read_line(100) == "ERR busy" { return held }
    settle(edit connection)
    held.push(socket)
  }
}

pub fn fill_with_idle_callers(
  port: net.Port,
  source: Source = :own_addresses(0),
) -> List<net.Conn> {
  take_every_place(port, source, _ => {})
}

// ## The quota

// Confirms every other one of the first 200,000 blocks, which makes 100,000 spans.
pub fn fill_quota(edit connection: listener.Connection) {
  for batch in 0..100 {
    confirmations = List.filled_by(1_000, i => "CONFIRM BLOCKS {2_000 * batch + 2 * i} 1\n")
    connection.send(confirmations.join(""))
    if connection.read_exact(3_000) != "OK\n".repeat(1_000).bytes { panic("a span was refused") }
  }
}

// ## The core

// How many bytes of replies the busy callers have had, and whether the check is finished.
pub shared port Progress = Tally { add, size, finish, is_finished }

pub data Tally { received: Int = 0, has_finished: Bool = false }

pub fn Tally.add(edit self, size: Int) { @received += size }
pub fn Tally.size(self) -> Int { @received }
pub fn Tally.finish(edit self) { @has_finished = true }
pub fn Tally.is_finished(self) -> Bool { @has_finished }

// Sends `depth` copies of the requests, and one more for each that's answered, for as long as
// `goes_on` says so. It reads the replies as fast as they come, and only looks for `ending`, which
// has to end the replies to each copy and appear nowhere else.
pub fn keep_asking(
  edit connection: listener.Connection,
  requests: Str,
  ending: Str,
  depth: Size,
  goes_on: fn() -> Bool,
) {
  connection.send(requests.repeat(depth))
  var awaited: Int = depth, recent = List<u8>()
  while awaited > 0 {
    bytes = connection.read_some(1 << 20)
    Progress.add(bytes.size)

    // An ending can be split between two reads.
    recent = recent.last_items(ending.size - 1) + bytes
    answered = recent.find_all_bytes(ending).size
    if goes_on() { connection.send(requests.repeat(answered)) } else { awaited -= answered }
  }
}
