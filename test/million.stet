// Starts the built server, with little memory, on a million records that an earlier one appended.
// That first start is killed partway, and the next has to give whole histories, and quickly.
import exec
import tasks
import server/listener
import ./earlier
import ./helpers/calls { ask, move_to }
import ./helpers/program
import ./notary { Notary }

const length = 1_000_000
const sought = List.filled_by(10, i => 100_000 * i + 777)  // the blocks of the parcel 12/3

// Half of the records are on one parcel, and almost all of the others have one each.
fn record_for(block: Int) -> Text {
  if block % 2 == 0 { return "estate {block}" }
  if block % 100_000 == 777 {
    "12/3 {block}"
  } else {
    "{(block * 7_919 % length).zero_pad(64)} grant"
  }
}

fn kill_while_indexing(command: exec.Command) {
  :started(server) =
    exec.start(command, exec.Start { error: :pipe }) else panic("the server didn't start")

  var log = List<u8>()
  while not log.contains("indexing {length} older records") {
    log.extend(Exec.stream(server, :error)?.next() else panic("the server didn't index anything"))
  }

  _ = tasks.sleep(500ms)
  _ = exec.stop(server, :kill, 10s)
}

fn check_history(edit connection: listener.Connection, parcel: Str, expected: [Int]) {
  var caller = Notary.new()
  move_to(edit caller, edit connection, length)
  ask(edit caller, edit connection, "HISTORY 0 {length} {parcel}\n")
  if caller.arrivals != expected { panic("the history of {parcel} has the wrong blocks") }
}

// Returns the shortest of several tries, which a busy machine hardly changes.
fn time_for(edit connection: listener.Connection, requests: Str) -> Duration {
  var shortest = 1h
  for _ in 0..20 {
    began = Clock.monotonic()
    connection.send(requests)
    for _ in 0..requests.count("\n") {
      while connection.read_line(100) != "END" {}
    }

    shortest = min(shortest, Clock.monotonic() - began)
  }

  shortest
}

// Looking through the range would take thousands of times as long.
fn check_speed(edit connection: listener.Connection) {
  var caller = Notary.new()
  move_to(edit caller, edit connection, length)
  history = time_for(edit connection, "HISTORY 0 {length} 12/3\n")
  fetches = time_for(edit connection, sought.map(block => "FETCH {block} 1\n").join(""))
  if history > fetches * 5 {
    panic("the history took {history}, and its blocks alone {fetches}")
  }
}

fn main() {
  port = program.free_port()
  earlier.write_folder("data", List.filled_by(length, record_for), () => {})
  kill_while_indexing(program.server_command(port, []))

  server = program.start_server(port, "256M")
  calls.with_connection(port, connection => check_history(edit connection, "12/3", sought))
  calls.with_connection(port, connection => check_speed(edit connection))
  calls.with_connection(port, connection => {
    check_history(edit connection, "estate", List.filled_by(length / 2, i => 2 * i))
  })

  calls.with_registry(port, registry => calls.append_every_shape(edit registry))
  program.stop_server(server)
}
