// Runs the built server at each of its limits, with many callers, and through a kill. Tests of
// behavior, races and failures are in src/scenes/.
import exec
import net
import tasks
import server/listener
import ./helpers/calls {
  append_every_shape, append_largest, append_records, append_request, ask, expect_close,
  expect_line, latest_length, move_to, receive_replies, with_connection, with_registry,
}
import ./helpers/crowding { fill_quota, fill_with_idle_callers, keep_asking, Progress }
import ./helpers/program { registry_option, server_command, start_server, stop_server, token }
import ./notary { Notary }

const small_count = 210_000  // The register has this many small records, and then eight large ones.
const length = small_count + 8

// One small record in four has a parcel to itself, with the longest name. The rest share one.
fn record_for(block: Int) -> Text {
  if block >= small_count { return "large ".pad_end(1 << 20, '0' + u8(block % 10)) }
  if block % 4 == 1 { "{(block * 7_919 % small_count).zero_pad(64)} grant" } else { "deed {block}" }
}

fn append(edit connection: listener.Connection, after: Int, count: Int) {
  append_records(
    edit connection,
    after,
    List.filled_by(count, i => record_for(after + i).into_bytes()),
  )
}

fn download(edit caller: Notary, edit connection: listener.Connection, first: Int, count: Int) {
  ask(edit caller, edit connection, "FETCH {first} {count}\nCONFIRM BLOCKS {first} {count}\n")
  for block in first..first + count {
    if caller.records.get(block) != record_for(block).into_bytes() {
      panic("block {block} is wrong")
    }
  }
}

// This history has more blocks than the quota of spans, and they take no part of it.
fn check_long_history(edit connection: listener.Connection) {
  var caller = Notary.new()
  move_to(edit caller, edit connection, length)
  ask(edit caller, edit connection, "HISTORY 0 {length} large deed\n")
  expected = List.filled_by(length, i => i).filter(it => it % 4 != 1 or it >= small_count)
  if caller.arrivals != expected { panic("the history has the wrong blocks") }
}

// The whole register, without its longer names and its large records.
fn check_long_skipping(edit connection: listener.Connection) {
  var caller = Notary.new()
  move_to(edit caller, edit connection, length)
  ask(edit caller, edit connection, "FETCH 0 {length} 64\n")
  blocks = List.filled_by(length, i => i)
  over = blocks.filter(it => it % 4 == 1 or it >= small_count).map(it => (it, record_for(it).size))
  if caller.arrivals != blocks or caller.skips != over { panic("the wrong blocks were skipped") }
}

fn check_quota(edit connection: listener.Connection) {
  var caller = Notary.new()
  move_to(edit caller, edit connection, small_count)
  fill_quota(edit connection)
  connection.send("CONFIRM BLOCKS 200000 1\nCONFIRM BLOCKS 1 1\nCONFIRM BLOCKS 200000 1\n")
  for reply in ["ERR scattered", "OK", "OK"] { expect_line(edit connection, reply) }

  // A newer edition needs a span too, and until there's room the caller stays in its own.
  ask(edit caller, edit connection, "EXTEND {length}\n")
  connection.send("{caller.edition_confirmation()}FETCH {small_count} 1\n")
  for reply in ["ERR scattered", "ERR range"] { expect_line(edit connection, reply) }

  ask(edit caller, edit connection, "CONFIRM BLOCKS 3 1\n{caller.edition_confirmation()}")
  download(edit caller, edit connection, small_count, 1)

  // The quota is full again, and a history needs no room in it.
  ask(edit caller, edit connection, "HISTORY {small_count} 8 large\n")
}

// Each caller that a full server took is still served after another is turned away.
fn check_small_server(port: net.Port) {
  server = start_server(port, "64M")
  callers = fill_with_idle_callers(port, :one_address)
  if callers.size != 8 { panic("64 MiB should have room for 8 callers") }
  for socket in callers {
    var connection = listener.wrap_outgoing(socket.id(), 60s)
    connection.send("LATEST\n")
    expect_line(edit connection, "EDITION {length} ")
  }

  stop_server(server)
}

fn check_registry_gets_in(port: net.Port) {
  edition = "EDITION 3 73d44bd11f94ccc1"
  server = start_server(port, "256M", registry_option(port) + ["--data", "new"])
  notaries = fill_with_idle_callers(port)
  var connected = listener.wrap_outgoing(notaries[0].id(), 60s)
  with_connection(port + 1, registry => {
    registry.send("AUTH {token}\nAPPEND 0 3\n3\nash\n5\nbirch\n5\ncedar\n")
    for reply in ["OK", edition] { expect_line(edit registry, reply) }

    connected.send("LATEST\n")
    expect_line(edit connected, edition)

    connected.send("AUTH {token}\n")
    expect_line(edit connected, "ERR denied")
    expect_close(edit connected)

    with_connection(port + 1, second => {
      second.send("CONFIRM {edition}\nFETCH 2 1\nAPPEND 3 1\n")
      for reply in ["OK", "BLOCK 2 5", "cedar", "END", "ERR denied"] {
        expect_line(edit second, reply)
      }
    })
  })

  stop_server(server)
}

// The registry's port is another program's, and then the server's own public one.
fn check_taken_port(port: net.Port) {
  _taken = net.listen("127.0.0.1", port + 1)
  for registry_port in [port + 1, port] {
    command = server_command(port, ["--listen-registry", "127.0.0.1:{registry_port}"])
    ended = exec.run(command, timeout: 30s) catch e { e.result }
    if ended.status is not :exited(1) { panic("the server should have exited with 1") }
    if not ended.unchecked_output.is_empty() { panic("the server said that it was listening") }
  }
}

// `awaited` is how many replies are still to come.
type Hoarder { caller: Notary, awaited: Int }

// Makes the server hold all that it may for one caller: a full quota of spans, a reply of the
// largest records that isn't being read, and more requests behind that.
fn hoard(edit connection: listener.Connection, wants_history: Bool) -> Hoarder {
  var caller = Notary.new()
  move_to(edit caller, edit connection, length)
  fill_quota(edit connection)

  others = List.filled_by(250, i => "{i}").join(" ")
  request = if wants_history {
    "HISTORY {small_count} 8 large {others}\n"
  } else {
    "FETCH {small_count} 8\n"
  }

  requests = request + "CONFIRM BLOCKS 0 1\n".repeat(3_000)
  connection.send(requests)
  connection.flush()
  Hoarder { caller, awaited: requests.count("\n") }
}

// Does the work while each of the server's free places is taken by a caller that hoards, and
// returns how many there were. Every other one asks for a history. Afterward each still gets all of
// its replies, and then hangs up.
fn among_hoarders<E>(
  port: net.Port,
  source: crowding.Source = :one_address,
  work: fn() fails E,
) -> Int {
  var hoarders = List<Hoarder>()
  var sockets = crowding.take_every_place(port, source, connection => {
    hoarders.push(hoard(edit connection, wants_history: hoarders.size % 2 == 0))
  })

  work()
  while sockets.pop() is some(socket) {
    edit hoarder = hoarders[sockets.size]
    var connection = listener.wrap_outgoing(socket.id(), 60s)
    receive_replies(edit hoarder.caller, edit connection, hoarder.awaited)
  }

  hoarders.size
}

// However many callers the server lets in, and whatever they hold, it has memory for an append of
// any shape. This returns how many it let in, with the registry.
fn check_room_to_append(port: net.Port, memory: Setting) -> Int {
  server = start_server(port, memory)
  var reader_count = 0
  with_registry(port, registry => {
    reader_count = among_hoarders(port, () => append_every_shape(edit registry))
  })

  stop_server(server)
  reader_count + 1
}

// The same holds for a registry that comes last, to its own address, when every other place on both
// is taken. That includes any that are kept for a notary from a new address. This returns how many
// places the public address had for any notary, and how many the registry's had.
fn check_room_on_own_address(port: net.Port, memory: Setting) -> (Int, Int) {
  server = start_server(port, memory, registry_option(port))
  var other_count = 0
  notary_count = among_hoarders(port, () => {
    _ = among_hoarders(port, source: :own_addresses(1), () => with_registry(port + 1, registry => {
      other_count = among_hoarders(port + 1, () => append_every_shape(edit registry))
    }))
  })

  stop_server(server)
  (notary_count, other_count + 1)
}

// With this little memory the largest append fits alone, but not among callers that hoard. So it
// has to be tried again once they have gone, and published just once.
fn check_append_waits_for_memory(port: net.Port) {
  server = start_server(port, "96M")
  with_registry(port, registry => {
    before = latest_length(edit registry)
    _ = among_hoarders(port, () => {
      registry.send(eight_large_records(before))
      registry.flush()
      _ = tasks.sleep(1s)
    })

    expect_line(edit registry, "EDITION {before + 8} ")
    if latest_length(edit registry) != before + 8 { panic("the append was made twice") }
  })

  stop_server(server)
}

fn eight_large_records(after: Int) -> List<u8> {
  append_request(after, List.filled(8, record_for(length).into_bytes()))
}

// With less still it never fits, and in the end it's refused.
fn check_append_gives_up(port: net.Port) {
  server = start_server(port, "64M", ["--data", "tiny"])
  with_registry(port, registry => {
    registry.send(eight_large_records(0))
    expect_line(edit registry, "ERR down")
  })

  with_connection(port, connection => {
    if latest_length(edit connection) != 0 { panic("a refused append was published") }
  })

  stop_server(server)
}

// Sends the request three times, which for the small records is far more than the sockets' buffers
// hold, and reads the replies as fast as they come.
fn download_unchecked(edit connection: listener.Connection, request: Str) {
  var caller = Notary.new()
  move_to(edit caller, edit connection, length)
  requests = request.repeat(3) + "CONFIRM BLOCKS 0 1\n"
  keep_asking(edit connection, requests, "END\nOK\n", 1, () => false)
  Progress.finish()
}

// Connects again and again until a download ends, and returns the longest wait for a reply. That's
// in bytes that the downloads got meanwhile, so it's the same on a slow machine.
fn longest_wait(port: net.Port) -> Int {
  var longest = 0
  while not Progress.is_finished() {
    before = Progress.size()
    with_connection(port, connection => {
      connection.send("LATEST\n")
      expect_line(edit connection, "EDITION {length} ")
    })

    longest = max(longest, Progress.size() - before)
  }

  longest
}

fn check_newcomers_are_served(port: net.Port, download_count: Int, request: Str) {
  with Progress = crowding.Tally {} {
    (_, longest) = tasks.all(
      () => tasks.each_index(download_count, _ => {
        with_connection(port, connection => download_unchecked(edit connection, request))
      }),
      () => longest_wait(port),
    )
    if longest > Progress.size() / 3 {
      panic("a new caller waited for {longest} of the {Progress.size()} bytes that others fetched")
    }
  }
}

// Sends these requests again and again, as fast as they're answered, until the work is finished.
fn keep_busy(socket: net.Conn, requests: Str) {
  var connection = listener.wrap_outgoing(socket.id(), 60s), caller = Notary.new()
  move_to(edit caller, edit connection, length)
  keep_asking(edit connection, "{requests}ROOT 1\n", "ERR unpublished\n", 1, () => {
    not Progress.is_finished()
  })
}

// The registry also gets in while every notary keeps the server's core busy, in one way or another.
fn check_registry_among_busy_notaries(port: net.Port) {
  server = start_server(port, "512M", registry_option(port))
  notaries = fill_with_idle_callers(port)
  loads: List<Text> = [
    "FETCH {small_count} 8\n",
    "FETCH {small_count} 8 0\n".repeat(10),
    "FETCH 0 20000\n",
    "HISTORY 0 20000 deed\n",
    "EXTEND {length}\nLATEST\n".repeat(1_000),
    List.filled_by(2_000, i => "CONFIRM BLOCKS {4_000 - 2 * i} 1\n").join(""),
  ]

  with Progress = crowding.Tally {} {
    _ = tasks.all(
      () => tasks.each_index(notaries.size, i => keep_busy(notaries[i], loads[i % loads.size])),
      () => {
        while Progress.size() < 100 << 20 and tasks.sleep(10ms) is :woke {}

        for count in [3_000, 8] {
          with_registry(port + 1, registry => append_largest(edit registry, count))
        }

        Progress.finish()
      },
    )
  }

  stop_server(server)
}

fn main() {
  port = program.free_port()
  check_registry_gets_in(port)
  check_taken_port(port)

  first_server = start_server(port)
  var caller = Notary.new()
  with_registry(port, connection => {
    for after in 0..small_count by 3_000 { append(edit connection, after, 3_000) }

    move_to(edit caller, edit connection, small_count)
    download(edit caller, edit connection, 70_001, 50_000)
    append(edit connection, small_count, 8)

    // One byte more than that is too much.
    connection.send("APPEND {length} 9\n{"1048576\n{record_for(length)}\n".repeat(8)}1\n")
    expect_line(edit connection, "ERR large")
  })

  _ = exec.stop(first_server, :kill, 10s)
  server = start_server(port)
  with_connection(port, connection => {
    ask(edit caller, edit connection, caller.resumption())
    move_to(edit caller, edit connection, length)
    download(edit caller, edit connection, 0, length)
  })

  with_connection(port, connection => check_long_history(edit connection))
  with_connection(port, connection => check_long_skipping(edit connection))
  with_connection(port, connection => check_quota(edit connection))
  _ = tasks.map_index(40, i => with_connection(port, connection => {
    var other = Notary.new()
    move_to(edit other, edit connection, length)
    for part in 0..20 {
      download(edit other, edit connection, 9_973 * part + 101 * i, 50)
    }
  }))

  // The wait depends on just when a caller arrives, so this tries more than one load.
  for download_count in [1, 2] {
    check_newcomers_are_served(port, download_count, "FETCH 0 {small_count}\n")
  }

  check_newcomers_are_served(port, 1, "HISTORY 0 {small_count} deed\n")

  // These give the server gigabytes to read, and little to send that could make it wait.
  check_newcomers_are_served(port, 1, "FETCH {small_count} 8 0\n".repeat(1_000))

  stop_server(server)

  check_small_server(port)
  check_append_waits_for_memory(port)
  check_append_gives_up(port)

  if check_room_to_append(port, "256M") != 6 { panic("256 MiB should have room for 6 callers") }
  if check_room_to_append(port, "512M") != 40 { panic("512 MiB should have room for 40 callers") }

  if check_room_on_own_address(port, "256M") != (4, 2) { panic("256 MiB should have 4 and 2") }
  if check_room_on_own_address(port, "304M") != (12, 2) { panic("304 MiB should have 12 and 2") }
  if check_room_on_own_address(port, "512M") != (38, 2) { panic("512 MiB should have 38 and 2") }
  check_registry_among_busy_notaries(port)
}
