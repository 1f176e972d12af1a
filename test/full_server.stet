// Takes every place of the built server, and checks that the registry can still append.
import net
import tasks
import server/listener
import ./helpers/calls {
  append_every_shape, append_largest, append_request, expect_line, latest_length, move_to,
  receive_replies, with_connection, with_registry,
}
import ./helpers/crowding { fill_quota, fill_with_idle_callers, keep_asking, Progress }
import ./helpers/program { data_option, registry_option, start_server, stop_server }
import ./helpers/sample { length, record_for, small_count }
import ./notary { Notary }

// ## Callers that hoard

// `awaited` is how many replies are still to come.
type Hoarder { caller: Notary, awaited: Int }

// Makes the server hold all that it may for one caller: a full quota of spans, a reply of the
// largest records that isn't being read, and more requests behind that.
fn hoard(edit connection: listener.Connection, wants_history: Bool) -> Hoarder {
  var caller = Notary.new()
  move_to(edit caller, edit connection, length)
  fill_quota(edit connection)

  others = List.filled_by(250, i => "{i}").join(" ")
  request = if wants_history {
    "HISTORY {small_count} 8 large {others}\n"
  } else {
    "FETCH {small_count} 8\n"
  }

  requests = request + "CONFIRM BLOCKS 0 1\n".repeat(3_000)
  connection.send(requests)
  connection.flush()
  Hoarder { caller, awaited: requests.count("\n") }
}

// Does the work while each of the server's free places is taken by a caller that hoards, and
// returns how many there were. Every other one asks for a history. Afterward each still gets all of
// its replies, and then hangs up.
fn among_hoarders<E>(
  port: net.Port,
  source: crowding.Source = :one_address,
  work: fn() fails E,
) -> Int {
  var hoarders = List<Hoarder>()
  var sockets = crowding.take_every_place(port, source, connection => {
    hoarders.push(hoard(edit connection, wants_history: hoarders.size % 2 == 0))
  })

  work()
  while sockets.pop() is some(socket) {
    edit hoarder = hoarders[sockets.size]
    var connection = listener.wrap_outgoing(socket.id(), 60s)
    receive_replies(edit hoarder.caller, edit connection, hoarder.awaited)
  }

  hoarders.size
}

// ## Less memory than README.md asks for

// Each caller that a full server took is still served after another is turned away.
fn check_small_server(port: net.Port) {
  sample.write_folder(port, "small")
  server = start_server(port, "64M", data_option("small"))
  callers = fill_with_idle_callers(port, :one_address)
  if callers.size != 8 { panic("64 MiB should have room for 8 callers") }
  for socket in callers {
    var connection = listener.wrap_outgoing(socket.id(), 60s)
    connection.send("LATEST\n")
    expect_line(edit connection, "EDITION {length} ")
  }

  stop_server(server)
}

fn eight_large_records(after: Int) -> List<u8> {
  append_request(after, List.filled(8, record_for(length).into_bytes()))
}

// With this little memory the largest append fits alone, but not among callers that hoard. So it
// has to be tried again once they have gone, and published just once.
fn check_append_waits_for_memory(port: net.Port) {
  sample.write_folder(port, "short")
  server = start_server(port, "96M", data_option("short"))
  with_registry(port, registry => {
    _ = among_hoarders(port, () => {
      registry.send(eight_large_records(length))
      registry.flush()
      _ = tasks.sleep(1s)
    })

    expect_line(edit registry, "EDITION {length + 8} ")
    if latest_length(edit registry) != length + 8 { panic("the append was made twice") }
  })

  stop_server(server)
}

// With less still it never fits, and in the end it's refused.
fn check_append_gives_up(port: net.Port) {
  server = start_server(port, "64M", data_option("tiny"))
  with_registry(port, registry => {
    registry.send(eight_large_records(0))
    expect_line(edit registry, "ERR down")
  })

  with_connection(port, connection => {
    if latest_length(edit connection) != 0 { panic("a refused append was published") }
  })

  stop_server(server)
}

// ## Enough memory, and a folder whose register begins with the sample

// However many callers the server lets in, and whatever they hold, it has memory for an append of
// any shape. `place_count` includes the registry.
fn check_room_to_append(port: net.Port, folder: Str, memory: Setting, place_count: Int) {
  server = start_server(port, memory, data_option(folder))
  var reader_count = 0
  with_registry(port, registry => {
    reader_count = among_hoarders(port, () => append_every_shape(edit registry))
  })

  stop_server(server)
  if reader_count + 1 != place_count { panic("{memory} should have {place_count} places") }
}

// The same holds for a registry that comes last, to its own address, when every other place on both
// is taken. That includes any that are kept for a notary from a new address. `public_count` is how
// many places the public address has for any notary.
fn check_room_on_own_address(port: net.Port, folder: Str, memory: Setting, public_count: Int) {
  server = start_server(port, memory, data_option(folder) + registry_option(port))
  var other_count = 0
  notary_count = among_hoarders(port, () => {
    _ = among_hoarders(port, source: :own_addresses(1), () => with_registry(port + 1, registry => {
      other_count = among_hoarders(port + 1, () => append_every_shape(edit registry))
    }))
  })

  stop_server(server)
  if (notary_count, other_count + 1) != (public_count, 2) {
    panic("{memory} should have {public_count} public places, and 2 for the registry")
  }
}

// Sends these requests again and again, as fast as they're answered, until the work is finished.
fn keep_busy(socket: net.Conn, requests: Str) {
  var connection = listener.wrap_outgoing(socket.id(), 60s), caller = Notary.new()
  move_to(edit caller, edit connection, length)
  keep_asking(edit connection, "{requests}ROOT 1\n", "ERR unpublished\n", 1, () => {
    not Progress.is_finished()
  })
}

// The registry also gets in while every notary keeps the server's core busy, in one way or another.
fn check_registry_among_busy_notaries(port: net.Port, folder: Str) {
  server = start_server(port, "512M", data_option(folder) + registry_option(port))
  notaries = fill_with_idle_callers(port)
  loads: List<Text> = [
    "FETCH {small_count} 8\n",
    "FETCH {small_count} 8 0\n".repeat(10),
    "FETCH 0 20000\n",
    "HISTORY 0 20000 deed\n",
    "EXTEND {length}\nLATEST\n".repeat(1_000),
    List.filled_by(2_000, i => "CONFIRM BLOCKS {4_000 - 2 * i} 1\n").join(""),
  ]

  with Progress = crowding.Tally {} {
    _ = tasks.all(
      () => tasks.each_index(notaries.size, i => keep_busy(notaries[i], loads[i % loads.size])),
      () => {
        while Progress.size() < 100 << 20 and tasks.sleep(10ms) is :woke {}

        for count in [3_000, 8] {
          with_registry(port + 1, registry => append_largest(edit registry, count))
        }

        Progress.finish()
      },
    )
  }

  stop_server(server)
}

fn main() {
  port = program.free_port()
  check_small_server(port)
  check_append_waits_for_memory(port)
  check_append_gives_up(port)

  // These only need the sample, but they share a folder on purpose. Each adds to it, so the later
  // ones meet a store with hundreds of MB to merge.
  folder = "growing"
  sample.write_folder(port, folder)
  check_room_to_append(port, folder, "256M", place_count: 6)
  check_room_to_append(port, folder, "512M", place_count: 40)
  check_room_on_own_address(port, folder, "256M", public_count: 4)
  check_room_on_own_address(port, folder, "304M", public_count: 12)
  check_room_on_own_address(port, folder, "512M", public_count: 38)
  check_registry_among_busy_notaries(port, folder)
}
