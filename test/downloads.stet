// Downloads the sample from the built server: through a kill, at each limit, and among others.
import exec
import net
import tasks
import server/listener
import ./helpers/calls { ask, expect_line, move_to, with_connection, with_registry }
import ./helpers/crowding { fill_quota, keep_asking, Progress }
import ./helpers/program { data_option, start_server, stop_server }
import ./helpers/sample { length, record_for, small_count }
import ./notary { Notary }

fn download(edit caller: Notary, edit connection: listener.Connection, first: Int, count: Int) {
  ask(edit caller, edit connection, "FETCH {first} {count}\nCONFIRM BLOCKS {first} {count}\n")
  for block in first..first + count {
    if caller.records.get(block) != record_for(block).into_bytes() {
      panic("block {block} is wrong")
    }
  }
}

fn check_download_through_kill(port: net.Port) {
  killed = start_server(port, options: data_option("resumed"))
  var caller = Notary.new()
  with_registry(port, connection => {
    sample.append_small_records(edit connection)
    move_to(edit caller, edit connection, small_count)
    download(edit caller, edit connection, 70_001, 50_000)
    sample.append_large_records(edit connection)
  })

  _ = exec.stop(killed, :kill, 10s)
  server = start_server(port, options: data_option("resumed"))
  with_connection(port, connection => {
    ask(edit caller, edit connection, caller.resumption())
    move_to(edit caller, edit connection, length)
    download(edit caller, edit connection, 0, length)
  })

  stop_server(server)
}

// ## One caller, on a server that has the sample

// The sample's last append was of 8 MiB, and one byte more than that is too much.
fn check_append_too_large(edit registry: listener.Connection) {
  registry.send("APPEND {length} 9\n{"1048576\n{record_for(length)}\n".repeat(8)}1\n")
  expect_line(edit registry, "ERR large")
}

// This history has more blocks than the quota of spans, and they take no part of it.
fn check_long_history(edit connection: listener.Connection) {
  var caller = Notary.new()
  move_to(edit caller, edit connection, length)
  ask(edit caller, edit connection, "HISTORY 0 {length} large deed\n")
  expected = List.filled_by(length, i => i).filter(it => it % 4 != 1 or it >= small_count)
  if caller.arrivals != expected { panic("the history has the wrong blocks") }
}

// The whole register, without its longer names and its large records.
fn check_long_skipping(edit connection: listener.Connection) {
  var caller = Notary.new()
  move_to(edit caller, edit connection, length)
  ask(edit caller, edit connection, "FETCH 0 {length} 64\n")
  blocks = List.filled_by(length, i => i)
  over = blocks.filter(it => it % 4 == 1 or it >= small_count).map(it => (it, record_for(it).size))
  if caller.arrivals != blocks or caller.skips != over { panic("the wrong blocks were skipped") }
}

fn check_quota(edit connection: listener.Connection) {
  var caller = Notary.new()
  move_to(edit caller, edit connection, small_count)
  fill_quota(edit connection)
  connection.send("CONFIRM BLOCKS 200000 1\nCONFIRM BLOCKS 1 1\nCONFIRM BLOCKS 200000 1\n")
  for reply in ["ERR scattered", "OK", "OK"] { expect_line(edit connection, reply) }

  // A newer edition needs a span too, and until there's room the caller stays in its own.
  ask(edit caller, edit connection, "EXTEND {length}\n")
  connection.send("{caller.edition_confirmation()}FETCH {small_count} 1\n")
  for reply in ["ERR scattered", "ERR range"] { expect_line(edit connection, reply) }

  ask(edit caller, edit connection, "CONFIRM BLOCKS 3 1\n{caller.edition_confirmation()}")
  download(edit caller, edit connection, small_count, 1)

  // The quota is full again, and a history needs no room in it.
  ask(edit caller, edit connection, "HISTORY {small_count} 8 large\n")
}

// ## Several callers, on a server that has the sample

fn check_forty_at_once(port: net.Port) {
  _ = tasks.map_index(40, i => with_connection(port, connection => {
    var caller = Notary.new()
    move_to(edit caller, edit connection, length)
    for part in 0..20 {
      download(edit caller, edit connection, 9_973 * part + 101 * i, 50)
    }
  }))
}

// Sends the request three times, which for the small records is far more than the sockets' buffers
// hold, and reads the replies as fast as they come.
fn download_unchecked(edit connection: listener.Connection, request: Str) {
  var caller = Notary.new()
  move_to(edit caller, edit connection, length)
  requests = request.repeat(3) + "CONFIRM BLOCKS 0 1\n"
  keep_asking(edit connection, requests, "END\nOK\n", 1, () => false)
  Progress.finish()
}

// Connects again and again until a download ends, and returns the longest wait for a reply. That's
// in bytes that the downloads got meanwhile, so it's the same on a slow machine.
fn longest_wait(port: net.Port) -> Int {
  var longest = 0
  while not Progress.is_finished() {
    before = Progress.size()
    with_connection(port, connection => {
      connection.send("LATEST\n")
      expect_line(edit connection, "EDITION {length} ")
    })

    longest = max(longest, Progress.size() - before)
  }

  longest
}

fn check_newcomers_among(port: net.Port, download_count: Int, request: Str) {
  with Progress = crowding.Tally {} {
    (_, longest) = tasks.all(
      () => tasks.each_index(download_count, _ => {
        with_connection(port, connection => download_unchecked(edit connection, request))
      }),
      () => longest_wait(port),
    )
    if longest > Progress.size() / 3 {
      panic("a new caller waited for {longest} of the {Progress.size()} bytes that others fetched")
    }
  }
}

fn check_newcomers_are_served(port: net.Port) {
  // The wait depends on just when a caller arrives, so this tries more than one load.
  for download_count in [1, 2] {
    check_newcomers_among(port, download_count, "FETCH 0 {small_count}\n")
  }

  check_newcomers_among(port, 1, "HISTORY 0 {small_count} deed\n")

  // These give the server gigabytes to read, and little to send that could make it wait.
  check_newcomers_among(port, 1, "FETCH {small_count} 8 0\n".repeat(1_000))
}

// Does the work on a server that has just recovered the sample from a kill.
fn with_recovered_sample<E>(port: net.Port, work: fn() fails E) {
  killed = start_server(port, options: data_option("recovered"))
  sample.publish(port)
  _ = exec.stop(killed, :kill, 10s)
  server = start_server(port, options: data_option("recovered"))
  work()
  stop_server(server)
}

fn main() {
  port = program.free_port()
  check_download_through_kill(port)

  // None of these changes the register, so they can share a server.
  with_recovered_sample(port, () => {
    with_registry(port, registry => check_append_too_large(edit registry))
    with_connection(port, connection => check_long_history(edit connection))
    with_connection(port, connection => check_long_skipping(edit connection))
    with_connection(port, connection => check_quota(edit connection))
    check_forty_at_once(port)
    check_newcomers_are_served(port)
  })
}
