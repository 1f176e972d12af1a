// Runs the built server with a low limit on open files, which the callers and the store share.
import exec
import io
import net
import tasks
import ./helpers/calls
import ./helpers/crowding { fill_with_idle_callers }
import ./helpers/program { data_option, registry_option, stop_server }

// With this much memory, it's the limit on files that decides the number of places.
fn try_to_start(port: net.Port, max_files: Int, options: [Text]) -> exec.Child? {
  limit = exec.ResourceLimit { resource: :files, soft: max_files, hard: max_files }
  program.try_to_start(port, "8G", options, [limit], :file("log", :truncate))
}

fn start_server(port: net.Port, max_files: Int, options: [Text]) -> exec.Child {
  try_to_start(port, max_files, options) else panic("the server didn't start")
}

fn has_warned() -> Bool {
  io.read("log").contains("open files is too low for this register")
}

// Each append is eight plans of 1 MiB, which don't compress.
fn append_plans(port: net.Port, count: Int) {
  calls.with_registry(port + 1, registry => {
    for _ in 0..count { calls.append_largest(edit registry, 8) }
  })
}

// The second start finds the files that the first one wrote.
fn check_idle_notaries(port: net.Port) {
  for count in [75, 1] {
    server = start_server(port, 128, registry_option(port))
    notaries = fill_with_idle_callers(port)
    if notaries.is_empty() { panic("no notary was served") }
    append_plans(port, count)
    stop_server(server)
  }
}

// At any limit, the places are most of a quarter of it, and never more.
fn check_places(port: net.Port, max_files: Int, options: [Text]) {
  server = start_server(port, max_files, options + data_option("empty"))
  count = fill_with_idle_callers(port).size
  stop_server(server)
  if count > max_files / 4 or count < max_files / 6 {
    panic("a limit of {max_files} files gave {count} places")
  }
}

// A caller that's turned away has a file too, until it hangs up. These are slow to do so.
fn flood(port: net.Port) {
  var lingering = Deque<net.Conn>()
  while tasks.sleep(1ms) is :woke {
    socket = net.connect("127.0.0.1", port) catch _ { continue }
    _ = Net.write(socket, "LATEST\n")
    lingering.push_back(socket)
    if lingering.size > 200 { _ = lingering.pop_front() }
  }
}

// README.md gives this limit for a small register, so nothing that notaries do may stop an append.
fn check_flood(port: net.Port) {
  server = start_server(port, 512, registry_option(port))
  _notaries = fill_with_idle_callers(port)
  tasks.cancel_when(() => append_plans(port, 50), () => flood(port))
  stop_server(server)
  if has_warned() { panic("the server called a good limit too low") }
}

// Before the limit gets too low to open the register at all, a start has to warn of it.
fn check_warning_at_startup(port: net.Port) {
  var has_last_warned = false
  for max_files in reverse 1..=128 {
    stop_server(try_to_start(port, max_files, []) else break)
    has_last_warned = has_warned()
  }

  if not has_last_warned {
    panic("the lowest limit that the server starts with got no warning")
  }

  if not io.read("log").contains("limit on open files") { panic("a failed start didn't say why") }
}

// The warning has to be there by the time that an append is refused.
fn check_warning_on_growth(port: net.Port) {
  server = start_server(port, 64, registry_option(port) + data_option("outgrown"))
  if has_warned() { panic("the server warned of an empty register") }
  calls.with_registry(port + 1, registry => {
    var length = 0
    while not has_warned() {
      if length > 5_000 { panic("the register never outgrew the limit") }
      registry.send(calls.append_request(length, [Random.bytes(1 << 20)]))
      is_refused = not registry.read_line(100).starts_with("EDITION ")
      if is_refused and not has_warned() { panic("an append was refused, with no warning") }
      length += 1
    }
  })

  _ = exec.stop(server, :kill, 10s)
}

fn main() {
  port = program.free_port()
  for max_files in [128, 300, 1_024, 2_500] {
    check_places(port, max_files, [])
    check_places(port, max_files, registry_option(port))
  }

  // These three share the default folder. The first two fill it with plans, which the third needs.
  check_idle_notaries(port)
  check_flood(port)
  check_warning_at_startup(port)

  check_warning_on_growth(port)
}
