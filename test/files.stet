// Runs the built server with a low limit on open files, which the callers and the store share.
//
// It's run as run.stet is.
import net
import settings
import ./run { fill_from_own_addresses, registry_option, start_server, stop_server }

// Each append is eight plans of 1 MiB, which don't compress.
fn append_plans(port: net.Port, count: Int) {
  run.with_registry(port + 1, registry => {
    for _ in 0..count { run.append_largest(edit registry, 8) }
  })
}

// The second start finds the files that the first one wrote.
fn check_idle_notaries(port: net.Port) {
  for count in [75, 1] {
    server = start_server(port, "8G", registry_option(port), max_files: 128)
    notaries = fill_from_own_addresses(port)
    if notaries.is_empty() { panic("no notary was served") }
    append_plans(port, count)
    stop_server(server)
  }
}

fn main() {
  port = settings.port("PORT") else panic("PORT isn't set")
  check_idle_notaries(port)
}
