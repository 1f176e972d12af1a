// Runs the built server with an address for the registry, beside the public one.
import exec
import net
import server/listener
import ./helpers/calls { expect_close, expect_line, with_connection }
import ./helpers/crowding { fill_with_idle_callers }
import ./helpers/program {
  data_option, registry_option, server_command, start_server, stop_server, token,
}

fn check_registry_gets_in(port: net.Port) {
  edition = "EDITION 3 73d44bd11f94ccc1"
  server = start_server(port, "256M", registry_option(port) + data_option("new"))
  notaries = fill_with_idle_callers(port)
  var connected = listener.wrap_outgoing(notaries[0].id(), 60s)
  with_connection(port + 1, registry => {
    registry.send("AUTH {token}\nAPPEND 0 3\n3\nash\n5\nbirch\n5\ncedar\n")
    for reply in ["OK", edition] { expect_line(edit registry, reply) }

    connected.send("LATEST\n")
    expect_line(edit connected, edition)

    connected.send("AUTH {token}\n")
    expect_line(edit connected, "ERR denied")
    expect_close(edit connected)

    with_connection(port + 1, second => {
      second.send("CONFIRM {edition}\nFETCH 2 1\nAPPEND 3 1\n")
      for reply in ["OK", "BLOCK 2 5", "cedar", "END", "ERR denied"] {
        expect_line(edit second, reply)
      }
    })
  })

  stop_server(server)
}

// The registry's port is another program's, and then the server's own public one.
fn check_taken_port(port: net.Port) {
  _taken = net.listen("127.0.0.1", port + 1)
  for registry_port in [port + 1, port] {
    options = data_option("unused") + ["--listen-registry", "127.0.0.1:{registry_port}"]
    command = server_command(port, options)
    ended = exec.run(command, timeout: 30s) catch e { e.result }
    if ended.status is not :exited(1) { panic("the server should have exited with 1") }
    if not ended.unchecked_output.is_empty() { panic("the server said that it was listening") }
  }
}

fn main() {
  port = program.free_port()
  check_registry_gets_in(port)
  check_taken_port(port)
}
