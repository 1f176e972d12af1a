// Handles one connection: it reads each request, and sends the reply.
import net
import server/listener
import server/store
import ./register { database }

const max_line_size = 1_024

pub const options: listener.Options = listener.Options { shutdown_timeout: 4s }

pub fn handle_connection(edit connection: listener.Connection) {
  loop {
    connection.mark_idle()  // A shutdown doesn't wait for a connection that is between requests.
    line = connection.read_line(max_line_size)

    // The caller may be speaking another protocol, so its later lines mustn't run as requests.
    if line != "LATEST".bytes { return connection.send("ERR syntax\n") }
    edition = store.read_state(database.state(), register => register.latest()) catch e {
      Log.line("can't use the register: {e}")
      return connection.send("ERR down\n")
    }

    connection.send("EDITION {edition.length} {edition.root.hex(16)}\n")
  }
}

pub fn send_goodbye(socket: net.Conn, reason: listener.EndReason) {
  match reason {
    :full => _ = Net.write(socket, "ERR busy\n")
    :too_long => _ = Net.write(socket, "ERR syntax\n")
    :draining | :idle | :stopped(_) | :closed | :aborted => {}
  }
}
