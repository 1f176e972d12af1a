// Callers that take the server's places.
import net
import server/listener
import ./calls { connect_from }

// Holds connections open, each from its own address, until the server turns one away.
pub fn fill_from_own_addresses(port: net.Port) -> List<net.Conn> {
  var held = List<net.Conn>()
  loop {
    socket = connect_from(held.size, port)
    var connection = listener.wrap_outgoing(socket.id(), 60s)
    connection.send("LATEST\n")
    if connection.read_line(100) == "ERR busy" { return held }
    held.push(socket)
  }
}
