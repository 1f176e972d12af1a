// The server's addresses, and how the listener at each one is set up.
import server/listener
import ./places

// Which of the server's addresses a caller came to.
pub table Entrance | announcement: Literal {
  only             | "listening on"  // The notaries and the registry share it.
  public           | "listening on"
  registry         | "registry listening on"
}

pub fn Entrance.options(self) -> listener.Options {
  if self is not :registry { return common_options() }
  listener.Options {
    ..common_options(),
    max_connections: places.for_registry,
    // So the registry isn't taken for a notary at the same IP address, whose turns it would share.
    behind_proxy: true,
    // However busy the server is, the registry mustn't be turned away or cut off.
    accept_queue_timeout: forever,
    request_read_timeout: none,
  }
}

fn common_options() -> listener.Options {
  listener.Options {
    files_per_connection: places.file_charge,
    memory_per_connection: places.memory_charge(),
    request_read_timeout: 2m,
    shutdown_timeout: 4s,
    // One fast download keeps the core busy, so a caller that waited for a lull could wait for all
    // of it. Downloads take turns by the batch, and a newcomer just joins them.
    queues_new_callers: false,
  }
}
