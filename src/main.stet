// register --listen HOST:PORT [--data DIR]
//
// Serves ranges of a growing register, each block with the checksums that its caller still needs.
// README.md describes the protocol. TOKENS lists those who may append, as name:token,name:token.
import cli
import net
import settings
import system
import tasks
import server/config
import server/listener
import server/saved_state
import server/saved_state_disk
import ./publishing
import ./register { database }
import ./talk

// Nothing changes the register but an append, which `talk` only makes for a caller that signed in.
claim never uses saved_state.Database.change except [publishing.Publisher.append]
claim never uses publishing.Publisher.append except [talk.handle_connection]

// Serves ranges of a growing register, with the checksums that verify them.
data Options is cli.Cli {
  listen: net.Address,  // where callers connect
  data: cli.File?,      // the folder that holds the register (data by default)
}

fn run_listener(address: net.Address, tokens: config.Tokens) {
  has_listened = listener.serve(
    address.host,
    address.port,
    talk.options(),
    port => Console.line("listening on {address.line_with_port(port)}"),
    connection => talk.handle_connection(edit connection, tokens),
    talk.send_goodbye,
  )
  if not has_listened { tasks.quit(1) }
}

fn main() {
  system.private_file_modes()
  options = cli.read<Options>("register")
  data: Path = options.data?.path() else "data"
  tokens = if settings.has("TOKENS") {
    config.tokens_from_env("TOKENS")
  } else {
    config.empty_tokens()
  }

  with saved_state.Store = saved_state_disk.open_in(database, data) {
    database.upkeep().run(() => run_listener(options.listen, tokens))
  }
}
