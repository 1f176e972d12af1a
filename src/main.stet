// register --listen HOST:PORT [--listen-registry HOST:PORT] [--data DIR] [--published LENGTH:ROOT]
//
// Serves ranges of a growing register, each block with the checksums that its caller still needs.
// README.md describes the protocol. TOKENS lists those who may append, as name:token,name:token.
import cli
import net
import semaphore
import settings
import system
import tasks
import server/config
import server/listener
import server/saved_state
import server/saved_state_disk
import server/store
import ./callers
import ./entrances { Entrance }
import ./open_files
import ./published { Published }
import ./publishing
import ./register { database }
import ./talk
import ./turns
import ./upgrading

// Apart from indexing its older records, nothing changes the register but an append, which `talk`
// only makes for a caller that signed in.
claim never uses saved_state.Database.change except [
  publishing.Publisher.append,
  upgrading.index_older_records,
]

claim never uses register.Register.append except [publishing.Publisher.append]
claim never uses publishing.Publisher.append except [talk.handle_connection]

// No caller reads the register out of turn, which could keep the registry waiting.
claim never uses store.read_state except [turns.read, published.require_all]

// Only `run_listeners` opens a port or serves a caller, so its claims cover the whole program.
claim never uses network except [run_listeners]
claim never uses talk.handle_connection except [run_listeners]

// Serves ranges of a growing register, with the checksums that verify them.
data Options {
  listen: net.Address,            // where callers connect
  listen_registry: net.Address?,  // a private address for appends, with places of its own
  data: cli.File?,                // the folder that holds the register (data by default)
  published: List<Published>,     // refuse to start unless the data has this edition
}

Options is cli.Cli { published as "--published LENGTH:ROOT" }

fn run_listener(address: net.Address, entrance: Entrance, tokens: config.Tokens) {
  // Each address has a queue of its own, so the registry never waits in the notaries'.
  with turns.Queue = semaphore.Semaphore.new(1),
      turns.Reads = turns.ReadCount.new(),
      turns.Pauses = turns.PauseTimer.new() {
    has_listened = listener.serve(
      address.host,
      address.port,
      entrance.options(),
      port => Console.line("{entrance.announcement} {address.line_with_port(port)}"),
      connection => talk.handle_connection(edit connection, entrance, tokens),
      talk.send_goodbye,
    )
    if not has_listened { tasks.quit(1) }
  }
}

fn run_listeners(options: Options, tokens: config.Tokens) {
  // No port is opened until the register is found to have each edition that the server was told of.
  claim before run_listener(_, _, _) { published.require_all(options.published) returned _ }
  claim before config.reserve_port(_, _) { published.require_all(options.published) returned _ }
  claim never uses network except [run_listener, config.reserve_port]

  published.require_all(options.published)
  upgrading.index_older_records()  // An earlier server can't open the data after this.
  public = options.listen
  private = options.listen_registry else return run_listener(public, :only, tokens)

  // Neither is announced unless the server can have both.
  config.reserve_port(public.host, public.port)
  config.reserve_port(private.host, private.port)
  _ = tasks.all(
    () => run_listener(private, :registry, tokens),
    () => run_listener(public, :public, tokens),
  )
}

fn main() {
  system.private_file_modes()
  options = cli.read<Options>("register")
  data: Path = options.data?.path() else "data"
  tokens = if settings.has("TOKENS") {
    config.tokens_from_env("TOKENS")
  } else {
    config.empty_tokens()
  }

  with saved_state.Store = saved_state_disk.open_in(database, data) {
    with callers.Callers = callers.CallerCount.new() {
      database.upkeep().run(() => {
        tasks.cancel_when(() => run_listeners(options, tokens), open_files.watch)
      })
    }
  }
}
