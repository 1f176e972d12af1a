// Handles one connection: it reads each request, and sends the reply.
import error
import net
import runtime
import server/auth_throttle
import server/config
import server/listener
import ./callers { Callers }
import ./knowledge { Knowledge }
import ./open_files
import ./protocol { Refusal, Request }
import ./publishing { Publisher }
import ./reading
import ./turns

// A full set of spans, a batch with the largest record, and the buffers were measured at 3.7 MiB.
const memory_per_caller = 4 << 20

// The largest append takes about 40 MiB, the store's cache 32 MiB, and the program itself 17 MiB.
const reserved_memory = 96 << 20

// From this much memory up, the largest append has to fit, with up to 50 million records.
const promised_memory = 256 << 20

// A server with less takes this many callers anyway, and a large append may then not fit.
const small_server_callers = 8

// How many callers the server takes, on both addresses together.
fn place_count(memory_limit: Int) -> Int {
  if memory_limit < promised_memory { return small_server_callers }

  // A large request is stopped once about two thirds of the memory limit is in use. The listener
  // shares out a half, and the store's indexes can take a sixth, so the reserve has to come out of
  // that half.
  usual = (memory_limit / 2 - reserved_memory) / memory_per_caller

  // With tens of millions of records, the store needs more than its reserve. From 304 MiB there's
  // room for that anyway, as callers hold less than they're counted at. These two numbers were
  // measured by hand, and README.md says how large a register they cover.
  min(usual, 6 + (memory_limit - promised_memory) / (6 << 20))
}

// The listener's half of the memory is charged to the callers in equal parts. Setting
// `max_connections` instead would lose the spare places that it keeps for callers from other
// addresses.
fn memory_charge(memory_limit: Int) -> Int {
  max(memory_limit / 2 / place_count(memory_limit), memory_per_caller)
}

fn common_options() -> listener.Options {
  listener.Options {
    files_per_connection: open_files.files_left_per_caller,
    memory_per_connection: runtime.read(:memory_limit).map(memory_charge) else memory_per_caller,
    request_read_timeout: 2m,
    shutdown_timeout: 4s,
    // One fast download keeps the core busy, so a caller that waited for a lull could wait for all
    // of it. Downloads take turns by the batch, and a newcomer just joins them.
    queues_new_callers: false,
  }
}

// Which of the server's addresses a caller came to.
pub table Entrance | announcement: Literal {
  only             | "listening on"  // The notaries and the registry share it.
  public           | "listening on"
  registry         | "registry listening on"
}

pub fn Entrance.options(self) -> listener.Options {
  if self is not :registry { return common_options() }
  listener.Options {
    ..common_options(),
    // The library takes these out of the public address's places, so the reserve stays whole.
    max_connections: 2,
    // So the registry isn't taken for a notary at the same IP address, whose turns it would share.
    behind_proxy: true,
    // However busy the server is, the registry mustn't be turned away or cut off.
    accept_queue_timeout: forever,
    request_read_timeout: none,
  }
}

// What the server remembers about a caller, for as long as its connection lasts.
type Caller { knowledge: Knowledge = Knowledge.new(), publisher: Publisher? = none }

pub fn handle_connection(
  edit connection: listener.Connection,
  entrance: Entrance,
  tokens: config.Tokens,
) {
  // An append only follows a sign-in on this same connection, with one of the server's tokens.
  claim before publishing.Publisher.append(_, _, _, _) { publishing.sign_in returned _ }
  claim before publishing.sign_in(_, _, accepted) { identical(accepted, tokens) }

  // On the public address no token is even checked, so a try there can't count against anyone.
  claim before auth_throttle.verify_token_text(_, _, _) { entrance is not :public }
  claim before publishing.Publisher.append(_, _, _, _) { entrance is not :public }

  // Once an append has been refused, for any reason, nothing more is acted on.
  claim before Caller.respond(_, _, _, _, _) { no_append_was_refused() }

  _counted = Callers.add()
  var caller = Caller {}
  loop {
    invariant caller.publisher is none or publishing.sign_in returned _
    invariant caller.publisher is none or entrance is not :public

    connection.mark_idle()  // A shutdown doesn't wait for a connection that is between requests.
    line = turns.read_request(edit connection)
    caller.respond(edit connection, protocol.parse_request(line), entrance, tokens) catch e {
      refusal: Refusal = match e {
        listener.EndReason(reason) => fail reason
        Refusal(refusal) => refusal
        error.Error(failure) => {
          Log.line("can't use the register: {failure}")
          :down
        }
      }

      connection.send(protocol.refusal_line(refusal))
      if refusal.is_final { return }
    }
  }
}

// A line that can't be parsed may have been meant as an append too.
spec fn no_append_was_refused() -> Bool {
  protocol.parse_request never failed
    and every Caller.respond(_, _, request, _, _) failed _ { request is not :append(_, _) }
}

fn Caller.respond(
  edit self,
  edit connection: listener.Connection,
  request: Request,
  entrance: Entrance,
  tokens: config.Tokens,
) {
  claim if request is :append(_, _) and fails Refusal(refusal) { refusal.is_final }

  match request {
    :latest => connection.send(protocol.edition_line(reading.latest_edition()))
    :root(length) => connection.send(protocol.edition_line(reading.find_edition(length)))
    :extend(length) => connection.send(reading.extension(@knowledge, length))
    :confirm_edition(edition) => {
      reading.confirm_edition(edit @knowledge, edition)
      connection.send(protocol.ok_line)
    }
    :fetch(blocks, limit) => reading.send_blocks(edit connection, @knowledge, blocks, limit)
    :history(range, parcels) => reading.send_history(edit connection, @knowledge, parcels, range)
    :confirm_blocks(blocks) => {
      reading.confirm_blocks(edit @knowledge, blocks)
      connection.send(protocol.ok_line)
    }
    :auth(token) => {
      if entrance is :public { fail Refusal.denied }
      @publisher = publishing.sign_in(connection, token, tokens)
      connection.send(protocol.ok_line)
    }
    :append(after, count) => {
      publisher = @publisher else fail Refusal.denied
      edition = publisher.append(edit connection, after, count)
      connection.send(protocol.edition_line(edition))
    }
  }
}

pub fn send_goodbye(socket: net.Conn, reason: listener.EndReason) {
  match reason {
    :full => _ = Net.write(socket, protocol.refusal_line(:busy))
    :too_long => _ = Net.write(socket, protocol.refusal_line(:syntax))
    :draining | :idle | :stopped(_) | :closed | :aborted => {}
  }
}
