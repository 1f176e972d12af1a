// Handles one connection: it reads each request, and sends the reply.
import error
import net
import server/auth_throttle
import server/config
import server/listener
import ./callers { Callers }
import ./entrances { Entrance }
import ./knowledge { Knowledge }
import ./protocol { Refusal, Request }
import ./publishing { Publisher }
import ./reading
import ./turns

// What the server remembers about a caller, for as long as its connection lasts.
type Caller { knowledge: Knowledge = Knowledge.new(), publisher: Publisher? = none }

pub fn handle_connection(
  edit connection: listener.Connection,
  entrance: Entrance,
  tokens: config.Tokens,
) {
  // An append only follows a sign-in on this same connection, with one of the server's tokens.
  claim before publishing.Publisher.append(_, _, _, _) { publishing.sign_in returned _ }
  claim before publishing.sign_in(_, _, accepted) { identical(accepted, tokens) }

  // On the public address no token is even checked, so a try there can't count against anyone.
  claim before auth_throttle.verify_token_text(_, _, _) { entrance is not :public }
  claim before publishing.Publisher.append(_, _, _, _) { entrance is not :public }

  // Once an append has been refused, for any reason, nothing more is acted on.
  claim before Caller.respond(_, _, _, _, _) { no_append_was_refused() }

  _counted = Callers.add()
  var caller = Caller {}
  loop {
    invariant caller.publisher is none or publishing.sign_in returned _
    invariant caller.publisher is none or entrance is not :public

    connection.mark_idle()  // A shutdown doesn't wait for a connection that is between requests.
    line = turns.read_request(edit connection)
    caller.respond(edit connection, protocol.parse_request(line), entrance, tokens) catch e {
      refusal: Refusal = match e {
        listener.EndReason(reason) => fail reason
        Refusal(refusal) => refusal
        error.Error(failure) => {
          Log.line("can't use the register: {failure}")
          :down
        }
      }

      connection.send(protocol.refusal_line(refusal))
      if refusal.is_final { return }
    }
  }
}

// A line that can't be parsed may have been meant as an append too.
spec fn no_append_was_refused() -> Bool {
  protocol.parse_request never failed
    and every Caller.respond(_, _, request, _, _) failed _ { request is not :append(_, _) }
}

fn Caller.respond(
  edit self,
  edit connection: listener.Connection,
  request: Request,
  entrance: Entrance,
  tokens: config.Tokens,
) {
  claim if request is :append(_, _) and fails Refusal(refusal) { refusal.is_final }

  match request {
    :latest => connection.send(protocol.edition_line(reading.latest_edition()))
    :root(length) => connection.send(protocol.edition_line(reading.find_edition(length)))
    :extend(length) => connection.send(reading.extension(@knowledge, length))
    :confirm_edition(edition) => {
      reading.confirm_edition(edit @knowledge, edition)
      connection.send(protocol.ok_line)
    }
    :fetch(blocks, limit) => reading.send_fetch(edit connection, @knowledge, blocks, limit)
    :history(range, parcels) => reading.send_history(edit connection, @knowledge, parcels, range)
    :confirm_blocks(blocks) => {
      reading.confirm_blocks(edit @knowledge, blocks)
      connection.send(protocol.ok_line)
    }
    :auth(token) => {
      if entrance is :public { fail Refusal.denied }
      @publisher = publishing.sign_in(connection, token, tokens)
      connection.send(protocol.ok_line)
    }
    :append(after, count) => {
      publisher = @publisher else fail Refusal.denied
      edition = publisher.append(edit connection, after, count)
      connection.send(protocol.edition_line(edition))
    }
  }
}

pub fn send_goodbye(socket: net.Conn, reason: listener.EndReason) {
  match reason {
    :full => _ = Net.write(socket, protocol.refusal_line(:busy))
    :too_long => _ = Net.write(socket, protocol.refusal_line(:syntax))
    :draining | :idle | :stopped(_) | :closed | :aborted => {}
  }
}
