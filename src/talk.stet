// Handles one connection: it reads each request, and sends the reply.
import error
import net
import server/config
import server/listener
import ./knowledge { Knowledge }
import ./protocol { Refusal, Request }
import ./publishing { Publisher }
import ./reading

pub const options: listener.Options = listener.Options {
  files_per_connection: 0,
  memory_per_connection: 3 << 20,  // a full set of spans, and a reply with the largest record
  request_read_timeout: 2m,
  shutdown_timeout: 4s,
  // One fast download keeps the core busy, so a caller that waited for a lull could wait for all of
  // it. Downloads take turns by the batch, and a newcomer just joins them.
  queues_new_callers: false,
}

// What the server remembers about a caller, for as long as its connection lasts.
type Caller { knowledge: Knowledge = Knowledge.new(), publisher: Publisher? = none }

pub fn handle_connection(edit connection: listener.Connection, tokens: config.Tokens) {
  // An append only follows a sign-in on this same connection, with one of the server's tokens.
  claim before publishing.Publisher.append(_, _, _, _) { publishing.sign_in returned _ }
  claim before publishing.sign_in(_, _, accepted) { identical(accepted, tokens) }

  var caller = Caller {}
  loop {
    invariant caller.publisher is none or publishing.sign_in returned _

    connection.mark_idle()  // A shutdown doesn't wait for a connection that is between requests.
    line = connection.read_line(protocol.max_line_size)
    caller.respond(edit connection, protocol.parse_request(line), tokens) catch e {
      refusal: Refusal = match e {
        listener.EndReason(reason) => fail reason
        Refusal(refusal) => refusal
        error.Error(failure) => {
          Log.line("can't use the register: {failure}")
          :down
        }
      }

      connection.send(protocol.refusal_line(refusal))
      if refusal.is_final { return }
    }
  }
}

fn Caller.respond(
  edit self,
  edit connection: listener.Connection,
  request: Request,
  tokens: config.Tokens,
) {
  match request {
    :latest => connection.send(protocol.edition_line(reading.latest_edition()))
    :root(length) => connection.send(protocol.edition_line(reading.find_edition(length)))
    :extend(length) => connection.send(reading.extension(@knowledge, length))
    :confirm_edition(edition) => {
      reading.confirm_edition(edit @knowledge, edition)
      connection.send(protocol.ok_line)
    }
    :fetch(blocks) => reading.send_blocks(edit connection, @knowledge, blocks)
    :confirm_blocks(blocks) => {
      reading.confirm_blocks(edit @knowledge, blocks)
      connection.send(protocol.ok_line)
    }
    :auth(token) => {
      @publisher = publishing.sign_in(connection, token, tokens)
      connection.send(protocol.ok_line)
    }
    :append(after, count) => {
      publisher = @publisher else fail Refusal.denied
      edition = publisher.append(edit connection, after, count)
      connection.send(protocol.edition_line(edition))
    }
  }
}

pub fn send_goodbye(socket: net.Conn, reason: listener.EndReason) {
  match reason {
    :full => _ = Net.write(socket, protocol.refusal_line(:busy))
    :too_long => _ = Net.write(socket, protocol.refusal_line(:syntax))
    :draining | :idle | :stopped(_) | :closed | :aborted => {}
  }
}
