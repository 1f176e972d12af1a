// The registry's side of the protocol: signing in, and appending.
import server/auth_throttle
import server/config
import server/listener
import server/rules
import server/saved_state
import ./protocol { RecordCount, Refusal }
import ./register { database, Edition, Register }
import ./tree { Length }

// Only `sign_in` can make one of these, and an append needs one.
pub type Publisher { name: Text }

pub fn sign_in(connection: listener.Connection, token: Str, tokens: config.Tokens) -> Publisher {
  claim succeeds == any auth_throttle.verify_token_text(_, given, accepted) returned outcome {
    outcome is :valid(_) and given == token and identical(accepted, tokens)
  }

  match auth_throttle.verify_token_text(connection.socket, token, tokens) {
    :valid(name) => Publisher { name }
    :invalid => fail Refusal.denied
    :try_later => fail Refusal.busy
  }
}

// Reads an append's records, and returns the new edition once it's safely on disk. `after` has to
// be the latest length, so that an append that's sent twice is only made once.
pub fn Publisher.append(
  self,
  edit connection: listener.Connection,
  after: Length,
  count: RecordCount,
) -> Edition {
  // All of the records go in one change, and the append only succeeds once that has been saved.
  claim saved_state.Database.change.calls.size <= 1
  claim if succeeds { saved_state.Database.change returned _ }

  // It returns the edition that came of adding the records that were read, at the length named.
  claim if succeeds {
    any read_records(_, _) returned records {
      any Register.append(_, added) returned edition {
        added == records and edition == result and result.length == after + records.size
      }
    }
  }

  if count > tree.max_length - after { fail Refusal.large }
  records = read_records(edit connection, count)
  edition = database.change(rules.no_caller(), (register, _) => {
    if register.length == after { some(register.append(records)) } else { none }
  }) else fail Refusal.stale

  Log.line("{@name} published edition {edition.length}")
  edition
}

// Each record is a line with its size, and then that many bytes and a line ending.
fn read_records(edit connection: listener.Connection, count: RecordCount) -> List<List<u8>> {
  var records = List<List<u8>>(), room = protocol.max_append_size
  for _ in 0..count {
    size = protocol.parse_length(connection.read_line(protocol.max_line_size))
    if size > min(room, protocol.max_record_size) { fail Refusal.large }
    room -= size
    records.push(connection.read_exact(size))
    if not connection.read_line(protocol.max_line_size).is_empty() { fail Refusal.syntax }
  }

  records
}
