// The registry's side of the protocol: signing in, and appending.
import tasks
import server/auth_throttle
import server/config
import server/listener
import server/rules
import server/saved_state
import ./protocol { RecordCount, Refusal }
import ./register { database, Edition, Register }
import ./tree { Length }

// How often an append is tried while memory is short, and how long it waits between tries.
const max_tries = 100
const pause = 100ms

// Only `sign_in` can make one of these, and an append needs one.
pub type Publisher { name: Text }

pub fn sign_in(connection: listener.Connection, token: Str, tokens: config.Tokens) -> Publisher {
  claim succeeds == any auth_throttle.verify_token_text(_, given, accepted) returned outcome {
    outcome is :valid(_) and given == token and identical(accepted, tokens)
  }

  match auth_throttle.verify_token_text(connection.socket, token, tokens) {
    :valid(name) => Publisher { name }
    :invalid => fail Refusal.denied
    :try_later => fail Refusal.busy
  }
}

// Reads an append's records, and returns the new edition once it's safely on disk. `after` has to
// be the latest length, so that an append that's sent twice is only made once.
pub fn Publisher.append(
  self,
  edit connection: listener.Connection,
  after: Length,
  count: RecordCount,
) -> Edition {
  // The append only succeeds once it has been saved, and is only tried again for want of memory.
  claim never uses saved_state.Database.change except [save]
  claim before try_to_save(_, _) { try_to_save never called or last try_to_save returned none }

  claim if succeeds { saved_state.Database.change returned _ }
  claim if fails Refusal(refusal) { refusal.is_final }

  // It returns the edition that came of adding the records that were read, at the length named.
  claim if succeeds {
    any read_records(_, _) returned records {
      any Register.append(_, added) returned edition {
        added == records and edition == result and result.length == after + records.size
      }
    }
  }

  if count > tree.max_length - after { fail Refusal.large }
  records = read_records(edit connection, count)

  // A large store now and then takes so much memory that the append doesn't fit beside it, even
  // with few callers. That soon passes.
  for _ in 0..max_tries {
    if try_to_save(after, records) is some(edition) {
      Log.line("{@name} published edition {edition.length}")
      return edition
    }

    if tasks.sleep(pause) is not :woke { break }
  }

  fail Refusal.down
}

// Returns none if memory ran out before anything was written.
fn try_to_save(after: Length, records: [List<u8>]) -> Edition? {
  tasks.isolated(() => save(after, records)) catch tasks.StopReport(report) {
    if report.reason is :memory and not report.had_side_effect { return none }
    fail Refusal.down
  }
}

fn save(after: Length, records: [List<u8>]) -> Edition {
  // All of the records go in one change, at the length named. So no later try can add them again.
  claim saved_state.Database.change.calls.size <= 1
  claim before Register.append(register, _) { register.length == after }

  database.change(rules.no_caller(), (register, _) => {
    if register.length == after { some(register.append(records)) } else { none }
  }) else fail Refusal.stale
}

// Each record is a line with its size, and then that many bytes and a line ending.
fn read_records(edit connection: listener.Connection, count: RecordCount) -> List<List<u8>> {
  var records = List<List<u8>>(), room = protocol.max_append_size
  for _ in 0..count {
    size = protocol.parse_length(connection.read_line(protocol.max_line_size))
    if size > min(room, protocol.max_record_size) { fail Refusal.large }
    room -= size
    records.push(connection.read_exact(size))
    if not connection.read_line(protocol.max_line_size).is_empty() { fail Refusal.syntax }
  }

  records
}
