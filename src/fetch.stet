// The reply to FETCH: each block of a range, or a line that says that it was skipped.
part of reading

// Sends each block after the nodes that it needs, or names it as skipped if it's over the limit.
pub fn send_fetch(
  edit connection: listener.Connection,
  known: Knowledge,
  blocks: Span,
  limit: Limit,
) {
  require blocks.start < blocks.end

  claim (fails Refusal) == (blocks.end > known.edition)

  // The batches are read for this caller and this request. Each begins where the last one ended,
  // and builds on the last block that was sent.
  claim before next_fetch_batch(reader, asked, previous, rest) {
    identical(reader, known)
      and asked == limit
      and rest.end == blocks.end
      and send_count() == next_fetch_batch.calls.size
      and if send_count() == 0 {
        rest.start == blocks.start and previous is none
      } else {
        last next_fetch_batch(_, _, _, earlier) returned batch
          and rest.start == earlier.start + batch.block_count
          and previous == batch.last_sent
      }
  }

  // Each batch is sent once. Nothing else is, apart from END after the last block.
  claim before listener.Connection.send(_, bytes) {
    last next_fetch_batch(_, _, _, rest) returned batch
      and if send_count() < next_fetch_batch.calls.size {
        bytes == batch.bytes
      } else {
        rest.start + batch.block_count == blocks.end and bytes == protocol.end_line
      }
  }

  claim if succeeds { send_count() == next_fetch_batch.calls.size + 1 }

  if blocks.end > known.edition { fail Refusal.range }
  var next = blocks.start, previous: Block? = none
  while next < blocks.end {
    batch = next_fetch_batch(known, limit, previous, Span { start: next, end: blocks.end })
    connection.send(batch.bytes)
    previous = batch.last_sent
    next += batch.block_count
  }

  send_end(edit connection)
}

// `previous` is the last block that the reply has sent, and `rest` is what's left of its range.
fn next_fetch_batch(known: Knowledge, limit: Limit, previous: Block?, rest: Span) -> Batch {
  require rest.start < rest.end <= known.edition

  claim if succeeds {
    result.block_count > 0 and any saved_state.Database<Register>.state(_) returned register {
      result.begins_fetch(register, known, limit, previous, rest)
    }
  }

  turns.read(register => read_fetch_batch(register, known, limit, previous, rest))
}

// README.md's rule, which the claims about a fetch go by.
spec fn is_skipped(register: Register, limit: Limit, block: Length) -> Bool {
  limit is some(most) and register.stored_record(block).size > most
}

// The last block between two positions that isn't skipped, or else `previous`.
spec fn last_sent(
  register: Register,
  limit: Limit,
  previous: Block?,
  start: Length,
  end: Length,
) -> Block? {
  decreases end

  if end <= start { return previous }
  if not is_skipped(register, limit, end - 1) { return end - 1 }
  last_sent(register, limit, previous, start, end - 1)
}

// What the reply has for the blocks between two positions: one line for each that's skipped, and
// for any other its chosen nodes and then its record. fetch_proofs.stet proves more about it.
spec fn reply_part(
  register: Register,
  known: Knowledge,
  limit: Limit,
  previous: Block?,
  start: Length,
  end: Length,
) -> [u8] {
  require start <= end <= known.edition
  decreases end

  if start == end { return [] }
  block = end - 1
  record = register.stored_record(block)
  so_far = reply_part(register, known, limit, previous, start, block)
  if is_skipped(register, limit, block) {
    return so_far + protocol.skipped_line(block, record.size).bytes
  }

  builds_on = last_sent(register, limit, previous, start, block)
  so_far
    + node_lines(register, known.nodes_for_block(block, builds_on))
    + protocol.framed_block(block, record)
}

// Whether the batch is what the reply has for the first blocks of `rest`, however many it covers.
spec fn Batch.begins_fetch(
  self,
  register: Register,
  known: Knowledge,
  limit: Limit,
  previous: Block?,
  rest: Span,
) -> Bool {
  end = rest.start + @block_count
  end <= rest.end <= known.edition
    and @bytes == reply_part(register, known, limit, previous, rest.start, end)
    and @last_sent == last_sent(register, limit, previous, rest.start, end)
}

fn read_fetch_batch(
  register: Register,
  known: Knowledge,
  limit: Limit,
  previous: Block?,
  rest: Span,
) -> Batch {
  require rest.start < rest.end <= known.edition

  claim result.block_count > 0 and result.begins_fetch(register, known, limit, previous, rest)

  // A record is read even if it's skipped, so it counts toward the batch. Otherwise a batch could
  // read gigabytes before the caller heard anything.
  var batch = Batch { last_sent: previous }, skipped_size = 0
  while rest.start + batch.block_count < rest.end and batch.bytes.size + skipped_size < batch_size {
    // The batch could end after any block.
    invariant batch.begins_fetch(register, known, limit, previous, rest)

    block = rest.start + batch.block_count
    record = register.record(block)
    if limit is some(most) and record.size > most {
      batch.skip_block(block, record.size)
      skipped_size += record.size
    } else {
      batch.add_block(register, known, block, record)
    }
  }

  batch
}
