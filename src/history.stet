// The reply to HISTORY: the blocks of a range that are on some parcels.
part of reading

// A search finds this many blocks at most, so a history can be of any length. Each search looks up
// every parcel again, which adds little, since a line can't name half as many.
const blocks_per_search = 1_024

// Sends each of the parcels' blocks in the range, after the nodes that it needs.
pub fn send_history(
  edit connection: listener.Connection,
  known: Knowledge,
  parcels: [Parcel],
  range: Span,
) {
  require range.start < range.end

  claim (search never called) == (range.end > known.edition)
  claim if range.end > known.edition { fails Refusal(refusal) and refusal is :range }

  // The searches are for these parcels, and each begins where the last one ended.
  claim before search(named, rest) {
    named == parcels
      and rest.end == range.end
      and send_found.calls.size == search.calls.size
      and if search.calls.size == 0 {
        rest.start == range.start
      } else {
        last search returned found and rest.start == found.end
      }
  }

  // What each one finds is sent once, for this caller, and builds on the last block before it.
  claim before send_found(_, reader, previous, blocks) {
    identical(reader, known)
      and send_found.calls.size + 1 == search.calls.size
      and (last search returned found and blocks == found.blocks)
      and if send_found.calls.size == 0 {
        previous is none
      } else {
        last send_found(_, _, _, earlier) returned _
          and earlier.size > 0
          and previous == earlier.last()
      }
  }

  // Nothing else is sent, apart from END once the whole range has been searched and sent.
  claim never uses listener.Connection.send except [send_found, send_end]
  claim before send_end(_) {
    (last search returned found and found.end == range.end)
      and send_found.calls.size == search.calls.size
      and send_found never failed
  }

  claim if succeeds { send_end.calls.size == 1 }

  if range.end > known.edition { fail Refusal.range }
  var next = range.start, previous: Block? = none
  while next < range.end {
    invariant if search.calls.size == 0 {
      next == range.start and previous is none
    } else {
      (last search returned found and next == found.end)
        and last send_found(_, _, _, earlier) returned _
        and previous == earlier.last()
        and (next == range.end or earlier.size > 0)
    }

    found = search(parcels, Span { start: next, end: range.end })
    send_found(edit connection, known, previous, found.blocks)
    previous = found.blocks.last()
    next = found.end
  }

  send_end(edit connection)
}

fn search(parcels: [Parcel], range: Span) -> Found {
  claim if succeeds {
    range.start <= result.end <= range.end
      and (result.end == range.end or result.blocks.size > 0)
      and any saved_state.Database<Register>.state(_) returned register {
        range.end <= register.indexed
          and if register.has_right_entries() {
            register.is_history(result.blocks, parcels, range.start, result.end)
          }
      }
  }

  turns.read(register => {
    if range.end > register.indexed { fail Refusal.down }  // See upgrading.stet.
    register.find_blocks(parcels, range, blocks_per_search)
  })
}

// Sends the blocks that one search found. `previous` is the last block that the reply had before.
fn send_found(
  edit connection: listener.Connection,
  known: Knowledge,
  previous: Block?,
  blocks: [Block],
) {
  // The batches are read for this caller and these blocks. Each begins where the last one ended,
  // and builds on the last block that was sent.
  claim before next_history_batch(reader, builds_on, rest) {
    identical(reader, known)
      and send_count() == next_history_batch.calls.size
      and if send_count() == 0 {
        rest == blocks and builds_on == previous
      } else {
        last next_history_batch(_, _, earlier) returned batch
          and batch.block_count <= earlier.size
          and rest == earlier[batch.block_count..]
          and builds_on == batch.last_sent
      }
  }

  // Each batch is sent once, up to the last block, and nothing else is.
  claim before listener.Connection.send(_, bytes) {
    send_count() + 1 == next_history_batch.calls.size
      and last next_history_batch returned batch
      and bytes == batch.bytes
  }

  claim if succeeds and blocks.size > 0 {
    send_count() == next_history_batch.calls.size
      and last next_history_batch(_, _, rest) returned batch
      and batch.block_count == rest.size
  }

  var next = 0, last_block = previous
  while next < blocks.size {
    batch = next_history_batch(known, last_block, blocks[next..])
    connection.send(batch.bytes)
    last_block = batch.last_sent
    next += batch.block_count
  }
}

// `previous` is the last block that the reply has sent, and `rest` is what's left of a search's.
fn next_history_batch(known: Knowledge, previous: Block?, rest: [Block]) -> Batch {
  require 0 < rest.size <= blocks_per_search and rest.all(block => block < known.edition)

  claim if succeeds {
    result.block_count > 0 and any saved_state.Database<Register>.state(_) returned register {
      result.begins_history(register, known, previous, rest)
    }
  }

  turns.read(register => read_history_batch(register, known, previous, rest))
}

// What the reply has for a list of blocks: each one's chosen nodes, and then its record.
spec fn listed_part(
  register: Register,
  known: Knowledge,
  previous: Block?,
  blocks: [Block],
) -> [u8] {
  require every block in blocks { block < known.edition }
  decreases blocks.size

  block = blocks.last() else return []
  earlier = blocks[..blocks.size - 1]
  listed_part(register, known, previous, earlier)
    + node_lines(register, known.nodes_for_block(block, earlier.last() else previous))
    + protocol.framed_block(block, register.stored_record(block))
}

// Whether the batch is what the reply has for the first blocks of `rest`, however many it covers.
spec fn Batch.begins_history(
  self,
  register: Register,
  known: Knowledge,
  previous: Block?,
  rest: [Block],
) -> Bool {
  require every block in rest { block < known.edition }

  @block_count <= rest.size
    and @bytes == listed_part(register, known, previous, rest[..@block_count])
    and @last_sent == (rest[..@block_count].last() else previous)
}

fn read_history_batch(
  register: Register,
  known: Knowledge,
  previous: Block?,
  rest: [Block],
) -> Batch {
  require 0 < rest.size <= blocks_per_search and rest.all(block => block < known.edition)

  claim result.block_count > 0 and result.begins_history(register, known, previous, rest)

  var batch = Batch { last_sent: previous }
  while batch.block_count < rest.size and batch.bytes.size < batch_size {
    // The batch could end after any block.
    invariant batch.begins_history(register, known, previous, rest)

    block = rest[batch.block_count]
    batch.add_block(register, known, block, register.record(block))
  }

  batch
}

// Two parts in a row are the same as one that covers them both. So where a batch or a search ends
// makes no difference to the reply.
pub proof fn a_history_batch_can_end_anywhere(
  register: Register,
  known: Knowledge,
  previous: Block?,
  blocks: [Block],
  middle: Size,
) {
  require middle <= blocks.size and every block in blocks { block < known.edition }
  decreases blocks.size

  spec carried = blocks[..middle].last() else previous

  claim listed_part(register, known, previous, blocks)
    == listed_part(register, known, previous, blocks[..middle])
      + listed_part(register, known, carried, blocks[middle..])

  if middle < blocks.size {
    a_history_batch_can_end_anywhere(register, known, previous, blocks[..blocks.size - 1], middle)
  }
}
