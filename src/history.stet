// The reply to HISTORY: the blocks of a range that are on some parcels.
part of reading

// A search finds this many blocks at most, so a history can be of any length. Each search looks up
// every parcel again, which adds little, since a line can't name half as many.
const blocks_per_search = 1_024

// Sends each of the parcels' blocks in the range, after the nodes that it needs.
pub fn send_history(
  edit connection: listener.Connection,
  known: Knowledge,
  parcels: [Parcel],
  range: Span,
) {
  require range.start < range.end

  claim (search never called) == (range.end > known.edition)
  claim if range.end > known.edition { fails Refusal(refusal) and refusal is :range }

  // The searches are for these parcels, and each begins where the last one ended.
  claim before search(named, rest) {
    named == parcels
      and rest.end == range.end
      and send_listed.calls.size == search.calls.size
      and if search.calls.size == 0 {
        rest.start == range.start
      } else {
        last search returned found and rest.start == found.end
      }
  }

  // What each one finds is sent once, for this caller, and builds on the last block before it.
  claim before send_listed(_, reader, previous, blocks) {
    identical(reader, known)
      and send_listed.calls.size + 1 == search.calls.size
      and (last search returned found and blocks == found.blocks)
      and if send_listed.calls.size == 0 {
        previous is none
      } else {
        last send_listed(_, _, _, earlier) returned _
          and earlier.size > 0
          and previous == earlier.last()
      }
  }

  // Nothing else is sent, apart from END once the whole range has been searched and sent.
  claim never uses listener.Connection.send except [send_listed, send_end]
  claim before send_end(_) {
    (last search returned found and found.end == range.end)
      and send_listed.calls.size == search.calls.size
      and send_listed never failed
  }

  claim if succeeds { send_end.calls.size == 1 }

  if range.end > known.edition { fail Refusal.range }
  var next = range.start, previous: Block? = none
  while next < range.end {
    invariant if search.calls.size == 0 {
      next == range.start and previous is none
    } else {
      (last search returned found and next == found.end)
        and last send_listed(_, _, _, earlier) returned _
        and previous == earlier.last()
        and (next == range.end or earlier.size > 0)
    }

    found = search(parcels, Span { start: next, end: range.end })
    send_listed(edit connection, known, previous, found.blocks)
    previous = found.blocks.last()
    next = found.end
  }

  send_end(edit connection)
}

fn send_end(edit connection: listener.Connection) { connection.send(protocol.end_line) }

fn search(parcels: [Parcel], range: Span) -> Found {
  claim if succeeds {
    range.start <= result.end <= range.end
      and (result.end == range.end or result.blocks.size > 0)
      and any saved_state.Database<Register>.state(_) returned register {
        range.end <= register.indexed
          and if register.has_right_entries() {
            register.is_history(result.blocks, parcels, range.start, result.end)
          }
      }
  }

  turns.read(register => {
    if range.end > register.indexed { fail Refusal.down }  // See upgrading.stet.
    register.find_blocks(parcels, range, blocks_per_search)
  })
}

// `previous` is the last block that the reply had before these.
fn send_listed(
  edit connection: listener.Connection,
  known: Knowledge,
  previous: Block?,
  blocks: [Block],
) {
  // The batches are read for this caller and these blocks, and each begins where the last one
  // ended.
  claim before next_listed_batch(reader, before_all, listed, start) {
    identical(reader, known)
      and before_all == previous
      and listed == blocks
      and send_count() == next_listed_batch.calls.size
      and if send_count() == 0 {
        start == 0
      } else {
        last next_listed_batch returned batch and start == batch.end
      }
  }

  // Each batch is sent once, up to the last block, and nothing else is.
  claim before listener.Connection.send(_, bytes) {
    send_count() + 1 == next_listed_batch.calls.size
      and last next_listed_batch returned batch
      and bytes == batch.bytes
  }

  claim if succeeds and blocks.size > 0 {
    send_count() == next_listed_batch.calls.size
      and last next_listed_batch returned batch
      and batch.end == blocks.size
  }

  var next = 0
  while next < blocks.size {
    batch = next_listed_batch(known, previous, blocks, next)
    connection.send(batch.bytes)
    next = batch.end
  }
}

data Batch { bytes: List<u8> = [], end: Length }

fn next_listed_batch(known: Knowledge, previous: Block?, blocks: [Block], start: Length) -> Batch {
  require start < blocks.size <= blocks_per_search and blocks.all(block => block < known.edition)

  claim if succeeds {
    start < result.end <= blocks.size
      and any saved_state.Database<Register>.state(_) returned register {
        result.bytes == listed_part(register, known, previous, blocks, start, result.end)
      }
  }

  turns.read(register => read_listed_batch(register, known, previous, blocks, start))
}

// What the reply has for the blocks between two positions in the list: each one's chosen nodes,
// and then its record. Where a batch ends makes no difference to it.
spec fn listed_part(
  register: Register,
  known: Knowledge,
  previous: Block?,
  blocks: [Block],
  start: Int,
  end: Int,
) -> [u8] {
  require 0 <= start <= end <= blocks.size and every block in blocks { block < known.edition }
  decreases end

  if start == end { return [] }
  block = blocks[end - 1]
  before = if end == 1 { previous } else { some(blocks[end - 2]) }
  listed_part(register, known, previous, blocks, start, end - 1)
    + node_lines(register, known.nodes_for_block(block, knowledge.just(before)))
    + protocol.framed_block(block, register.stored_record(block))
}

// Here `start` and the batch's end are positions in `blocks`.
fn read_listed_batch(
  register: Register,
  known: Knowledge,
  previous: Block?,
  blocks: [Block],
  start: Length,
) -> Batch {
  require start < blocks.size <= blocks_per_search and blocks.all(block => block < known.edition)

  claim start < result.end <= blocks.size
  claim result.bytes == listed_part(register, known, previous, blocks, start, result.end)

  var batch = Batch { end: start }
  while batch.end < blocks.size and batch.bytes.size < batch_size {
    // The batch could end after any block.
    invariant start <= batch.end <= blocks.size
      and batch.bytes == listed_part(register, known, previous, blocks, start, batch.end)

    block = blocks[batch.end]
    before = if batch.end == 0 { previous } else { some(blocks[batch.end - 1]) }
    put_nodes(edit batch.bytes, register, known.nodes_for_block(block, knowledge.just(before)))
    protocol.put_block(edit batch.bytes, block, register.record(block))
    batch.end += 1
  }

  batch
}
