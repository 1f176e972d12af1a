// The reply to HISTORY: the blocks of a range that are on some parcels.
part of reading

// A search finds this many blocks at most, so a history can be of any length. Each search looks up
// every parcel again, which adds little, since a line can't name half as many.
const blocks_per_search = 1_024

// Sends each of the parcels' blocks in the range, after the nodes that it needs.
pub fn send_history(
  edit connection: listener.Connection,
  known: Knowledge,
  parcels: [Parcel],
  range: Span,
) {
  if range.end > known.edition { fail Refusal.range }
  var next = range.start, previous: Length? = none
  while next < range.end {
    found = search(parcels, Span { start: next, end: range.end })
    send_listed(edit connection, known, previous, found.blocks)
    previous = found.blocks.last() else previous
    next = found.end
  }

  connection.send(protocol.end_line)
}

fn search(parcels: [Parcel], range: Span) -> Found {
  store.read_state(database.state(), register => {
    if range.end > register.indexed { fail Refusal.down }  // See upgrading.stet.
    register.find_blocks(parcels, range, blocks_per_search)
  })
}

// `previous` is the last block that the reply had before these.
fn send_listed(
  edit connection: listener.Connection,
  known: Knowledge,
  previous: Length?,
  blocks: [Length],
) {
  var next = 0
  while next < blocks.size {
    batch = next_listed_batch(known, previous, blocks, next)
    connection.send(batch.bytes)
    next = batch.end
  }
}

fn next_listed_batch(
  known: Knowledge,
  previous: Length?,
  blocks: [Length],
  start: Length,
) -> Batch {
  store.read_state(
    database.state(),
    register => read_listed_batch(register, known, previous, blocks, start),
  )
}

// Here `start` and the batch's end are positions in `blocks`.
fn read_listed_batch(
  register: Register,
  known: Knowledge,
  previous: Length?,
  blocks: [Length],
  start: Length,
) -> Batch {
  var batch = Batch { end: start }
  while batch.end < blocks.size and batch.bytes.size < batch_size {
    block = blocks[batch.end]
    before = if batch.end == 0 { previous } else { some(blocks[batch.end - 1]) }
    put_nodes(edit batch.bytes, register, known.nodes_for_block(block, knowledge.just(before)))
    protocol.put_block(edit batch.bytes, block, register.record(block))
    batch.end += 1
  }

  batch
}
