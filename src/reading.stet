// The notaries' side of the protocol. Nothing that's published ever changes, so the reads for one
// reply agree with each other whatever is appended between them.
import server/listener
import server/saved_state
import ./knowledge { Knowledge }
import ./parcel { Parcel }
import ./protocol { Limit, Refusal }
import ./register { Edition, Found, Register }
import ./spans { Span }
import ./tree { Block, Length, Node }
import ./turns

part history, skipping

// A range is read and sent in batches of about this many bytes, so it can be of any size.
const batch_size = 64 << 10

// ## Editions

pub fn latest_edition() -> Edition { turns.read(register => register.latest()) }

pub fn find_edition(length: Length) -> Edition {
  turns.read(register => register.edition(length)) else fail Refusal.unpublished
}

// Just the chosen nodes, and then the root that the stored tree gives that length.
spec fn extension_reply(register: Register, known: Knowledge, length: Length) -> [u8] {
  require length >= known.edition

  node_lines(register, known.nodes_to_extend(length))
    + protocol.edition_line(Edition { length, root: register.root_from_peaks(length) }).bytes
}

// Returns the reply which shows that the edition of this length extends the caller's.
pub fn extension(known: Knowledge, length: Length) -> List<u8> {
  claim if succeeds {
    any saved_state.Database<Register>.state(_) returned register {
      if register.is_sound() { result == extension_reply(register, known, length) }
    }
  }

  turns.read(register => read_extension(register, known, length))
}

fn read_extension(register: Register, known: Knowledge, length: Length) -> List<u8> {
  claim succeeds == (register.is_published(length) and length >= known.edition)
  claim if succeeds and register.is_sound() { result == extension_reply(register, known, length) }

  edition = register.edition(length) else fail Refusal.unpublished
  if length < known.edition { fail Refusal.older }
  var reply = List<u8>()
  put_nodes(edit reply, register, known.nodes_to_extend(length))
  reply.extend(protocol.edition_line(edition))
  reply
}

// The root is checked, since a caller with some other register's edition has other nodes too.
pub fn confirm_edition(edit known: Knowledge, edition: Edition) {
  if find_edition(edition.length).root != edition.root { fail Refusal.diverged }
  if edition.length < known.edition { fail Refusal.older }
  if not known.confirm_edition(edition.length) { fail Refusal.scattered }
}

// ## Blocks

// Sends each block after the nodes that it needs, or names it as skipped if it's over the limit.
pub fn send_blocks(
  edit connection: listener.Connection,
  known: Knowledge,
  blocks: Span,
  limit: Limit,
) {
  require blocks.start < blocks.end

  claim (fails Refusal) == (blocks.end > known.edition)

  // The batches are read for this caller and this request. Each begins where the last one ended,
  // and builds on the last block that was sent.
  claim before next_batch(reader, asked, previous, rest) {
    identical(reader, known)
      and asked == limit
      and rest.end == blocks.end
      and send_count() == next_batch.calls.size
      and if send_count() == 0 {
        rest.start == blocks.start and previous is none
      } else {
        last next_batch returned batch and rest.start == batch.end and previous == batch.last_sent
      }
  }

  // Each batch is sent once. Nothing else is, apart from END after the last block.
  claim before listener.Connection.send(_, bytes) {
    last next_batch returned batch
      and if send_count() < next_batch.calls.size {
        bytes == batch.bytes
      } else {
        batch.end == blocks.end and bytes == protocol.end_line
      }
  }

  claim if succeeds { send_count() == next_batch.calls.size + 1 }

  if blocks.end > known.edition { fail Refusal.range }
  var next = blocks.start, previous: Block? = none
  while next < blocks.end {
    batch = next_batch(known, limit, previous, Span { start: next, end: blocks.end })
    connection.send(batch.bytes)
    previous = batch.last_sent
    next = batch.end
  }

  connection.send(protocol.end_line)
}

spec fn send_count() -> Int { listener.Connection.send.calls.size }

// `previous` is the last block that the reply has sent, and `rest` is what's left of its range.
fn next_batch(known: Knowledge, limit: Limit, previous: Block?, rest: Span) -> RangeBatch {
  require rest.start < rest.end <= known.edition

  claim if succeeds {
    rest.start < result.end <= rest.end
      and any saved_state.Database<Register>.state(_) returned register {
        result.bytes == reply_part(register, known, limit, previous, rest.start, result.end)
          and result.last_sent == last_sent(register, limit, previous, rest.start, result.end)
      }
  }

  turns.read(register => read_batch(register, known, limit, previous, rest))
}

// `last_sent` is from an earlier batch if this one skipped all of its blocks.
data RangeBatch { bytes: List<u8> = [], end: Length, last_sent: Block? }

// README.md's rule, which the claims about a fetch go by.
spec fn is_skipped(register: Register, limit: Limit, block: Length) -> Bool {
  limit is some(most) and register.stored_record(block).size > most
}

// The last block between two positions that isn't skipped, or else `previous`.
spec fn last_sent(
  register: Register,
  limit: Limit,
  previous: Block?,
  start: Length,
  end: Length,
) -> Block? {
  decreases end

  if end <= start { return previous }
  if not is_skipped(register, limit, end - 1) { return end - 1 }
  last_sent(register, limit, previous, start, end - 1)
}

// What the reply has for the blocks between two positions: one line for each that's skipped, and
// for any other its chosen nodes and then its record. skipping.stet proves more about it.
spec fn reply_part(
  register: Register,
  known: Knowledge,
  limit: Limit,
  previous: Block?,
  start: Length,
  end: Length,
) -> [u8] {
  require start <= end <= known.edition
  decreases end

  if start == end { return [] }
  block = end - 1
  record = register.stored_record(block)
  so_far = reply_part(register, known, limit, previous, start, block)
  if is_skipped(register, limit, block) {
    return so_far + protocol.skipped_line(block, record.size).bytes
  }

  earlier = knowledge.just(last_sent(register, limit, previous, start, block))
  so_far
    + node_lines(register, known.nodes_for_block(block, earlier))
    + protocol.framed_block(block, record)
}

// Returns the part of the reply for the first blocks of `rest`.
fn read_batch(
  register: Register,
  known: Knowledge,
  limit: Limit,
  previous: Block?,
  rest: Span,
) -> RangeBatch {
  require rest.start < rest.end <= known.edition

  claim rest.start < result.end <= rest.end
  claim result.bytes == reply_part(register, known, limit, previous, rest.start, result.end)
  claim result.last_sent == last_sent(register, limit, previous, rest.start, result.end)

  // A record is read even if it's skipped, so it counts toward the batch. Otherwise a batch could
  // read gigabytes before the caller heard anything.
  var batch = RangeBatch { end: rest.start, last_sent: previous }, skipped_size = 0
  while batch.end < rest.end and batch.bytes.size + skipped_size < batch_size {
    // The batch could end after any block.
    invariant rest.start <= batch.end <= rest.end
      and batch.bytes == reply_part(register, known, limit, previous, rest.start, batch.end)
      and batch.last_sent == last_sent(register, limit, previous, rest.start, batch.end)

    block = batch.end
    record = register.record(block)
    if limit is some(most) and record.size > most {
      batch.bytes.extend(protocol.skipped_line(block, record.size))
      skipped_size += record.size
    } else {
      nodes = known.nodes_for_block(block, knowledge.just(batch.last_sent))
      put_nodes(edit batch.bytes, register, nodes)
      protocol.put_block(edit batch.bytes, block, record)
      batch.last_sent = block
    }

    batch.end += 1
  }

  batch
}

pub fn confirm_blocks(edit known: Knowledge, blocks: Span) {
  if blocks.end > known.edition { fail Refusal.range }
  if not known.confirm_blocks(blocks) { fail Refusal.scattered }
}

// ## Nodes

// A line for each node, in order, with its stored checksum.
spec fn node_lines(register: Register, nodes: [Node]) -> [u8] {
  nodes.flat_map(node => protocol.node_line(node, register.stored_checksum(node)).bytes)
}

fn put_nodes(edit out: List<u8>, register: Register, nodes: [Node]) {
  claim out == old out + node_lines(register, nodes)

  for done, node in nodes {
    invariant out == old out + node_lines(register, nodes[..done])

    out.extend(protocol.node_line(node, register.checksum_at(node)))
  }
}
