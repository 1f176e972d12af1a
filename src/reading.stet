// The notaries' side of the protocol. Nothing that's published ever changes, so the reads for one
// reply agree with each other whatever is appended between them.
import server/listener
import server/saved_state
import server/store
import ./knowledge { Knowledge }
import ./parcel { Parcel }
import ./protocol { Refusal }
import ./register { database, Edition, Found, Register }
import ./spans { Span }
import ./tree { Block, Length, Node }

part history

// A range is read and sent in batches of about this many bytes, so it can be of any size.
const batch_size = 64 << 10

// ## Editions

pub fn latest_edition() -> Edition {
  store.read_state(database.state(), register => register.latest())
}

pub fn find_edition(length: Length) -> Edition {
  store.read_state(database.state(), register => register.edition(length))
    else fail Refusal.unpublished
}

// Just the chosen nodes, and then the root that the stored tree gives that length.
spec fn extension_reply(register: Register, known: Knowledge, length: Length) -> [u8] {
  require length >= known.edition

  node_lines(register, known.nodes_to_extend(length))
    + protocol.edition_line(Edition { length, root: register.root_from_peaks(length) }).bytes
}

// Returns the reply which shows that the edition of this length extends the caller's.
pub fn extension(known: Knowledge, length: Length) -> List<u8> {
  claim if succeeds {
    any saved_state.Database<Register>.state(_) returned register {
      if register.is_sound() { result == extension_reply(register, known, length) }
    }
  }

  store.read_state(database.state(), register => read_extension(register, known, length))
}

fn read_extension(register: Register, known: Knowledge, length: Length) -> List<u8> {
  claim succeeds == (register.is_published(length) and length >= known.edition)
  claim if succeeds and register.is_sound() { result == extension_reply(register, known, length) }

  edition = register.edition(length) else fail Refusal.unpublished
  if length < known.edition { fail Refusal.older }
  var reply = List<u8>()
  put_nodes(edit reply, register, known.nodes_to_extend(length))
  reply.extend(protocol.edition_line(edition))
  reply
}

// The root is checked, since a caller with some other register's edition has other nodes too.
pub fn confirm_edition(edit known: Knowledge, edition: Edition) {
  if find_edition(edition.length).root != edition.root { fail Refusal.diverged }
  if edition.length < known.edition { fail Refusal.older }
  if not known.confirm_edition(edition.length) { fail Refusal.scattered }
}

// ## Blocks

// Sends each block after the nodes that it needs.
pub fn send_blocks(edit connection: listener.Connection, known: Knowledge, blocks: Span) {
  require blocks.start < blocks.end

  claim (fails Refusal) == (blocks.end > known.edition)

  // The batches are read for this caller and this range, and each begins where the last one ended.
  claim before next_batch(reader, range, start) {
    identical(reader, known)
      and range == blocks
      and send_count() == next_batch.calls.size
      and if send_count() == 0 {
        start == blocks.start
      } else {
        last next_batch returned batch and start == batch.end
      }
  }

  // Each batch is sent once. Nothing else is, apart from END after the last block.
  claim before listener.Connection.send(_, bytes) {
    last next_batch returned batch
      and if send_count() < next_batch.calls.size {
        bytes == batch.bytes
      } else {
        batch.end == blocks.end and bytes == protocol.end_line
      }
  }

  claim if succeeds { send_count() == next_batch.calls.size + 1 }

  if blocks.end > known.edition { fail Refusal.range }
  var next = blocks.start
  while next < blocks.end {
    batch = next_batch(known, blocks, next)
    connection.send(batch.bytes)
    next = batch.end
  }

  connection.send(protocol.end_line)
}

spec fn send_count() -> Int { listener.Connection.send.calls.size }

fn next_batch(known: Knowledge, blocks: Span, start: Length) -> Batch {
  require blocks.start <= start < blocks.end <= known.edition

  claim if succeeds {
    start < result.end <= blocks.end
      and any saved_state.Database<Register>.state(_) returned register {
        result.bytes == reply_part(register, known, blocks, start, result.end)
      }
  }

  store.read_state(database.state(), register => read_batch(register, known, blocks, start))
}

data Batch { bytes: List<u8> = [], end: Length }

// What the reply for `blocks` has for those between two positions: each one's chosen nodes, and
// then its record. Where a batch ends makes no difference to it.
spec fn reply_part(
  register: Register,
  known: Knowledge,
  blocks: Span,
  start: Length,
  end: Length,
) -> [u8] {
  require blocks.start <= start <= end <= known.edition
  decreases end

  if start == end { return [] }
  block = end - 1
  reply_part(register, known, blocks, start, block)
    + node_lines(register, known.nodes_for_block(block, knowledge.blocks_before(block, blocks)))
    + protocol.framed_block(block, register.stored_record(block))
}

// Returns the part of the reply for `blocks` that begins with the block `start`.
fn read_batch(register: Register, known: Knowledge, blocks: Span, start: Length) -> Batch {
  require blocks.start <= start < blocks.end <= known.edition

  claim start < result.end <= blocks.end
  claim result.bytes == reply_part(register, known, blocks, start, result.end)

  var batch = Batch { end: start }
  while batch.end < blocks.end and batch.bytes.size < batch_size {
    // The batch could end after any block.
    invariant start <= batch.end <= blocks.end
      and batch.bytes == reply_part(register, known, blocks, start, batch.end)

    block = batch.end
    nodes = known.nodes_for_block(block, knowledge.blocks_before(block, blocks))
    put_nodes(edit batch.bytes, register, nodes)
    protocol.put_block(edit batch.bytes, block, register.record(block))
    batch.end += 1
  }

  batch
}

pub fn confirm_blocks(edit known: Knowledge, blocks: Span) {
  if blocks.end > known.edition { fail Refusal.range }
  if not known.confirm_blocks(blocks) { fail Refusal.scattered }
}

// ## Nodes

// A line for each node, in order, with its stored checksum.
spec fn node_lines(register: Register, nodes: [Node]) -> [u8] {
  nodes.flat_map(node => protocol.node_line(node, register.stored_checksum(node)).bytes)
}

fn put_nodes(edit out: List<u8>, register: Register, nodes: [Node]) {
  claim out == old out + node_lines(register, nodes)

  for done, node in nodes {
    invariant out == old out + node_lines(register, nodes[..done])

    out.extend(protocol.node_line(node, register.checksum_at(node)))
  }
}
