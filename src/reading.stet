// The notaries' side of the protocol. Nothing that's published ever changes, so the reads for one
// reply agree with each other whatever is appended between them.
import server/listener
import server/store
import ./knowledge { Knowledge }
import ./protocol { Refusal }
import ./register { database, Edition, Register }
import ./spans { Span }
import ./tree { Length, Node }

// A range is read and sent in batches of about this many bytes, so it can be of any size.
const batch_size = 64 << 10

// ## Editions

pub fn latest_edition() -> Edition {
  store.read_state(database.state(), register => register.latest())
}

pub fn find_edition(length: Length) -> Edition {
  store.read_state(database.state(), register => register.edition(length))
    else fail Refusal.unpublished
}

// Returns the reply which shows that the edition of this length extends the caller's.
pub fn extension(known: Knowledge, length: Length) -> List<u8> {
  edition = find_edition(length)
  if length < known.edition { fail Refusal.older }
  nodes = known.nodes_to_extend(length)
  store.read_state(database.state(), register => {
    var reply = List<u8>()
    put_nodes(edit reply, register, nodes)
    reply.extend(protocol.edition_line(edition))
    reply
  })
}

// The root is checked, since a caller with some other register's edition has other nodes too.
pub fn confirm_edition(edit known: Knowledge, edition: Edition) {
  if find_edition(edition.length).root != edition.root { fail Refusal.diverged }
  if edition.length < known.edition { fail Refusal.older }
  if not known.confirm_edition(edition.length) { fail Refusal.scattered }
}

// ## Blocks

// Sends each block after the nodes that it needs.
pub fn send_blocks(edit connection: listener.Connection, known: Knowledge, blocks: Span) {
  if blocks.end > known.edition { fail Refusal.range }
  var next = blocks.start
  while next < blocks.end {
    batch =
      store.read_state(database.state(), register => read_batch(register, known, blocks, next))
    connection.send(batch.bytes)
    next = batch.end
  }

  connection.send(protocol.end_line)
}

data Batch { bytes: List<u8> = [], end: Length }

// Returns the part of the reply for `blocks` that begins with the block `start`.
fn read_batch(register: Register, known: Knowledge, blocks: Span, start: Length) -> Batch {
  var batch = Batch { end: start }
  while batch.end < blocks.end and batch.bytes.size < batch_size {
    block = batch.end
    nodes = known.nodes_for_block(block, knowledge.blocks_before(block, blocks))
    put_nodes(edit batch.bytes, register, nodes)
    protocol.put_block(edit batch.bytes, block, register.record(block))
    batch.end += 1
  }

  batch
}

pub fn confirm_blocks(edit known: Knowledge, blocks: Span) {
  if blocks.end > known.edition { fail Refusal.range }
  if not known.confirm_blocks(blocks) { fail Refusal.scattered }
}

fn put_nodes(edit out: List<u8>, register: Register, nodes: [Node]) {
  for node in nodes {
    protocol.put_node(edit out, node, register.checksum_at(node))
  }
}
