// The notaries' side of the protocol. Nothing that's published ever changes, so the reads for one
// reply agree with each other whatever is appended between them.
import server/listener
import server/saved_state
import ./knowledge { Knowledge }
import ./parcel { Parcel }
import ./protocol { Limit, Refusal }
import ./register { Edition, Found, Register }
import ./spans { Span }
import ./tree { Block, Length, Node }
import ./turns

part batch, fetch, history, fetch_proofs

// ## Editions and confirmations

pub fn latest_edition() -> Edition { turns.read(register => register.latest()) }

pub fn find_edition(length: Length) -> Edition {
  turns.read(register => register.edition(length)) else fail Refusal.unpublished
}

// Just the chosen nodes, and then the root that the stored tree gives that length.
spec fn extension_reply(register: Register, known: Knowledge, length: Length) -> [u8] {
  require length >= known.edition

  node_lines(register, known.nodes_to_extend(length))
    + protocol.edition_line(Edition { length, root: register.root_from_peaks(length) }).bytes
}

// Returns the reply which shows that the edition of this length extends the caller's.
pub fn extension(known: Knowledge, length: Length) -> List<u8> {
  claim if succeeds {
    any saved_state.Database<Register>.state(_) returned register {
      if register.is_sound() { result == extension_reply(register, known, length) }
    }
  }

  turns.read(register => read_extension(register, known, length))
}

fn read_extension(register: Register, known: Knowledge, length: Length) -> List<u8> {
  claim succeeds == (register.is_published(length) and length >= known.edition)
  claim if succeeds and register.is_sound() { result == extension_reply(register, known, length) }

  edition = register.edition(length) else fail Refusal.unpublished
  if length < known.edition { fail Refusal.older }
  var reply = List<u8>()
  put_nodes(edit reply, register, known.nodes_to_extend(length))
  reply.extend(protocol.edition_line(edition))
  reply
}

// The root is checked, since a caller with some other register's edition has other nodes too.
pub fn confirm_edition(edit known: Knowledge, edition: Edition) {
  if find_edition(edition.length).root != edition.root { fail Refusal.diverged }
  if edition.length < known.edition { fail Refusal.older }
  if not known.confirm_edition(edition.length) { fail Refusal.scattered }
}

pub fn confirm_blocks(edit known: Knowledge, blocks: Span) {
  if blocks.end > known.edition { fail Refusal.range }
  if not known.confirm_blocks(blocks) { fail Refusal.scattered }
}

// ## Nodes

// A line for each node, in order, with its stored checksum.
spec fn node_lines(register: Register, nodes: [Node]) -> [u8] {
  nodes.flat_map(node => protocol.node_line(node, register.stored_checksum(node)).bytes)
}

fn put_nodes(edit out: List<u8>, register: Register, nodes: [Node]) {
  claim out == old out + node_lines(register, nodes)

  for done, node in nodes {
    invariant out == old out + node_lines(register, nodes[..done])

    out.extend(protocol.node_line(node, register.checksum_at(node)))
  }
}
