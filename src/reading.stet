// The notaries' side of the protocol. Nothing that's published ever changes, so the reads for one
// reply agree with each other whatever is appended between them.
import server/store
import ./knowledge { Knowledge }
import ./protocol { Refusal }
import ./register { database, Edition, Register }
import ./tree { Length, Node }

// ## Editions

pub fn latest_edition() -> Edition {
  store.read_state(database.state(), register => register.latest())
}

pub fn find_edition(length: Length) -> Edition {
  store.read_state(database.state(), register => register.edition(length))
    else fail Refusal.unpublished
}

// Returns the reply which shows that the edition of this length extends the caller's.
pub fn extension(known: Knowledge, length: Length) -> List<u8> {
  edition = find_edition(length)
  if length < known.edition { fail Refusal.older }
  nodes = known.nodes_to_extend(length)
  store.read_state(database.state(), register => {
    var reply = List<u8>()
    put_nodes(edit reply, register, nodes)
    reply.extend(protocol.edition_line(edition))
    reply
  })
}

// The root is checked, since a caller with some other register's edition has other nodes too.
pub fn confirm_edition(edit known: Knowledge, edition: Edition) {
  if find_edition(edition.length).root != edition.root { fail Refusal.diverged }
  if edition.length < known.edition { fail Refusal.older }
  if not known.confirm_edition(edition.length) { fail Refusal.scattered }
}

fn put_nodes(edit out: List<u8>, register: Register, nodes: [Node]) {
  for node in nodes {
    protocol.put_node(edit out, node, register.checksum_at(node))
  }
}
