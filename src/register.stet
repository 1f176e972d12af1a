// The stored register. It only grows, so its tables are on disk.
import server/saved_state
import server/store
import ./checksum { Checksum }
import ./parcel { Parcel }
import ./spans { Span }
import ./tree { Block, Length, Node }

part indexing

pub data Edition { length: Length, root: Checksum }

// A node's end and its level. Nodes are made in this order, which suits a table on disk.
type NodeKey = (Int, Int)

fn key_of(node: Node) -> NodeKey { (node.end(), node.level) }

pub type Register {
  pub readonly length: Length = 0,
  records: store.Table<Int, List<u8>, store.OnDisk> = store.Table(),  // by block
  nodes: store.Table<NodeKey, Checksum, store.OnDisk> = store.Table(),
  roots: store.Table<Int, Checksum, store.OnDisk> = store.Table(),  // by published length
  entries: store.Table<EntryKey, Entry, store.OnDisk> = store.Table(),
  pub readonly indexed: Length = 0,  // how many of the first blocks `entries` covers
}

pub Register is store.Tables

pub const database = saved_state.Database<Register>.new()

pub Register is saved_state.Stored {
  // This runs after every change, and nothing is saved if a rule is broken.
  fn rules(before: Register, after: Register, edit tx: saved_state.Tx) {
    tx.guard_rule("the register never shrinks", after.length >= before.length)

    records_stay = after.records.all_old_rows(before.records, _ => false)
    tx.guard_rule("a record is never changed or removed", records_stay)

    nodes_stay = after.nodes.all_old_rows(before.nodes, _ => false)
    tx.guard_rule("a node is never changed or removed", nodes_stay)

    roots_stay = after.roots.all_old_rows(before.roots, _ => false)
    tx.guard_rule("a root is never changed or removed", roots_stay)

    entries_stay = after.entries.all_old_rows(before.entries, _ => false)
    tx.guard_rule("a parcel's entry is never removed", entries_stay)

    has_grown = after.length > before.length
    roots_are_new =
      after.roots.all_changes(before.roots, (length, _, _) => has_grown and length == after.length)
    tx.guard_rule("only the length that a change grows to gets a root", roots_are_new)

    // These never run. They're proved for every change that the program can make.
    if not tx.skips_proof {
      proved require if before.is_sound() { after.is_sound() }
      proved require after.follows(before)
      proved require if before.has_right_entries() { after.has_right_entries() }
      proved require if before.indexed == before.length { after.indexed == after.length }
    }
  }
}

// ## What the tables hold

// Whether the node is stored, as the checksum of its block or of its two children.
spec fn Register.has_right_checksum(self, node: Node) -> Bool {
  sum = @nodes.row(key_of(node)) else return false
  if node.level == 0 {
    return @records.row(node.index) is some(record) and sum == checksum.expected_block(record)
  }

  @nodes.row(key_of(node.left())) is some(left)
    and @nodes.row(key_of(node.right())) is some(right)
    and sum == checksum.expected_pair(left, right)
}

spec fn Register.has_right_tree(self) -> Bool {
  every node: Node {
    if node.end() <= @length { @has_right_checksum(node) }
  }
}

// The checksum that's stored for a node. In a right tree, each node within the length has one.
pub spec fn Register.stored_checksum(self, node: Node) -> Checksum {
  @nodes.row(key_of(node)) else 0
}

pub spec fn Register.stored_record(self, block: Length) -> [u8] { @records.row(block) else [] }

// The root that the stored nodes give a length: that length, and its peaks from left to right.
pub spec fn Register.root_from_peaks(self, length: Length) -> Checksum {
  checksum.expected_root(length, tree.peaks(length).map(peak => @stored_checksum(peak)))
}

pub spec fn Register.is_published(self, length: Length) -> Bool {
  length == 0 or @roots.row(length) is not none
}

// Whether that length was published, with that root. Only a sound register has roots to go by.
pub spec fn Register.has_edition(self, edition: Edition) -> Bool {
  @is_published(edition.length)
    and if @is_sound() { edition.root == @root_from_peaks(edition.length) }
}

// Whether the latest length is published, and each root is that of a length within the register.
spec fn Register.has_right_roots(self) -> Bool {
  @is_published(@length) and every length: Int {
    if @roots.row(length) is some(root) {
      1 <= length <= @length and root == @root_from_peaks(length)
    }
  }
}

// Whether there's no record or node beyond the length, where it would be in an append's way.
spec fn Register.has_no_strays(self) -> Bool {
  (every block: Int {
    if @records.row(block) is not none { 0 <= block < @length }
  })
    and every key: NodeKey {
      if @nodes.row(key) is not none { key.0 <= @length }
    }
}

// What's true of every saved register: of a new one, and by `rules` after each change.
pub spec fn Register.is_sound(self) -> Bool {
  @has_right_tree() and @has_right_roots() and @has_no_strays()
}

pub proof fn the_empty_register_is_sound() { claim Register {}.is_sound() }

// Whether everything that `earlier` has stored is still there, unchanged.
spec fn Register.extends(self, earlier: Register) -> Bool {
  (every block: Int {
    if earlier.records.row(block) is some(record) { @records.row(block) == some(record) }
  })
    and (every key: NodeKey {
      if earlier.nodes.row(key) is some(sum) { @nodes.row(key) == some(sum) }
    })
    and (every length: Int {
      if earlier.roots.row(length) is some(root) { @roots.row(length) == some(root) }
    })
}

// Whether it extends `earlier`, and has published none of the lengths that `earlier` passed over.
spec fn Register.follows(self, earlier: Register) -> Bool {
  @extends(earlier) and @length >= earlier.length and every length: Int {
    if length != @length or length == earlier.length {
      @roots.row(length) == earlier.roots.row(length)
    }
  }
}

// Growing doesn't change the root that an earlier length's peaks give it.
proof fn old_peaks_stay(earlier: Register, later: Register, length: Length) {
  require earlier.has_right_tree() and later.extends(earlier) and length <= earlier.length

  claim later.root_from_peaks(length) == earlier.root_from_peaks(length)

  prove every peak in tree.peaks(length) {
    later.stored_checksum(peak) == earlier.stored_checksum(peak)
  }
}

// ## Reading

// Returns none if that length was never published. The empty register counts as published.
pub fn Register.edition(self, length: Length) -> Edition? {
  claim (result is not none) == @is_published(length)
  claim if result is some(edition) {
    edition.length == length and if @is_sound() { edition.root == @root_from_peaks(length) }
  }

  root = if length == 0 { checksum.of_edition(0, []) } else { try @roots.get(length) }
  Edition { length, root }
}

pub fn Register.latest(self) -> Edition {
  @edition(@length) else panic("every append publishes its length")
}

pub fn Register.record(self, block: Length) -> List<u8> {
  claim result == @stored_record(block)

  @records.get(block) else panic("every block below the length is stored")
}

pub fn Register.checksum_at(self, node: Node) -> Checksum {
  claim @nodes.row(key_of(node)) == some(result)

  @nodes.get(key_of(node)) else panic("every node within the length is stored")
}

fn Register.checksums_at(self, nodes: [Node]) -> List<Checksum> {
  claim result == nodes.map(node => @stored_checksum(node))

  var sums = List<Checksum>()
  for node in nodes { sums.push(@checksum_at(node)) }

  sums
}

// ## Appending

// Adds the records, and publishes the new length.
pub fn Register.append(edit self, records: [List<u8>]) -> Edition {
  require 1 <= records.size <= tree.max_length - @length

  // **Earlier editions.** No root, node or record that was already stored is changed, and no other
  // length is published.
  claim @follows(old self)

  claim if (old self).is_sound() { @is_sound() }

  // The records become the next blocks, in order, and the tree covers them.
  claim @length == old @length + records.size
  claim every i, record in records { @records.row(old @length + i) == some(record) }
  claim if (old self).has_right_tree() { @has_right_tree() }

  // They're indexed in the same change, unless older records are still to be.
  claim if (old self).has_right_entries() { @has_right_entries() }
  claim if old @indexed == old @length { @indexed == @length }

  // The new length is published, with the root of its peaks.
  claim result.length == @length and @roots.row(@length) == some(result.root)
  claim result.root == @root_from_peaks(@length)

  for done, record in records {
    invariant @extends(old self) and @length == old @length + done

    @push(record)
    if @indexed == @length - 1 { @index_next(record) }
  }

  root = checksum.of_edition(@length, @checksums_at(tree.peaks(@length)))
  @roots.insert(@length, root)
  prove every length in 0..=old @length {
    if (old self).has_right_tree() {
      @root_from_peaks(length) == (old self).root_from_peaks(length)
    }
  } by {
    old_peaks_stay(old self, self, length)
  }

  Edition { length: @length, root }
}

// Adds a block, and each node that it completes.
fn Register.push(edit self, record: [u8]) {
  require @length < tree.max_length

  claim @extends(old self) and @length == old @length + 1
  claim @records.row(old @length) is some(stored) and stored == record
  claim if (old self).has_right_tree() { @has_right_tree() }
  claim if (old self).has_no_strays() { @has_no_strays() }

  var node = tree.leaf(@length), sum = checksum.of_block(record)
  @records.insert(@length, record)
  @nodes.insert(key_of(node), sum)
  while not node.is_left_child() {
    invariant @extends(old self) and @length == old @length and node.end() == @length + 1
    invariant @nodes.row(key_of(node)) == some(sum)

    invariant every made: Node {
      if made.end() == node.end() and made.level <= node.level { @has_right_checksum(made) }
    }

    spec child = node
    sum = checksum.of_pair(@checksum_at(node.sibling()), sum)
    node = node.parent()
    @nodes.insert(key_of(node), sum)
    prove node.left() == child.sibling() and node.right() == child
  }

  prove every higher: Node {
    if higher.level > node.level { higher.end() != node.end() }
  } by {
    if higher.end() == node.end() { tree.nodes_nest(node.parent(), higher, @length) }
  }

  @length += 1
}
