fn records(words: Str) -> List<List<u8>> { words.words().map(word => copy word.bytes) }

// These numbers come from another implementation of XXH64.
test "the checksums of a small register" {
  var register = Register {}
  expect register.latest().root == 0x91df_0c78_c3e9_12c9
  expect register.append(records("ash birch cedar")).root == 0x73d4_4bd1_1f94_ccc1
  expect register.append(records("dogwood elm")).root == 0xcc32_adc7_1945_6d9c
  expect register.checksum_at(tree.leaf(1)) == 0x95ee_6d5e_311a_bdf6
  expect register.checksum_at(Node { level: 2, index: 0 }) == 0xcdef_9c2d_f4e9_3120
}

test "the root shows two blocks that have changed places" {
  var first = Register {}, second = Register {}
  expect first.append(records("a b c d")).root != second.append(records("a c b d")).root
}

// The checksum of a run of records whose size is a power of two.
fn plain_checksum(run: [List<u8>]) -> Checksum {
  if run.size == 1 { return checksum.of_block(run[0]) }
  checksum.of_pair(plain_checksum(run[..run.size / 2]), plain_checksum(run[run.size / 2..]))
}

fn plain_root(all: [List<u8>]) -> Checksum {
  var peaks = List<Checksum>(), start = 0
  while start < all.size {
    var size = 1
    while start + 2 * size <= all.size { size *= 2 }

    peaks.push(plain_checksum(all[start..start + size]))
    start += size
  }

  checksum.of_edition(all.size, peaks)
}

test "each edition keeps the root of its own records, whatever follows" (
  batches: List<List<List<u8>>>,
) {
  var register = Register {}, all = List<List<u8>>(), published: List<Int> = [0]
  for batch in batches.filter(it => not it.is_empty()) {
    all.extend(batch)
    published.push(all.size)
    expect register.append(batch) == Edition { length: all.size, root: plain_root(all) }
  }

  for block, record in all { expect register.record(block) == record }
  for length in 0..=all.size + 1 {
    root: Checksum? = if published.has(length) { plain_root(all[..length]) } else { none }
    expect register.edition(length)?.root == root
  }
}

// Returns whether the store's rules allow this edit of a register that has three records.
fn is_allowed(make_edit: fn(edit Register)) -> Bool {
  var before = Register {}
  _ = before.append(records("ash birch cedar"))

  var after = copy before, tx = saved_state.fake_tx("", Moment.epoch())
  make_edit(edit after)
  saved_state.run_rules(before, after, edit tx)
  tx.broken_rule is none
}

test "the store lets a change add to the register, and do nothing else" {
  expect is_allowed(register => { _ = register.append(records("dogwood")) })
  expect not is_allowed(register => { register.length = 2 })
  expect not is_allowed(register => register.records.put(0, []))
  expect not is_allowed(register => register.nodes.put(key_of(tree.leaf(0)), 0))
  expect not is_allowed(register => register.roots.put(3, 0))
  expect not is_allowed(register => register.roots.remove(3))
  expect not is_allowed(register => register.records.remove(0))
  expect not is_allowed(register => register.nodes.remove(key_of(tree.leaf(0))))
  expect not is_allowed(register => register.entries.remove(("ash", 0)))
}

test "the store doesn't let a change publish a length that was passed over, or not reached" {
  length = each(0, 2, 4, 6)
  does_grow = each(false, true)
  expect not is_allowed(register => {
    if does_grow { _ = register.append(records("dogwood elm")) }
    register.roots.put(length, 0)
  })
}

// ## Parcels

test "an append indexes each record that has a parcel" {
  var register = Register {}
  _ = register.append(records("7/1 12/3 é"))
  _ = register.append(records("7/1"))
  expect register.entries.all().keys() == [("12/3", 1), ("7/1", 0), ("7/1", 3)]
  expect register.indexed == 4
}

// The same register, as it's read from a folder that an earlier server wrote.
fn Register.unindexed(take self) -> Register {
  Register { ..self, entries: store.Table(), indexed: 0 }
}

test "older records get the entries that an append gives, however many changes that takes" {
  (count, size, change_count) = each((1, 0, 1), (3_000, 0, 1), (3_001, 0, 2), (9, 1 << 20, 2))
  var appended = Register {}
  _ = appended.append(List.filled_by(count, i => concat(["{i % 3} ", ".".repeat(size)])))

  var older = (copy appended).unindexed()
  for _ in 0..change_count {
    expect older.indexed < count
    older.index_more()
  }

  expect older.indexed == count
  expect older.entries.all().keys() == appended.entries.all().keys()
}

test "an append doesn't make older records count as indexed" {
  var first = Register {}
  _ = first.append(records("7/1"))
  var register = first.unindexed()
  _ = register.append(records("12/3"))
  expect register.indexed == 0

  register.index_more()
  expect register.entries.all().keys() == [("12/3", 1), ("7/1", 0)]
}

// Some of these begin or end as others do, and the last is no parcel.
const first_words: List<Text> = ["1", "12", "12/3", "12/34", "2/3", "a/9", "A/9", "~", "é"]

test "a search finds what reading every record of the range would, as far as its limit allows" (
  choices: List<u8>,
  named: List<u8>,
  bounds: (u8, u8),
  limit: u8,
) {
  words = choices.map(choice => copy first_words[choice % 9])
  var register = Register {}
  for word in words { _ = register.append([concat([word, " grant"])]) }

  parcels = named.map(choice => Parcel(copy first_words[choice % 8]))
  start = bounds.0 % (words.size + 1)
  end = words.size - bounds.1 % (words.size - start + 1)
  in_range = List.filled_by(end - start, i => start + i)
  all = in_range.filter(block => parcels.any(name => name == words[block]))

  found = register.find_blocks(parcels, Span { start, end }, limit)
  expect found.blocks == all.first_items(limit)
  expect found.end == (all.get(limit) else end)
}
