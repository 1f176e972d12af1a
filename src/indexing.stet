// Which blocks are on each parcel.
//
// This is a table of its own, since a proof can't tell which rows one of the store's indexes finds
// on disk.
part of register

// A parcel and a block, so that each parcel's entries lie together, in order.
type EntryKey = (Text, Int)

data Entry {}  // The key says it all.

// Whether there's an entry for each indexed block that has a parcel, and no other.
pub spec fn Register.has_right_entries(self) -> Bool {
  @indexed <= @length and every name: Text, block: Int {
    (@entries.row((name, block)) is not none)
      == (0 <= block < @indexed and parcel.is_parcel_of(name, @stored_record(block)))
  }
}

// An earlier server's folder is read with these two fields as they are in a new register.
pub proof fn nothing_indexed_is_right(register: Register) {
  claim Register {
    ..register,
    entries: Register {}.entries,
    indexed: Register {}.indexed,
  }.has_right_entries()
}

// ## Adding entries

// Indexes the first block that isn't yet, which holds this record.
fn Register.index_next(edit self, record: [u8]) {
  require @indexed < @length

  claim identical(self, Register { ..old self, entries: @entries, indexed: old @indexed + 1 })
  claim if (old self).has_right_entries() and record == @stored_record(old @indexed) {
    @has_right_entries()
  }

  if parcel.of_record(record) is some(name) { @entries.put((name, @indexed), Entry {}) }
  @indexed += 1
}

// One change indexes no more blocks than this, and stops once it has read this many bytes.
const blocks_per_change = 3_000
const bytes_per_change = 8 << 20

// Indexes some of the blocks that an earlier server appended, which kept no entries.
pub fn Register.index_more(edit self) {
  // The register itself is left alone.
  claim identical(self, Register { ..old self, entries: @entries, indexed: @indexed })

  claim if (old self).has_right_entries() { @has_right_entries() }
  claim if old @indexed < @length {
    old @indexed < @indexed <= @length
  } else {
    @indexed == old @indexed
  }

  end = min(@indexed + blocks_per_change, @length)
  var size = 0
  while @indexed < end and size < bytes_per_change {
    record = @record(@indexed)
    size += record.size
    @index_next(record)
  }
}

// ## Finding blocks

// The blocks that a search found, which are all that there are before `end`.
pub data Found { blocks: List<Block>, end: Length }

pub spec fn Register.is_on_any(self, parcels: [Parcel], block: Length) -> Bool {
  any name in parcels { parcel.is_parcel_of(name, @stored_record(block)) }
}

// Whether the list has each of the parcels' blocks between two positions, once and in order, and
// no other.
pub spec fn Register.is_history(
  self,
  blocks: [Block],
  parcels: [Parcel],
  start: Int,
  end: Int,
) -> Bool {
  (every i in 1..blocks.size { blocks[i - 1] < blocks[i] }) and every block: Block {
    blocks.has(block) == (start <= block < end and @is_on_any(parcels, block))
  }
}

// Returns the first blocks of the range that are on any of the parcels, and no more than `limit`.
// That takes one lookup for each parcel and one for each block, whatever lies between them.
pub fn Register.find_blocks(self, parcels: [Parcel], range: Span, limit: Size) -> Found {
  require range.end <= @indexed

  claim range.start <= result.end <= range.end
  claim result.end == range.end or result.blocks.size == limit
  claim result.blocks.size <= limit
  claim if @has_right_entries() { @is_history(result.blocks, parcels, range.start, result.end) }

  var upcoming = List<Length>()  // each parcel's next block
  for done, name in parcels {
    invariant upcoming.size == done and every j in 0..done {
      @is_first_on(parcels[j], range.start, range.end, upcoming[j])
    }

    upcoming.push(@first_block_on(name, range))
  }

  var blocks = List<Block>()
  spec var searched = range.start
  loop {
    invariant range.start <= searched <= range.end and blocks.size <= limit
    invariant if @has_right_entries() { @is_history(blocks, parcels, range.start, searched) }
    invariant upcoming.size == parcels.size
      and every j in 0..parcels.size { @is_first_on(parcels[j], searched, range.end, upcoming[j]) }

    block = upcoming.min() else range.end
    if block == range.end or blocks.size == limit { return Found { blocks, end: block } }

    blocks.push(block)
    rest = Span { start: block + 1, end: range.end }
    for i, name in parcels {
      invariant upcoming.size == parcels.size and every j in 0..parcels.size {
        @is_first_on(parcels[j], if j < i { rest.start } else { block }, range.end, upcoming[j])
      }

      if upcoming[i] == block { upcoming[i] = @first_block_on(name, rest) }
    }

    spec searched = rest.start
  }
}

// Whether the block is the parcel's first entry between two positions, or else is their end.
spec fn Register.is_first_on(self, name: Text, start: Int, end: Int, block: Int) -> Bool {
  start <= block <= end
    and (block == end or @entries.row((name, block)) is not none)
    and every other in start..block { @entries.row((name, other)) is none }
}

// Returns the range's end if the parcel has no block in it.
fn Register.first_block_on(self, name: Parcel, range: Span) -> Length {
  claim @is_first_on(name, range.start, range.end, result)

  keys = @entries.all().from((name, range.start)).before((name, range.end)).limit(1).keys()
  (_, block) = keys.first() else return range.end
  block
}
