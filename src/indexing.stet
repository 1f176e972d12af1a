// Which blocks are on each parcel.
//
// This is a table of its own, since a proof can't tell which rows one of the store's indexes finds
// on disk.
part of register

// A parcel and a block, so that each parcel's entries lie together, in order.
type EntryKey = (Text, Int)

data Entry {}  // The key says it all.

// ## Adding entries

// Indexes the first block that isn't yet, which holds this record.
fn Register.index_next(edit self, record: [u8]) {
  require @indexed < @length

  if parcel.of_record(record) is some(name) { @entries.put((name, @indexed), Entry {}) }
  @indexed += 1
}

// One change indexes no more blocks than this, and stops once it has read this many bytes.
const blocks_per_change = 3_000
const bytes_per_change = 8 << 20

// Indexes some of the blocks that an earlier server appended, which kept no entries.
pub fn Register.index_more(edit self) {
  end = min(@indexed + blocks_per_change, @length)
  var size = 0
  while @indexed < end and size < bytes_per_change {
    record = @record(@indexed)
    size += record.size
    @index_next(record)
  }
}

// ## Finding blocks

// The blocks that a search found, which are all that there are before `end`.
pub data Found { blocks: List<Length>, end: Length }

// Returns the first blocks of the range that are on any of the parcels, and no more than `limit`.
// That takes one lookup for each parcel and one for each block, whatever lies between them.
pub fn Register.find_blocks(self, parcels: [Parcel], range: Span, limit: Size) -> Found {
  require range.end <= @indexed

  var upcoming = List<Length>()  // each parcel's next block
  for name in parcels { upcoming.push(@first_block_on(name, range)) }

  var blocks = List<Length>()
  loop {
    block = upcoming.min() else range.end
    if block == range.end or blocks.size == limit { return Found { blocks, end: block } }

    blocks.push(block)
    rest = Span { start: block + 1, end: range.end }
    for i, name in parcels {
      if upcoming[i] == block { upcoming[i] = @first_block_on(name, rest) }
    }
  }
}

// Returns the range's end if the parcel has no block in it.
fn Register.first_block_on(self, name: Parcel, range: Span) -> Length {
  keys = @entries.all().from((name, range.start)).before((name, range.end)).limit(1).keys()
  (_, block) = keys.first() else return range.end
  block
}
