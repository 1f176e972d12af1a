// Which blocks are on each parcel.
//
// This is a table of its own, since a proof can't tell which rows one of the store's indexes finds
// on disk.
part of register

// A parcel and a block, so that each parcel's entries lie together, in order.
type EntryKey = (Text, Int)

data Entry {}  // The key says it all.

// Indexes the first block that isn't yet, which holds this record.
fn Register.index_next(edit self, record: [u8]) {
  require @indexed < @length

  if parcel.of_record(record) is some(name) { @entries.put((name, @indexed), Entry {}) }
  @indexed += 1
}

// One change indexes no more blocks than this, and stops once it has read this many bytes.
const blocks_per_change = 3_000
const bytes_per_change = 8 << 20

// Indexes some of the blocks that an earlier server appended, which kept no entries.
pub fn Register.index_more(edit self) {
  end = min(@indexed + blocks_per_change, @length)
  var size = 0
  while @indexed < end and size < bytes_per_change {
    record = @record(@indexed)
    size += record.size
    @index_next(record)
  }
}
