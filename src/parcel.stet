// The piece of land that a record is about, which the registry writes at the start of the record.

const max_name_size = 64

pub type Parcel = Text where is_name(it)

fn is_name(word: [u8]) -> Bool {
  1 <= word.size <= max_name_size and word.all(byte => '!' <= byte <= '~')
}

// Returns the record's first word, or none if that couldn't be a parcel. This can't use `words`,
// which skips leading spaces and also stops at a form feed.
pub fn of_record(record: [u8]) -> Parcel? {
  start = record.first_items(max_name_size + 1)
  size = start.find_where(byte => byte is ' ' | '\t' | '\r' | '\n') else start.size
  Parcel.of(try start[..size].utf8())
}
