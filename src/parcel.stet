// The piece of land that a record is about, which the registry writes at the start of the record.

const max_name_size = 64

pub type Parcel = Text where is_name(it)

fn is_name(word: [u8]) -> Bool {
  1 <= word.size <= max_name_size and word.all(byte => '!' <= byte <= '~')
}

// README.md's rule, which the claims about histories go by.
pub spec fn is_parcel_of(name: Text, record: [u8]) -> Bool {
  opaque

  1 <= name.size <= 64
    and (every byte in name.bytes { 33 <= byte <= 126 })
    and record.starts_with(name.bytes)
    and (record.size == name.size or record[name.size] is 32 | 9 | 13 | 10)
}

// Returns the record's first word, or none if that couldn't be a parcel. This can't use `words`,
// which skips leading spaces and also stops at a form feed.
pub fn of_record(record: [u8]) -> Parcel? {
  claim every name: Text {
    (result is some(found) and found == name) == is_parcel_of(name, record)
  }

  start = record.first_items(max_name_size + 1)
  size = start.find_where(byte => byte is ' ' | '\t' | '\r' | '\n') else start.size
  Parcel.of(try start[..size].utf8())
}
