// The requests and replies as they are on the wire. README.md describes them.
import codec
import ./checksum { Checksum }
import ./parcel { Parcel }
import ./register { Edition }
import ./spans { Span }
import ./tree { Length, Node }

pub const max_line_size = 1_024

// The limits on one append.
pub const max_record_size = 1 << 20
pub const max_append_size = 8 << 20
const max_append_records = 3_000  // Each is about four rows, and other changes wait for them all.

pub type RecordCount = Int where 1 <= it <= max_append_records

// A fetch skips each record that has more bytes than this.
pub type Limit = Length?

pub type Request =
  | latest
  | root(Length)
  | extend(Length)
  | confirm_edition(Edition)
  | fetch(blocks: Span, limit: Limit)
  | history(Span, List<Parcel>)
  | confirm_blocks(Span)
  | auth(token: Text)
  | append(after: Length, count: RecordCount)

// The word after ERR. If a refusal is final, the connection closes, since what follows on it may
// be a record's bytes or another protocol, or may rely on an append that wasn't made.
pub table Refusal | is_final: Bool {
  syntax          | true   // It isn't a request, or a number is out of range.
  denied          | true   // The token is wrong or isn't taken here, or an append had none.
  large           | true   // An append is over a limit.
  busy            | true   // The server has no room for the caller just now.
  down            | true   // The disk failed or is full. An append may or may not have been saved.
  stale           | true   // An append names a length that isn't the latest.
  unpublished     | false  // No edition has that length.
  older           | false  // The caller has already confirmed a longer edition.
  diverged        | false  // The edition of that length has another root.
  range           | false  // The blocks aren't all in the caller's edition.
  scattered       | false  // The caller has confirmed as many separate spans as it may.
}

pub fn parse_request(line: [u8]) -> Request {
  claim if fails Refusal(refusal) { refusal.is_final }

  text = line.utf8() else fail Refusal.syntax
  words = text.words().list()
  match words {
    ["LATEST"] => :latest
    ["ROOT", length] => :root(parse_length(length))
    ["EXTEND", length] => :extend(parse_length(length))
    ["CONFIRM", "EDITION", length, root] => :confirm_edition(parse_edition(length, root))
    ["FETCH", first, count] => :fetch(parse_blocks(first, count), none)
    ["FETCH", first, count, limit] => :fetch(parse_blocks(first, count), parse_length(limit))
    // `words` splits at a form feed too, which would make two names of one that's mistyped.
    ["HISTORY", first, count, _, ..] if not text.has('\x0c') => {
      :history(parse_blocks(first, count), parse_parcels(words[3..]))
    }
    ["CONFIRM", "BLOCKS", first, count] => :confirm_blocks(parse_blocks(first, count))
    ["AUTH", _, ..] => :auth(text.trim().trim_prefix("AUTH").trim())  // A token may have spaces.
    ["APPEND", after, count] => {
      :append(parse_length(after), RecordCount.of(parse_count(count)) else fail Refusal.large)
    }
    else => fail Refusal.syntax
  }
}

pub fn parse_length(digits: [u8]) -> Length {
  Length.of(digits.parse_digits(10) else fail Refusal.syntax) else fail Refusal.syntax
}

fn parse_count(digits: [u8]) -> Length {
  count = parse_length(digits)
  if count == 0 { fail Refusal.syntax }
  count
}

fn parse_blocks(first: Str, count: Str) -> Span {
  start = parse_length(first)
  Span { start, end: Length.of(start + parse_count(count)) else fail Refusal.syntax }
}

// Each is only kept once, so that repeating a name makes no more work.
fn parse_parcels(names: [Str]) -> List<Parcel> {
  var parcels = List<Parcel>()
  for name in names {
    parcels.push_unique(Parcel.of(name) else fail Refusal.syntax)
  }

  parcels
}

pub fn parse_edition(length: Str, root: Str) -> Edition {
  Edition { length: parse_length(length), root: parse_checksum(root) }
}

fn parse_checksum(digits: Str) -> Checksum {
  if digits.size != 16 { fail Refusal.syntax }
  codec.from_hex(digits)?.be64(0) else fail Refusal.syntax
}

pub const ok_line = "OK\n"
pub const end_line = "END\n"

pub fn refusal_line(refusal: Refusal) -> Text { "ERR {refusal.name}\n" }

pub fn edition_line(edition: Edition) -> Text {
  "EDITION {edition.length} {edition.root.hex(16)}\n"
}

pub fn node_line(node: Node, sum: Checksum) -> Text {
  "NODE {node.level} {node.index} {sum.hex(16)}\n"
}

pub fn skipped_line(block: Length, size: Size) -> Text { "SKIPPED {block} {size}\n" }

pub spec fn framed_block(block: Length, record: [u8]) -> [u8] {
  "BLOCK {block} {record.size}\n".bytes + record + ['\n']
}

pub fn put_block(edit out: List<u8>, block: Length, record: [u8]) {
  claim out == old out + framed_block(block, record)

  out.extend("BLOCK {block} {record.size}\n")
  out.extend(record)
  out.push('\n')
}
