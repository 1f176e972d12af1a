// A strict caller for the tests, written from README.md, which shares no code with the server.
//
// It keeps every node that it has verified, and checks each block as soon as it has arrived. It
// complains if a node is missing, and also if one is sent that it didn't need.
import codec
import xxh

pub type Complaint = missing_node | surplus_node | mismatch | unexpected(line: Text)

type Place = (Int, Int)  // a node's level and index

pub type Notary {
  pub readonly length: Int = 0,
  pub readonly records: Map<Int, List<u8>> = Map(),  // the blocks that it has verified
  pub readonly arrivals: List<Int> = [],             // the number of each block, sent or skipped
  pub readonly skips: List<(Int, Int)> = [],         // each skipped block's number and size
  pub readonly reply_count: Int = 0,                 // how many replies have ended
  editions: List<Text> = [],                         // the line of each that it has verified
  verified: Map<Place, u64> = Map(),
  pending: Map<Place, u64> = Map(),  // nodes that have arrived for the next block or edition
  unread: List<u8> = [],
}

pub fn Notary.new() -> Notary { Notary {} }

// Takes the next bytes from the server, which may end anywhere.
pub fn Notary.receive(edit self, bytes: [u8]) {
  input = @unread + bytes
  var at = 0
  while input[at..].cut('\n') is (line, some(rest)) {
    text = line.utf8_lossy()
    match text.words().list() {
      ["NODE", level, index, sum] => @receive_node((number(level), number(index)), checksum(sum))
      ["BLOCK", block, size] => {
        if rest.size <= number(size) { break }
        @check_block(number(block), rest[..number(size)])
        at += number(size) + 1
      }
      ["SKIPPED", block, size] => {
        if not @pending.is_empty() { fail Complaint.surplus_node }
        @skips.push((number(block), number(size)))
        @arrivals.push(number(block))
      }
      ["EDITION", length, root] => {
        @check_edition(number(length), checksum(root))
        @editions.push_unique(text)
        @reply_count += 1
      }
      ["OK"] | ["END"] => {
        if not @pending.is_empty() { fail Complaint.surplus_node }
        @reply_count += 1
      }
      else => fail Complaint.unexpected(text)
    }

    at += line.size + 1
  }

  @unread = copy input[at..]
}

// Forgets the part of a reply that it hasn't checked.
pub fn Notary.hang_up(edit self) {
  @pending.clear()
  @unread.clear()
}

// Returns the requests that tell the server all that it has verified, on a new connection.
pub fn Notary.resumption(self) -> Text {
  var requests = @editions.map(line => "CONFIRM {line}\n").join("")
  for block, _ in @records {
    if @records.has(block - 1) { continue }
    var count = 1
    while @records.has(block + count) { count += 1 }

    requests.add("CONFIRM BLOCKS {block} {count}\n")
  }

  requests
}

pub fn Notary.edition_confirmation(self) -> Text {
  "CONFIRM {@editions.last() else panic("it has no edition yet")}\n"
}

fn number(digits: Str) -> Int { digits.to_int() else fail Complaint.unexpected(digits) }

fn checksum(digits: Str) -> u64 {
  codec.from_hex(digits)?.be64(0) else fail Complaint.unexpected(digits)
}

fn pair(left: u64, right: u64) -> u64 { xxh.xxh64(concat([left.be_bytes(), right.be_bytes()]), 1) }

fn Notary.can_compute(self, place: Place) -> Bool {
  (level, index) = place
  if @verified.has(place) { return true }
  level > 0 and @can_compute((level - 1, 2 * index)) and @can_compute((level - 1, 2 * index + 1))
}

fn Notary.receive_node(edit self, place: Place, sum: u64) {
  if @can_compute(place) or @pending.has(place) { fail Complaint.surplus_node }
  @pending[place] = sum
}

// Climbs from the block to a node that's already verified.
fn Notary.check_block(edit self, block: Int, record: [u8]) {
  var level = 0, index = block, sum = xxh.xxh64(record, 0), learned = List<(Place, u64)>()
  while not @verified.has((level, index)) {
    other = (level, index ^ 1)
    other_sum =
      @pending.swap_remove(other) else @verified.get(other) else fail Complaint.missing_node
    learned.extend([((level, index), sum), (other, other_sum)])
    sum = if index % 2 == 0 { pair(sum, other_sum) } else { pair(other_sum, sum) }
    level += 1
    index /= 2
  }

  @accept(@verified.get((level, index)) == sum, learned)
  @records[block] = copy record
  @arrivals.push(block)
}

// Computes the new root, and trusts only its own nodes for the blocks of its own edition.
fn Notary.check_edition(edit self, length: Int, root: u64) {
  var input = List<u8>(), learned = List<(Place, u64)>()
  input.put_be64(u64(length))
  for level in reverse 0..48 {
    count = length >> level
    if count % 2 == 1 { input.put_be64(@compute((level, count - 1), edit learned)) }
  }

  @accept(length >= @length and xxh.xxh64(input, 2) == root, learned)
  @length = length
}

fn Notary.compute(edit self, place: Place, edit learned: List<(Place, u64)>) -> u64 {
  (level, index) = place
  if @verified.get(place) is some(sum) { return sum }
  sum = if index << level >= @length {
    @pending.swap_remove(place) else fail Complaint.missing_node
  } else {
    left = @compute((level - 1, 2 * index), edit learned)
    pair(left, @compute((level - 1, 2 * index + 1), edit learned))
  }

  learned.push((place, sum))
  sum
}

fn Notary.accept(edit self, does_match: Bool, learned: [(Place, u64)]) {
  if not does_match { fail Complaint.mismatch }
  if not @pending.is_empty() { fail Complaint.surplus_node }
  for (place, sum) in learned { @verified[place] = sum }
}
