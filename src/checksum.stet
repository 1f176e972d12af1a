// The checksums in the tree. They catch accidents, and are no defense against forgery.
//
// They are XXH64 and not a CRC. A tree of CRCs is linear, so its root would stay the same if two
// blocks of one size, such as blocks 1 and 2, changed places.
import xxh

pub type Checksum = u64

// Each kind has its own seed, so that a record can't pass for a pair of checksums.
const block_seed = 0
const pair_seed = 1
const root_seed = 2

pub fn of_block(record: [u8]) -> Checksum { xxh.xxh64(record, block_seed) }

pub fn of_pair(left: Checksum, right: Checksum) -> Checksum {
  xxh.xxh64(concat([left.be_bytes(), right.be_bytes()]), pair_seed)
}

// An edition's root covers its length and its peaks, from left to right.
pub fn of_edition(length: Size, peaks: [Checksum]) -> Checksum {
  var input = List<u8>()
  input.put_be64(u64(length))
  for peak in peaks { input.put_be64(peak) }

  xxh.xxh64(input, root_seed)
}
