// The checksums in the tree. They catch accidents, and are no defense against forgery.
//
// They are XXH64 and not a CRC. A tree of CRCs is linear, so its root would stay the same if two
// blocks of one size, such as blocks 1 and 2, changed places.
import xxh

pub type Checksum = u64

// Each kind has its own seed, so that a record can't pass for a pair of checksums.
const block_seed = 0
const pair_seed = 1
const root_seed = 2

pub fn of_block(record: [u8]) -> Checksum {
  claim result == expected_block(record)

  xxh.xxh64(record, block_seed)
}

pub fn of_pair(left: Checksum, right: Checksum) -> Checksum {
  claim result == expected_pair(left, right)

  input = concat([left.be_bytes(), right.be_bytes()])
  prove input == big_endian_bytes(left, 8) + big_endian_bytes(right, 8)
  xxh.xxh64(input, pair_seed)
}

// An edition's root covers its length and its peaks, from left to right.
pub fn of_edition(length: Size, peaks: [Checksum]) -> Checksum {
  claim result == expected_root(length, peaks)

  var input = List<u8>()
  input.put_be64(u64(length))
  for done, peak in peaks {
    invariant input == root_input(length, peaks[..done])

    input.put_be64(peak)
  }

  xxh.xxh64(input, root_seed)
}

// ## README.md's table, which the claims about the tree go by

pub spec fn expected_block(record: [u8]) -> Checksum {
  opaque

  xxh.xxh64_spec(record, 0)
}

pub spec fn expected_pair(left: Checksum, right: Checksum) -> Checksum {
  opaque

  xxh.xxh64_spec(big_endian_bytes(left, 8) + big_endian_bytes(right, 8), 1)
}

pub spec fn expected_root(length: Size, peaks: [Checksum]) -> Checksum {
  opaque

  xxh.xxh64_spec(root_input(length, peaks), 2)
}

spec fn root_input(length: Size, peaks: [Checksum]) -> [u8] {
  big_endian_bytes(length, 8) + peaks.flat_map(peak => big_endian_bytes(peak, 8))
}
