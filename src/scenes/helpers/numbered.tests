// A register of any length, in which each record is made from its block's number.
import ./calls { append }

// The parcels are 0 to 4. Each has some blocks side by side, and some far apart.
pub fn parcel_for(block: Int) -> Int { block * block / 7 % 5 }

// The sizes go up and down, so that a limit skips scattered blocks and runs of them.
pub fn record_for(block: Int, padding: Size = 0) -> Text {
  "{parcel_for(block)} deed-{block}{".".repeat(padding + block * block / 5 % 4)}"
}

// Appends the blocks between two lengths, on the connection "registry".
pub fn publish(after: Int, length: Int, padding: Size = 0) {
  records = List.filled_by(length - after, i => record_for(after + i, padding))
  expect append(after, records).starts_with("EDITION {length} ")
}
