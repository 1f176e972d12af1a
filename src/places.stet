// How many callers the server takes at once. Each has a place, and one without a place gets `busy`.
//
// The listeners do the counting, from what they're told here that a caller costs. There are as many
// places as the memory and the open files both allow, and the registry's come out of those.
import runtime

// The places at the registry's own address, if it has one. The library takes them out of the public
// address's, so the reserve of memory stays whole.
pub const for_registry = 2

// ## Memory

// A full set of spans, a batch with the largest record, and the buffers were measured at 3.7 MiB.
const memory_per_caller = 4 << 20

// The largest append takes about 40 MiB, the store's cache 32 MiB, and the program itself 17 MiB.
const reserved_memory = 96 << 20

// From this much memory up, the largest append has to fit, with up to 50 million records.
const promised_memory = 256 << 20

// With tens of millions of records, the store needs more than its reserve. So there are only this
// many places with the promised memory, and one more for each step above it. Both numbers were
// measured by hand, and README.md says how large a register they cover.
const places_at_promised_memory = 6
const memory_per_further_place = 6 << 20

// A server with less than the promised memory has this many anyway, so a large append may not fit.
const small_server_places = 8

// How many places the memory allows, on both addresses together.
fn place_count(memory_limit: Int) -> Int {
  if memory_limit < promised_memory { return small_server_places }

  // A large request is stopped once about two thirds of the memory limit is in use. The listener
  // shares out a half, and the store's indexes can take a sixth, so the reserve has to come out of
  // that half.
  beside_reserve = (memory_limit / 2 - reserved_memory) / memory_per_caller

  // This is only the smaller one below 304 MiB. From there the store has its extra room anyway, as
  // callers hold less than they're counted at.
  beside_large_store =
    places_at_promised_memory + (memory_limit - promised_memory) / memory_per_further_place

  min(beside_reserve, beside_large_store)
}

// README.md's numbers.
test place_count {
  255 << 20 => 8
  256 << 20 => 6
  262 << 20 => 7
  304 << 20 => 14
  512 << 20 => 40
  1 << 30   => 104
}

// The listener's half of the memory is charged to the callers in equal parts. Setting
// `max_connections` instead would lose the spare places that it keeps for callers from other
// addresses.
pub fn memory_charge() -> Int {
  limit = runtime.read(:memory_limit) else return memory_per_caller
  max(limit / 2 / place_count(limit), memory_per_caller)
}

// ## Open files

// The store keeps all of its files open, and has more as the register grows. So each caller is
// charged for this many files beside its socket, though it opens none. That gives the callers a
// quarter of the limit.
pub const file_charge = 3

// How much of the limit the callers leave for the register.
pub fn files_left(limit: Int) -> Int { limit - limit / (1 + file_charge) }
