// What the strict notary of test/notary.stet does in a scene. Those steps that look at records
// expect the numbered register, with each record made longer by `padding` bytes.
import server/scenarios { close, write_bytes }
import /test/notary { Notary }
import ./numbered { parcel_for, record_for }

pub fn ask(edit caller: Notary, connection: Str, requests: Str) {
  expected = caller.reply_count + requests.count("\n")
  caller.receive(write_bytes(connection, requests, 10s).bytes())

  // That stops at a silence of 100 ms, which a slow read and then one pause can add up to.
  if caller.reply_count < expected { caller.receive(write_bytes(connection, "", 20ms).bytes()) }
  expect caller.reply_count == expected
}

pub fn move_to(edit caller: Notary, connection: Str, length: Int) {
  ask(edit caller, connection, "EXTEND {length}\n")
  expect caller.length == length
  ask(edit caller, connection, caller.edition_confirmation())
}

pub fn download(edit caller: Notary, connection: Str, first: Int, count: Int, padding: Size = 0) {
  ask(edit caller, connection, "FETCH {first} {count}\nCONFIRM BLOCKS {first} {count}\n")
  for block in first..first + count {
    expect caller.records.get(block) == record_for(block, padding).into_bytes()
  }
}

// Checks that each block is sent or skipped as its size calls for, and confirms those that are
// sent.
pub fn skim(
  edit caller: Notary,
  connection: Str,
  first: Int,
  count: Int,
  limit: Int,
  padding: Size = 0,
) {
  blocks = List.filled_by(count, i => first + i)
  sizes = blocks.map(block => (block, record_for(block, padding).size))
  (arrival_count, skip_count) = (caller.arrivals.size, caller.skips.size)
  ask(edit caller, connection, "FETCH {first} {count} {limit}\n")
  expect caller.arrivals[arrival_count..] == blocks
  expect caller.skips[skip_count..] == sizes.filter(((_, size)) => size > limit)

  sent = blocks.filter(block => record_for(block, padding).size <= limit)
  confirm_each(edit caller, connection, sent, padding)
}

fn confirm_each(edit caller: Notary, connection: Str, blocks: [Int], padding: Size) {
  for block in blocks {
    expect caller.records.get(block) == record_for(block, padding).into_bytes()
  }

  if blocks.is_empty() { return }
  ask(edit caller, connection, blocks.map(block => "CONFIRM BLOCKS {block} 1\n").join(""))
}

// Asks for some blocks, gets only so many bytes of the reply, and then comes back.
pub fn download_part(edit caller: Notary, connection: Str, first: Int, count: Int, size: Size) {
  caller.receive(write_bytes(connection, "FETCH {first} {count}\n", 10s).bytes().first_items(size))
  close(connection)
  caller.hang_up()
  ask(edit caller, connection, caller.resumption())
}

// Checks that just the parcels' blocks arrive, in order, and then confirms them.
pub fn trace_parcels(
  edit caller: Notary,
  connection: Str,
  first: Int,
  count: Int,
  parcels: [Int],
  padding: Size = 0,
) {
  blocks = List.filled_by(count, i => first + i).filter(block => parcels.has(parcel_for(block)))
  earlier_count = caller.arrivals.size
  ask(edit caller, connection, "HISTORY {first} {count} {parcels.map(it => "{it}").join(" ")}\n")
  expect caller.arrivals[earlier_count..] == blocks
  confirm_each(edit caller, connection, blocks, padding)
}
