// A fetch or a history is read and sent in batches, so it can be of any size.
part of reading

// A batch ends once it has about this many bytes.
const batch_size = 64 << 10

// The part of a reply for the first few of the blocks that it still has to cover.
data Batch {
  bytes: List<u8> = [],
  block_count: Length = 0,  // how many blocks it covers, whether they're sent or skipped
  last_sent: Block?,        // the last block sent so far, by this batch or an earlier one
}

// Adds a block after its nodes, which build on the last block that was sent.
fn Batch.add_block(edit self, register: Register, known: Knowledge, block: Block, record: [u8]) {
  put_nodes(edit @bytes, register, known.nodes_for_block(block, @last_sent))
  protocol.put_block(edit @bytes, block, record)
  @block_count += 1
  @last_sent = block
}

fn Batch.skip_block(edit self, block: Block, size: Size) {
  @bytes.extend(protocol.skipped_line(block, size))
  @block_count += 1
}

// This is a function so that a claim can name it, and tell END from the batches before it.
fn send_end(edit connection: listener.Connection) {
  claim before listener.Connection.send(_, bytes) { bytes == protocol.end_line }
  claim send_count() == 1

  connection.send(protocol.end_line)
}

spec fn send_count() -> Int { listener.Connection.send.calls.size }
