// A register with more blocks than a caller's quota of spans, and a few of the largest records.
import net
import server/listener
import ./calls { append_records, with_registry }
import ./program { data_option, start_server, stop_server }

// It has this many small records, and then eight large ones.
pub const small_count = 210_000
pub const length = small_count + 8

// One small record in four has a parcel to itself, with the longest name. The rest share one.
pub fn record_for(block: Int) -> Text {
  if block >= small_count { return "large ".pad_end(1 << 20, '0' + u8(block % 10)) }
  if block % 4 == 1 { "{(block * 7_919 % small_count).zero_pad(64)} grant" } else { "deed {block}" }
}

fn append(edit registry: listener.Connection, after: Int, count: Int) {
  records = List.filled_by(count, i => record_for(after + i).into_bytes())
  append_records(edit registry, after, records)
}

pub fn append_small_records(edit registry: listener.Connection) {
  for after in 0..small_count by 3_000 { append(edit registry, after, 3_000) }
}

pub fn append_large_records(edit registry: listener.Connection) {
  append(edit registry, small_count, 8)
}

// Publishes all of it on a server whose register is empty.
pub fn publish(port: net.Port) {
  with_registry(port, registry => {
    append_small_records(edit registry)
    append_large_records(edit registry)
  })
}

// Leaves it in a new folder.
pub fn write_folder(port: net.Port, folder: Str) {
  server = start_server(port, options: data_option(folder))
  publish(port)
  stop_server(server)
}
