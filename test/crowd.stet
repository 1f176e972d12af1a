// Runs the built server with every public place taken by a busy notary, and times the registry.
//
// It's run as run.stet is.
import exec
import net
import settings
import tasks
import server/listener
import ./notary { Notary }
import ./run

const length = 3_000

// How many replies the notaries have had.
shared port Replies = ReplyCount { add, size }

type ReplyCount { count: Int = 0 }

fn ReplyCount.add(edit self, count: Int) { @count += count }
fn ReplyCount.size(self) -> Int { @count }

// Keeps 20 of these waiting until it's canceled. The reply to each has to end in END.
fn keep_asking(socket: net.Conn, request: Str) {
  var connection = listener.wrap_outgoing(socket.id(), 5m), tail = List<u8>()
  connection.send(request.repeat(20))
  loop {
    bytes = tail + connection.read_some(64 << 10)
    count = bytes.utf8_lossy().count("END\n")
    Replies.add(count)
    connection.send(request.repeat(count))
    tail = copy bytes.last_items(3)
  }
}

fn wait_for_replies() {
  before = Replies.size()
  for _ in 0..600 {
    if tasks.sleep(100ms) is :woke and Replies.size() > before { return }
  }

  panic("the notaries get no replies")
}

// This is the slowest shape of the largest append.
fn check_prompt_append(port: net.Port) {
  records = List.filled_by(3_000, _ => Random.bytes(2_796))
  began = Clock.monotonic()
  run.with_registry(port + 1, registry => run.append_records(edit registry, length, records))
  if Clock.monotonic() - began >= 10s { panic("the append took 10 seconds or more") }
}

fn check_crowd(port: net.Port, memory: Setting, place_count: Int, request: Str) {
  limit = exec.ResourceLimit { resource: :files, soft: 20_000, hard: 20_000 }
  server = run.try_to_start(port, memory, run.registry_option(port), [limit], :inherit)
    else panic("the server didn't start")

  records = List.filled_by(length, i => "deed {i}".into_bytes())
  run.with_registry(port + 1, registry => run.append_records(edit registry, 0, records))
  notaries = run.fill_from_own_addresses(port)
  if notaries.size < place_count { panic("the notaries have lost places") }
  for socket in notaries {
    var connection = listener.wrap_outgoing(socket.id(), 60s), caller = Notary.new()
    run.move_to(edit caller, edit connection, length)
  }

  with Replies = ReplyCount {} {
    tasks.cancel_when(
      () => {
        wait_for_replies()
        check_prompt_append(port)
        wait_for_replies()
      },
      () => tasks.each_index(notaries.size, i => keep_asking(notaries[i], request) catch _ {
        if not tasks.is_canceled() { panic("a notary was cut off") }
      }),
    )
  }

  _ = exec.stop(server, :kill, 10s)
}

fn main() {
  port = settings.port("PORT") else panic("PORT isn't set")
  absent_parcels = List.filled_by(240, i => "{100 + i}").join(" ")
  check_crowd(port, "4G", 486, "HISTORY 0 {length} {absent_parcels}\n")
}
