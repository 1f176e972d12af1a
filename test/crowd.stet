// Runs the built server with every public place taken by a busy notary, and times the registry.
import exec
import net
import tasks
import server/listener
import ./helpers/calls
import ./helpers/crowding { Progress }
import ./helpers/program
import ./notary { Notary }

const length = 3_000

// Keeps 20 of these waiting until it's canceled. The reply to each has to end in END.
fn stay_busy(socket: net.Conn, request: Str) {
  var connection = listener.wrap_outgoing(socket.id(), 5m)
  crowding.keep_asking(edit connection, request, "END\n", 20, () => true)
}

fn wait_for_replies() {
  before = Progress.size()
  for _ in 0..600 {
    if tasks.sleep(100ms) is :woke and Progress.size() > before { return }
  }

  panic("the notaries get no replies")
}

// This is the slowest shape of the largest append.
fn check_prompt_append(port: net.Port, after: Int) {
  records = List.filled_by(3_000, _ => Random.bytes(2_796))
  began = Clock.monotonic()
  calls.with_registry(port + 1, registry => calls.append_records(edit registry, after, records))
  if Clock.monotonic() - began >= 10s { panic("the append took 10 seconds or more") }
}

// The register starts with these records, and the requests are shared out among the notaries.
fn check_crowd(
  port: net.Port,
  memory: Setting,
  place_count: Int,
  records: [List<u8>],
  requests: [Text],
) {
  limit = exec.ResourceLimit { resource: :files, soft: 20_000, hard: 20_000 }
  options = program.registry_option(port) + program.data_option("data-{Random.below(1 << 48)}")
  server = program.try_to_start(port, memory, options, [limit], :inherit)
    else panic("the server didn't start")

  calls.with_registry(port + 1, registry => calls.append_records(edit registry, 0, records))
  notaries = crowding.fill_with_idle_callers(port)
  if notaries.size < place_count { panic("the notaries have lost places") }
  for socket in notaries {
    var connection = listener.wrap_outgoing(socket.id(), 60s), caller = Notary.new()
    calls.move_to(edit caller, edit connection, records.size)
  }

  with Progress = crowding.Tally {} {
    tasks.cancel_when(
      () => {
        wait_for_replies()
        check_prompt_append(port, records.size)
        wait_for_replies()
      },
      () => tasks.each_index(notaries.size, i => {
        stay_busy(notaries[i], requests[i % requests.size]) catch _ {
          if not tasks.is_canceled() { panic("a notary was cut off") }
        }
      }),
    )
  }

  _ = exec.stop(server, :kill, 10s)
}

fn main() {
  port = program.free_port()
  deeds = List.filled_by(length, i => "deed {i}".into_bytes())
  empty_history = "HISTORY 0 {length} {List.filled_by(240, i => "{100 + i}").join(" ")}\n"
  check_crowd(port, "4G", 486, deeds, [empty_history])

  // Each kind of request that a notary can make, by itself and then among the others.
  requests: List<Text> = [
    empty_history,
    "HISTORY 0 {length} deed\n",
    "FETCH 0 {length}\n",
    "FETCH 0 1\n",
    "FETCH 0 2 0\n",
    "{"LATEST\nROOT {length}\nEXTEND {length}\n".repeat(50)}FETCH 7 1\n",
    "{List.filled_by(100, i => "CONFIRM BLOCKS {200 - 2 * i} 1\n").join("")}FETCH 7 1\n",
  ]

  plans_and_deeds = List.filled(7, "x".repeat(1 << 20).into_bytes()) + deeds[7..]
  for request in requests { check_crowd(port, "12G", 1_510, plans_and_deeds, [request]) }

  check_crowd(port, "12G", 1_510, plans_and_deeds, requests)
}
