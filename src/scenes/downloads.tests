// Whole downloads, which a strict notary checks.
import net
import sim
import tasks
import server/listener
import server/scenarios { checkpoint, power_loss, send_sigterm, start, wait, write_bytes }
import /src/main { public_port, with_server }
import /test/notary { Notary }
import ./helpers/calls { append, send, sign_in }
import ./helpers/folders { damage_on_disk }
import ./helpers/notaries { ask, download, download_part, move_to, skim, trace_parcels }
import ./helpers/numbered { publish, record_for }
import ./helpers/trees

with scenarios

type Growth = Int where 1 <= it <= 20
type Named = List<u8> where 1 <= it.size <= 4

type Step =
  | grow(Growth)
  | move_on(u8)
  | download(u8, u8)
  | skim(u8, u8, limit: u8)
  | break_off(u8, u8, size: u8)
  | history(u8, u8, Named)

type Steps = List<Step> where it.size <= 24

// Turns any two numbers into the first block and the count of a range within a length.
fn pick_range(length: Int, a: u8, b: u8) -> (Int, Int) {
  first = a % length
  (first, 1 + b % (length - first))
}

// Takes the steps, and then fetches everything. Each record is made longer by `padding` bytes.
fn follow(first_length: Growth, steps: [Step], padding: Size) {
  with_server(() => {
    var caller = Notary.new(), lengths: List<Int> = [first_length]
    sign_in("registry")
    publish(0, first_length, padding)
    move_to(edit caller, "notary", first_length)
    for step in steps {
      match step {
        :grow(count) => {
          latest = lengths[lengths.size - 1]
          publish(latest, latest + count, padding)
          lengths.push(latest + count)
        }
        :move_on(choice) => {
          newer = lengths.filter(length => length >= caller.length)
          move_to(edit caller, "notary", newer[choice % newer.size])
        }
        :download(a, b) => {
          (first, count) = pick_range(caller.length, a, b)
          download(edit caller, "notary", first, count, padding)
        }
        :skim(a, b, limit) => {
          (first, count) = pick_range(caller.length, a, b)
          skim(edit caller, "notary", first, count, padding + 7 + limit % 7, padding)
        }
        :break_off(a, b, size) => {
          (first, count) = pick_range(caller.length, a, b)
          download_part(edit caller, "notary", first, count, size * (1 + padding / 32))
        }
        :history(a, b, named) => {
          (first, count) = pick_range(caller.length, a, b)
          trace_parcels(edit caller, "notary", first, count, named.map(it => Int(it) % 6), padding)
        }
      }
    }

    move_to(edit caller, "notary", lengths[lengths.size - 1])
    download(edit caller, "notary", 0, caller.length, padding)
  })
}

test "a notary gets just the nodes that it needs, through any appends and interruptions" (
  first_length: Growth,
  steps: Steps,
) {
  follow(first_length, steps, padding: 0)
}

// A batch is 64 KiB, so it has from one to seven records with this much padding.
type Padding = Int where 10_000 <= it <= 70_000
type FewSteps = List<Step> where it.size <= 5

test "the same holds where a reply goes on from one batch to the next" (
  first_length: Growth,
  steps: FewSteps,
  padding: Padding,
) {
  set_time_limit(120s)
  follow(first_length, steps, padding)
}

// With this padding each block is a batch, so some batches have nothing but a SKIPPED line.
test "a block builds on the last that was sent, however many batches have been skipped since" {
  with_server(() => {
    padding = 70_000
    sign_in("registry")
    publish(0, 23, padding)
    var caller = Notary.new()
    move_to(edit caller, "notary", 23)
    skim(edit caller, "notary", 1, 22, padding + each(8..12), padding)
    expect caller.records.size > 1 and caller.skips.size > 1
    download(edit caller, "notary", 0, 23, padding)
  })
}

test "notaries download at once while the register grows" {
  with_server(() => {
    sign_in("registry")
    publish(0, 11)
    simulate(only: [], () => {
      _ = tasks.all(
        () => {
          for length in 11..15 { publish(length, length + 1) }
        },
        () => tasks.map_index(3, i => {
          var caller = Notary.new()
          move_to(edit caller, "notary-{i}", 11)
          download(edit caller, "notary-{i}", 3 * i, 2)
          skim(edit caller, "notary-{i}", 0, 11, 8 + i)
          trace_parcels(edit caller, "notary-{i}", 0, 11, [i, 4])
          download(edit caller, "notary-{i}", 0, 11)
        }),
      )
    })
  })
}

// ## Interruptions

test "a download goes on in a newer edition, after the server has lost power" {
  with_server(() => {
    sign_in("registry")
    publish(0, 2_999)
    var caller = Notary.new()
    move_to(edit caller, "before", 2_999)
    download_part(edit caller, "before", 0, 2_999, 20_000)
    done = caller.records.size
    expect 0 < done < 2_999

    publish(2_999, 5_000)
    power_loss()
    start([])
    ask(edit caller, "after", caller.resumption())
    move_to(edit caller, "after", 5_000)
    download(edit caller, "after", done, 5_000 - done)  // This takes several batches.
    expect caller.records.size == 5_000
  })
}

test "a damaged disk ends a reply between two blocks, and the server goes on" {
  with_server(() => {
    sign_in("registry")
    publish(0, 3_000)
    expect append(3_000, ["Quixotic-jumble"]).starts_with("EDITION")
    publish(3_001, 6_000)
    latest = send("registry", "LATEST\n")
    wait(5m)  // The store moves its rows from its log to a table file.
    send_sigterm()
    damage_on_disk("xotic-ju")
    start([])

    var caller = Notary.new()
    move_to(edit caller, "notary", 6_000)
    sim.allow_panics(1)  // The store gives up the read by stopping the task that it runs in.
    request = each("FETCH 0 6000", "FETCH 0 6000 14", "HISTORY 0 6000 0 1 2 3 4 Quixotic-jumble")
    reply = write_bytes("notary", "{request}\nLATEST\n", 10s)
    expect reply.is_closed()

    // What came before the refusal is whole blocks, and they check out.
    blocks = reply.bytes().strip_suffix("ERR down\n") else panic("it wasn't refused")
    caller.receive(blocks)
    done = caller.records.size
    expect 0 < done <= 3_000
    expect blocks.ends_with("\n{record_for(done - 1)}\n")

    ask(edit caller, "again", caller.resumption())
    download(edit caller, "again", 0, done)
    expect send("again", "LATEST\n") == latest
  })
}

test "a shutdown gives a download a few seconds, and then cuts it off for the caller to resume" {
  with_server(() => {
    sign_in("registry")
    for after in 0..9_000 by 3_000 { publish(after, after + 3_000) }

    var caller = Notary.new()
    move_to(edit caller, "before", 9_000)

    // This connection stops reading, with most of the reply still to come.
    socket = net.connect("127.0.0.1", public_port)
    var stalled = listener.wrap_outgoing(socket.id(), 10s)
    stalled.send("{caller.resumption()}FETCH 0 9000\n")
    caller.receive(stalled.read_exact(20_000))
    done = caller.records.size
    expect 0 < done < 9_000

    since = checkpoint()
    send_sigterm()
    expect since.exit_codes() == [0]
    expect 3_000 <= checkpoint().at - since.at <= 4_000

    start([])
    caller.hang_up()
    ask(edit caller, "after", caller.resumption())
    download(edit caller, "after", done, 9_000 - done)
  })
}

// ## What the notary notices

test "damage to a block, a node or a root is noticed as it arrives" {
  trees.with_both_editions(() => {
    var caller = Notary.new()
    move_to(edit caller, "notary", 3)
    (request, intact, damaged) = each(
      ("FETCH 0 3\n", "ash", "asp"),
      ("FETCH 0 3\n", "95ee", "95ef"),
      ("EXTEND 5\n", "203d", "203e"),
      ("EXTEND 5\n", "cc32", "cc33"),
    )
    expect caller.receive(send("notary", request).replace(intact, damaged)) fails :mismatch
    expect caller.records.is_empty() and caller.length == 3

    // Nothing was confirmed, so asking again brings the same nodes.
    caller.hang_up()
    ask(edit caller, "notary", request)
  })
}

test "the notary complains of a node too many or too few" {
  trees.with_both_editions(() => {
    var caller = Notary.new()
    move_to(edit caller, "notary", 3)
    expect caller.receive(trees.block_0) fails :missing_node
    expect caller.receive("NODE 0 2 975d71cfcc09e2b0\n") fails :surplus_node
    expect caller.receive("NODE 0 1 95ee6d5e311abdf6\n{trees.block_2}") fails :surplus_node
    caller.hang_up()
    expect caller.receive("NODE 0 1 95ee6d5e311abdf6\nSKIPPED 0 3\n") fails :surplus_node
  })
}
