// The callers at one address take turns, in a queue, and give way to the server's other work.
//
// An append takes hundreds of steps, and left alone every busy caller would run between any two.
// A caller holds nothing here while it waits for its connection, so a slow one delays nobody.
import error
import runtime
import semaphore
import tasks
import server/listener
import server/marks
import server/store
import ./callers { Callers }
import ./protocol
import ./register { database, Register }

// ## Taking a turn

// Its one permit is held by the caller at the head of the queue.
pub shared port Queue = semaphore.Semaphore

// Returns a request's line, when it's this caller's turn. Each piece of the line takes a turn too,
// or enough callers could keep the core busy by sending a byte at a time.
pub fn read_request(edit connection: listener.Connection) -> List<u8> {
  while connection.buffered_size() <= protocol.max_line_size
      and not connection.buffered().has('\n') {
    if connection.buffered_size() > 0 { wait(edit connection) }
    connection.fill_buffer()
  }

  line = connection.read_line(protocol.max_line_size)
  wait(edit connection)
  line
}

// The replies to the caller's earlier requests don't wait with it.
fn wait(edit connection: listener.Connection) {
  if not has_to_wait() { return }
  connection.flush()
  wait_in_queue()
}

// Reads the register, when it's this caller's turn.
pub inline fn read<T: Copy + Owned, E: Copy>(
  f: pure fn(Register) -> T fails E | error.Error allowing marks.Rows,
) -> T {
  if has_to_wait() { wait_in_queue() }
  _read = Reads.begin()
  store.read_state(database.state(), f)
}

fn has_to_wait() -> Bool { Pauses.is_due(Clock.monotonic()) or not Reads.has_room() }

// Only a shutdown cancels this wait.
fn wait_in_queue() {
  semaphore.with_permit(Queue, () => {
    _ = read_ended.wait_until(() => Reads.has_room())
    if Pauses.is_due(Clock.monotonic()) { pause() }
  }) catch _ {
    fail listener.EndReason.draining
  }
}

// ## Counting reads

// A read that has begun goes on through a pause, and competes with an append for the disk too.
const max_reads = 8

const read_ended = tasks.Notify.new()

// The reads of the register that are under way.
pub shared port Reads = ReadCount { begin, end, has_room }

pub type ReadCount { count: Int = 0 }

// A read is counted until this is dropped.
unique type Read {} cleanup Reads.end()

pub fn ReadCount.new() -> ReadCount { ReadCount {} }

fn ReadCount.begin(edit self) -> Read {
  @count += 1
  Read {}
}

fn ReadCount.end(edit self) {
  @count -= 1
  read_ended.wake_all()
}

fn ReadCount.has_room(self) -> Bool { @count < max_reads }

// ## Pausing

// The callers together work for about this long, and then pause until the core is free.
const time_between_pauses = 2ms
const longest_pause = 20ms

// The runtime looks at only a few sockets at a time, so with more callers it needs longer to come
// to the registry's. A pause first allows it a microsecond for this many, which makes 0.4 ms among
// 3,000. That's a rough allowance and not a figure of the runtime's, and no test depends on it.
const sockets_per_microsecond = 8

// The pause then goes on in naps, until one in which nothing else ran. A nap has to be a real
// sleep, since after a mere yield the runtime can put the queue ahead of a task whose socket is
// ready. It's short because even a lone caller on an idle server waits for one in every pause.
const nap = 50us

// When the next pause is due.
pub shared port Pauses = PauseTimer { is_due, restart }

pub type PauseTimer { last_ended: MonotonicTime }

pub fn PauseTimer.new() -> PauseTimer { PauseTimer { last_ended: Clock.monotonic() } }

fn PauseTimer.is_due(self, now: MonotonicTime) -> Bool { now - @last_ended >= time_between_pauses }
fn PauseTimer.restart(edit self, now: MonotonicTime) { @last_ended = now }

// The caller at the head of the queue does this, and so holds up those behind it.
fn pause() {
  end = Clock.monotonic() + longest_pause
  _ = tasks.sleep(1us * Callers.size() / sockets_per_microsecond)
  while Clock.monotonic() < end and is_other_work_running() {}

  Pauses.restart(Clock.monotonic())
}

// Naps, and returns whether any other task ran meanwhile or is about to.
//
// Stet may withdraw either metric (`stet doc net.Metric`). If one's name goes, this won't compile.
// If it only stops having a value, every reply stays right, but the timing doesn't:
// - Without `:turns` a pause no longer waits for an append or the store's upkeep to finish. An
//   append among 1,510 notaries is then only a little slower, so test/crowd.stet won't notice.
// - Without `:woken_tasks` every pause is the longest, so callers get about a tenth of the core.
fn is_other_work_running() -> Bool {
  // Despite its name, `:turns` is the runtime's count of the times that any task waited or yielded.
  switches = runtime.read(:turns) else return false
  if tasks.sleep(nap) is not :woke { return false }

  with_just_the_nap = switches + 1
  runtime.read(:turns) != with_just_the_nap or runtime.read(:woken_tasks) != 0
}
