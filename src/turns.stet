// The callers at one address take turns, in a line, and give way to the server's other work.
//
// An append takes hundreds of steps, and left alone every busy caller would run between any two.
// A caller holds nothing here while it waits for its connection, so a slow one delays nobody.
import error
import runtime
import semaphore
import tasks
import server/listener
import server/marks
import server/store
import ./callers { Callers }
import ./protocol
import ./register { database, Register }

// The callers together work for about this long, and then pause until the core is free.
const time_between_pauses = 2ms
const longest_pause = 20ms

// A read that has begun goes on through a pause, and competes with an append for the disk too.
const max_reads = 8

const read_ended = tasks.Notify.new()

// Its one permit is held by the caller at the head of the line.
pub shared port Line = semaphore.Semaphore

pub shared port Load = Work { begin_read, end_read, has_room, is_pause_due, resume }

pub type Work { read_count: Int = 0, resumed: MonotonicTime }

unique type Read {} cleanup Load.end_read()

pub fn Work.new() -> Work { Work { resumed: Clock.monotonic() } }

fn Work.begin_read(edit self) -> Read {
  @read_count += 1
  Read {}
}

fn Work.end_read(edit self) {
  @read_count -= 1
  read_ended.wake_all()
}

fn Work.has_room(self) -> Bool { @read_count < max_reads }
fn Work.is_pause_due(self, now: MonotonicTime) -> Bool { now - @resumed >= time_between_pauses }
fn Work.resume(edit self, now: MonotonicTime) { @resumed = now }

// Returns a request's line, when it's this caller's turn. Each piece of the line takes a turn too,
// or enough callers could keep the core busy by sending a byte at a time.
pub fn read_request(edit connection: listener.Connection) -> List<u8> {
  while connection.buffered_size() <= protocol.max_line_size
      and not connection.buffered().has('\n') {
    if connection.buffered_size() > 0 { wait(edit connection) }
    connection.fill_buffer()
  }

  line = connection.read_line(protocol.max_line_size)
  wait(edit connection)
  line
}

// The replies to the caller's earlier requests don't wait with it.
fn wait(edit connection: listener.Connection) {
  if not has_to_wait() { return }
  connection.flush()
  wait_in_line()
}

// Reads the register, when it's this caller's turn.
pub inline fn read<T: Copy + Owned, E: Copy>(
  f: pure fn(Register) -> T fails E | error.Error allowing marks.Rows,
) -> T {
  if has_to_wait() { wait_in_line() }
  _read = Load.begin_read()
  store.read_state(database.state(), f)
}

fn has_to_wait() -> Bool { Load.is_pause_due(Clock.monotonic()) or not Load.has_room() }

// Only a shutdown cancels this wait.
fn wait_in_line() {
  semaphore.with_permit(Line, () => {
    _ = read_ended.wait_until(() => Load.has_room())
    if Load.is_pause_due(Clock.monotonic()) { pause() }
  }) catch _ {
    fail listener.EndReason.draining
  }
}

// Yielding once wouldn't do, since the runtime can put the line ahead of a task whose socket is
// ready. It also looks at only a few sockets at a time, so with more callers it needs longer to
// come to the registry's.
fn pause() {
  end = Clock.monotonic() + longest_pause
  _ = tasks.sleep(1us * Callers.size() / 8)
  while Clock.monotonic() < end and is_other_work_running() {}

  Load.resume(Clock.monotonic())
}

// Naps, and returns whether any other task ran meanwhile or is about to.
fn is_other_work_running() -> Bool {
  switches = runtime.read(:turns) else return false
  if tasks.sleep(50us) is not :woke { return false }
  runtime.read(:turns) != switches + 1 or runtime.read(:woken_tasks) != 0
}
