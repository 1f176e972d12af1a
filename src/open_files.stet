// The limit on open files. The store keeps all of its files open, and has more as the register
// grows. So the callers may take a quarter of the limit, and the rest is the register's.
import runtime
import tasks
import ./callers { Callers }

// A listener counts each caller as its socket and this many more files, though it opens none.
pub const files_left_per_caller = 3

// Says so in the log as soon as the register has outgrown its share, and every hour after that.
pub fn watch() {
  while tasks.sleep(if warn_if_too_low() { 1h } else { 1s }) is :woke {}
}

fn warn_if_too_low() -> Bool {
  limit = runtime.read(:handles) else return false
  open = runtime.read(:handles_open) else return false
  if open - Callers.size() <= limit - limit / (1 + files_left_per_caller) { return false }

  Log.line("the limit of {limit} open files is too low for this register, so raise ulimit -Hn")
  true
}
