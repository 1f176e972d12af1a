// Warns when the register has outgrown its share of the open files, which places.stet sets.
import runtime
import tasks
import ./callers { Callers }
import ./places

// Says so in the log as soon as the register has outgrown its share, and every hour after that.
pub fn watch() {
  while tasks.sleep(if warn_if_too_low() { 1h } else { 1s }) is :woke {}
}

fn warn_if_too_low() -> Bool {
  limit = runtime.read(:handles) else return false
  open = runtime.read(:handles_open) else return false
  if open - Callers.size() <= places.files_left(limit) { return false }

  Log.line("the limit of {limit} open files is too low for this register, so raise ulimit -Hn")
  true
}
