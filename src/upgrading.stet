// The first start on a folder that an earlier server wrote, whose records aren't indexed by parcel.
import tasks
import server/rules
import ./register { database }

// Each change saves how far it got, so a start that's killed loses nothing. If a change fails, the
// server can still do all that the earlier one could, and refuses the histories that it can't give.
pub fn index_older_records() {
  count = unindexed_count()
  if count == 0 { return }

  Log.line("indexing {count} older records by parcel")
  while unindexed_count() > 0 {
    // A read that meets a damaged file stops its task, which would otherwise be main's.
    tasks.isolated(() => index_some()) catch failure {
      Log.line("histories are down until a later start can index the older records: {failure}")
      return
    }
  }
}

fn index_some() {
  database.change(rules.no_caller(), (register, _) => register.index_more())
}

fn unindexed_count() -> Int {
  register = database.state()
  register.length - register.indexed
}
