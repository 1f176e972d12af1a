// The stored register. It only grows, so its tables are on disk.
import server/saved_state
import server/store
import ./checksum { Checksum }
import ./tree { Length }

pub data Edition { length: Length, root: Checksum }

pub type Register {
  pub readonly length: Length = 0,
  roots: store.Table<Int, Checksum, store.OnDisk> = store.Table(),  // by published length
}

pub Register is store.Tables

pub const database = saved_state.Database<Register>.new()

pub Register is saved_state.Stored {
  // This runs after every change, and nothing is saved if a rule is broken.
  fn rules(before: Register, after: Register, edit tx: saved_state.Tx) {
    tx.guard_rule("a root is never changed", after.roots.all_old_rows(before.roots, _ => false))
  }
}

// Returns none if that length was never published. The empty register counts as published.
pub fn Register.edition(self, length: Length) -> Edition? {
  root = if length == 0 { checksum.of_edition(0, []) } else { try @roots.get(length) }
  Edition { length, root }
}

pub fn Register.latest(self) -> Edition {
  @edition(@length) else panic("every append publishes its length")
}
