// An edition that the registry knows it published. The data can't show that it's behind, as it is
// after a restore, so the operator names one of these at startup.
import server/config
import server/saved_state
import server/store
import ./protocol
import ./register { database, Edition, Register }

pub data Published { edition: Edition }

pub Published is Shown {
  fn text(self) -> Text { "{@edition.length}:{@edition.root.hex(16)}" }
}

pub Published is FromText {
  misfit = "must be LENGTH:ROOT, with 16 hex digits in the root"

  fn read(text: Str) -> Published? {
    (length, root) = text.cut(':')
    Published { edition: protocol.parse_edition(length, try root) catch _ { return none } }
  }
}

// Fails, with the exit code 2, unless the saved register has each of these editions.
pub fn require_all(editions: [Published]) {
  claim if succeeds {
    any saved_state.Database<Register>.state(_) returned register { has_all(register, editions) }
  }

  store.read_state(database.state(), register => require_all_in(register, editions))
}

fn require_all_in(register: Register, editions: [Published]) {
  claim if succeeds { has_all(register, editions) }
  claim if register.is_sound() and has_all(register, editions) { succeeds }

  for told in editions {
    if register.edition(told.edition.length) != told.edition {
      latest = Published { edition: register.latest() }
      fail config.exit_error(2, "the data doesn't have edition {told}, and its latest is {latest}")
    }
  }
}

spec fn has_all(register: Register, editions: [Published]) -> Bool {
  every told in editions { register.has_edition(told.edition) }
}
