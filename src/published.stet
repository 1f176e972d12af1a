// An edition that the registry knows it published. The data can't show that it's behind, as it is
// after a restore, so the operator names one of these at startup.
import ./protocol
import ./register { Edition }

pub data Published { edition: Edition }

pub Published is Shown {
  fn text(self) -> Text { "{@edition.length}:{@edition.root.hex(16)}" }
}

pub Published is FromText {
  misfit = "must be LENGTH:ROOT, with 16 hex digits in the root"

  fn read(text: Str) -> Published? {
    (length, root) = text.cut(':')
    Published { edition: protocol.parse_edition(length, try root) catch _ { return none } }
  }
}
