// Writes a data folder as the server did before it had histories, for the tests of a first start.
import server/rules
import server/saved_state
import server/saved_state_disk
import server/store
import /src/checksum { Checksum }
import /src/tree { Length }

type Register {
  length: Length = 0,
  records: store.Table<Int, List<u8>, store.OnDisk> = store.Table(),
  nodes: store.Table<(Int, Int), Checksum, store.OnDisk> = store.Table(),
  roots: store.Table<Int, Checksum, store.OnDisk> = store.Table(),
}

Register is store.Tables

Register is saved_state.Stored {
  fn rules(_before: Register, _after: Register, edit _tx: saved_state.Tx) {}
}

const database = saved_state.Database<Register>.new()

// Appends the records, 3,000 at a time, and then keeps the store open until `linger` returns.
pub fn write_folder(folder: Path, records: [Text], linger: fn()) {
  with saved_state.Store = saved_state_disk.open_in(database, folder) {
    database.upkeep().run(() => {
      for part in records.chunks(3_000) {
        database.change(rules.no_caller(), (register, _) => register.append(part))
      }

      linger()
    })
  }
}

fn Register.append(edit self, records: [Text]) {
  for record in records {
    var node = tree.leaf(@length), sum = checksum.of_block(record)
    @records.insert(@length, copy record.bytes)
    @nodes.insert((node.end(), node.level), sum)
    while not node.is_left_child() {
      sum = checksum.of_pair(@checksum_at(node.sibling()), sum)
      node = node.parent()
      @nodes.insert((node.end(), node.level), sum)
    }

    @length += 1
  }

  var peaks = List<Checksum>()
  for peak in tree.peaks(@length) { peaks.push(@checksum_at(peak)) }

  @roots.insert(@length, checksum.of_edition(@length, peaks))
}

fn Register.checksum_at(self, node: tree.Node) -> Checksum {
  @nodes.get((node.end(), node.level)) else panic("every node within the length is stored")
}
