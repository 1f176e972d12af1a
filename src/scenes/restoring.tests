// Starting on data that may be behind, which --published guards against.
import net
import server/scenarios
import /src/main { empty_edition, public_port, registry_option, registry_port, with_server }
import ./helpers/calls { append, sign_in }
import ./helpers/folders { back_up, refused_start, restart_on }
import ./helpers/trees

with scenarios

test "a restored backup can't give a second root to an edition that the server is told of" {
  with_server(() => {
    (three, five) = ("--published 3:73d44bd11f94ccc1", "--published 5:cc32adc719456d9c")
    sign_in("registry")
    expect append(0, ["ash", "birch", "cedar"]) == trees.edition_3
    back_up("copy")
    expect restart_on("data", three) == trees.edition_3
    expect append(3, ["dogwood", "elm"]) == trees.edition_5
    expect restart_on("data", three) == trees.edition_5

    complaint = refused_start("copy", five)
    expect complaint.contains("5:cc32adc719456d9c") and complaint.contains("3:73d44bd11f94ccc1")
    expect restart_on("copy") == trees.edition_3

    other_5 = "EDITION 5 b9682845779072db\n"
    expect append(3, ["fir", "gum"]) == other_5
    expect refused_start("copy", five).contains("5:b9682845779072db")
    expect restart_on("copy", three) == other_5

    // This is the root that the first four records would have, had they been published.
    expect refused_start("data", "--published 4:57eca5aa711d3649").contains("5:cc32adc719456d9c")
    for value in ["5", "5:cc32"] { _ = refused_start("data", "--published {value}") }

    expect restart_on("data", "--published 0:91df0c78c3e912c9") == trees.edition_5
    expect restart_on("empty", "--published 0:91df0c78c3e912c9") == empty_edition
  })
}

test "a log that was cut short is refused too, until the lost append has been sent again" {
  trees.with_both_editions(() => {
    five = "--published 5:cc32adc719456d9c"
    scenarios.kill()
    scenarios.main_host().edit_disk(disk => {
      for path in disk.files.keys() {
        edit contents = disk.files[path]
        if contents.find_bytes("dogwood") is some(at) { contents.truncate(at) }
      }
    })

    expect refused_start("data", five).contains("3:73d44bd11f94ccc1")
    expect restart_on("data") == trees.edition_3
    expect append(3, ["dogwood", "elm"]) == trees.edition_5
    expect restart_on("data", five) == trees.edition_5
  })
}

// Each append adds one or two records, which are all "ash" or all "elm". So two histories often
// have the same length, with the same root or another.
type Append = one_ash | one_elm | two_ash | two_elm
type Appends = List<Append> where it.size <= 3

// Makes the appends, and adds the line of each new edition to `history`.
fn make_appends(edit history: List<Text>, appends: [Append]) {
  for kind in appends {
    records: List<Text> = match kind {
      :one_ash => ["ash"]
      :one_elm => ["elm"]
      :two_ash => ["ash", "ash"]
      :two_elm => ["elm", "elm"]
    }

    length = history[history.size - 1].words().get(1)?.to_int() else panic("it's no edition")
    history.push(append(length, records))
  }
}

// Turns an EDITION line into LENGTH:ROOT.
fn as_option_value(line: Str) -> Text { line.words().list()[1..].join(":") }

test "a server starts just if its data has each edition that it's told of, whatever was lost" (
  kept: Appends,
  lost: Appends,
  since_restore: Appends,
  choices: (u8, u8?),
  has_both_addresses: Bool,
) {
  with_server(() => {
    var real: List<Text> = [empty_edition]
    sign_in("registry")
    make_appends(edit real, kept)
    back_up("copy")
    var restored = copy real
    _ = restart_on("data")
    make_appends(edit real, lost)
    _ = restart_on("copy")
    make_appends(edit restored, since_restore)

    var told: List<Text> = [real[choices.0 % real.size]]
    if choices.1 is some(choice) { told.push(real[choice % real.size]) }
    var options = told.map(it => "--published {as_option_value(it)}").join(" ")
    if has_both_addresses { options += " {registry_option}" }

    latest = restored[restored.size - 1]
    if told.first_where(it => not restored.has(it)) is some(missing) {
      complaint = refused_start("copy", options)
      for edition in [missing, latest] { expect complaint.contains(as_option_value(edition)) }

      expect restart_on("copy") == latest
    } else {
      port: net.Port = if has_both_addresses { registry_port } else { public_port }
      expect restart_on("copy", options, port) == latest
    }
  })
}
