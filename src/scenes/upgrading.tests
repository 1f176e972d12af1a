// The first start on a folder from before histories.
import sim
import tasks
import server/scenarios { checkpoint, run_command, send_sigterm }
import /src/main { with_other_program, with_server }
import /test/earlier
import /test/notary { Notary }
import ./helpers/calls { append, expect_final_refusal, send }
import ./helpers/deeds
import ./helpers/folders { damage_on_disk, refused_start, restart_on, start_on }
import ./helpers/notaries { download, move_to, trace_parcels }
import ./helpers/numbered { record_for }

with scenarios

// The last server without histories wrote this, by appending the first six deeds. The files that
// only reserve room, and the zeros at the end of the log, are left out.
const older_folder = embed "../../test/older_folder/"

// The scenario finds that in the folder "older", which no server has opened yet.
fn with_older_folder(scenario: fn()) {
  with_server(() => {
    send_sigterm()
    scenarios.main_host().edit_disk(disk => {
      for (name, bytes) in older_folder { disk.files["older/{name}"] = copy bytes }
    })

    scenario()
  })
}

test "an older folder is indexed once, by the first start that isn't refused" {
  with_older_folder(() => {
    expect not refused_start("older", "--published 5:cc32adc719456d9c").contains("indexing")
    for is_first in [true, false] {
      since = checkpoint()
      expect restart_on("older") == deeds.edition_6
      expect since.was_logged("indexing 6 older records") == is_first
    }
  })
}

test "a history has an older folder's records, and those appended since" {
  with_older_folder(() => {
    expect restart_on("older", "--published 6:bb6b47b2917468d3") == deeds.edition_6
    expect append(6, deeds.records[6..10]) == deeds.edition_10
    deeds.expect_whole_history("notary")
  })
}

test "whatever fails in the first start, no history is short, and the next start gives it whole" {
  with_older_folder(() => {
    simulate(() => start_on("older"))
    reply = send("early", "CONFIRM {deeds.edition_6}HISTORY 0 6 12/3\n")
    has_given_up = scenarios.server_log(0).any(it => it.contains("histories are down"))
    expect reply
        == "OK\n{deeds.nodes_1_to_3}{deeds.block_0}NODE 0 2 84062611db60ce37\n{deeds.block_3}END\n"
      or (has_given_up and reply == "OK\nERR down\n")

    expect restart_on("older") == deeds.edition_6
    expect append(6, deeds.records[6..10]) == deeds.edition_10
    deeds.expect_whole_history("notary")
  })
}

// Appends 6,000 records to "older" as the server did before histories, one of them a marked one.
fn run_earlier_server() -> u8 {
  records = List.filled_by(6_000, i => if i == 4_000 { "Quixotic-jumble" } else { record_for(i) })

  // The store moves its rows from its log to a table file.
  earlier.write_folder("older", records, () => { _ = tasks.sleep(5m) }) catch _ { return 1 }
  0
}

test "a damaged older folder still opens, and a history that would reach the damage is refused" {
  with_other_program(run_earlier_server, () => {
    send_sigterm()
    expect run_command("", program: "earlier").exit_code == 0
    damage_on_disk("xotic-ju")
    sim.allow_panics(1)  // The store gives up the read by stopping the task that it runs in.
    expect restart_on("older").starts_with("EDITION 6000 ")

    var caller = Notary.new()
    move_to(edit caller, "notary", 6_000)
    download(edit caller, "notary", 5_990, 10)
    trace_parcels(edit caller, "notary", 2_900, 100, [1])
    expect_final_refusal("notary", "HISTORY 2900 3100 1\n", "down")
  })
}
