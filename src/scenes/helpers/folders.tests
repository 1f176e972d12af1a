// Starting a scene's server on another data folder, and copying or damaging what's on its disk.
import net
import server/scenarios { connect_to, send_sigterm, start }
import /src/main { listen_option, public_port }
import ./calls { send, sign_in }

fn arguments_for(folder: Str, options: Str) -> Text { "{listen_option} --data {folder} {options}" }

pub fn start_on(folder: Str, options: Str = "") {
  start(arguments_for(folder, options).words().map(word => copy word))
}

// Starts the server again, and returns its latest edition. The connection "registry" is signed in.
pub fn restart_on(folder: Str, options: Str = "", port: net.Port = public_port) -> Text {
  start_on(folder, options)
  connect_to("registry", port)
  sign_in("registry")
  send("registry", "LATEST\n")
}

// Expects the server not to start, and returns its standard error.
pub fn refused_start(folder: Str, options: Str) -> Text {
  if scenarios.program_is_running() { send_sigterm() }
  server = scenarios.start_command(arguments_for(folder, options))
  expect server.wait_for_exit(30s) == 2
  expect server.stdout() == ""
  server.stderr()
}

// Stops the server, and copies its folder.
pub fn back_up(folder: Str) {
  send_sigterm()
  scenarios.main_host().edit_disk(disk => {
    for path in disk.files.keys() {
      name = path.strip_prefix("data/") else continue
      disk.files["{folder}/{name}"] = copy disk.files[path]
    }
  })
}

// Changes a byte of this text, which has to be in one of the store's table files.
pub fn damage_on_disk(text: Str) {
  scenarios.main_host().edit_disk(disk => {
    for path in disk.files.keys().filter(it => it.ends_with(".table")) {
      edit contents = disk.files[path]
      if contents.find_bytes(text) is some(at) {
        contents[at] ^= 1
        return
      }
    }

    panic("no table file has that text")
  })
}
