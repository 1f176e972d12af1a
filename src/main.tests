// The ways to run the real main in a scene, which has a simulated network, disk and clock. Only
// this file can name main. The tests are in scenes/, with a file for each subject.
import net
import server/scenarios { connect_to }

// What a new server has published.
pub const empty_edition = "EDITION 0 91df0c78c3e912c9\n"

pub const token = "a-token-for-these-tests"
pub const public_port: net.Port = 8090
pub const registry_port: net.Port = 7000

pub const listen_option = "--listen 127.0.0.1:{public_port}"
pub const registry_option = "--listen-registry 127.0.0.1:{registry_port}"

fn settings_for(secret: Str?, options: Str) -> List<Text> {
  var all = "{listen_option} {options}".words().map(word => copy word)
  if secret is some(text) { all.push("TOKENS=registry:{text}") }
  all
}

// Runs a server that has just this token, or none.
pub fn with_server(secret: Str? = token, options: Str = "", scenario: fn()) {
  scenarios.run(main, settings: settings_for(secret, options), scenario)
}

// Runs a server with both addresses. The connection "registry" goes to the second.
pub fn with_both_addresses(secret: Str = token, scenario: fn()) {
  with_server(secret, registry_option, () => {
    connect_to("registry", registry_port)
    scenario()
  })
}

// Runs the usual server, on a machine where any other command runs `program`.
pub fn with_other_program(program: concurrent fn() -> u8, scenario: fn()) {
  scenarios.run(main, settings: settings_for(token, ""), other_programs: _ => program(), scenario)
}

// The scenario starts the server itself.
pub fn with_no_server_yet(scenario: fn()) { scenarios.run(main, autostart: false, scenario) }
