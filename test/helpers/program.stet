// Starts and stops the built server, for the scripts in test/. Those try what only the real build
// shows, such as its memory and its speed. Tests of behavior, races and failures are scenes.
//
// Each script is run in an empty folder, with the program's path in PROGRAM and a free port in
// PORT. The registry's own address is at the port after that.
import exec
import net
import settings

pub const token: Literal = "a-token-for-this-script"

pub fn free_port() -> net.Port { settings.port("PORT") else panic("PORT isn't set") }

pub fn server_command(port: net.Port, options: [Text]) -> exec.Command {
  program = Env.get("PROGRAM") else panic("PROGRAM isn't set")
  exec.any_program(program, ["--listen", "127.0.0.1:{port}"] + options)
}

pub fn start_server(port: net.Port, memory: Setting = "1G", options: [Text] = []) -> exec.Child {
  try_to_start(port, memory, options, [], :inherit) else panic("the server didn't start")
}

// Returns none if the server exits without listening.
pub fn try_to_start(
  port: net.Port,
  memory: Setting,
  options: [Text],
  take limits: List<exec.ResourceLimit>,
  take log: exec.Stdio,
) -> exec.Child? {
  command = server_command(port, options)
  variables = [
    exec.EnvVar { name: "TOKENS", value: "registry:{token}" },
    exec.EnvVar { name: "STET_MEMORY", value: memory },
  ]
  :started(server) = exec.start(command, exec.Start {
    output: :pipe,
    error: log,
    settings: variables,
    limits,
  }) else panic("the server can't be run")

  if Exec.stream(server, :output)?.next() is none { return none }
  server
}

pub fn data_option(folder: Str) -> List<Text> { ["--data", folder] }

pub fn registry_option(port: net.Port) -> List<Text> {
  ["--listen-registry", "127.0.0.1:{port + 1}"]
}

pub fn stop_server(take server: exec.Child) {
  if exec.stop(server, :term, 10s) is not :exited(0) { panic("the server didn't stop cleanly") }
}
