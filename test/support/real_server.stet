// Plays the pretend farm against the built server, on real sockets and a real disk.
import exec
import settings
import /demo/pretend_farm { Farm }

const token = "a-token-for-this-script"
const collar_key = "a-collar-key-for-this-script"

// Panics unless the sorting list names just these cows, and the vet's list fits their story. The
// server keeps its data in the current folder.
pub fn expect_list(cows: Size, expected_lines: [Str]) {
  program = Env.get("PROGRAM") else panic("PROGRAM isn't set")
  port = settings.port("PORT") else panic("PORT isn't set")
  address = "127.0.0.1:{port}"
  command = exec.any_program(program, ["--listen", address, "--collars", address])
  variables: List<exec.EnvVar> = [
    exec.EnvVar { name: "TOKENS", value: "farmer:a-token-for-this-script" },
    exec.EnvVar { name: "COLLAR_KEY", value: "a-collar-key-for-this-script" },
  ]
  :started(server) = exec.start(command, exec.Start {
    output: :pipe,
    error: :inherit,
    settings: variables,
  }) else panic("the server didn't start")

  if Exec.stream(server, :output)?.next() is none { panic("the server didn't start") }

  farm = Farm { cows, host: "127.0.0.1", port, token, collar_key }
  list = farm.play()
  Console.print(list)
  cows_named = list.lines()[1..].map(line => "{line.cut('(').0.trim()}")
  if cows_named.join("\n") != expected_lines.join("\n") { panic("the list isn't the expected one") }
  expect_vet_list(farm)
  if exec.stop(server, :term, 10s) is not :exited(0) { panic("the server didn't stop cleanly") }
}

// Cows 5, 7, 9 and 11 have been in heat, and cow 15's collar has gone quiet.
fn expect_vet_list(farm: Farm) {
  no_heat = List.filled_by(farm.cows, i => i + 1).filter(cow => cow is not 5 | 7 | 9 | 11 | 15)
  expected = ": {no_heat.size} of {farm.cows} cows with no heat in 25 days\n"
    + "no heat: {no_heat.map(cow => "{cow}").join(" ")}\n"
    + "unchecked, too few hours from her collar: 15\nend\n"
  list = farm.vet_list()
  if not list.ends_with(expected) { panic("the vet's list isn't the expected one: {list}") }
}
