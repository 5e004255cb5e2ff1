// These tests, and those in scenes/, run the real main on a simulated network, disk and clock. Each
// begins just after 22:00 on Monday 1 March 2027, by the farm's clock.
import server/scenarios { checkpoint, send_sigterm, start, write_bytes }
import ./scenes/farm { farm_key, keep_milkers, send, sign_in, token }

with scenarios

// Starts the server, and signs in on the connection that's named "farmer".
pub fn with_server(flags: [Str] = [], scenario: fn()) {
  settings: List<Str> = [
    "--listen=127.0.0.1:8090",
    "--collars=127.0.0.1:8091",
    "TOKENS=aroha:aroha-has-a-long-token",
    "COLLAR_KEY=the-key-in-every-collar",
  ]
  scenarios.run(main, settings: settings + flags, () => {
    sign_in("farmer")
    scenario()
  })
}

// ## Who gets in

test "nothing is run for a client without a right token" {
  with_server(() => {
    for (first_line, expected) in [
      ("token a-guess-that-is-long-enough", "error wrong token\n"),
      ("place 12 dry", "error begin with `token` and your token\n"),
    ] {
      reply = write_bytes(first_line, "{first_line}\nplace 12 dry\n", 1s)
      expect reply.bytes() == expected and reply.is_closed()
    }
  })
}

fn told_to_stranger(connection: Str, first_line: Str) -> Text {
  reply = write_bytes(connection, "{first_line}\nshow 1\nremove 1\n", 1s)
  expect reply.is_closed()
  reply.bytes().utf8_lossy()
}

test "a stranger is told the same whatever the herd, and changes nothing" {
  with_server(() => {
    guesses = ["token {token[1..]}", "token {token}x", "token {farm_key}", "token aroha", "token"]
    lines =
      ["list", "vet", "follow", "show 1", "remove 1", "fit 1 2"].map(line => "{line}") + guesses
    before = lines.map(line => told_to_stranger("early {line}", line))
    keep_milkers(6, (cow, hour) => if cow == 1 and hour.hours_ago <= 48 { hour } else { none })
    shown = send("farmer", "show 1")

    expect lines.map(line => told_to_stranger("late {line}", line)) == before
    expect before.all(reply => reply.starts_with("error ") and reply.lines().size == 1)
    expect send("farmer", "show 1") == shown
  })
}

test "a line that isn't a command closes the connection" {
  with_server(() => {
    reply = write_bytes("farmer", "moo\nplace 12 dry\n", 1s)
    expect reply.bytes() == "error that isn't a command\n" and reply.is_closed()
  })
}

// ## Starting and stopping

test "it doesn't start without a collar key, or without tokens" {
  secret: Str = each("TOKENS=aroha:aroha-has-a-long-token", "COLLAR_KEY=the-key-in-every-collar")
  scenarios.run(main, autostart: false, settings: [secret], () => {
    since = checkpoint()
    start(["--listen=127.0.0.1:8090", "--collars=127.0.0.1:8091"])
    expect since.exit_codes() == [2]
  })
}

test "a shutdown doesn't wait for an idle client, or for a follower" {
  with_server(() => {
    sign_in("follower")
    expect send("follower", "follow").starts_with("ok")
    since = checkpoint()
    send_sigterm()
    expect since.exit_codes() == [0] and checkpoint().at - since.at < 1000
  })
}

test "a follower's half-typed line doesn't hold up a shutdown for long" {
  with_server(() => {
    expect send("farmer", "follow").starts_with("ok")
    expect write_bytes("farmer", "sho", 1s).bytes().is_empty()
    since = checkpoint()
    send_sigterm()
    expect since.exit_codes() == [0] and checkpoint().at - since.at < 4000
  })
}
