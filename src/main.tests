// These tests run the real main on a simulated network, disk and clock. Each begins just after
// 22:00 on Monday 1 March 2027, by the farm's clock.
import server/scenarios { checkpoint, send_sigterm, set_disk_fault, write_bytes }

with scenarios

const token = "aroha-has-a-long-token"

fn with_server(scenario: fn()) {
  scenarios.run(main, settings: ["--listen", "127.0.0.1:8090", "TOKENS=aroha:{token}"], () => {
    sign_in("farmer")
    scenario()
  })
}

// Sends a line on the named connection, which stays open, and returns the reply.
fn send(connection: Str, line: Str) -> Text {
  write_bytes(connection, "{line}\n", 10s).bytes().utf8_lossy().trim_end()
}

fn sign_in(connection: Str) { expect send(connection, "token {token}") == "ok hello aroha" }

test "a cow is placed in a group now, or at an earlier time" {
  with_server(() => {
    expect send("farmer", "place 12 Milkers") == "ok 12 is in milkers from Mon 01 Mar 22:00"
    expect send("farmer", "place 12 dry 2027-02-27T06:30")
      == "ok 12 is in dry from Sat 27 Feb 06:30"
    expect send("farmer", "place 12 dry 2027-03-01T22:30") == "error that time hasn't come yet"
    expect send("farmer", "place 12 dry yesterday").starts_with("error write a time as")
    expect send("farmer", "place 1/2 dry").starts_with("error a tag or a group is")
  })
}

test "collars go on and come off, and cows leave" {
  with_server(() => {
    expect send("farmer", "fit 7 12") == "error there's no such cow, so place her in a group first"
    expect send("farmer", "unfit 7") == "error no cow has worn that collar"
    expect send("farmer", "place 12 dry").starts_with("ok")
    expect send("farmer", "fit 4294967296 12").starts_with("error a collar is a number")
    expect send("farmer", "fit 7 12 2027-02-27T06:30")
      == "ok collar 7 is on 12 from Sat 27 Feb 06:30"
    expect send("farmer", "unfit 7") == "ok collar 7 is off from Mon 01 Mar 22:00"
    expect send("farmer", "remove 12") == "ok 12 is off the farm from Mon 01 Mar 22:00"
  })
}

test "nothing is run for a client without a right token" {
  with_server(() => {
    for (first_line, expected) in [
      ("token a-guess-that-is-long-enough", "error wrong token\n"),
      ("place 12 dry", "error begin with `token` and your token\n"),
    ] {
      reply = write_bytes(first_line, "{first_line}\nplace 12 dry\n", 1s)
      expect reply.bytes() == expected and reply.is_closed()
    }
  })
}

test "a line that isn't a command closes the connection" {
  with_server(() => {
    reply = write_bytes("farmer", "moo\nplace 12 dry\n", 1s)
    expect reply.bytes() == "error that isn't a command\n" and reply.is_closed()
  })
}

test "a change that can't be saved isn't confirmed" {
  with_server(() => {
    set_disk_fault(:full)
    expect send("farmer", "place 12 dry") == "error the server's storage failed, so try again"
  })
}

test "a shutdown doesn't wait for an idle client" {
  with_server(() => {
    since = checkpoint()
    send_sigterm()
    expect since.exit_codes() == [0] and checkpoint().at - since.at < 1000
  })
}
