// The lists that a follower is sent before each milking.
import server/scenarios { move_clock, wait, write_bytes }
import /src/main { with_server }
import ./farm { send }

with scenarios

fn receive(connection: Str) -> Text { write_bytes(connection, "", 1s).bytes().utf8_lossy() }

test "a follower gets one list half an hour before each milking, and can still give commands" {
  with_server(() => {
    expect send("farmer", "follow") == "ok the next milking is Tue 02 Mar 05:00"
    wait(6h + 29m)
    expect receive("farmer") == ""
    wait(1m)
    expect receive("farmer")
      == "milking at Tue 02 Mar 05:00\nlist at Tue 02 Mar 04:30: 0 of 0 cows to sort\nend\n"

    expect send("farmer", "place 12 dry") == "ok 12 is in dry from Tue 02 Mar 04:30"
    wait(9h + 58m)
    expect receive("farmer") == ""
    wait(2m)
    expect receive("farmer")
      .starts_with("milking at Tue 02 Mar 15:00\nlist at Tue 02 Mar 14:30: 0 of 1")
  })
}

test "someone who follows just before a milking gets its list at once" {
  with_server(["--milking=06:00", "--milking=22:15"], () => {
    expect send("farmer", "follow").lines()[..2]
      == ["ok the next milking is Mon 01 Mar 22:15", "milking at Mon 01 Mar 22:15"]
  })
}

test "a follower's list comes by the new time when the clock is set" {
  with_server(() => {
    expect send("farmer", "follow").starts_with("ok")
    move_clock(-7h - 20m)
    wait(1m)
    expect receive("farmer").starts_with("milking at Mon 01 Mar 15:00\n")
  })
}

// ## Lines that come in pieces

test "a follower who has typed half a line still gets the list" {
  with_server(() => {
    expect send("farmer", "follow").starts_with("ok")
    wait(6h + 25m)
    expect write_bytes("farmer", "sho", 1s).bytes().is_empty()
    wait(5m)
    expect receive("farmer").starts_with("milking at Tue 02 Mar 05:00\n")
  })
}

type Pause = Int where 0 <= it <= 30
type PieceSize = Int where 1 <= it <= 12

test "however a follower's commands are split up, each is answered and the list comes on time" (
  pieces: [(Pause, PieceSize); 4],
) {
  with_server(["--milking=23:00"], () => {
    expect send("farmer", "follow").starts_with("ok")
    commands = "unfit 7\n".repeat(6)
    var sent = 0, minutes = 0, replies = ""
    for (pause, size) in pieces {
      wait(1m * pause)
      replies += write_bytes("farmer", commands[sent..sent + size], 1s).bytes().utf8_lossy()
      sent += size
      minutes += pause
      expect replies.count("no cow has worn") == commands[..sent].count("\n")
      expect replies.count("milking at") == Int(minutes >= 30)
    }
  })
}

test "a follower's line that's too long is refused before it ends" {
  with_server(() => {
    expect send("farmer", "follow").starts_with("ok")
    reply = write_bytes("farmer", "x".repeat(600), 1s)
    expect reply.bytes() == "error that line is too long\n"
  })
}
