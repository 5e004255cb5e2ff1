// Plays a whole farm against a running server: the farmer, and a month of uploads from each collar.
// It writes its own datagrams, as RULES.md describes them.
import net
import sha256
import tasks
import server/listener
import /src/hours { Hour }
import /src/readings { Reading }
import ./pretend_cows

const days = 28
const hours_per_upload = 144
const max_attempts = 10

// The cows always live through the same month, moved to end now, so every run picks the same ones.
const story_end: Hour = 501_087

// Every cow's records, and how many days old they are. The last is from when she calved.
const last_season: List<(Text, Int)> = [("mated", 340), ("in-calf", 280), ("not-in-calf", 60)]

pub data Farm { cows: Size, host: net.Host, port: net.Port, token: Text, collar_key: Text }

pub data Unexpected { reply: Text }

// The herd took a long walk three weeks ago and another today. Cow 3 is unwell, cow 7 is in heat
// again, cows 9 and 11 are restless for the first time, and cow 15's collar has gone quiet.
fn story(cow: Int, ago: Int) -> Reading? {
  usual = pretend_cows.ordinary(cow, story_end - ago)
  if cow == 15 and ago <= 48 { return none }
  if ago is 20..=22 | 524..=526 { return pretend_cows.walking(cow, usual, 60) }
  match (cow, ago) {
    (3, ..=36) => pretend_cows.unwell(usual)
    (7, 1..=12 | 505..=516) | (9 | 11, 1..=12) => pretend_cows.restless(usual)
    else => usual
  }
}

// Returns the sorting list.
pub fn Farm.play(self) -> Text {
  now = hours.containing(Clock.now())
  socket = net.connect(@host, @port)
  var farmer = listener.wrap_outgoing(socket.id(), 2m)
  tell(edit farmer, "token {@token}")

  since = noon(now, days + 1)
  for cow in 1..=@cows {
    tell(edit farmer, "place {cow} milkers {since}")
    tell(edit farmer, "fit {cow} {cow} {since}")
    for (kind, days_ago) in last_season {
      tell(edit farmer, "record {cow} {kind} {noon(now, days_ago)}")
    }
  }

  tell(edit farmer, "record 5 heat")
  tell(edit farmer, "record 9 mated")

  _ = tasks.map_index(@cows, max_tasks: 32, index => @upload_month(index + 1, now))

  ask(edit farmer, "list")
}

// The farm has to have been played first.
pub fn Farm.vet_list(self) -> Text {
  socket = net.connect(@host, @port)
  var farmer = listener.wrap_outgoing(socket.id(), 2m)
  tell(edit farmer, "token {@token}")
  ask(edit farmer, "vet")
}

fn ask(edit farmer: listener.Connection, command: Str) -> Text {
  farmer.send("{command}\n")
  var list = ""
  while not list.ends_with("\nend\n") {
    line = farmer.read_line(1 << 20).utf8_lossy()
    if line.starts_with("error") { fail Unexpected { reply: line } }
    list.add("{line}\n")
  }

  list
}

fn noon(now: Hour, days_ago: Int) -> Text {
  hours.farm_zone.format("%Y-%m-%dT12:00", hours.start_of(now - 24 * days_ago))
}

fn tell(edit farmer: listener.Connection, line: Str) {
  farmer.send("{line}\n")
  reply = farmer.read_line(512).utf8_lossy()
  if not reply.starts_with("ok") { fail Unexpected { reply } }
}

fn Farm.upload_month(self, cow: Int, now: Hour) {
  :ok(socket) = Udp.connect(@host, @port) else fail Unexpected { reply: "no socket" }
  for first in now - 24 * days..now by hours_per_upload {
    var body: List<u8> = ['U']
    body.put_be32(u32(cow))
    for hour in first..min(first + hours_per_upload, now) {
      reading = story(cow, now - hour) else continue
      body.put_be32(u32(hour))
      body.put_be16(reading.steps)
      body.extend([reading.grazing, reading.chewing])
    }

    @deliver(socket, body)
  }
}

fn Farm.deliver(self, socket: net.Socket, body: [u8]) {
  signature = sha256.hmac_bytes(@collar_key, body)
  all_saved = concat(["R", signature[..8], List.filled((body.size - 5) / 8, u8(0))])
  expected = concat([all_saved, sha256.hmac_bytes(@collar_key, all_saved)])
  for _ in 0..max_attempts {
    _ = Udp.write(socket, concat([body, signature]))
    var receipt = List<u8>()
    _ = tasks.limit_waits(1s, () => Udp.receive(socket, edit receipt, 512))
    if receipt == expected { return }
  }

  fail Unexpected { reply: "no receipt said that every hour was saved" }
}
