// What the scenes share: a farmer, the collars, a herd's month and the lines that often come up.
import sha256
import server/scenarios { close, power_loss, start, udp_connect_to, write_bytes }
import /src/hours

pub const token = "aroha-has-a-long-token"
pub const farm_key = "the-key-in-every-collar"
pub const this_hour = 501_081  // The hour in which each test begins.

pub const milking_soon: List<Str> = ["--milking=22:15"]

// ## The farmer

// Sends a line on the named connection, which stays open, and returns the reply.
pub fn send(connection: Str, line: Str) -> Text {
  write_bytes(connection, "{line}\n", 10s).bytes().utf8_lossy().trim_end()
}

pub fn sign_in(connection: Str) { expect send(connection, "token {token}") == "ok hello aroha" }

// Sends each line as the farmer, and expects an `ok`.
pub fn change(lines: [Str]) {
  for line in lines { expect send("farmer", line).starts_with("ok ") }
}

// Restarts the server, and signs the farmer in again.
pub fn cut_power() {
  power_loss()
  start([])
  close("farmer")
  sign_in("farmer")
}

pub fn typed_time(hours_ago: Int) -> Text {
  hours.write_local(hours.start_of(this_hour - hours_ago))
}

// Puts these cows in another group for the whole month, in place of milkers.
pub fn regroup(first: Int, last: Int, group: Str) {
  for cow in first..=last { change(["place {cow} {group} 2027-01-30T22:00"]) }
}

pub fn move_ago(cow: Int, group: Str, hours_ago: Int) {
  change(["place {cow} {group} {typed_time(hours_ago)}"])
}

pub fn record_ago(cow: Int, kind: Str, hours_ago: Int) {
  change(["record {cow} {kind} {typed_time(hours_ago)}"])
}

// Returns the line of `show` that gives her group and her collar.
pub fn whereabouts(tag: Str) -> Text { "{send("farmer", "show {tag}").lines()[0]}" }

// ## The collars

// One hour as a collar sends it.
pub data Sent { hours_ago: Int, steps: u16 = 300, grazing: u8 = 20, chewing: u8 = 20 }

pub fn upload_bytes(collar: u32, sent: [Sent], key: Str = farm_key) -> List<u8> {
  var bytes: List<u8> = ['U']
  bytes.put_be32(collar)
  for item in sent {
    bytes.put_be32(u32(this_hour - item.hours_ago))
    bytes.put_be16(item.steps)
    bytes.extend([item.grazing, item.chewing])
  }

  concat([bytes, sha256.hmac_bytes(key, bytes)])
}

pub fn send_datagram(receiver: Str, bytes: [u8]) -> List<u8> {
  udp_connect_to(receiver, 8091)
  write_bytes(receiver, bytes, 10s).bytes()
}

// Returns the receipt's code for each hour, or nothing if no receipt came.
pub fn upload(collar: u32, sent: [Sent], receiver: Str = "receiver") -> List<u8> {
  bytes = upload_bytes(collar, sent)
  receipt = send_datagram(receiver, bytes)
  if receipt.is_empty() { return [] }

  body = receipt[..receipt.size - 32]
  expect sha256.verify(farm_key, body, receipt.last_items(32))
  expect body[0] == 'R' and body[1..9] == bytes.last_items(32)[..8]
  expect receipt.size < bytes.size
  copy body[9..]
}

// ## A month of hours

// Keeps cows 1 and up in milkers for 30 days, each with the collar of the same number. Every hour
// is the same, unless `adjust` changes it for that cow, or returns none to leave it unsent.
pub fn keep_milkers(cows: Size, adjust: fn(Int, Sent) -> Sent?) {
  for cow in 1..=cows {
    change(["place {cow} milkers 2027-01-30T22:00", "fit {cow} {cow} 2027-01-30T22:00"])
    month = List.filled_by(30 * 24, i => Sent { hours_ago: i + 1, steps: 150 })
    for part in month.filter_map(hour => adjust(cow, hour)).chunks(144) {
      expect upload(u32(cow), part) == List.filled(part.size, u8(0))
    }
  }
}

// She takes these steps for six hours, from each of these hours ago.
pub fn in_heat(hour: Sent, starts: [Int], steps: u16 = 600) -> Sent {
  if starts.any(ago => ago - 6 < hour.hours_ago <= ago) { Sent { ..hour, steps } } else { hour }
}

// Keeps ten milkers, of whom cow 1 comes into heat at each of these hours ago.
pub fn keep_restless_cow(starts: [Int]) {
  keep_milkers(10, (cow, hour) => if cow == 1 { in_heat(hour, starts) } else { hour })
}

// ## The lists

pub const collar_line = "unchecked, too few hours from her collar"
pub const group_line = "unchecked, too few hours from her group to compare with"
pub const move_line = "unchecked, can't tell a sign from her change of group"
pub const routine_line = "unchecked, chewed less while her group was off its routine"

pub const ill_today = "sort 1 (milkers): May be ill. Chewed 240 min (expected 480) and grazed 480 min (expected 480) in 24 h of the day to Mon 01 Mar 22:00."

pub const ready_again =
  "May be ready to breed. Restless from Mon 01 Mar 16:00, 21 days after the last time"

// Checks the whole list, both when it's asked for and when it's sent before a milking. The
// server has to be started with `milking_soon`.
pub fn expect_list(count: Str, lines: [Str]) {
  expected = "list at Mon 01 Mar 22:00: {count} cows to sort\n" + (lines + ["end"]).join("\n")
  expect send("farmer", "list") == expected
  expect send("farmer", "follow")
    == "ok the next milking is Mon 01 Mar 22:15\nmilking at Mon 01 Mar 22:15\n{expected}"
}

pub fn expect_vet(count: Str, lines: [Str]) {
  heading = "vet list at Mon 01 Mar 22:00: {count} cows with no heat in 25 days\n"
  expect send("farmer", "vet") == heading + (lines + ["end"]).join("\n")
}
