// The layout of uploads and receipts, which RULES.md describes. Each datagram is a body and then
// a signature of that body.
import cursor
import ./cows { Collar }
import ./hours { Hour }
import ./readings { Outcome, Reading }

pub const signature_size = 32
pub const max_hours = 144  // So that an upload fits in one packet on any network.
pub const max_upload_size = 5 + 8 * max_hours + signature_size

const upload_kind: u8 = 'U'
const receipt_kind: u8 = 'R'
const reference_size = 8

pub data Signed { body: [u8], signature: [u8] } where signature.size == signature_size

// The reading is none if its counts are impossible.
pub data UploadedHour { hour: Hour, reading: Reading? }

pub data Upload { collar: Collar, hours: List<UploadedHour> }

pub fn split(datagram: [u8]) -> Signed? {
  claim never panics

  body_size = try Size.of(datagram.size - signature_size)
  Signed { body: datagram[..body_size], signature: datagram[body_size..] }
}

pub fn parse_upload(body: [u8]) -> Upload? {
  claim never panics

  read_upload(body) catch _ { none }
}

fn read_upload(body: [u8]) -> Upload? {
  var fields = cursor.new(body)
  if fields.u8() != upload_kind { return none }
  var upload = Upload { collar: fields.be32(), hours: [] }
  while upload.hours.size < max_hours {
    hour = fields.be32()
    upload.hours.push(UploadedHour { hour, reading: read_reading(edit fields) })
    if fields.is_at_end() { return upload }
  }

  none
}

fn read_reading(edit fields: cursor.Cursor) -> Reading? {
  steps = fields.be16()
  grazing = fields.u8()
  chewing = fields.u8()
  if Int(grazing) + chewing > 60 { none } else { Reading { steps, grazing, chewing } }
}

// A receipt quotes the start of its upload's signature, so that it can't pass for another's. It's
// shorter than the upload, so replaying uploads from a forged address amplifies nothing.
pub fn receipt_body(upload: Signed, outcomes: [Outcome]) -> List<u8> {
  var body: List<u8> = [receipt_kind]
  body.extend(upload.signature[..reference_size])
  body.extend(outcomes.map(outcome => outcome.code))
  body
}
