// What the farmer has recorded of one cow's heats, matings and scans.
import server/store
import ./refusal { Refusal }

// Records of the same minute are in this order.
pub table Kind | word: Str {
  heat         | "heat"
  mated        | "mated"
  not_in_calf  | "not-in-calf"
  in_calf      | "in-calf"
}

pub data Record { kind: Kind, moment: Moment }

pub fn Record.is_before(self, other: Record) -> Bool {
  @moment < other.moment or (@moment == other.moment and Int(@kind) < Int(other.kind))
}

pub type Records { pub readonly oldest_first: List<Record> = [] }
  claim every i in 1..@oldest_first.size { @oldest_first[i - 1].is_before(@oldest_first[i]) }

pub Records is store.Row

pub fn Records.new() -> Records { Records {} }

pub fn Records.has(self, record: Record) -> Bool { @oldest_first.has(record) }

pub fn Records.add(edit self, record: Record) {
  claim every other: Record { @has(other) == (other == record or (old self).has(other)) }

  if @has(record) { return }
  at = @oldest_first.find_where(other => record.is_before(other)) else @oldest_first.size
  @oldest_first.insert(at, record)
}

pub fn Records.strike(edit self, record: Record) {
  claim succeeds == (old self).has(record)
  claim every other: Record { @has(other) == (other != record and (old self).has(other)) }

  if not @has(record) { fail Refusal.unknown_record }
  @oldest_first.retain(other => other != record)
}

// The order in which records were entered and struck leaves no trace.
pub proof fn order_never_matters(one: Records, other: Records) {
  require every record: Record { one.has(record) == other.has(record) }

  claim identical(one, other)

  same_members_sorted(one.oldest_first, other.oldest_first, (a, b) => a.is_before(b))
}
