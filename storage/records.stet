// The records in a log. After a power cut, each is either whole or recognizably torn.
//
// A record is a header and then a body. The first has a plain header, and its body says which kind
// the rest have. That's salted, unless an earlier version began the log.

import ../drive { Area, Drive }
import ./damage { Damage }
import ./draft { Draft }
import ./edits { Edit, action_bytes, an_action_has_a_low_byte, an_action_starts_low }
import ./header {
  Header, HeaderKind, Salt, header_at, is_plain_header_of, is_salted_header_of, plain_header,
  plain_header_size, salted_header, salted_header_size,
}

// A log's whole records, and how many torn bytes followed them.
pub data Records { whole: List<u8> = [], torn_size: Size = 0 }

// Returns the body of the record that starts at this offset, and its end, or none past the last.
pub fn Records.record_at(self, offset: Size) -> ([u8], Size)? {
  found = try header_at(@whole, offset)
  (@whole[found.start..found.end], found.end)
}

pub inline fn Records.for_each_body<E>(self, start: Size, visit: fn([u8]) fails E) {
  var offset = start
  while @record_at(offset) is some((body, end)) {
    visit(body)
    offset = end
  }
}

// Says whether these bytes are exactly the record that has this body, at this offset of a log.
pub spec fn is_record_of(record: [u8], offset: Size, salt: Salt, body: [u8]) -> Bool {
  record.size == salted_header_size + body.size
    and record[salted_header_size..] == body
    and is_salted_header_of(
      record[..salted_header_size],
      offset,
      salt,
      record[salted_header_size..],
    )
}

// Saves the first record of an empty log, and returns its end.
//
// A torn write may show an earlier log that was in the same place. So the header is made durable by
// itself. Until then there's no room for any body, and afterwards only this one will pass.
pub fn write_first_record(area: Area, body: [u8]) -> Size {
  claim before Drive.write(written_area, offset, bytes) {
    written_area == area
      and (offset == 0 and is_plain_header_of(bytes, 0, body)
        or offset == plain_header_size and bytes == body and Drive.sync returned _)
  }

  claim before Drive.sync() { Drive.write(area, 0, _) returned _ }
  claim if succeeds { Drive.write(area, plain_header_size, body) returned _ }
  claim if succeeds {
    after Drive.write(_, _, _) returned _ { Drive.sync returned _ }
  }

  Drive.write(area, 0, plain_header(0, body))
  Drive.sync()
  Drive.write(area, plain_header_size, body)
  Drive.sync()
  plain_header_size + body.size
}

// Saves a later record at the end of a log, and returns the new end.
pub fn append_record(area: Area, end: Size, salt: Salt, edit draft: Draft) -> Size {
  claim before Drive.write(written_area, offset, bytes) {
    written_area == area and offset == end and is_record_of(bytes, end, salt, (old draft).body())
  }

  claim if succeeds { result == end + salted_header_size + (old draft).body().size }
  claim draft.body() == (old draft).body()
  claim Drive.write.calls.size <= 1
  claim if succeeds { Drive.write returned _ }
  claim if succeeds {
    after Drive.write(_, _, _) returned _ { Drive.sync returned _ }
  }

  edit record = draft.record()
  fill_header(edit record, end, salt)
  Drive.write(area, end, record)
  Drive.sync()
  end + record.size
}

fn fill_header(edit record: [u8], offset: Size, salt: Salt) {
  require record.size >= salted_header_size
  claim is_record_of(record, offset, salt, (old record)[salted_header_size..])

  bytes = salted_header(offset, salt, record[salted_header_size..])
  record[..salted_header_size].copy_from(bytes)
}

// `later_kind_in` finds the kind of the later headers in the body of the first record.
pub fn read_records(area: Area, later_kind_in: fn([u8]) -> HeaderKind fails Damage) -> Records {
  var log = List.filled(Drive.size(area), u8(0))
  Drive.read(area, 0, edit log)
  parse_records(log, later_kind_in)
}

fn parse_records(
  take log: List<u8>,
  later_kind_in: fn([u8]) -> HeaderKind fails Damage,
) -> Records {
  (first, first_end) = whole_record_at(log, 0, :plain) else {
    // Without the first record, the later headers' kind isn't known, so any header counts.
    check_is_last(log, 0, :plain, offset => header_at(log, offset))
    return Records { torn_size: log.size }
  }

  kind = later_kind_in(first)
  var end = first_end
  while whole_record_at(log, end, kind) is some((_, next)) { end = next }
  check_is_last(log, end, kind, offset => own_header_at(log, offset, kind))

  torn_size = log.size - end
  log.truncate(end)
  Records { whole: log, torn_size }
}

// Each record is synced before the next is written, so a power cut can only tear the last. If a
// header shows that another came after the broken one, then that was saved and has decayed since.
// `kind` is the kind that its own header should have. Later records may be broken too.
fn check_is_last(log: [u8], broken: Size, kind: HeaderKind, later_header_at: fn(Size) -> Header?)
    fails Damage {
  if own_header_at(log, broken, kind) is some(found) {
    if found.end < log.size { fail :broken_log(broken) }
    return
  }

  for offset in broken + 1..log.size {
    // A long torn record has many offsets, so a header that passes by chance mustn't be enough.
    found = later_header_at(offset) else continue
    if found.end == log.size or found.body_in(log) is not none { fail :broken_log(broken) }
  }
}

// Returns the record's body and its end.
fn whole_record_at(log: [u8], offset: Size, kind: HeaderKind) -> ([u8], Size)? {
  found = try own_header_at(log, offset, kind)
  (try found.body_in(log), found.end)
}

// Returns none for a header that's left from another log.
fn own_header_at(log: [u8], offset: Size, kind: HeaderKind) -> Header? {
  found = try header_at(log, offset)
  if found.kind == kind { found } else { none }
}

// Wherever a log has a whole action, recovery accepts it and finds the body that was written. In a
// log with any other salt, it isn't even a header.
pub proof fn a_record_reads_back(
  log: [u8],
  offset: Size,
  salt: Salt,
  body: [u8],
  other: HeaderKind,
) {
  require offset + salted_header_size + body.size <= log.size
  require is_record_of(log[offset..offset + salted_header_size + body.size], offset, salt, body)
  claim whole_record_at(log, offset, :salted(salt)) is some((found, end))
    and found == body
    and end == offset + salted_header_size + body.size
  claim other == :salted(salt) or own_header_at(log, offset, other) is none
}

// A log's first record reads back too, and so does any of an earlier version's.
pub proof fn a_plain_record_reads_back(log: [u8], offset: Size, end: Size) {
  require offset + plain_header_size <= end <= log.size
  require is_plain_header_of(
    log[offset..offset + plain_header_size],
    offset,
    log[offset + plain_header_size..end],
  )
  claim whole_record_at(log, offset, :plain) is some((body, next))
    and body == log[offset + plain_header_size..end]
    and next == end
}

// Replay finds the same body in a record that recovery has accepted.
pub proof fn a_checked_record_is_replayed(records: Records, offset: Size, kind: HeaderKind) {
  claim if whole_record_at(records.whole, offset, kind) is some(checked) {
    records.record_at(offset) is some(found) and found == checked
  }
}

// No numbers or scores can make a torn action look as if a record came after it. Each byte of its
// body may have been kept or zeroed, and its header may hold anything.
pub proof fn a_torn_action_holds_no_header(
  log: [u8],
  torn: Size,
  salt: Salt,
  edits: [Edit],
  later: Size,
) {
  require torn < later
  require every at in torn + salted_header_size..log.size {
    log[at] == 0 or action_bytes(edits).get(at - torn - salted_header_size) == log[at]
  }

  claim own_header_at(log, later, :salted(salt)) is none

  start = torn + salted_header_size
  if later + salted_header_size > log.size { return }
  if later < start {
    // A header that began inside the real one would take in the action's first tag.
    an_action_starts_low(edits)
    prove log[start] < 128
  } else if later - torn <= action_bytes(edits).size {
    an_action_has_a_low_byte(edits, later - start)
  }
}
