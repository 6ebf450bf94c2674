// The records in a log. After a power cut, each is either whole or recognizably torn.
//
//   size of the body (8 bytes), checksum of the body (4), checksum of the header (4), body
//
// The header's checksum also covers the record's offset, so a record is only valid where it was
// written.

import crc
import ../drive { Area, Drive }
import ./damage { Damage }
import ./draft { Draft, record_header_size }
import ./edits { Edit, action_bytes }

// A log's whole records, and how many torn bytes followed them.
pub data Records { whole: List<u8> = [], torn_size: Size = 0 }

// Returns the body of the record that starts at this offset, or none past the last.
pub fn Records.body_at(self, offset: Size) -> [u8]? {
  if offset >= @whole.size { return none }
  start = offset + record_header_size
  @whole[start..start + Int(@whole.load_le64(offset))]
}

pub inline fn Records.for_each_body<E>(self, start: Size, visit: fn([u8]) fails E) {
  var offset = start
  while @body_at(offset) is some(body) {
    visit(body)
    offset += record_header_size + body.size
  }
}

// Says whether these bytes are exactly the record that has this body, at this offset of a log.
pub spec fn is_record_of(record: [u8], offset: Size, body: [u8]) -> Bool {
  record.size == record_header_size + body.size
    and record[record_header_size..] == body
    and record.load_le64(0) == body.size
    and record.load_le32(8) == crc.crc32c(0, record[record_header_size..])
    and record.load_le32(12) == header_checksum(offset, record[..12])
}

// Saves the first record of an empty log, and returns its end.
//
// A torn write may show an earlier log that was in the same place. So the header is made durable by
// itself. Until then there's no room for any body, and afterwards only this one will pass.
pub fn write_first_record(area: Area, body: [u8]) -> Size {
  claim before Drive.write(written_area, _, _) { written_area == area }
  claim if succeeds { Drive.write(area, record_header_size, body) returned _ }
  claim if succeeds {
    after Drive.write(_, _, _) returned _ { Drive.sync returned _ }
  }

  var draft = Draft.of(body)
  edit record = draft.record()
  fill_header(edit record, 0)
  Drive.write(area, 0, record[..record_header_size])
  Drive.sync()
  Drive.write(area, record_header_size, body)
  Drive.sync()
  record.size
}

// Saves a record at the end of a log, and returns the new end.
pub fn append_record(area: Area, end: Size, edit draft: Draft) -> Size {
  claim before Drive.write(written_area, offset, bytes) {
    written_area == area and offset == end and is_record_of(bytes, end, (old draft).body())
  }

  claim if succeeds { result == end + record_header_size + (old draft).body().size }
  claim draft.body() == (old draft).body()
  claim Drive.write.calls.size <= 1
  claim if succeeds { Drive.write returned _ }
  claim if succeeds {
    after Drive.write(_, _, _) returned _ { Drive.sync returned _ }
  }

  edit record = draft.record()
  fill_header(edit record, end)
  Drive.write(area, end, record)
  Drive.sync()
  end + record.size
}

pub fn read_records(area: Area) -> Records {
  var log = List.filled(Drive.size(area), u8(0))
  Drive.read(area, 0, edit log)
  parse_records(log)
}

fn fill_header(edit record: [u8], offset: Size) {
  require record.size >= record_header_size
  claim is_record_of(record, offset, (old record)[record_header_size..])

  record.store_le64(0, u64(record.size - record_header_size))
  record.store_le32(8, crc.crc32c(0, record[record_header_size..]))
  record.store_le32(12, header_checksum(offset, record[..12]))
}

fn parse_records(take log: List<u8>) -> Records {
  var end = 0
  while checked_body_at(log, end) is some(body) { end += record_header_size + body.size }

  // Each record is synced before the next is written, so a power cut can only tear the last. If
  // another comes later, then this one was saved and has decayed since.
  if has_record_after(log, end) { fail Damage.broken_log(end) }

  torn_size = log.size - end
  log.truncate(end)
  Records { whole: log, torn_size }
}

// Says whether the log shows that a broken record wasn't its last. Later ones may be broken too.
fn has_record_after(log: [u8], broken: Size) -> Bool {
  if header_at(log, broken) is some(header) { return header.end < log.size }

  // A long torn record has many offsets, so a header that passes by chance mustn't be enough.
  for offset in broken + 1..log.size {
    header = header_at(log, offset) else continue
    if header.end == log.size or header.body_in(log) is not none { return true }
  }

  false
}

fn checked_body_at(log: [u8], offset: Size) -> [u8]? { (try header_at(log, offset)).body_in(log) }

// What an intact header says of its body, which may run past the log's end.
data Header { start: Size, end: Int, checksum: u32 }

fn Header.body_in(self, log: [u8]) -> [u8]? {
  body = try log.slice(@start, @end)
  if crc.crc32c(0, body) == @checksum { body } else { none }
}

fn header_at(log: [u8], offset: Size) -> Header? {
  start = offset + record_header_size
  header = try log.slice(offset, start)
  size = try Size.of(header.load_le64(0))
  if header.load_le32(12) != header_checksum(offset, header[..12]) { return none }
  Header { start, end: start + size, checksum: header.load_le32(8) }
}

fn header_checksum(offset: Size, fields: [u8]) -> u32 {
  crc.crc32c(crc.crc32c(0, u64(offset).le_bytes()), fields)
}

// Wherever a log has a whole record, recovery accepts it and finds the body that was written.
pub proof fn a_record_reads_back(log: [u8], offset: Size, body: [u8]) {
  require offset + record_header_size + body.size <= log.size
  require is_record_of(log[offset..offset + record_header_size + body.size], offset, body)
  claim checked_body_at(log, offset) is some(found) and found == body
}

// Replay finds the same body in a record that recovery has accepted.
pub proof fn a_checked_record_is_replayed(records: Records, offset: Size) {
  claim if checked_body_at(records.whole, offset) is some(body) {
    records.body_at(offset) is some(found) and found == body
  }
}

// No numbers or scores can make a torn action look as if a record came after it. Each byte of its
// body may have been kept or zeroed, and its header may hold anything.
pub proof fn a_torn_action_holds_no_header(log: [u8], torn: Size, edits: [Edit], later: Size) {
  require torn < later
  require every at in torn + record_header_size..log.size {
    log[at] == 0 or action_bytes(edits).get(at - torn - record_header_size) == log[at]
  }

  claim header_at(log, later) is none
}
