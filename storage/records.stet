// The records in a log. After a power cut, each is either whole or recognizably torn.
//
//   size of the body (8 bytes), checksum of the body (4), checksum of the header (4), body
//
// The header's checksum also covers the record's offset, so a record is only valid where it was
// written.

import crc
import ../drive { Area, Drive }
import ./damage { Damage }

pub const record_header_size = 16

// A log's whole records, where they end, and how many torn bytes follow them.
pub data Records { bodies: List<List<u8>>, end: Size, torn_size: Size }

// Saves a record at the end of a log, and returns the new end.
pub fn append_record(area: Area, end: Size, body: [u8]) -> Size {
  claim Drive.write.calls.size <= 1
  claim if succeeds { Drive.write returned _ }
  claim if succeeds {
    after Drive.write(_, _, _) returned _ { Drive.sync returned _ }
  }

  record = encode_record(end, body)
  Drive.write(area, end, record)
  Drive.sync()
  end + record.size
}

pub fn read_records(area: Area) -> Records {
  var log = List.filled(Drive.size(area), u8(0))
  Drive.read(area, 0, edit log)
  parse_records(log)
}

fn encode_record(offset: Size, body: [u8]) -> List<u8> {
  var record = List<u8>()
  record.reserve(record_header_size + body.size)
  record.put_le64(u64(body.size))
  record.put_le32(crc.crc32c(0, body))
  record.put_le32(header_checksum(offset, record))
  record.extend(body)
  record
}

fn parse_records(log: [u8]) -> Records {
  var bodies = List<List<u8>>(), end = 0
  while body_at(log, end) is some(body) {
    bodies.push(copy body)
    end += record_header_size + body.size
  }

  // Each record is synced before the next is written, so a power cut can only tear the last. If a
  // whole one comes later, then this one was saved and has decayed since.
  for offset in end + 1..log.size {
    if body_at(log, offset) is not none { fail Damage.broken_log(end) }
  }

  Records { bodies, end, torn_size: log.size - end }
}

fn body_at(log: [u8], offset: Size) -> [u8]? {
  header = try log.slice(offset, offset + record_header_size)
  rest = log[offset + record_header_size..]
  size = header.load_le64(0)
  if size > u64(rest.size) { return none }
  if header.load_le32(12) != header_checksum(offset, header[..12]) { return none }
  body = rest[..Int(size)]
  if header.load_le32(8) == crc.crc32c(0, body) { body } else { none }
}

fn header_checksum(offset: Size, fields: [u8]) -> u32 {
  crc.crc32c(crc.crc32c(0, u64(offset).le_bytes()), fields)
}
