// The header of a record in a log. There are two kinds, and both have the same fields:
//
//           size of the body   checksum of the body   checksum of the header
//   plain   8 bytes            4                      4
//   salted  7 digits           5                      5
//
// The header's checksum also covers the record's offset, so a record is only valid where it was
// written.
//
// An action's header is salted. The log's salt is mixed into its checksum, so a record that's left
// from an earlier log isn't valid in this one. A digit is a byte with its top bit set. An action
// never has a whole header's worth of those in a row, so no score can be chosen to look like one.
//
// A checkpoint's header is plain, so that earlier versions read its format and refuse the drive.
// Their own actions have plain headers too.

import crc

pub type Salt = u32
pub type HeaderKind = plain | salted(Salt)

pub const plain_header_size = 16
pub const salted_header_size = 17

// What an intact header says. Its body may run past the log's end. A salted header passes with
// exactly one salt, so it can only be trusted if that's the log's.
pub data Header { start: Size, end: Int, checksum: u32, kind: HeaderKind }

// Returns the record's body, if that's all there and intact.
pub fn Header.body_in(self, log: [u8]) -> [u8]? {
  body = try log.slice(@start, @end)
  if crc.crc32c(0, body) == @checksum { body } else { none }
}

pub fn header_at(log: [u8], offset: Size) -> Header? {
  salted_header_at(log, offset) else plain_header_at(log, offset)
}

pub spec fn is_plain_header_of(header: [u8], offset: Size, body: [u8]) -> Bool {
  header.size == plain_header_size
    and header.load_le64(0) == body.size
    and header.load_le32(8) == crc.crc32c(0, body)
    and header.load_le32(12) == header_checksum(offset, header[..12])
}

pub fn plain_header(offset: Size, body: [u8]) -> [u8; plain_header_size] {
  claim is_plain_header_of(result, offset, body)

  var header = [u8(0); plain_header_size]
  header.store_le64(0, u64(body.size))
  header.store_le32(8, crc.crc32c(0, body))
  header.store_le32(12, header_checksum(offset, header[..12]))
  header
}

pub spec fn is_salted_header_of(header: [u8], offset: Size, salt: Salt, body: [u8]) -> Bool {
  header.size == salted_header_size
    and header.all(is_digit)
    and load_digits(header, 0, 7) == body.size
    and load_digits(header, 7, 5) == crc.crc32c(0, body)
    and load_digits(header, 12, 5) == (header_checksum(offset, header[..12]) ^ salt)
}

pub fn salted_header(offset: Size, salt: Salt, body: [u8]) -> [u8; salted_header_size] {
  claim is_salted_header_of(result, offset, salt, body)

  var header = [u8(0); salted_header_size]
  store_digits(edit header, 0, 7, body.size)
  store_digits(edit header, 7, 5, crc.crc32c(0, body))
  store_digits(edit header, 12, 5, header_checksum(offset, header[..12]) ^ salt)
  header
}

fn plain_header_at(log: [u8], offset: Size) -> Header? {
  start = offset + plain_header_size
  header = try log.slice(offset, start)
  size = try Size.of(header.load_le64(0))
  if header.load_le32(12) != header_checksum(offset, header[..12]) { return none }
  Header { start, end: start + size, checksum: header.load_le32(8), kind: :plain }
}

fn salted_header_at(log: [u8], offset: Size) -> Header? {
  start = offset + salted_header_size
  header = try log.slice(offset, start)
  if not header.all(is_digit) { return none }
  checksum = try u32.of(load_digits(header, 7, 5))
  salt = (try u32.of(load_digits(header, 12, 5))) ^ header_checksum(offset, header[..12])
  Header { start, end: start + load_digits(header, 0, 7), checksum, kind: :salted(salt) }
}

fn header_checksum(offset: Size, fields: [u8]) -> u32 {
  crc.crc32c(crc.crc32c(0, u64(offset).le_bytes()), fields)
}

fn is_digit(byte: u8) -> Bool { byte >= 128 }

// The lowest digit comes first.
inline fn store_digits(edit header: [u8], at: Size, count: Size, number: Size) {
  var rest = number
  for index in at..at + count {
    header[index] = u8(128 + rest % 128)
    rest /= 128
  }
}

inline fn load_digits(header: [u8], at: Size, count: Size) -> Int {
  var number = 0
  for index in reverse at..at + count { number = number * 128 + header[index] % 128 }
  number
}
