// A log record that's being written. It leaves room for the record's header, so that it can go to
// the drive without being copied.

import leb128
import ./key { TreeKey, key_size, store_key }

pub const record_header_size = 16

// A draft keeps this much memory from one record to the next.
const kept_size = 4096

// The bytes past `size` are scratch, so a field can be stored as a whole word.
pub type Draft { bytes: List<u8>, size: Size = record_header_size }
  claim record_header_size <= @size <= @bytes.size

pub fn Draft.of(body: [u8]) -> Draft {
  var draft = Draft { bytes: List.filled(record_header_size, u8(0)) }
  draft.put_bytes(body)
  draft
}

// This includes the header.
pub fn Draft.record(self) -> edit [u8] { @bytes[..@size] }

pub fn Draft.body(self) -> [u8] { @bytes[record_header_size..@size] }

pub fn Draft.reserve(edit self, more: Size) { @bytes.reserve_exact(more) }

pub fn Draft.clear(edit self) {
  if @bytes.size > kept_size { self = Draft.of([]) } else { @size = record_header_size }
}

pub inline fn Draft.put_byte(edit self, byte: u8) {
  @room(1)[0] = byte
  @size += 1
}

pub inline fn Draft.put_key(edit self, key: TreeKey) {
  store_key(edit @room(key_size), 0, key)
  @size += key_size
}

// Writes what leb128.put would, but with no branch on the length of a number that fits in 32 bits.
pub inline fn Draft.put_varint(edit self, number: u64) {
  if number >> 32 != 0 { return @put_long_varint(number) }
  var word: u64 = 0
  for group in 0..5 { word |= (number >> (7 * group) & 0x7f) << (8 * group) }
  size = ((number | 1).bit_width() + 6) / 7
  @room(8).store_le64(0, word | u64(0x80_8080_8080) >> (48 - 8 * size))
  @size += size
}

fn Draft.put_long_varint(edit self, number: u64) {
  var encoded = List<u8>()
  leb128.put(edit encoded, number)
  @put_bytes(encoded)
}

fn Draft.put_bytes(edit self, more: [u8]) {
  @room(more.size).copy_from(more)
  @size += more.size
}

inline fn Draft.room(edit self, needed: Size) -> edit [u8] {
  if @size + needed > @bytes.size { @grow(needed) }
  @bytes[@size..@size + needed]
}

fn Draft.grow(edit self, needed: Size) { @bytes.grow_to((@size + needed).round_up(kept_size), 0) }
