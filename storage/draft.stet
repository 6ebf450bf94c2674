// A log record that's being written. It leaves room for the record's header, so that it can go to
// the drive without being copied.

import leb128
import ./header { salted_header_size }
import ./key { TreeKey, key_bytes, key_bytes_are_loaded, key_size, store_key }

// A draft keeps this much memory from one record to the next.
const kept_size = 4096

// The bytes past `size` are scratch, so a field can be stored as a whole word.
pub type Draft { bytes: List<u8>, size: Size = salted_header_size }
  claim salted_header_size <= @size <= @bytes.size

pub fn Draft.of(body: [u8]) -> Draft {
  claim result.body() == body

  var draft = Draft { bytes: List.filled(salted_header_size, u8(0)) }
  draft.put_bytes(body)
  draft
}

// This includes the header.
pub fn Draft.record(self) -> edit [u8] { @bytes[..@size] }

pub fn Draft.body(self) -> [u8] { @bytes[salted_header_size..@size] }

pub fn Draft.reserve(edit self, more: Size) {
  claim @body() == (old self).body()

  @bytes.reserve_exact(more)
}

pub fn Draft.clear(edit self) {
  claim @body() == []

  if @bytes.size > kept_size { self = Draft.of([]) } else { @size = salted_header_size }
}

pub inline fn Draft.put_byte(edit self, byte: u8) {
  claim @body() == (old self).body() + [byte]

  @room(1)[0] = byte
  @size += 1
}

pub inline fn Draft.put_key(edit self, key: TreeKey) {
  claim @body() == (old self).body() + key_bytes(key)

  store_key(edit @room(key_size), 0, key)
  proof key_bytes_are_loaded(@bytes[@size..@size + key_size], key)
  @size += key_size
}

// Writes what leb128.put would, but with no branch on the length of a number that fits in 32 bits.
pub inline fn Draft.put_varint(edit self, number: u64) {
  claim @body() == (old self).body() + leb128.encoding(Int(number))

  if number >> 32 != 0 { return @put_long_varint(number) }
  (word, size) = varint_word(u32(number))
  @room(8).store_le64(0, word)
  @size += size
}

// Returns a varint as the low bytes of a word, and how many bytes it takes.
inline fn varint_word(number: u32) -> (u64, Size) {
  claim 1 <= result.1 <= 5
  claim leb128.encoding(Int(number)) == result.0.le_bytes()[..result.1]

  var word: u64 = 0
  for group in 0..5 { word |= (u64(number) >> (7 * group) & 0x7f) << (8 * group) }
  size = ((number | 1).bit_width() + 6) / 7
  marked = word | u64(0x80_8080_8080) >> (48 - 8 * size)
  spec n = Int(number)
  prove size
    == if n < 1 << 7 {
      1
    } else if n < 1 << 14 {
      2
    } else if n < 1 << 21 {
      3
    } else if n < 1 << 28 {
      4
    } else {
      5
    } by bits

  prove every i in 0..5 {
    u8.wrap(marked >> (8 * i)) == (n >> (7 * i)) % 128 + if i + 1 < size { 128 } else { 0 }
  } by bits

  (marked, size)
}

fn Draft.put_long_varint(edit self, number: u64) {
  claim @body() == (old self).body() + leb128.encoding(Int(number))

  var encoded = List<u8>()
  leb128.put(edit encoded, number)
  @put_bytes(encoded)
}

fn Draft.put_bytes(edit self, more: [u8]) {
  claim @body() == (old self).body() + more

  @room(more.size).copy_from(more)
  @size += more.size
}

inline fn Draft.room(edit self, needed: Size) -> edit [u8] {
  if @size + needed > @bytes.size { @grow(needed) }
  @bytes[@size..@size + needed]
}

fn Draft.grow(edit self, needed: Size) { @bytes.grow_to((@size + needed).round_up(kept_size), 0) }
