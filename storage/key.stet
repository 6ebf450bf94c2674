// The 96-bit keys that the trees hold.

pub type TreeKey = i128 where 0 <= it < 1 << 96

pub const key_size = 12

// A key's low 32 bits are its payload, and the rest is its stem.
const payload_span: i128 = 1 << 32

pub fn stem(key: TreeKey) -> u64 { u64(key >> 32) }

pub fn load_key(bytes: [u8], at: Size) -> TreeKey {
  require at + key_size <= bytes.size

  i128(bytes.load_le64(at + 4)) * payload_span + bytes.load_le32(at)
}

pub fn store_key(edit bytes: [u8], at: Size, key: TreeKey) {
  require at + key_size <= bytes.size
  claim load_key(bytes, at) == key

  bytes.store_le32(at, u32(key % payload_span))
  bytes.store_le64(at + 4, stem(key))
}

// Returns the key that divides two neighboring leaves, given the keys on each side of the gap. It
// has no payload unless it needs one. So in a tree whose stems are all different, a key is in the
// same leaf whatever its payload, and one path finds it by its stem alone.
pub fn separator(left: TreeKey, right: TreeKey) -> TreeKey {
  require left < right
  claim left < result <= right
  claim if stem(left) != stem(right) { result % payload_span == 0 }

  if stem(left) < stem(right) { right - right % payload_span } else { right }
}
