// The 96-bit keys that the trees hold.

pub type TreeKey = i128 where 0 <= it < 1 << 96

pub const max_key: TreeKey = (1 << 96) - 1
pub const key_size = 12

pub spec fn is_rising(keys: [TreeKey]) -> Bool {
  every later in 0..keys.size {
    every earlier in 0..later { keys[earlier] <= keys[later] }
  }
}

// A key's low 32 bits are its payload, and the rest is its stem.
pub const payload_span: i128 = 1 << 32

pub fn stem(key: TreeKey) -> u64 { u64(key >> 32) }

pub fn payload(key: TreeKey) -> u32 { u32.wrap(key) }

// A key can also be cut into its top 32 bits and its bottom 64.
pub fn top(key: TreeKey) -> u32 { u32(key >> 64) }

pub fn bottom(key: TreeKey) -> u64 { u64.wrap(key) }

pub fn load_key(bytes: [u8], at: Size) -> TreeKey {
  require at + key_size <= bytes.size

  (i128(bytes.load_le32(at + 8)) << 64) + bytes.load_le64(at)
}

pub fn store_key(edit bytes: [u8], at: Size, key: TreeKey) {
  require at + key_size <= bytes.size
  claim load_key(bytes, at) == key
  claim bytes[..at] == (old bytes)[..at] and bytes[at + key_size..] == (old bytes)[at + key_size..]

  bytes.store_le64(at, bottom(key))
  bytes.store_le32(at + 8, top(key))
}

// These are the bytes that `store_key` writes.
pub spec fn key_bytes(key: TreeKey) -> List<u8> {
  claim result.size == key_size

  range_list(0, key_size).map(index => u8.wrap(key >> (8 * index)))
}

pub proof fn key_bytes_are_loaded(bytes: [u8], key: TreeKey) {
  require bytes.size == key_size
  claim (load_key(bytes, 0) == key) == (bytes == key_bytes(key))
}

// Returns the key that divides two neighboring leaves, given the keys on each side of the gap. It
// has no payload unless it needs one. So in a tree whose stems are all different, a key is in the
// same leaf whatever its payload, and one path finds it by its stem alone.
pub fn separator(left: TreeKey, right: TreeKey) -> TreeKey {
  require left < right
  claim left < result <= right
  claim if stem(left) != stem(right) { result % payload_span == 0 }

  if stem(left) < stem(right) { right - right % payload_span } else { right }
}

// Estimates how far apart two keys are in a tree, from the range of bottoms that it has been shown.
// It only guides a search, so a bad estimate costs time and never changes an answer.
pub data Ruler { least: u64 = u64.max_value(), most: u64 = 0 }

pub inline fn Ruler.show(edit self, key: TreeKey) {
  (@least, @most) = (min(@least, bottom(key)), max(@most, bottom(key)))
}

pub inline fn Ruler.distance(self, from: TreeKey, to: TreeKey) -> F64 {
  tops = F64(Int(top(to)) - Int(top(from)))
  tops * half_gap(@least, @most) + half_gap(bottom(from), bottom(to))
}

inline fn half_gap(from: u64, to: u64) -> F64 { F64(Int(to >> 1) - Int(from >> 1)) }
