// Turns the keys of one leaf into short codes, which sort as the keys do.
//
// A key is two numbers side by side, which meet at bit 64 in a listing, and at bit 32 in any other
// tree. Among neighbors each of them varies little, so a code has just its distance from a base.

part proofs/packing

import ./key { TreeKey, bottom, is_rising, payload, stem, top }

// A code's size in bytes.
pub type Width = Int where 1 <= it <= 8
pub type Code = Int where it >= 0

const max_code_bits = 63

type Bits = Int where 0 <= it <= max_code_bits

pub const packing_size = 18

pub type Packing {
  pub readonly width: Width,
  is_cut_at_64: Bool,
  low_bits: Bits,
  high_base: u64,
  low_base: u64,
} where low_bits <= 8 * width

// Returns the narrowest packing for these keys, which have to be in rising order, or none if they
// are too far apart.
pub fn Packing.for_keys(keys: [TreeKey]) -> Packing? {
  claim if is_rising(keys) and result is some(packing) {
    every key in keys { packing.code_of(key) is not none }
  }

  (first, last) = (try keys.first(), try keys.last())
  var payloads = Range {}, halves = Range {}
  for index, key in keys {
    invariant every seen in keys[..index] {
      payloads.has(low_part(seen, false)) and halves.has(low_part(seen, true))
    }

    payloads.include(low_part(key, false))
    halves.include(low_part(key, true))
  }

  stems = Range { least: high_part(first, false), most: high_part(last, false) }
  tops = Range { least: high_part(first, true), most: high_part(last, true) }
  if tops.bits() + halves.bits() < stems.bits() + payloads.bits() {
    Packing.for_ranges(true, tops, halves)
  } else {
    Packing.for_ranges(false, stems, payloads)
  }
}

// The bits that are left over in a code widen both ranges, so that most new keys will fit too.
fn Packing.for_ranges(is_cut_at_64: Bool, high: Range, low: Range) -> Packing? {
  claim if result is some(packing) {
    every key: TreeKey {
      if high.has(high_part(key, is_cut_at_64)) and low.has(low_part(key, is_cut_at_64)) {
        packing.code_of(key) is not none
      }
    }
  }

  needed = try Bits.of(high.bits() + low.bits())
  width = max(1, needed.ceil_div(8))
  low_bits = low.bits() + (code_bits(width) - needed + 1) / 2
  high_base = high.centered_base(code_bits(width) - low_bits)
  Packing { width, is_cut_at_64, low_bits, high_base, low_base: low.centered_base(low_bits) }
}

pub inline fn Packing.load(width: Width, bytes: [u8]) -> Packing {
  require bytes.size == packing_size
  claim every stored: Packing {
    if stored.width == width and stored.is_stored_in(bytes) { result == stored }
  }

  Packing {
    width,
    is_cut_at_64: bytes[0] != 0,
    low_bits: Int(bytes[1]),
    high_base: bytes.load_le64(2),
    low_base: bytes.load_le64(10),
  }
}

pub spec fn Packing.is_stored_in(self, bytes: [u8]) -> Bool {
  bytes.size == packing_size
    and (bytes[0] != 0) == @is_cut_at_64
    and bytes[1] == @low_bits
    and bytes.load_le64(2) == @high_base
    and bytes.load_le64(10) == @low_base
}

pub fn Packing.store(self, edit bytes: [u8]) {
  require bytes.size == packing_size
  claim @is_stored_in(bytes)

  (bytes[0], bytes[1]) = (u8(Int(@is_cut_at_64)), u8(@low_bits))
  bytes.store_le64(2, @high_base)
  bytes.store_le64(10, @low_base)
}

// Returns none if the key is outside the packing's ranges.
pub inline fn Packing.code_of(self, key: TreeKey) -> Code? {
  claim never panics
  claim if result is some(code) { code < 1 << (8 * @width) }

  high = try high_part(key, @is_cut_at_64).checked_sub(@high_base)
  low = try low_part(key, @is_cut_at_64).checked_sub(@low_base)
  if high > @max_high() or low > ones(@low_bits) { return none }
  Int(high << @low_bits | low)
}

pub inline fn Packing.key_of(self, code: Code) -> TreeKey {
  high = @high_base + (u64(code) >> @low_bits)
  low = @low_base + (u64(code) & ones(@low_bits))
  if @is_cut_at_64 { (i128(u32(high)) << 64) + low } else { (i128(high) << 32) + u32(low) }
}

// Returns the last code whose key is no higher than this one, or -1 if there is no such code.
pub inline fn Packing.last_code_through(self, key: TreeKey) -> Int {
  high = high_part(key, @is_cut_at_64).checked_sub(@high_base) else return -1
  if high > @max_high() { return Int(ones(code_bits(@width))) }
  first_code = high << @low_bits
  low = low_part(key, @is_cut_at_64).checked_sub(@low_base) else return Int(first_code) - 1
  Int(first_code | min(low, ones(@low_bits)))
}

inline fn Packing.max_high(self) -> u64 { ones(code_bits(@width)) >> @low_bits }

type Range { least: u64 = u64.max_value(), most: u64 = 0 }

inline fn Range.include(edit self, part: u64) {
  (@least, @most) = (min(@least, part), max(@most, part))
}

spec fn Range.has(self, part: u64) -> Bool { @least <= part <= @most }

fn Range.bits(self) -> Int { (@most - @least).bit_width() }

fn Range.centered_base(self, bits: Bits) -> u64 {
  @least - min(@least, (ones(bits) - (@most - @least)) / 2)
}

inline fn high_part(key: TreeKey, is_cut_at_64: Bool) -> u64 {
  if is_cut_at_64 { u64(top(key)) } else { stem(key) }
}

inline fn low_part(key: TreeKey, is_cut_at_64: Bool) -> u64 {
  if is_cut_at_64 { bottom(key) } else { u64(payload(key)) }
}

inline fn code_bits(width: Width) -> Bits { min(8 * width, max_code_bits) }

inline fn ones(bits: Bits) -> u64 { (u64(1) << bits) - 1 }
