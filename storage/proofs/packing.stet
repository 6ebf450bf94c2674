// Why a leaf can keep and search codes in place of keys.

part of packing

pub proof fn a_key_reads_back(packing: Packing, key: TreeKey) {
  claim if packing.code_of(key) is some(code) {
    packing.key_of(code) returns _ and packing.key_of(code) == key
  }

  if packing.code_of(key) is not none {
    fields_read_back(packing.high_of(key), packing.low_of(key), packing.low_bits)
  }
}

pub proof fn codes_sort_as_keys_do(packing: Packing, a: TreeKey, b: TreeKey) {
  claim if packing.code_of(a) is some(first) and packing.code_of(b) is some(second) {
    (first < second) == (a < b)
  }

  if packing.code_of(a) is not none and packing.code_of(b) is not none {
    fields_sort(
      packing.high_of(a),
      packing.low_of(a),
      packing.high_of(b),
      packing.low_of(b),
      packing.low_bits,
    )
  }
}

// The probe needn't have a code of its own.
pub proof fn a_search_by_code_is_right(packing: Packing, key: TreeKey, probe: TreeKey) {
  claim if packing.code_of(key) is some(code) {
    (code <= packing.last_code_through(probe)) == (key <= probe)
  }

  if packing.code_of(key) is not none {
    parts_sort(probe, key, packing.is_cut_at_64)
    (high, low) = (packing.high_of(probe), min(packing.low_of(probe), ones(packing.low_bits)))
    if high <= packing.max_high() {
      fields_sort(high, low, packing.high_of(key), packing.low_of(key), packing.low_bits)
    }
  }
}

spec fn Packing.high_of(self, key: TreeKey) -> u64 {
  u64(max(0, Int(high_part(key, @is_cut_at_64)) - @high_base))
}

spec fn Packing.low_of(self, key: TreeKey) -> u64 {
  u64(max(0, Int(low_part(key, @is_cut_at_64)) - @low_base))
}

proof fn parts_sort(a: TreeKey, b: TreeKey, is_cut_at_64: Bool) {
  claim (a < b)
    == (high_part(a, is_cut_at_64) < high_part(b, is_cut_at_64)
      or high_part(a, is_cut_at_64) == high_part(b, is_cut_at_64)
        and low_part(a, is_cut_at_64) < low_part(b, is_cut_at_64))
}

proof fn fields_read_back(high: u64, low: u64, bits: Bits) {
  require high <= ones(max_code_bits) >> bits, low <= ones(bits)
  claim (high << bits | low) >> bits == high and (high << bits | low) & ones(bits) == low by bits
}

proof fn fields_sort(high: u64, low: u64, other_high: u64, other_low: u64, bits: Bits) {
  require high <= ones(max_code_bits) >> bits, low <= ones(bits)
  require other_high <= ones(max_code_bits) >> bits, other_low <= ones(bits)
  claim ((high << bits | low) < (other_high << bits | other_low))
    == (high < other_high or high == other_high and low < other_low) by bits
}
