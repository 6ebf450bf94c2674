// Sorts pairs of numbers. If their ranges allow, each pair becomes one word, which halves the
// memory and lets vector instructions sort them in place.

import sorted/numbers { sort_u64s }

pub type SortedPairs = narrow(List<u64>, Layout) | wide(List<(u64, u64)>)

// A word has each number's distance from the least, with the second's in the low bits.
pub type Layout { least: (u64, u64), second_bits: Int where 0 <= it < 64 }

internal fn SortedPairs.empty() -> SortedPairs { :wide([]) }

// Sorts what `pair_at` gives for each index up to `count`. It's called twice for each.
internal inline fn SortedPairs.of(count: Size, pair_at: fn(Size) -> (u64, u64)?) -> SortedPairs {
  var least = (u64.max_value(), u64.max_value()), most = (u64(0), u64(0)), size = 0
  for index in 0..count {
    (first, second) = pair_at(index) else continue
    least = (min(least.0, first), min(least.1, second))
    most = (max(most.0, first), max(most.1, second))
    size += 1
  }

  if size == 0 { return SortedPairs.empty() }
  second_bits = (most.1 - least.1).bit_width()
  if (most.0 - least.0).bit_width() + second_bits >= 64 {
    var pairs = List<(u64, u64)>()
    pairs.reserve_exact(size)
    for index in 0..count { pairs.push(pair_at(index) else continue) }
    sort_wide(edit pairs)
    return :wide(pairs)
  }

  var words = List<u64>()
  words.reserve_exact(size)
  for index in 0..count {
    (first, second) = pair_at(index) else continue
    words.push((first - least.0) << second_bits | (second - least.1))
  }

  sort_u64s(edit words)
  :narrow(words, Layout { least, second_bits })
}

internal fn SortedPairs.size(self) -> Size {
  match self {
    :narrow(words, _) => words.size
    :wide(pairs) => pairs.size
  }
}

internal inline fn SortedPairs.at(self, index: Size) -> (u64, u64) {
  match self {
    :narrow(words, Layout { least, second_bits }) => {
      mask = (u64(1) << second_bits) - 1
      (least.0 + (words[index] >> second_bits), least.1 + (words[index] & mask))
    }
    :wide(pairs) => pairs[index]
  }
}

fn sort_wide(edit pairs: [(u64, u64)]) {
  pairs.sort_by_int(pair => as_int(pair.0))
  var start = 0
  for end in 1..=pairs.size {
    if end < pairs.size and pairs[end].0 == pairs[start].0 { continue }
    if end - start > 1 { pairs[start..end].sort_by_int(pair => as_int(pair.1)) }
    start = end
  }
}

// This keeps their order.
fn as_int(number: u64) -> Int { Int(i128(number) + Int.min_value()) }
