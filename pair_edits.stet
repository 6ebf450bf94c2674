// The pairs that a batch removes from some listings and inserts in them, sorted together.

import ./sorted_pairs { SortedPairs }

// A pair's second number is an application number, so it has a bit to spare. It's shifted up, and
// the bit below it marks a new pair.
pub type PairEdits { marked: SortedPairs }

// `pair_of` is given an update's index, and whether its new pair is wanted or its old one.
internal inline fn PairEdits.of(
  updates: Size,
  pair_of: fn(Size, Bool) -> (u64, u64)?,
) -> PairEdits {
  marked = SortedPairs.of(2 * updates, index => {
    (first, second) = try pair_of(index / 2, index % 2 == 1)
    (first, 2 * second + u64(index % 2))
  })

  PairEdits { marked }
}

internal fn PairEdits.size(self) -> Size { @marked.size() }

// Returns a pair, and whether it's new.
internal inline fn PairEdits.at(self, index: Size) -> ((u64, u64), Bool) {
  (first, second) = @marked.at(index)
  ((first, second / 2), second % 2 == 1)
}
