import random

fn expect_sorts(pairs: [(u64, u64)?]) {
  sorted = SortedPairs.of(pairs.size, index => pairs[index])
  expect List.filled_by(sorted.size(), index => sorted.at(index))
    == pairs.filter_map(pair => pair).sorted()
}

test "any pairs sort as tuples do" (pairs: List<(u64, u64)?>) { expect_sorts(pairs) }

test "so do pairs whose ranges only just fit in a word, or only just don't" {
  (first_bits, second_bits) =
    each((0, 63), (0, 64), (63, 0), (64, 0), (3, 60), (3, 61), (3, 62), (60, 3))
  var rng = random.new(1)
  expect_sorts(List.filled_by(300, _ => {
    [first, second] =
      [first_bits, second_bits].map(bits => u64(i128(rng.next()) >> (64 - bits))) else return none
    some((u64.max_value() - first, u64.max_value() - second))
  }))
}
