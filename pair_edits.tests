type Number = u64 where it < 1 << 63
type Pair = (u64, Number)

test "pairs sort as tuples do, and keep whether they're new" (updates: List<(Pair?, Pair?)>) {
  var expected = List<((u64, u64), Bool)>()
  for (before, after) in updates {
    if before is some(pair) { expected.push((pair, false)) }
    if after is some(pair) { expected.push((pair, true)) }
  }

  edits = PairEdits.of(updates.size, (index, is_new) => {
    if is_new { updates[index].1 } else { updates[index].0 }
  })

  expect List.filled_by(edits.size(), index => edits.at(index)) == expected.sorted()
}
