test "a draft's varints are leb128's" (numbers: List<u64>) {
  var draft = Draft.of([]), plain = List<u8>()
  powers = List.filled_by(64, bits => u64(1) << bits)
  for number in numbers + powers + powers.map(power => power - 1) {
    draft.put_varint(number)
    leb128.put(edit plain, number)
  }

  expect draft.body() == plain
}
