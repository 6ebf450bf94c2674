// Checks that the overall listing and the tree by number hold the same applicants, each once.
// verifying.stet takes it through its steps.

import ./applicant { Applicant }
import ./sorted_pairs { SortedPairs }
import ./storage/damage { Damage }
import ./storage/key { TreeKey }

pub type CrossCheck {
  numbers: List<Int> = [],
  scores: List<i32> = [],
  expected: SortedPairs = SortedPairs.empty(),
  lines_seen: Size = 0,
  has_mismatch: Bool = false,
}

// The size is only used to reserve memory.
internal fn CrossCheck.new(expected_size: Size) -> CrossCheck {
  var check = CrossCheck {}
  check.numbers.reserve_exact(expected_size)
  check.scores.reserve_exact(expected_size)
  check
}

internal fn CrossCheck.add_number_keys(edit self, keys: [TreeKey]) {
  for key in keys {
    Applicant { number, score } = Applicant.from_number_key(key)
    if @numbers.last() == number { @note_mismatch() }
    @numbers.push(number)
    @scores.push(i32(score))
  }
}

internal fn CrossCheck.sort(edit self) {
  (numbers, scores) = (@numbers.take(), @scores.take())
  @expected = SortedPairs.of(
    numbers.size,
    index => Applicant { number: numbers[index], score: scores[index] }.listing_pair(),
  )
}

internal fn CrossCheck.match_listing_keys(edit self, keys: [TreeKey]) {
  first = @lines_seen
  @lines_seen += keys.size
  if @lines_seen > @expected.size() { return @note_mismatch() }
  for index, key in keys {
    line = Applicant.from_listing_pair(@expected.at(first + index))
    if key != line.listing_key() { @note_mismatch() }
  }
}

internal fn CrossCheck.match_end(edit self) {
  if @lines_seen != @expected.size() { @note_mismatch() }
}

internal fn CrossCheck.report(self) fails Damage {
  if @has_mismatch { fail :trees_disagree }
}

fn CrossCheck.note_mismatch(edit self) { @has_mismatch = true }
