// Checks that the overall listing and the tree by number hold the same applicants, each once. It
// takes all the keys of the tree by number, sorts those applicants into a listing, and then
// compares the overall listing's keys with that.

import ./applicant { Applicant }
import ./sorted_pairs { SortedPairs }
import ./storage/key { TreeKey }

pub type CrossCheck {
  numbers: List<Int> = [],
  scores: List<i32> = [],
  listing: SortedPairs = SortedPairs.empty(),
  lines_seen: Size = 0,
  has_mismatch: Bool = false,
}

// The size is only used to reserve memory.
internal fn CrossCheck.new(expected_size: Size) -> CrossCheck {
  var check = CrossCheck {}
  check.numbers.reserve_exact(expected_size)
  check.scores.reserve_exact(expected_size)
  check
}

internal fn CrossCheck.add_number_keys(edit self, keys: [TreeKey]) {
  for key in keys {
    Applicant { number, score } = Applicant.from_number_key(key)
    if @numbers.last() == number { @has_mismatch = true }
    @numbers.push(number)
    @scores.push(i32(score))
  }
}

internal fn CrossCheck.match_listing_keys(edit self, keys: [TreeKey]) {
  if not @numbers.is_empty() {
    (numbers, scores) = (@numbers.take(), @scores.take())
    @listing = SortedPairs.of(
      numbers.size,
      index => Applicant { number: numbers[index], score: scores[index] }.listing_pair(),
    )
  }

  first = @lines_seen
  @lines_seen += keys.size
  if @lines_seen > @listing.size() { return }
  for index, key in keys {
    expected = Applicant.from_listing_pair(@listing.at(first + index))
    if key != expected.listing_key() { @has_mismatch = true }
  }
}

internal fn CrossCheck.agrees(self) -> Bool {
  not @has_mismatch and @numbers.is_empty() and @lines_seen == @listing.size()
}
