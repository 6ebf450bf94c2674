import random
import ./applicant { max_score }

// The scores share slots, straddle the table's end, and reach both ends of their range.
fn any_score(edit rng: random.Rng) -> Score {
  [min_score, -3, 500, slot_count - 3, 2 * slot_count - 3, max_score - 5][rng.below(6)]
    + rng.below(6)
}

test "a remembered count stays right as applicants come, go and change" (seed: Int) {
  var known = KnownCounts {}, rng = random.new(seed), scores = List<Score?>.filled(10, none)
  for _ in 0..200 {
    after = if rng.chance(0.8) { some(any_score(edit rng)) } else { none }
    known.update(replace(edit scores[rng.below(10)], after), after)

    probe = any_score(edit rng)
    count = scores.count(listed => listed is some(score) and score >= probe)
    if known.at_least(probe) is none { known.remember(probe, count) }
    expect known.at_least(probe) == count
  }
}
