// Remembers what the tree said about how many applicants have at least a given score, since an exam
// has few scores and most questions end by asking that. Each change keeps the answers up to date.

import ./applicant { Score, min_score }

// A score's slot is its low bits, so the scores in any range of this size are all remembered.
const slot_count = 1024

// This is below every score, so no change affects an empty slot.
const nobody = min_score - 1

pub type KnownCounts {
  scores: [Int; slot_count] = [nobody; slot_count],
  counts: [Int; slot_count] = [0; slot_count],
}

internal fn KnownCounts.new() -> KnownCounts { KnownCounts {} }

internal inline fn KnownCounts.at_least(self, score: Score) -> Size? {
  if @scores[slot_of(score)] == score { @counts[slot_of(score)] } else { none }
}

internal fn KnownCounts.remember(edit self, score: Score, count: Size) {
  (@scores[slot_of(score)], @counts[slot_of(score)]) = (score, count)
}

internal fn KnownCounts.forget_all(edit self) { @scores.fill(nobody) }

// Allows for one applicant's change. A score of none means that they aren't listed.
internal simd fn KnownCounts.update(edit self, before: Score?, after: Score?) {
  (from, to) = (Int(before else nobody), Int(after else nobody))
  (low, high, difference) = (min(from, to), max(from, to), (to - from).sign())

  // The slots of the scores in between may run off the end, and carry on from the start.
  start = slot_of(low + 1)
  end = start + min(high - low, slot_count)
  for (first, last) in [(Int(start), min(end, slot_count)), (0, end - slot_count)] {
    for slot in first..last {
      @counts[slot] += if (low < @scores[slot]) & (@scores[slot] <= high) { difference } else { 0 }
    }
  }
}

fn slot_of(score: Int) -> Size { score & (slot_count - 1) }
