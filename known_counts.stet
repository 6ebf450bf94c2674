// Remembers what the tree said about how many applicants have at least a given score, since an exam
// has few scores and most questions end by asking that. Each change keeps the answers up to date.

import ./applicant { Score, min_score }

// A score's slot is its low bits, so the scores in any range of this size are all remembered.
const slot_count = 1024

// This is below every score, so no change affects an empty slot.
const nobody = min_score - 1

pub type KnownCounts {
  scores: [Int; slot_count] = [nobody; slot_count],
  counts: [Int; slot_count] = [0; slot_count],
}
  claim every slot, score in @scores {
    score == nobody or (score > nobody and slot_of(score) == slot)
  }

// Says whether every remembered count is right for applicants who have these scores. A score of
// none stands for someone who isn't listed.
internal spec fn KnownCounts.is_right_for(self, listed: [Score?]) -> Bool {
  every slot, score in @scores { score == nobody or @counts[slot] == reaching(listed, score) }
}

spec fn reaching(listed: [Score?], least: Int) -> Int {
  listed.count(entry => entry is some(score) and score >= least)
}

internal fn KnownCounts.new() -> KnownCounts {
  claim every listed: List<Score?> { result.is_right_for(listed) }

  KnownCounts {}
}

internal inline fn KnownCounts.at_least(self, score: Score) -> Size? {
  claim every listed: List<Score?> {
    if @is_right_for(listed) and result is some(count) { count == reaching(listed, score) }
  }

  if @scores[slot_of(score)] == score { @counts[slot_of(score)] } else { none }
}

internal fn KnownCounts.remember(edit self, score: Score, count: Size) {
  claim @at_least(score) == count
  claim every listed: List<Score?> {
    if (old self).is_right_for(listed) and count == reaching(listed, score) {
      @is_right_for(listed)
    }
  }

  (@scores[slot_of(score)], @counts[slot_of(score)]) = (score, count)
}

internal fn KnownCounts.forget_all(edit self) {
  claim every listed: List<Score?> { @is_right_for(listed) }

  @scores.fill(nobody)
}

// Allows for one applicant's change. A score of none means that they aren't listed.
internal simd fn KnownCounts.update(edit self, before: Score?, after: Score?) {
  claim every listed: List<Score?> {
    every who, score in listed {
      if (old self).is_right_for(listed) and score == before {
        @is_right_for(listed.with_item_at(who, after))
      }
    }
  }

  (from, to) = (Int(before else nobody), Int(after else nobody))
  (low, high, difference) = (min(from, to), max(from, to), (to - from).sign())

  // The slots of the scores in between may run off the end, and carry on from the start.
  start = slot_of(low + 1)
  end = start + min(high - low, slot_count)
  for (first, last) in [(Int(start), min(end, slot_count)), (0, end - slot_count)] {
    for slot in first..last {
      @counts[slot] += if (low < @scores[slot]) & (@scores[slot] <= high) { difference } else { 0 }
    }
  }
}

fn slot_of(score: Int) -> Size { score & (slot_count - 1) }
