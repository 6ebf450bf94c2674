// Questions about the overall rankings. course_questions.stet asks the same within a course.

part of rankings

// A line of the listing, which has the highest score first and breaks ties by the lowest number.
pub type Position = Int where it >= 1

// A rank is one more than the number of higher scores, so ranks run 1, 2, 2, 4.
pub data Ranked { rank: Int, number: ApplicationNumber, score: Score }

// `admitted` is how many have this score or a higher one. Of those, `above` scored higher and
// `tied` scored exactly this. `places_left` remain for the tied, once those above have theirs.
pub data Cutoff { score: Score, admitted: Size, above: Size, tied: Size, places_left: Size }

// Says whether everyone who is admitted, and every place, is counted exactly once.
pub spec fn Cutoff.accounts_for(self, places: Size) -> Bool {
  @above + @tied == @admitted and @above + @places_left == places
}

pub fn Rankings.size(edit self) -> Size fails DriveFailed | Damage | MustReopen uses Drive {
  @store.check_usable()
  by_score.size(edit @store)
}

pub fn Rankings.score_of(edit self, number: ApplicationNumber) -> Score?
    fails DriveFailed | Damage | MustReopen uses Drive {
  @store.check_usable()
  score_in(by_number.find_by_stem(edit @store, last_number_key(number)))
}

pub fn Rankings.rank_of(edit self, number: ApplicationNumber) -> Int?
    fails DriveFailed | Damage | MustReopen uses Drive {
  @rank_of_score(try @score_of(number))
}

// Returns the rank that this score has, or would have if someone scored it.
pub fn Rankings.rank_of_score(edit self, score: Score) -> Int
    fails DriveFailed | Damage | MustReopen uses Drive {
  @store.check_usable()
  @count_above(by_score, score) + 1
}

// Returns whoever is on this line of the listing. In a tie, their rank may be an earlier number.
pub fn Rankings.applicant_at(edit self, position: Position) -> Ranked?
    fails DriveFailed | Damage | MustReopen uses Drive {
  @store.check_usable()
  @line_of(by_score, position)
}

// Returns the score that wins the last of this many places. All who tie with it are admitted, even
// if they overfill the places. It's none if there are no places or no applicants.
pub fn Rankings.cutoff(edit self, places: Size) -> Cutoff? fails DriveFailed | Damage | MustReopen
    uses Drive {
  claim if succeeds and result is some(found) { found.accounts_for(places) }

  @store.check_usable()
  @cutoff_of(by_score, places)
}

// Both ends are included. If `low` is above `high`, nobody is between them.
pub fn Rankings.count_between(edit self, low: Score, high: Score) -> Size
    fails DriveFailed | Damage | MustReopen uses Drive {
  @store.check_usable()
  @count_range(by_score, low, high)
}

// Returns `count` lines of the listing, or as many as there are, starting with line `first`.
pub fn Rankings.listing(edit self, first: Position, count: Size) -> List<Ranked>
    fails DriveFailed | Damage | MustReopen uses Drive {
  @store.check_usable()
  @lines_of(by_score, first, count)
}

// From here to `count_above`, `listed` is either the overall listing or a course's.
inline fn Rankings.line_of(edit self, listed: Tree, position: Position) -> Ranked? {
  if position > listed.size(edit @store) { return none }
  Applicant { number, score } = Applicant.from_listing_key(listed.key_at(edit @store, position - 1))
  Ranked { rank: @count_above(listed, score) + 1, number, score }
}

inline fn Rankings.cutoff_of(edit self, listed: Tree, places: Size) -> Cutoff? {
  last_place = try Position.of(min(places, listed.size(edit @store)))
  (top, near) = listed.top_at(edit @store, last_place - 1)
  score = score_of_top(top)

  // One end of the tie is beneath `near`, so only the other takes a second path. The near end goes
  // first, while that page is sure to be in the cache.
  var above: Size = 0, admitted: Size = 0
  if near.covers(last_listing_key(score)) {
    admitted = @count_at_least(listed, score, near)
    above = @count_above(listed, score, near)
  } else {
    above = @count_above(listed, score, near)
    admitted = @count_at_least(listed, score)
  }

  if not above < last_place <= admitted { panic("the last place goes to one of the tied") }
  Cutoff { score, admitted, above, tied: admitted - above, places_left: places - above }
}

inline fn Rankings.lines_of(edit self, listed: Tree, first: Position, count: Size) -> List<Ranked> {
  var lines = List<Ranked>()
  wanted = min(count, listed.size(edit @store) - first + 1)
  if wanted <= 0 { return lines }

  lines.reserve_exact(wanted)
  var rank = first, tied_score = max_score + 1
  listed.for_each_key(edit @store, first - 1, first - 1 + wanted, key => {
    Applicant { number, score } = Applicant.from_listing_key(key)
    if score != tied_score { (rank, tied_score) = (first + lines.size, score) }
    lines.push(Ranked { rank, number, score })
  })

  // The first line may be partway through a tie.
  first_rank = @count_above(listed, lines[0].score) + 1
  for edit line in lines {
    if line.rank != first { break }
    line.rank = first_rank
  }

  lines
}

inline fn Rankings.count_range(edit self, listed: Tree, low: Score, high: Score) -> Size {
  if low > high { 0 } else { @count_at_least(listed, low) - @count_above(listed, high) }
}

fn Rankings.count_at_least(edit self, listed: Tree, score: Score, near: Subtree? = none) -> Size {
  // Only the overall tree's own answer for this score is remembered.
  claim before KnownCounts.remember(_, least, remembered) {
    last Tree.count_through(asked, _, probe, _) returned answer
      and asked == by_score
      and probe == last_listing_key(least)
      and answer == remembered
  }

  if listed != by_score {
    return listed.count_through(edit @store, last_listing_key(score), near)
  }

  if @known.at_least(score) is some(count) { return count }
  count = by_score.count_through(edit @store, last_listing_key(score), near)
  @known.remember(score, count)
  count
}

fn Rankings.count_above(edit self, listed: Tree, score: Score, near: Subtree? = none) -> Size {
  if score == max_score { 0 } else { @count_at_least(listed, score + 1, near) }
}
