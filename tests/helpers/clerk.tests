// Draws options and valid changes, for tests that need rankings with any history.

import random
import rankings { Applicant, Change, Course, Entrant, Options, Rankings, max_score, min_score }
import ./model { Model, expect_agreement, make }

// Enters rising numbers with scores that are close together, so that leaves pack tightly. Now and
// then a number or a score is mistyped, by any amount, and it's soon put right.
pub type Clerk {
  pub rng: random.Rng,
  pub readonly model: Model,
  last_number: Int,
  widest_gap: Int,
  score_count: Int,
  course_count: Int,
  share_batched: F64,
  mends: List<Change> = [],
}

pub fn Clerk.new(seed: Int, take model: Model) -> Clerk {
  var rng = random.new(seed)
  last_number = model.scores.keys().max() else [0, 2027_0000_0000][rng.below(2)]
  widest_gap = [1, 1, 1000][rng.below(3)]
  score_count = [1, 5, 401][rng.below(3)]
  share_batched = [0.0, 0.02, 0.5][rng.below(3)]
  course_count = [0, 0, 0, 1, 4, 9_999][rng.below(6)]
  Clerk { rng, model, last_number, widest_gap, score_count, course_count, share_batched }
}

// Makes changes, singly and in batches, until this many applicants are listed.
pub fn Clerk.bring_to(edit self, edit office: Rankings, size: Size) {
  while @model.scores.size != size {
    var changes = List<Change>()
    count = if @rng.chance(@share_batched) { @rng.between(2, 200) } else { 1 }
    while changes.size < count and @model.scores.size != size {
      change = @change_toward(size)
      @model = @model.after([change]) else panic("the change is valid")
      changes.push(change)
    }

    make(edit office, changes)
    office.verify()
  }

  expect_agreement(edit office, @model)
}

// The rankings have to be empty.
pub fn Clerk.load(edit self, edit office: Rankings, size: Size) {
  for _ in 0..size { @model.scores[@next_number()] = @rng.below(@score_count) }
  if @course_count == 0 {
    office.load(@model.scores.map((number, score) => Applicant { number, score }))
  } else {
    var entrants = @model.scores.map((number, score) => Entrant { number, score })
    for edit entrant in entrants { entrant.course = @any_course() }
    office.load_with_courses(entrants)
    @model = Model.of(entrants)
  }

  office.verify()
}

fn Clerk.change_toward(edit self, size: Size) -> Change {
  is_growing = @model.scores.size < size
  if (not is_growing or @rng.chance(0.5)) and @mends.pop() is some(mend) { return mend }

  score = @rng.below(@score_count)
  listed = @rng.choice(@model.scores.keys()) else return @addition(score)
  if @rng.chance(0.05) { return @mistype(listed, score) }
  if @rng.chance(0.15) { return :correct(listed, score) }
  if @course_count > 0 and @rng.chance(0.2) { return :move(listed, @any_course()) }
  is_adding = @rng.chance(if is_growing { 0.9 } else { 0.1 }) or not @mends.is_empty()
  if is_adding { @addition(score) } else { :withdraw(listed) }
}

fn Clerk.addition(edit self, score: Int) -> Change {
  number = @next_number()
  if @any_course() is some(course) {
    :add_to_course(number, score, course)
  } else {
    :add(number, score)
  }
}

fn Clerk.any_course(edit self) -> Course? { Course.of(@rng.between(0, @course_count)) }

fn Clerk.mistype(edit self, listed: Int, score: Int) -> Change {
  number = @last_number + (1 << @rng.below(63))
  if @rng.chance(0.5) and not @model.scores.has(number) {
    @mends.push(:withdraw(number))
    return :add(number, score)
  }

  @mends.push(:correct(listed, score))
  :correct(listed, @rng.between(min_score, max_score) >> @rng.below(32))
}

fn Clerk.next_number(edit self) -> Int {
  @last_number += @rng.between(1, @widest_gap)
  while @model.scores.has(@last_number) { @last_number += 1 }
  @last_number
}

pub fn any_options(edit rng: random.Rng) -> Options {
  Options {
    page_size: [128, rng.between(129, 300), rng.between(300, 4096), 4096][rng.below(4)],
    cache_pages: [1, 2, 5, 1024][rng.below(4)],
    log_limit: [0, 2000, 4 << 20][rng.below(3)],
  }
}
