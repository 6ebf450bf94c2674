// A plain version of the rankings, written from the spec. It keeps a Map and counts afresh for each
// answer, and uses nothing of the package's but its types.

import rankings { Change, CourseSize, Cutoff, Entrant, Ranked, Rankings }

// Both are by number, and `courses` has only those who are in one.
pub data Model { scores: Map<Int, Int> = Map(), courses: Map<Int, Int> = Map() }

pub fn Model.of(entrants: [Entrant]) -> Model {
  var model = Model {}
  for entrant in entrants {
    model.scores[entrant.number] = entrant.score
    if entrant.course is some(course) { model.courses[entrant.number] = course }
  }

  model
}

// Returns the rankings that there would be if this course's applicants were the only ones.
pub fn Model.within(self, course: Int) -> Model {
  var scores = @scores
  scores.retain((number, _) => @courses.get(number) == course)
  Model { scores }
}

pub fn Model.course_sizes(self) -> List<CourseSize> {
  codes = Set.of(@courses.values()).keys().sorted()
  codes.map(course => CourseSize { course, size: @courses.count((_, other) => other == course) })
}

// Returns the model after the changes, or none if one of them should be refused.
pub fn Model.after(self, changes: [Change]) -> Model? {
  var scores = @scores, courses = @courses
  for change in changes {
    match change {
      :add(number, score) => if scores.put(number, score) is not none { return none }
      :correct(number, score) => if scores.put(number, score) is none { return none }
      :withdraw(number) => {
        if scores.swap_remove(number) is none { return none }
        _ = courses.swap_remove(number)
      }
      :add_to_course(number, score, course) => {
        if scores.put(number, score) is not none { return none }
        courses[number] = course
      }
      :move(number, target) => {
        if not scores.has(number) { return none }
        if target is some(course) {
          courses[number] = course
        } else {
          _ = courses.swap_remove(number)
        }
      }
    }
  }

  Model { scores, courses }
}

pub fn Model.rank_of_score(self, score: Int) -> Int {
  1 + @scores.count((_, other) => other > score)
}

pub fn Model.count_between(self, low: Int, high: Int) -> Int {
  @scores.count((_, score) => low <= score <= high)
}

pub fn Model.listing(self) -> List<Ranked> {
  lines = @scores.map((number, score) => Ranked { rank: @rank_of_score(score), number, score })
  lines.sorted_by(line => (line.rank, line.number))
}

// Admits everyone who was beaten by fewer applicants than there are places.
pub fn Model.cutoff(self, places: Int) -> Cutoff? {
  admitted = @scores.values().filter(score => @rank_of_score(score) <= places)
  score = try admitted.min()
  above = @scores.count((_, other) => other > score)
  tied = @scores.count((_, other) => other == score)
  Cutoff { score, admitted: admitted.size, above, tied, places_left: places - above }
}

// Makes a lone change by its own call, and any others as a batch.
pub fn make(edit office: Rankings, changes: [Change]) {
  match changes {
    [:add(number, score)] => office.add(number, score)
    [:correct(number, score)] => _ = office.correct(number, score)
    [:withdraw(number)] => _ = office.withdraw(number)
    [:add_to_course(number, score, course)] => office.add(number, score, course)
    [:move(number, course)] => _ = office.move(number, course)
    else => office.apply(changes)
  }
}

// Verifies the rankings, and returns who they list. The overall listing has to have each of them
// once, in order and with the right rank. Each course's has to be just its own lines of that.
pub fn read_back(edit office: Rankings) -> Model {
  office.verify()
  lines = office.listing(1, 10_000)
  expect lines.size == office.size()
    and lines == lines.sorted_by(line => (-line.score, line.number))
  for index, line in lines {
    is_tied = index > 0 and lines[index - 1].score == line.score
    expect line.rank == if is_tied { lines[index - 1].rank } else { index + 1 }
  }

  var model = Model { scores: Map.of(lines, line => (Int(line.number), Int(line.score))) }
  expect model.scores.size == lines.size
  for CourseSize { course, size } in office.courses() {
    listed = office.course_listing(course, 1, 10_000).map(line => (line.number, line.score))
    for (number, _) in listed { expect model.courses.put(number, course) is none }
    members = lines.filter(line => model.courses.get(line.number) == course)
    expect listed == members.map(line => (line.number, line.score)) and listed.size == size
  }

  model
}

// Asks every kind of question, about every applicant.
pub fn expect_agreement(edit office: Rankings, model: Model) {
  office.verify()
  lines = model.listing()
  expect office.size() == lines.size and office.listing(1, lines.size + 1) == lines
  expect office.applicant_at(lines.size + 1) is none
  for index, line in lines {
    other = lines[index * 7 % lines.size].score
    expect office.score_of(line.number) == line.score and office.rank_of(line.number) == line.rank
    expect office.course_of(line.number) == model.courses.get(line.number)
    expect office.applicant_at(index + 1) == line
    expect office.listing(index + 1, 12) == lines[index..].first_items(12)
    expect office.count_between(line.score, other) == model.count_between(line.score, other)
  }

  for places in [0, 1, lines.size / 3, lines.size, lines.size + 1] {
    expect office.cutoff(places) == model.cutoff(places)
  }

  sizes = model.course_sizes()
  expect office.courses() == sizes
  for course in Set.of(sizes.map(entry => entry.course) + [1, 8, 9_999]) {
    expect_course_agreement(edit office, course, model.within(course))
  }
}

fn expect_course_agreement(edit office: Rankings, course: Int, model: Model) {
  lines = model.listing()
  expect office.course_size(course) == lines.size
  expect office.course_listing(course, 1, lines.size + 1) == lines
  expect office.course_applicant_at(course, lines.size + 1) is none
  expect office.course_rank_of_score(course, 3) == model.rank_of_score(3)
  expect office.course_count_between(course, 0, 3) == model.count_between(0, 3)
  for index, line in lines {
    other = lines[index * 7 % lines.size].score
    expect office.course_rank_of(line.number) == line.rank
    expect office.course_applicant_at(course, index + 1) == line
    expect office.course_listing(course, index + 1, 12) == lines[index..].first_items(12)
    expect office.course_count_between(course, line.score, other)
      == model.count_between(line.score, other)
  }

  for places in [0, 1, lines.size / 3, lines.size, lines.size + 1] {
    expect office.course_cutoff(course, places) == model.cutoff(places)
  }
}
