// Checks that the courses' listings have just their members, each once and with the score that they
// have overall. verifying.stet takes it through its steps.

import ./applicant { Applicant }
import ./course { Course, course_pair, from_course_pair }
import ./sorted_pairs { SortedPairs }
import ./storage/damage { Damage }
import ./storage/key { TreeKey, payload, stem }

// `scored` is how many of the members have been found by number, and given their scores.
pub type CourseCheck {
  members: List<(Course, Applicant)> = [],
  scored: Size = 0,
  expected: SortedPairs = SortedPairs.empty(),
  lines_seen: Size = 0,
  has_mismatch: Bool = false,
}

internal fn CourseCheck.new() -> CourseCheck { CourseCheck {} }

internal fn CourseCheck.add_member_keys(edit self, keys: [TreeKey]) {
  for key in keys {
    course = Course.of(payload(key)) else return @note_mismatch()
    number = Int.of(stem(key)) else return @note_mismatch()
    @members.push((course, Applicant { number, score: 0 }))
  }
}

// It never gets past a member who isn't listed, or who is in a second course.
internal fn CourseCheck.add_number_keys(edit self, keys: [TreeKey]) {
  for key in keys {
    edit next = @members.get(@scored) else return
    listed = Applicant.from_number_key(key)
    if listed.number == next.1.number {
      next.1 = listed
      @scored += 1
    }
  }
}

internal fn CourseCheck.sort(edit self) {
  members = @members.take()
  if @scored != members.size { return @note_mismatch() }
  @expected = SortedPairs.of(members.size, index => course_pair(members[index].0, members[index].1))
}

// The courses have to come lowest code first.
internal fn CourseCheck.match_listing_keys(edit self, code: u64, keys: [TreeKey]) {
  first = @lines_seen
  @lines_seen += keys.size
  if @lines_seen > @expected.size() { return @note_mismatch() }
  for index, key in keys {
    (course, line) = from_course_pair(@expected.at(first + index))
    if code != u64(course) or key != line.listing_key() { @note_mismatch() }
  }
}

internal fn CourseCheck.match_end(edit self) {
  if @lines_seen != @expected.size() { @note_mismatch() }
}

internal fn CourseCheck.report(self) fails Damage {
  if @has_mismatch { fail :trees_disagree }
}

fn CourseCheck.note_mismatch(edit self) { @has_mismatch = true }
