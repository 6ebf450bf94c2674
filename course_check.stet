// Checks that the courses' listings have just their members, each once and with the score that they
// have overall. It takes the members' keys, then the keys of the tree by number, and then each
// course's listing, lowest code first.

import ./applicant { Applicant }
import ./course { Course, course_pair, from_course_pair }
import ./sorted_pairs { SortedPairs }
import ./storage/damage { Damage }
import ./storage/key { TreeKey, payload, stem }

// `scored` is how many of the members have been found by number, and given their scores.
pub type CourseCheck {
  members: List<(Course, Applicant)> = [],
  scored: Size = 0,
  listings: SortedPairs = SortedPairs.empty(),
  lines_seen: Size = 0,
}

internal fn CourseCheck.new() -> CourseCheck { CourseCheck {} }

internal fn CourseCheck.add_member_keys(edit self, keys: [TreeKey]) fails Damage {
  for key in keys {
    course = Course.of(payload(key)) else fail :trees_disagree
    number = Int.of(stem(key)) else fail :trees_disagree
    @members.push((course, Applicant { number, score: 0 }))
  }
}

// It never gets past a member who isn't listed, or who is in a second course.
internal fn CourseCheck.add_number_keys(edit self, keys: [TreeKey]) {
  for key in keys {
    edit next = @members.get(@scored) else return
    listed = Applicant.from_number_key(key)
    if listed.number == next.1.number {
      next.1 = listed
      @scored += 1
    }
  }
}

internal fn CourseCheck.sort_members(edit self) fails Damage {
  members = @members.take()
  if @scored != members.size { fail :trees_disagree }
  @listings = SortedPairs.of(members.size, index => course_pair(members[index].0, members[index].1))
}

internal fn CourseCheck.match_listing_keys(edit self, code: u64, keys: [TreeKey]) fails Damage {
  if @lines_seen + keys.size > @listings.size() { fail :trees_disagree }
  for key in keys {
    (course, expected) = from_course_pair(@listings.at(@lines_seen))
    if code != u64(course) or key != expected.listing_key() { fail :trees_disagree }
    @lines_seen += 1
  }
}

internal fn CourseCheck.has_seen_everyone(self) -> Bool { @lines_seen == @scored }
