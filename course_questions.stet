// Questions about courses. Those that have an overall twin answer as it would if the course's
// applicants were the only ones.

part of rankings

pub data CourseSize { course: Course, size: Size }

// Returns the courses that have applicants, lowest code first.
pub fn Rankings.courses(edit self) -> List<CourseSize> fails DriveFailed | Damage | MustReopen
    uses Drive {
  @store.check_usable()
  directory = CourseTrees.at(@store.anchors else return []).directory
  var entries = List<TreeKey>()
  count = directory.size(edit @store)
  directory.for_each_key(edit @store, 0, count, entry => entries.push(entry))
  entries.map(entry => CourseSize {
    course: Int(stem(entry)),
    size: listing_at(payload(entry)).size(edit @store),
  })
}

// It's none if they have no course, or aren't listed.
pub fn Rankings.course_of(edit self, number: ApplicationNumber) -> Course?
    fails DriveFailed | Damage | MustReopen uses Drive {
  @store.check_usable()
  find_course(edit @store, number)
}

// Returns their rank within their course. It's none if they have no course, or aren't listed.
pub fn Rankings.course_rank_of(edit self, number: ApplicationNumber) -> Int?
    fails DriveFailed | Damage | MustReopen uses Drive {
  course = try @course_of(number)
  @course_rank_of_score(course, @score_of(number) else panic("a course's members are listed"))
}

pub fn Rankings.course_size(edit self, course: Course) -> Size
    fails DriveFailed | Damage | MustReopen uses Drive {
  listed = @tree_of(course) else return 0
  listed.size(edit @store)
}

pub fn Rankings.course_rank_of_score(edit self, course: Course, score: Score) -> Int
    fails DriveFailed | Damage | MustReopen uses Drive {
  listed = @tree_of(course) else return 1
  @count_above(listed, score) + 1
}

pub fn Rankings.course_applicant_at(edit self, course: Course, position: Position) -> Ranked?
    fails DriveFailed | Damage | MustReopen uses Drive {
  @line_of(try @tree_of(course), position)
}

pub fn Rankings.course_cutoff(edit self, course: Course, places: Size) -> Cutoff?
    fails DriveFailed | Damage | MustReopen uses Drive {
  claim if succeeds and result is some(found) { found.accounts_for(places) }

  @cutoff_of(try @tree_of(course), places)
}

pub fn Rankings.course_count_between(edit self, course: Course, low: Score, high: Score) -> Size
    fails DriveFailed | Damage | MustReopen uses Drive {
  listed = @tree_of(course) else return 0
  @count_range(listed, low, high)
}

pub fn Rankings.course_listing(
  edit self,
  course: Course,
  first: Position,
  count: Size,
) -> List<Ranked> fails DriveFailed | Damage | MustReopen uses Drive {
  listed = @tree_of(course) else return []
  @lines_of(listed, first, count)
}

fn Rankings.tree_of(edit self, course: Course) -> Tree? {
  @store.check_usable()
  find_listing(edit @store, course)
}
