// Questions about courses.

part of rankings

pub data CourseSize { course: Course, size: Size }

// Returns the courses that have applicants, lowest code first.
pub fn Rankings.courses(edit self) -> List<CourseSize> fails DriveFailed | Damage | MustReopen
    uses Drive {
  @pages.check_usable()
  directory = CourseTrees.at(@pages.anchors else return []).directory
  var entries = List<TreeKey>()
  count = directory.size(edit @pages)
  directory.for_each_key(edit @pages, 0, count, entry => entries.push(entry))
  entries.map(entry => CourseSize {
    course: Int(stem(entry)),
    size: listing_at(payload(entry)).size(edit @pages),
  })
}

// It's none if they have no course, or aren't listed.
pub fn Rankings.course_of(edit self, number: ApplicationNumber) -> Course?
    fails DriveFailed | Damage | MustReopen uses Drive {
  @pages.check_usable()
  find_course(edit @pages, number)
}
