// Checks all that a drive holds. An `Audit` checks each tree by itself, and hands its keys to two
// checks that the trees agree, one overall and one for the courses. Both work in the same way. They
// gather applicants, sort them into the lines that they expect, and match a listing's keys against
// those. They only note a mismatch, and fail when they're asked to report.
//
// When they're asked decides which `Damage` a caller gets for a drive that has several kinds. The
// courses' check is asked after each step that can find a mismatch, and the overall one last.

part of rankings

// Reads the log and every page from the drive, and fails unless they're undamaged, each stored
// count equals the entries beneath it, and each applicant is in both overall trees exactly once,
// with one score. Each course has to list just its members, with those scores. It holds every
// applicant in memory.
pub fn Rankings.verify(edit self) fails DriveFailed | Damage | MustReopen uses Drive {
  @store.check_drive()
  var overall = CrossCheck.new(@size()), in_courses = CourseCheck.new()
  var walk = Audit.new(@store.pager)
  trees = @store.anchors.map(CourseTrees.at)

  // Gather everyone's course, and then their score.
  if trees?.members is some(members) {
    walk.check_tree(edit @store, members, keys => {
      in_courses.add_member_keys(keys)
      in_courses.report()
    })
  }

  walk.check_tree(edit @store, by_number, keys => {
    overall.add_number_keys(keys)
    in_courses.add_number_keys(keys)
  })

  // Match the overall listing.
  overall.sort()
  walk.check_tree(edit @store, by_score, keys => overall.match_listing_keys(keys))
  overall.match_end()

  // Match each listing that the directory has. None may be empty, or be a course's second.
  var entries = List<TreeKey>()
  if trees?.directory is some(directory) {
    walk.check_tree(edit @store, directory, keys => entries.extend(keys))
  }

  in_courses.sort()
  in_courses.report()
  for index, entry in entries {
    listing = listing_at(payload(entry))
    walk.check_tree(edit @store, listing, keys => {
      in_courses.match_listing_keys(stem(entry), keys)
      in_courses.report()
    })

    is_repeated = index > 0 and stem(entries[index - 1]) == stem(entry)
    if is_repeated or listing.size(edit @store) == 0 { fail Damage.trees_disagree }
  }

  in_courses.match_end()
  in_courses.report()

  walk.finish()
  overall.report()
}
