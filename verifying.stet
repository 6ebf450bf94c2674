// Checks all that a drive holds.

part of rankings

// Reads the log and every page from the drive, and fails unless they're undamaged, each stored
// count equals the entries beneath it, and each applicant is in both trees exactly once, with one
// score. Each course has to list just its members, with those scores. It holds every applicant in
// memory.
pub fn Rankings.verify(edit self) fails DriveFailed | Damage | MustReopen uses Drive {
  @store.check_drive()
  var check = CrossCheck.new(@size()), walk = Audit.new(@store.pager)
  var course_check = CourseCheck.new()
  trees = @store.anchors.map(CourseTrees.at)
  if trees?.members is some(members) {
    walk.check_tree(edit @store, members, keys => course_check.add_member_keys(keys))
  }

  walk.check_tree(edit @store, by_number, keys => {
    check.add_number_keys(keys)
    course_check.add_number_keys(keys)
  })

  walk.check_tree(edit @store, by_score, keys => check.match_listing_keys(keys))
  if trees?.directory is some(directory) {
    audit_listings(edit @store, edit walk, directory, course_check)
  }

  walk.finish()
  if not check.agrees() { fail Damage.trees_disagree }
}

// Audits the directory and each course's listing. The check has to have its members' scores.
fn audit_listings(edit store: Store, edit walk: Audit, directory: Tree, take check: CourseCheck) {
  var entries = List<TreeKey>()
  walk.check_tree(edit store, directory, keys => entries.extend(keys))
  check.sort_members()
  for index, entry in entries {
    listing = listing_at(payload(entry))
    walk.check_tree(edit store, listing, keys => check.match_listing_keys(stem(entry), keys))
    is_repeated = index > 0 and stem(entries[index - 1]) == stem(entry)
    if is_repeated or listing.size(edit store) == 0 { fail Damage.trees_disagree }
  }

  if not check.has_seen_everyone() { fail Damage.trees_disagree }
}
