// Fills empty rankings from a list. Each tree is built from its leaves up, and saved by a
// checkpoint.

part of rankings

// Fills empty rankings from a list in any order, with all of it or none. It's much faster than
// adding the applicants.
pub fn Rankings.load(edit self, applicants: [Applicant])
    fails Refusal | DriveFailed | Damage | MustReopen uses Drive {
  claim before Store.save_pages(_) { KnownCounts.forget_all called }
  claim if succeeds { ActionLog.restart returned _ }

  @fill(applicants.size, index => applicants[index], _ => none)
}

// Does what `load` does, and puts each applicant in their course, if they have one.
pub fn Rankings.load_with_courses(edit self, entrants: [Entrant])
    fails Refusal | DriveFailed | Damage | MustReopen uses Drive {
  claim before Store.save_pages(_) { KnownCounts.forget_all called }
  claim if succeeds { ActionLog.restart returned _ }

  @fill(
    entrants.size,
    index => Applicant { number: entrants[index].number, score: entrants[index].score },
    index => entrants[index].course,
  )
}

inline fn Rankings.fill(
  edit self,
  size: Size,
  applicant_at: fn(Size) -> Applicant,
  course_at: fn(Size) -> Course?,
) {
  if @size() > 0 { fail Refusal.not_empty }
  var sorted = SortedPairs.of(size, index => applicant_at(index).number_pair())
  for index in 1..size {
    number = sorted.at(index).0
    if number == sorted.at(index - 1).0 { fail Refusal.already_listed(Int(number)) }
  }

  @known.forget_all()
  @store.act_unlogged((edit pager, edit anchors) => {
    fill_tree(
      edit pager,
      by_number,
      size,
      index => Applicant.from_number_pair(sorted.at(index)).number_key(),
    )
    sorted = SortedPairs.empty()  // This frees its memory for the next sort.
    sorted = SortedPairs.of(size, index => applicant_at(index).listing_pair())
    fill_tree(
      edit pager,
      by_score,
      size,
      index => Applicant.from_listing_pair(sorted.at(index)).listing_key(),
    )
    sorted = SortedPairs.empty()
    fill_courses(
      edit pager,
      edit anchors,
      size,
      index => (try course_at(index), applicant_at(index)),
    )
  })
}

// Fills the courses of empty rankings. `member_at` gives none for someone who has no course.
inline fn fill_courses(
  edit pager: Pager,
  edit anchors: Anchors?,
  size: Size,
  member_at: fn(Size) -> (Course, Applicant)?,
) {
  var sorted = SortedPairs.of(size, index => {
    (course, member) = try member_at(index)
    (u64(member.number), u64(course))
  })

  if sorted.size() == 0 { return }
  earlier = anchors.map(CourseTrees.at)
  members = fill_tree(edit pager, earlier?.members, sorted.size(), index => {
    (number, course) = sorted.at(index)
    member_key(Int(number), Int(course))
  })

  sorted = SortedPairs.empty()  // This frees its memory for the next sort.
  sorted = SortedPairs.of(size, index => {
    (course, member) = try member_at(index)
    course_pair(course, member)
  })

  entries = fill_listings(edit pager, sorted)
  directory = fill_tree(edit pager, earlier?.directory, entries.size, index => entries[index])
  anchors = (members, directory)
}

// Makes a tree for each course among the pairs, and returns their keys for the directory.
fn fill_listings(edit pager: Pager, pairs: SortedPairs) -> List<TreeKey> {
  var entries = List<TreeKey>(), start: Size = 0
  while start < pairs.size() {
    (course, end) = course_run(start, pairs.size(), index => pairs.at(index))
    root = fill_tree(edit pager, none, end - start, index => {
      from_course_pair(pairs.at(start + index)).1.listing_key()
    })

    entries.push(directory_key(course, root))
    start = end
  }

  entries
}
