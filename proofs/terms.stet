// The terms in which the claims about changes are stated. No running code uses these.

part of rankings

// Says whether the pages make whole trees, overall and for the courses, in which every count is
// right.
spec fn has_sound_trees(store: Store) -> Bool { trees_of(store).is_sound() }

// If every branch had at least two children, says whether every branch still does.
spec fn stays_forked(store: Store, earlier: Store) -> Bool {
  store.model.forest.is_forked() or not earlier.model.forest.is_forked()
}

// Says whether each tree has this applicant exactly once, with this score. If that's none, it says
// that neither has them at all.
spec fn is_listed_as(store: Store, number: ApplicationNumber, listed: Score?) -> Bool {
  every score: Score {
    (entry, copies) = (Applicant { number, score }, Int(listed == score))
    store.model.forest.copies(by_score.root(store.pager), entry.listing_key()) == copies
      and store.model.forest.copies(by_number.root(store.pager), entry.number_key()) == copies
  }
}

spec fn has_same_others(store: Store, earlier: Store, number: ApplicationNumber) -> Bool {
  every other: ApplicationNumber {
    every listed: Score? {
      if other != number and is_listed_as(earlier, other, listed) {
        is_listed_as(store, other, listed)
      }
    }
  }
}

// Says whether the applicant is a member of just this course, which lists them exactly once, with
// this score. No other course lists them at all.
spec fn Trees.places(self, number: ApplicationNumber, listed: Score?, placed: Course?) -> Bool {
  opaque

  every course: Course {
    @member_copies(member_key(number, course)) == Int(placed == course)
  }
    and every course: Course {
      every score: Score {
        @course_copies(course, Applicant { number, score }.listing_key())
          == Int(placed == course and listed == score)
      }
    }
}

spec fn Trees.has_others_placed_as(self, earlier: Trees, number: ApplicationNumber) -> Bool {
  opaque

  every other: ApplicationNumber {
    every listed: Score? {
      every course: Course? {
        if other != number and earlier.places(other, listed, course) {
          @places(other, listed, course)
        }
      }
    }
  }
}
