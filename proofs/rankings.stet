// Why swapping an applicant's keys in both overall trees changes their score, and nobody else's.

part of rankings

spec fn ScoreUpdate.relists(self, earlier: Store, store: Store) -> Bool {
  has_same_others(store, earlier, @number)
    and (if is_listed_as(earlier, @number, @before) { is_listed_as(store, @number, @after) })
    and every listed: Score? {
      if @before is not none and is_listed_as(earlier, @number, listed) { listed == @before }
    }
}

spec fn ScoreUpdate.swaps_keys(self, earlier: Store, store: Store) -> Bool {
  (was, now) = (earlier.model.forest, store.model.forest)
  (listing, numbers) = (by_score.root(earlier.pager), by_number.root(earlier.pager))
  store.pager.geometry == earlier.pager.geometry
    and (if number_key_of(@number, @before) is some(key) { was.copies(numbers, key) >= 1 })
    and every key: TreeKey {
      now.copies(listing, key)
        == was.copies(listing, key)
          + Int(listing_key_of(@number, @after) == key)
          - Int(listing_key_of(@number, @before) == key)
    }
    and every key: TreeKey {
      now.copies(numbers, key)
        == was.copies(numbers, key)
          + Int(number_key_of(@number, @after) == key)
          - Int(number_key_of(@number, @before) == key)
    }
}

spec fn listing_key_of(number: ApplicationNumber, listed: Score?) -> TreeKey? {
  Applicant { number, score: try listed }.listing_key()
}

spec fn number_key_of(number: ApplicationNumber, listed: Score?) -> TreeKey? {
  Applicant { number, score: try listed }.number_key()
}

proof fn swapped_keys_relist(update: ScoreUpdate, earlier: Store, store: Store) {
  claim if update.swaps_keys(earlier, store) { update.relists(earlier, store) }
}

proof fn a_found_key_is_the_applicants(key: TreeKey, number: ApplicationNumber) {
  require stem(key) == stem(last_number_key(number))
  claim number_key_of(number, Applicant.from_number_key(key).score) == key
}

spec fn Update.member_key_in(self, course: Course?) -> TreeKey? { member_key(@number, try course) }

spec fn Update.swaps_course_keys(self, was: Trees, now: Trees) -> Bool {
  now.has_members_of(was, @member_key_in(@before.course), @member_key_in(@after.course))
    and every course: Course {
      every key: TreeKey {
        now.course_copies(course, key)
          == was.course_copies(course, key)
            + Int(@after.course == course and listing_key_of(@number, @after.score) == key)
            - Int(@before.course == course and listing_key_of(@number, @before.score) == key)
      }
    }
}

spec fn Update.relists_in_courses(self, was: Trees, now: Trees) -> Bool {
  now.has_others_placed_as(was, @number)
    and if was.places(@number, @before.score, @before.course) {
      now.places(@number, @after.score, @after.course)
    }
}

proof fn swapped_course_keys_relist(update: Update, was: Trees, now: Trees) {
  claim if update.swaps_course_keys(was, now) { update.relists_in_courses(was, now) }
}
