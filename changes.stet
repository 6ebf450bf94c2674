// Makes single changes. Each call goes through `Rankings.make`, which looks the applicant up, works
// out the update, and edits the overall trees and then the courses' in one logged action.

part of rankings

pub fn Rankings.add(edit self, number: ApplicationNumber, score: Score, course: Course? = none)
    fails Refusal | DriveFailed | Damage | MustReopen uses Drive {
  claim ActionLog.append.calls.size <= 1
  claim if succeeds { ActionLog.append returned _ }
  claim if fails Refusal { ActionLog.append never called and Store.perform never called }
  claim before Store.perform(_, _) { ActionLog.append never called }
  claim if succeeds and has_sound_trees(old @store) and @store.model.is_faithful {
    has_sound_trees(@store)
      and stays_forked(@store, old @store)
      and has_same_others(@store, old @store, number)
      and if is_listed_as(old @store, number, none) { is_listed_as(@store, number, score) }
  }

  claim if succeeds and has_sound_trees(old @store) and @store.model.is_faithful {
    (was, now) = (trees_of(old @store), trees_of(@store))
    now.has_others_placed_as(was, number)
      and if was.places(number, none, none) { now.places(number, score, course) }
  }

  @make(
    if course is some(code) { :add_to_course(number, score, code) } else { :add(number, score) }
  )
}

// Returns the old score. Their course stays.
pub fn Rankings.correct(edit self, number: ApplicationNumber, score: Score) -> ignorable Score
    fails Refusal | DriveFailed | Damage | MustReopen uses Drive {
  // A correction is one logged action, and a refused one writes none and edits no page.
  claim ActionLog.append.calls.size <= 1
  claim if succeeds and result != score { ActionLog.append returned _ }
  claim if fails Refusal { ActionLog.append never called and Store.perform never called }

  // No edit is left out of that action by coming after it.
  claim before Store.perform(_, _) { ActionLog.append never called }

  // Every count stays right, and nobody else changes. An applicant who appeared once still does,
  // with the new score.
  claim if succeeds and has_sound_trees(old @store) and @store.model.is_faithful {
    has_sound_trees(@store)
      and stays_forked(@store, old @store)
      and has_same_others(@store, old @store, number)
      and every listed: Score? {
        if is_listed_as(old @store, number, listed) {
          listed == result and is_listed_as(@store, number, score)
        }
      }
  }

  // The course that's found for them has the new score too, and nobody else's course changes.
  claim if succeeds and has_sound_trees(old @store) and @store.model.is_faithful {
    (was, now) = (trees_of(old @store), trees_of(@store))
    now.has_others_placed_as(was, number)
      and last find_course(_, _) returned course
      and if was.places(number, result, course) { now.places(number, score, course) }
  }

  @make(:correct(number, score)).before.score else panic("only a listed applicant can be changed")
}

// Returns the score that they had. They leave their course too.
pub fn Rankings.withdraw(edit self, number: ApplicationNumber) -> ignorable Score
    fails Refusal | DriveFailed | Damage | MustReopen uses Drive {
  claim ActionLog.append.calls.size <= 1
  claim if succeeds { ActionLog.append returned _ }
  claim if fails Refusal { ActionLog.append never called and Store.perform never called }
  claim before Store.perform(_, _) { ActionLog.append never called }
  claim if succeeds and has_sound_trees(old @store) and @store.model.is_faithful {
    has_sound_trees(@store)
      and stays_forked(@store, old @store)
      and has_same_others(@store, old @store, number)
      and every listed: Score? {
        if is_listed_as(old @store, number, listed) {
          listed == result and is_listed_as(@store, number, none)
        }
      }
  }

  claim if succeeds and has_sound_trees(old @store) and @store.model.is_faithful {
    (was, now) = (trees_of(old @store), trees_of(@store))
    now.has_others_placed_as(was, number)
      and last find_course(_, _) returned course
      and if was.places(number, result, course) { now.places(number, none, none) }
  }

  @make(:withdraw(number)).before.score else panic("only a listed applicant can be changed")
}

// Puts an applicant in a course, or in none, and returns the one that they were in.
pub fn Rankings.move(edit self, number: ApplicationNumber, course: Course?) -> ignorable Course?
    fails Refusal | DriveFailed | Damage | MustReopen uses Drive {
  // A move is one logged action, unless it's refused or they're already there.
  claim ActionLog.append.calls.size <= 1
  claim if succeeds { (ActionLog.append returned _) == (result != course) }
  claim if fails Refusal { ActionLog.append never called and Store.perform never called }
  claim before Store.perform(_, _) { ActionLog.append never called }

  // Every count stays right, and everyone is listed overall just as they were.
  claim if succeeds and has_sound_trees(old @store) and @store.model.is_faithful {
    has_sound_trees(@store)
      and stays_forked(@store, old @store)
      and has_same_others(@store, old @store, number)
      and every listed: Score? {
        if is_listed_as(old @store, number, listed) { is_listed_as(@store, number, listed) }
      }
  }

  // They end up in just the new course, once and with their score, and nobody else moves.
  claim if succeeds and has_sound_trees(old @store) and @store.model.is_faithful {
    (was, now) = (trees_of(old @store), trees_of(@store))
    now.has_others_placed_as(was, number) and every listed: Score? {
      if is_listed_as(old @store, number, listed) and was.places(number, listed, result) {
        now.places(number, listed, course)
      }
    }
  }

  @make(:move(number, course)).before.course
}

// Returns what the change did.
fn Rankings.make(edit self, change: Change) -> ignorable Update {
  claim ActionLog.append.calls.size <= 1

  // The remembered counts are told of a saved change once, with its old score and its new.
  claim (ActionLog.append returned _) == (KnownCounts.update called)
  claim KnownCounts.update.calls.size <= 1
  claim if succeeds {
    every KnownCounts.update(_, old_score, new_score) returned _ {
      old_score == result.before.score and new_score == result.after.score
    }
  }

  claim if succeeds {
    result.number == change.number()
      and change.refusal(result.before.score is not none) is none
      and result.after == change.standing_after(result.before)
      and last find_course(_, _) returned course
      and course == result.before.course
  }

  spec applies = has_sound_trees(old @store)
  claim if succeeds and applies and @store.model.is_faithful {
    has_sound_trees(@store)
      and stays_forked(@store, old @store)
      and result.scores().relists(old @store, @store)
  }

  spec was = trees_of(old @store)
  claim if succeeds and applies and @store.model.is_faithful {
    result.relists_in_courses(was, trees_of(@store))
      and if result.before.course is some(course) {
        was.member_copies(member_key(change.number(), course)) > 0
      }
  }

  @store.check_usable()
  number = change.number()
  found = by_number.find_by_stem(edit @store, last_number_key(number))
  proof if found is some(entry) and applies and @store.model.is_faithful {
    a_key_in_a_leaf_is_counted(@store.model.forest, entry.at)
    a_found_key_is_the_applicants(entry.key, number)
  }

  if change.refusal(found is not none) is some(reason) { fail reason }
  before = Standing { score: score_in(found), course: find_course(edit @store, number) }
  update = Update { number, before, after: change.standing_after(before) }
  if not update.changes_overall() and not update.changes_a_course() {
    proof swapped_keys_relist(update.scores(), old @store, @store)
    proof swapped_course_keys_relist(update, was, trees_of(@store))
    return update
  }

  @store.act((edit store) => {
    if update.changes_overall() { update_overall(edit store, update.scores(), found) }
    if update.changes_a_course() { update_courses(edit store, update) }
  })

  proof swapped_keys_relist(update.scores(), old @store, @store)
  prove if applies and @store.model.is_faithful { update.scores().swaps_keys(old @store, @store) }
  prove if applies and @store.model.is_faithful { update.swaps_course_keys(was, trees_of(@store)) }
  proof swapped_course_keys_relist(update, was, trees_of(@store))
  @known.update(before.score, update.after.score)
  update
}

// `found` is the applicant's key in the tree by number, if they have one.
fn update_overall(edit store: Store, update: ScoreUpdate, found: Found?) {
  spec was = trees_of(old store)
  spec applies = was.is_sound()
    and found?.key == number_key_of(update.number, update.before)
    and if found is some(entry) { entry.is_in(was.forest, was.numbers) }
  claim if succeeds { store.model.comes_after(old store.model) }
  claim if succeeds and applies and store.model.is_faithful {
    has_sound_trees(store)
      and stays_forked(store, old store)
      and update.swaps_keys(old store, store)
      and trees_of(store).has_members_of(was, none, none)
      and trees_of(store).has_courses_of(was, none, none, none)
  }

  // The leaf that was just read is edited first, while it's likely to be in the cache.
  keys = update.keys(Applicant.number_key)
  is_done = (found, keys.1) is (some(entry), some(key)) and overwrite(edit store, entry.at, key)
  if not is_done { update_key(edit store, by_number, keys) }
  spec halfway = trees_of(store)
  update_key(edit store, by_score, update.keys(Applicant.listing_key))
  proof if applies and store.model.is_faithful {
    if found is some(entry) { a_key_in_a_leaf_is_counted(was.forest, entry.at) }
    the_listings_stay(halfway, was, was.numbers)
    the_listings_stay(trees_of(store), halfway, was.listing)
  }
}

inline fn score_in(found: Found?) -> Score? { Applicant.from_number_key(try found?.key).score }

fn update_key(edit store: Store, target: Tree, keys: (TreeKey?, TreeKey?)) {
  spec before = (old store.model).forest
  spec root = target.root(old store.pager)
  claim if succeeds { store.model.comes_after(old store.model) }
  claim if succeeds and before.is_sound() and before.has_root(root) and store.model.is_faithful {
    store.model.forest.is_update_of(before, root, keys.0, keys.1) and stays_forked(store, old store)
  }

  match keys {
    (some(old_key), some(new_key)) => target.replace(edit store, old_key, new_key)
    (some(old_key), none) => target.remove(edit store, old_key)
    (none, some(new_key)) => target.insert(edit store, new_key)
    (none, none) => {}
  }
}
