// Applicants' rankings, kept on a drive while their scores are corrected.
//
// There are two trees. One holds the applicants in the order of a listing, and its counts give the
// ranks. The other finds an applicant's score by their number. A change edits both in one action,
// along with any of the courses' trees that it affects.

pub module

part questions, course_questions, loading, batch, course_trees, verifying
part proofs/terms, proofs/courses, proofs/rankings

import ./applicant { last_listing_key, last_number_key, score_of_top }
import ./course as courses {
  course_in, course_pair, directory_key, from_course_pair, last_directory_key, member_key,
}
import ./course_check { CourseCheck }
import ./cross_check { CrossCheck }
import ./drive { Drive, DriveFailed }
import ./known_counts { KnownCounts }
import ./sorted_pairs { SortedPairs }
import ./storage/action_log { ActionLog }
import ./storage/audit { Audit }
import ./storage/branch
import ./storage/bulk { fill_tree }
import ./storage/damage
import ./storage/edits { Spot }
import ./storage/forest { Forest, a_key_in_a_leaf_is_counted, only_a_root_has_keys }
import ./storage/key { TreeKey, payload, stem }
import ./storage/leaf
import ./storage/page { Anchors, PageId }
import ./storage/pager { Pager }
import ./storage/store { Store }
import ./storage/tree { Found, Subtree, Sweep, Tree, create_root, overwrite, read_next_leaves }

pub type Applicant = applicant.Applicant
pub type ApplicationNumber = applicant.ApplicationNumber
pub type Score = applicant.Score
pub type Course = courses.Course
pub type Entrant = courses.Entrant
pub type Options = store.Options
pub type PageSize = page.PageSize
pub type CacheSize = pager.CacheSize
pub type Recovery = store.Recovery
pub type Damage = damage.Damage
pub type MustReopen = store.MustReopen

pub const min_score = applicant.min_score
pub const max_score = applicant.max_score

const by_score = Tree { home: :block(0), ruler: 0 }
const by_number = Tree { home: :block(1), ruler: 1 }

pub type Change =
  | add(ApplicationNumber, Score)
  | correct(ApplicationNumber, Score)
  | withdraw(ApplicationNumber)
  | add_to_course(ApplicationNumber, Score, Course)
  | move(ApplicationNumber, Course?)

// A change that's refused has no effect, and the rankings can still be used.
pub type Refusal = already_listed(ApplicationNumber) | not_listed(ApplicationNumber) | not_empty

Refusal is Shown {
  fn text(self) -> Text {
    match self {
      :already_listed(number) => "application {number} is already listed"
      :not_listed(number) => "application {number} isn't listed"
      :not_empty => "only empty rankings can be loaded"
    }
  }
}

// The pager is only asked to change a page by an edit that's logged or replayed, or in a load.
claim never uses edits.Edit.apply except [Store.perform, store.replay]
claim never uses pager.Pager.fetch_to_edit except [edits.Edit.apply, bulk.fill_tree]
claim never uses pager.Pager.release except [edits.Edit.apply]

// The pager can only lend a page as editable, so these keep a reader from editing one. They don't
// see a store straight into its bytes.
claim never uses page.set_size except [edits.Edit.apply, bulk.fill_tree, branch.upgrade]
claim never uses leaf.reset except [pager.Pager.reset]
claim never uses leaf.set_key except [edits.Edit.apply]
claim never uses branch.reset except [pager.Pager.reset, branch.upgrade]
claim never uses branch.set_key except [edits.Edit.apply]
claim never uses branch.add_to_count except [edits.Edit.apply]

// The drive only changes by a write-back, a logged action, a recovery or a checkpoint.
claim never uses Drive.write except [
  pager.Pager.write_back,
  ActionLog.append,
  ActionLog.recover,
  ActionLog.restart,
]

claim never uses Drive.truncate except [ActionLog.recover, ActionLog.restart]

// Only a checkpoint moves the pager's marks of where the saved copies are.
claim never uses pager.Pager.mark_saved except [Store.save_pages]

// A count is only remembered where the tree was asked for it.
claim never uses KnownCounts.remember except [Rankings.count_at_least]

// Use it only with the drive that it was opened on. It needs no closing, since a change is durable
// once its call returns. Even a question edits it, by filling its cache.
pub unique type Rankings { store: Store, known: KnownCounts = KnownCounts.new() }

// Recovers the rankings that the drive holds, or starts empty ones on a blank drive.
pub fn Rankings.open(options: Options = Options {}) -> Rankings
    fails DriveFailed | Damage | MustReopen uses Drive {
  var store = Store.open(options)
  if store.pager.page_count() == 0 {
    store.act((edit blank) => {
      for each_tree in [by_score, by_number] { each_tree.create(edit blank) }
    })
  }

  Rankings { store }
}

pub fn Rankings.recovery(self) -> Recovery { @store.recovery }

pub fn Rankings.add(edit self, number: ApplicationNumber, score: Score, course: Course? = none)
    fails Refusal | DriveFailed | Damage | MustReopen uses Drive {
  claim ActionLog.append.calls.size <= 1
  claim if succeeds { ActionLog.append returned _ }
  claim if fails Refusal { ActionLog.append never called and Store.perform never called }
  claim before Store.perform(_, _) { ActionLog.append never called }
  claim if succeeds and has_sound_trees(old @store) and @store.model.is_faithful {
    has_sound_trees(@store)
      and stays_forked(@store, old @store)
      and has_same_others(@store, old @store, number)
      and if is_listed_as(old @store, number, none) { is_listed_as(@store, number, score) }
  }

  claim if succeeds and has_sound_trees(old @store) and @store.model.is_faithful {
    (was, now) = (trees_of(old @store), trees_of(@store))
    now.has_others_placed_as(was, number)
      and if was.places(number, none, none) { now.places(number, score, course) }
  }

  @make(
    if course is some(code) { :add_to_course(number, score, code) } else { :add(number, score) }
  )
}

// Returns the old score. Their course stays.
pub fn Rankings.correct(edit self, number: ApplicationNumber, score: Score) -> ignorable Score
    fails Refusal | DriveFailed | Damage | MustReopen uses Drive {
  // A correction is one logged action, and a refused one writes none and edits no page.
  claim ActionLog.append.calls.size <= 1
  claim if succeeds and result != score { ActionLog.append returned _ }
  claim if fails Refusal { ActionLog.append never called and Store.perform never called }

  // No edit is left out of that action by coming after it.
  claim before Store.perform(_, _) { ActionLog.append never called }

  // Every count stays right, and nobody else changes. An applicant who appeared once still does,
  // with the new score.
  claim if succeeds and has_sound_trees(old @store) and @store.model.is_faithful {
    has_sound_trees(@store)
      and stays_forked(@store, old @store)
      and has_same_others(@store, old @store, number)
      and every listed: Score? {
        if is_listed_as(old @store, number, listed) {
          listed == result and is_listed_as(@store, number, score)
        }
      }
  }

  // The course that's found for them has the new score too, and nobody else's course changes.
  claim if succeeds and has_sound_trees(old @store) and @store.model.is_faithful {
    (was, now) = (trees_of(old @store), trees_of(@store))
    now.has_others_placed_as(was, number)
      and last find_course(_, _) returned course
      and if was.places(number, result, course) { now.places(number, score, course) }
  }

  @make(:correct(number, score)).overall.before else panic("only a listed applicant can be changed")
}

// Returns the score that they had. They leave their course too.
pub fn Rankings.withdraw(edit self, number: ApplicationNumber) -> ignorable Score
    fails Refusal | DriveFailed | Damage | MustReopen uses Drive {
  claim ActionLog.append.calls.size <= 1
  claim if succeeds { ActionLog.append returned _ }
  claim if fails Refusal { ActionLog.append never called and Store.perform never called }
  claim before Store.perform(_, _) { ActionLog.append never called }
  claim if succeeds and has_sound_trees(old @store) and @store.model.is_faithful {
    has_sound_trees(@store)
      and stays_forked(@store, old @store)
      and has_same_others(@store, old @store, number)
      and every listed: Score? {
        if is_listed_as(old @store, number, listed) {
          listed == result and is_listed_as(@store, number, none)
        }
      }
  }

  claim if succeeds and has_sound_trees(old @store) and @store.model.is_faithful {
    (was, now) = (trees_of(old @store), trees_of(@store))
    now.has_others_placed_as(was, number)
      and last find_course(_, _) returned course
      and if was.places(number, result, course) { now.places(number, none, none) }
  }

  @make(:withdraw(number)).overall.before else panic("only a listed applicant can be changed")
}

// Puts an applicant in a course, or in none, and returns the one that they were in.
pub fn Rankings.move(edit self, number: ApplicationNumber, course: Course?) -> ignorable Course?
    fails Refusal | DriveFailed | Damage | MustReopen uses Drive {
  // A move is one logged action, unless it's refused or they're already there.
  claim ActionLog.append.calls.size <= 1
  claim if succeeds { (ActionLog.append returned _) == (result != course) }
  claim if fails Refusal { ActionLog.append never called and Store.perform never called }
  claim before Store.perform(_, _) { ActionLog.append never called }

  // Every count stays right, and everyone is listed overall just as they were.
  claim if succeeds and has_sound_trees(old @store) and @store.model.is_faithful {
    has_sound_trees(@store)
      and stays_forked(@store, old @store)
      and has_same_others(@store, old @store, number)
      and every listed: Score? {
        if is_listed_as(old @store, number, listed) { is_listed_as(@store, number, listed) }
      }
  }

  // They end up in just the new course, once and with their score, and nobody else moves.
  claim if succeeds and has_sound_trees(old @store) and @store.model.is_faithful {
    (was, now) = (trees_of(old @store), trees_of(@store))
    now.has_others_placed_as(was, number) and every listed: Score? {
      if is_listed_as(old @store, number, listed) and was.places(number, listed, result) {
        now.places(number, listed, course)
      }
    }
  }

  @make(:move(number, course)).from
}

// Makes the changes in order, as one logged action with one sync. If any is refused, none is made.
pub fn Rankings.apply(edit self, changes: [Change])
    fails Refusal | DriveFailed | Damage | MustReopen uses Drive {
  // A batch is one logged action too, and no count is remembered from before it.
  claim ActionLog.append.calls.size <= 1
  claim if fails Refusal { ActionLog.append never called and Store.perform never called }
  claim after ActionLog.append(_, _) returned _ { KnownCounts.forget_all called }

  // Every count stays right, and no branch is left with an only child.
  claim if succeeds and has_sound_trees(old @store) and @store.model.is_faithful {
    has_sound_trees(@store) and stays_forked(@store, old @store)
  }

  @store.check_usable()
  var plan = Plan.new(edit @store, changes)
  if plan.size() == 0 and plan.in_courses.is_empty() { return }

  @store.act((edit store) => {
    store.reserve_action(plan.size() * usual_update_size)
    plan.edit_numbers(edit store)
    edit_courses(edit store, plan.in_courses.take())
    moves = replace(edit plan, Plan {}).into_moves()
    edit_listing(edit store, moves)
  })

  @known.forget_all()
}

// Saves the changed pages, so that the next `open` has nothing to replay. This also happens by
// itself whenever the log reaches its limit, and before the first change after reopening.
pub fn Rankings.checkpoint(edit self) fails DriveFailed | MustReopen uses Drive {
  @store.checkpoint()
}

// Returns what the change did.
fn Rankings.make(edit self, change: Change) -> ignorable CourseUpdate {
  claim ActionLog.append.calls.size <= 1

  // The remembered counts are told of a saved change once, with its old score and its new.
  claim (ActionLog.append returned _) == (KnownCounts.update called)
  claim KnownCounts.update.calls.size <= 1
  claim if succeeds {
    every KnownCounts.update(_, from, to) returned _ {
      from == result.overall.before and to == change.score_after(result.overall.before)
    }
  }

  spec applies = has_sound_trees(old @store)
  claim if succeeds and applies and @store.model.is_faithful {
    has_sound_trees(@store)
      and stays_forked(@store, old @store)
      and Update {
        number: change.number(),
        before: result.overall.before,
        after: change.score_after(result.overall.before),
      }.relists(old @store, @store)
  }

  claim if succeeds {
    result.overall.number == change.number()
      and result.overall.after == change.score_after(result.overall.before)
      and result.to == change.course_after(result.from)
      and last find_course(_, _) returned course
      and course == result.from
  }

  spec was = trees_of(old @store)
  claim if succeeds and applies and @store.model.is_faithful {
    result.relists(was, trees_of(@store))
      and if result.from is some(course) {
        was.member_copies(member_key(change.number(), course)) > 0
      }
  }

  @store.check_usable()
  number = change.number()
  found = by_number.find_by_stem(edit @store, last_number_key(number))
  before = score_in(found)
  update = Update { number, before, after: change.score_after(before) }
  proof if found is some(entry) and applies and @store.model.is_faithful {
    a_key_in_a_leaf_is_counted(@store.model.forest, entry.at)
    a_found_key_is_the_applicants(entry.key, number)
  }

  from = find_course(edit @store, number)
  in_course = CourseUpdate { overall: update, from, to: change.course_after(from) }
  if update.before == update.after and not in_course.changes_a_course() {
    proof swapped_keys_relist(update, old @store, @store)
    proof swapped_course_keys_relist(in_course, was, trees_of(@store))
    return in_course
  }

  @store.act((edit store) => {
    if update.before != update.after { update_overall(edit store, update, found) }
    if in_course.changes_a_course() { update_courses(edit store, in_course) }
  })

  proof swapped_keys_relist(update, old @store, @store)
  prove if applies and @store.model.is_faithful { update.swaps_keys(old @store, @store) }
  prove if applies and @store.model.is_faithful { in_course.swaps_keys(was, trees_of(@store)) }
  proof swapped_course_keys_relist(in_course, was, trees_of(@store))
  @known.update(before, update.after)
  in_course
}

// `found` is the applicant's key in the tree by number, if they have one.
fn update_overall(edit store: Store, update: Update, found: Found?) {
  spec was = trees_of(old store)
  spec applies = was.is_sound()
    and found?.key == number_key_of(update.number, update.before)
    and if found is some(entry) { entry.is_in(was.forest, was.numbers) }
  claim if succeeds { store.model.comes_after(old store.model) }
  claim if succeeds and applies and store.model.is_faithful {
    has_sound_trees(store)
      and stays_forked(store, old store)
      and update.swaps_keys(old store, store)
      and trees_of(store).has_members_of(was, none, none)
      and trees_of(store).has_courses_of(was, none, none, none)
  }

  // The leaf that was just read is edited first, while it's likely to be in the cache.
  keys = update.keys(Applicant.number_key)
  is_done = (found, keys.1) is (some(entry), some(key)) and overwrite(edit store, entry.at, key)
  if not is_done { update_key(edit store, by_number, keys) }
  spec halfway = trees_of(store)
  update_key(edit store, by_score, update.keys(Applicant.listing_key))
  proof if applies and store.model.is_faithful {
    if found is some(entry) { a_key_in_a_leaf_is_counted(was.forest, entry.at) }
    the_listings_stay(halfway, was, was.numbers)
    the_listings_stay(trees_of(store), halfway, was.listing)
  }
}

inline fn score_in(found: Found?) -> Score? { Applicant.from_number_key(try found?.key).score }

fn Change.number(self) -> ApplicationNumber {
  match self {
    :add(number, _) | :correct(number, _) | :withdraw(number) => number
    :add_to_course(number, _, _) | :move(number, _) => number
  }
}

fn Change.score_after(self, before: Score?) -> Score? fails Refusal {
  match self {
    :add(number, score) | :add_to_course(number, score, _) => if before is none {
      score
    } else {
      fail :already_listed(number)
    }
    :correct(number, score) => if before is none { fail :not_listed(number) } else { score }
    :withdraw(number) => if before is none { fail :not_listed(number) } else { none }
    :move(number, _) => if before is none { fail :not_listed(number) } else { before }
  }
}

fn Change.course_after(self, before: Course?) -> Course? {
  match self {
    :correct(_, _) => before
    :add(_, _) | :withdraw(_) => none
    :add_to_course(_, _, course) => course
    :move(_, course) => course
  }
}

// What an action does to one applicant. A score of none means that they aren't listed.
data Update { number: ApplicationNumber, before: Score?, after: Score? }

// Returns the applicant's old and new keys in one of the trees.
fn Update.keys(self, key_of: fn(Applicant) -> TreeKey) -> (TreeKey?, TreeKey?) {
  old_key = @before.map(score => key_of(Applicant { number: @number, score }))
  new_key = @after.map(score => key_of(Applicant { number: @number, score }))
  (old_key, new_key)
}

fn update_key(edit store: Store, target: Tree, keys: (TreeKey?, TreeKey?)) {
  spec before = (old store.model).forest
  spec root = target.root(old store.pager)
  claim if succeeds { store.model.comes_after(old store.model) }
  claim if succeeds and before.is_sound() and before.has_root(root) and store.model.is_faithful {
    store.model.forest.is_update_of(before, root, keys.0, keys.1) and stays_forked(store, old store)
  }

  match keys {
    (some(old_key), some(new_key)) => target.replace(edit store, old_key, new_key)
    (some(old_key), none) => target.remove(edit store, old_key)
    (none, some(new_key)) => target.insert(edit store, new_key)
    (none, none) => {}
  }
}
