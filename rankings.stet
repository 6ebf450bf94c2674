// Applicants' rankings, kept on a drive while their scores are corrected.
//
// There are two overall trees. One holds the applicants in the order of a listing, and its counts
// give the ranks. The other finds an applicant's score by their number. A change edits both in one
// action, along with any of the courses' trees that it affects.
//
// This file opens the rankings. Their other calls are in the parts that are named below.

pub module

part questions, course_questions, loading, updates, changes, batch, course_trees, verifying
part proofs/terms, proofs/courses, proofs/rankings

import ./applicant { last_listing_key, last_number_key, score_of_top }
import ./course as courses {
  course_pair, course_run, directory_key, from_course_pair, last_directory_key, member_key,
}
import ./course_check { CourseCheck }
import ./cross_check { CrossCheck }
import ./drive { Drive, DriveFailed }
import ./known_counts { KnownCounts }
import ./pair_edits { PairEdits }
import ./sorted_pairs { SortedPairs }
import ./storage/action_log { ActionLog }
import ./storage/audit { Audit }
import ./storage/branch
import ./storage/bulk { fill_tree }
import ./storage/damage
import ./storage/edits { Spot }
import ./storage/forest { Forest, a_key_in_a_leaf_is_counted, only_a_root_has_keys }
import ./storage/key { TreeKey, payload, stem }
import ./storage/leaf
import ./storage/page { Anchors, PageId }
import ./storage/pager { Pager }
import ./storage/store { Store }
import ./storage/tree { Found, Subtree, Sweep, Tree, create_root, overwrite, read_next_leaves }

pub type Applicant = applicant.Applicant
pub type ApplicationNumber = applicant.ApplicationNumber
pub type Score = applicant.Score
pub type Course = courses.Course
pub type Entrant = courses.Entrant
pub type Options = store.Options
pub type PageSize = page.PageSize
pub type CacheSize = pager.CacheSize
pub type Recovery = store.Recovery
pub type Damage = damage.Damage
pub type MustReopen = store.MustReopen

pub const min_score = applicant.min_score
pub const max_score = applicant.max_score

const by_score = Tree { home: :block(0), ruler: 0 }
const by_number = Tree { home: :block(1), ruler: 1 }

// The pager is only asked to change a page by an edit that's logged or replayed, or in a load.
claim never uses edits.Edit.apply except [Store.perform, store.replay]
claim never uses pager.Pager.fetch_to_edit except [edits.Edit.apply, bulk.fill_tree]
claim never uses pager.Pager.release except [edits.Edit.apply]

// The pager can only lend a page as editable, so these keep a reader from editing one. They don't
// see a store straight into its bytes.
claim never uses page.set_size except [edits.Edit.apply, bulk.fill_tree, branch.upgrade]
claim never uses leaf.reset except [pager.Pager.reset]
claim never uses leaf.set_key except [edits.Edit.apply]
claim never uses branch.reset except [pager.Pager.reset, branch.upgrade]
claim never uses branch.set_key except [edits.Edit.apply]
claim never uses branch.add_to_count except [edits.Edit.apply]

// The drive only changes by a write-back, a logged action, a recovery or a checkpoint.
claim never uses Drive.write except [
  pager.Pager.write_back,
  ActionLog.append,
  ActionLog.recover,
  ActionLog.restart,
]

claim never uses Drive.truncate except [ActionLog.recover, ActionLog.restart]

// Only a checkpoint moves the pager's marks of where the saved copies are.
claim never uses pager.Pager.mark_saved except [Store.save_pages]

// A count is only remembered where the tree was asked for it.
claim never uses KnownCounts.remember except [Rankings.count_at_least]

// Use it only with the drive that it was opened on. It needs no closing, since a change is durable
// once its call returns. Even a question edits it, by filling its cache.
pub unique type Rankings { store: Store, known: KnownCounts = KnownCounts.new() }

// Recovers the rankings that the drive holds, or starts empty ones on a blank drive.
pub fn Rankings.open(options: Options = Options {}) -> Rankings
    fails DriveFailed | Damage | MustReopen uses Drive {
  var store = Store.open(options)
  if store.pager.page_count() == 0 {
    store.act((edit blank) => {
      for each_tree in [by_score, by_number] { each_tree.create(edit blank) }
    })
  }

  Rankings { store }
}

pub fn Rankings.recovery(self) -> Recovery { @store.recovery }

// Saves the changed pages, so that the next `open` has nothing to replay. This also happens by
// itself whenever the log reaches its limit, and before the first change after reopening.
pub fn Rankings.checkpoint(edit self) fails DriveFailed | MustReopen uses Drive {
  @store.checkpoint()
}
