// Ties the real pages to a forest, so that a claim can speak of whole trees. It does nothing when
// the program runs.
//
// A claim is proved for every model that a call could begin with, and so for the one that describes
// the pages at that moment.

import ./edits { Edit }
import ./forest { Forest }
import ./page { PageId }

pub type Model {
  pub readonly forest: ProofOnly<Forest>,

  // This is what those claims assume of the pager: it has lent each page just as that page was
  // left, and has allocated none that was in use.
  pub readonly is_faithful: ProofOnly<Bool>,
}

// It begins by knowing of no page.
pub fn Model.new() -> Model {
  Model { forest: proof_only(Forest.empty()), is_faithful: proof_only(true) }
}

// Notes what the pager has lent.
pub inline fn Model.see(edit self, id: PageId, page: [u8]) {
  @is_faithful =
    proof_only(@is_faithful and (not @forest.has(id) or @forest.node(id).is_held_by(page)))
}

// Notes that the pager has allocated a page.
pub inline fn Model.see_fresh(edit self, id: PageId) {
  @is_faithful = proof_only(@is_faithful and not @forest.has(id))
}

// Takes an edited page's node from the forest that the edit should give, if its bytes bear that
// out.
pub inline fn Model.confirm(edit self, id: PageId, page: [u8], expected: ProofOnly<Forest>) {
  spec node = expected.node(id)
  @forest = proof_only(
    if expected.has(id) and node.is_held_by(page) {
      @forest.with_node(id, node)
    } else {
      Forest.empty()
    }
  )
}

// This is for the edits that the pager makes itself, which leave a page empty or free.
pub inline fn Model.trust(edit self, expected: ProofOnly<Forest>) { @forest = expected }

// Says whether this is what one edit makes of an earlier model.
pub spec fn Model.follows(self, earlier: Model, change: Edit, fresh: PageId) -> Bool {
  if not @is_faithful { return true }
  if not earlier.is_faithful or (change is :allocate(_) and earlier.forest.has(fresh)) {
    return false
  }

  identical(@forest, earlier.forest.after_edit(change, fresh))
    and if change is :recount(at, difference) { earlier.forest.can_count(at, difference) }
}

// Once the pager has been unfaithful, it stays so.
pub spec fn Model.comes_after(self, earlier: Model) -> Bool {
  earlier.is_faithful or not @is_faithful
}

pub spec fn Model.has_only_read_since(self, earlier: Model) -> Bool {
  @comes_after(earlier) and identical(@forest, earlier.forest)
}
