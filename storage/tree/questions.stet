// Questions about a tree, first by key and then by position.

part of tree

pub fn Tree.size(self, edit store: Store) -> Size { total_of(store.page(@root(store.pager))) }

// A page that a search has reached, from which a count can carry on until the tree next changes.
// The keys from `low` through `high` belong beneath it, and `before` of the tree's keys are lower.
pub type Subtree { tree: Tree, page: PageId, low: TreeKey, high: TreeKey, before: Size }

pub fn Subtree.covers(self, key: TreeKey) -> Bool { @low <= key <= @high }

// Returns how many of the tree's keys are no higher than this one. It starts from `near` if that
// covers the key, and otherwise from the root.
pub fn Tree.count_through(self, edit store: Store, key: TreeKey, near: Subtree? = none) -> Size {
  require if near is some(reached) { reached.tree == self }

  var count = 0, start: PageId? = none
  if near is some(reached) and reached.covers(key) {
    (count, start) = (reached.before, reached.page)
  }

  id = @descend(edit store, key, (page, at) => count += branch.count_before(page, at.slot), start)
  store.read_ahead(id)
  count + leaf.slots_through(store.page(id), key)
}

// A key, and where it is until the tree's next insertion or removal.
pub data Found { key: TreeKey, at: Spot }

pub spec fn Found.is_in(self, forest: Forest, root: PageId) -> Bool {
  forest.node(@at.page).root == root and forest.node(@at.page).keys.get(@at.slot) == @key
}

// In a tree whose stems are all different, finds a key, given the last key that has its stem.
pub inline fn Tree.find_by_stem(self, edit store: Store, last: TreeKey) -> Found? {
  spec before = (old store.model).forest
  spec root = @root(old store.pager)
  spec applies = before.is_sound() and before.has_root(root)
  claim if succeeds { store.model.has_only_read_since(old store.model) }
  claim if succeeds and applies and store.model.is_faithful {
    if result is some(found) { found.is_in(before, root) and stem(found.key) == stem(last) }
  }

  id = @descend(edit store, last, (_, _) => {})
  store.read_ahead(id)
  find_in_leaf(store.page(id), id, last)
}

inline fn find_in_leaf(page: [u8], id: PageId, last: TreeKey) -> Found? {
  require is_page_sized(page)
  claim if result is some(found) {
    found.at.page == id and stem(found.key) == stem(last) and every node: Node {
      if node.is_held_by(page) and node.level == 0 { node.keys.get(found.at.slot) == found.key }
    }
  }

  slot = try Slot.of(leaf.slots_through(page, last) - 1)
  key = leaf.key_at(page, slot)
  if stem(key) == stem(last) { Found { key, at: Spot { page: id, slot } } } else { none }
}

// Positions count from 0.
pub fn Tree.key_at(self, edit store: Store, position: Size) -> TreeKey {
  at = @locate(edit store, position, (_, _) => {})
  store.read_ahead(at.page)
  leaf.key_at(store.page(at.page), at.slot)
}

// Returns where the key at a position is, and calls visit with each branch on the way.
inline fn Tree.locate(self, edit store: Store, position: Size, visit: fn([u8], Spot)) -> Spot {
  var id = @root(store.pager), to_skip = position
  loop {
    edit page = store.page(id)
    if to_skip >= total_of(page) { panic("the position is past the tree's end") }
    if is_leaf(page) { break }
    slot = branch.slot_of_position(page, to_skip)
    visit(page, Spot { page: id, slot })
    to_skip -= branch.count_before(page, slot)
    id = branch.child_at(page, slot)
    if level_of(page) == 1 { break }
  }

  Spot { page: id, slot: to_skip }
}

// Returns the top of the key at a position, and the last page that was read. It stops short of a
// child whose keys must all share a top, so the run of keys with that top always starts or ends
// within the page that's returned. Counting to that end just finishes this path.
pub fn Tree.top_at(self, edit store: Store, position: Size) -> (u32, Subtree) {
  var reached = Subtree { tree: self, page: @root(store.pager), low: 0, high: max_key, before: 0 }
  loop {
    store.read_ahead(reached.page)
    edit page = store.page(reached.page)
    to_skip = position - reached.before
    if to_skip >= total_of(page) { panic("the position is past the tree's end") }
    if is_leaf(page) { return (top(leaf.key_at(page, to_skip)), reached) }

    slot = branch.slot_of_position(page, to_skip)
    (low, high) = (branch.key_at(page, slot), last_beneath(page, slot, reached.high))
    if top(low) == top(high) { return (top(low), reached) }
    before = reached.before + branch.count_before(page, slot)
    reached = Subtree { tree: self, page: branch.child_at(page, slot), low, high, before }
  }
}

// Calls visit with the keys from one position up to, but not including, another.
pub inline fn Tree.for_each_key(
  self,
  edit store: Store,
  start: Size,
  end: Size,
  visit: fn(TreeKey),
) {
  var position = start
  while position < end {
    (leaves, count, first_slot) = @read_leaves(edit store, position, end)
    var slot = first_slot
    for id in leaves[..count] {
      edit page = store.page(id)
      taken = min(size_of(page) - slot, end - position)
      leaf.for_each_key(page, slot, taken, visit)
      (position, slot) = (position + taken, 0)
    }
  }
}

// Reads the first few leaves of a range of positions. Returns them, how many they are, and the slot
// where the range starts.
fn Tree.read_leaves(
  self,
  edit store: Store,
  start: Size,
  end: Size,
) -> ([PageId; max_read_ahead], Size, Slot) {
  var parent: Spot? = none
  at = @locate(edit store, start, (_, passed) => parent = passed)
  var leaves = [at.page; max_read_ahead], count: Size = 1
  if parent is some(Spot { page: id, slot }) {
    limit = store.pager.read_ahead_limit()
    edit page = store.page(id)
    range_end = branch.count_before(page, slot) + at.slot + end - start
    while count < min(limit, size_of(page) - slot)
        and branch.count_before(page, slot + count) < range_end {
      leaves[count] = branch.child_at(page, slot + count)
      count += 1
    }
  }

  for id in leaves[..count] { store.read_ahead(id) }
  (leaves, count, at.slot)
}
