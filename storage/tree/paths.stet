// The two walks from the root to the leaf that a key belongs in. They have to take the same route.
//
// A question uses `descend`, which keeps nothing, so it doesn't pay for a path. A change uses
// `find_leaf`, which records the path, since the pages above the leaf will need mending. That could
// be written as a call of `descend`, but its proof that the path is linked then takes minutes.

part of tree

// Returns the leaf that a key belongs in, and calls visit with each branch on the way. It starts
// from the root, unless it's given a page that the key belongs beneath.
inline fn Tree.descend(
  self,
  edit store: Store,
  key: TreeKey,
  visit: fn([u8], Spot),
  start: PageId? = none,
) -> PageId {
  spec before = (old store.model).forest
  spec root = @root(old store.pager)
  spec applies = before.is_sound()
    and before.has_root(root)
    and if start is some(first) { before.node(first).root == root }
  claim if succeeds { store.model.has_only_read_since(old store.model) }
  claim if succeeds and applies and store.model.is_faithful {
    before.node(result).root == root and before.node(result).level == 0
  }

  ruler = @ruler_for(edit store, key)
  var id = start else @root(store.pager)
  loop {
    invariant store.model.has_only_read_since(old store.model)
    invariant if applies and store.model.is_faithful { before.node(id).root == root }

    edit page = store.page(id)
    if is_leaf(page) { return id }
    slot = branch.slot_of_key(page, key, ruler)
    visit(page, Spot { page: id, slot })
    proof a_child_is_linked(before, id, slot)
    id = branch.child_at(page, slot)
    if level_of(page) == 1 { return id }
  }
}

// The way from the root to a key, by level. In the leaf, the slot is just after that key, or after
// where it would be. `last` is the last key that belongs in that leaf.
type Path { spots: [Spot; max_level + 1], top: Level = 0, last: TreeKey = max_key }

// Says whether each of the path's entries leads to its next page, from the root down to a leaf.
spec fn Path.is_in(self, forest: Forest, root: PageId) -> Bool {
  @runs_down(forest, root) and forest.has_run(@spots[0], 0)
}

// Does what `descend` does, and keeps the path. This doesn't read the leaf, so its slot isn't set.
inline fn Tree.find_leaf(self, edit store: Store, key: TreeKey) -> Path {
  spec before = (old store.model).forest
  spec root = @root(old store.pager)
  spec applies = before.is_sound() and before.has_root(root)
  claim if succeeds { store.model.has_only_read_since(old store.model) }
  claim if succeeds and applies and store.model.is_faithful { result.is_in(before, root) }

  ruler = @ruler_for(edit store, key)
  var path = Path { spots: [Spot { page: 0, slot: 0 }; max_level + 1] }, id = @root(store.pager)
  loop {
    invariant store.model.has_only_read_since(old store.model) and path.spots[0].slot == 0
    invariant if applies and store.model.is_faithful { path.has_reached(id, before, root) }

    edit page = store.page(id)
    if is_leaf(page) { break }
    slot = branch.slot_of_key(page, key, ruler)
    path.spots[level_of(page)] = Spot { page: id, slot }
    path.top += 1
    path.last = last_beneath(page, slot, path.last)
    proof a_child_is_linked(before, id, slot)
    id = branch.child_at(page, slot)
    if level_of(page) == 1 { break }
  }

  path.spots[0].page = id
  path
}

inline fn Path.enter_leaf(edit self, edit store: Store, key: TreeKey) {
  @spots[0].slot = leaf.slots_through(store.page(@spots[0].page), key)
}

fn Tree.find(self, edit store: Store, key: TreeKey) -> Path {
  spec before = (old store.model).forest
  spec root = @root(old store.pager)
  spec applies = before.is_sound() and before.has_root(root)
  claim if succeeds { store.model.has_only_read_since(old store.model) }
  claim if succeeds and applies and store.model.is_faithful { result.is_in(before, root) }

  var path = @find_leaf(edit store, key)
  path.enter_leaf(edit store, key)
  path
}

inline fn Tree.ruler_for(self, edit store: Store, key: TreeKey) -> Ruler {
  store.rulers[@ruler].show(key)
  store.rulers[@ruler]
}

// Returns the last key that could be beneath a child, given the last that could be in its parent.
inline fn last_beneath(page: [u8], slot: Slot, parents_last: TreeKey) -> TreeKey {
  require is_page_sized(page)

  if slot + 1 < size_of(page) { branch.key_at(page, slot + 1) - 1 } else { parents_last }
}
