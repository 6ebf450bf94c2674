// A counted B+ tree of keys. Each branch records how many keys are beneath each of its children, so
// one path from the root turns a key into its position, or a position into its key.
//
// The root keeps its page number for good. A branch's first key is the one that its parent has for
// it, so entries can move between neighbors unchanged.
//
// Every branch has at least two children, except that an earlier version may have left a root with
// just one leaf. Such a root stays until that leaf splits or gets sparse.

part sweeps, proofs/tree

import ./branch { Child }
import ./edits { Edit, Spot }
import ./forest { Forest, Node, a_child_is_linked, an_empty_root_is_alone }
import ./key { Ruler, TreeKey, max_key, separator, stem, top }
import ./leaf
import ./page {
  Level, PageId, Slot, is_leaf, is_page_sized, level_of, max_level, max_slot, size_of,
}
import ./pager { Pager, max_read_ahead }
import ./store { Store }

// A store's first blocks are its first trees' roots. A later tree's is wherever there was room.
pub type Home = block(u8) | page(PageId)

// Trees whose keys are alike share one of the store's rulers.
pub data Tree { home: Home, ruler: u8 }

pub inline fn Tree.root(self, pager: Pager) -> PageId {
  match @home {
    :block(block) => u32(block) << pager.geometry.halvings
    :page(id) => id
  }
}

// Makes an empty tree and returns its root, which starts as a leaf but needs a branch's room.
pub fn create_root(edit store: Store) -> PageId {
  spec before = (old store.model).forest
  claim if succeeds { result == (old store.pager).upcoming_page(1) }
  claim if succeeds { store.model.comes_after(old store.model) }
  claim if succeeds and before.is_sound() and store.model.is_faithful {
    store.model.forest.adds_root_to(before, result)
      and if before.is_forked() { store.model.forest.is_forked() }
  }

  root = allocate(edit store, 1)
  prove if before.is_sound() and store.model.is_faithful {
    store.model.forest.is_sound() and store.model.forest.has_root(root)
  }

  store.perform(:reset(root, 0))
  root
}

// Makes one of a store's first trees.
pub fn Tree.create(self, edit store: Store) {
  require store.pager.next_page(1) == @root(store.pager)
  spec before = (old store.model).forest
  claim if succeeds and before.is_sound() and store.model.is_faithful {
    store.model.forest.is_sound()
      and store.model.forest.has_root(@root(old store.pager))
      and store.model.forest.has_keys_of(before, none, none, none)
  }

  _ = create_root(edit store)
}

// Frees the root if the tree has no keys, and returns whether it did.
pub fn Tree.release_if_empty(self, edit store: Store) -> Bool {
  spec before = (old store.model).forest
  spec applies = before.is_sound() and before.has_root(@root(old store.pager))
  claim if succeeds { store.model.comes_after(old store.model) }
  claim if succeeds and not result { store.model.has_only_read_since(old store.model) }
  claim if succeeds and result and applies and store.model.is_faithful {
    before.adds_root_to(store.model.forest, @root(old store.pager))
      and if before.is_forked() { store.model.forest.is_forked() }
  }

  root = @root(store.pager)
  if size_of(store.page(root)) > 0 { return false }
  store.perform(:release(root))
  proof if applies and store.model.is_faithful { an_empty_tree_can_go(before, root) }
  true
}

// The way from the root to a key, by level. In the leaf, the slot is just after that key, or after
// where it would be. `last` is the last key that belongs in that leaf.
type Path { spots: [Spot; max_level + 1], top: Level = 0, last: TreeKey = max_key }

// Says whether each of the path's entries leads to its next page, from the root down to a leaf.
spec fn Path.is_in(self, forest: Forest, root: PageId) -> Bool {
  @runs_down(forest, root) and forest.has_run(@spots[0], 0)
}

pub fn Tree.size(self, edit store: Store) -> Size { total_of(store.page(@root(store.pager))) }

// A page that a search has reached, from which a count can carry on until the tree next changes.
// The keys from `low` through `high` belong beneath it, and `before` of the tree's keys are lower.
pub type Subtree { tree: Tree, page: PageId, low: TreeKey, high: TreeKey, before: Size }

pub fn Subtree.covers(self, key: TreeKey) -> Bool { @low <= key <= @high }

// Returns how many of the tree's keys are no higher than this one. It starts from `near` if that
// covers the key, and otherwise from the root.
pub fn Tree.count_through(self, edit store: Store, key: TreeKey, near: Subtree? = none) -> Size {
  require if near is some(reached) { reached.tree == self }

  var count = 0, start: PageId? = none
  if near is some(reached) and reached.covers(key) {
    (count, start) = (reached.before, reached.page)
  }

  id = @descend(edit store, key, (page, at) => count += branch.count_before(page, at.slot), start)
  store.read_ahead(id)
  count + leaf.slots_through(store.page(id), key)
}

// A key, and where it is until the tree's next insertion or removal.
pub data Found { key: TreeKey, at: Spot }

pub spec fn Found.is_in(self, forest: Forest, root: PageId) -> Bool {
  forest.node(@at.page).root == root and forest.node(@at.page).keys.get(@at.slot) == @key
}

// In a tree whose stems are all different, finds a key, given the last key that has its stem.
pub inline fn Tree.find_by_stem(self, edit store: Store, last: TreeKey) -> Found? {
  spec before = (old store.model).forest
  spec root = @root(old store.pager)
  spec applies = before.is_sound() and before.has_root(root)
  claim if succeeds { store.model.has_only_read_since(old store.model) }
  claim if succeeds and applies and store.model.is_faithful {
    if result is some(found) { found.is_in(before, root) and stem(found.key) == stem(last) }
  }

  id = @descend(edit store, last, (_, _) => {})
  store.read_ahead(id)
  find_in_leaf(store.page(id), id, last)
}

inline fn find_in_leaf(page: [u8], id: PageId, last: TreeKey) -> Found? {
  require is_page_sized(page)
  claim if result is some(found) {
    found.at.page == id and stem(found.key) == stem(last) and every node: Node {
      if node.is_held_by(page) and node.level == 0 { node.keys.get(found.at.slot) == found.key }
    }
  }

  slot = try Slot.of(leaf.slots_through(page, last) - 1)
  key = leaf.key_at(page, slot)
  if stem(key) == stem(last) { Found { key, at: Spot { page: id, slot } } } else { none }
}

// Positions count from 0.
pub fn Tree.key_at(self, edit store: Store, position: Size) -> TreeKey {
  at = @locate(edit store, position, (_, _) => {})
  store.read_ahead(at.page)
  leaf.key_at(store.page(at.page), at.slot)
}

// Returns the top of the key at a position, and the last page that was read. It stops short of a
// child whose keys must all share a top, so the run of keys with that top always starts or ends
// within the page that's returned. Counting to that end just finishes this path.
pub fn Tree.top_at(self, edit store: Store, position: Size) -> (u32, Subtree) {
  var reached = Subtree { tree: self, page: @root(store.pager), low: 0, high: max_key, before: 0 }
  loop {
    store.read_ahead(reached.page)
    edit page = store.page(reached.page)
    to_skip = position - reached.before
    if to_skip >= total_of(page) { panic("the position is past the tree's end") }
    if is_leaf(page) { return (top(leaf.key_at(page, to_skip)), reached) }

    slot = branch.slot_of_position(page, to_skip)
    (low, high) = (branch.key_at(page, slot), last_beneath(page, slot, reached.high))
    if top(low) == top(high) { return (top(low), reached) }
    before = reached.before + branch.count_before(page, slot)
    reached = Subtree { tree: self, page: branch.child_at(page, slot), low, high, before }
  }
}

// Calls visit with the keys from one position up to, but not including, another.
pub inline fn Tree.for_each_key(
  self,
  edit store: Store,
  start: Size,
  end: Size,
  visit: fn(TreeKey),
) {
  var position = start
  while position < end {
    (leaves, count, first_slot) = @read_leaves(edit store, position, end)
    var slot = first_slot
    for id in leaves[..count] {
      edit page = store.page(id)
      taken = min(size_of(page) - slot, end - position)
      leaf.for_each_key(page, slot, taken, visit)
      (position, slot) = (position + taken, 0)
    }
  }
}

// Reads the first few leaves of a range of positions. Returns them, how many they are, and the slot
// where the range starts.
fn Tree.read_leaves(
  self,
  edit store: Store,
  start: Size,
  end: Size,
) -> ([PageId; max_read_ahead], Size, Slot) {
  var parent: Spot? = none
  at = @locate(edit store, start, (_, passed) => parent = passed)
  var leaves = [at.page; max_read_ahead], count: Size = 1
  if parent is some(Spot { page: id, slot }) {
    limit = store.pager.read_ahead_limit()
    edit page = store.page(id)
    range_end = branch.count_before(page, slot) + at.slot + end - start
    while count < min(limit, size_of(page) - slot)
        and branch.count_before(page, slot + count) < range_end {
      leaves[count] = branch.child_at(page, slot + count)
      count += 1
    }
  }

  for id in leaves[..count] { store.read_ahead(id) }
  (leaves, count, at.slot)
}

// The key mustn't be in the tree already.
pub fn Tree.insert(self, edit store: Store, key: TreeKey) {
  spec before = (old store.model).forest
  spec root = @root(old store.pager)
  spec applies = before.is_sound() and before.has_root(root)
  claim if succeeds { store.model.comes_after(old store.model) }
  claim if succeeds and applies and store.model.is_faithful {
    store.model.forest.is_update_of(before, root, none, key)
  }

  claim if succeeds and applies and store.model.is_faithful and before.is_forked() {
    store.model.forest.is_forked()
  }

  path = @find_with_room(edit store, key)
  spec roomy = store.model.forest
  store.perform(:insert_key(path.spots[0], key))
  proof if applies and store.model.is_faithful {
    a_leaf_edit_leaves_one_count(store.model.forest, roomy, path, 1)
  }

  path.recount(edit store, 1)
}

// The key has to be in the tree.
pub fn Tree.remove(self, edit store: Store, key: TreeKey) {
  spec before = (old store.model).forest
  spec root = @root(old store.pager)
  spec applies = before.is_sound() and before.has_root(root)
  claim if succeeds { store.model.comes_after(old store.model) }
  claim if succeeds and applies and store.model.is_faithful {
    store.model.forest.is_update_of(before, root, key, none)
  }

  claim if succeeds and applies and store.model.is_faithful and before.is_forked() {
    store.model.forest.is_forked()
  }

  path = @find(edit store, key)
  at = spot_of(store.page(path.spots[0].page), path.spots[0], key)
  store.perform(:remove(at))
  proof if applies and store.model.is_faithful {
    a_leaf_edit_leaves_one_count(store.model.forest, before, path, -1)
  }

  path.recount(edit store, -1)

  // The tree is already right here, and refilling only regroups it.
  prove if applies and store.model.is_faithful {
    store.model.forest.is_update_of(before, root, key, none)
      and path.has_pages_in(store.model.forest, root, 0)
  }

  @refill(edit store, path)
}

// Removes a key that's in the tree, and inserts one that isn't. Where their paths run together the
// two differences cancel, so those counts are neither changed nor logged.
pub fn Tree.replace(self, edit store: Store, old_key: TreeKey, new_key: TreeKey) {
  spec before = (old store.model).forest
  spec root = @root(old store.pager)
  spec applies = before.is_sound() and before.has_root(root)
  claim if succeeds { store.model.comes_after(old store.model) }
  claim if succeeds and applies and store.model.is_faithful {
    store.model.forest.is_update_of(before, root, old_key, new_key)
  }

  claim if succeeds and applies and store.model.is_faithful and before.is_forked() {
    store.model.forest.is_forked()
  }

  var from = @find_leaf(edit store, old_key), to = @find_leaf(edit store, new_key)
  store.read_ahead(from.spots[0].page)
  store.read_ahead(to.spots[0].page)
  from.enter_leaf(edit store, old_key)
  to.enter_leaf(edit store, new_key)
  leaving = Int(from.spots[0].page == to.spots[0].page)
  if not leaf.has_room(store.page(to.spots[0].page), new_key, leaving) {
    to = @find_with_room(edit store, new_key)
    from = @find(edit store, old_key)
  }

  @move_key(edit store, from, old_key, to, new_key)
}

// The second path's leaf has to have room.
inline fn Tree.move_key(
  self,
  edit store: Store,
  from: Path,
  old_key: TreeKey,
  to: Path,
  new_key: TreeKey,
) {
  spec before = (old store.model).forest
  spec root = @root(old store.pager)
  spec applies = before.is_sound()
    and before.has_root(root)
    and from.is_in(before, root)
    and to.is_in(before, root)
  claim if succeeds { store.model.comes_after(old store.model) }
  claim if succeeds and applies and store.model.is_faithful {
    store.model.forest.is_update_of(before, root, old_key, new_key)
  }

  claim if succeeds and applies and store.model.is_faithful and before.is_forked() {
    store.model.forest.is_forked()
  }

  source = spot_of(store.page(from.spots[0].page), from.spots[0], old_key)
  var target = to.spots[0]
  if target.page == source.page and target.slot > source.slot { target.slot -= 1 }
  if target == source { return store.perform(:set_key(source, new_key)) }

  store.perform(:remove(source))
  store.perform(:insert_key(target, new_key))
  proof if applies and store.model.is_faithful {
    a_moved_key_leaves_two_counts(before, from, to, source, target, new_key)
  }

  move_count(edit store, from, to)
  prove if applies and store.model.is_faithful {
    store.model.forest.is_update_of(before, root, old_key, new_key)
      and from.has_pages_in(store.model.forest, root, 0)
  }

  @refill(edit store, from)
}

// Allows for a key that has gone from one path's leaf to the other's.
inline fn move_count(edit store: Store, from: Path, to: Path) {
  spec before = (old store.model).forest
  spec root = from.spots[from.top].page
  spec applies = from.runs_down(before, root)
    and to.runs_down(before, root)
    and is_short_at(before, from.spots[0].page, -1, to.spots[0].page, 1)
  claim if succeeds { store.model.comes_after(old store.model) }
  claim if succeeds and applies and store.model.is_faithful {
    store.model.forest.is_sound() and is_recount_of(store.model.forest, before)
  }

  for level in 0..from.top {
    invariant if applies and store.model.is_faithful {
      is_recount_of(store.model.forest, before)
        and is_short_at(store.model.forest, from.spots[level].page, -1, to.spots[level].page, 1)
    }

    prove if applies {
      from.top == to.top
        and leads_to(before, from.spots[level + 1], from.spots[level].page)
        and leads_to(before, to.spots[level + 1], to.spots[level].page)
    }

    if from.spots[level + 1] == to.spots[level + 1] { break }
    pass_up(edit store, from.spots[level + 1], -1)
    prove if applies and store.model.is_faithful {
      is_recount_of(store.model.forest, before)
        and is_short_at(store.model.forest, from.spots[level + 1].page, -1, to.spots[level].page, 1)
    }

    pass_up(edit store, to.spots[level + 1], 1)
  }
}

// Gives a key another payload where it is, and returns false if its leaf has no room for that.
pub inline fn overwrite(edit store: Store, at: Spot, key: TreeKey) -> Bool {
  spec before = (old store.model).forest
  spec applies = before.is_sound() and at.slot < before.node(at.page).keys.size
  claim if succeeds { store.model.comes_after(old store.model) }
  claim if succeeds and applies and store.model.is_faithful {
    if result {
      store.model.forest.is_update_of(
        before,
        before.node(at.page).root,
        before.node(at.page).keys[at.slot],
        key,
      )
    } else {
      identical(store.model.forest, before)
    }
  }

  claim if succeeds and applies and store.model.is_faithful {
    store.model.forest.has_leaf_sizes_of(before)
  }

  claim if succeeds and applies and store.model.is_faithful and before.is_forked() {
    store.model.forest.is_forked()
  }

  has_room = leaf.has_room(store.page(at.page), key, 1)
  if has_room { store.perform(:set_key(at, key)) }
  has_room
}

// Returns the leaf that a key belongs in, and calls visit with each branch on the way. It starts
// from the root, unless it's given a page that the key belongs beneath.
inline fn Tree.descend(
  self,
  edit store: Store,
  key: TreeKey,
  visit: fn([u8], Spot),
  start: PageId? = none,
) -> PageId {
  spec before = (old store.model).forest
  spec root = @root(old store.pager)
  spec applies = before.is_sound()
    and before.has_root(root)
    and if start is some(first) { before.node(first).root == root }
  claim if succeeds { store.model.has_only_read_since(old store.model) }
  claim if succeeds and applies and store.model.is_faithful {
    before.node(result).root == root and before.node(result).level == 0
  }

  ruler = @ruler_for(edit store, key)
  var id = start else @root(store.pager)
  loop {
    invariant store.model.has_only_read_since(old store.model)
    invariant if applies and store.model.is_faithful { before.node(id).root == root }

    edit page = store.page(id)
    if is_leaf(page) { return id }
    slot = branch.slot_of_key(page, key, ruler)
    visit(page, Spot { page: id, slot })
    proof a_child_is_linked(before, id, slot)
    id = branch.child_at(page, slot)
    if level_of(page) == 1 { return id }
  }
}

inline fn Tree.ruler_for(self, edit store: Store, key: TreeKey) -> Ruler {
  store.rulers[@ruler].show(key)
  store.rulers[@ruler]
}

// Returns the last key that could be beneath a child, given the last that could be in its parent.
inline fn last_beneath(page: [u8], slot: Slot, parents_last: TreeKey) -> TreeKey {
  require is_page_sized(page)

  if slot + 1 < size_of(page) { branch.key_at(page, slot + 1) - 1 } else { parents_last }
}

// This doesn't read the leaf, so its slot isn't set.
inline fn Tree.find_leaf(self, edit store: Store, key: TreeKey) -> Path {
  spec before = (old store.model).forest
  spec root = @root(old store.pager)
  spec applies = before.is_sound() and before.has_root(root)
  claim if succeeds { store.model.has_only_read_since(old store.model) }
  claim if succeeds and applies and store.model.is_faithful { result.is_in(before, root) }

  ruler = @ruler_for(edit store, key)
  var path = Path { spots: [Spot { page: 0, slot: 0 }; max_level + 1] }, id = @root(store.pager)
  loop {
    invariant store.model.has_only_read_since(old store.model) and path.spots[0].slot == 0
    invariant if applies and store.model.is_faithful { path.has_reached(id, before, root) }

    edit page = store.page(id)
    if is_leaf(page) { break }
    slot = branch.slot_of_key(page, key, ruler)
    path.spots[level_of(page)] = Spot { page: id, slot }
    path.top += 1
    path.last = last_beneath(page, slot, path.last)
    proof a_child_is_linked(before, id, slot)
    id = branch.child_at(page, slot)
    if level_of(page) == 1 { break }
  }

  path.spots[0].page = id
  path
}

inline fn Path.enter_leaf(edit self, edit store: Store, key: TreeKey) {
  @spots[0].slot = leaf.slots_through(store.page(@spots[0].page), key)
}

fn Tree.find(self, edit store: Store, key: TreeKey) -> Path {
  spec before = (old store.model).forest
  spec root = @root(old store.pager)
  spec applies = before.is_sound() and before.has_root(root)
  claim if succeeds { store.model.has_only_read_since(old store.model) }
  claim if succeeds and applies and store.model.is_faithful { result.is_in(before, root) }

  var path = @find_leaf(edit store, key)
  path.enter_leaf(edit store, key)
  path
}

fn Path.recount(self, edit store: Store, difference: Int) {
  spec before = (old store.model).forest
  spec root = @spots[@top].page
  spec applies =
    @runs_down(before, root) and is_short_at(before, @spots[0].page, difference, root, 0)
  claim if succeeds { store.model.comes_after(old store.model) }
  claim if succeeds and applies and store.model.is_faithful {
    store.model.forest.is_sound() and is_recount_of(store.model.forest, before)
  }

  for level in 0..@top {
    invariant if applies and store.model.is_faithful {
      is_recount_of(store.model.forest, before)
        and is_short_at(store.model.forest, @spots[level].page, difference, root, 0)
    }

    pass_up(edit store, @spots[level + 1], difference)
  }
}

// Adds to a child's count, which leaves the parent's own count short by as much.
inline fn pass_up(edit store: Store, at: Spot, difference: Int) {
  spec before = (old store.model).forest
  claim if succeeds { store.model.comes_after(old store.model) }
  claim if succeeds and store.model.is_faithful {
    is_passed_up(store.model.forest, before, at, difference)
  }

  store.perform(:recount(at, difference))
  proof if store.model.is_faithful { a_recount_passes_up(before, at, difference) }
}

// Returns where a key is, given the gap after it.
inline fn spot_of(page: [u8], after: Spot, key: TreeKey) -> Spot {
  require is_page_sized(page)
  claim result.page == after.page and result.slot == after.slot - 1
  claim every node: Node {
    if node.is_held_by(page) and node.level == 0 and after.slot <= node.size() {
      node.keys[result.slot] == key
    }
  }

  if after.slot == 0 or leaf.key_at(page, after.slot - 1) != key {
    panic("the key isn't in the tree")
  }

  Spot { page: after.page, slot: after.slot - 1 }
}

// Returns where the key at a position is, and calls visit with each branch on the way.
inline fn Tree.locate(self, edit store: Store, position: Size, visit: fn([u8], Spot)) -> Spot {
  var id = @root(store.pager), to_skip = position
  loop {
    edit page = store.page(id)
    if to_skip >= total_of(page) { panic("the position is past the tree's end") }
    if is_leaf(page) { break }
    slot = branch.slot_of_position(page, to_skip)
    visit(page, Spot { page: id, slot })
    to_skip -= branch.count_before(page, slot)
    id = branch.child_at(page, slot)
    if level_of(page) == 1 { break }
  }

  Spot { page: id, slot: to_skip }
}

// Splits pages until the key's leaf has room. Each split leaves a whole tree with the right counts,
// so of a run of full pages, the highest goes first.
fn Tree.find_with_room(self, edit store: Store, key: TreeKey) -> Path {
  spec before = (old store.model).forest
  spec root = @root(old store.pager)
  spec applies = before.is_sound() and before.has_root(root)
  claim if succeeds { store.model.comes_after(old store.model) }
  claim if succeeds and applies and store.model.is_faithful {
    store.model.forest.is_regrouping_of(before) and result.is_in(store.model.forest, root)
  }

  claim if succeeds and applies and store.model.is_faithful and before.is_forked() {
    store.model.forest.is_forked()
  }

  loop {
    invariant if applies and store.model.is_faithful { store.model.forest.is_regrouping_of(before) }
    invariant if applies and store.model.is_faithful and before.is_forked() {
      store.model.forest.is_forked()
    }

    path = @find(edit store, key)
    if leaf.has_room(store.page(path.spots[0].page), key) { return path }
    var level = 1
    spec found = store.model
    while level <= path.top and branch.is_full(store.page(path.spots[level].page)) {
      invariant level >= 1 and store.model.has_only_read_since(found)
      invariant if applies and store.model.is_faithful {
        level <= path.top + 1 and can_split(found.forest.node(path.spots[level - 1].page))
      }

      level += 1
    }

    if level > path.top {
      // The move packs a leaf afresh, which may make room, but the root still needs two children.
      @deepen(edit store)

      // This step keeps the proof's search short.
      prove if applies and store.model.is_faithful {
        store.model.forest.is_regrouping_of(before) and store.model.forest.is_sound()
      }

      split_child(edit store, start_of(@root(store.pager)))
    } else {
      // So does this one.
      prove if applies and store.model.is_faithful {
        store.model.forest.is_sound()
          and leads_to(store.model.forest, path.spots[level], path.spots[level - 1].page)
      }

      split_child(edit store, path.spots[level])
    }
  }
}

// Moves all that the root has to a new page, which becomes its only child.
fn Tree.deepen(self, edit store: Store) {
  spec before = (old store.model).forest
  spec applies = before.is_sound() and before.has_root(@root(old store.pager))
  claim if succeeds { store.model.comes_after(old store.model) }
  claim if succeeds and applies and store.model.is_faithful {
    store.model.forest.is_regrouping_of(before)
  }

  spec id = @root(old store.pager)
  claim if succeeds and applies and store.model.is_faithful and before.is_forked() {
    store.model.forest.is_forked_except(id)
  }

  claim if succeeds and applies and store.model.is_faithful {
    store.model.forest.node(id).children is [only]
      and can_split(store.model.forest.node(only.page)) == can_split(before.node(id))
  }

  edit root = store.page(@root(store.pager))
  (level, size, count) = (level_of(root), size_of(root), total_of(root))
  child = allocate(edit store, level)
  store.perform(:move(start_of(@root(store.pager)), size, start_of(child)))
  store.perform(:reset(@root(store.pager), level + 1))
  store.perform(:insert_child(start_of(@root(store.pager)), Child { key: 0, page: child, count }))
}

fn split_child(edit store: Store, parent: Spot) {
  spec before = (old store.model).forest
  spec applies = before.is_sound() and parent.slot < before.node(parent.page).children.size
  claim if succeeds { store.model.comes_after(old store.model) }
  claim if succeeds and applies and store.model.is_faithful {
    store.model.forest.is_regrouping_of(before)
  }

  claim if succeeds and applies and store.model.is_faithful {
    if before.is_forked_except(parent.page)
        and can_split(before.node(before.node(parent.page).children[parent.slot].page)) {
      store.model.forest.is_forked()
    }
  }

  proof a_child_is_linked(before, parent.page, parent.slot)
  left = branch.child_at(store.page(parent.page), parent.slot)
  edit page = store.page(left)
  (level, size) = (level_of(page), size_of(page))
  right = allocate(edit store, level)
  store.perform(:move(Spot { page: left, slot: size / 2 }, size - size / 2, start_of(right)))

  count = total_of(store.page(right))
  key = key_between(edit store, left, right)
  store.perform(:recount(parent, -count))
  store.perform(:insert_child(next_to(parent), Child { key, page: right, count }))
  proof if applies and store.model.is_faithful {
    a_split_regroups(before, parent, size / 2, Child { key, page: right, count })
  }
}

// Mends the pages on a path that a removal has left sparse, from the leaf up.
fn Tree.refill(self, edit store: Store, path: Path) {
  spec before = (old store.model).forest
  spec root = @root(old store.pager)
  spec applies = before.is_sound() and before.has_root(root) and path.has_pages_in(before, root, 0)
  claim if succeeds { store.model.comes_after(old store.model) }
  claim if succeeds and applies and store.model.is_faithful {
    store.model.forest.is_regrouping_of(before)
  }

  spec was_forked = applies and before.is_forked() and path.runs_down(before, root)
  claim if succeeds and was_forked and store.model.is_faithful { store.model.forest.is_forked() }

  for level in 0..path.top {
    invariant if was_forked and store.model.is_faithful {
      store.model.forest.is_forked_except(path.spots[level].page)
        and path.leads_down_to(store.model.forest, level)
    }

    invariant if applies and store.model.is_faithful {
      store.model.forest.is_regrouping_of(before)
        and path.has_pages_in(store.model.forest, root, level)
    }

    if not is_sparse(store.page(path.spots[level].page)) { return }
    parent = path.spots[level + 1]

    // A root's only leaf has no neighbor to join.
    if size_of(store.page(parent.page)) == 1 { break }
    join_children(edit store, Spot { page: parent.page, slot: max(parent.slot - 1, 0) })
  }

  if path.top > 0 and size_of(store.page(@root(store.pager))) == 1 { @flatten(edit store) }
}

// Replaces the root's contents with those of its only child.
fn Tree.flatten(self, edit store: Store) {
  spec before = (old store.model).forest
  spec applies = before.is_sound()
    and before.has_root(@root(old store.pager))
    and before.node(@root(old store.pager)).children.size == 1
  claim if succeeds { store.model.comes_after(old store.model) }
  claim if succeeds and applies and store.model.is_faithful {
    store.model.forest.is_regrouping_of(before)
  }

  claim if succeeds and applies and store.model.is_faithful {
    if before.is_forked_except(@root(old store.pager)) { store.model.forest.is_forked() }
  }

  proof a_child_is_linked(before, @root(store.pager), 0)
  child = branch.child_at(store.page(@root(store.pager)), 0)
  edit page = store.page(child)
  (level, size) = (level_of(page), size_of(page))
  store.perform(:reset(@root(store.pager), level))
  store.perform(:move(start_of(child), size, start_of(@root(store.pager))))
  store.perform(:release(child))
  proof if applies and store.model.is_faithful { flattening_regroups(before, @root(store.pager)) }
}

// Merges a child with the next, or shares their entries evenly if one page would be nearly full and
// so might soon split again.
fn join_children(edit store: Store, parent: Spot) {
  spec before = (old store.model).forest
  spec applies =
    before.is_sound() and before.has(parent.page) and before.node(parent.page).level > 0
  claim if succeeds { store.model.comes_after(old store.model) }
  claim if succeeds and applies and store.model.is_faithful {
    is_regrouped_below(store.model.forest, before, parent.page)
      and is_joined_at(store.model.forest, before, parent)
  }

  proof a_child_is_linked(before, parent.page, parent.slot)
  proof a_child_is_linked(before, parent.page, parent.slot + 1)
  edit page = store.page(parent.page)
  (left, right) = (branch.child_at(page, parent.slot), branch.child_at(page, parent.slot + 1))
  right_count = branch.count_at(page, parent.slot + 1)
  left_size = size_of(store.page(left))
  right_size = size_of(store.page(right))
  left_end = Spot { page: left, slot: left_size }
  capacity = capacity_of(store.page(right))
  if 4 * (left_size + right_size) <= 3 * capacity {
    store.perform(:move(start_of(right), right_size, left_end))
    store.perform(:recount(parent, right_count))
    store.perform(:remove(next_to(parent)))
    store.perform(:release(right))
    proof if applies and store.model.is_faithful { a_merge_regroups(before, parent) }
    return
  }

  // Half of a packed leaf's keys may be more than its neighbor has room for.
  half = (left_size + right_size) / 2
  (from, count, to) = if left_size < half {
    (start_of(right), min(half, capacity) - left_size, left_end)
  } else {
    spare = min(left_size - half, capacity - right_size)
    (Spot { page: left, slot: left_size - spare }, spare, start_of(right))
  }

  store.perform(:move(from, count, to))
  difference = total_of(store.page(right)) - right_count
  key = key_between(edit store, left, right)
  store.perform(:recount(parent, -difference))
  store.perform(:recount(next_to(parent), difference))
  store.perform(:set_key(next_to(parent), key))
  proof if applies and store.model.is_faithful {
    sharing_regroups(before, parent, from, count, to, difference, key)
  }
}

// Returns the key that a parent should have for the second of two neighbors.
fn key_between(edit store: Store, left: PageId, right: PageId) -> TreeKey {
  claim store.model.has_only_read_since(old store.model)

  edit page = store.page(right)
  if not is_leaf(page) { return branch.key_at(page, 0) }
  first = leaf.key_at(page, 0)
  edit earlier = store.page(left)
  separator(leaf.key_at(earlier, size_of(earlier) - 1), first)
}

fn total_of(page: [u8]) -> Size {
  require is_page_sized(page), is_leaf(page) or branch.has_count_before(page, size_of(page))
  claim every node: Node {
    if node.is_held_by(page) { result == node.total() }
  }

  if is_leaf(page) { size_of(page) } else { branch.total(page) }
}

// A page has room for this many entries, whatever they are.
fn capacity_of(page: [u8]) -> Slot {
  require is_page_sized(page)

  if is_leaf(page) { leaf.sure_capacity(page.size) } else { branch.capacity(page.size) }
}

// A page that's under a quarter full should merge with a neighbor, or take some of its entries.
fn is_sparse(page: [u8]) -> Bool {
  require is_page_sized(page)

  4 * size_of(page) < capacity_of(page)
}

fn allocate(edit store: Store, level: Level) -> PageId {
  claim if succeeds { result == (old store.pager).upcoming_page(level) }
  claim if succeeds {
    store.model.follows(old store.model, :allocate(level), result)
  }

  id = store.pager.next_page(level)
  store.perform(:allocate(level))
  id
}

fn start_of(page: PageId) -> Spot { Spot { page, slot: 0 } }

fn next_to(at: Spot) -> Spot { Spot { page: at.page, slot: at.slot + 1 } }
