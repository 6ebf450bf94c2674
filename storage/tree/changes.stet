// Inserts, removes and replaces single keys, and mends the counts above them. Room is made by
// splits.stet before a change, and sparse pages are mended by merges.stet after it.

part of tree

// The key mustn't be in the tree already.
pub fn Tree.insert(self, edit store: Store, key: TreeKey) {
  spec before = (old store.model).forest
  spec root = @root(old store.pager)
  spec applies = before.is_sound() and before.has_root(root)
  claim if succeeds { store.model.comes_after(old store.model) }
  claim if succeeds and applies and store.model.is_faithful {
    store.model.forest.is_update_of(before, root, none, key)
  }

  claim if succeeds and applies and store.model.is_faithful and before.is_forked() {
    store.model.forest.is_forked()
  }

  path = @find_with_room(edit store, key)
  spec roomy = store.model.forest
  store.perform(:insert_key(path.spots[0], key))
  proof if applies and store.model.is_faithful {
    a_leaf_edit_leaves_one_count(store.model.forest, roomy, path, 1)
  }

  path.recount(edit store, 1)
}

// The key has to be in the tree.
pub fn Tree.remove(self, edit store: Store, key: TreeKey) {
  spec before = (old store.model).forest
  spec root = @root(old store.pager)
  spec applies = before.is_sound() and before.has_root(root)
  claim if succeeds { store.model.comes_after(old store.model) }
  claim if succeeds and applies and store.model.is_faithful {
    store.model.forest.is_update_of(before, root, key, none)
  }

  claim if succeeds and applies and store.model.is_faithful and before.is_forked() {
    store.model.forest.is_forked()
  }

  path = @find(edit store, key)
  at = spot_of(store.page(path.spots[0].page), path.spots[0], key)
  store.perform(:remove(at))
  proof if applies and store.model.is_faithful {
    a_leaf_edit_leaves_one_count(store.model.forest, before, path, -1)
  }

  path.recount(edit store, -1)

  // The tree is already right here, and refilling only regroups it.
  prove if applies and store.model.is_faithful {
    store.model.forest.is_update_of(before, root, key, none)
      and path.has_pages_in(store.model.forest, root, 0)
  }

  @refill(edit store, path)
}

// Removes a key that's in the tree, and inserts one that isn't. Where their paths run together the
// two differences cancel, so those counts are neither changed nor logged.
pub fn Tree.replace(self, edit store: Store, old_key: TreeKey, new_key: TreeKey) {
  spec before = (old store.model).forest
  spec root = @root(old store.pager)
  spec applies = before.is_sound() and before.has_root(root)
  claim if succeeds { store.model.comes_after(old store.model) }
  claim if succeeds and applies and store.model.is_faithful {
    store.model.forest.is_update_of(before, root, old_key, new_key)
  }

  claim if succeeds and applies and store.model.is_faithful and before.is_forked() {
    store.model.forest.is_forked()
  }

  var from = @find_leaf(edit store, old_key), to = @find_leaf(edit store, new_key)
  store.read_ahead(from.spots[0].page)
  store.read_ahead(to.spots[0].page)
  from.enter_leaf(edit store, old_key)
  to.enter_leaf(edit store, new_key)
  leaving = Int(from.spots[0].page == to.spots[0].page)
  if not leaf.has_room(store.page(to.spots[0].page), new_key, leaving) {
    to = @find_with_room(edit store, new_key)
    from = @find(edit store, old_key)
  }

  @move_key(edit store, from, old_key, to, new_key)
}

// The second path's leaf has to have room.
inline fn Tree.move_key(
  self,
  edit store: Store,
  from: Path,
  old_key: TreeKey,
  to: Path,
  new_key: TreeKey,
) {
  spec before = (old store.model).forest
  spec root = @root(old store.pager)
  spec applies = before.is_sound()
    and before.has_root(root)
    and from.is_in(before, root)
    and to.is_in(before, root)
  claim if succeeds { store.model.comes_after(old store.model) }
  claim if succeeds and applies and store.model.is_faithful {
    store.model.forest.is_update_of(before, root, old_key, new_key)
  }

  claim if succeeds and applies and store.model.is_faithful and before.is_forked() {
    store.model.forest.is_forked()
  }

  source = spot_of(store.page(from.spots[0].page), from.spots[0], old_key)
  var target = to.spots[0]
  if target.page == source.page and target.slot > source.slot { target.slot -= 1 }
  if target == source { return store.perform(:set_key(source, new_key)) }

  store.perform(:remove(source))
  store.perform(:insert_key(target, new_key))
  proof if applies and store.model.is_faithful {
    a_moved_key_leaves_two_counts(before, from, to, source, target, new_key)
  }

  move_count(edit store, from, to)
  prove if applies and store.model.is_faithful {
    store.model.forest.is_update_of(before, root, old_key, new_key)
      and from.has_pages_in(store.model.forest, root, 0)
  }

  @refill(edit store, from)
}

// Gives a key another payload where it is, and returns false if its leaf has no room for that.
pub inline fn overwrite(edit store: Store, at: Spot, key: TreeKey) -> Bool {
  spec before = (old store.model).forest
  spec applies = before.is_sound() and at.slot < before.node(at.page).keys.size
  claim if succeeds { store.model.comes_after(old store.model) }
  claim if succeeds and applies and store.model.is_faithful {
    if result {
      store.model.forest.is_update_of(
        before,
        before.node(at.page).root,
        before.node(at.page).keys[at.slot],
        key,
      )
    } else {
      identical(store.model.forest, before)
    }
  }

  claim if succeeds and applies and store.model.is_faithful {
    store.model.forest.has_leaf_sizes_of(before)
  }

  claim if succeeds and applies and store.model.is_faithful and before.is_forked() {
    store.model.forest.is_forked()
  }

  has_room = leaf.has_room(store.page(at.page), key, 1)
  if has_room { store.perform(:set_key(at, key)) }
  has_room
}

// Returns where a key is, given the gap after it.
inline fn spot_of(page: [u8], after: Spot, key: TreeKey) -> Spot {
  require is_page_sized(page)
  claim result.page == after.page and result.slot == after.slot - 1
  claim every node: Node {
    if node.is_held_by(page) and node.level == 0 and after.slot <= node.size() {
      node.keys[result.slot] == key
    }
  }

  if after.slot == 0 or leaf.key_at(page, after.slot - 1) != key {
    panic("the key isn't in the tree")
  }

  Spot { page: after.page, slot: after.slot - 1 }
}

fn Path.recount(self, edit store: Store, difference: Int) {
  spec before = (old store.model).forest
  spec root = @spots[@top].page
  spec applies =
    @runs_down(before, root) and is_short_at(before, @spots[0].page, difference, root, 0)
  claim if succeeds { store.model.comes_after(old store.model) }
  claim if succeeds and applies and store.model.is_faithful {
    store.model.forest.is_sound() and is_recount_of(store.model.forest, before)
  }

  for level in 0..@top {
    invariant if applies and store.model.is_faithful {
      is_recount_of(store.model.forest, before)
        and is_short_at(store.model.forest, @spots[level].page, difference, root, 0)
    }

    pass_up(edit store, @spots[level + 1], difference)
  }
}

// Allows for a key that has gone from one path's leaf to the other's.
inline fn move_count(edit store: Store, from: Path, to: Path) {
  spec before = (old store.model).forest
  spec root = from.spots[from.top].page
  spec applies = from.runs_down(before, root)
    and to.runs_down(before, root)
    and is_short_at(before, from.spots[0].page, -1, to.spots[0].page, 1)
  claim if succeeds { store.model.comes_after(old store.model) }
  claim if succeeds and applies and store.model.is_faithful {
    store.model.forest.is_sound() and is_recount_of(store.model.forest, before)
  }

  for level in 0..from.top {
    invariant if applies and store.model.is_faithful {
      is_recount_of(store.model.forest, before)
        and is_short_at(store.model.forest, from.spots[level].page, -1, to.spots[level].page, 1)
    }

    prove if applies {
      from.top == to.top
        and leads_to(before, from.spots[level + 1], from.spots[level].page)
        and leads_to(before, to.spots[level + 1], to.spots[level].page)
    }

    if from.spots[level + 1] == to.spots[level + 1] { break }
    pass_up(edit store, from.spots[level + 1], -1)
    prove if applies and store.model.is_faithful {
      is_recount_of(store.model.forest, before)
        and is_short_at(store.model.forest, from.spots[level + 1].page, -1, to.spots[level].page, 1)
    }

    pass_up(edit store, to.spots[level + 1], 1)
  }
}

// Adds to a child's count, which leaves the parent's own count short by as much.
inline fn pass_up(edit store: Store, at: Spot, difference: Int) {
  spec before = (old store.model).forest
  claim if succeeds { store.model.comes_after(old store.model) }
  claim if succeeds and store.model.is_faithful {
    is_passed_up(store.model.forest, before, at, difference)
  }

  store.perform(:recount(at, difference))
  proof if store.model.is_faithful { a_recount_passes_up(before, at, difference) }
}
