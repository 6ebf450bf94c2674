// Mends sparse pages, by merging them or sharing their entries. The tree keeps the same keys.

part of tree

// Mends the pages on a path that a removal has left sparse, from the leaf up.
fn Tree.refill(self, edit store: Store, path: Path) {
  spec before = (old store.model).forest
  spec root = @root(old store.pager)
  spec applies = before.is_sound() and before.has_root(root) and path.has_pages_in(before, root, 0)
  claim if succeeds { store.model.comes_after(old store.model) }
  claim if succeeds and applies and store.model.is_faithful {
    store.model.forest.is_regrouping_of(before)
  }

  spec was_forked = applies and before.is_forked() and path.runs_down(before, root)
  claim if succeeds and was_forked and store.model.is_faithful { store.model.forest.is_forked() }

  for level in 0..path.top {
    invariant if was_forked and store.model.is_faithful {
      store.model.forest.is_forked_except(path.spots[level].page)
        and path.leads_down_to(store.model.forest, level)
    }

    invariant if applies and store.model.is_faithful {
      store.model.forest.is_regrouping_of(before)
        and path.has_pages_in(store.model.forest, root, level)
    }

    if not is_sparse(store.page(path.spots[level].page)) { return }
    parent = path.spots[level + 1]

    // A root's only leaf has no neighbor to join.
    if size_of(store.page(parent.page)) == 1 { break }
    join_children(edit store, Spot { page: parent.page, slot: max(parent.slot - 1, 0) })
  }

  if path.top > 0 and size_of(store.page(@root(store.pager))) == 1 { @flatten(edit store) }
}

// Replaces the root's contents with those of its only child.
fn Tree.flatten(self, edit store: Store) {
  spec before = (old store.model).forest
  spec applies = before.is_sound()
    and before.has_root(@root(old store.pager))
    and before.node(@root(old store.pager)).children.size == 1
  claim if succeeds { store.model.comes_after(old store.model) }
  claim if succeeds and applies and store.model.is_faithful {
    store.model.forest.is_regrouping_of(before)
  }

  claim if succeeds and applies and store.model.is_faithful {
    if before.is_forked_except(@root(old store.pager)) { store.model.forest.is_forked() }
  }

  proof a_child_is_linked(before, @root(store.pager), 0)
  child = branch.child_at(store.page(@root(store.pager)), 0)
  edit page = store.page(child)
  (level, size) = (level_of(page), size_of(page))
  store.perform(:reset(@root(store.pager), level))
  store.perform(:move(start_of(child), size, start_of(@root(store.pager))))
  store.perform(:release(child))
  proof if applies and store.model.is_faithful { flattening_regroups(before, @root(store.pager)) }
}

// Merges a child with the next, or shares their entries evenly if one page would be nearly full and
// so might soon split again.
fn join_children(edit store: Store, parent: Spot) {
  spec before = (old store.model).forest
  spec applies =
    before.is_sound() and before.has(parent.page) and before.node(parent.page).level > 0
  claim if succeeds { store.model.comes_after(old store.model) }
  claim if succeeds and applies and store.model.is_faithful {
    is_regrouped_below(store.model.forest, before, parent.page)
      and is_joined_at(store.model.forest, before, parent)
  }

  proof a_child_is_linked(before, parent.page, parent.slot)
  proof a_child_is_linked(before, parent.page, parent.slot + 1)
  edit page = store.page(parent.page)
  (left, right) = (branch.child_at(page, parent.slot), branch.child_at(page, parent.slot + 1))
  right_count = branch.count_at(page, parent.slot + 1)
  left_size = size_of(store.page(left))
  right_size = size_of(store.page(right))
  left_end = Spot { page: left, slot: left_size }
  capacity = capacity_of(store.page(right))
  if 4 * (left_size + right_size) <= 3 * capacity {
    store.perform(:move(start_of(right), right_size, left_end))
    store.perform(:recount(parent, right_count))
    store.perform(:remove(next_to(parent)))
    store.perform(:release(right))
    proof if applies and store.model.is_faithful { a_merge_regroups(before, parent) }
    return
  }

  // Half of a packed leaf's keys may be more than its neighbor has room for.
  half = (left_size + right_size) / 2
  (from, count, to) = if left_size < half {
    (start_of(right), min(half, capacity) - left_size, left_end)
  } else {
    spare = min(left_size - half, capacity - right_size)
    (Spot { page: left, slot: left_size - spare }, spare, start_of(right))
  }

  store.perform(:move(from, count, to))
  difference = total_of(store.page(right)) - right_count
  key = key_between(edit store, left, right)
  store.perform(:recount(parent, -difference))
  store.perform(:recount(next_to(parent), difference))
  store.perform(:set_key(next_to(parent), key))
  proof if applies and store.model.is_faithful {
    sharing_regroups(before, parent, from, count, to, difference, key)
  }
}

// A page has room for this many entries, whatever they are.
fn capacity_of(page: [u8]) -> Slot {
  require is_page_sized(page)

  if is_leaf(page) { leaf.sure_capacity(page.size) } else { branch.capacity(page.size) }
}

// A page that's under a quarter full should merge with a neighbor, or take some of its entries.
fn is_sparse(page: [u8]) -> Bool {
  require is_page_sized(page)

  4 * size_of(page) < capacity_of(page)
}
