// Makes room for a key, by splitting full pages. The tree keeps the same keys.

part of tree

// Splits pages until the key's leaf has room. Each split leaves a whole tree with the right counts,
// so of a run of full pages, the highest goes first.
fn Tree.find_with_room(self, edit store: Store, key: TreeKey) -> Path {
  spec before = (old store.model).forest
  spec root = @root(old store.pager)
  spec applies = before.is_sound() and before.has_root(root)
  claim if succeeds { store.model.comes_after(old store.model) }
  claim if succeeds and applies and store.model.is_faithful {
    store.model.forest.is_regrouping_of(before) and result.is_in(store.model.forest, root)
  }

  claim if succeeds and applies and store.model.is_faithful and before.is_forked() {
    store.model.forest.is_forked()
  }

  loop {
    invariant if applies and store.model.is_faithful { store.model.forest.is_regrouping_of(before) }
    invariant if applies and store.model.is_faithful and before.is_forked() {
      store.model.forest.is_forked()
    }

    path = @find(edit store, key)
    if leaf.has_room(store.page(path.spots[0].page), key) { return path }
    var level = 1
    spec found = store.model
    while level <= path.top and branch.is_full(store.page(path.spots[level].page)) {
      invariant level >= 1 and store.model.has_only_read_since(found)
      invariant if applies and store.model.is_faithful {
        level <= path.top + 1 and can_split(found.forest.node(path.spots[level - 1].page))
      }

      level += 1
    }

    if level > path.top {
      // The move packs a leaf afresh, which may make room, but the root still needs two children.
      @deepen(edit store)

      // This step keeps the proof's search short.
      prove if applies and store.model.is_faithful {
        store.model.forest.is_regrouping_of(before) and store.model.forest.is_sound()
      }

      split_child(edit store, start_of(@root(store.pager)))
    } else {
      // So does this one.
      prove if applies and store.model.is_faithful {
        store.model.forest.is_sound()
          and leads_to(store.model.forest, path.spots[level], path.spots[level - 1].page)
      }

      split_child(edit store, path.spots[level])
    }
  }
}

// Moves all that the root has to a new page, which becomes its only child.
fn Tree.deepen(self, edit store: Store) {
  spec before = (old store.model).forest
  spec applies = before.is_sound() and before.has_root(@root(old store.pager))
  claim if succeeds { store.model.comes_after(old store.model) }
  claim if succeeds and applies and store.model.is_faithful {
    store.model.forest.is_regrouping_of(before)
  }

  spec id = @root(old store.pager)
  claim if succeeds and applies and store.model.is_faithful and before.is_forked() {
    store.model.forest.is_forked_except(id)
  }

  claim if succeeds and applies and store.model.is_faithful {
    store.model.forest.node(id).children is [only]
      and can_split(store.model.forest.node(only.page)) == can_split(before.node(id))
  }

  edit root = store.page(@root(store.pager))
  (level, size, count) = (level_of(root), size_of(root), total_of(root))
  child = allocate(edit store, level)
  store.perform(:move(start_of(@root(store.pager)), size, start_of(child)))
  store.perform(:reset(@root(store.pager), level + 1))
  store.perform(:insert_child(start_of(@root(store.pager)), Child { key: 0, page: child, count }))
}

fn split_child(edit store: Store, parent: Spot) {
  spec before = (old store.model).forest
  spec applies = before.is_sound() and parent.slot < before.node(parent.page).children.size
  claim if succeeds { store.model.comes_after(old store.model) }
  claim if succeeds and applies and store.model.is_faithful {
    store.model.forest.is_regrouping_of(before)
  }

  claim if succeeds and applies and store.model.is_faithful {
    if before.is_forked_except(parent.page)
        and can_split(before.node(before.node(parent.page).children[parent.slot].page)) {
      store.model.forest.is_forked()
    }
  }

  proof a_child_is_linked(before, parent.page, parent.slot)
  left = branch.child_at(store.page(parent.page), parent.slot)
  edit page = store.page(left)
  (level, size) = (level_of(page), size_of(page))
  right = allocate(edit store, level)
  store.perform(:move(Spot { page: left, slot: size / 2 }, size - size / 2, start_of(right)))

  count = total_of(store.page(right))
  key = key_between(edit store, left, right)
  store.perform(:recount(parent, -count))
  store.perform(:insert_child(next_to(parent), Child { key, page: right, count }))
  proof if applies and store.model.is_faithful {
    a_split_regroups(before, parent, size / 2, Child { key, page: right, count })
  }
}
