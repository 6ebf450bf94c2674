// Looks up or changes many keys in one pass through a tree, which reads several leaves at a time.

part of tree

// A leaf, and the last key that belongs in it.
type Stop { page: PageId, last: TreeKey }

// The leaves that have been read for a run of lookups, and how many of them it has gone past.
pub type Sweep { stops: List<Stop> = [], passed: Size = 0 }

pub fn Sweep.new() -> Sweep { Sweep {} }

pub spec fn Sweep.is_in(self, forest: Forest, root: PageId) -> Bool {
  every stop in @stops {
    forest.has_leaf(stop.page) and forest.node(stop.page).root == root
  }
}

// Does what find_by_stem does for the next of some keys, which have to be in rising order.
pub inline fn Tree.find_next_by_stem(
  self,
  edit store: Store,
  edit sweep: Sweep,
  index: Size,
  count: Size,
  last_at: fn(Size) -> TreeKey,
) -> Found? {
  spec before = (old store.model).forest
  spec root = @root(old store.pager)
  spec applies = before.is_sound() and before.has_root(root) and (old sweep).is_in(before, root)
  claim if succeeds { store.model.has_only_read_since(old store.model) }
  claim if succeeds and applies and store.model.is_faithful {
    sweep.is_in(before, root) and if result is some(found) { found.is_in(before, root) }
  }

  last = last_at(index)
  if sweep.stops.get(sweep.passed) is some(stop) and last > stop.last { sweep.passed += 1 }
  if sweep.passed == sweep.stops.size {
    @read_stops(edit store, edit sweep.stops, index, count, last_at)
    sweep.passed = 0
  }

  id = sweep.stops[sweep.passed].page
  find_in_leaf(store.page(id), id, last)
}

// Reads ahead the next few leaves that the indexes from `start` on will want. Returns the first
// index whose leaf it hasn't read.
pub inline fn read_next_leaves(
  edit store: Store,
  start: Size,
  count: Size,
  leaf_at: fn(Size) -> PageId,
) -> Size {
  var end = start
  for _ in 0..store.pager.read_ahead_limit() {
    id = leaf_at(end)
    store.read_ahead(id)
    while end < count and leaf_at(end) == id { end += 1 }
    if end == count { break }
  }

  end
}

// Inserts the keys that are marked as new, and removes the others. They have to be in rising order.
// The counts above a leaf change once, however many of its keys do.
pub inline fn Tree.change_each(
  self,
  edit store: Store,
  count: Size,
  change_at: fn(Size) -> (TreeKey, Bool),
) {
  spec before = (old store.model).forest
  spec root = @root(old store.pager)
  spec applies = before.is_sound() and before.has_root(root)
  claim if succeeds { store.model.comes_after(old store.model) }
  claim if succeeds and applies and store.model.is_faithful {
    store.model.forest.has_sound_trees_of(before, root)
  }

  claim if succeeds and applies and store.model.is_faithful and before.is_forked() {
    store.model.forest.is_forked()
  }

  var index: Size = 0, stops = List<Stop>()
  while index < count {
    invariant if applies and store.model.is_faithful {
      store.model.forest.has_sound_trees_of(before, root)
    }

    invariant if applies and store.model.is_faithful and before.is_forked() {
      store.model.forest.is_forked()
    }

    first = change_at(index).0
    if stops.is_empty() or first > stops[stops.size - 1].last {
      @read_stops(edit store, edit stops, index, count, later => change_at(later).0)
    }

    // The leaf is found afresh, since a split or a merge may have moved its keys.
    path = @find_leaf(edit store, first)
    var difference = 0, has_room = true
    spec found = store.model
    while has_room and index < count {
      invariant store.model.comes_after(found)
      invariant if applies and store.model.is_faithful {
        is_leaf_edit_of(store.model.forest, found.forest, path.spots[0].page, difference)
          and store.model.forest.has_other_keys_of(found.forest, root)
      }

      (key, is_new) = change_at(index)
      if key > path.last { break }
      has_room = change_in_leaf(edit store, path.spots[0].page, key, is_new)
      if has_room {
        (index, difference) = (index + 1, difference + 2 * Int(is_new) - 1)
      }
    }

    proof if applies and store.model.is_faithful {
      a_leaf_edit_leaves_one_count(store.model.forest, found.forest, path, difference)
    }

    if difference != 0 { path.recount(edit store, difference) }
    prove if applies and store.model.is_faithful {
      store.model.forest.has_sound_trees_of(before, root)
        and path.has_pages_in(store.model.forest, root, 0)
    }

    if has_room {
      @refill(edit store, path)
    } else {
      @insert(edit store, change_at(index).0)
      index += 1
    }
  }
}

// Returns false, and changes nothing, if the key is new and the leaf has no room for it.
inline fn change_in_leaf(edit store: Store, id: PageId, key: TreeKey, is_new: Bool) -> Bool {
  spec before = (old store.model).forest
  spec applies = before.is_layered() and before.has_leaf(id)
  claim if succeeds { store.model.comes_after(old store.model) }
  claim if succeeds and applies and store.model.is_faithful {
    is_leaf_edit_of(
      store.model.forest,
      before,
      id,
      if not result { 0 } else if is_new { 1 } else { -1 },
    ) and store.model.forest.has_other_keys_of(before, before.node(id).root)
  }

  edit page = store.page(id)
  after = Spot { page: id, slot: leaf.slots_through(page, key) }
  if not is_new {
    store.perform(:remove(spot_of(page, after, key)))
  } else if leaf.has_room(page, key) {
    store.perform(:insert_key(after, key))
  } else {
    return false
  }

  true
}

// Finds the next few leaves that the keys from `start` on belong in, and reads them together.
inline fn Tree.read_stops(
  self,
  edit store: Store,
  edit stops: List<Stop>,
  start: Size,
  count: Size,
  key_at: fn(Size) -> TreeKey,
) {
  spec before = (old store.model).forest
  spec root = @root(old store.pager)
  spec applies = before.is_sound() and before.has_root(root)
  claim if succeeds { store.model.has_only_read_since(old store.model) }
  claim if succeeds and applies and store.model.is_faithful {
    every stop in stops {
      before.has_leaf(stop.page) and before.node(stop.page).root == root
    }
  }

  stops.clear()
  var index = start
  while index < count and stops.size < store.pager.read_ahead_limit() {
    var last = max_key
    page = @descend(
      edit store,
      key_at(index),
      (parent, at) => last = last_beneath(parent, at.slot, last),
    )
    stops.push(Stop { page, last })
    while index < count and key_at(index) <= last { index += 1 }
  }

  for stop in stops { store.read_ahead(stop.page) }
}
