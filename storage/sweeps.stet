// Looks up or changes many keys in one pass through a tree, which reads several leaves at a time.

part of tree

// A leaf, and the last key that belongs in it.
type Stop { page: PageId, last: TreeKey }

// Does what find_by_stem does for each of some keys, which have to be in rising order.
pub inline fn Tree.find_each_by_stem<E>(
  self,
  edit store: Store,
  count: Size,
  last_at: fn(Size) -> TreeKey,
  visit: fn(Size, Found?) fails E,
) {
  var index: Size = 0, stops = List<Stop>()
  while index < count {
    @read_stops(edit store, edit stops, index, count, last_at)
    for stop in stops {
      edit page = store.page(stop.page)
      while index < count and last_at(index) <= stop.last {
        visit(index, find_in_leaf(page, stop.page, last_at(index)))
        index += 1
      }
    }
  }
}

// Calls visit with each index, having read ahead the leaf that it will want.
pub inline fn with_leaves_read<E>(
  edit store: Store,
  count: Size,
  leaf_at: fn(Size) -> PageId,
  visit: fn(edit Store, Size) fails E,
) {
  var start: Size = 0
  while start < count {
    var end = start
    for _ in 0..store.pager.read_ahead_limit() {
      id = leaf_at(end)
      store.read_ahead(id)
      while end < count and leaf_at(end) == id { end += 1 }
      if end == count { break }
    }

    for index in start..end { visit(edit store, index) }
    start = end
  }
}

// Inserts the keys that are marked as new, and removes the others. They have to be in rising order.
// The counts above a leaf change once, however many of its keys do.
pub inline fn Tree.change_each(
  self,
  edit store: Store,
  count: Size,
  change_at: fn(Size) -> (TreeKey, Bool),
) {
  var index: Size = 0, stops = List<Stop>()
  while index < count {
    first = change_at(index).0
    if stops.is_empty() or first > stops[stops.size - 1].last {
      @read_stops(edit store, edit stops, index, count, later => change_at(later).0)
    }

    // The leaf is found afresh, since a split or a merge may have moved its keys.
    path = @find_leaf(edit store, first)
    var difference = 0, has_room = true
    while has_room and index < count {
      (key, is_new) = change_at(index)
      if key > path.last { break }
      has_room = change_in_leaf(edit store, path.spots[0].page, key, is_new)
      if has_room {
        (index, difference) = (index + 1, difference + 2 * Int(is_new) - 1)
      }
    }

    if difference != 0 { path.recount(edit store, difference) }
    if has_room {
      @refill(edit store, path)
    } else {
      @insert(edit store, change_at(index).0)
      index += 1
    }
  }
}

// Returns false, and changes nothing, if the key is new and the leaf has no room for it.
inline fn change_in_leaf(edit store: Store, id: PageId, key: TreeKey, is_new: Bool) -> Bool {
  edit page = store.page(id)
  after = Spot { page: id, slot: leaf.slots_through(page, key) }
  if not is_new {
    store.perform(:remove(spot_of(page, after, key)))
  } else if leaf.has_room(page, key) {
    store.perform(:insert_key(after, key))
  } else {
    return false
  }

  true
}

// Finds the next few leaves that the keys from `start` on belong in, and reads them together.
inline fn Tree.read_stops(
  self,
  edit store: Store,
  edit stops: List<Stop>,
  start: Size,
  count: Size,
  key_at: fn(Size) -> TreeKey,
) {
  stops.clear()
  var index = start
  while index < count and stops.size < store.pager.read_ahead_limit() {
    var last = max_key
    page = @descend(
      edit store,
      key_at(index),
      (parent, at) => last = last_beneath(parent, at.slot, last),
    )
    stops.push(Stop { page, last })
    while index < count and key_at(index) <= last { index += 1 }
  }

  for stop in stops { store.read_ahead(stop.page) }
}
