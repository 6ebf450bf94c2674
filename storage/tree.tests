import random
import ../drive { Drive }
import ../simulated_disk { SimulatedDisk }
import ./audit { audit }
import ./store { Options }

with Drive = SimulatedDisk.new()

const tree = Tree { root: 0 }

// A leaf holds 10 keys and a branch 5 children, so a few hundred keys make four levels.
fn empty_store() -> Store {
  var store = Store.open(Options { page_size: 128, cache_pages: 3, log_limit: 2000 })
  store.act((edit pages) => pages.perform(:allocate(0)))
  store
}

fn expect_same(edit store: Store, sorted: [TreeKey]) {
  expect audit(edit store, [tree]) == [sorted.list()]
  expect tree.size(edit store) == sorted.size
  expect tree.keys(edit store, 0, sorted.size) == sorted
  for position, key in sorted {
    expect tree.key_at(edit store, position) == key
    expect tree.count_through(edit store, key) == position + 1
    if key > 0 { expect tree.count_through(edit store, key - 1) == position }
  }
}

test "a small tree agrees with a sorted list" (keys: Set<TreeKey>) {
  var store = empty_store()
  for key in keys { store.act((edit pages) => tree.insert(edit pages, key)) }
  expect_same(edit store, keys.keys().sorted())
}

type Order = rising | falling | shuffled

fn in_order(sorted: [TreeKey], order: Order) -> List<TreeKey> {
  var keys = copy sorted, rng = random.new(1)
  match order {
    :rising => {}
    :falling => keys.reverse()
    :shuffled => rng.shuffle(edit keys)
  }

  keys
}

// Each has a stem of its own, and the odd stems aren't used.
fn spaced_keys(count: Size) -> List<TreeKey> { List.filled_by(count, n => (i128(2 * n) << 32) + 7) }

test "a deep tree finds every key, by position and by stem" {
  var store = empty_store()
  keys = spaced_keys(400)
  for key in in_order(keys, each(Order.all)) {
    store.act((edit pages) => tree.insert(edit pages, key))
  }

  expect store.page(tree.root).level() >= 3
  expect_same(edit store, keys)
  expect tree.keys(edit store, 33, 77) == keys[33..77]
  for key in keys {
    expect tree.find_by_stem(edit store, key | 0xffff_ffff) == key
    expect tree.find_by_stem(edit store, (key + (1 << 32)) | 0xffff_ffff) is none
  }
}
