import random
import ../drive { Drive }
import ../simulated_disk { SimulatedDisk }
import ./audit { Audit }
import ./store { Options }

with Drive = SimulatedDisk.new()

const tree = Tree { home: :block(0), ruler: 0 }

// A leaf holds 10 keys and a branch 5 children, so a few hundred keys make four levels.
fn empty_store(page_size: Int = 128) -> Store {
  var store = Store.open(Options { page_size, cache_pages: 3, log_limit: 2000 })
  store.act((edit acting) => acting.perform(:allocate(0)))
  store
}

fn Tree.keys(self, edit store: Store, start: Size, end: Size) -> List<TreeKey> {
  var keys = List<TreeKey>()
  @for_each_key(edit store, start, end, key => keys.push(key))
  keys
}

fn audited_keys(edit store: Store) -> List<TreeKey> {
  var found = List<TreeKey>(), walk = Audit.new(store.pager)
  walk.check_tree(edit store, tree, keys => found.extend(keys))
  walk.finish()
  found
}

fn expect_same(edit store: Store, sorted: [TreeKey]) {
  expect audited_keys(edit store) == sorted
  expect tree.size(edit store) == sorted.size
  expect tree.keys(edit store, 0, sorted.size) == sorted
  for position, key in sorted {
    expect tree.key_at(edit store, position) == key
    expect tree.top_at(edit store, position).0 == top(key)
    expect tree.count_through(edit store, key) == position + 1
    if key > 0 { expect tree.count_through(edit store, key - 1) == position }
  }
}

test "a small tree agrees with a sorted list" (keys: Set<TreeKey>) {
  var store = empty_store()
  for key in keys { store.act((edit acting) => tree.insert(edit acting, key)) }
  expect_same(edit store, keys.keys().sorted())
}

type Order = rising | falling | shuffled

fn in_order(sorted: [TreeKey], order: Order) -> List<TreeKey> {
  var keys = copy sorted, rng = random.new(1)
  match order {
    :rising => {}
    :falling => keys.reverse()
    :shuffled => rng.shuffle(edit keys)
  }

  keys
}

// Each has a stem of its own, and the odd stems aren't used.
fn spaced_keys(count: Size) -> List<TreeKey> { List.filled_by(count, n => (i128(2 * n) << 32) + 7) }

test "a search for a top stops by an end of its run, and any count can carry on from there" {
  var store = empty_store()
  run_size = each(1, 7, 60, 200)
  keys = List.filled_by(200, n => TreeKey((i128(1 + n / run_size) << 64) + n % run_size))
  for key in in_order(keys, each(Order.all)) {
    store.act((edit acting) => tree.insert(edit acting, key))
  }

  for position, key in keys {
    (found, near) = tree.top_at(edit store, position)
    expect found == top(key)
    (before_run, end_of_run) = ((i128(found) << 64) - 1, (i128(found + 1) << 64) - 1)
    expect near.covers(before_run) or near.covers(end_of_run)
    for probe in [before_run, end_of_run, near.low, near.high, keys[position * 7 % keys.size]] {
      expect tree.count_through(edit store, probe, near) == keys.count(other => other <= probe)
    }
  }
}

test "a deep tree finds every key, by position and by stem" {
  var store = empty_store()
  keys = spaced_keys(400)
  for key in in_order(keys, each(Order.all)) {
    store.act((edit acting) => tree.insert(edit acting, key))
  }

  expect level_of(store.page(tree.root(store.pager))) >= 3
  expect_same(edit store, keys)
  expect tree.keys(edit store, 33, 77) == keys[33..77]
  for key in keys {
    expect tree.find_by_stem(edit store, key | 0xffff_ffff)?.key == key
    expect tree.find_by_stem(edit store, (key + (1 << 32)) | 0xffff_ffff) is none
  }
}

test "a tree that's emptied gives back all its pages, and then reuses them" {
  var store = empty_store(), left = spaced_keys(200)
  keys = in_order(left, each(Order.all))
  store.act((edit acting) => {
    for key in keys { tree.insert(edit acting, key) }
  })

  page_count = store.pager.page_count()
  for key in keys {
    store.act((edit acting) => tree.remove(edit acting, key))
    left.retain(other => other != key)
    expect audited_keys(edit store) == left
  }

  expect store.pager.free_pages().size == page_count - 1
  store.act((edit acting) => {
    for key in keys { tree.insert(edit acting, key) }
  })

  expect store.pager.page_count() == page_count
}

// The new keys crowd into a range that moves, so pages split in one place while they merge in
// another.
test "replacing keys agrees with a sorted list" (seed: Int) {
  var store = empty_store(), rng = random.new(seed), model = spaced_keys(120)
  store.act((edit acting) => {
    for key in model { tree.insert(edit acting, key) }
  })

  for step in 0..300 {
    new_key = i128(step / 100 * 80 + rng.below(40)) * (1 << 32) + rng.below(100)
    if model.has(new_key) { continue }
    old_key = model.remove(rng.below(model.size))
    model.insert(model.count(key => key < new_key), new_key)
    store.act((edit acting) => tree.replace(edit acting, old_key, new_key))
    if step % 10 == 0 { expect audited_keys(edit store) == model }
  }

  expect_same(edit store, model)
}

test "a key is found by its stem after its payload changes" {
  var store = empty_store()
  keys = in_order(spaced_keys(100), :shuffled)
  payload = each(0, 0xffff_ffff)
  store.act((edit acting) => {
    for key in keys { tree.insert(edit acting, key) }
  })

  for key in keys {
    store.act((edit acting) => tree.replace(edit acting, key, key - 7 + payload))
    expect tree.find_by_stem(edit store, key | 0xffff_ffff)?.key == key - 7 + payload
  }
}

test "a leaf is sparse when it's under a quarter full" {
  var page = [u8(0); 128]
  size = each(0..=10)
  leaf.paste(edit page, 0, spaced_keys(size))
  expect total_of(page) == size and is_sparse(page) == (size < 3)
}

// A leaf of 136 bytes holds 114 consecutive keys, or 11 that are far apart.
test "a distant key splits a tightly packed leaf until it fits" {
  var store = empty_store(136)
  close = List.filled_by(100, n => TreeKey((i128(1) << 70) + n))
  distant: TreeKey = each((i128(1) << 64) - 1, (i128(1) << 96) - 1)
  is_replacing = each(false, true)
  store.act((edit acting) => {
    for key in close { tree.insert(edit acting, key) }
    expect acting.pager.page_count() == 1
    if is_replacing {
      tree.replace(edit acting, close[99], distant)
    } else {
      tree.insert(edit acting, distant)
    }
  })

  expect_same(edit store, (close[..100 - Int(is_replacing)].list() + [distant]).sorted())
}

test "a sparse leaf takes only what it has room for from a tightly packed neighbor" {
  var store = empty_store(136)
  close = List.filled_by(200, n => TreeKey((i128(1) << 95) + n))
  distant = List.filled_by(60, n => TreeKey(i128(n) * (((i128(1) << 96) - 1) / 59)))
  store.act((edit acting) => {
    for key in distant + in_order(close, :shuffled) { tree.insert(edit acting, key) }
    for key in close[..20].list()
        + close[180..].list()
        + in_order(distant[1..59], each(Order.all)) {
      tree.remove(edit acting, key)
    }
  })

  expect_same(edit store, [distant[0]].list() + close[20..180].list() + [distant[59]])
}

type Change = removal | replacement | sweep

// Deepening with no split leaves the root as an earlier version could.
test "a root's only leaf takes each kind of change, with any size of page" {
  var store = Store.open(Options { page_size: each(136, 300, 1027, 4096, 65_536), cache_pages: 3 })
  var left = spaced_keys(leaf.sure_capacity(store.pager.geometry.cell_size()))
  store.act((edit acting) => {
    tree.create(edit acting)
    for key in left { tree.insert(edit acting, key) }
    tree.deepen(edit acting)
  })

  change = each(Change.all)
  while left.pop() is some(key) {
    store.act((edit acting) => match change {
      :removal => tree.remove(edit acting, key)
      :replacement => {
        tree.replace(edit acting, key, 0)
        tree.remove(edit acting, 0)
      }
      :sweep => {
        gone = left.split_off(left.size / 3) + [key]
        tree.change_each(edit acting, gone.size, index => (gone[index], false))
      }
    })

    expect audited_keys(edit store) == left
  }

  expect is_leaf(store.page(tree.root(store.pager)))
}

test "a later tree starts wherever there's room, and gives back every page once it's empty" {
  var store = empty_store(), root: PageId = 0
  keys = spaced_keys(100)
  store.act((edit acting) => {
    for key in keys { tree.insert(edit acting, key) }
    root = create_root(edit acting)
  })

  later = Tree { home: :page(root), ruler: 0 }
  for key in keys {
    store.act((edit acting) => later.insert(edit acting, key + 1))
  }

  expect later.keys(edit store, 0, 100) == keys.map(key => key + 1)
  for key in keys {
    store.act((edit acting) => {
      later.remove(edit acting, key + 1)
      expect later.release_if_empty(edit acting) == (key == keys[99])
    })
  }

  expect_same(edit store, keys)
}
