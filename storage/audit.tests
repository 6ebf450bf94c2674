import ../drive { Drive }
import ../simulated_disk { SimulatedDisk }
import ./edits { Edit, Spot }
import ./branch { Child }
import ./store { Options }

const sample = Tree { home: :block(0), ruler: 0 }

// Audits a root whose leaves are page 1, with the keys 1 to 5, and page 2, with 6 to 11.
fn audit_after(mistakes: [Edit]) -> List<TreeKey> {
  with Drive = SimulatedDisk.new() {
    var store = Store.open(Options { page_size: 128 })
    store.act((edit acting) => {
      acting.perform(:allocate(0))
      for key in 1..=11 { sample.insert(edit acting, key) }
      for mistake in mistakes { acting.perform(mistake) }
    })

    var found = List<TreeKey>(), walk = Audit.new(store.pager)
    walk.check_tree(edit store, sample, keys => found.extend(keys))
    walk.finish()
    found
  }
}

fn at(page: PageId, slot: Int) -> Spot { Spot { page, slot } }

test "a sound tree passes" {
  expect audit_after([]) == [1, 2, 3, 4, 5, 6, 7, 8, 9, 10, 11]
}

test "a wrong count is found, even if the total is right" {
  expect audit_after([:recount(at(0, 0), 1), :recount(at(0, 1), -1)]) fails Damage.wrong_count(0)
  expect audit_after([:remove(at(2, 0))]) fails Damage.wrong_count(0)
}

test "a key that's repeated or in the wrong leaf is found" {
  expect audit_after([:set_key(at(1, 1), 1)]) fails Damage.out_of_order(1)
  expect audit_after([:set_key(at(1, 4), 6)]) fails Damage.out_of_order(1)
  expect audit_after([:set_key(at(2, 0), 5)]) fails Damage.out_of_order(2)
  expect audit_after([:set_key(at(0, 0), 1)]) fails Damage.out_of_order(0)
}

test "a page that's lost, free, used twice or at the wrong level is found" {
  again = Child { key: 20, page: 1, count: 5 }
  expect audit_after([:allocate(0)]) fails Damage.misplaced_page(3)
  expect audit_after([:release(2)]) fails Damage.misplaced_page(2)
  expect audit_after([:insert_child(at(0, 2), again)]) fails Damage.misplaced_page(1)
  expect audit_after([:reset(1, 1)]) fails Damage.misplaced_page(1)
}

const only_leaf: List<Edit> = [:remove(at(0, 1)), :release(2)]

test "a root may have an only child, if that's a leaf with keys" {
  expect audit_after(only_leaf) == [1, 2, 3, 4, 5]

  emptied = only_leaf + [:reset(1, 0), :recount(at(0, 0), -5)]
  expect audit_after(emptied) fails Damage.misplaced_page(0)
}

test "a root that has lost a child is found" {
  expect audit_after([:remove(at(0, 1))]) fails Damage.misplaced_page(2)
  expect audit_after(only_leaf + [:remove(at(0, 0)), :release(1)]) fails Damage.misplaced_page(0)
}

test "any other branch with an only child is found" {
  deepened: List<Edit> = [
    :allocate(1),
    :move(at(0, 0), 2, at(3, 0)),
    :reset(0, 2),
    :insert_child(at(0, 0), Child { key: 0, page: 3, count: 11 }),
  ]

  split: List<Edit> = [
    :allocate(1),
    :move(at(3, 1), 1, at(4, 0)),
    :recount(at(0, 0), -6),
    :insert_child(at(0, 1), Child { key: 6, page: 4, count: 6 }),
  ]

  expect audit_after(deepened) fails Damage.misplaced_page(0)
  expect audit_after(deepened + split) fails Damage.misplaced_page(3)
}

test "a root that's inside another page, small, free or past the end is found"
    with Drive = SimulatedDisk.new() {
  var store = Store.open(Options {})
  store.act((edit acting) => {
    for change in [Edit.allocate(1), :allocate(0), :allocate(1), :release(16)] {
      acting.perform(change)
    }
  })

  root = u32(each(1, 8, 16, 24))
  var walk = Audit.new(store.pager)
  stray = Tree { home: :page(root), ruler: 0 }
  expect walk.check_tree(edit store, stray, _ => {}) fails Damage.misplaced_page(root)
}
