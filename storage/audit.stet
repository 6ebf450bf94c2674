// Checks trees by reading every page. It counts the keys itself, and trusts no stored count.

import ./damage { Damage }
import ./key { TreeKey }
import ./page { Level, PageId }
import ./store { Store }
import ./tree { Tree }

type Walk { is_seen: List<Bool>, keys: List<TreeKey> = [] }

// Returns each tree's keys in order. Every page has to be free or else in exactly one tree.
pub fn audit(edit store: Store, trees: [Tree]) -> List<List<TreeKey>> {
  var walk = Walk { is_seen: List.filled(store.pager.page_count(), false) }
  for id in store.pager.free { walk.mark(id) }
  keys = trees.map(tree => {
    level = store.page(tree.root).level()
    walk.visit(edit store, tree.root, level, 0, 1 << 96)
    walk.keys.take()
  })

  if walk.is_seen.find(false) is some(id) { fail Damage.misplaced_page(u32(id)) }
  keys
}

fn Walk.mark(edit self, id: PageId) {
  if id >= @is_seen.size or @is_seen[id] { fail Damage.misplaced_page(id) }
  @is_seen[id] = true
}

// Collects the keys beneath a page, which have to be at least `low` and less than `high`.
fn Walk.visit(edit self, edit store: Store, id: PageId, level: Level, low: i128, high: i128) {
  decreases level

  @mark(id)

  // It's copied, since reading its children may evict it.
  page = copy store.page(id)
  if page.level() != level or (level > 0 and page.size() < 2) { fail Damage.misplaced_page(id) }
  if level > 0 and page.key(0) != low { fail Damage.out_of_order(id) }
  for slot in 0..page.size() {
    key = page.key(slot)
    next = if slot + 1 < page.size() { i128(page.key(slot + 1)) } else { high }
    if not low <= key < next { fail Damage.out_of_order(id) }
    if level == 0 {
      @keys.push(key)
    } else {
      before = @keys.size
      @visit(edit store, page.child(slot), level - 1, key, next)
      if page.count(slot) != @keys.size - before { fail Damage.wrong_count(id) }
    }
  }
}
