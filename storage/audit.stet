// Checks trees by reading every page. It counts the keys itself, and trusts no stored count.

import ./branch
import ./damage { Damage }
import ./key { TreeKey }
import ./leaf
import ./page { Level, PageId, level_of, size_of }
import ./pager { Pager }
import ./store { Store }
import ./tree { Tree }

// `root` is that of the latest tree, `keys` has the latest leaf's keys, and `count` is how many
// there have been in all.
type Walk { is_seen: List<Bool>, root: PageId = 0, keys: List<TreeKey> = [], count: Size = 0 }

// Calls visit with each leaf's keys, in order. Every page has to be free or else in exactly one
// tree.
pub fn audit<E>(edit store: Store, trees: [Tree], visit: fn(Tree, [TreeKey]) fails E) {
  var walk = Walk { is_seen: List.filled(store.pager.page_count(), false) }
  for id in store.pager.free_pages() { walk.mark(store.pager, id) }
  for tree in trees {
    root = tree.root(store.pager)
    walk.root = root
    level = level_of(store.page(root))
    walk.enter(edit store, root, level, 0, 1 << 96, keys => visit(tree, keys))
  }

  if walk.is_seen.find(false) is some(id) { fail Damage.misplaced_page(u32(id)) }
}

fn Walk.mark(edit self, pager: Pager, id: PageId) {
  if id >= @is_seen.size or @is_seen[id] { fail Damage.misplaced_page(id) }
  @is_seen[id..].first_items(pager.cells_of(id)).fill(true)
}

// Collects the keys beneath a page, which have to be at least `low` and less than `high`.
fn Walk.enter<E>(
  edit self,
  edit store: Store,
  id: PageId,
  level: Level,
  low: i128,
  high: i128,
  visit: fn([TreeKey]) fails E,
) {
  decreases level

  @mark(store.pager, id)
  edit page = store.page(id)
  size = size_of(page)
  if level_of(page) != level { fail Damage.misplaced_page(id) }
  if level == 0 {
    var floor = low
    @keys.clear()
    leaf.for_each_key(page, 0, size, key => {
      if not floor <= key < high { fail Damage.out_of_order(id) }
      @keys.push(key)
      floor = key + 1
    })

    @count += size
    return visit(@keys)
  }

  // An earlier version could leave a root with all of its keys in one leaf, which isn't damage.
  has_only_leaf = id == @root and level == 1 and size == 1 and branch.total(page) > 0
  if size < 2 and not has_only_leaf { fail Damage.misplaced_page(id) }

  // They're copied, since reading them may evict their parent.
  children = branch.children(page, 0, size)
  if children[0].key != low { fail Damage.out_of_order(id) }
  group = store.pager.read_ahead_limit()
  for slot, child in children {
    next = if slot + 1 < size { i128(children[slot + 1].key) } else { high }
    if child.key >= next { fail Damage.out_of_order(id) }
    if slot % group == 0 {
      for ahead in children[slot..].first_items(group) { store.read_ahead(ahead.page) }
    }

    before = @count
    @enter(edit store, child.page, level - 1, child.key, next, visit)
    if child.count != @count - before { fail Damage.wrong_count(id) }
  }
}
