// Checks trees by reading every page. It counts the keys itself, and trusts no stored count.

import ./branch
import ./damage { Damage }
import ./key { TreeKey }
import ./leaf
import ./page { Level, PageId, level_of, size_of }
import ./pager { Pager }
import ./store { Store }
import ./tree { Tree }

// `root` is that of the latest tree, `keys` has the latest leaf's keys, and `count` is how many
// there have been in all.
pub type Audit { is_seen: List<Bool>, root: PageId = 0, keys: List<TreeKey> = [], count: Size = 0 }

pub fn Audit.new(pager: Pager) -> Audit {
  var audit = Audit { is_seen: List.filled(pager.page_count(), false) }
  for id in pager.free_pages() { audit.mark(pager, id) }
  audit
}

// Calls visit with each leaf's keys, in order.
pub fn Audit.check_tree<E>(edit self, edit store: Store, tree: Tree, visit: fn([TreeKey]) fails E) {
  @root = tree.root(store.pager)
  if not store.pager.is_large_page(@root) or @is_seen[@root] { fail Damage.misplaced_page(@root) }
  level = level_of(store.page(@root))
  @enter(edit store, @root, level, 0, 1 << 96, visit)
}

// Every page has to be free or else in exactly one of the trees that were checked.
pub fn Audit.finish(self) {
  if @is_seen.find(false) is some(id) { fail Damage.misplaced_page(u32(id)) }
}

fn Audit.mark(edit self, pager: Pager, id: PageId) {
  if id >= @is_seen.size or @is_seen[id] { fail Damage.misplaced_page(id) }
  @is_seen[id..].first_items(pager.cells_of(id)).fill(true)
}

// Collects the keys beneath a page, which have to be at least `low` and less than `high`.
fn Audit.enter<E>(
  edit self,
  edit store: Store,
  id: PageId,
  level: Level,
  low: i128,
  high: i128,
  visit: fn([TreeKey]) fails E,
) {
  decreases level

  @mark(store.pager, id)
  edit page = store.page(id)
  size = size_of(page)
  if level_of(page) != level { fail Damage.misplaced_page(id) }
  if level == 0 {
    var floor = low
    @keys.clear()
    leaf.for_each_key(page, 0, size, key => {
      if not floor <= key < high { fail Damage.out_of_order(id) }
      @keys.push(key)
      floor = key + 1
    })

    @count += size
    return visit(@keys)
  }

  // An earlier version could leave a root with all of its keys in one leaf, which isn't damage.
  has_only_leaf = id == @root and level == 1 and size == 1 and branch.total(page) > 0
  if size < 2 and not has_only_leaf { fail Damage.misplaced_page(id) }

  // They're copied, since reading them may evict their parent.
  children = branch.children(page, 0, size)
  if children[0].key != low { fail Damage.out_of_order(id) }
  group = store.pager.read_ahead_limit()
  for slot, child in children {
    next = if slot + 1 < size { i128(children[slot + 1].key) } else { high }
    if child.key >= next { fail Damage.out_of_order(id) }
    if slot % group == 0 {
      for ahead in children[slot..].first_items(group) { store.read_ahead(ahead.page) }
    }

    before = @count
    @enter(edit store, child.page, level - 1, child.key, next, visit)
    if child.count != @count - before { fail Damage.wrong_count(id) }
  }
}
