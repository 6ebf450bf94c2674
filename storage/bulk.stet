// Builds a tree from sorted keys, from the leaves up, filling each page once.

import ./branch { Child }
import ./key { TreeKey, separator }
import ./leaf
import ./page { Level, PageId }
import ./pager { Pager }
import ./tree { Tree }

// Fills an empty tree, or a new one if it's given none, and returns the root. `key_at` has to give
// keys in rising order.
pub inline fn fill_tree(
  edit pager: Pager,
  empty: Tree?,
  size: Size,
  key_at: fn(Size) -> TreeKey,
) -> ignorable PageId {
  claim if succeeds and empty is some(tree) { result == tree.root(old pager) }

  root = if empty is some(given) { given.root(pager) } else { new_root(edit pager) }
  leaf_size = pager.geometry.cell_size()
  var leaves = List<Child>(), tried = List<TreeKey>(), start = 0

  // How many keys fit depends on how well they pack, so each leaf first tries as many as would have
  // suited the last.
  var load = load_of(leaf.sure_capacity(leaf_size))
  while start < size {
    tried.clear()
    for index in start..min(start + load, size) { tried.push(key_at(index)) }
    packing = leaf.packing_for(leaf_size, tried)
    load = load_of(leaf.capacity(leaf_size, packing))
    keys = tried.first_items(load)
    if keys.size == size {
      leaf.fill(edit pager.page_to_edit(root), keys, packing)
      return root
    }

    id = pager.allocate(0)
    leaf.fill(edit pager.page_to_edit(id), keys, packing)
    key = if start == 0 { 0 } else { separator(key_at(start - 1), keys[0]) }
    leaves.push(Child { key, page: id, count: keys.size })
    start += keys.size
  }

  if size > 0 { add_branches(edit pager, root, leaves) }
  root
}

// A root starts as a leaf, but needs a branch's room.
fn new_root(edit pager: Pager) -> PageId {
  root = pager.allocate(1)
  pager.reset(root, 0)
  root
}

fn add_branches(edit pager: Pager, root: PageId, take leaves: List<Child>) {
  block_size = pager.geometry.block_size()
  var children = leaves, level = 1

  // The root may be filled right up, since that saves a level.
  while children.size > branch.capacity(block_size) {
    children = branch_runs_for(block_size, children.size).map(((start, end)) => {
      id = pager.allocate(level)
      run = children[start..end]
      fill_branch(edit pager, id, level, run)
      Child { key: run[0].key, page: id, count: run.sum(child => Int(child.count)) }
    })

    level += 1
  }

  fill_branch(edit pager, root, level, children)
}

// An eighth of each page is left free, or else the first corrections would all cause splits.
fn load_of(capacity: Size) -> Size { capacity * 7 / 8 }

// Shares entries evenly among branches, and returns where each one's run starts and ends.
fn branch_runs_for(page_size: Size, entries: Size) -> List<(Int, Int)> {
  pages = entries.ceil_div(load_of(branch.capacity(page_size)))
  starts = List.filled_by(pages, index => index * (entries / pages) + min(index, entries % pages))
  List.filled_by(pages, index => (starts[index], starts.get(index + 1) else entries))
}

fn fill_branch(edit pager: Pager, id: PageId, level: Level, children: [Child]) {
  pager.reset(id, level)
  branch.paste(edit pager.page_to_edit(id), 0, children)
}
