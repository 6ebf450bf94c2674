// Builds a tree from sorted keys, from the leaves up, filling each page once.

import ./branch { Child }
import ./key { TreeKey, separator }
import ./leaf
import ./page { Level }
import ./pager { Pager }
import ./tree { Tree }

// The tree has to be empty, and the keys have to be in rising order.
pub fn fill_tree(edit pager: Pager, empty: Tree, keys: [TreeKey]) {
  leaf_runs = runs_for(pager, 0, keys.size)
  if leaf_runs.size <= 1 { return fill_leaf(edit pager.page_to_edit(empty.root), keys) }

  var children = leaf_runs.map(((start, end)) => {
    id = pager.allocate(0)
    fill_leaf(edit pager.page_to_edit(id), keys[start..end])
    key = if start == 0 { 0 } else { separator(keys[start - 1], keys[start]) }
    Child { key, page: id, count: end - start }
  })

  var level = 1, runs = runs_for(pager, level, children.size)
  while runs.size > 1 {
    children = runs.map(((start, end)) => {
      id = pager.allocate(level)
      run = children[start..end]
      fill_branch(edit pager.page_to_edit(id), level, run)
      Child { key: run[0].key, page: id, count: run.sum(child => Int(child.count)) }
    })

    level += 1
    runs = runs_for(pager, level, children.size)
  }

  fill_branch(edit pager.page_to_edit(empty.root), level, children)
}

// Shares entries evenly among pages, and returns where each page's run starts and ends. An eighth
// of each page is left free, or else the first corrections would all cause splits.
fn runs_for(pager: Pager, level: Level, entries: Size) -> List<(Int, Int)> {
  size = pager.page_size
  capacity = if level == 0 { leaf.sure_capacity(size) } else { branch.capacity(size) }
  pages = entries.ceil_div(capacity * 7 / 8)
  starts = List.filled_by(pages, index => index * (entries / pages) + min(index, entries % pages))
  List.filled_by(pages, index => (starts[index], starts.get(index + 1) else entries))
}

fn fill_leaf(edit page: [u8], keys: [TreeKey]) { leaf.paste(edit page, 0, keys) }

fn fill_branch(edit page: [u8], level: Level, children: [Child]) {
  branch.reset(edit page, level)
  branch.paste(edit page, 0, children)
}
