// Builds a tree from sorted keys, from the leaves up, filling each page once.

import ./branch { Child }
import ./key { TreeKey, separator }
import ./leaf
import ./page { Level, PageId }
import ./pager { Pager }
import ./tree { Tree }

// The tree has to be empty, and the keys have to be in rising order.
pub fn fill_tree(edit pager: Pager, empty: Tree, keys: [TreeKey]) {
  leaf_runs = leaf_runs_for(pager.geometry.cell_size(), keys)
  if leaf_runs.size <= 1 {
    return leaf.fill(edit pager.page_to_edit(empty.root(pager)), keys)
  }

  var children = leaf_runs.map(((start, end)) => {
    id = pager.allocate(0)
    leaf.fill(edit pager.page_to_edit(id), keys[start..end])
    key = if start == 0 { 0 } else { separator(keys[start - 1], keys[start]) }
    Child { key, page: id, count: end - start }
  })

  var level = 1, runs = branch_runs_for(pager.geometry.block_size(), children.size)
  while runs.size > 1 {
    children = runs.map(((start, end)) => {
      id = pager.allocate(level)
      run = children[start..end]
      fill_branch(edit pager, id, level, run)
      Child { key: run[0].key, page: id, count: run.sum(child => Int(child.count)) }
    })

    level += 1
    runs = branch_runs_for(pager.geometry.block_size(), children.size)
  }

  fill_branch(edit pager, empty.root(pager), level, children)
}

// An eighth of each page is left free, or else the first corrections would all cause splits.
fn load_of(capacity: Size) -> Size { capacity * 7 / 8 }

// Returns where each leaf's keys start and end. How many fit depends on how well they pack, so each
// leaf first tries as many as would have suited the last.
fn leaf_runs_for(page_size: Size, keys: [TreeKey]) -> List<(Int, Int)> {
  var runs = List<(Int, Int)>(), start = 0, load = load_of(leaf.sure_capacity(page_size))
  while start < keys.size {
    tried = keys[start..].first_items(load)
    load = load_of(leaf.capacity_for(page_size, tried))
    runs.push((start, start + min(tried.size, load)))
    start += min(tried.size, load)
  }

  runs
}

// Shares entries evenly among branches, and returns where each one's run starts and ends.
fn branch_runs_for(page_size: Size, entries: Size) -> List<(Int, Int)> {
  pages = entries.ceil_div(load_of(branch.capacity(page_size)))
  starts = List.filled_by(pages, index => index * (entries / pages) + min(index, entries % pages))
  List.filled_by(pages, index => (starts[index], starts.get(index + 1) else entries))
}

fn fill_branch(edit pager: Pager, id: PageId, level: Level, children: [Child]) {
  pager.reset(id, level)
  branch.paste(edit pager.page_to_edit(id), 0, children)
}
