// Why each run of edits that a tree performs leaves its counts right, and its keys as they were.

part of tree

proof fn a_split_regroups(before: Forest, parent: Spot, kept: Slot, right: Child) {
  require before.is_sound(),
    parent.slot < before.node(parent.page).children.size,
    parent.slot < max_slot

  spec left = before.node(parent.page).children[parent.slot].page

  require not before.has(right.page), before.node(left).size() <= max_slot
  require kept == before.node(left).size() / 2

  spec begun = before.after_edit(:allocate(before.node(left).level), right.page)
  spec moving = Edit.move(
    Spot { page: left, slot: kept },
    before.node(left).size() - kept,
    start_of(right.page),
  )
  spec moved = begun.after_edit(moving, 0)

  require not moved.has(right.page) or right.count == moved.node(right.page).total()
  require moved.can_count(parent, -right.count)

  spec recounted = moved.after_edit(:recount(parent, -right.count), 0)
  spec split = recounted.after_edit(:insert_child(next_to(parent), right), 0)
  claim split.is_regrouping_of(before)
  claim if before.is_forked_except(parent.page) and can_split(before.node(left)) {
    split.is_forked()
  }

  a_child_is_linked(before, parent.page, parent.slot)
  prove before.is_linked(left, 0) and before.is_linked(right.page, 0)
  prove begun.is_layered() and begun.allows(moving, 0)
  prove moved.is_layered() and moved.node(parent.page) == before.node(parent.page)
  prove moved.is_linked(left, -right.count)
  prove recounted.is_layered() and recounted.allows(:insert_child(next_to(parent), right), 0)
}

// Says whether a split would leave each half of a branch with two children.
spec fn can_split(node: Node) -> Bool { node.level == 0 or node.size() >= 4 }

proof fn flattening_regroups(before: Forest, root: PageId) {
  require before.is_sound(), before.has_root(root), before.node(root).children.size == 1

  spec child = before.node(root).children[0].page

  require before.node(child).size() <= max_slot

  spec emptied = before.after_edit(:reset(root, before.node(child).level), 0)
  spec moving = Edit.move(start_of(child), before.node(child).size(), start_of(root))
  spec moved = emptied.after_edit(moving, 0)
  spec flattened = moved.after_edit(:release(child), 0)
  claim flattened.is_regrouping_of(before)
  claim if before.is_forked_except(root) { flattened.is_forked() }

  a_child_is_linked(before, root, 0)
  prove before.links_to(child) == 1 and before.links_to(root) == 0
  prove emptied.is_layered() and emptied.allows(moving, 0)
  prove moved.is_layered() and moved.allows(:release(child), 0) and moved.node(child).size() == 0
}

proof fn a_merge_regroups(before: Forest, parent: Spot) {
  spec children = before.node(parent.page).children

  require before.is_sound(), parent.slot + 1 < children.size <= max_slot

  spec left = children[parent.slot].page
  spec right = children[parent.slot + 1]

  require before.node(left).size() <= max_slot, before.node(right.page).size() <= max_slot

  spec moving = Edit.move(start_of(right.page), before.node(right.page).size(), Spot {
    page: left,
    slot: before.node(left).size(),
  })

  spec moved = before.after_edit(moving, 0)

  require moved.can_count(parent, right.count)

  spec recounted = moved.after_edit(:recount(parent, right.count), 0)
  spec unlinked = recounted.after_edit(:remove(next_to(parent)), 0)
  spec merged = unlinked.after_edit(:release(right.page), 0)
  claim is_regrouped_below(merged, before, parent.page)
  claim is_joined_at(merged, before, parent)

  a_child_is_linked(before, parent.page, parent.slot)
  a_child_is_linked(before, parent.page, parent.slot + 1)
  prove before.links_to(left) == 1 and before.links_to(right.page) == 1
  prove before.allows(moving, 0) and right.count == before.node(right.page).total()
  prove moved.is_layered() and moved.node(parent.page) == before.node(parent.page)
  prove moved.node(right.page).size() == 0 and moved.is_linked(left, right.count)
  prove recounted.is_layered() and recounted.has_run(parent, 2)
  prove recounted.node(parent.page).children.get(parent.slot + 1) == right
  prove unlinked.is_layered() and unlinked.allows(:release(right.page), 0)
  prove unlinked.node(right.page).size() == 0
}

proof fn sharing_regroups(
  before: Forest,
  parent: Spot,
  from: Spot,
  count: Slot,
  to: Spot,
  difference: Int,
  key: TreeKey,
) {
  spec children = before.node(parent.page).children

  require before.is_sound(),
    parent.slot + 1 < children.size <= max_slot,
    difference.abs() <= 1 << 56

  spec left = children[parent.slot].page
  spec right = children[parent.slot + 1].page

  require (from.page == left and to.page == right) or (from.page == right and to.page == left)
  require before.has_run(from, count), before.has_run(to, 0)

  spec moved = before.after_edit(:move(from, count, to), 0)

  require not moved.has(right)
    or difference == moved.node(right).total() - children[parent.slot + 1].count

  spec half_counted = moved.after_edit(:recount(parent, -difference), 0)

  require moved.can_count(parent, -difference), half_counted.can_count(next_to(parent), difference)

  spec counted = half_counted.after_edit(:recount(next_to(parent), difference), 0)
  spec evened = counted.after_edit(:set_key(next_to(parent), key), 0)
  claim is_regrouped_below(evened, before, parent.page)
  claim if before.node(left).level == 0
      or min(before.node(from.page).size() - count, before.node(to.page).size() + count) >= 2 {
    is_joined_at(evened, before, parent)
  }

  a_child_is_linked(before, parent.page, parent.slot)
  a_child_is_linked(before, parent.page, parent.slot + 1)
  prove before.links_to(left) == 1 and before.links_to(right) == 1
  prove before.allows(:move(from, count, to), 0)
  prove moved.is_layered() and moved.node(parent.page) == before.node(parent.page)
  prove moved.is_linked(right, difference) and moved.is_linked(left, -difference)
  prove half_counted.is_layered() and half_counted.has_run(parent, 2)
  prove half_counted.node(parent.page).children.get(parent.slot + 1)?.page == right
  prove is_regrouped_below(counted, before, parent.page) and counted.has_run(parent, 2)
}

// Says too that every page as high as `parent` is still in its tree, at its level.
spec fn is_regrouped_below(forest: Forest, before: Forest, parent: PageId) -> Bool {
  forest.is_regrouping_of(before) and every id: PageId {
    if before.node(id).level >= before.node(parent).level {
      forest.node(id).level == before.node(id).level
        and forest.node(id).root == before.node(id).root
    }
  }
}

// Says whether a join has left the pages above `parent` alone. If just one of the two neighbors
// could have had an only child, then just their parent can now.
spec fn is_joined_at(forest: Forest, before: Forest, parent: Spot) -> Bool {
  every id: PageId {
    if before.node(id).level > before.node(parent.page).level { forest.node(id) == before.node(id) }
  }
    and every slot in parent.slot..=parent.slot + 1 {
      if before.node(parent.page).children.get(slot) is some(child)
          and before.is_forked_except(child.page) {
        forest.is_forked_except(parent.page)
      }
    }
}

spec fn Path.has_pages_in(self, forest: Forest, root: PageId, lowest: Int) -> Bool {
  @spots[@top].page == root and every level in max(lowest, 0)..=@top {
    forest.node(@spots[level].page).root == root and forest.node(@spots[level].page).level == level
  }
}

spec fn Path.runs_down(self, forest: Forest, root: PageId) -> Bool {
  @has_pages_in(forest, root, 0) and @leads_down_to(forest, 0)
}

spec fn Path.leads_down_to(self, forest: Forest, lowest: Level) -> Bool {
  every level in lowest + 1..=@top { leads_to(forest, @spots[level], @spots[level - 1].page) }
}

spec fn Path.has_reached(self, id: PageId, forest: Forest, root: PageId) -> Bool {
  (reached, top) = (forest.node(id).level, forest.node(root).level)
  forest.node(id).root == root
    and reached + @top == top
    and root == (if @top == 0 { id } else { @spots[top].page })
    and every level in reached + 1..=top {
      forest.node(@spots[level].page).root == root
        and forest.node(@spots[level].page).level == level
        and leads_to(
          forest,
          @spots[level],
          if level == reached + 1 { id } else { @spots[level - 1].page },
        )
    }
}

spec fn leads_to(forest: Forest, at: Spot, id: PageId) -> Bool {
  opaque

  forest.node(at.page).children.get(at.slot)?.page == id
}

// Says whether the forest is sound, except that two pages' counts are short by these amounts.
spec fn is_short_at(
  forest: Forest,
  one: PageId,
  amount: Int,
  other: PageId,
  other_amount: Int,
) -> Bool {
  opaque

  forest.is_layered() and every id: PageId {
    forest.is_linked(
      id,
      (if id == one { amount } else { 0 }) + (if id == other { other_amount } else { 0 }),
    )
  }
}

// Says whether nothing but counts has changed.
spec fn is_recount_of(forest: Forest, before: Forest) -> Bool {
  forest.has_keys_of(before, none, none, none)
    and (if before.is_forked() { forest.is_forked() })
    and every id: PageId {
      forest.node(id).root == before.node(id).root
        and forest.node(id).level == before.node(id).level
    }
    and every at: Spot {
      every id: PageId {
        if leads_to(before, at, id) { leads_to(forest, at, id) }
      }
    }
}

spec fn is_passed_up(forest: Forest, before: Forest, at: Spot, difference: Int) -> Bool {
  every child: PageId {
    every other: PageId {
      every amount: Int {
        if leads_to(before, at, child) {
          (if is_short_at(before, child, difference, other, amount) {
            is_recount_of(forest, before)
              and is_short_at(forest, at.page, difference, other, amount)
          })
            and if is_short_at(before, other, amount, child, difference) {
              is_recount_of(forest, before)
                and is_short_at(forest, other, amount, at.page, difference)
            }
        }
      }
    }
  }
}

proof fn a_recount_passes_up(before: Forest, at: Spot, difference: Int) {
  require Int.min_value() <= difference <= Int.max_value(), before.can_count(at, difference)

  spec forest = before.after_edit(:recount(at, difference), 0)
  claim is_passed_up(forest, before, at, difference)

  a_child_is_linked(before, at.page, at.slot)
  if before.is_layered() and at.slot < before.node(at.page).children.size {
    prove before.allows(:recount(at, difference), 0) and forest.is_layered()
    prove is_recount_of(forest, before)
  }
}

proof fn a_moved_key_leaves_two_counts(
  before: Forest,
  from: Path,
  to: Path,
  source: Spot,
  target: Spot,
  key: TreeKey,
) {
  spec root = from.spots[from.top].page

  require before.is_sound(), from.runs_down(before, root), to.runs_down(before, root)
  require source.page == from.spots[0].page, source.slot < before.node(source.page).keys.size
  require target.page == to.spots[0].page, before.has_run(target, Int(target.page == source.page))

  spec removed = before.after_edit(:remove(source), 0)
  spec moved = removed.after_edit(:insert_key(target, key), 0)
  claim from.runs_down(moved, root) and to.runs_down(moved, root)
  claim is_short_at(moved, source.page, -1, target.page, 1)
  claim moved.has_keys_of(before, root, before.node(source.page).keys[source.slot], key)
  claim every id: PageId { moved.node(id).root == before.node(id).root }

  prove before.node(source.page).level == 0 and before.node(target.page).level == 0
  prove before.allows(:remove(source), 0)
  prove removed.is_layered() and removed.allows(:insert_key(target, key), 0)
  prove every id: PageId {
    before.node(id).level == 0 or moved.node(id) == before.node(id)
  }
}

// Says whether one leaf has gained this many keys, and nothing else has changed.
spec fn is_leaf_edit_of(forest: Forest, before: Forest, id: PageId, gained: Int) -> Bool {
  forest.is_layered()
    and forest.is_resizing_of(before, id, gained, gained)
    and forest.has_links_of(before, 0, 0, 0)
}

proof fn a_leaf_edit_leaves_one_count(forest: Forest, before: Forest, path: Path, gained: Int) {
  spec root = path.spots[path.top].page

  require before.is_sound(), path.runs_down(before, root)
  require is_leaf_edit_of(forest, before, path.spots[0].page, gained)

  claim path.runs_down(forest, root) and is_short_at(forest, path.spots[0].page, gained, root, 0)
  claim gained != 0 or forest.is_sound()
  claim if before.is_forked() { forest.is_forked() }
}

proof fn an_empty_tree_can_go(before: Forest, root: PageId) {
  require before.is_sound(), before.has_root(root), before.node(root).size() == 0

  spec released = before.after_edit(:release(root), 0)
  claim before.adds_root_to(released, root) and if before.is_forked() { released.is_forked() }

  prove every id: PageId { id == root or before.node(id).root != root } by {
    an_empty_root_is_alone(before, root, id)
  }
}
