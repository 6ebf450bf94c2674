// Why each run of edits that a tree performs leaves its counts right, and its keys as they were.

part of tree

proof fn a_split_regroups(before: Forest, parent: Spot, kept: Slot, right: Child) {
  require before.is_sound(),
    parent.slot < before.node(parent.page).children.size,
    parent.slot < max_slot

  spec left = before.node(parent.page).children[parent.slot].page

  require not before.has(right.page), kept <= before.node(left).size() <= max_slot

  spec begun = before.after_edit(:allocate(before.node(left).level), right.page)
  spec moving = Edit.move(
    Spot { page: left, slot: kept },
    before.node(left).size() - kept,
    start_of(right.page),
  )
  spec moved = begun.after_edit(moving, 0)

  require not moved.has(right.page) or right.count == moved.node(right.page).total()
  require moved.can_count(parent, -right.count)

  spec recounted = moved.after_edit(:recount(parent, -right.count), 0)
  claim recounted.after_edit(:insert_child(next_to(parent), right), 0).is_regrouping_of(before)

  a_child_is_linked(before, parent.page, parent.slot)
  prove before.is_linked(left, 0) and before.is_linked(right.page, 0)
  prove begun.is_layered() and begun.allows(moving, 0)
  prove moved.is_layered() and moved.node(parent.page) == before.node(parent.page)
  prove moved.is_linked(left, -right.count)
  prove recounted.is_layered() and recounted.allows(:insert_child(next_to(parent), right), 0)
}

proof fn flattening_regroups(before: Forest, root: PageId) {
  require before.is_sound(), before.has_root(root), before.node(root).children.size == 1

  spec child = before.node(root).children[0].page

  require before.node(child).size() <= max_slot

  spec emptied = before.after_edit(:reset(root, before.node(child).level), 0)
  spec moving = Edit.move(start_of(child), before.node(child).size(), start_of(root))
  spec moved = emptied.after_edit(moving, 0)
  claim moved.after_edit(:release(child), 0).is_regrouping_of(before)

  a_child_is_linked(before, root, 0)
  prove before.links_to(child) == 1 and before.links_to(root) == 0
  prove emptied.is_layered() and emptied.allows(moving, 0)
  prove moved.is_layered() and moved.allows(:release(child), 0) and moved.node(child).size() == 0
}

proof fn a_merge_regroups(before: Forest, parent: Spot) {
  spec children = before.node(parent.page).children

  require before.is_sound(), parent.slot + 1 < children.size <= max_slot

  spec left = children[parent.slot].page
  spec right = children[parent.slot + 1]

  require before.node(left).size() <= max_slot, before.node(right.page).size() <= max_slot

  spec moving = Edit.move(start_of(right.page), before.node(right.page).size(), Spot {
    page: left,
    slot: before.node(left).size(),
  })

  spec moved = before.after_edit(moving, 0)

  require moved.can_count(parent, right.count)

  spec recounted = moved.after_edit(:recount(parent, right.count), 0)
  spec unlinked = recounted.after_edit(:remove(next_to(parent)), 0)
  claim is_regrouped_below(unlinked.after_edit(:release(right.page), 0), before, parent.page)

  a_child_is_linked(before, parent.page, parent.slot)
  a_child_is_linked(before, parent.page, parent.slot + 1)
  prove before.links_to(left) == 1 and before.links_to(right.page) == 1
  prove before.allows(moving, 0) and right.count == before.node(right.page).total()
  prove moved.is_layered() and moved.node(parent.page) == before.node(parent.page)
  prove moved.node(right.page).size() == 0 and moved.is_linked(left, right.count)
  prove recounted.is_layered() and recounted.has_run(parent, 2)
  prove recounted.node(parent.page).children.get(parent.slot + 1) == right
  prove unlinked.is_layered() and unlinked.allows(:release(right.page), 0)
  prove unlinked.node(right.page).size() == 0
}

proof fn sharing_regroups(
  before: Forest,
  parent: Spot,
  from: Spot,
  count: Slot,
  to: Spot,
  difference: Int,
  key: TreeKey,
) {
  spec children = before.node(parent.page).children

  require before.is_sound(),
    parent.slot + 1 < children.size <= max_slot,
    difference.abs() <= 1 << 56

  spec left = children[parent.slot].page
  spec right = children[parent.slot + 1].page

  require (from.page == left and to.page == right) or (from.page == right and to.page == left)
  require before.has_run(from, count), before.has_run(to, 0)

  spec moved = before.after_edit(:move(from, count, to), 0)

  require not moved.has(right)
    or difference == moved.node(right).total() - children[parent.slot + 1].count

  spec half_counted = moved.after_edit(:recount(parent, -difference), 0)

  require moved.can_count(parent, -difference), half_counted.can_count(next_to(parent), difference)

  spec counted = half_counted.after_edit(:recount(next_to(parent), difference), 0)
  claim is_regrouped_below(
    counted.after_edit(:set_key(next_to(parent), key), 0),
    before,
    parent.page,
  )

  a_child_is_linked(before, parent.page, parent.slot)
  a_child_is_linked(before, parent.page, parent.slot + 1)
  prove before.links_to(left) == 1 and before.links_to(right) == 1
  prove before.allows(:move(from, count, to), 0)
  prove moved.is_layered() and moved.node(parent.page) == before.node(parent.page)
  prove moved.is_linked(right, difference) and moved.is_linked(left, -difference)
  prove half_counted.is_layered() and half_counted.has_run(parent, 2)
  prove half_counted.node(parent.page).children.get(parent.slot + 1)?.page == right
  prove is_regrouped_below(counted, before, parent.page) and counted.has_run(parent, 2)
}

// Says too that every page as high as `parent` is still in its tree, at its level.
spec fn is_regrouped_below(forest: Forest, before: Forest, parent: PageId) -> Bool {
  forest.is_regrouping_of(before) and every id: PageId {
    if before.node(id).level >= before.node(parent).level {
      forest.node(id).level == before.node(id).level
        and forest.node(id).root == before.node(id).root
    }
  }
}
