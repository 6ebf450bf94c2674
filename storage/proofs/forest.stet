// What a forest's sums say about a single page, and how each edit changes them.

part of forest

pub proof fn a_child_is_linked(forest: Forest, id: PageId, slot: Int) {
  spec node = forest.node(id)
  claim if node.children.get(slot) is some(child) {
    forest.links_to(child.page) >= 1
      and (if forest.is_layered() { forest.has(id) and forest.is_just_below(child.page, node) })
      and if forest.links_to(child.page) == 1 {
        forest.count_for(child.page) == child.count
          and node.children.get(slot + 1)?.page != child.page
      }
  }

  if node.children.get(slot) is some(child) {
    one_link_among_children(node.children, slot)
    if forest.nodes.entry_list().find_where(entry => entry.key == id) is some(index) {
      one_link_among_pages(forest.nodes.entry_list(), index, child.page)
    }
  }
}

proof fn one_link_among_children(children: [Child], slot: Int) {
  require 0 <= slot < children.size

  spec id = children[slot].page
  spec node = Node { children }
  claim node.links_to(id) >= 1
  claim if node.links_to(id) == 1 {
    node.count_for(id) == children[slot].count and children.get(slot + 1)?.page != id
  }

  no_link_has_no_count(Node { children: children.without(slot) }, id)
}

proof fn one_link_among_pages(entries: [MapEntry<PageId, Node>], index: Int, id: PageId) {
  require 0 <= index < entries.size

  spec links = entries.sum(entry => entry.value.links_to(id))
  claim links >= entries[index].value.links_to(id)
  claim if links == entries[index].value.links_to(id) {
    entries.sum(entry => entry.value.count_for(id)) == entries[index].value.count_for(id)
  }

  others = entries.without(index)
  if others.sum(entry => entry.value.links_to(id)) == 0 {
    prove every entry in others { entry.value.count_for(id) == 0 }
  }
}

proof fn no_link_has_no_count(node: Node, id: PageId) {
  claim if node.links_to(id) == 0 { node.count_for(id) == 0 }
}

proof fn an_edit_keeps_the_layers(forest: Forest, change: Edit, fresh: PageId) {
  about forest.after_edit(change, fresh)
  claim if forest.is_layered() and forest.allows(change, fresh) {
    forest.after_edit(change, fresh).is_layered()
  }

  if forest.is_layered() and forest.allows(change, fresh) {
    prove every id: PageId {
      every slot, child in forest.node(id).children { forest.links_to(child.page) >= 1 }
    } by {
      a_child_is_linked(forest, id, slot)
    }

    edited = forest.after_edit(change, fresh)
    prove every id: PageId { edited.has_place_for(edited.node(id)) } by { cases change }
  }
}

proof fn what_an_allocation_does(forest: Forest, level: Level, fresh: PageId) {
  about forest.after_edit(:allocate(level), fresh)
  spec edited = forest.after_edit(:allocate(level), fresh)
  claim if forest.is_layered() and forest.allows(:allocate(level), fresh) {
    edited.is_emptied_to(Node { root: fresh, level }, fresh, forest)
  }
}

proof fn what_a_release_does(forest: Forest, id: PageId) {
  about forest.after_edit(:release(id), 0)
  spec edited = forest.after_edit(:release(id), 0)
  claim if forest.is_layered() and forest.allows(:release(id), 0) {
    edited.is_emptied_to(Node {}, id, forest)
  }
}

proof fn what_a_reset_does(forest: Forest, id: PageId, level: Level) {
  about forest.after_edit(:reset(id, level), 0)
  spec edited = forest.after_edit(:reset(id, level), 0)
  claim if forest.is_layered() and forest.allows(:reset(id, level), 0) {
    edited.is_emptied_to(Node { root: forest.node(id).root, level }, id, forest)
  }
}

proof fn what_a_new_key_does(forest: Forest, at: Spot, key: TreeKey) {
  about forest.after_edit(:insert_key(at, key), 0)
  spec edited = forest.after_edit(:insert_key(at, key), 0)
  claim if forest.is_layered() and forest.allows(:insert_key(at, key), 0) {
    edited.is_resizing_of(forest, at.page, 1, 1)
      and edited.has_links_of(forest, 0, 0, 0)
      and edited.has_keys_of(forest, forest.node(at.page).root, none, key)
  }
}

proof fn what_a_new_child_does(forest: Forest, at: Spot, child: Child) {
  about forest.after_edit(:insert_child(at, child), 0)
  spec edited = forest.after_edit(:insert_child(at, child), 0)
  claim if forest.is_layered() and forest.allows(:insert_child(at, child), 0) {
    edited.is_resizing_of(forest, at.page, 1, child.count)
      and edited.has_links_of(forest, child.page, 1, child.count)
      and edited.has_keys_of(forest, none, none, none)
  }
}

proof fn what_setting_a_key_does(forest: Forest, at: Spot, key: TreeKey) {
  about forest.after_edit(:set_key(at, key), 0)
  spec edited = forest.after_edit(:set_key(at, key), 0)
  claim if forest.is_layered() and forest.allows(:set_key(at, key), 0) {
    node = forest.node(at.page)
    edited.is_resizing_of(forest, at.page, 0, 0)
      and edited.has_links_of(forest, 0, 0, 0)
      and if node.level == 0 {
        edited.has_keys_of(forest, node.root, node.keys[at.slot], key)
      } else {
        edited.has_keys_of(forest, none, none, none)
      }
  }
}

proof fn what_a_removal_does(forest: Forest, at: Spot) {
  about forest.after_edit(:remove(at), 0)
  spec edited = forest.after_edit(:remove(at), 0)
  claim if forest.is_layered() and forest.allows(:remove(at), 0) {
    node = forest.node(at.page)
    if node.level == 0 {
      edited.is_resizing_of(forest, at.page, -1, -1)
        and edited.has_links_of(forest, 0, 0, 0)
        and edited.has_keys_of(forest, node.root, node.keys[at.slot], none)
    } else {
      child = node.children[at.slot]
      edited.is_resizing_of(forest, at.page, -1, -child.count)
        and edited.has_links_of(forest, child.page, -1, -child.count)
        and edited.has_keys_of(forest, none, none, none)
    }
  }
}

proof fn what_a_recount_does(forest: Forest, at: Spot, difference: Int) {
  about forest.after_edit(:recount(at, difference), 0)
  spec edited = forest.after_edit(:recount(at, difference), 0)
  claim if forest.is_layered()
      and forest.allows(:recount(at, difference), 0)
      and forest.can_count(at, difference) {
    children = forest.node(at.page).children
    edited.is_resizing_of(forest, at.page, 0, difference)
      and edited.has_links_of(forest, children[at.slot].page, 0, difference)
      and edited.has_keys_of(forest, none, none, none)
      and every slot, child in children {
        edited.node(at.page).children[slot].page == child.page
          and (slot == at.slot or edited.node(at.page).children[slot] == child)
      }
  }
}

proof fn what_a_move_does(forest: Forest, from: Spot, count: Slot, to: Spot) {
  about forest.after_edit(:move(from, count, to), 0)
  spec edited = forest.after_edit(:move(from, count, to), 0)
  claim if forest.is_layered() and forest.allows(:move(from, count, to), 0) {
    (source, target) = (forest.node(from.page), forest.node(to.page))
    moved = source.total() - edited.node(from.page).total()
    edited.node(from.page).is_resizing_of(source, -count, -moved)
      and edited.node(to.page).is_resizing_of(Node { ..target, root: source.root }, count, moved)
      and every id: PageId {
        id == from.page or id == to.page or edited.node(id) == forest.node(id)
      }
      and edited.has_links_of(forest, 0, 0, 0)
      and edited.has_keys_of(forest, none, none, none)
  }

  if forest.is_layered() and forest.allows(:move(from, count, to), 0) {
    (source, target) = (forest.node(from.page), forest.node(to.page))
    prove forest.has_place_for(source) and forest.has_place_for(target)
    a_run_is_cut_out(source, from.slot, count)
    a_run_is_put_in(Node { ..target, root: source.root }, to.slot, source.run(from.slot, count))
  }
}

proof fn a_run_is_cut_out(node: Node, first: Slot, count: Slot) {
  require first + count <= node.size(), node.keys.size + node.children.size == node.size()
  claim node.is_sum_of(node.without_run(first, count), node.run(first, count))
}

proof fn a_run_is_put_in(node: Node, first: Slot, run: Node) {
  require first <= node.size(), run.root == node.root, run.level == node.level
  require run.keys.size + run.children.size == run.size()
  claim node.with_run(first, run).is_sum_of(node, run)
}

spec fn Node.is_sum_of(self, a: Node, b: Node) -> Bool {
  @total() == a.total() + b.total()
    and every id: PageId { @links_to(id) == a.links_to(id) + b.links_to(id) }
    and every id: PageId { @count_for(id) == a.count_for(id) + b.count_for(id) }
    and every root: PageId {
      every key: TreeKey {
        @copies(root, key) == a.copies(root, key) + b.copies(root, key)
      }
    }
}

spec fn Node.is_resizing_of(self, earlier: Node, more_entries: Int, more_keys: Int) -> Bool {
  @root == earlier.root
    and @level == earlier.level
    and @size() == earlier.size() + more_entries
    and @total() == earlier.total() + more_keys
}

pub spec fn Forest.is_resizing_of(
  self,
  earlier: Forest,
  page: PageId,
  more_entries: Int,
  more_keys: Int,
) -> Bool {
  @node(page).is_resizing_of(earlier.node(page), more_entries, more_keys)
    and every id: PageId { id == page or @node(id) == earlier.node(id) }
}

// The trees only ever empty a page that has nothing, or just one child.
spec fn Forest.is_emptied_to(self, empty: Node, page: PageId, earlier: Forest) -> Bool {
  lost = earlier.node(page)
  @node(page) == empty
    and every id: PageId { id == page or @node(id) == earlier.node(id) }
    and if lost.size() == 0 or lost.root is none {
      @has_links_of(earlier, 0, 0, 0) and @has_keys_of(earlier, none, none, none)
    } else if lost.children.size == 1 {
      @has_links_of(earlier, lost.children[0].page, -1, -lost.children[0].count)
        and @has_keys_of(earlier, none, none, none)
    } else {
      true
    }
}

pub spec fn Forest.has_links_of(
  self,
  earlier: Forest,
  page: PageId,
  more_links: Int,
  more_keys: Int,
) -> Bool {
  every id: PageId {
    @links_to(id) == earlier.links_to(id) + if id == page { more_links } else { 0 }
  }
    and every id: PageId {
      @count_for(id) == earlier.count_for(id) + if id == page { more_keys } else { 0 }
    }
}

proof fn a_header_describes_its_node(node: Node, page: [u8]) {
  about node.is_held_by(page)
  claim if node.is_held_by(page) {
    min_page_size <= page.size <= max_page_size
      and page[0] == node.level
      and size_of(page) == node.size()
  }
}

pub proof fn a_key_in_a_leaf_is_counted(forest: Forest, at: Spot) {
  spec node = forest.node(at.page)
  claim if node.root is some(root) and node.keys.get(at.slot) is some(key) {
    forest.copies(root, key) >= 1
  }
}

pub proof fn only_a_root_has_keys(forest: Forest, id: PageId) {
  require forest.is_sound(), not forest.has_root(id)
  claim every key: TreeKey { forest.copies(id, key) == 0 }
}

// Any other page of its tree would have a parent, and so on up to the root.
pub proof fn an_empty_root_is_alone(forest: Forest, root: PageId, id: PageId) {
  require forest.is_sound(), forest.node(root).children.size == 0
  claim id == root or forest.node(id).root != root
  decreases max_level - forest.node(id).level

  if id != root and forest.node(id).root == root {
    entries = forest.nodes.entry_list()
    if entries.find_where(entry => entry.value.links_to(id) != 0) is some(index) {
      parent = entries[index].key
      if forest.node(parent).children.find_where(child => child.page == id) is some(slot) {
        a_child_is_linked(forest, parent, slot)
        an_empty_root_is_alone(forest, root, parent)
      }
    }
  }
}
