// What a forest's sums say about a single page, and how each edit changes them.

part of forest

pub proof fn a_child_is_linked(forest: Forest, id: PageId, slot: Int) {
  require 0 <= slot < forest.node(id).children.size

  spec child = forest.node(id).children[slot]
  claim forest.links_to(child.page) >= 1
  claim if forest.links_to(child.page) == 1 { forest.count_for(child.page) == child.count }
  claim if forest.is_layered() {
    forest.has(id) and forest.is_just_below(child.page, forest.node(id))
  }

  one_link_among_children(forest.node(id).children, slot)
  if forest.nodes.entry_list().find_where(entry => entry.key == id) is some(index) {
    one_link_among_pages(forest.nodes.entry_list(), index, child.page)
  }
}

proof fn one_link_among_children(children: [Child], slot: Int) {
  require 0 <= slot < children.size

  spec id = children[slot].page
  spec node = Node { children }
  claim node.links_to(id) >= 1
  claim if node.links_to(id) == 1 { node.count_for(id) == children[slot].count }

  no_link_has_no_count(Node { children: children.without(slot) }, id)
}

proof fn one_link_among_pages(entries: [MapEntry<PageId, Node>], index: Int, id: PageId) {
  require 0 <= index < entries.size

  spec links = entries.sum(entry => entry.value.links_to(id))
  claim links >= entries[index].value.links_to(id)
  claim if links == entries[index].value.links_to(id) {
    entries.sum(entry => entry.value.count_for(id)) == entries[index].value.count_for(id)
  }

  others = entries.without(index)
  if others.sum(entry => entry.value.links_to(id)) == 0 {
    prove every entry in others { entry.value.count_for(id) == 0 } by {
      no_link_has_no_count(entry.value, id)
    }

    prove others.sum(entry => entry.value.count_for(id)) == 0
  }
}

proof fn no_link_has_no_count(node: Node, id: PageId) {
  claim if node.links_to(id) == 0 { node.count_for(id) == 0 }
}
