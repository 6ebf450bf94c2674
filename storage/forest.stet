// What the pages hold, as plain lists, and what each edit does to that. It's only for claims.

part proofs/forest

import ./branch { Child, sum_of_counts }
import ./edits { Edit, Spot }
import ./key { TreeKey }
import ./leaf
import ./page { Level, PageId, Slot, max_level, max_page_size, min_page_size, size_of }

// One page. `root` says which tree it's in, and is none if the page isn't in use.
pub spec data Node {
  root: PageId? = none,
  level: Level = 0,
  keys: List<TreeKey> = [],
  children: List<Child> = [],
}

pub spec fn Node.is_held_by(self, page: [u8]) -> Bool {
  opaque

  page.get(0) == u8(@level)
    and if @level == 0 { leaf.holds(page, @keys) } else { branch.holds(page, @children) }
}

pub spec fn Node.size(self) -> Int {
  if @level == 0 { @keys.size } else { @children.size }
}

pub spec fn Node.total(self) -> Int {
  opaque

  claim result >= 0 and (@size() > 0 or result == 0)

  if @level == 0 { @keys.size } else { sum_of_counts(@children) }
}

pub spec fn Node.copies(self, root: PageId, key: TreeKey) -> Int {
  if @root == root { @keys.count_of(key) } else { 0 }
}

pub spec fn Node.links_to(self, id: PageId) -> Int { @children.count(child => child.page == id) }

pub spec fn Node.count_for(self, id: PageId) -> Int {
  @children.sum(child => if child.page == id { Int(child.count) } else { 0 })
}

pub spec fn Node.run(self, first: Slot, count: Slot) -> Node {
  require first + count <= @size()

  if @level == 0 { return Node { ..self, keys: @keys[first..first + count] } }
  Node { ..self, children: @children[first..first + count] }
}

pub spec fn Node.without_run(self, first: Slot, count: Slot) -> Node {
  require first + count <= @size()

  if @level == 0 {
    return Node { ..self, keys: @keys[..first] + @keys[first + count..] }
  }

  Node { ..self, children: @children[..first] + @children[first + count..] }
}

pub spec fn Node.with_run(self, first: Slot, run: Node) -> Node {
  require first <= @size()

  if @level == 0 {
    return Node { ..self, keys: @keys[..first] + run.keys + @keys[first..] }
  }

  Node { ..self, children: @children[..first] + run.children + @children[first..] }
}

pub spec fn Node.with_key(self, slot: Slot, key: TreeKey) -> Node {
  require slot < @size()

  if @level == 0 { return Node { ..self, keys: @keys.with_item_at(slot, key) } }
  Node { ..self, children: @children.with_item_at(slot, Child { ..@children[slot], key }) }
}

// A real page panics sooner than take a count that's out of range.
pub spec fn Node.recounted(self, slot: Slot, difference: Int) -> Node {
  require slot < @children.size

  count = Size.of(@children[slot].count + difference) else 0
  Node { ..self, children: @children.with_item_at(slot, Child { ..@children[slot], count }) }
}

pub spec type Forest { nodes: SpecMap<PageId, Node> }

pub spec fn Forest.empty() -> Forest {
  claim result.is_sound()

  Forest { nodes: SpecMap<PageId, Node>() }
}

pub spec fn Forest.node(self, id: PageId) -> Node {
  opaque

  @nodes.get(id) else Node {}
}

pub spec fn Forest.has(self, id: PageId) -> Bool { @node(id).root is not none }

pub spec fn Forest.has_leaf(self, id: PageId) -> Bool { @has(id) and @node(id).level == 0 }

pub spec fn Forest.has_root(self, id: PageId) -> Bool { @node(id).root == id }

// How many times a key is in the leaves of one tree.
pub spec fn Forest.copies(self, root: PageId, key: TreeKey) -> Int {
  opaque

  claim result >= 0

  @nodes.entry_list().sum(entry => entry.value.copies(root, key))
}

// How many of the branches' entries lead to a page.
pub spec fn Forest.links_to(self, id: PageId) -> Int {
  opaque

  @nodes.entry_list().sum(entry => entry.value.links_to(id))
}

// What those entries say is beneath it.
pub spec fn Forest.count_for(self, id: PageId) -> Int {
  opaque

  @nodes.entry_list().sum(entry => entry.value.count_for(id))
}

// Says whether the pages make whole trees with the right counts. Each page that's in use, apart
// from a root, has exactly one entry that leads to it, and that entry has its total.
pub spec fn Forest.is_sound(self) -> Bool {
  @is_layered() and every id: PageId { @is_linked(id, 0) }
}

// Says whether every branch has at least two children, so that each child has a neighbor to join.
pub spec fn Forest.is_forked(self) -> Bool { @is_forked_except(none) }

// While a change is under way, one branch may have an only child.
pub spec fn Forest.is_forked_except(self, lone: PageId?) -> Bool {
  opaque

  every id: PageId {
    @node(id).level == 0 or @node(id).size() >= if lone == id { 1 } else { 2 }
  }
}

// Says whether this is a sound forest with the same trees and keys as an earlier one, except that
// one tree has lost a copy of `removed` and gained one of `added`.
pub spec fn Forest.is_update_of(
  self,
  earlier: Forest,
  root: PageId?,
  removed: TreeKey?,
  added: TreeKey?,
) -> Bool {
  opaque

  @is_sound()
    and @has_keys_of(earlier, root, removed, added)
    and every id: PageId { @has_root(id) == earlier.has_root(id) }
}

pub spec fn Forest.has_keys_of(
  self,
  earlier: Forest,
  root: PageId?,
  removed: TreeKey?,
  added: TreeKey?,
) -> Bool {
  every tree: PageId {
    every key: TreeKey {
      @copies(tree, key)
        == earlier.copies(tree, key)
          + if root == tree { Int(added == key) - Int(removed == key) } else { 0 }
    }
  }
}

// Says whether this is a sound forest with the same trees, of which only one can have other keys.
pub spec fn Forest.has_sound_trees_of(self, earlier: Forest, edited: PageId) -> Bool {
  @is_sound()
    and @has_other_keys_of(earlier, edited)
    and every id: PageId { @has_root(id) == earlier.has_root(id) }
}

pub spec fn Forest.has_other_keys_of(self, earlier: Forest, edited: PageId?) -> Bool {
  every tree: PageId {
    every key: TreeKey {
      edited == tree or @copies(tree, key) == earlier.copies(tree, key)
    }
  }
}

// Says whether both forests are sound, and an empty tree is all that this one has more.
pub spec fn Forest.adds_root_to(self, fewer: Forest, root: PageId) -> Bool {
  @is_sound()
    and fewer.is_sound()
    and @has_keys_of(fewer, none, none, none)
    and not fewer.has_root(root)
    and every id: PageId { @has_root(id) == (fewer.has_root(id) or id == root) }
}

// Says too that every page is still in the same tree.
pub spec fn Forest.has_leaf_sizes_of(self, earlier: Forest) -> Bool {
  every id: PageId {
    @node(id).keys.size == earlier.node(id).keys.size and @node(id).root == earlier.node(id).root
  }
}

pub spec fn Forest.is_regrouping_of(self, earlier: Forest) -> Bool {
  @is_update_of(earlier, none, none, none)
}

// This is the rule for one page, whose entry may be short of its total while a change is under way.
pub spec fn Forest.is_linked(self, id: PageId, shortfall: Int) -> Bool {
  root = @node(id).root else id
  if root == id { return @links_to(id) == 0 and @count_for(id) == 0 }
  @has_root(root) and @links_to(id) == 1 and @count_for(id) + shortfall == @node(id).total()
}

// Says whether only leaves have keys, and each branch's children are just below it in its tree.
pub spec fn Forest.is_layered(self) -> Bool {
  opaque

  every id: PageId { @has_place_for(@node(id)) }
}

spec fn Forest.has_place_for(self, node: Node) -> Bool {
  (node.keys.size == 0 or (node.level == 0 and node.root is not none))
    and (node.children.size == 0 or (node.level > 0 and node.root is not none))
    and every child in node.children { @is_just_below(child.page, node) }
}

pub spec fn Forest.is_just_below(self, id: PageId, parent: Node) -> Bool {
  @node(id).root == parent.root and @node(id).level == parent.level - 1
}

pub spec fn Forest.with_node(self, id: PageId, node: Node) -> Forest {
  opaque

  claim every other: PageId {
    result.node(other) == if other == id { node } else { @node(other) }
  }

  claim every other: PageId {
    result.links_to(other) == @links_to(other) - @node(id).links_to(other) + node.links_to(other)
  }

  claim every other: PageId {
    result.count_for(other)
      == @count_for(other) - @node(id).count_for(other) + node.count_for(other)
  }

  claim every root: PageId {
    every key: TreeKey {
      result.copies(root, key)
        == @copies(root, key) - @node(id).copies(root, key) + node.copies(root, key)
    }
  }

  Forest { nodes: @nodes.with_entry(id, node) }
}

// Says whether an edit makes sense here. `fresh` is the page that an allocation gets.
pub spec fn Forest.allows(self, change: Edit, fresh: PageId) -> Bool {
  match change {
    :allocate(_) => not @has(fresh) and @links_to(fresh) == 0
    :release(id) | :reset(id, _) => @has(id) and @links_to(id) == 0
    :insert_key(at, _) => @has_run(at, 0) and @node(at.page).level == 0
    :insert_child(at, child) => @has_run(at, 0) and @is_just_below(child.page, @node(at.page))
    :set_key(at, _) | :remove(at) => @has_run(at, 1)
    :recount(at, _) => @has_run(at, 1) and @node(at.page).level > 0
    :move(from, count, to) => {
      (source, target) = (@node(from.page), @node(to.page))
      @has_run(from, count)
        and @has_run(to, 0)
        and from.page != to.page
        and source.level == target.level
        and (source.root == target.root or (target.size() == 0 and @links_to(to.page) == 0))
    }
    :anchor(_) => true
  }
}

// Says whether a page is in use, and has this many entries from a spot on.
pub spec fn Forest.has_run(self, at: Spot, count: Int) -> Bool {
  @has(at.page) and at.slot + count <= @node(at.page).size()
}

// Says whether a count would stay in range, if it's there at all.
pub spec fn Forest.can_count(self, at: Spot, difference: Int) -> Bool {
  opaque

  child = @node(at.page).children.get(at.slot) else return true
  not @allows(:recount(at, difference), 0) or Size.of(child.count + difference) is not none
}

// Nothing is known of any page after an edit that makes no sense.
pub spec fn Forest.after_edit(self, change: Edit, fresh: PageId) -> Forest {
  opaque

  if not @allows(change, fresh) { return Forest.empty() }
  match change {
    :allocate(level) => @with_node(fresh, Node { root: fresh, level })
    :release(id) => @with_node(id, Node {})
    :reset(id, level) => @with_node(id, Node { root: @node(id).root, level })
    :insert_key(at, key) =>
      @with_node(at.page, @node(at.page).with_run(at.slot, Node { keys: [key] }))
    :insert_child(at, child) =>
      @with_node(at.page, @node(at.page).with_run(at.slot, Node { children: [child] }))
    :set_key(at, key) => @with_node(at.page, @node(at.page).with_key(at.slot, key))
    :remove(at) => @with_node(at.page, @node(at.page).without_run(at.slot, 1))
    :recount(at, difference) => @with_node(at.page, @node(at.page).recounted(at.slot, difference))
    :move(from, count, to) => {
      source = @node(from.page)
      target = Node { ..@node(to.page), root: source.root }
      @with_node(from.page, source.without_run(from.slot, count))
        .with_node(to.page, target.with_run(to.slot, source.run(from.slot, count)))
    }
    :anchor(_) => self
  }
}

// The keys in the leaves beneath a page of this level. This doesn't look at any stored count.
pub spec fn Forest.entries_beneath(self, id: PageId, level: Int) -> Int {
  decreases max(level, 0)

  if level <= 0 { return @node(id).keys.size }
  @node(id).children.sum(child => @entries_beneath(child.page, level - 1))
}

pub proof fn every_count_equals_the_entries_beneath_it(forest: Forest, id: PageId) {
  require forest.is_sound()
  claim every child in forest.node(id).children {
    child.count == forest.entries_beneath(child.page, forest.node(id).level - 1)
  }

  decreases forest.node(id).level

  prove every slot, child in forest.node(id).children {
    child.count == forest.entries_beneath(child.page, forest.node(id).level - 1)
  } by {
    a_child_is_linked(forest, id, slot)
    every_count_equals_the_entries_beneath_it(forest, child.page)
  }
}
