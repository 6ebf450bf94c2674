// A counted B+ tree of keys. Each branch records how many keys are beneath each of its children, so
// one path from the root turns a key into its position, or a position into its key.
//
// The root keeps its page number for good. A branch's first key is the one that its parent has for
// it, so entries can move between neighbors unchanged.
//
// Every branch has at least two children, except that an earlier version may have left a root with
// just one leaf. Such a root stays until that leaf splits or gets sparse.
//
// This file makes and frees a tree, and has the helpers that its parts share.

part tree/paths, tree/questions, tree/changes, tree/splits, tree/merges, tree/sweeps, proofs/tree

import ./branch { Child }
import ./edits { Edit, Spot }
import ./forest { Forest, Node, a_child_is_linked, an_empty_root_is_alone }
import ./key { Ruler, TreeKey, max_key, separator, stem, top }
import ./leaf
import ./page {
  Level, PageId, Slot, is_leaf, is_page_sized, level_of, max_level, max_slot, size_of,
}
import ./pager { Pager, max_read_ahead }
import ./store { Store }

// A store's first blocks are its first trees' roots. A later tree's is wherever there was room.
pub type Home = block(u8) | page(PageId)

// Trees whose keys are alike share one of the store's rulers.
pub data Tree { home: Home, ruler: u8 }

pub inline fn Tree.root(self, pager: Pager) -> PageId {
  match @home {
    :block(block) => u32(block) << pager.geometry.halvings
    :page(id) => id
  }
}

// Makes an empty tree and returns its root, which starts as a leaf but needs a branch's room.
pub fn create_root(edit store: Store) -> PageId {
  spec before = (old store.model).forest
  claim if succeeds { result == (old store.pager).upcoming_page(1) }
  claim if succeeds { store.model.comes_after(old store.model) }
  claim if succeeds and before.is_sound() and store.model.is_faithful {
    store.model.forest.adds_root_to(before, result)
      and if before.is_forked() { store.model.forest.is_forked() }
  }

  root = allocate(edit store, 1)
  prove if before.is_sound() and store.model.is_faithful {
    store.model.forest.is_sound() and store.model.forest.has_root(root)
  }

  store.perform(:reset(root, 0))
  root
}

// Makes one of a store's first trees.
pub fn Tree.create(self, edit store: Store) {
  require store.pager.next_page(1) == @root(store.pager)
  spec before = (old store.model).forest
  claim if succeeds and before.is_sound() and store.model.is_faithful {
    store.model.forest.is_sound()
      and store.model.forest.has_root(@root(old store.pager))
      and store.model.forest.has_keys_of(before, none, none, none)
  }

  _ = create_root(edit store)
}

// Frees the root if the tree has no keys, and returns whether it did.
pub fn Tree.release_if_empty(self, edit store: Store) -> Bool {
  spec before = (old store.model).forest
  spec applies = before.is_sound() and before.has_root(@root(old store.pager))
  claim if succeeds { store.model.comes_after(old store.model) }
  claim if succeeds and not result { store.model.has_only_read_since(old store.model) }
  claim if succeeds and result and applies and store.model.is_faithful {
    before.adds_root_to(store.model.forest, @root(old store.pager))
      and if before.is_forked() { store.model.forest.is_forked() }
  }

  root = @root(store.pager)
  if size_of(store.page(root)) > 0 { return false }
  store.perform(:release(root))
  proof if applies and store.model.is_faithful { an_empty_tree_can_go(before, root) }
  true
}

fn total_of(page: [u8]) -> Size {
  require is_page_sized(page), is_leaf(page) or branch.has_count_before(page, size_of(page))
  claim every node: Node {
    if node.is_held_by(page) { result == node.total() }
  }

  if is_leaf(page) { size_of(page) } else { branch.total(page) }
}

// Returns the key that a parent should have for the second of two neighbors.
fn key_between(edit store: Store, left: PageId, right: PageId) -> TreeKey {
  claim store.model.has_only_read_since(old store.model)

  edit page = store.page(right)
  if not is_leaf(page) { return branch.key_at(page, 0) }
  first = leaf.key_at(page, 0)
  edit earlier = store.page(left)
  separator(leaf.key_at(earlier, size_of(earlier) - 1), first)
}

fn allocate(edit store: Store, level: Level) -> PageId {
  claim if succeeds { result == (old store.pager).upcoming_page(level) }
  claim if succeeds {
    store.model.follows(old store.model, :allocate(level), result)
  }

  id = store.pager.next_page(level)
  store.perform(:allocate(level))
  id
}

fn start_of(page: PageId) -> Spot { Spot { page, slot: 0 } }

fn next_to(at: Spot) -> Spot { Spot { page: at.page, slot: at.slot + 1 } }
