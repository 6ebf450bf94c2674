// A page of keys, which take 12 bytes each.

import ./key { TreeKey, key_size, load_key, store_key }
import ./page { Slot, count_passing, header_size, is_leaf, set_size, size_of }

// A leaf has room for this many keys, whatever they are.
pub fn sure_capacity(page_size: Size) -> Slot { (page_size - header_size) / key_size }

// Empties the page.
pub fn reset(edit page: [u8]) { page.fill(0) }

pub fn is_full(page: [u8]) -> Bool { size_of(page) == sure_capacity(page.size) }

pub fn key_at(page: [u8], slot: Slot) -> TreeKey { load_key(page, offset(slot)) }

pub fn keys(page: [u8], first: Slot, count: Slot) -> List<TreeKey> {
  require first + count <= size_of(page)

  List.filled_by(count, index => key_at(page, first + index))
}

// Returns how many of the leaf's keys are no higher than this one.
pub fn slots_through(page: [u8], key: TreeKey) -> Slot {
  count_passing(size_of(page), slot => key_at(page, slot) <= key)
}

pub fn set_key(edit page: [u8], slot: Slot, key: TreeKey) {
  require slot < size_of(page)

  store_key(edit page, offset(slot), key)
}

pub fn insert(edit page: [u8], slot: Slot, key: TreeKey) { paste(edit page, slot, [key]) }

pub fn paste(edit page: [u8], first: Slot, pasted: [TreeKey]) {
  require is_leaf(page), first <= size_of(page)

  shift(edit page, first, first + pasted.size)
  for index, key in pasted { set_key(edit page, first + index, key) }
}

pub fn remove(edit page: [u8], first: Slot, count: Slot) {
  require first + count <= size_of(page)

  shift(edit page, first + count, first)
}

// Moves the entries from one slot on, so that they start at another.
fn shift(edit page: [u8], from: Slot, to: Slot) {
  count = size_of(page) - from
  page.copy_items(offset(from), offset(to), count * key_size)
  set_size(edit page, to + count)
}

fn offset(slot: Slot) -> Size { header_size + slot * key_size }
