// A page of keys. In a plain leaf they take 12 bytes each. A packed leaf's layout byte is the width
// of its codes, and its header is followed by its packing and then a code for each key.

import ./key { TreeKey, key_size, load_key, store_key }
import ./packing { Code, Packing, Width, packing_size }
import ./page {
  Slot, header_size, is_leaf, is_page_sized, last_passing, layout_offset, min_page_size,
  plain_layout, set_size, size_of,
}

const codes_start = header_size + packing_size

// A leaf has room for this many keys, whatever they are.
pub fn sure_capacity(page_size: Size) -> Slot { (page_size - header_size) / key_size }

// A packing of none means that the leaf is plain.
pub fn capacity(page_size: Size, packing: Packing?) -> Slot {
  width = packing?.width else return sure_capacity(page_size)
  (page_size - codes_start) / width
}

// Empties the page.
pub fn reset(edit page: [u8]) {
  require is_page_sized(page)

  page.fill(0)
}

pub inline fn key_at(page: [u8], slot: Slot) -> TreeKey {
  require is_page_sized(page)

  packing = packing_of(page) else return load_key(page, plain_offset(slot))
  packing.key_of(code_at(page, packing.width, slot))
}

pub inline fn for_each_key<E>(page: [u8], first: Slot, count: Slot, visit: fn(TreeKey) fails E) {
  require is_page_sized(page), first + count <= size_of(page)

  if packing_of(page) is some(packing) {
    for slot in first..first + count { visit(packing.key_of(code_at(page, packing.width, slot))) }
  } else {
    for slot in first..first + count { visit(load_key(page, plain_offset(slot))) }
  }
}

pub fn keys(page: [u8], first: Slot, count: Slot) -> List<TreeKey> {
  require is_page_sized(page)

  var found = List<TreeKey>()
  found.reserve(count + 1)
  for_each_key(page, first, count, key => found.push(key))
  found
}

// Returns how many of the leaf's keys are no higher than this one.
pub inline fn slots_through(page: [u8], key: TreeKey) -> Slot {
  require is_page_sized(page)

  packing = packing_of(page) else return last_passing(
    size_of(page) + 1,
    count => load_key(page, plain_offset(count - 1)) <= key,
  )

  last = packing.last_code_through(key)
  last_passing(size_of(page) + 1, count => code_at(page, packing.width, count - 1) <= last)
}

// Says whether the key can be inserted, once this many others have been removed.
pub fn has_room(page: [u8], key: TreeKey, removed: Slot = 0) -> Bool {
  require is_page_sized(page)

  size = size_of(page) + 1 - removed
  if size <= sure_capacity(page.size) { return true }
  if packing_of(page) is some(packing) and packing.code_of(key) is not none {
    return code_offset(packing.width, size) <= page.size
  }

  all = keys_with(page, slots_through(page, key), [key])
  size <= capacity(page.size, packing_for(page.size, all))
}

// The leaf has to have room for the new key without the old one.
pub fn set_key(edit page: [u8], slot: Slot, key: TreeKey) {
  require is_page_sized(page), slot < size_of(page)

  packing = packing_of(page) else return store_key(edit page, plain_offset(slot), key)
  if packing.code_of(key) is some(code) { return set_code(edit page, packing.width, slot, code) }
  remove(edit page, slot, 1)
  paste(edit page, slot, [key])
}

// The leaf has to have room.
pub fn insert(edit page: [u8], slot: Slot, key: TreeKey) {
  require is_page_sized(page), is_leaf(page), slot <= size_of(page)

  if offset(page, size_of(page) + 1) > page.size { return paste(edit page, slot, [key]) }
  if packing_of(page) is some(packing) {
    code = packing.code_of(key) else return paste(edit page, slot, [key])
    shift(edit page, slot, slot + 1)
    set_code(edit page, packing.width, slot, code)
  } else {
    shift(edit page, slot, slot + 1)
    store_key(edit page, plain_offset(slot), key)
  }
}

// Inserts a run of keys, and packs the leaf afresh.
pub fn paste(edit page: [u8], first: Slot, pasted: [TreeKey]) {
  require is_page_sized(page), is_leaf(page), first <= size_of(page)

  all = keys_with(page, first, pasted)
  fill(edit page, all, packing_for(page.size, all))
}

// Replaces all of the leaf's keys. The packing has to cover them.
pub fn fill(edit page: [u8], sorted: [TreeKey], chosen: Packing?) {
  require is_page_sized(page)

  set_size(edit page, sorted.size)
  if chosen is some(packing) {
    page[layout_offset] = u8(packing.width)

    // Each store spills over the bytes before its code, so those are written after it.
    for slot, key in reverse sorted {
      code = packing.code_of(key) else panic("the packing covers the keys")
      page.store_le64(word_offset(packing.width, slot), u64(code) << spare_bits(packing.width))
    }

    packing.store(edit page[header_size..codes_start])
  } else {
    page[layout_offset] = plain_layout
    for slot, key in sorted { store_key(edit page, plain_offset(slot), key) }
  }
}

pub fn remove(edit page: [u8], first: Slot, count: Slot) {
  require is_page_sized(page), first + count <= size_of(page)

  shift(edit page, first + count, first)
}

// The smallest pages are for making deep trees out of a few keys, so they're never packed.
pub fn packing_for(page_size: Size, sorted: [TreeKey]) -> Packing? {
  if page_size == min_page_size { none } else { Packing.for_keys(sorted) }
}

inline fn packing_of(page: [u8]) -> Packing? {
  require is_page_sized(page)

  if page[layout_offset] == plain_layout { return none }
  Packing.load(Int(page[layout_offset]), page[header_size..codes_start])
}

fn keys_with(page: [u8], first: Slot, added: [TreeKey]) -> List<TreeKey> {
  require is_page_sized(page)

  var all = keys(page, 0, size_of(page))
  all.replace_range(first, first, added)
  all
}

// Moves the entries from one slot on, so that they start at another.
inline fn shift(edit page: [u8], from: Slot, to: Slot) {
  require is_page_sized(page)

  size = size_of(page)
  start = offset(page, from)
  page.copy_items(start, offset(page, to), offset(page, size) - start)
  set_size(edit page, size + to - from)
}

inline fn offset(page: [u8], slot: Slot) -> Size {
  require is_page_sized(page)

  layout = Int(page[layout_offset])
  if layout == plain_layout { plain_offset(slot) } else { code_offset(layout, slot) }
}

fn plain_offset(slot: Slot) -> Size { header_size + slot * key_size }

fn code_offset(width: Width, slot: Slot) -> Size { codes_start + slot * width }

// A code is the top of the 8 bytes that end where it does, since those are always in the page.
fn word_offset(width: Width, slot: Slot) -> Size { code_offset(width, slot) + width - 8 }

inline fn spare_bits(width: Width) -> Int { 64 - 8 * width }

inline fn code_at(page: [u8], width: Width, slot: Slot) -> Code {
  require is_page_sized(page)

  Int(page.load_le64(word_offset(width, slot)) >> spare_bits(width))
}

inline fn set_code(edit page: [u8], width: Width, slot: Slot, code: Code) {
  require is_page_sized(page)

  at = word_offset(width, slot)
  earlier = page.load_le64(at) & ((u64(1) << spare_bits(width)) - 1)
  page.store_le64(at, u64(code) << spare_bits(width) | earlier)
}
