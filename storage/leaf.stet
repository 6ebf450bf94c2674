// A page of keys. In a plain leaf they take 12 bytes each. A packed leaf's layout byte is the width
// of its codes, and its header is followed by its packing and then a code for each key.

part proofs/leaf

import ./key { TreeKey, is_rising, key_size, load_key, store_key }
import ./packing { Code, Packing, Width, a_key_reads_back, a_search_by_code_is_right, packing_size }
import ./page {
  Slot, header_size, is_leaf, is_page_sized, last_passing, layout_offset, max_page_size,
  min_page_size, plain_layout, set_size, size_of,
}

const codes_start = header_size + packing_size

// Says whether the page is a leaf with exactly these keys, in this order.
pub spec fn holds(page: [u8], listed: [TreeKey]) -> Bool {
  is_sound(page)
    and size_of(page) == listed.size
    and every slot, key in listed { has_key_at(page, slot, key) }
}

spec fn is_sound(page: [u8]) -> Bool {
  min_page_size <= page.size <= max_page_size
    and page[0] == 0
    and page[layout_offset] <= 8
    and (page[layout_offset] == plain_layout
      or page[header_size + 1] <= min(63, 8 * page[layout_offset]))
    and start_of(page[layout_offset], size_of(page)) <= page.size
}

spec fn start_of(layout: Int, slot: Int) -> Int {
  if layout == plain_layout { header_size + slot * key_size } else { codes_start + slot * layout }
}

spec fn has_key_at(page: [u8], slot: Int, key: TreeKey) -> Bool {
  opaque

  if not is_sound(page) or not 0 <= slot < size_of(page) { return false }
  packing = packing_of(page) else return load_key(page, plain_offset(slot)) == key
  packing.code_of(key) is some(code) and code == word_at(page, packing.width, slot)
}

spec fn word_at(page: [u8], width: Width, slot: Int) -> Int {
  at = start_of(width, slot + 1) - 8
  if 0 <= at <= page.size - 8 { Int(page.load_le64(at) >> spare_bits(width)) } else { 0 }
}

// A leaf has room for this many keys, whatever they are.
pub fn sure_capacity(page_size: Size) -> Slot { (page_size - header_size) / key_size }

// A packing of none means that the leaf is plain.
pub fn capacity(page_size: Size, packing: Packing?) -> Slot {
  width = packing?.width else return sure_capacity(page_size)
  (page_size - codes_start) / width
}

// Empties the page.
pub fn reset(edit page: [u8]) {
  require is_page_sized(page)
  claim holds(page, [])

  page.fill(0)
}

pub inline fn key_at(page: [u8], slot: Slot) -> TreeKey {
  require is_page_sized(page)
  claim every listed: List<TreeKey> {
    if holds(page, listed) {
      if slot < listed.size { result == listed[slot] }
    }
  }

  proof keys_are_read(page)
  packing = packing_of(page) else return load_key(page, plain_offset(slot))
  packing.key_of(code_at(page, packing.width, slot))
}

pub inline fn for_each_key<E>(page: [u8], first: Slot, count: Slot, visit: fn(TreeKey) fails E) {
  require is_page_sized(page), first + count <= size_of(page)

  if packing_of(page) is some(packing) {
    for slot in first..first + count { visit(packing.key_of(code_at(page, packing.width, slot))) }
  } else {
    for slot in first..first + count { visit(load_key(page, plain_offset(slot))) }
  }
}

pub fn keys(page: [u8], first: Slot, count: Slot) -> List<TreeKey> {
  require is_page_sized(page)
  claim every listed: List<TreeKey> {
    if holds(page, listed) {
      first + count <= listed.size and result == listed[first..first + count]
    }
  }

  var found = List<TreeKey>()
  found.reserve(count + 1)
  proof keys_are_read(page)
  for_each_key(page, first, count, key => {
    invariant every listed: List<TreeKey> {
      if holds(page, listed) { found == listed[first..first + found.size] }
    }

    found.push(key)
  })

  found
}

// Returns how many of the leaf's keys are no higher than this one.
pub inline fn slots_through(page: [u8], key: TreeKey) -> Slot {
  require is_page_sized(page)
  claim result <= size_of(page)
  claim every listed: List<TreeKey> {
    if holds(page, listed) {
      if is_rising(listed) {
        result <= listed.size and every slot, other in listed { (slot < result) == (other <= key) }
      }
    }
  }

  proof keys_are_searched(page, key)
  packing = packing_of(page) else return last_passing(
    size_of(page) + 1,
    count => load_key(page, plain_offset(count - 1)) <= key,
  )

  last = packing.last_code_through(key)
  last_passing(size_of(page) + 1, count => code_at(page, packing.width, count - 1) <= last)
}

// Says whether the key can be inserted, once this many others have been removed.
pub fn has_room(page: [u8], key: TreeKey, removed: Slot = 0) -> Bool {
  require is_page_sized(page)

  size = size_of(page) + 1 - removed
  if size <= sure_capacity(page.size) { return true }
  if packing_of(page) is some(packing) and packing.code_of(key) is not none {
    return code_offset(packing.width, size) <= page.size
  }

  all = keys_with(page, slots_through(page, key), [key])
  size <= capacity(page.size, packing_for(page.size, all))
}

// The leaf has to have room for the new key without the old one.
pub fn set_key(edit page: [u8], slot: Slot, key: TreeKey) {
  require is_page_sized(page), slot < size_of(page)
  claim every listed: List<TreeKey> {
    if holds(old page, listed) { holds(page, listed.with_item_at(slot, key)) }
  }

  packing = packing_of(page) else return set_plain_key(edit page, slot, key)
  if packing.code_of(key) is some(code) { return set_code(edit page, packing.width, slot, code) }
  remove(edit page, slot, 1)
  paste(edit page, slot, [key])
}

// The leaf has to have room.
pub fn insert(edit page: [u8], slot: Slot, key: TreeKey) {
  require is_page_sized(page), is_leaf(page), slot <= size_of(page)
  claim every listed: List<TreeKey> {
    if holds(old page, listed) { holds(page, listed[..slot] + [key] + listed[slot..]) }
  }

  if offset(page, size_of(page) + 1) > page.size { return paste(edit page, slot, [key]) }
  if packing_of(page) is some(packing) {
    code = packing.code_of(key) else return paste(edit page, slot, [key])
    shift(edit page, slot, slot + 1)
    set_code(edit page, packing.width, slot, code)
  } else {
    shift(edit page, slot, slot + 1)
    set_plain_key(edit page, slot, key)
  }
}

// Inserts a run of keys, and packs the leaf afresh.
pub fn paste(edit page: [u8], first: Slot, pasted: [TreeKey]) {
  require is_page_sized(page), is_leaf(page), first <= size_of(page)
  claim every listed: List<TreeKey> {
    if holds(old page, listed) { holds(page, listed[..first] + pasted + listed[first..]) }
  }

  all = keys_with(page, first, pasted)
  fill(edit page, all, packing_for(page.size, all))
}

// Replaces all of the leaf's keys. The packing has to cover them.
pub fn fill(edit page: [u8], sorted: [TreeKey], chosen: Packing?) {
  require is_page_sized(page)
  claim if (old page)[0] == 0 { holds(page, sorted) }

  set_size(edit page, sorted.size)
  if chosen is some(packing) {
    page[layout_offset] = u8(packing.width)
    spec header = page[..header_size]

    // Each store spills over the bytes before its code, so those are written after it.
    for slot, key in reverse sorted {
      invariant page[..header_size] == header
        and (slot == sorted.size or start_of(packing.width, sorted.size) <= page.size)
      invariant every done in slot..sorted.size {
        packing.code_of(sorted[done]) is some(code) and code == word_at(page, packing.width, done)
      }

      code = packing.code_of(key) else panic("the packing covers the keys")
      page.store_le64(word_offset(packing.width, slot), u64(code) << spare_bits(packing.width))
    }

    spec coded = page[..]
    packing.store(edit page[header_size..codes_start])
    prove every slot in 0..sorted.size {
      word_at(page, packing.width, slot) == word_at(coded, packing.width, slot)
    } by {
      same_bytes_are_the_same_word(page, slot, coded, slot, packing.width)
    }
  } else {
    page[layout_offset] = plain_layout
    spec header = page[..header_size]
    for slot, key in sorted {
      invariant page[..header_size] == header and plain_offset(slot) <= page.size

      store_key(edit page, plain_offset(slot), key)
    }
  }
}

pub fn remove(edit page: [u8], first: Slot, count: Slot) {
  require is_page_sized(page), first + count <= size_of(page)
  claim every listed: List<TreeKey> {
    if holds(old page, listed) { holds(page, listed[..first] + listed[first + count..]) }
  }

  shift(edit page, first + count, first)
}

// The smallest pages are for making deep trees out of a few keys, so they're never packed.
pub fn packing_for(page_size: Size, sorted: [TreeKey]) -> Packing? {
  if page_size == min_page_size { none } else { Packing.for_keys(sorted) }
}

inline fn packing_of(page: [u8]) -> Packing? {
  require is_page_sized(page)

  if page[layout_offset] == plain_layout { return none }
  Packing.load(Int(page[layout_offset]), page[header_size..codes_start])
}

fn keys_with(page: [u8], first: Slot, added: [TreeKey]) -> List<TreeKey> {
  require is_page_sized(page)
  claim every listed: List<TreeKey> {
    if holds(page, listed) {
      first <= listed.size and result == listed[..first] + added + listed[first..]
    }
  }

  var all = keys(page, 0, size_of(page))
  all.replace_range(first, first, added)
  all
}

// Moves the entries from one slot on, so that they start at another.
inline fn shift(edit page: [u8], from: Slot, to: Slot) {
  require is_page_sized(page)
  claim size_of(page) == size_of(old page) + to - from and from <= size_of(old page)
  claim if is_sound(old page) {
    is_sound(page)
      and has_same_header(page, old page)
      and every slot in 0..min(from, to) { has_same_entry(page, slot, old page, slot) }
      and every slot in to..size_of(page) { has_same_entry(page, slot, old page, slot + from - to) }
  }

  size = size_of(page)
  start = offset(page, from)
  page.copy_items(start, offset(page, to), offset(page, size) - start)
  set_size(edit page, size + to - from)
  proof if is_sound(old page) {
    prove is_sound(page) and has_same_header(page, old page)
    prove every slot in 0..min(from, to) { has_same_entry(page, slot, old page, slot) } by {
      same_bytes_are_the_same_entry(page, slot, old page, slot)
    }

    prove every slot in to..size_of(page) { has_same_entry(page, slot, old page, slot + from - to) }
  }
}

inline fn offset(page: [u8], slot: Slot) -> Size {
  require is_page_sized(page)

  layout = Int(page[layout_offset])
  if layout == plain_layout { plain_offset(slot) } else { code_offset(layout, slot) }
}

fn plain_offset(slot: Slot) -> Size { header_size + slot * key_size }

fn code_offset(width: Width, slot: Slot) -> Size { codes_start + slot * width }

// A code is the top of the 8 bytes that end where it does, since those are always in the page.
fn word_offset(width: Width, slot: Slot) -> Size { code_offset(width, slot) + width - 8 }

inline fn spare_bits(width: Width) -> Int { 64 - 8 * width }

inline fn code_at(page: [u8], width: Width, slot: Slot) -> Code {
  require is_page_sized(page)

  Int(page.load_le64(word_offset(width, slot)) >> spare_bits(width))
}

inline fn set_code(edit page: [u8], width: Width, slot: Slot, code: Code) {
  proved require code < 1 << (8 * width)
  require is_page_sized(page)
  claim if is_sound(old page) and (old page)[layout_offset] == width and slot < size_of(old page) {
    has_same_other_entries(page, old page, slot) and every key: TreeKey {
      if packing_of(old page) is some(packing) and packing.code_of(key) == code {
        has_key_at(page, slot, key)
      }
    }
  }

  at = word_offset(width, slot)
  earlier = page.load_le64(at) & ((u64(1) << spare_bits(width)) - 1)
  page.store_le64(at, u64(code) << spare_bits(width) | earlier)
  prove page[..start_of(width, slot)] == (old page)[..start_of(width, slot)]
  prove word_at(page, width, slot) == code
  proof if is_sound(old page) and (old page)[layout_offset] == width and slot < size_of(old page) {
    other_entries_stay(page, old page, slot)
  }
}

inline fn set_plain_key(edit page: [u8], slot: Slot, key: TreeKey) {
  require is_page_sized(page)
  claim if is_sound(old page)
      and (old page)[layout_offset] == plain_layout
      and slot < size_of(old page) {
    has_same_other_entries(page, old page, slot) and has_key_at(page, slot, key)
  }

  store_key(edit page, plain_offset(slot), key)
}
