// A page that leads to other pages, and counts the keys beneath them.
//
//   after the header  for each child, its key (12 bytes) and its page (4)
//   at the page's end  for each child, the number of keys beneath it and all earlier children (8)
//
// With running totals, a question reads one count where it would have to add up a page of them. A
// change adds to all the later ones, which vector instructions do quickly.

part proofs/branch

import ./key { Ruler, TreeKey, key_size, load_key, store_key }
import ./page {
  Level, PageId, Slot, header_size, is_leaf, is_page_sized, last_passing, layout_offset, level_of,
  max_page_size, min_page_size, plain_layout, prefetch_all, set_size, size_of,
}

const totals_layout = 1
const entry_size = key_size + 4
const total_size = 8

// The lowest branches are too many to stay in the processor's cache, so each step of a binary
// search would wait for memory. A search there first tries this many slots, around where even
// spacing would put its target.
const window = 8

// No key beneath the child is less than `key`.
pub data Child { key: TreeKey, page: PageId, count: Size }

// Says whether the page is a branch with exactly these children, in this order.
pub spec fn holds(page: [u8], listed: [Child]) -> Bool {
  is_sound(page)
    and size_of(page) == listed.size
    and every slot, child in listed { has_child_at(page, slot, child) }
}

spec fn has_child_at(page: [u8], slot: Int, child: Child) -> Bool {
  has_entry(page, slot, child.key, child.page)
    and stored_before(page, slot + 1) == stored_before(page, slot) + child.count
}

pub spec fn sum_of_counts(listed: [Child]) -> Int { listed.sum(child => Int(child.count)) }

spec fn is_sound(page: [u8]) -> Bool {
  min_page_size <= page.size <= max_page_size
    and page[0] != 0
    and size_of(page) <= capacity(page.size)
}

spec fn has_entry(page: [u8], slot: Int, key: TreeKey, id: PageId) -> Bool {
  opaque

  at = header_size + slot * entry_size
  slot >= 0
    and at + entry_size <= page.size <= max_page_size
    and load_key(page, at) == key
    and page.load_le32(at + key_size) == id
}

// This is the running total that the page has for the children before a slot.
spec fn stored_before(page: [u8], slot: Int) -> Int {
  if page.size < min_page_size or page.size > max_page_size or not 0 < slot <= capacity(page.size) {
    return 0
  }

  Int(page.load_le64(page.size - (capacity(page.size) - slot + 1) * total_size))
}

spec fn has_rising_keys(listed: [Child]) -> Bool {
  every later in 0..listed.size {
    every earlier in 0..later { listed[earlier].key <= listed[later].key }
  }
}

pub fn capacity(page_size: Size) -> Slot { (page_size - header_size) / (entry_size + total_size) }

// Empties the page.
pub fn reset(edit page: [u8], level: Level) {
  require is_page_sized(page)
  claim page[0] == level and (level == 0 or holds(page, []))

  page.fill(0)
  page[0] = u8(level)
  page[layout_offset] = totals_layout
}

// Rearranges a branch from the first format, which had each child's own count after its page.
pub fn upgrade(edit page: [u8]) {
  require is_page_sized(page)

  if page[layout_offset] != plain_layout { return }
  found = List.filled_by(size_of(page), slot => {
    at = header_size + slot * (entry_size + total_size)
    count = Int(page.load_le64(at + entry_size))
    Child { key: load_key(page, at), page: page.load_le32(at + key_size), count }
  })

  reset(edit page, level_of(page))
  paste(edit page, 0, found)
}

pub fn is_full(page: [u8]) -> Bool {
  require is_page_sized(page)

  size_of(page) == capacity(page.size)
}

pub fn key_at(page: [u8], slot: Slot) -> TreeKey {
  require is_page_sized(page)

  load_key(page, entry_offset(slot))
}

pub fn child_at(page: [u8], slot: Slot) -> PageId {
  require is_page_sized(page)
  claim every listed: List<Child> {
    if holds(page, listed) and slot < listed.size { result == listed[slot].page }
  }

  page.load_le32(entry_offset(slot) + key_size)
}

// A branch that this module wrote passes these two tests for each of its slots. Other bytes may
// not, so a page from the drive has to match its checksum before it's read.
pub inline fn has_count_before(page: [u8], slot: Int) -> Bool {
  require is_page_sized(page)

  if not 0 <= slot <= capacity(page.size) { return false }
  slot == 0 or Size.of(page.load_le64(total_offset(page, slot - 1))) is not none
}

inline fn has_count_at(page: [u8], slot: Slot) -> Bool {
  require is_page_sized(page)

  has_count_before(page, slot)
    and has_count_before(page, slot + 1)
    and count_before(page, slot) <= count_through(page, slot)
}

pub fn count_at(page: [u8], slot: Slot) -> Size {
  require is_page_sized(page), slot < size_of(page), has_count_at(page, slot)
  claim every listed: List<Child> {
    if holds(page, listed) { result == listed[slot].count }
  }

  count_through(page, slot) - count_before(page, slot)
}

// Returns how many keys are beneath the children before this slot.
pub fn count_before(page: [u8], slot: Slot) -> Size {
  require is_page_sized(page), has_count_before(page, slot)
  claim every listed: List<Child> {
    if holds(page, listed) and slot <= listed.size { result == sum_of_counts(listed[..slot]) }
  }

  proof totals_are_sums(page)
  if slot == 0 { 0 } else { count_through(page, slot - 1) }
}

pub fn total(page: [u8]) -> Size {
  require is_page_sized(page), has_count_before(page, size_of(page))

  count_before(page, size_of(page))
}

// Returns the slot of the child that this key belongs beneath.
pub inline fn slot_of_key(page: [u8], key: TreeKey, ruler: Ruler) -> Slot {
  require is_page_sized(page)
  claim result < size_of(page)
  claim every listed: List<Child> {
    if holds(page, listed) and has_rising_keys(listed) {
      result < listed.size
        and every slot in 1..listed.size { (slot <= result) == (listed[slot].key <= key) }
    }
  }

  size = size_of(page)
  if level_of(page) == 1 and size > window {
    // The first key may be far below any real one.
    (second, last) = (key_at(page, 1), key_at(page, size - 1))
    first = window_at(
      1.0 + F64(size - 2) * ruler.distance(second, key) / ruler.distance(second, last),
      size,
    )
    if key_at(page, first) <= key
        and (first + window == size or key < key_at(page, first + window)) {
      return first + last_passing(window, index => key_at(page, first + index) <= key)
    }

    prefetch_all(page[..entry_offset(size)])
  }

  last_passing(size, slot => key_at(page, slot) <= key)
}

// Returns the slot of the child that has the key at this position, counting from 0.
pub inline fn slot_of_position(page: [u8], position: Size) -> Slot {
  require is_page_sized(page)
  claim every listed: List<Child> {
    if holds(page, listed) and position < sum_of_counts(listed) {
      result < listed.size
        and sum_of_counts(listed[..result]) <= position < sum_of_counts(listed[..result + 1])
    }
  }

  proof totals_are_sums(page)
  size = size_of(page)
  if level_of(page) == 1 and size > window {
    first = window_at(F64(size) * F64(position) / F64(total(page)), size)
    prefetch_all(page[entry_offset(first)..entry_offset(first + window)])
    if count_before(page, first) <= position < count_before(page, first + window) {
      return first
        + last_passing(window, index => count_through(page, first + index - 1) <= position)
    }
  }

  last_passing(size, slot => count_through(page, slot - 1) <= position)
}

// Returns the first slot of the window around a guess.
inline fn window_at(guess: F64, size: Slot) -> Slot {
  (guess - F64(window - 1) / 2.0).to_int_clamped(0, size - window)
}

pub fn children(page: [u8], first: Slot, count: Slot) -> List<Child> {
  require is_page_sized(page), first + count <= size_of(page)
  require every slot in first..first + count { has_count_at(page, slot) }
  claim every listed: List<Child> {
    if holds(page, listed) { result == listed[first..first + count] }
  }

  List.filled_by(count, index => {
    slot = first + index
    Child { key: key_at(page, slot), page: child_at(page, slot), count: count_at(page, slot) }
  })
}

pub fn set_key(edit page: [u8], slot: Slot, key: TreeKey) {
  require is_page_sized(page), slot < size_of(page)
  claim every listed: List<Child> {
    if holds(old page, listed) {
      holds(page, listed.with_item_at(slot, Child { ..listed[slot], key }))
    }
  }

  claim page[0] == (old page)[0]

  store_key(edit page, entry_offset(slot), key)
}

pub fn add_to_count(edit page: [u8], slot: Slot, difference: Int) {
  require is_page_sized(page), not is_leaf(page), slot < size_of(page)
  require has_count_at(page, slot), count_at(page, slot) + difference >= 0
  claim every listed: List<Child> {
    if holds(old page, listed) {
      Size.of(listed[slot].count + difference) is some(count)
        and holds(page, listed.with_item_at(slot, Child { ..listed[slot], count }))
    }
  }

  claim page[0] == (old page)[0]

  proof totals_rise(page)
  add_to_totals(edit page, slot, difference)
}

pub fn paste(edit page: [u8], first: Slot, pasted: [Child]) {
  require is_page_sized(page), not is_leaf(page), first <= size_of(page)
  require size_of(page) + pasted.size <= capacity(page.size)
  claim every listed: List<Child> {
    if holds(old page, listed) { holds(page, listed[..first] + pasted + listed[first..]) }
  }

  claim page[0] == (old page)[0]

  proof totals_rise(page)
  shift(edit page, first, first + pasted.size)
  var running = count_before(page, first)
  spec shifted = page[..]
  for index, child in pasted {
    invariant has_same_header(page, shifted) and running == stored_before(page, first + index)
    invariant every slot in 0..size_of(page) {
      first <= slot < first + index
        or (has_same_entry(page, slot, shifted, slot)
          and stored_before(page, slot + 1) == stored_before(shifted, slot + 1))
    }

    invariant every slot in first..first + index { has_child_at(page, slot, pasted[slot - first]) }

    running += child.count
    set_entry(edit page, first + index, child, running)
  }

  add_to_totals(edit page, first + pasted.size, running - count_before(page, first))
  prove every listed: List<Child> {
    if holds(old page, listed) { holds(page, listed[..first] + pasted + listed[first..]) }
  } by {
    prove every slot in 0..first { has_child_at(page, slot, listed[slot]) }

    prove every slot in first + pasted.size..size_of(page) {
      has_child_at(page, slot, listed[slot - pasted.size])
    } by {
      spec was = slot - pasted.size
      spec added = running - stored_before(old page, first)
      prove has_child_at(old page, was, listed[was])
      prove has_entry(page, slot, listed[was].key, listed[was].page)
      prove stored_before(page, slot + 1) == stored_before(old page, was + 1) + added
    }
  }
}

pub fn remove(edit page: [u8], first: Slot, count: Slot) {
  require is_page_sized(page), first + count <= size_of(page)
  claim every listed: List<Child> {
    if holds(old page, listed) { holds(page, listed[..first] + listed[first + count..]) }
  }

  claim page[0] == (old page)[0]

  proof totals_rise(page)
  removed = count_before(page, first + count) - count_before(page, first)
  shift(edit page, first + count, first)
  add_to_totals(edit page, first, -removed)
}

inline fn set_entry(edit page: [u8], slot: Slot, child: Child, running: Int) {
  proved require is_sound(page), slot < size_of(page)
  require is_page_sized(page)
  claim has_same_header(page, old page)
  claim has_entry(page, slot, child.key, child.page) and stored_before(page, slot + 1) == running
  claim every other in 0..size_of(page) {
    other == slot
      or (has_same_entry(page, other, old page, other)
        and stored_before(page, other + 1) == stored_before(old page, other + 1))
  }

  store_key(edit page, entry_offset(slot), child.key)
  page.store_le32(entry_offset(slot) + key_size, child.page)
  page.store_le64(total_offset(page, slot), u64(running))
}

// Moves the entries from one slot on, so that they start at another.
fn shift(edit page: [u8], from: Slot, to: Slot) {
  require is_page_sized(page)
  claim page[0] == (old page)[0] and size_of(page) == size_of(old page) + to - from
  claim if is_sound(old page) and is_sound(page) {
    every slot in 0..min(from, to) {
      has_same_entry(page, slot, old page, slot)
        and stored_before(page, slot + 1) == stored_before(old page, slot + 1)
    }
      and every slot in to..size_of(page) {
        has_same_entry(page, slot, old page, slot + from - to)
          and stored_before(page, slot + 1) == stored_before(old page, slot + 1 + from - to)
      }
  }

  count = size_of(page) - from
  page.copy_items(entry_offset(from), entry_offset(to), count * entry_size)
  page.copy_items(total_offset(page, from), total_offset(page, to), count * total_size)
  set_size(edit page, to + count)
}

// Totals only rise from slot to slot, so if the first and last stay in range, they all do. The sum
// wraps because that's how a negative difference is added to an unsigned number.
simd fn add_to_totals(edit page: [u8], first: Slot, difference: Int) {
  require is_page_sized(page), has_count_before(page, size_of(page))
  require first == size_of(page) or count_through(page, first) + difference >= 0
  require first == size_of(page) or Size.of(total(page) + difference) is not none
  claim has_same_header(page, old page)
  claim every slot in 0..size_of(page) { has_same_entry(page, slot, old page, slot) }
  claim every slot in 0..=first { stored_before(page, slot) == stored_before(old page, slot) }
  claim every slot in first + 1..=size_of(page) {
    was = stored_before(old page, slot)
    if stored_before(old page, first + 1) <= was <= stored_before(old page, size_of(page)) {
      stored_before(page, slot) == was + difference <= 1 << 56
    }
  }

  edit totals = page[total_offset(page, first)..total_offset(page, size_of(page))]
  spec earlier = totals[..]
  for index in 0..totals.size / total_size {
    invariant totals[index * total_size..] == earlier[index * total_size..]
    invariant every done in 0..index {
      totals.load_le64(done * total_size)
        == earlier.load_le64(done * total_size) +% u64.wrap(difference)
    }

    at = index * total_size
    totals.store_le64(at, totals.load_le64(at) +% u64.wrap(difference))
  }
}

fn count_through(page: [u8], slot: Slot) -> Size {
  require is_page_sized(page)

  Int(page.load_le64(total_offset(page, slot)))
}

fn entry_offset(slot: Slot) -> Size { header_size + slot * entry_size }

fn total_offset(page: [u8], slot: Slot) -> Size {
  require is_page_sized(page)

  page.size - (capacity(page.size) - slot) * total_size
}
