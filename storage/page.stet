// One page of a tree. It's read and edited as the very bytes that the drive holds.
//
//   header        level (2 bytes), number of entries (2)
//   leaf entry    key (12)
//   branch entry  key (12), child page (4), number of keys beneath the child (8)
//
// Entries are in key order, and numbers are little-endian. A leaf's level is 0.

import ./key { TreeKey, key_size, load_key, store_key }

// The smallest page holds five children, which is enough for a split to leave two on each side.
pub type PageSize = Int where 128 <= it <= 65_536
pub type PageId = u32
pub type Slot = Int where 0 <= it < 65_536

// Every branch has at least two children and there are at most 2^32 pages, which limits the height.
pub const max_level = 32

pub type Level = Int where 0 <= it <= max_level

const header_size = 4
const child_offset = key_size
const count_offset = child_offset + 4
const branch_entry_size = count_offset + 8

// A branch's entry. No key beneath the child is less than `key`.
pub data Child { key: TreeKey, page: PageId, count: Size }

pub type Page { bytes: List<u8> } where 128 <= bytes.size <= 65_536

pub fn capacity_of(page_size: PageSize, level: Level) -> Slot {
  (page_size - header_size) / if level == 0 { key_size } else { branch_entry_size }
}

// Makes an empty leaf.
pub fn Page.new(size: PageSize) -> Page { Page { bytes: List.filled(size, u8(0)) } }

pub fn Page.contents(self) -> edit [u8] { @bytes[..] }

pub fn Page.level(self) -> Level { Int(@bytes.load_le16(0)) }

pub fn Page.is_leaf(self) -> Bool { @bytes.load_le16(0) == 0 }

pub fn Page.size(self) -> Slot { Int(@bytes.load_le16(2)) }

pub fn Page.capacity(self) -> Slot { capacity_of(@bytes.size, @level()) }

pub fn Page.is_full(self) -> Bool { @offset(@size()) + @entry_size() > @bytes.size }

// A page that's under a quarter full should merge with a neighbor, or take some of its entries.
pub fn Page.is_sparse(self) -> Bool { 4 * @size() < @capacity() }

pub fn Page.key(self, slot: Slot) -> TreeKey { load_key(@bytes, @offset(slot)) }

pub fn Page.child(self, slot: Slot) -> PageId {
  @bytes.load_le32(branch_offset(slot) + child_offset)
}

pub fn Page.count(self, slot: Slot) -> Size {
  Int(@bytes.load_le64(branch_offset(slot) + count_offset))
}

// Returns how many keys are in, or beneath, the entries before this slot.
pub fn Page.count_before(self, slot: Slot) -> Size {
  if @is_leaf() { return slot }
  var total = 0
  for earlier in 0..slot { total += @count(earlier) }
  total
}

pub fn Page.total(self) -> Size { @count_before(@size()) }

// Returns how many of the page's entries have this key or a lower one.
pub fn Page.slots_through(self, key: TreeKey) -> Slot {
  var first = 0, left = @size()
  if left == 0 { return 0 }

  // Each pass halves the range whichever way the comparison goes, so it needs no branch.
  entry_size = @entry_size()
  while left > 1 {
    half = left / 2
    is_through = load_key(@bytes, header_size + (first + half) * entry_size) <= key
    first += half * Int(is_through)
    left -= half
  }

  first + Int(@key(first) <= key)
}

// Empties the page.
pub fn Page.reset(edit self, level: Level) {
  @bytes.fill(0)
  @bytes.store_le16(0, u16(level))
}

pub fn Page.set_key(edit self, slot: Slot, key: TreeKey) {
  require slot < @size()

  store_key(edit @bytes, @offset(slot), key)
}

pub fn Page.add_to_count(edit self, slot: Slot, difference: Int) {
  require not @is_leaf(), slot < @size()

  @bytes.store_le64(branch_offset(slot) + count_offset, u64(@count(slot) + difference))
}

pub fn Page.insert_key(edit self, slot: Slot, key: TreeKey) {
  require @is_leaf()

  @open_gap(slot, 1)
  @set_key(slot, key)
}

pub fn Page.insert_child(edit self, slot: Slot, child: Child) {
  require not @is_leaf()

  @open_gap(slot, 1)
  @set_key(slot, child.key)
  @bytes.store_le32(branch_offset(slot) + child_offset, child.page)
  @bytes.store_le64(branch_offset(slot) + count_offset, u64(child.count))
}

// Returns a run of entries, to be pasted into another page of the same level.
pub fn Page.entries(self, slot: Slot, count: Slot) -> [u8] {
  require slot + count <= @size()

  @bytes[@offset(slot)..@offset(slot + count)]
}

pub fn Page.paste(edit self, slot: Slot, entries: [u8]) {
  require entries.size % @entry_size() == 0

  @open_gap(slot, entries.size / @entry_size())
  start = @offset(slot)
  @bytes[start..start + entries.size].copy_from(entries)
}

pub fn Page.remove(edit self, slot: Slot, count: Slot) {
  require slot + count <= @size()

  size = @size()
  rest = @offset(slot + count)
  @bytes.copy_items(rest, @offset(slot), @offset(size) - rest)
  @bytes.store_le16(2, u16(size - count))
}

fn Page.open_gap(edit self, slot: Slot, count: Slot) {
  require slot <= @size()

  size = @size()
  start = @offset(slot)
  @bytes.copy_items(start, @offset(slot + count), @offset(size) - start)
  @bytes.store_le16(2, u16(size + count))
}

fn Page.entry_size(self) -> Size {
  if @is_leaf() { key_size } else { branch_entry_size }
}

fn Page.offset(self, slot: Slot) -> Size { header_size + slot * @entry_size() }

fn branch_offset(slot: Slot) -> Size { header_size + slot * branch_entry_size }
