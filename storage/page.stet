// What leaves and branches have in common. A page is read and edited as the very bytes that the
// drive holds, and begins with its level (1 byte), its layout (1) and its number of entries (2).
//
// Entries are in key order, and numbers are little-endian. A leaf's level is 0.

// The smallest page holds five children, which is enough for a split to leave two on each side.
pub const min_page_size = 128
pub const max_page_size = 65_536

pub type PageSize = Int where min_page_size <= it <= max_page_size
pub type PageId = u32
pub type Slot = Int where 0 <= it <= max_slot

pub const max_slot = 65_535

// A store's first trees are found in its first blocks. It can also record the roots of two later
// trees, which lead to any others.
pub type Anchors = (PageId, PageId)

// Every branch below a root has at least two children and there are at most 2^32 pages, which
// limits the height.
pub const max_level = 32

pub type Level = Int where 0 <= it <= max_level

pub const header_size = 4
pub const layout_offset = 1

// This is the only layout that the first format had.
pub const plain_layout = 0

// A slice's type can't limit its size, so every function that takes a page requires this.
pub fn is_page_sized(bytes: [u8]) -> Bool { PageSize.of(bytes.size) is not none }

pub fn level_of(page: [u8]) -> Level {
  require is_page_sized(page), page[0] <= max_level

  Int(page[0])
}

pub fn is_leaf(page: [u8]) -> Bool {
  require is_page_sized(page)

  page[0] == 0
}

pub fn size_of(page: [u8]) -> Slot {
  require is_page_sized(page)

  Int(page.load_le16(2))
}

pub fn set_size(edit page: [u8], size: Slot) {
  require is_page_sized(page)

  page.store_le16(2, u16(size))
}

// Returns the last of `size` entries that passes a test, given that those come first. Entry 0 is
// taken to pass.
pub inline fn last_passing(size: Int, passes: fn(Slot) -> Bool) -> Slot {
  require 1 <= size <= 65_536

  // Each pass halves the range whichever way the comparison goes, so it needs no branch.
  var first = 0, left = size
  while left > 1 {
    invariant first >= 0 and left >= 1 and first + left <= size
    invariant first == 0 or passes(first)
    invariant first + left == size
      or (if passes(first + left) returns is_passing { not is_passing })
      or (first + left > 1 and (if passes(first + left - 1) returns is_passing { not is_passing }))

    half = left / 2
    first += half & -Int(passes(first + half))
    left -= half
  }

  first
}

const cache_line_size = 64

// Has the processor fetch all of these bytes at once, where a search would wait for each in turn.
pub inline fn prefetch_all(bytes: [u8]) {
  for at in 0..bytes.size by cache_line_size { bytes.prefetch(at) }
  bytes.prefetch(bytes.size - 1)
}
