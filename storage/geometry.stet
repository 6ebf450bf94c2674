// Where pages go on the drive.
//
// The drive is divided into blocks of the page size. A block holds one large page, which is a
// branch or a root, or several small ones, which are leaves. Large branches keep the paths short,
// and small leaves leave little to copy and check when a question misses the cache.
//
// Each small page's worth of a block is a cell. A page's number is that of its first cell.

import ./page { PageId, PageSize, min_page_size }

pub type Side = u8 where it <= 1

// A block is halved this many times to make its cells. In the first format, it never was.
pub type Halvings = Int where 0 <= it <= 3

// How many cells a page takes.
pub type Cells = Int where 1 <= it <= 8

const min_cell_size = 256

pub data Geometry { page_size: PageSize, halvings: Halvings = 0 }
  where page_size >> halvings >= min_page_size

pub fn Geometry.for_blank_drive(page_size: PageSize) -> Geometry {
  Geometry { page_size, halvings: [1, 2, 3].count(times => page_size >> times >= min_cell_size) }
}

pub fn Geometry.cells_per_block(self) -> Cells { 1 << @halvings }

// The pager lends a cell or a block, so these two show that what it lends is the size of a page.
pub fn Geometry.cell_size(self) -> PageSize {
  claim never panics

  @page_size >> @halvings
}

pub fn Geometry.block_size(self) -> PageSize {
  claim never panics

  @cell_size() << @halvings
}

// A page's two places are side by side.
pub fn Geometry.offset_of(self, id: PageId, side: Side, cells: Cells) -> Size {
  claim never panics

  (2 * Int(id) + side * cells) * @cell_size()
}

// Says whether a range of the drive has no byte in one of a page's places.
pub spec fn Geometry.misses(
  self,
  start: Int,
  size: Int,
  id: PageId,
  side: Side,
  cells: Cells,
) -> Bool {
  opaque

  place = @offset_of(id, side, cells)
  start + size <= place or place + cells * @cell_size() <= start
}

pub proof fn places_are_apart(
  geometry: Geometry,
  id: PageId,
  side: Side,
  cells: Cells,
  other: PageId,
  other_side: Side,
  other_cells: Cells,
) {
  require Int(id) + cells <= other
    or Int(other) + other_cells <= id
    or (id == other and cells == other_cells and side != other_side)
  claim geometry.misses(
    geometry.offset_of(id, side, cells),
    cells * geometry.cell_size(),
    other,
    other_side,
    other_cells,
  )
}
