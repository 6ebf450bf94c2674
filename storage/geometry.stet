// Where pages go on the drive.
//
// The drive is divided into blocks of the page size. A block holds one large page, which is a
// branch or a root, or several small ones, which are leaves. Large branches keep the paths short,
// and small leaves leave little to copy and check when a question misses the cache.
//
// Each small page's worth of a block is a cell. A page's number is that of its first cell.

import ./page { PageId, PageSize, min_page_size }

pub type Side = u8 where it <= 1

// A block is halved this many times to make its cells. In the first format, it never was.
pub type Halvings = Int where 0 <= it <= 3

const min_cell_size = 256

pub data Geometry { page_size: PageSize, halvings: Halvings = 0 }
  where page_size >> halvings >= min_page_size

pub fn Geometry.for_blank_drive(page_size: PageSize) -> Geometry {
  Geometry { page_size, halvings: [1, 2, 3].count(times => page_size >> times >= min_cell_size) }
}

pub fn Geometry.cells_per_block(self) -> Size { 1 << @halvings }

// The pager lends a cell or a block, so these two show that what it lends is the size of a page.
pub fn Geometry.cell_size(self) -> PageSize {
  claim never panics

  @page_size >> @halvings
}

pub fn Geometry.block_size(self) -> PageSize {
  claim never panics

  @cell_size() << @halvings
}

// A page's two places are side by side.
pub fn Geometry.offset_of(self, id: PageId, side: Side, cells: Size) -> Size {
  (2 * Int(id) + side * cells) * @cell_size()
}

pub proof fn a_pages_places_are_apart(geometry: Geometry, id: PageId, cells: u8) {
  claim geometry.offset_of(id, 0, cells) + cells * geometry.cell_size()
    <= geometry.offset_of(id, 1, cells)
}

pub proof fn later_pages_have_later_places(
  geometry: Geometry,
  id: PageId,
  side: Side,
  cells: u8,
  later: PageId,
  later_side: Side,
  later_cells: u8,
) {
  require Int(id) + cells <= later
  claim geometry.offset_of(id, side, cells) + cells * geometry.cell_size()
    <= geometry.offset_of(later, later_side, later_cells)
}
