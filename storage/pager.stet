// Allocates pages, and keeps the busiest of them in memory.
//
// Each page has two places on the drive. One holds the page as it was at the last checkpoint, and
// the other is a spare, which takes every write until the next. So a changed page can leave the
// cache at any time, a torn write never harms anything that's needed, and recovery always starts
// from exactly the checkpoint. That's what makes it safe to log a count as a difference.

import crc
import ../drive { Drive, DriveFailed }
import ./branch
import ./damage { Damage }
import ./leaf
import ./page { Level, PageId, PageSize, is_leaf }

pub type CacheSize = Int where it >= 1
pub type Side = Int where 0 <= it <= 1

// The checksum is kept outside its page, so that it also catches an old version of that page.
pub data Place { side: Side, checksum: u32 }

// What a checkpoint has to record to find the pages again.
pub data PageTable { page_size: PageSize, places: List<Place> = [], free: List<PageId> = [] }

type PageState { saved_side: Side, latest: Place, frame: u32? = none }
type Frame { page: List<u8>, holds: PageId? = none, is_dirty: Bool = false, was_used: Bool = false }

pub type Pager {
  pub readonly page_size: PageSize,
  pub readonly free: List<PageId>,
  states: List<PageState>,
  cache_size: CacheSize,
  frames: List<Frame> = [],
  clock_hand: Size = 0,
}

pub fn Pager.new(table: PageTable, cache_size: CacheSize) -> Pager {
  states = table.places.map(place => PageState { saved_side: place.side, latest: place })
  Pager { page_size: table.page_size, free: table.free, states, cache_size }
}

// This includes the free pages.
pub fn Pager.page_count(self) -> Size { @states.size }

// Only read the result. A change that's made through it would never be written.
pub fn Pager.page(edit self, id: PageId) -> edit [u8] fails Damage | DriveFailed {
  index = @fetch(id)
  @frames[index].page[..]
}

pub fn Pager.page_to_edit(edit self, id: PageId) -> edit [u8] fails Damage | DriveFailed {
  index = @fetch(id)
  @frames[index].is_dirty = true
  @frames[index].page[..]
}

// Returns the page that `allocate` will make next.
pub fn Pager.next_page(self) -> PageId {
  @free.last() else { u32(@states.size) }
}

pub fn Pager.allocate(edit self, level: Level) -> ignorable PageId {
  id = @next_page()
  index = @states.get(id)?.frame else { @vacate_frame() }
  if @free.pop() is none {
    @states.push(PageState { saved_side: 1, latest: Place { side: 1, checksum: 0 } })
  }

  @states[id].frame = index
  edit frame = @frames[index]
  (frame.holds, frame.is_dirty, frame.was_used) = (id, true, true)
  @reset(id, level)
  id
}

// Empties a page, and gives it a level.
pub fn Pager.reset(edit self, id: PageId, level: Level) {
  edit page = @page_to_edit(id)
  if level == 0 { leaf.reset(edit page) } else { branch.reset(edit page, level) }
}

// The page can be reused at once, since that won't touch the checkpoint's copy of it.
pub fn Pager.release(edit self, id: PageId) {
  if @states[id].frame is some(index) { @frames[index].is_dirty = false }
  @free.push(id)
}

// Writes every changed page, without syncing, and returns where all the pages are.
pub fn Pager.flush(edit self) -> PageTable {
  for index in 0..@frames.size { @write_back(index) }
  PageTable { page_size: @page_size, places: @states.map(state => state.latest), free: @free }
}

// Call this once the table from `flush` is durable. The copies that it replaced become the spares.
pub fn Pager.mark_saved(edit self) {
  for edit state in @states { state.saved_side = state.latest.side }
}

inline fn Pager.fetch(edit self, id: PageId) -> u32 {
  index = @states[id].frame else { @load(id) }
  @frames[index].was_used = true
  index
}

fn Pager.load(edit self, id: PageId) -> u32 {
  index = @vacate_frame()
  place = @states[id].latest
  offset = offset_of(id, place.side, @page_size)
  edit frame = @frames[index]
  Drive.read(:pages, offset, edit frame.page)
  if crc.crc32c(0, frame.page) != place.checksum { fail Damage.bad_checksum(id) }
  if not is_leaf(frame.page) { branch.upgrade(edit frame.page) }
  frame.holds = id
  @states[id].frame = index
  index
}

// Returns a frame that holds no page. Once the cache is full, this evicts by the clock algorithm.
fn Pager.vacate_frame(edit self) -> u32 {
  if @frames.size < @cache_size {
    @frames.push(Frame { page: List.filled(@page_size, u8(0)) })
    return u32(@frames.size - 1)
  }

  while @frames[@clock_hand].was_used {
    decreases @frames.count(frame => frame.was_used)

    @frames[@clock_hand].was_used = false
    @clock_hand = (@clock_hand + 1) % @frames.size
  }

  index = @clock_hand
  @write_back(index)
  if @frames[index].holds.take() is some(id) { @states[id].frame = none }
  @clock_hand = (index + 1) % @frames.size
  u32(index)
}

// If the write fails, the page stays dirty and in the cache.
fn Pager.write_back(edit self, index: Size) {
  require @frames[index].page.size == @page_size

  // The write fills one place, and no page's saved copy is in that place.
  claim before Drive.write(area, offset, bytes) {
    area == :pages and bytes.size == old @page_size and offset % bytes.size == 0
  }

  claim before Drive.write(_, offset, bytes) {
    every id, state in old @states { offset / bytes.size != 2 * id + state.saved_side }
  }

  edit frame = @frames[index]
  if frame.is_dirty and frame.holds is some(id) {
    spare = 1 - @states[id].saved_side
    Drive.write(:pages, offset_of(id, spare, @page_size), frame.page)
    @states[id].latest = Place { side: spare, checksum: crc.crc32c(0, frame.page) }
    frame.is_dirty = false
  }
}

fn offset_of(id: PageId, side: Side, page_size: PageSize) -> Size {
  (2 * Int(id) + side) * page_size
}
