// Allocates pages, and keeps the busiest of them in memory.
//
// Each page has two places on the drive. One holds the page as it was at the last checkpoint, and
// the other is a spare, which takes every write until the next. So a changed page can leave the
// cache at any time, a torn write never harms anything that's needed, and recovery always starts
// from exactly the checkpoint. That's what makes it safe to log a count as a difference.

import crc
import ../drive { Drive, DriveFailed }
import ./branch
import ./damage { Damage }
import ./geometry { Cells, Geometry, Side, places_are_apart }
import ./leaf
import ./page { Level, PageId, is_leaf, prefetch_all }

pub type CacheSize = Int where it >= 1

// The checksum is kept outside its page, so that it also catches an old version of that page.
pub data Place { side: Side, checksum: u32, is_small: Bool = false }

// What a checkpoint has to record to find the pages again. There's a place for each cell.
pub data PageTable { geometry: Geometry, places: List<Place> = [], free: List<PageId> = [] }

fn PageTable.has_page(self, id: PageId) -> Bool {
  id < @places.size
    and (@places[id].is_small or id >> @geometry.halvings << @geometry.halvings == id)
}

// Says whether the table has whole blocks, each with one size of page, and only pages are free.
fn PageTable.is_sound(self) -> Bool {
  halvings = @geometry.halvings
  @places.size >> halvings << halvings == @places.size
    and every id, place in @places {
      place.is_small == @places[id >> halvings << halvings].is_small
    }
    and @free.all(id => @has_page(id))
}

// Fails unless the drive still has each of the table's pages that's in use.
pub fn PageTable.check_drive(self) {
  free = Set.of(@free)
  var buffer = List.filled(@geometry.block_size(), u8(0))
  for index, place in @places {
    id = u32(index)
    if @has_page(id) and not free.has(id) { place.check(@geometry, id, edit buffer) }
  }
}

// The buffer has to have room for a block.
fn Place.check(self, geometry: Geometry, id: PageId, edit buffer: [u8]) {
  cells = if @is_small { 1 } else { geometry.cells_per_block() }
  edit page = buffer[..cells * geometry.cell_size()]
  Drive.read(:pages, geometry.offset_of(id, @side, cells), edit page)
  if crc.crc32c(0, page) != @checksum { fail Damage.bad_checksum(id) }
}

// Says whether a range of the drive has no byte of any page, where this table has it.
spec fn PageTable.is_missed_by(self, start: Int, size: Int) -> Bool {
  every id: PageId {
    if @has_page(id) {
      cells = if @places[id].is_small { 1 } else { @geometry.cells_per_block() }
      @geometry.misses(start, size, id, @places[id].side, cells)
    }
  }
}

// Where a page's latest version is. One that has been read ahead isn't checked until it's used.
type Status = on_side_0 | on_side_1 | unchecked | clean | dirty

fn Status.is_cached(self) -> Bool { self is not :on_side_0 | :on_side_1 }

fn Status.on_side(side: Side) -> Status { Status.all[side] }

// `cell` is where the page is in the cache, if it's there.
type PageState { checksum: u32, side: Side, saved_side: Side, cell: u32 = 0 }

// Most leaves that miss a full cache aren't wanted again soon. So they take turns in one frame,
// which stays in the processor's own cache, and only the last of this many rounds are left there.
const rounds_per_frame = 32

// The cache is made of frames, each the size of a block and divided into cells in the same way.
pub type Pager {
  pub readonly geometry: Geometry,
  states: List<PageState>,

  // These two are all it takes to start a read. Kept apart, they stay in the processor's cache.
  statuses: List<Status>,
  has_small_pages: List<Bool>,  // This is by block.

  free: [List<PageId>; 2],  // This has the large pages and then the small ones.
  cache_size: CacheSize,
  memory: List<u8> = [],
  holders: List<PageId?> = [],  // This is by cell.
  was_used: List<Bool> = [],    // This is by frame, and only counts a use of a large page.
  clock_hand: Size = 0,
  leaf_frame: Size = 0,
  turns_left: Size = 0,

  // This is the table that the pager began with, or the last that it was told is durable.
  pub readonly saved: ProofOnly<PageTable>,
}
  claim @statuses.size == @states.size == @has_small_pages.size << @geometry.halvings
  claim @holders.size == @was_used.size << @geometry.halvings
  // The three that are left out only call other methods.
  claim every method except [mark_saved, page, page_to_edit, page_at] { @saved == old @saved }
  // The marks say what that table does, of where each page is and of how large it is.
  claim @saved.geometry == @geometry and @saved.places.size <= @states.size
  claim every id, place in @saved.places {
    id < @states.size
      and @states[id].saved_side == place.side
      and @has_small_pages.get(id >> @geometry.halvings) == place.is_small
  }
  // A page is either read from where it was last written, or is in the cache for `flush` to find.
  claim every id, status in @statuses {
    id < @states.size and match status {
      :on_side_0 => @states[id].side == 0
      :on_side_1 => @states[id].side == 1
      else => @holders.get(@states[id].cell) is some(some(holder)) and holder == id
    }
  }
  // Only a page's own number is ever cached or handed out, and never a later cell's.
  claim every holder in @holders {
    if holder is some(id) { is_page_in(@geometry, @has_small_pages, id) }
  }
  claim every id in @free[0] {
    is_page_in(@geometry, @has_small_pages, id) and not @has_small_pages[id >> @geometry.halvings]
  }
  claim every id in @free[1] {
    is_page_in(@geometry, @has_small_pages, id) and @has_small_pages[id >> @geometry.halvings]
  }

// A block of small pages has one in each cell. Any other has one page, which starts with the block.
spec fn is_page_in(geometry: Geometry, has_small_pages: [Bool], id: PageId) -> Bool {
  block = Int(id) >> geometry.halvings
  block < has_small_pages.size and (has_small_pages[block] or block << geometry.halvings == id)
}

pub fn Pager.new(table: PageTable, cache_size: CacheSize) -> Pager {
  require table.is_sound()
  claim result.saved == table

  (places, halvings) = (table.places, table.geometry.halvings)
  states = places.map(place => PageState {
    checksum: place.checksum,
    side: place.side,
    saved_side: place.side,
  })

  statuses = places.map(place => Status.on_side(place.side))
  has_small_pages =
    List.filled_by(places.size >> halvings, block => places[block << halvings].is_small)
  var free: [List<PageId>; 2] = [[], []]
  for id in table.free { free[Int(places[id].is_small)].push(id) }
  Pager {
    geometry: table.geometry,
    states,
    statuses,
    has_small_pages,
    free,
    cache_size,
    saved: proof_only(table),
  }
}

// Returns how many page numbers there are. This includes the free pages.
pub fn Pager.page_count(self) -> Size { @states.size }

pub fn Pager.free_pages(self) -> List<PageId> { @free[0] + @free[1] }

// Returns how many cells a page takes, and so how many numbers.
pub fn Pager.cells_of(self, id: PageId) -> Cells {
  if @is_small(id) { 1 } else { @geometry.cells_per_block() }
}

pub fn Pager.is_large_page(self, id: PageId) -> Bool { @is_page(id) and not @is_small(id) }

// Only read the result. A change that's made through it would never be written.
pub inline fn Pager.page(edit self, id: PageId) -> edit [u8] fails Damage | DriveFailed {
  start = @fetch(id)
  @page_at(start)
}

pub inline fn Pager.page_to_edit(edit self, id: PageId) -> edit [u8] fails Damage | DriveFailed {
  start = @fetch_to_edit(id)
  @page_at(start)
}

pub const max_read_ahead = 8

// Reading further ahead could evict a leaf before it's used.
pub fn Pager.read_ahead_limit(self) -> Size { @geometry.cells_per_block() }

// Reads a small page that will soon be wanted. Reads that come together wait for memory together.
// It's only a hint, so the page needn't exist yet.
pub fn Pager.read_ahead(edit self, id: PageId) {
  if id >= @page_count() or not @is_small(id) { return }
  if not @statuses[id].is_cached() { return @read_page(id) }
  prefetch_all(@memory.chunk(@states[id].cell, @geometry.cell_size()))
}

// Returns the page that `allocate` will make next for this level.
pub fn Pager.next_page(self, level: Level) -> PageId {
  claim result == @upcoming_page(level)

  @free[Int(@is_small_at(level))].last() else { u32(@states.size) }
}

// This is the same for claims, and doesn't panic when the numbers run out.
pub spec fn Pager.upcoming_page(self, level: Level) -> PageId {
  opaque

  @free[Int(level == 0 and @geometry.halvings > 0)].last() else u32.wrap(@states.size)
}

pub fn Pager.allocate(edit self, level: Level) -> ignorable PageId {
  claim if succeeds { result == (old self).upcoming_page(level) }

  (id, is_small) = (@next_page(level), @is_small_at(level))
  if @free[Int(is_small)].pop() is none { @add_block(is_small) }
  if not @statuses[id].is_cached() { @install(id, @vacate(is_small)) }
  @statuses[id] = :dirty
  @reset(id, level)
  id
}

// Empties a page, and gives it a level.
pub fn Pager.reset(edit self, id: PageId, level: Level) {
  require level == 0 or not @is_small(id)

  start = @fetch_to_edit(id)
  edit page = @memory[start..start + @size_of(id)]
  if level == 0 { leaf.reset(edit page) } else { branch.reset(edit page, level) }
}

// The page can be reused at once, since that won't touch the checkpoint's copy of it.
pub fn Pager.release(edit self, id: PageId) {
  require @is_page(id)

  if @statuses[id] == :dirty { @statuses[id] = :clean }
  @free[Int(@is_small(id))].push(id)
}

// Writes every changed page, without syncing, and returns where all the pages are.
pub fn Pager.flush(edit self) -> PageTable {
  claim if succeeds { @is_described_by(result) }

  for cell in 0..@holders.size {
    invariant every id, status in @statuses { status != :dirty or @states[id].cell >= cell }

    if @holders[cell] is some(id) and @statuses[id] == :dirty { @write_back(id) }
  }

  places = List.filled_by(@states.size, id => @place_of(u32(id)))
  PageTable { geometry: @geometry, places, free: @free_pages() }
}

// Fails if the drive's copy of a cached page is damaged, unless that copy will never be read again.
pub fn Pager.check_behind_cache(self) {
  free = Set.of(@free_pages())
  var buffer = List.filled(@geometry.block_size(), u8(0))
  for holder in @holders {
    if holder is some(id) and @statuses[id] != :dirty and not free.has(id) {
      @place_of(id).check(@geometry, id, edit buffer)
    }
  }
}

// Call this once the table from `flush` is durable. The copies that it replaced become the spares.
pub fn Pager.mark_saved(edit self, table: ProofOnly<PageTable>) {
  proved require @is_described_by(table)
  claim @saved == table

  for edit state in @states { state.saved_side = state.side }
  @saved = table
}

// Says whether every page's latest version has been written, at the place that the table gives.
pub spec fn Pager.is_described_by(self, table: PageTable) -> Bool {
  table.geometry == @geometry
    and table.places.size == @states.size
    and every id, place in table.places {
      @statuses[id] != :dirty
        and place.side == @states[id].side
        and place.checksum == @states[id].checksum
        and place.is_small == @has_small_pages[id >> @geometry.halvings]
    }
}

// Returns where the page was last written.
fn Pager.place_of(self, id: PageId) -> Place {
  Place { side: @states[id].side, checksum: @states[id].checksum, is_small: @is_small(id) }
}

fn Pager.is_page(self, id: PageId) -> Bool {
  halvings = @geometry.halvings
  id < @states.size and (@is_small(id) or id >> halvings << halvings == id)
}

fn Pager.is_small(self, id: PageId) -> Bool { @has_small_pages[id >> @geometry.halvings] }

fn Pager.is_small_at(self, level: Level) -> Bool { level == 0 and @geometry.halvings > 0 }

fn Pager.size_of(self, id: PageId) -> Size { @cells_of(id) * @geometry.cell_size() }

fn Pager.start_of(self, cell: u32) -> Size { Int(cell) * @geometry.cell_size() }

// A root is always large, but while it's a leaf it uses one cell, as other leaves do.
inline fn Pager.page_at(self, start: Size) -> edit [u8] {
  cell_size = @geometry.cell_size()
  size = if is_leaf(@memory[start..start + cell_size]) { cell_size } else { @geometry.block_size() }
  @memory[start..start + size]
}

// The block's first page is about to be used, and any others are free.
fn Pager.add_block(edit self, is_small: Bool) {
  first = @states.size
  state = PageState { checksum: 0, side: 1, saved_side: 1 }
  @states.grow_by(@geometry.cells_per_block(), state)
  @statuses.grow_to(@states.size, :on_side_1)
  @has_small_pages.push(is_small)
  if is_small {
    for id in reverse first + 1..@states.size { @free[1].push(u32(id)) }
  }
}

// Returns where the page starts in memory.
inline fn Pager.fetch(edit self, id: PageId) -> Size {
  claim if succeeds { @statuses[id] is :clean | :dirty }

  if @statuses[id] is not :clean | :dirty { @load(id) }
  cell = @states[id].cell
  @was_used[cell >> @geometry.halvings] = not @is_small(id)
  @start_of(cell)
}

inline fn Pager.fetch_to_edit(edit self, id: PageId) -> Size {
  start = @fetch(id)
  @statuses[id] = :dirty
  start
}

fn Pager.load(edit self, id: PageId) {
  if not @statuses[id].is_cached() { @read_page(id) }
  start = @start_of(@states[id].cell)
  edit page = @memory[start..start + @size_of(id)]
  if crc.crc32c(0, page) != @states[id].checksum {
    @evict(@states[id].cell)
    fail Damage.bad_checksum(id)
  }

  if not is_leaf(page) { branch.upgrade(edit page) }
  @statuses[id] = :clean
}

fn Pager.read_page(edit self, id: PageId) {
  require @is_page(id)

  @states.prefetch(id)
  side = u8(Int(@statuses[id] == :on_side_1))
  cell = @vacate(@is_small(id))
  (start, size) = (@start_of(cell), @size_of(id))
  Drive.read(
    :pages,
    @geometry.offset_of(id, side, @cells_of(id)),
    edit @memory[start..start + size],
  )
  @install(id, cell)
}

fn Pager.install(edit self, id: PageId, cell: u32) {
  proved require @is_page(id), @holders.get(cell) is not some(some(_))

  @holders[cell] = id
  (@statuses[id], @states[id].cell) = (:unchecked, cell)
}

// Returns a cell with room for a page of this size.
inline fn Pager.vacate(edit self, is_small: Bool) -> u32 {
  claim if succeeds { @holders.get(result) is not some(some(_)) }

  cells = @geometry.cells_per_block()
  if not is_small { return u32(@vacate_frame() * cells) }
  if @turns_left == 0 {
    is_full = @was_used.size == @cache_size
    @leaf_frame = @vacate_frame()
    @turns_left = if is_full { rounds_per_frame * cells } else { cells }
  }

  @turns_left -= 1
  cell = u32(@leaf_frame * cells + (@turns_left & (cells - 1)))
  @evict(cell)
  cell
}

// Returns a frame that holds no page. Once the cache is full, this evicts by the clock algorithm.
fn Pager.vacate_frame(edit self) -> Size {
  claim if succeeds {
    @holders.get(result * @geometry.cells_per_block()) is not some(some(_))
  }

  cells = @geometry.cells_per_block()
  if @was_used.size < @cache_size {
    @memory.grow_by(@geometry.block_size(), 0)
    @holders.grow_by(cells, none)
    @was_used.push(false)
    return @was_used.size - 1
  }

  while @was_used[@clock_hand] {
    decreases @was_used.count(is_marked => is_marked)

    @was_used[@clock_hand] = false
    @clock_hand = (@clock_hand + 1) % @was_used.size
  }

  frame = @clock_hand
  for cell in frame * cells..(frame + 1) * cells { @evict(u32(cell)) }
  if frame == @leaf_frame { @turns_left = 0 }
  @clock_hand = (frame + 1) % @was_used.size
  frame
}

inline fn Pager.evict(edit self, cell: u32) {
  id = @holders[cell] else return
  if @statuses[id] == :dirty { @write_back(id) }
  @statuses[id] = Status.on_side(@states[id].side)
  @holders[cell] = none
}

// If the write fails, the page stays dirty and in the cache.
fn Pager.write_back(edit self, id: PageId) {
  proved require @is_page(id), @statuses[id] == :dirty

  // The write fills the page's spare place.
  claim before Drive.write(area, offset, bytes) {
    area == :pages
      and bytes.size == (old self).size_of(id)
      and offset
        == (old @geometry).offset_of(id, 1 - (old @states)[id].saved_side, (old self).cells_of(id))
  }

  // No byte of it lands on any page's saved copy, by the marks or by the checkpoint's own table.
  claim before Drive.write(_, offset, bytes) { (old @saved).is_missed_by(offset, bytes.size) }
  claim before Drive.write(_, offset, bytes) {
    every other: PageId {
      if (old self).is_page(other) {
        (old @geometry).misses(
          offset,
          bytes.size,
          other,
          (old @states)[other].saved_side,
          (old self).cells_of(other),
        )
      }
    }
  }

  (start, spare) = (@start_of(@states[id].cell), 1 - @states[id].saved_side)
  page = @memory[start..start + @size_of(id)]
  checksum = crc.crc32c(0, page)
  prove every other: PageId {
    if @is_page(other) {
      @geometry.misses(
        @geometry.offset_of(id, spare, @cells_of(id)),
        page.size,
        other,
        @states[other].saved_side,
        @cells_of(other),
      )
    }
  } by {
    // Two pages never share a cell.
    prove other == id or Int(id) + @cells_of(id) <= other or Int(other) + @cells_of(other) <= id

    places_are_apart(
      @geometry,
      id,
      spare,
      @cells_of(id),
      other,
      @states[other].saved_side,
      @cells_of(other),
    )
  }

  Drive.write(:pages, @geometry.offset_of(id, spare, @cells_of(id)), page)
  (@states[id].side, @states[id].checksum, @statuses[id]) = (spare, checksum, :clean)
}
