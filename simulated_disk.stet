// A drive in memory, which counts its work, stops when it's told to, and loses or tears what wasn't
// synced when its power is cut. It has one copy of each area, and until a sync it also keeps the
// sectors that have been overwritten or cut off.

pub module

import random
import ./drive { Area, Drive, DriveFailed }

// A power cut decides the fate of each sector of a write separately.
const sector_size = 512

// Backups are kept on shelves of this many sectors, so that they needn't move as they grow.
const shelf_size = 64

pub data Usage { reads: Int = 0, writes: Int = 0, bytes_written: Int = 0, syncs: Int = 0 }

// A truncation drops the bytes from `start` to `end`.
type Unsynced { effect: Effect, area: Area, start: Size, end: Size }
type Effect = written | truncated
type Fate = kept | lost | torn

// An area's bytes, and what it takes to put them back as they were at the last sync.
type Image {
  bytes: List<u8> = [],
  synced_size: Size = 0,
  is_backed_up: List<Bool> = [],  // This is by sector.
  backed_up: List<Size> = [],
  shelves: List<List<u8>> = [],  // These have a sector's bytes for each of `backed_up`.
}

pub type SimulatedDisk {
  images: [Image; 3] = [Image {}, Image {}, Image {}],
  unsynced: List<Unsynced> = [],
  session: Int = 0,
  operations_left: Size? = none,
  is_stopped: Bool = false,
  pub readonly usage: Usage = Usage {},
}

pub fn SimulatedDisk.new() -> SimulatedDisk { SimulatedDisk {} }

// Lets this many more operations succeed. The next is interrupted, and the rest fail, until resume
// or cut_power is called.
pub fn SimulatedDisk.stop_after(edit self, operations: Size) { @operations_left = operations }

// Carries on with nothing lost, as after a loose cable. What wasn't synced is still at risk.
pub fn SimulatedDisk.resume(edit self) {
  @operations_left = none
  @is_stopped = false
}

// Cuts the power and restores it. The seed chooses how much of what wasn't synced survives.
pub fn SimulatedDisk.cut_power(edit self, seed: Int) {
  var rng = random.new(seed)

  // If each sector always had a fate of its own, a long write would hardly ever survive whole.
  shared_fate = if rng.chance(0.5) { some(choose_fate(edit rng)) } else { none }
  changes = @unsynced.take()
  latest = @sectors_written_by(changes)
  for edit image in @images { image.roll_back() }
  for change in changes {
    edit contents = @images[Int(change.area)].bytes
    match change.effect {
      :written => {
        var at = change.start
        while at < change.end {
          sector_end = min(change.end, (at + 1).round_up(sector_size))
          sector = latest[Int(change.area)][at / sector_size]
          bytes = sector[min(at % sector_size, sector.size)..]
          match shared_fate else { choose_fate(edit rng) } {
            :kept => redo(edit contents, at, sector_end, bytes)
            :lost => {}
            :torn => {
              tear = at + rng.below(sector_end - at)
              redo(edit contents, at, tear, bytes)
              write_into(edit contents, tear, rng.bytes(sector_end - tear))
            }
          }

          at = sector_end
        }
      }
      :truncated => if (shared_fate else { choose_fate(edit rng) }) == :kept {
        contents.truncate(change.start)
      }
    }
  }

  for edit image in @images { image.mark_synced() }
  @session += 1
  @resume()
}

pub fn SimulatedDisk.contents(self, area: Area) -> [u8] { @images[Int(area)].bytes }

// Flips the bits of one stored byte that are set in the mask, as a decaying disk might.
pub fn SimulatedDisk.damage(edit self, area: Area, offset: Size, mask: u8) {
  require offset < @contents(area).size

  edit image = @images[Int(area)]
  image.bytes[offset] ^= mask
  if image.backed_up.find(offset / sector_size) is some(index) {
    backup_on(edit image.shelves, index)[offset % sector_size] ^= mask
  }
}

pub SimulatedDisk is Drive {
  fn start_session(edit self) -> Int fails DriveFailed {
    @finish_operation()
    @session += 1
    @session
  }

  fn is_in_session(self, session: Int) -> Bool { session == @session }

  fn size(edit self, area: Area) -> Size fails DriveFailed {
    @finish_operation()
    @contents(area).size
  }

  fn read(edit self, area: Area, offset: Size, edit buffer: [u8]) fails DriveFailed {
    @finish_operation()
    @usage.reads += 1
    stored = @stored(area, offset, offset + buffer.size)
    buffer[..stored.size].copy_from(stored)
    if stored.size < buffer.size { buffer[stored.size..].fill(0) }
  }

  fn write(edit self, area: Area, offset: Size, bytes: [u8]) fails DriveFailed {
    if @is_stopped { fail DriveFailed {} }
    @prepare(:written, area, offset, offset + bytes.size)
    write_into(edit @images[Int(area)].bytes, offset, bytes)
    @usage.writes += 1
    @usage.bytes_written += bytes.size
    @finish_operation()
  }

  fn truncate(edit self, area: Area, size: Size) fails DriveFailed {
    if @is_stopped { fail DriveFailed {} }
    @prepare(:truncated, area, size, max(size, @contents(area).size))
    @images[Int(area)].bytes.truncate(size)
    @finish_operation()
  }

  fn sync(edit self) fails DriveFailed {
    @finish_operation()
    @usage.syncs += 1
    for edit image in @images { image.mark_synced() }
    @unsynced.clear()
  }
}

fn SimulatedDisk.finish_operation(edit self) fails DriveFailed {
  if @operations_left is some(left) {
    if left == 0 { @is_stopped = true } else { @operations_left = left - 1 }
  }

  if @is_stopped { fail DriveFailed {} }
}

// Returns as much of a range as the area has.
fn SimulatedDisk.stored(self, area: Area, start: Size, end: Int) -> [u8] {
  contents = @contents(area)
  contents[min(start, contents.size)..min(end, contents.size)]
}

// Returns each area's sectors, with a copy of just those that these changes wrote to.
fn SimulatedDisk.sectors_written_by(self, changes: [Unsynced]) -> [List<List<u8>>; 3] {
  var copies: [List<List<u8>>; 3] = [[], [], []]
  for Unsynced { effect, area, start, end } in changes {
    if effect != :written or start == end { continue }
    edit sectors = copies[Int(area)]
    sectors.grow_to(end.ceil_div(sector_size), [])
    for sector in start / sector_size..end.ceil_div(sector_size) {
      if sectors[sector].is_empty() {
        sectors[sector] = copy @stored(area, sector * sector_size, (sector + 1) * sector_size)
      }
    }
  }

  copies
}

// Keeps what it would take to undo a change that's about to be made.
fn SimulatedDisk.prepare(edit self, effect: Effect, area: Area, start: Size, end: Size) {
  @unsynced.push(Unsynced { effect, area, start, end })
  edit image = @images[Int(area)]
  if start < image.synced_size { image.back_up(start, min(end, image.synced_size)) }
}

fn Image.back_up(edit self, start: Size, end: Size) {
  @is_backed_up.grow_to(end.ceil_div(sector_size), false)
  for sector in start / sector_size..end.ceil_div(sector_size) {
    if @is_backed_up[sector] { continue }
    @is_backed_up[sector] = true
    index = @backed_up.size
    @backed_up.push(sector)
    if index == @shelves.size * shelf_size {
      @shelves.push(List.filled(shelf_size * sector_size, u8(0)))
    }

    bytes = @bytes[sector * sector_size..].first_items(sector_size)
    backup_on(edit @shelves, index)[..bytes.size].copy_from(bytes)
  }
}

fn backup_on(shelves: [List<u8>], index: Size) -> edit [u8] {
  shelves[index / shelf_size].chunk(index % shelf_size, sector_size)
}

// The last sector's backup may run past what was synced, and that part is cut off again.
fn Image.roll_back(edit self) {
  for index, sector in @backed_up {
    write_into(edit @bytes, sector * sector_size, backup_on(@shelves, index))
  }

  @bytes.truncate(@synced_size)
}

fn Image.mark_synced(edit self) {
  if @bytes.size < @synced_size / 2 { @bytes.shrink_to_fit() }
  @synced_size = @bytes.size
  for sector in @backed_up { @is_backed_up[sector] = false }
  @backed_up.clear()
  @shelves.truncate(1)
}

// Writes a range again. A part that was later truncated has no bytes, but still lengthens the area.
fn redo(edit contents: List<u8>, start: Size, end: Size, bytes: [u8]) {
  if start < end { contents.grow_to(end, 0) }
  write_into(edit contents, start, bytes.first_items(end - start))
}

fn write_into(edit contents: List<u8>, offset: Size, bytes: [u8]) {
  if offset == contents.size { return contents.extend(bytes) }
  if bytes.is_empty() { return }
  contents.grow_to(offset + bytes.size, 0)
  contents[offset..offset + bytes.size].copy_from(bytes)
}

fn choose_fate(edit rng: random.Rng) -> Fate { Fate.all[rng.below(Fate.all.size)] }
