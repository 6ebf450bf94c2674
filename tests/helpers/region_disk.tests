// A drive that keeps each area as a region and a length, as one on a raw partition might.
// Truncating only lowers the length, so a torn write can show what was there before.

import random
import ../../drive { Area, Drive, DriveFailed }

data Write { offset: Size, bytes: List<u8> }

type Region {
  contents: List<u8> = [],  // This is what reads see.
  synced_size: Size = 0,
  history: List<Write> = [],  // This has all that ever became durable, oldest first.
  unsynced: List<Write> = [],
}

pub type RegionDisk {
  regions: [Region; 3] = [Region {}, Region {}, Region {}],
  session: Int = 0,
  syncs_left: Size? = none,
}

pub fn RegionDisk.new() -> RegionDisk { RegionDisk {} }

pub fn RegionDisk.contents(self, area: Area) -> [u8] { @regions[Int(area)].contents }

// Lets this many more syncs succeed. The rest fail, until the power is cut.
pub fn RegionDisk.stop_after_syncs(edit self, syncs: Size) { @syncs_left = syncs }

// Keeps each area's new length, but leaves each unsynced write's range as it was before.
pub fn RegionDisk.cut_stale(edit self) {
  for edit region in @regions { region.restart(region.contents.size) }
  (@session, @syncs_left) = (@session + 1, none)
}

// Leaves any length between the old one and the new, and any mix of bytes in each unsynced write's
// range. Those can land even where the length then hides them.
pub fn RegionDisk.cut_power(edit self, edit rng: random.Rng) {
  for edit region in @regions {
    rng.shuffle(edit region.unsynced)
    for write in region.unsynced { region.history.push(write.torn(region.history, edit rng)) }

    (was, now) = (region.synced_size, region.contents.size)
    region.restart([was, now, now, rng.between(min(was, now), max(was, now))][rng.below(4)])
  }

  (@session, @syncs_left) = (@session + 1, none)
}

pub RegionDisk is Drive {
  fn start_session(edit self) -> Int fails DriveFailed {
    @session += 1
    @session
  }

  fn is_in_session(self, session: Int) -> Bool { session == @session }

  fn size(edit self, area: Area) -> Size fails DriveFailed { @regions[Int(area)].contents.size }

  fn read(edit self, area: Area, offset: Size, edit buffer: [u8]) fails DriveFailed {
    buffer.fill(0)
    overlay(edit buffer, -offset, @regions[Int(area)].contents)
  }

  fn write(edit self, area: Area, offset: Size, bytes: [u8]) fails DriveFailed {
    edit region = @regions[Int(area)]
    region.contents.grow_to(offset + bytes.size, 0)
    overlay(edit region.contents, offset, bytes)
    region.unsynced.push(Write { offset, bytes })
  }

  fn truncate(edit self, area: Area, size: Size) fails DriveFailed {
    @regions[Int(area)].contents.truncate(size)
  }

  fn sync(edit self) fails DriveFailed {
    if @syncs_left is some(left) { @syncs_left = Size.of(left - 1) else fail DriveFailed {} }
    for edit region in @regions {
      region.history.append(region.unsynced.take())
      region.synced_size = region.contents.size
    }
  }
}

// Comes back from a power cut with this length, and with just the bytes that are durable.
fn Region.restart(edit self, size: Size) {
  @contents = bytes_after(@history, 0, size)
  @synced_size = size
  @unsynced.clear()
}

// Starts from one kind of bytes, and lays up to three runs of any kind over them.
fn Write.torn(self, history: [Write], edit rng: random.Rng) -> Write {
  var bytes = @any_kind_of_bytes(history, edit rng)
  for _ in 0..rng.below(2) * rng.between(1, 3) {
    start = rng.below(bytes.size + 1) * rng.below(2)
    end = rng.between(start, bytes.size)
    overlay(edit bytes, start, @any_kind_of_bytes(history, edit rng)[start..end])
  }

  Write { offset: @offset, bytes }
}

// Returns the write's own bytes, what its range held just before or at any time, zeros or noise.
fn Write.any_kind_of_bytes(self, history: [Write], edit rng: random.Rng) -> List<u8> {
  match rng.below(7) {
    0 | 1 => @bytes
    2 | 3 => bytes_after(history, @offset, @bytes.size)
    4 => bytes_after(history[..rng.between(0, history.size)], @offset, @bytes.size)
    5 => List.filled(@bytes.size, u8(0))
    else => rng.bytes(@bytes.size)
  }
}

// Returns what a range of a region held after these writes.
fn bytes_after(writes: [Write], offset: Size, size: Size) -> List<u8> {
  var bytes = List.filled(size, u8(0))
  for write in writes { overlay(edit bytes, write.offset - offset, write.bytes) }
  bytes
}

// Copies the bytes that fall inside the target, if the first goes at this offset.
fn overlay(edit target: [u8], offset: Int, bytes: [u8]) {
  (start, end) = (max(offset, 0), min(offset + bytes.size, target.size))
  if start < end {
    target[start..end].copy_from(bytes[start - offset..end - offset])
  }
}
