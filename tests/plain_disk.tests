// The plain version of the simulated disk, which keeps a second copy of each area as it was at the
// last sync. The real one has to do just the same, seed for seed.

import random
import ../drive { Area, Drive, DriveFailed }
import ../simulated_disk { SimulatedDisk, Usage }

// A power cut decides the fate of each sector of a write separately.
const sector_size = 512

type Unsynced = written(Area, Size, Size) | truncated(Area, Size)
type Fate = kept | lost | torn

type PlainDisk {
  visible: [List<u8>; 3] = [[], [], []],  // This is what reads see, for each area.
  durable: [List<u8>; 3] = [[], [], []],  // This is how each area was at the last sync.
  unsynced: List<Unsynced> = [],
  session: Int = 0,
  operations_left: Size? = none,
  is_stopped: Bool = false,
  usage: Usage = Usage {},
}

fn PlainDisk.new() -> PlainDisk { PlainDisk {} }

// Lets this many more operations succeed. The next is interrupted, and the rest fail, until resume
// or cut_power is called.
fn PlainDisk.stop_after(edit self, operations: Size) { @operations_left = operations }

// Carries on with nothing lost, as after a loose cable. What wasn't synced is still at risk.
fn PlainDisk.resume(edit self) {
  @operations_left = none
  @is_stopped = false
}

// Cuts the power and restores it. The seed chooses how much of what wasn't synced survives.
fn PlainDisk.cut_power(edit self, seed: Int) {
  var rng = random.new(seed)

  // If each sector always had a fate of its own, a long write would hardly ever survive whole.
  shared_fate = if rng.chance(0.5) { some(choose_fate(edit rng)) } else { none }
  for change in @unsynced.take() {
    match change {
      :written(area, start, end) => {
        var at = start
        while at < end {
          sector_end = min(end, (at + 1).round_up(sector_size))
          match shared_fate else { choose_fate(edit rng) } {
            :kept => @persist(area, at, sector_end)
            :lost => {}
            :torn => {
              tear = at + rng.below(sector_end - at)
              @persist(area, at, tear)
              write_into(edit @durable[Int(area)], tear, rng.bytes(sector_end - tear))
            }
          }

          at = sector_end
        }
      }
      :truncated(area, size) => if (shared_fate else { choose_fate(edit rng) }) == :kept {
        @durable[Int(area)].truncate(size)
      }
    }
  }

  @visible = @durable
  @session += 1
  @resume()
}

fn PlainDisk.contents(self, area: Area) -> [u8] { @visible[Int(area)] }

// Flips the bits of one stored byte that are set in the mask, as a decaying disk might.
fn PlainDisk.damage(edit self, area: Area, offset: Size, mask: u8) {
  require offset < @contents(area).size

  @visible[Int(area)][offset] ^= mask
  if edit @durable[Int(area)].get(offset) is some(byte) { byte ^= mask }
}

PlainDisk is Drive {
  fn start_session(edit self) -> Int fails DriveFailed {
    @finish_operation()
    @session += 1
    @session
  }

  fn is_in_session(self, session: Int) -> Bool { session == @session }

  fn size(edit self, area: Area) -> Size fails DriveFailed {
    @finish_operation()
    @contents(area).size
  }

  fn read(edit self, area: Area, offset: Size, edit buffer: [u8]) fails DriveFailed {
    @finish_operation()
    @usage.reads += 1
    contents = @contents(area)
    stored = contents[min(offset, contents.size)..].first_items(buffer.size)
    buffer[..stored.size].copy_from(stored)
    buffer[stored.size..].fill(0)
  }

  fn write(edit self, area: Area, offset: Size, bytes: [u8]) fails DriveFailed {
    if @is_stopped { fail DriveFailed {} }
    write_into(edit @visible[Int(area)], offset, bytes)
    @unsynced.push(:written(area, offset, offset + bytes.size))
    @usage.writes += 1
    @usage.bytes_written += bytes.size
    @finish_operation()
  }

  fn truncate(edit self, area: Area, size: Size) fails DriveFailed {
    if @is_stopped { fail DriveFailed {} }
    @visible[Int(area)].truncate(size)
    @unsynced.push(:truncated(area, size))
    @finish_operation()
  }

  fn sync(edit self) fails DriveFailed {
    @finish_operation()
    @usage.syncs += 1
    @durable = @visible
    @unsynced.clear()
  }
}

fn PlainDisk.finish_operation(edit self) fails DriveFailed {
  if @operations_left is some(left) {
    if left == 0 { @is_stopped = true } else { @operations_left = left - 1 }
  }

  if @is_stopped { fail DriveFailed {} }
}

// Makes a range durable. A part that has since been truncated still lengthens the area.
fn PlainDisk.persist(edit self, area: Area, start: Size, end: Size) {
  if start < end { @durable[Int(area)].grow_to(end, 0) }
  visible = @visible[Int(area)]
  if start < visible.size {
    write_into(edit @durable[Int(area)], start, visible[start..min(end, visible.size)])
  }
}

fn write_into(edit contents: List<u8>, offset: Size, bytes: [u8]) {
  if bytes.is_empty() { return }
  contents.grow_to(offset + bytes.size, 0)
  contents[offset..offset + bytes.size].copy_from(bytes)
}

fn choose_fate(edit rng: random.Rng) -> Fate { Fate.all[rng.below(Fate.all.size)] }

// Makes one random call of the drive, and returns whether it succeeded.
fn any_call(seed: Int) -> Bool {
  var rng = random.new(seed)
  (area, offset) = (Area.all[rng.below(2)], rng.below(1500))
  {
    match rng.below(6) {
      0 => Drive.sync()
      1 => Drive.truncate(area, offset * rng.below(2))
      else => Drive.write(area, offset, rng.bytes(rng.below(4) * rng.below(300)))
    }
  } catch DriveFailed(_) {
    return false
  }

  true
}

test "the simulated disk agrees with the plain one" (seed: Int) {
  var disk = SimulatedDisk.new(), plain = PlainDisk.new(), rng = random.new(seed)
  for _ in 0..100 {
    n = rng.below(1 << 32)
    match rng.below(16) {
      0 | 1 => {
        disk.cut_power(n)
        plain.cut_power(n)
      }
      2 => {
        disk.stop_after(n % 5)
        plain.stop_after(n % 5)
      }
      3 => {
        disk.resume()
        plain.resume()
      }
      4 | 5 => if n % 1500 < plain.contents(:pages).size {
        disk.damage(:pages, n % 1500, 0x21)
        plain.damage(:pages, n % 1500, 0x21)
      }
      else => {
        has_succeeded = with Drive = edit disk { any_call(n) }
        expect has_succeeded == with Drive = edit plain { any_call(n) }
      }
    }

    expect disk.usage == plain.usage
    for area in Area.all { expect disk.contents(area) == plain.contents(area) }
  }
}
