import random
import ../simulated_disk { SimulatedDisk }
import ./key { TreeKey }
import ./page { header_size, level_of, size_of }

// Either way the page is a leaf, but a level above 0 makes it large, as a root is.
fn Pager.add_page(edit self, key: TreeKey, level: Level = 0) -> PageId {
  id = @next_page(level)
  @allocate(level)
  @reset(id, 0)
  leaf.insert(edit @page_to_edit(id), 0, key)
  id
}

fn Pager.first_keys(edit self, ids: [PageId]) -> List<TreeKey> {
  ids.map(id => leaf.key_at(@page(id), 0))
}

const no_pages = PageTable { geometry: Geometry { page_size: 128 } }

type Step = add(u8) | change(u8, u8) | release(u8) | checkpoint
type SmallCache = Int where 1 <= it <= 4

test "pages read back, and a power cut leaves those of the last checkpoint" (
  steps: List<Step>,
  cache_size: SmallCache,
  seed: Int,
) {
  geometry = Geometry.for_blank_drive(each(128, 512, 1024))
  var disk = SimulatedDisk.new(), model = Map<PageId, TreeKey>()
  var saved_table = PageTable { geometry }, saved_model = Map<PageId, TreeKey>()
  with Drive = edit disk {
    var pager = Pager.new(saved_table, cache_size)
    for step in steps {
      match step {
        :add(key) => expect model.put(pager.add_page(key, Int(key % 4 == 1)), key) is none
        :change(pick, key) => if model.keys().get(pick % 4) is some(id) {
          leaf.set_key(edit pager.page_to_edit(id), 0, key)
          model[id] = key
        }
        :release(pick) => if model.keys().get(pick % 4) is some(id) {
          pager.release(id)
          model.swap_remove(id)
        }
        :checkpoint => {
          (saved_table, saved_model) = (pager.flush(), model)
          Drive.sync()
          pager.mark_saved(proof_only(saved_table))
        }
      }

      expect pager.first_keys(model.keys()) == model.values()
      expect pager.memory.size <= cache_size * geometry.page_size
      expect pager.page_count()
        == (model.keys() + pager.free_pages()).sum(id => Int(pager.cells_of(id)))
    }
  }

  disk.cut_power(seed)
  with Drive = edit disk {
    var pager = Pager.new(saved_table, cache_size)
    expect pager.first_keys(saved_model.keys()) == saved_model.values()
  }
}

// The proofs about whole trees assume this of the pager (model.stet).
test "a page is lent just as it was left, and a new or reset one is empty" (
  cache_size: SmallCache,
  seed: Int,
) with Drive = SimulatedDisk.new() {
  geometry = Geometry.for_blank_drive(each(128, 1001, 4096))
  var pager = Pager.new(PageTable { geometry }, cache_size), rng = random.new(seed)
  var left = Map<PageId, List<u8>>()
  for _ in 0..200 {
    id = rng.choice(left.keys()) else 0
    match if left.is_empty() { 0 } else { rng.below(8) } {
      0 | 1 => {
        level = rng.below(2)
        fresh = pager.allocate(level)
        expect left.put(fresh, pager.empty_page(fresh, level)) is none
      }
      2 => {
        level = if pager.is_small(id) { 0 } else { rng.below(3) }
        pager.reset(id, level)
        left[id] = pager.empty_page(id, level)
      }
      3 => {
        edit bytes = pager.page_to_edit(id)
        expect bytes == left[id]
        bytes[header_size + rng.below(bytes.size - header_size)..].fill(u8(rng.below(256)))
        left[id] = copy bytes
      }
      4 => {
        pager.release(id)
        left.swap_remove(id)
      }
      5 => pager.read_ahead(u32(rng.below(pager.page_count() + 1)))
      6 if rng.chance(0.2) => {
        table = pager.flush()
        pager.mark_saved(proof_only(table))
      }
      else => expect pager.page(id) == left[id]
    }
  }

  for id, bytes in left { expect pager.page(id) == bytes }
}

fn Pager.empty_page(edit self, id: PageId, level: Level) -> List<u8> {
  bytes = copy @page(id)
  expect level_of(bytes) == level and size_of(bytes) == 0
  bytes
}

test "a cached page isn't read again" {
  var disk = SimulatedDisk.new()
  with Drive = edit disk {
    var writer = Pager.new(no_pages, 2)
    ids = [writer.add_page(5), writer.add_page(6)]
    var reader = Pager.new(writer.flush(), 2)
    for _ in 0..3 { expect reader.first_keys(ids) == [5, 6] }
  }

  expect disk.usage.reads == 2
}

test "an eviction that fails loses nothing" (operations: SmallCache) {
  var disk = SimulatedDisk.new(), pager = Pager.new(no_pages, 1)
  ids = with Drive = edit disk { [pager.add_page(5), pager.add_page(6), pager.add_page(7)] }
  disk.stop_after(operations - 1)
  with Drive = edit disk { expect pager.first_keys(ids) fails DriveFailed {} }
  disk.resume()
  with Drive = edit disk { expect pager.first_keys(ids) == [5, 6, 7] }
}

test "a damaged page is refused each time" {
  var disk = SimulatedDisk.new(), pager = Pager.new(no_pages, 1)
  ids = with Drive = edit disk { [pager.add_page(5), pager.add_page(6)] }
  disk.damage(:pages, each(0..128), 1)
  with Drive = edit disk {
    for _ in 0..2 { expect pager.first_keys(ids) fails Damage.bad_checksum(0) }
    expect pager.first_keys(ids[1..]) == [6]
  }
}

// Returns a pager with an empty cache of 32 cells, whose drive has this many small leaves.
fn small_leaves(count: Size) -> Pager {
  var writer = Pager.new(PageTable { geometry: Geometry.for_blank_drive(4096) }, 4)
  for key in 0..count { _ = writer.add_page(key) }
  Pager.new(writer.flush(), 4)
}

test "a page that's read ahead is checked when it's used" with Drive = SimulatedDisk.new() {
  var pager = small_leaves(2)
  Drive.damage(:pages, 511, 1)
  pager.read_ahead(0)
  pager.read_ahead(1)
  expect pager.first_keys([1]) == [1] and Drive.usage.reads == 2
  for _ in 0..2 { expect pager.first_keys([0]) fails Damage.bad_checksum(0) }
}

test "leaves that keep missing a full cache settle in it" with Drive = SimulatedDisk.new() {
  var pager = small_leaves(64)
  _ = pager.first_keys(List.filled_by(32, id => u32(id)))
  busy = List.filled_by(24, id => u32(32 + id))
  for _ in 0..50 { _ = pager.first_keys(busy) }
  reads = Drive.usage.reads
  _ = pager.first_keys(busy)
  expect Drive.usage.reads == reads
}
