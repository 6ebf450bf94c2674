import ../simulated_disk { SimulatedDisk }
import ./key { TreeKey }

fn Pager.add_page(edit self, key: TreeKey) -> PageId {
  id = @next_page()
  @allocate(0)
  leaf.insert(edit @page_to_edit(id), 0, key)
  id
}

fn Pager.first_keys(edit self, ids: [PageId]) -> List<TreeKey> {
  ids.map(id => leaf.key_at(@page(id), 0))
}

const no_pages = PageTable { page_size: 128 }

type Step = add(u8) | change(u8, u8) | release(u8) | checkpoint
type SmallCache = Int where 1 <= it <= 4

test "pages read back, and a power cut leaves those of the last checkpoint" (
  steps: List<Step>,
  cache_size: SmallCache,
  seed: Int,
) {
  var disk = SimulatedDisk.new(), model = Map<PageId, TreeKey>()
  var saved_table = no_pages, saved_model = Map<PageId, TreeKey>()
  with Drive = edit disk {
    var pager = Pager.new(no_pages, cache_size)
    for step in steps {
      match step {
        :add(key) => expect model.put(pager.add_page(key), key) is none
        :change(pick, key) => if model.keys().get(pick % 4) is some(id) {
          leaf.set_key(edit pager.page_to_edit(id), 0, key)
          model[id] = key
        }
        :release(pick) => if model.keys().get(pick % 4) is some(id) {
          pager.release(id)
          model.swap_remove(id)
        }
        :checkpoint => {
          (saved_table, saved_model) = (pager.flush(), model)
          Drive.sync()
          pager.mark_saved()
        }
      }

      expect pager.first_keys(model.keys()) == model.values()
      expect pager.frames.size <= cache_size
      expect pager.page_count() == model.size + pager.free.size
    }
  }

  disk.cut_power(seed)
  with Drive = edit disk {
    var pager = Pager.new(saved_table, cache_size)
    expect pager.first_keys(saved_model.keys()) == saved_model.values()
  }
}

test "a cached page isn't read again" {
  var disk = SimulatedDisk.new()
  with Drive = edit disk {
    var writer = Pager.new(no_pages, 2)
    ids = [writer.add_page(5), writer.add_page(6)]
    var reader = Pager.new(writer.flush(), 2)
    for _ in 0..3 { expect reader.first_keys(ids) == [5, 6] }
  }

  expect disk.usage.reads == 2
}

test "an eviction that fails loses nothing" (operations: SmallCache) {
  var disk = SimulatedDisk.new(), pager = Pager.new(no_pages, 1)
  ids = with Drive = edit disk { [pager.add_page(5), pager.add_page(6), pager.add_page(7)] }
  disk.stop_after(operations - 1)
  with Drive = edit disk { expect pager.first_keys(ids) fails DriveFailed {} }
  disk.resume()
  with Drive = edit disk { expect pager.first_keys(ids) == [5, 6, 7] }
}

test "a damaged page is refused each time" {
  var disk = SimulatedDisk.new(), pager = Pager.new(no_pages, 1)
  ids = with Drive = edit disk { [pager.add_page(5), pager.add_page(6)] }
  disk.damage(:pages, each(0..128), 1)
  with Drive = edit disk {
    for _ in 0..2 { expect pager.first_keys(ids) fails Damage.bad_checksum(0) }
    expect pager.first_keys(ids[1..]) == [6]
  }
}
