import ../drive { Drive }
import ../simulated_disk { SimulatedDisk }
import ./geometry { Geometry }
import ./page { size_of }
import ./pager { PageTable }

fn encoded(edits: [Edit]) -> List<u8> {
  var out = Draft.of([])
  for each_edit in edits { each_edit.encode(edit out) }
  copy out.body()
}

fn decoded(action: [u8]) -> List<Edit> {
  var edits = List<Edit>()
  for_each_edit(action, found => edits.push(found))
  edits
}

test "edits read back as they were written" (edits: List<Edit>) {
  expect decoded(encoded(edits)) == edits
}

test "an edit that's cut short is refused" (whole: Edit) {
  bytes = encoded([whole])
  for size in 1..bytes.size { expect decoded(bytes[..size]) fails Damage.malformed_record }
}

test "an unknown tag, or a number out of range, is refused" {
  expect decoded([9]) fails Damage.malformed_record
  expect decoded([0, 33]) fails Damage.malformed_record
  expect decoded([1, 0x80, 0x80, 0x80, 0x80, 0x10]) fails Damage.malformed_record
  expect decoded([6, 0, 0x80, 0x80, 4]) fails Damage.malformed_record
}

test "a count's difference takes a few bytes" {
  expect encoded([:recount(Spot { page: 1, slot: 3 }, -1)]) == [7, 1, 3, 1]
  expect encoded([:recount(Spot { page: 16_000, slot: 169 }, 1)]).size == 6
}

test "entries move between pages, even with room for only one in the cache"
    with Drive = SimulatedDisk.new() {
  var pager = Pager.new(PageTable { geometry: Geometry { page_size: 128 } }, 1)
  edits: List<Edit> = [
    :allocate(0),
    :allocate(0),
    :insert_key(Spot { page: 0, slot: 0 }, 30),
    :insert_key(Spot { page: 0, slot: 0 }, 20),
    :insert_key(Spot { page: 0, slot: 0 }, 10),
    :move(Spot { page: 0, slot: 1 }, 2, Spot { page: 1, slot: 0 }),
    :remove(Spot { page: 1, slot: 0 }),
  ]

  var model = Model.new()
  for each_edit in edits { each_edit.apply(edit pager, edit model) }
  expect size_of(pager.page(0)) == 1 and leaf.key_at(pager.page(0), 0) == 10
  expect size_of(pager.page(1)) == 1 and leaf.key_at(pager.page(1), 0) == 30
}
