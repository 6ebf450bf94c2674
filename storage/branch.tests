import random

fn all_children(page: [u8]) -> List<Child> { children(page, 0, size_of(page)) }

fn branch_of(entries: [Child], page_size: Size = 128) -> List<u8> {
  var page = List.filled(page_size, u8(0))
  reset(edit page, 1)
  for child in reverse entries { paste(edit page, 0, [child]) }
  page
}

const low = Child { key: 0, page: 7, count: 10 }
const middle = Child { key: 50, page: 0xffff_ffff, count: 1 << 40 }
const high = Child { key: 1 << 95, page: 9, count: 3 }

expect capacity(4096) == 170

test "a branch adds up the counts before a slot" {
  var page = branch_of([low, middle, high])
  add_to_count(edit page, 0, -1)
  expect count_before(page, 0) == 0 and count_before(page, 1) == 9
  expect total(page) == (1 << 40) + 12
}

test "entries keep their children and counts when they move" {
  var from = branch_of([low, middle, high]), to = branch_of([low, high])
  paste(edit to, 1, children(from, 1, 2))
  remove(edit from, 0, 2)
  expect all_children(to) == [low, middle, high, high] and all_children(from) == [high]
}

fn expect_searches(keys: [TreeKey], probe: TreeKey, ruler: Ruler) {
  sorted = Set.of(keys.first_items(169) + [0]).keys().sorted()
  entries = sorted.map(key => Child { key, page: 0, count: 1 + Int(key % 7) * Int(key % 5) })
  page = branch_of(entries, 4096)
  expect slot_of_key(page, probe, ruler) == sorted.count(key => key <= probe) - 1
  var position = 0
  for slot, child in entries {
    expect slot_of_key(page, child.key, ruler) == slot and slot_of_position(page, position) == slot
    if slot > 0 { expect slot_of_key(page, child.key - 1, ruler) == slot - 1 }
    position += child.count
    expect slot_of_position(page, position - 1) == slot
  }
}

test "a branch finds any key or position, whatever its ruler says" (
  keys: List<TreeKey>,
  probe: TreeKey,
  ruler: Ruler,
) {
  expect_searches(keys, probe, ruler)
}

// Most guesses are close enough, and some miss on either side.
test "a branch finds keys that are spread over a few tops" (seed: Int) {
  var rng = random.new(seed), ruler = Ruler {}
  keys = List.filled_by(
    rng.between(1, 170),
    _ => TreeKey((i128(rng.below(3)) << 64) + rng.below(1 << 40)),
  )
  for key in keys { ruler.show(key) }
  expect_searches(keys, keys[0] + 1, ruler)
}
