fn Page.keys(self) -> List<TreeKey> { List.filled_by(@size(), slot => @key(slot)) }

fn Page.children(self) -> List<Child> {
  List.filled_by(@size(), slot => Child {
    key: @key(slot),
    page: @child(slot),
    count: @count(slot),
  })
}

test "a page of 4 KiB holds 341 keys or 170 children" {
  var page = Page.new(4096)
  expect page.capacity() == 341
  page.reset(1)
  expect page.capacity() == 170
}

test "a leaf agrees with a sorted list" (keys: List<TreeKey>, probe: TreeKey) {
  var page = Page.new(128), model = List<TreeKey>()
  for key in keys {
    if model.find(key) is some(slot) {
      page.remove(page.slots_through(key) - 1, 1)
      model.remove(slot)
    } else if model.size < 10 {
      page.insert_key(page.slots_through(key), key)
      model = (model + [key]).sorted()
    }

    expect page.keys() == model and page.total() == model.size
    expect page.is_full() == (model.size == 10) and page.is_sparse() == (model.size < 3)
    expect page.slots_through(probe) == model.count(each => each <= probe)
  }
}

fn branch(children: [Child]) -> Page {
  var page = Page.new(128)
  page.reset(1)
  for child in reverse children { page.insert_child(0, child) }
  page
}

const low = Child { key: 0, page: 7, count: 10 }
const middle = Child { key: 50, page: 0xffff_ffff, count: 1 << 40 }
const high = Child { key: 1 << 95, page: 9, count: 3 }

test "a branch adds up the counts before a slot" {
  var page = branch([low, middle, high])
  page.add_to_count(0, -1)
  expect page.count_before(0) == 0 and page.count_before(1) == 9
  expect page.total() == (1 << 40) + 12
}

test "entries keep their children and counts when they move" {
  var from = branch([low, middle, high]), to = branch([low, high])
  to.paste(1, from.entries(1, 2))
  from.remove(0, 2)
  expect to.children() == [low, middle, high, high] and from.children() == [high]
}
