fn all_keys(page: [u8]) -> List<TreeKey> { keys(page, 0, size_of(page)) }

expect sure_capacity(4096) == 341

test "a leaf agrees with a sorted list" (toggled: List<TreeKey>, probe: TreeKey) {
  var page = [u8(0); 128], model = List<TreeKey>()
  for key in toggled {
    if model.find(key) is some(slot) {
      remove(edit page, slots_through(page, key) - 1, 1)
      model.remove(slot)
    } else if model.size < 10 {
      insert(edit page, slots_through(page, key), key)
      model = (model + [key]).sorted()
    }

    expect all_keys(page) == model and is_full(page) == (model.size == 10)
    expect slots_through(page, probe) == model.count(each => each <= probe)
  }
}
