import random

fn all_keys(page: [u8]) -> List<TreeKey> { keys(page, 0, size_of(page)) }

expect sure_capacity(4096) == 341

test "a leaf agrees with a sorted list" (toggled: List<TreeKey>, probe: TreeKey) {
  var page = [u8(0); 128], model = List<TreeKey>()
  for key in toggled {
    if model.find(key) is some(slot) {
      remove(edit page, slots_through(page, key) - 1, 1)
      model.remove(slot)
    } else if model.size < 10 {
      insert(edit page, slots_through(page, key), key)
      model = (model + [key]).sorted()
    }

    expect all_keys(page) == model and has_room(page, probe) == (model.size < 10)
    expect slots_through(page, probe) == model.count(each => each <= probe)
  }
}

// Makes keys whose two parts each stay near a base, which may be at either end of its range.
type Cluster { cut: Int, bases: [i128; 2], bits: [Int; 2] }

fn Cluster.new(edit rng: random.Rng) -> Cluster {
  bases = [i128(0), i128(u64.max_value()) - 40, i128(rng.next())]
  Cluster {
    cut: 32 * rng.between(1, 2),
    bases: [bases[rng.below(3)], bases[rng.below(3)]],
    bits: [rng.below(2) * rng.below(40), rng.below(65)],
  }
}

fn Cluster.key(self, edit rng: random.Rng) -> TreeKey {
  parts = List.filled_by(2, part => {
    bits = if rng.chance(0.01) { rng.below(65) } else { @bits[part] }
    @bases[part] + i128(rng.next()) % (i128(1) << bits)
  })

  ((parts[0] % (i128(1) << (96 - @cut))) << @cut) + parts[1] % (i128(1) << @cut)
}

test "a packed leaf agrees with a sorted list" (seed: Int) {
  var rng = random.new(seed), model = List<TreeKey>()
  var page = List.filled(rng.between(129, 200), u8(0))
  cluster = Cluster.new(edit rng)
  for _ in 0..150 {
    key = cluster.key(edit rng)
    slot = model.count(each => each <= key)
    expect slots_through(page, key) == slot
    if model.has(key) or (slot > 0 and rng.chance(0.2)) {
      remove(edit page, slot - 1, 1)
      model.remove(slot - 1)
    } else if slot > 0 and rng.chance(0.3) and has_room(page, key, 1) {
      set_key(edit page, slot - 1, key)
      model[slot - 1] = key
    } else if has_room(page, key) {
      insert(edit page, slot, key)
      model.insert(slot, key)
    } else {
      expect model.size >= sure_capacity(page.size)
    }

    expect all_keys(page) == model
  }

  for slot, key in model {
    expect key_at(page, slot) == key and slots_through(page, key) == slot + 1
    if key > 0 { expect slots_through(page, key - 1) == slot }
  }
}

test "scattered twelve-digit numbers take five bytes each, in either tree" {
  by_number = List.filled_by(80, n => TreeKey((i128(2027_0000_0000 + n * 450_000) << 32) + n * 5))
  by_score = List.filled_by(80, n => TreeKey((i128(220) << 64) + 2027_0000_0000 + n * 90_000_000))
  expect capacity(512, packing_for(512, each(by_number, by_score))) == 98
}
