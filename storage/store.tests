import ../simulated_disk { SimulatedDisk }
import ./edits { Spot }
import ./branch { Child }

const tiny = Options { page_size: 128, cache_pages: 1, log_limit: 20 }

fn Store.second_page(self) -> PageId { u32(@pager.geometry.cells_per_block()) }

// Two branches have one count each. A difference that was replayed twice, or without its partner,
// would leave them unequal.
fn Store.bump_both(edit self) {
  @act((edit store) => {
    if store.pager.page_count() == 0 {
      for page in [u32(0), store.second_page()] {
        store.perform(:allocate(1))
        store.perform(:insert_child(Spot { page, slot: 0 }, Child { key: 0, page, count: 0 }))
      }
    }

    for page in [u32(0), store.second_page()] { store.perform(:recount(Spot { page, slot: 0 }, 1)) }
  })
}

fn Store.counts(edit self) -> (Int, Int) {
  if @pager.page_count() == 0 {
    (0, 0)
  } else {
    (branch.count_at(@page(0), 0), branch.count_at(@page(@second_page()), 0))
  }
}

test "wherever the power fails, each difference is applied exactly once" {
  operations = each(0..=120)
  for seed in 0..8 {
    var disk = SimulatedDisk.new(), saved = 0
    disk.stop_after(operations)
    with Drive = edit disk {
      {
        var store = Store.open(tiny)
        for _ in 0..7 {
          store.bump_both()
          saved += 1
        }
      } catch DriveFailed(_) {}
    }

    disk.cut_power(seed)
    with Drive = edit disk {
      var store = Store.open(tiny)
      expect [(saved, saved), (saved + 1, saved + 1)].has(store.counts())
    }

    if operations == 120 { expect saved == 7 }
  }
}

test "a checkpoint leaves nothing to replay" with Drive = SimulatedDisk.new() {
  var store = Store.open(Options {})
  for _ in 0..3 { store.bump_both() }
  store = Store.open(Options {})
  expect store.recovery == Recovery { actions_replayed: 3, torn_bytes_dropped: 0 }
  store.checkpoint()
  store = Store.open(Options {})
  expect store.recovery.actions_replayed == 0 and store.counts() == (3, 3)
}

test "anchors are kept by the log, and then by each checkpoint" with Drive = SimulatedDisk.new() {
  var store = Store.open(Options {})
  expect store.anchors is none
  store.act((edit acting) => acting.anchor((16, 300)))
  for _ in 0..3 {
    store = Store.open(Options {})
    expect store.anchors is some((16, 300))
    store.checkpoint()
  }
}

test "the log stays near its limit" with Drive = SimulatedDisk.new() {
  var store = Store.open(Options { log_limit: 100 })
  for _ in 0..50 {
    store.bump_both()
    expect store.log.size() < 100 + 24
  }
}

test "after a failed action, the store has to be opened again" {
  var disk = SimulatedDisk.new()
  var store = with Drive = edit disk { Store.open(tiny) }
  disk.stop_after(0)
  with Drive = edit disk { expect store.bump_both() fails DriveFailed {} }
  disk.resume()
  with Drive = edit disk {
    expect store.bump_both() fails MustReopen {}
    expect store.checkpoint() fails MustReopen {}
  }
}

test "opening a drive again shuts out the earlier store" with Drive = SimulatedDisk.new() {
  var first = Store.open(tiny), second = Store.open(tiny)
  expect first.bump_both() fails MustReopen {}
  expect second.bump_both() succeeds
}
