import ../drive { DriveFailed }
import ../simulated_disk { SimulatedDisk }
import ./pager { Place }

const first_table = PageTable { geometry: Geometry { page_size: 128 } }

const second_table = PageTable {
  geometry: Geometry { page_size: 128 },
  places: [Place { side: 0, checksum: 7 }],
  free: [0],
}

// What the drive should hold after each number of steps.
const states: List<(PageTable, List<List<u8>>)> = [
  (first_table, []),
  (first_table, [[1]]),
  (second_table, []),
  (second_table, [[2]]),
]

fn Recovered.actions(self) -> List<List<u8>> {
  var actions = List<List<u8>>()
  @for_each_action(action => actions.push(action))
  actions
}

fn ActionLog.append_bytes(edit self, action: [u8]) {
  var draft = Draft.of(action)
  @append(edit draft)
}

fn recover(edit disk: SimulatedDisk) -> (PageTable, List<List<u8>>) {
  found = with Drive = edit disk { ActionLog.recover(128, 1) }
  (found.table, found.actions())
}

// Counts in `done` the steps that returned.
fn run_steps(edit disk: SimulatedDisk, edit done: Int) {
  with Drive = edit disk {
    var log = ActionLog.recover(128, 1).log
    log.append_bytes([1])
    done += 1
    log.restart(second_table, none, 1)
    done += 1
    log.append_bytes([2])
    done += 1
  }
}

test "wherever the power fails, a step happened whole or not at all" {
  operations = each(0..=26)
  for seed in 0..30 {
    var disk = SimulatedDisk.new(), done = 0
    disk.stop_after(operations)
    run_steps(edit disk, edit done) catch _ {}
    disk.cut_power(seed)
    expect states[done..].first_items(2).has(recover(edit disk))
    if operations == 26 { expect done == 3 }
  }
}

test "what one recovery saw, a later power cut can't take back" {
  operations = each(0..=26)
  for seed in 0..10 {
    var disk = SimulatedDisk.new(), done = 0
    disk.stop_after(operations)
    run_steps(edit disk, edit done) catch _ {}
    disk.resume()
    seen = recover(edit disk)
    disk.cut_power(seed)
    expect recover(edit disk) == seen
  }
}

test "a recovery that's cut short does no harm, even if it found unsynced writes" {
  (operations, recovery_operations) = (each(0..=26), each(0..=14))
  for seed in 0..20 {
    var disk = SimulatedDisk.new(), done = 0
    disk.stop_after(operations)
    run_steps(edit disk, edit done) catch _ {}
    disk.resume()
    disk.stop_after(recovery_operations)
    _ = recover(edit disk) catch DriveFailed(_) {}
    disk.cut_power(seed)
    expect states[done..].first_items(2).has(recover(edit disk))
  }
}

test "a torn tail is removed, and a new log carries on from there"
    with Drive = SimulatedDisk.new() {
  before = ActionLog.recover(128, 1)
  Drive.write(:even_log, before.log.extent.end, [u8(9); 40])
  var found = ActionLog.recover(128, 1)
  expect found.records.torn_size == 40
  Drive.cut_power(each(0..10))
  expect Drive.size(:even_log) == before.log.extent.end
  expect not found.log.takes_actions()
  found.log.restart(first_table, none, 1)
  found.log.append_bytes([5])
  again = ActionLog.recover(128, 1)
  expect again.actions() == [[5]] and again.records.torn_size == 0
}

test "a checkpoint survives a torn truncation, however much of the old log that leaves"
    with Drive = SimulatedDisk.new() {
  var log = ActionLog.recover(128, 1).log
  for action in 1..=3 { log.append_bytes([u8(action)]) }
  old_log = copy Drive.contents(:even_log)
  log.restart(second_table, none, 1)
  for left in 0..=old_log.size {
    Drive.write(:even_log, 0, old_log[..left])
    found = ActionLog.recover(128, 1)
    expect found.table == second_table and found.actions() == [] and Drive.size(:even_log) == 0
  }
}

test "a drive whose only checkpoint is damaged isn't taken for a blank one" {
  var disk = SimulatedDisk.new()
  with Drive = edit disk {
    var log = ActionLog.recover(128, 1).log
    log.restart(second_table, none, 1)
  }

  disk.cut_power(each(0..10))
  disk.damage(:odd_log, 20, 1)
  expect recover(edit disk) fails Damage.no_checkpoint
}
