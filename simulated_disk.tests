test "reads see earlier writes, and zeros elsewhere" {
  var disk = SimulatedDisk.new(), buffer = [u8(9); 6]
  with Drive = edit disk {
    Drive.write(:pages, 2, [1, 2])
    Drive.read(:pages, 0, edit buffer)
    expect Drive.size(:pages) == 4 and Drive.size(:odd_log) == 0
  }

  expect buffer == [0, 0, 1, 2, 0, 0]
  expect disk.usage == Usage { reads: 1, writes: 1, bytes_written: 2, syncs: 0 }
}

type Step = write(u8, List<u8>) | truncate(u8) | sync

test "a power cut after a sync loses nothing" (steps: List<Step>, seed: Int) {
  var disk = SimulatedDisk.new()
  with Drive = edit disk {
    for step in steps {
      match step {
        :write(offset, bytes) => Drive.write(:pages, offset, bytes)
        :truncate(size) => Drive.truncate(:pages, size)
        :sync => Drive.sync()
      }
    }

    Drive.sync()
  }

  synced = copy disk.contents(:pages)
  disk.cut_power(seed)
  expect disk.contents(:pages) == synced
}

test "an unsynced write may be kept, lost, reordered or torn, but harms no other bytes" {
  var outcomes = Set<Text>()
  for seed in 0..200 {
    var disk = SimulatedDisk.new()
    with Drive = edit disk {
      Drive.write(:pages, 0, [u8(1); 1024])
      Drive.sync()
      Drive.write(:pages, 500, [u8(2); 24])
    }

    disk.cut_power(seed)
    bytes = disk.contents(:pages)
    expect bytes[..500] == [u8(1); 500] and bytes[524..] == [u8(1); 500]
    outcomes.add("{fate_of(bytes[500..512])} {fate_of(bytes[512..524])}")
  }

  expect outcomes.size == 9
}

fn fate_of(bytes: [u8]) -> Fate {
  if bytes.all(byte => byte == 2) {
    :kept
  } else if bytes.all(byte => byte == 1) {
    :lost
  } else {
    :torn
  }
}

test "an unsynced truncation may be kept or lost" {
  var sizes = Set<Int>()
  for seed in 0..20 {
    var disk = SimulatedDisk.new()
    with Drive = edit disk {
      Drive.write(:even_log, 0, [1, 2, 3])
      Drive.sync()
      Drive.truncate(:even_log, 1)
    }

    disk.cut_power(seed)
    sizes.add(disk.contents(:even_log).size)
  }

  expect sizes == Set.of([1, 3])
}

test "a stopped disk takes the interrupted write, and nothing more until it resumes" {
  var disk = SimulatedDisk.new()
  disk.stop_after(1)
  with Drive = edit disk {
    Drive.write(:pages, 0, [1])
    expect Drive.write(:pages, 1, [2]) fails DriveFailed {}
    expect Drive.write(:pages, 2, [3]) fails DriveFailed {}
    expect Drive.sync() fails DriveFailed {}
  }

  disk.resume()
  with Drive = edit disk { expect Drive.size(:pages) == 2 }
}

test "a session ends when another starts, or the power is cut" {
  var disk = SimulatedDisk.new()
  (first, second) = with Drive = edit disk { (Drive.start_session(), Drive.start_session()) }
  with Drive = edit disk {
    expect Drive.is_in_session(second) and not Drive.is_in_session(first)
  }

  disk.cut_power(0)
  with Drive = edit disk { expect not Drive.is_in_session(second) }
}

test "damage outlasts a power cut" {
  var disk = SimulatedDisk.new()
  with Drive = edit disk {
    Drive.write(:pages, 0, [1, 2])
    Drive.sync()
  }

  disk.damage(:pages, 1, 0x80)
  disk.cut_power(0)
  expect disk.contents(:pages) == [1, 0x82]
}

test "a write that's then truncated leaves the gap before it" {
  var disk = SimulatedDisk.new()
  with Drive = edit disk {
    Drive.write(:pages, 1, [7])
    Drive.truncate(:pages, 1)
    Drive.sync()
  }

  disk.cut_power(0)
  expect disk.contents(:pages) == [0]
}
