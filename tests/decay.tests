// A drive decays while the office is using it.

import random
import rankings { Applicant, Damage, Rankings }
import ../drive { Area, Drive, DriveFailed }
import ../simulated_disk { SimulatedDisk }
import ./helpers/clerk { Clerk, any_options }
import ./helpers/model { Model, read_back }
import ./helpers/samples { office_with }

with Drive = SimulatedDisk.new()

// Loading these leaves every page in the cache.
const the_thousand = List.filled_by(1000, number => Applicant { number, score: number % 400 })

fn log_end() -> Size { Drive.contents(:odd_log).size }

test "damage that runs over several saved corrections isn't taken for a torn write" {
  var office = office_with(the_thousand)
  start = log_end()
  for number in 0..7 { office.correct(number, 400) }
  for offset in start + 24..log_end() { Drive.damage(:odd_log, offset, 0xff) }
  expect Rankings.open() fails Damage.broken_log(start)
}

test "a damaged correction isn't dropped along with a torn one after it" {
  var office = office_with(the_thousand)
  start = log_end()
  office.correct(1, 400)
  Drive.damage(:odd_log, log_end() - 1, 1)
  Drive.stop_after(0)
  expect office.correct(2, 400) fails DriveFailed {}
  Drive.cut_power(0)  // This seed tears the write.
  expect Rankings.open() fails Damage.broken_log(start)
}

test "verify finds damage to a page that's also in the cache" {
  var office = office_with(the_thousand)
  Drive.damage(:pages, 9, 1)
  expect office.verify() fails Damage.bad_checksum(0)
}

test "verify finds damage to the log, even to its last record" {
  var office = office_with(the_thousand)
  last_start = log_end()
  office.correct(1, 400)
  start = each(0, last_start)
  Drive.damage(:odd_log, start + 20, 1)
  expect office.verify() fails Damage.broken_log(start)

  // The open rankings still have the correction, and a checkpoint replaces the log.
  office.checkpoint()
  office = Rankings.open()
  office.verify()
  expect office.score_of(1) == 400
}

// Damages bytes all over the drive, and mends each one that verify reports.
fn decay_unnoticed(edit disk: SimulatedDisk, edit office: Rankings, edit rng: random.Rng) {
  for area in Area.all {
    size = disk.contents(area).size
    for _ in 0..min(size, 20) {
      offset = rng.below(size)
      disk.damage(area, offset, 1)
      with Drive = edit disk { office.verify() } catch Damage(_) { disk.damage(area, offset, 1) }
    }
  }
}

fn found_after_a_cut(take disk: SimulatedDisk, seed: Int) -> Model {
  disk.cut_power(seed)
  with Drive = edit disk {
    var office = Rankings.open()
    read_back(edit office)
  }
}

test "damage that verify passes does no harm, before a checkpoint or after one" (seed: Int) {
  set_time_limit(120s)
  var disk = SimulatedDisk.new(), rng = random.new(seed), clerk = Clerk.new(seed, Model {})
  var office = with Drive = edit disk { Rankings.open(any_options(edit rng)) }
  for _ in 0..2 {
    size = rng.below(100)
    with Drive = edit disk { clerk.bring_to(edit office, size) }
    decay_unnoticed(edit disk, edit office, edit rng)
    expect found_after_a_cut(disk, seed) == clerk.model
    with Drive = edit disk { office.checkpoint() }
    expect found_after_a_cut(disk, seed) == clerk.model
  }
}
