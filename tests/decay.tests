// A drive decays while the office is using it.

import rankings { Applicant, Damage, Rankings }
import ../drive { Drive, DriveFailed }
import ../simulated_disk { SimulatedDisk }

with Drive = SimulatedDisk.new()

// The load's checkpoint starts the odd log, and leaves every page in the cache.
fn loaded() -> Rankings {
  var office = Rankings.open()
  office.load(List.filled_by(1000, number => Applicant { number, score: number % 400 }))
  office
}

fn log_end() -> Size { Drive.contents(:odd_log).size }

test "damage that runs over several saved corrections isn't taken for a torn write" {
  var office = loaded()
  start = log_end()
  for number in 0..7 { office.correct(number, 400) }
  for offset in start + 24..log_end() { Drive.damage(:odd_log, offset, 0xff) }
  expect Rankings.open() fails Damage.broken_log(start)
}

test "a damaged correction isn't dropped along with a torn one after it" {
  var office = loaded()
  start = log_end()
  office.correct(1, 400)
  Drive.damage(:odd_log, log_end() - 1, 1)
  Drive.stop_after(0)
  expect office.correct(2, 400) fails DriveFailed {}
  Drive.cut_power(0)  // This seed tears the write.
  expect Rankings.open() fails Damage.broken_log(start)
}

test "verify finds damage to a page that's also in the cache" {
  var office = loaded()
  Drive.damage(:pages, 9, 1)
  expect office.verify() fails Damage.bad_checksum(0)
}

test "verify finds damage to the log, even to its last record" {
  var office = loaded()
  last_start = log_end()
  office.correct(1, 400)
  start = each(0, last_start)
  Drive.damage(:odd_log, start + 20, 1)
  expect office.verify() fails Damage.broken_log(start)

  // The open rankings still have the correction, and a checkpoint replaces the log.
  office.checkpoint()
  office = Rankings.open()
  office.verify()
  expect office.score_of(1) == 400
}
