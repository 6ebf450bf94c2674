// Logs that have been torn, mixed up or cut short.

import rankings { Applicant, Damage, Rankings }
import ../drive { Area, Drive, DriveFailed }
import ../simulated_disk { SimulatedDisk }
import ./stale_bytes { the_three }

with Drive = SimulatedDisk.new()

// Loads applicants from 1 up, each with 200. That starts the odd log.
fn loaded(size: Size) -> Rankings {
  var office = Rankings.open()
  office.load(List.filled_by(size, index => Applicant { number: index + 1, score: 200 }))
  office
}

test "a torn correction isn't taken for damage, even if its score looks like part of a header" {
  var office = loaded(1000)
  for number in 101..=114 { office.correct(number, 300) }
  Drive.stop_after(0)
  expect office.correct(4, -81_632_032) fails DriveFailed {}
  Drive.cut_power(each(0..100))
  office = Rankings.open()
  office.verify()
  expect office.count_between(300, 300) == 14
  expect office.score_of(4) is some(200 | -81_632_032)
}

fn areas() -> List<List<u8>> { Area.all[..].map(area => copy Drive.contents(area)) }

fn restore(area: Area, bytes: [u8]) {
  Drive.truncate(area, 0)
  Drive.write(area, 0, bytes)
  Drive.sync()
}

fn swap_logs() {
  before = areas()
  restore(:even_log, before[Int(Area.odd_log)])
  restore(:odd_log, before[Int(Area.even_log)])
}

test "a drive whose logs were swapped is refused unchanged, and swapping them back mends it" {
  var office = Rankings.open()
  was_loaded = each(true, false)
  if was_loaded {
    office.load(the_three)
    office.correct(101, 260)
  } else {
    office.add(101, 250)
  }

  swap_logs()
  before = areas()
  expect Rankings.open() fails Damage(_)
  expect areas() == before

  swap_logs()
  office = Rankings.open()
  office.verify()
  expect office.score_of(101) == if was_loaded { 260 } else { 250 }
}
