// Logs that have been torn, mixed up or cut short.

import rankings { Applicant, Rankings }
import ../drive { Drive, DriveFailed }
import ../simulated_disk { SimulatedDisk }

with Drive = SimulatedDisk.new()

// Loads applicants from 1 up, each with 200. That starts the odd log.
fn loaded(size: Size) -> Rankings {
  var office = Rankings.open()
  office.load(List.filled_by(size, index => Applicant { number: index + 1, score: 200 }))
  office
}

test "a torn correction isn't taken for damage, even if its score looks like part of a header" {
  var office = loaded(1000)
  for number in 101..=114 { office.correct(number, 300) }
  Drive.stop_after(0)
  expect office.correct(4, -81_632_032) fails DriveFailed {}
  Drive.cut_power(each(0..100))
  office = Rankings.open()
  office.verify()
  expect office.count_between(300, 300) == 14
  expect office.score_of(4) is some(200 | -81_632_032)
}
