import rankings { Options, Rankings }
import ../drive { Drive }
import ../simulated_disk { SimulatedDisk }
import ./model { Model, expect_agreement }

// This drive was saved by the first version, with pages of 128 bytes. It was loaded with applicants
// 0 to 31, and its log then corrects the first 20, adds 32 to 44 and withdraws 31. Don't make it
// again, since it stands for the drives that are already in use.
const pages: [u8] = embed "format_1/pages.bin"
const odd_log: [u8] = embed "format_1/odd_log.bin"

test "a drive in the first format still opens" with Drive = SimulatedDisk.new() {
  Drive.write(:pages, 0, pages)
  Drive.write(:odd_log, 0, odd_log)
  var office = Rankings.open(), model = Model {}
  for number in 0..20 { model.scores[number] = 300 }
  for number in 20..31 { model.scores[number] = 200 + number / 2 }
  for number in 32..45 { model.scores[number] = -5 }
  expect office.recovery().actions_replayed == 34
  expect_agreement(edit office, model)
}

// The first version saved this one too, with pages of 300 bytes. Its log splits and merges pages,
// and has a batch.
const larger_pages: [u8] = embed "format_1/pages_300.bin"
const larger_log: [u8] = embed "format_1/odd_log_300.bin"

test "a drive in the first format can still be changed" with Drive = SimulatedDisk.new() {
  Drive.write(:pages, 0, larger_pages)
  Drive.write(:odd_log, 0, larger_log)
  options = Options { cache_pages: each(1, 1024) }
  var office = Rankings.open(options), model = Model {}
  numbers = List.filled_by(150, n => 2027_0000_0000 + n * 77_777_777)
  for n, number in numbers {
    model.scores[number] = if n < 60 { 300 } else { 170 + n % 9 }
  }

  for n in 0..20 { model.scores[Int.max_value() - n] = -5 }
  expect office.recovery().actions_replayed == 81
  expect_agreement(edit office, model)

  for n, number in numbers[40..] {
    office.correct(number, n % 4)
    office.add(number + 1, 175)
    model.scores[number] = n % 4
    model.scores[number + 1] = 175
  }

  // The first version would misread what has been written since, so it has to refuse the drive.
  expect Drive.contents(:odd_log).is_empty() and Drive.contents(:even_log).contains("RANK2")
  Drive.cut_power(0)
  office = Rankings.open(options)
  expect_agreement(edit office, model)
}
