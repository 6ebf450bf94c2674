import rankings { Rankings }
import ../drive { Drive }
import ../simulated_disk { SimulatedDisk }
import ./model { Model, expect_agreement }

// This drive was saved by the first version, with pages of 128 bytes. It was loaded with applicants
// 0 to 31, and its log then corrects the first 20, adds 32 to 44 and withdraws 31. Don't make it
// again, since it stands for the drives that are already in use.
const pages: [u8] = embed "format_1/pages.bin"
const odd_log: [u8] = embed "format_1/odd_log.bin"

test "a drive in the first format still opens" with Drive = SimulatedDisk.new() {
  Drive.write(:pages, 0, pages)
  Drive.write(:odd_log, 0, odd_log)
  var office = Rankings.open(), model = Model {}
  for number in 0..20 { model.scores[number] = 300 }
  for number in 20..31 { model.scores[number] = 200 + number / 2 }
  for number in 32..45 { model.scores[number] = -5 }
  expect office.recovery().actions_replayed == 34
  expect_agreement(edit office, model)
}
