// Small intakes in which a distant number or score has come and gone. A root that's a leaf is then
// packed more widely than its keys need, and fills up early.

import random
import rankings { Applicant, Change, Cutoff, Ranked, Rankings }
import ../drive { Drive }
import ../simulated_disk { SimulatedDisk }
import ./helpers/clerk { Clerk, any_options }
import ./helpers/drives { OldDrive }

with Drive = SimulatedDisk.new()

fn begin_intake() -> Rankings {
  var office = Rankings.open()
  office.load(List.filled_by(30, n => Applicant { number: n + 1, score: 101 + n }))
  office.add(1000, 200)
  office.withdraw(1000)
  office
}

fn whole_intake() -> Rankings {
  var office = begin_intake()
  for number in 31..=164 { office.add(number, 100 + number) }
  office
}

fn expect_whole_intake(edit office: Rankings) {
  expect office.size() == 164 and office.rank_of(164) == 1 and office.rank_of(1) == 164
  expect office.cutoff(10) == Cutoff { score: 255, admitted: 10, above: 9, tied: 1, places_left: 1 }
  office.verify()
}

fn expect_last_ten(edit office: Rankings) {
  expect office.listing(1, 164)
    == List.filled_by(10, n => Ranked { rank: n + 1, number: 164 - n, score: 264 - n })
  office.verify()
}

test "an intake verifies, and does again after a power cut" {
  var office = whole_intake()
  expect_whole_intake(edit office)
  Drive.cut_power(0)
  office = Rankings.open()
  expect_whole_intake(edit office)
}

test "most of an intake can withdraw, one at a time" {
  var office = whole_intake()
  for number in 1..=154 { expect office.withdraw(number) == 100 + number }
  expect_last_ten(edit office)
}

test "an intake can come in one batch, and most of it withdraw in another" {
  var office = begin_intake()
  office.apply(List.filled_by(134, n => Change.add(31 + n, 131 + n)))
  expect_whole_intake(edit office)
  office.apply(List.filled_by(154, n => Change.withdraw(n + 1)))
  expect_last_ten(edit office)
}

test "a tied intake verifies, after a mistyped score was put right" {
  var office = Rankings.open()
  office.load(List.filled_by(30, n => Applicant { number: n + 1, score: 200 }))
  office.correct(1, 10_000_000)
  office.correct(1, 200)
  for number in 31..=123 { office.add(number, 200) }
  expect office.cutoff(10)
    == Cutoff { score: 200, admitted: 123, above: 0, tied: 123, places_left: 10 }
  office.verify()
}

const only_child_drives = [OldDrive.only_child_logged, :only_child_saved, :only_child_tied]

test "an intake that was left with an only child verifies, and most of it can withdraw" {
  each(OldDrive.only_child_logged, OldDrive.only_child_saved).restore()
  var office = Rankings.open()
  expect_whole_intake(edit office)
  Drive.cut_power(0)
  office = Rankings.open()
  expect_whole_intake(edit office)
  for number in 1..=154 { expect office.withdraw(number) == 100 + number }
  expect_last_ten(edit office)
}

test "a drive that was left with an only child can be emptied by a batch, and loaded again" {
  each(only_child_drives).restore()
  var office = Rankings.open()
  expect office.size() is 123 | 164
  office.apply(office.listing(1, 164).map(line => Change.withdraw(line.number)))
  office.load(List.filled_by(10, n => Applicant { number: 155 + n, score: 255 + n }))
  expect_last_ten(edit office)
}

test "a drive that was left with an only child takes any changes" (seed: Int) {
  set_time_limit(120s)
  drive = only_child_drives[seed.floor_mod(only_child_drives.size)]
  drive.restore()
  var rng = random.new(seed)
  var clerk = Clerk.new(rng.below(1 << 32), drive.model())
  for size in [rng.below(300), rng.below(20), rng.below(200)] {
    var office = Rankings.open(any_options(edit rng))
    office.verify()
    clerk.bring_to(edit office, size)
    Drive.cut_power(seed)
  }
}
