// Logs that have been torn, mixed up or cut short.

import random
import rankings { Applicant, Damage, Rankings }
import ../drive { Area, Drive, DriveFailed }
import ../simulated_disk { SimulatedDisk }
import ./helpers/clerk { Clerk, any_options }
import ./helpers/drives { read_area, restore_area, snapshot }
import ./helpers/model { Model, read_back }
import ./helpers/samples { office_with, the_three }

with Drive = SimulatedDisk.new()

fn tied_at_200(size: Size) -> List<Applicant> {
  List.filled_by(size, index => Applicant { number: index + 1, score: 200 })
}

test "a torn correction isn't taken for damage, even if its score looks like part of a header" {
  var office = office_with(tied_at_200(1000))
  for number in 101..=114 { office.correct(number, 300) }
  Drive.stop_after(0)
  expect office.correct(4, -81_632_032) fails DriveFailed {}
  Drive.cut_power(each(0..100))
  office = Rankings.open()
  office.verify()
  expect office.count_between(300, 300) == 14
  expect office.score_of(4) is some(200 | -81_632_032)
}

fn swap_logs() {
  (even, odd) = (read_area(:even_log), read_area(:odd_log))
  restore_area(:even_log, odd)
  restore_area(:odd_log, even)
}

test "a drive whose logs were swapped is refused unchanged, and swapping them back mends it" {
  var office = Rankings.open()
  was_loaded = each(true, false)
  if was_loaded {
    office.load(the_three)
    office.correct(101, 260)
  } else {
    office.add(101, 250)
  }

  swap_logs()
  before = snapshot()
  expect Rankings.open() fails Damage(_)
  expect snapshot() == before

  swap_logs()
  office = Rankings.open()
  office.verify()
  expect office.score_of(101) == if was_loaded { 260 } else { 250 }
}

test "a second copy of a log in the other's area is refused unchanged, and emptying that mends it" {
  var office = office_with(the_three)
  office.correct(101, 260)
  restore_area(:even_log, read_area(:odd_log))
  before = snapshot()
  expect Rankings.open() fails Damage.misplaced_log
  expect "{Damage.misplaced_log}" == "a log is in the other log's area"
  expect snapshot() == before

  restore_area(:even_log, [])
  office = Rankings.open()
  office.verify()
  expect office.score_of(101) == 260
}

// Returns none if the rankings report damage.
fn verified(edit office: Rankings) -> Model? {
  read_back(edit office) catch Damage(_) { return none }
}

test "however a restore mixes up a drive's copies, opening destroys no saved rankings" (seed: Int) {
  set_time_limit(120s)
  var rng = random.new(seed), clerk = Clerk.new(seed, Model {})
  var office = Rankings.open(any_options(edit rng))
  var saved = List<Model>(), pages = List<List<u8>>(), logs = List<List<u8>>()
  for _ in 0..rng.between(1, 4) {
    if rng.chance(0.7) { office.checkpoint() }
    clerk.bring_to(edit office, rng.below(12))
    saved.push(clerk.model)
    pages.push(Drive.contents(:pages))
    for area in [Area.even_log, :odd_log] { logs.push(Drive.contents(area)) }
  }

  restore_area(:pages, pages[rng.below(pages.size)])
  for area in [Area.even_log, :odd_log] { restore_area(area, logs[rng.below(logs.size)]) }
  before = snapshot()
  if before.areas.all(bytes => bytes.is_empty()) { saved = [Model {}] }  // That's a blank drive.
  office = Rankings.open() catch Damage(_) {
    expect snapshot() == before
    return
  }

  // Nothing is thrown away unless whole rankings are left, and the next opening finds the same.
  found = verified(edit office)
  if found is some(model) { expect saved.has(model) } else { expect snapshot() == before }
  office = Rankings.open()
  expect verified(edit office) == found
}

// Only about one seed in 400 makes a drive like this in the test above.
test "older pages under a newer log open unchanged, but don't verify" {
  var office = office_with(the_three)
  older_pages = read_area(:pages)
  office.correct(101, 260)
  office.checkpoint()
  restore_area(:pages, older_pages)
  before = snapshot()
  office = Rankings.open()
  expect verified(edit office) is none and snapshot() == before
}

// Corrects 100 applicants to 300 in turn, and returns where the log ended before and after each.
fn correct_everyone(edit office: Rankings) -> List<Size> {
  var ends: List<Size> = [Drive.contents(:odd_log).size]
  for number in 1..=100 {
    office.correct(number, 300)
    ends.push(Drive.contents(:odd_log).size)
  }

  ends
}

test "a log that's cut short opens as far as its last whole change" {
  var office = office_with(tied_at_200(100))
  ends = correct_everyone(edit office)
  (whole, more) = (each(0, 39, 99), each(0, 1, 17, 40))
  end = ends[whole]
  Drive.truncate(:odd_log, end + more)
  expect office.verify() fails Damage.broken_log(end)

  office = Rankings.open()
  office.verify()
  expect office.count_between(300, 300) == whole and office.size() == 100
  expect office.recovery().torn_bytes_dropped == more
}

test "a copy that's taken after a checkpoint is refused, wherever its log is cut short" {
  var office = office_with(tied_at_200(100))
  _ = correct_everyone(edit office)
  office.checkpoint()
  log = copy Drive.contents(:even_log)
  for size in 0..log.size {
    restore_area(:even_log, log[..size])
    expect Rankings.open() fails Damage.no_checkpoint
  }

  // A copy that stopped among the pages has no log yet.
  restore_area(:even_log, [])
  Drive.truncate(:pages, each(1, 5000))
  expect Rankings.open() fails Damage.no_checkpoint
}
