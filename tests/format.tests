import rankings { Change, Options, Rankings, Refusal }
import ../drive { Area, Drive, DriveFailed }
import ../simulated_disk { SimulatedDisk }
import ./every_cut { Step, expect_every_cut_is_survived }
import ./helpers/model { Model, expect_agreement }
import ./helpers/samples { expect_the_seven, the_seven }

// This drive was saved by the first version, with pages of 128 bytes. It was loaded with applicants
// 0 to 31, and its log then corrects the first 20, adds 32 to 44 and withdraws 31. Don't make it
// again, since it stands for the drives that are already in use.
const pages: [u8] = embed "format_1/pages.bin"
const odd_log: [u8] = embed "format_1/odd_log.bin"

fn saved_model() -> Model {
  var model = Model {}
  for number in 0..20 { model.scores[number] = 300 }
  for number in 20..31 { model.scores[number] = 200 + number / 2 }
  for number in 32..45 { model.scores[number] = -5 }
  model
}

test "a drive in the first format still opens" with Drive = SimulatedDisk.new() {
  Drive.write(:pages, 0, pages)
  Drive.write(:odd_log, 0, odd_log)
  var office = Rankings.open()
  expect office.recovery().actions_replayed == 34
  expect_agreement(edit office, saved_model())
}

// The first version saved this one too, with pages of 300 bytes. Its log splits and merges pages,
// and has a batch.
const larger_pages: [u8] = embed "format_1/pages_300.bin"
const larger_log: [u8] = embed "format_1/odd_log_300.bin"

const numbers = List.filled_by(150, n => 2027_0000_0000 + n * 77_777_777)

fn larger_model() -> Model {
  var model = Model {}
  for n, number in numbers {
    model.scores[number] = if n < 60 { 300 } else { 170 + n % 9 }
  }

  for n in 0..20 { model.scores[Int.max_value() - n] = -5 }
  model
}

test "a drive in the first format can still be changed" with Drive = SimulatedDisk.new() {
  Drive.write(:pages, 0, larger_pages)
  Drive.write(:odd_log, 0, larger_log)
  options = Options { cache_pages: each(1, 1024) }
  var office = Rankings.open(options), model = larger_model()
  expect office.recovery().actions_replayed == 81
  expect_agreement(edit office, model)

  for n, number in numbers[40..] {
    office.correct(number, n % 4)
    office.add(number + 1, 175)
    model.scores[number] = n % 4
    model.scores[number + 1] = 175
  }

  // The first version would misread what has been written since, so it has to refuse the drive.
  expect Drive.contents(:odd_log).is_empty() and Drive.contents(:even_log).contains("RANK4")
  Drive.cut_power(0)
  office = Rankings.open(options)
  expect_agreement(edit office, model)
}

fn disk_with(saved_pages: [u8], log: [u8], log_area: Area = :odd_log) -> SimulatedDisk {
  var disk = SimulatedDisk.new()
  with Drive = edit disk {
    Drive.write(:pages, 0, saved_pages)
    Drive.write(log_area, 0, log)
    Drive.sync()
  }

  disk
}

// The first change replays the old log, writes branches in the new layout, and saves a checkpoint
// in the new format before its own record.
test "the drive can stop at any operation of the first change to a drive in the first format" {
  set_time_limit(120s)
  (disk, model) = if each(false, true) {
    (disk_with(larger_pages, larger_log), larger_model())
  } else {
    (disk_with(pages, odd_log), saved_model())
  }

  listed = model.scores.keys()
  single: List<Change> = [:correct(listed[25], 301)]
  batch: List<Change> = [:add(99, 175), :withdraw(listed[3]), :correct(listed[25], -6)]
  (changes, seed) = each<(List<Change>, Int?)>((single, some(0)), (batch, some(1)), (single, none))
  steps: List<Step> = [:change(changes), :change([:correct(listed[0], 0)])]
  options = Options { cache_pages: each(8, 1024) }
  expect expect_every_cut_is_survived(disk, model, options, steps, seed) > 30
}

// The first version would misread this version's actions, and only refuses a drive that has a
// checkpoint in the new format.
test "wherever that change stops, nothing has been added to the old log" {
  var operations = 0, is_finished = false
  while not is_finished {
    var disk = disk_with(larger_pages, larger_log)
    disk.stop_after(operations)
    with Drive = edit disk {
      {
        var office = Rankings.open()
        office.correct(numbers[70], 301)
        is_finished = true
      } catch DriveFailed(_) {}
    }

    disk.cut_power(operations)
    old_log = disk.contents(:odd_log)
    expect old_log == larger_log
      or old_log.is_empty() and disk.contents(:even_log).contains("RANK4")
    operations += 1
  }
}

// The last version without courses saved these two drives. It added the seven's numbers and scores
// one at a time, and on the second drive it then made a checkpoint. Don't make them again.
const logged_log: [u8] = embed "format_2/logged_even_log.bin"
const checkpointed_pages: [u8] = embed "format_2/saved_pages.bin"
const checkpointed_log: [u8] = embed "format_2/saved_odd_log.bin"

fn disk_without_courses(has_checkpoint: Bool) -> SimulatedDisk {
  if has_checkpoint { return disk_with(checkpointed_pages, checkpointed_log) }
  disk_with([], logged_log, :even_log)
}

test "a drive from before courses opens with nobody in one, and its applicants can be moved"
    with Drive = disk_without_courses(each(false, true)) {
  var office = Rankings.open()
  expect office.size() == 7 and office.courses() == [] and office.course_of(101) is none
  for entrant in the_seven { expect office.move(entrant.number, entrant.course) is none }
  expect_the_seven(edit office)
  Drive.cut_power(0)
  office = Rankings.open()
  expect_the_seven(edit office)
}

test "until someone is in a course, a drive has no anchors, and the pages that it had before courses"
    with Drive = SimulatedDisk.new() {
  var office = Rankings.open()
  for entrant in the_seven { office.add(entrant.number, entrant.score) }
  office.move(101, none)
  office.apply([:move(101, 7), :move(101, none)])
  expect office.apply([:move(101, 7), :move(300, 7)]) fails Refusal.not_listed(300)
  expect office.course_size(7) == 0
  has_checkpoint = each(false, true)
  if has_checkpoint { office.checkpoint() }
  expect Drive.contents(:pages) == disk_without_courses(has_checkpoint).contents(:pages)
  expect Drive.contents(if has_checkpoint { :odd_log } else { :even_log }).contains("RANK4")
}

// The last version whose records had no salt saved this drive. Its checkpoint has anchors, and its
// log then moves 103 and corrects 101. Don't make it again.
const course_pages: [u8] = embed "format_3/pages.bin"
const course_log: [u8] = embed "format_3/odd_log.bin"

test "a drive in the third format opens, and can stop at any operation of its first changes" {
  model = Model {
    scores: Map.of_pairs([(101, 290), (102, 280), (103, 310)]),
    courses: Map.of_pairs([(101, 7), (102, 7), (103, 12)]),
  }

  disk = disk_with(course_pages, course_log)
  steps: List<Step> = [:change([:correct(102, 300)]), :change([:move(101, 12)])]
  expect expect_every_cut_is_survived(disk, model, Options {}, steps, each(0..2)) > 10
}

test "a drive that has held a course stays in a format with anchors"
    with Drive = disk_without_courses(true) {
  var office = Rankings.open()
  office.move(101, 7)
  office.apply(the_seven.map(entrant => Change.withdraw(entrant.number)))
  office.load([])
  expect Drive.contents(:even_log).is_empty() and Drive.contents(:odd_log).contains("RANK5")
  office = Rankings.open()
  expect_agreement(edit office, Model {})
}

test "the drive can stop at any operation of the first moves on an earlier version's drive" {
  set_time_limit(120s)
  seven = Model { scores: Model.of(the_seven).scores }
  (disk, model) = match each(0..3) {
    0 => (disk_with(pages, odd_log), saved_model())
    1 => (disk_without_courses(false), seven)
    else => (disk_without_courses(true), seven)
  }

  listed = model.scores.keys()
  steps: List<Step> = [
    :change([:move(listed[0], 7)]),
    :change(listed.map(number => Change.move(number, 1 + number % 2))),
  ]

  options = Options { cache_pages: each(8, 1024) }
  expect expect_every_cut_is_survived(disk, model, options, steps, each(0..2)) > 10
}
