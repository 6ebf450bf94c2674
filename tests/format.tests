import rankings { Change, Options, Rankings, Refusal }
import ../drive { Drive }
import ../simulated_disk { SimulatedDisk }
import ./helpers/cuts { Run, Step }
import ./helpers/drives { OldDrive, larger_numbers }
import ./helpers/model { Model, expect_agreement }
import ./helpers/samples { expect_the_seven, the_seven }

test "a drive in the first format still opens" with Drive = OldDrive.format_1.disk() {
  var office = Rankings.open()
  expect office.recovery().actions_replayed == 34
  expect_agreement(edit office, OldDrive.format_1.model())
}

test "a drive in the first format can still be changed"
    with Drive = OldDrive.format_1_larger.disk() {
  options = Options { cache_pages: each(1, 1024) }
  var office = Rankings.open(options), model = OldDrive.format_1_larger.model()
  expect office.recovery().actions_replayed == 81
  expect_agreement(edit office, model)

  for n, number in larger_numbers[40..] {
    office.correct(number, n % 4)
    office.add(number + 1, 175)
    model.scores[number] = n % 4
    model.scores[number + 1] = 175
  }

  // The first version would misread what has been written since, so it has to refuse the drive.
  expect Drive.contents(:odd_log).is_empty() and Drive.contents(:even_log).contains("RANK4")
  Drive.cut_power(0)
  office = Rankings.open(options)
  expect_agreement(edit office, model)
}

fn run_on(drive: OldDrive, take steps: List<Step>, options: Options = Options {}) -> Run {
  Run { start: drive.disk(), first: drive.model(), options, steps }
}

// The first change replays the old log, writes branches in the new layout, and saves a checkpoint
// in the new format before its own record.
test "the drive can stop at any operation of the first change to a drive in the first format" {
  set_time_limit(120s)
  drive = each(OldDrive.format_1, OldDrive.format_1_larger)
  listed = drive.model().scores.keys()
  single = Step.single(:correct(listed[25], 301))
  batch = Step.batch([:add(99, 175), :withdraw(listed[3]), :correct(listed[25], -6)])
  (step, seed) = each<(Step, Int?)>((single, some(0)), (batch, some(1)), (single, none))
  steps: List<Step> = [step, :single(:correct(listed[0], 0))]
  options = Options { cache_pages: each(8, 1024) }
  expect run_on(drive, steps, options).expect_every_cut_is_survived(seed) > 30
}

// The first version would misread this version's actions, and only refuses a drive that has a
// checkpoint in the new format.
test "wherever that change stops, nothing has been added to the old log" {
  run = run_on(:format_1_larger, [:single(:correct(larger_numbers[70], 301))])
  run.for_each_stop(stop => {
    disk = stop.disk_after_cut(stop.operations)
    old_log = disk.contents(:odd_log)
    expect old_log == run.start.contents(:odd_log)
      or old_log.is_empty() and disk.contents(:even_log).contains("RANK4")
  })
}

test "a drive from before courses opens with nobody in one, and its applicants can be moved"
    with Drive = each(OldDrive.format_2_logged, OldDrive.format_2_saved).disk() {
  var office = Rankings.open()
  expect office.size() == 7 and office.courses() == [] and office.course_of(101) is none
  for entrant in the_seven { expect office.move(entrant.number, entrant.course) is none }
  expect_the_seven(edit office)
  Drive.cut_power(0)
  office = Rankings.open()
  expect_the_seven(edit office)
}

test "until someone is in a course, a drive has no anchors, and the pages that it had before courses"
    with Drive = SimulatedDisk.new() {
  var office = Rankings.open()
  for entrant in the_seven { office.add(entrant.number, entrant.score) }
  office.move(101, none)
  office.apply([:move(101, 7), :move(101, none)])
  expect office.apply([:move(101, 7), :move(300, 7)]) fails Refusal.not_listed(300)
  expect office.course_size(7) == 0
  has_checkpoint = each(false, true)
  if has_checkpoint { office.checkpoint() }
  earlier: OldDrive = if has_checkpoint { :format_2_saved } else { :format_2_logged }
  expect Drive.contents(:pages) == earlier.disk().contents(:pages)
  expect Drive.contents(if has_checkpoint { :odd_log } else { :even_log }).contains("RANK4")
}

test "a drive in the third format opens, and can stop at any operation of its first changes" {
  steps: List<Step> = [:single(:correct(102, 300)), :single(:move(101, 12))]
  expect run_on(:format_3, steps).expect_every_cut_is_survived(each(0..2)) > 10
}

test "a drive that has held a course stays in a format with anchors"
    with Drive = OldDrive.format_2_saved.disk() {
  var office = Rankings.open()
  office.move(101, 7)
  office.apply(the_seven.map(entrant => Change.withdraw(entrant.number)))
  office.load([])
  expect Drive.contents(:even_log).is_empty() and Drive.contents(:odd_log).contains("RANK5")
  office = Rankings.open()
  expect_agreement(edit office, Model {})
}

test "the drive can stop at any operation of the first moves on an earlier version's drive" {
  set_time_limit(120s)
  drive = each(OldDrive.format_1, OldDrive.format_2_logged, OldDrive.format_2_saved)
  listed = drive.model().scores.keys()
  steps: List<Step> = [
    :single(:move(listed[0], 7)),
    :batch(listed.map(number => Change.move(number, 1 + number % 2))),
  ]

  options = Options { cache_pages: each(8, 1024) }
  expect run_on(drive, steps, options).expect_every_cut_is_survived(each(0..2)) > 10
}
