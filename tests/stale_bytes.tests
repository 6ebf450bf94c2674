// Power cuts on a drive whose torn writes can show what was there before.

import random
import rankings { Applicant, Change, Course, Entrant, Rankings }
import ../drive { Drive, DriveFailed }
import ./helpers/clerk { any_options }
import ./helpers/cuts { Progress, Step }
import ./helpers/drives { OldDrive, snapshot }
import ./helpers/model { Model, make }
import ./helpers/region_disk { RegionDisk }
import ./helpers/samples { office_with, the_three }

// Loads the three, and makes a checkpoint after each change, so that both logs have been used.
fn after_checkpoints(edit disk: RegionDisk, changes: [Change]) -> Rankings {
  with Drive = edit disk {
    var office = office_with(the_three)
    for change in changes {
      make(edit office, [change])
      office.checkpoint()
    }

    office
  }
}

fn cut_and_reopen(edit disk: RegionDisk, edit office: Rankings, change: Change) {
  disk.stop_after_syncs(0)
  with Drive = edit disk { expect make(edit office, [change]) fails DriveFailed {} }
  disk.cut_stale()
  office = with Drive = edit disk { Rankings.open() }
}

// A line is a rank, a number and a score.
fn expect_listing(edit disk: RegionDisk, edit office: Rankings, lines: [(Int, Int, Int)]) {
  with Drive = edit disk {
    expect office.listing(1, 9).map(line => (line.rank, Int(line.number), Int(line.score))) == lines
    expect office.courses() == []
    office.verify()
  }
}

test "a stale cut doesn't bring back an old score" {
  var disk = RegionDisk.new()
  var office = after_checkpoints(edit disk, [:correct(101, 260), :correct(101, 270)])
  cut_and_reopen(edit disk, edit office, :correct(103, 320))
  expect_listing(edit disk, edit office, [(1, 103, 310), (2, 102, 280), (3, 101, 270)])
}

test "a stale cut doesn't put the listing out of order" {
  var disk = RegionDisk.new()
  var office = after_checkpoints(edit disk, [:correct(101, 300), :correct(102, 330)])
  cut_and_reopen(edit disk, edit office, :correct(103, 200))
  expect_listing(edit disk, edit office, [(1, 102, 330), (2, 103, 310), (3, 101, 300)])
}

test "after one stale cut and then another, a correction is still saved" {
  var disk = RegionDisk.new()
  var office = after_checkpoints(edit disk, [:correct(101, 260), :correct(101, 270)])
  cut_and_reopen(edit disk, edit office, :correct(103, 320))
  cut_and_reopen(edit disk, edit office, :move(102, 7))
  expect_listing(edit disk, edit office, [(1, 103, 310), (2, 102, 280), (3, 101, 270)])

  with Drive = edit disk { office.correct(103, 265) }
  disk.cut_stale()
  office = with Drive = edit disk { Rankings.open() }
  expect_listing(edit disk, edit office, [(1, 102, 280), (2, 101, 270), (3, 103, 265)])
}

test "a stale cut in a checkpoint doesn't bring back one that an earlier cut undid" {
  var disk = RegionDisk.new()
  var office = after_checkpoints(edit disk, [])

  // That checkpoint's bytes reached the even log, but its length didn't.
  var twin = RegionDisk.new()
  var twin_office = after_checkpoints(edit twin, [])
  with Drive = edit twin { twin_office.checkpoint() }
  with Drive = edit disk {
    Drive.write(:even_log, 0, twin.contents(:even_log))
    Drive.truncate(:even_log, 0)
    office.correct(101, 270)
  }

  disk.stop_after_syncs(each(0..3))
  with Drive = edit disk { expect office.checkpoint() fails DriveFailed {} }
  disk.cut_stale()
  office = with Drive = edit disk { Rankings.open() }
  expect_listing(edit disk, edit office, [(1, 103, 310), (2, 102, 280), (3, 101, 270)])
}

test "an earlier version's drive survives a stale cut after its first change" {
  var disk = RegionDisk.new()
  with Drive = edit disk { OldDrive.format_2_reused.restore() }
  var office = with Drive = edit disk { Rankings.open() }
  with Drive = edit disk { office.correct(102, 290) }
  cut_and_reopen(edit disk, edit office, :correct(103, 320))
  expect_listing(edit disk, edit office, [(1, 103, 310), (2, 102, 290), (3, 101, 270)])
}

// There are few applicants, so that records often have the same size and place as earlier ones.
fn any_change(model: Model, edit rng: random.Rng) -> Change {
  (number, score) = (rng.between(101, 106), rng.below(400))
  if not model.scores.has(number) { return :add(number, score) }
  match rng.below(12) {
    0 => :withdraw(number)
    1 => :move(number, Course.of(rng.below(3)))
    else => :correct(number, score)
  }
}

fn any_step(saved: Model, edit rng: random.Rng) -> Step {
  if rng.chance(0.25) { return :checkpoint }
  if saved.scores.is_empty() and rng.chance(0.7) {
    entrants = List.filled_by(6, n => Entrant { number: 101 + n, score: rng.below(400) })
    return :load_with_courses(entrants)
  }

  if rng.chance(0.05) {
    return :batch(saved.scores.keys().map(number => Change.withdraw(number)))
  }

  var changed = saved
  Step.for_changes(List.filled_by([1, 1, 1, 5][rng.below(4)], _ => {
    change = any_change(changed, edit rng)
    changed = changed.after([change]) else panic("the change is valid")
    change
  }))
}

// The power can also be cut while the drive is being opened and checked.
fn recover_and_work_until_cut(
  edit disk: RegionDisk,
  edit progress: Progress,
  edit rng: random.Rng,
) {
  disk.stop_after_syncs(rng.below([6, 12, 30][rng.below(3)]))
  with Drive = edit disk {
    {
      var office = Rankings.open(any_options(edit rng))
      progress.expect_recovered(edit office)
      progress.work_until_failure(edit office, saved => any_step(saved, edit rng))
    } catch DriveFailed(_) {}
  }

  if rng.chance(0.2) { disk.cut_stale() } else { disk.cut_power(edit rng) }
}

test "whatever torn writes hold, cut after cut, the drive opens with what was saved" (seed: Int) {
  set_time_limit(120s)
  var disk = RegionDisk.new(), progress = Progress.at(Model {}), rng = random.new(seed)
  if rng.chance(0.3) {
    with Drive = edit disk { OldDrive.format_2_reused.restore() }
    progress = Progress.at(OldDrive.format_2_reused.model())
  }

  for _ in 0..30 {
    recover_and_work_until_cut(edit disk, edit progress, edit rng)
  }
}

test "that's still so once a copy has been restored over later changes" (seed: Int) {
  set_time_limit(120s)
  var disk = RegionDisk.new(), rng = random.new(seed)
  _ = after_checkpoints(edit disk, [])
  copied = with Drive = edit disk { snapshot() }
  for _ in 0..8 {
    with Drive = edit disk { copied.restore() }
    var progress = Progress.at(Model { scores: Map.of_pairs([(101, 250), (102, 280), (103, 310)]) })
    for _ in 0..3 {
      recover_and_work_until_cut(edit disk, edit progress, edit rng)
    }
  }
}
