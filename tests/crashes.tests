import random
import rankings { Applicant, Change, Damage, MustReopen, Options, Rankings }
import ../drive { Area, Drive, DriveFailed }
import ../simulated_disk { SimulatedDisk }
import ./helpers/cuts { Progress, Run, Step }
import ./helpers/model { Model, expect_agreement }

// Pages are evicted in the middle of actions, and every few actions start with a checkpoint.
const tiny = Options { page_size: 128, cache_pages: 3, log_limit: 400 }

const applicants = List.filled_by(40, n => Applicant { number: 2 * n, score: 200 + n * 7 % 20 })

// The corrected scores all move to the top, which splits pages there and merges them elsewhere.
fn load_and_corrections() -> List<Step> {
  var steps: List<Step> = [:load(applicants)]
  for entry in applicants {
    if entry.score < 212 {
      steps.push(:single(:correct(entry.number, entry.score + 100)))
    }
  }

  steps
}

// Takes all of those steps, and returns who should then be listed.
fn load_and_correct(edit disk: SimulatedDisk) -> Model {
  with Drive = edit disk {
    var office = Rankings.open(tiny), progress = Progress.at(Model {})
    for step in load_and_corrections() { progress.attempt(edit office, step) }
    progress.saved
  }
}

fn expect_recovery(edit disk: SimulatedDisk, edit progress: Progress) {
  with Drive = edit disk {
    var office = Rankings.open(tiny)
    progress.expect_recovered(edit office)
  }
}

test "wherever the power fails, everyone appears once, with the old score or the new" {
  set_time_limit(120s)
  seed = each(0..3)
  operations = Run { options: tiny, steps: load_and_corrections() }.for_each_stop(stop => {
    var disk = stop.disk_after_cut(3 * stop.operations + seed), progress = copy stop.progress
    expect_recovery(edit disk, edit progress)
  })

  expect operations > 300
}

test "a correction that's cut short can end either way" {
  var scores = Set<Int>()
  for seed in 0..20 {
    var disk = SimulatedDisk.new()
    var office = with Drive = edit disk { Rankings.open() }
    with Drive = edit disk { office.add(1, 200) }
    disk.stop_after(1)
    with Drive = edit disk { expect office.correct(1, 300) fails DriveFailed {} }
    disk.cut_power(seed)
    with Drive = edit disk {
      office = Rankings.open()
      for line in office.listing(1, 9) { scores.add(line.score) }
      expect office.size() == 1
    }
  }

  expect scores == Set.of([200, 300])
}

// Returns a batch of one to three changes.
fn any_batch(saved: Model, edit rng: random.Rng) -> Step {
  var changed = saved
  :batch(List.filled_by(rng.between(1, 3), _ => {
    (number, score) = (rng.below(80), rng.below(30))
    change: Change = if not changed.scores.has(number) {
      :add(number, score)
    } else if rng.chance(0.7) {
      :correct(number, score)
    } else {
      :withdraw(number)
    }

    changed = changed.after([change]) else panic("the change was chosen to be allowed")
    change
  }))
}

fn open_and_work(edit disk: SimulatedDisk, edit progress: Progress, edit rng: random.Rng) {
  with Drive = edit disk {
    var office = Rankings.open(tiny)
    progress.work_until_failure(edit office, saved => any_batch(saved, edit rng))
  }
}

fn interrupt(edit disk: SimulatedDisk, edit rng: random.Rng) {
  if rng.chance(0.7) { disk.cut_power(rng.below(1 << 32)) } else { disk.resume() }
}

test "one disk survives failure after failure, even during its recoveries" (seed: Int) {
  var disk = SimulatedDisk.new(), progress = Progress.at(Model {}), rng = random.new(seed)
  for _ in 0..15 {
    disk.stop_after(rng.below(250))
    expect open_and_work(edit disk, edit progress, edit rng) fails DriveFailed {}
    interrupt(edit disk, edit rng)
    while rng.chance(0.5) {
      disk.stop_after(rng.below(30))
      with Drive = edit disk {
        _ = Rankings.open(tiny) catch DriveFailed(_) {}
      }

      interrupt(edit disk, edit rng)
    }

    expect_recovery(edit disk, edit progress)
  }

  with Drive = edit disk {
    var office = Rankings.open(tiny)
    expect_agreement(edit office, progress.saved)
  }
}

test "rankings from before a power cut answer nothing" {
  var disk = SimulatedDisk.new()
  var office = with Drive = edit disk { Rankings.open(tiny) }
  disk.cut_power(0)
  with Drive = edit disk {
    expect office.size() fails MustReopen {}
    expect office.score_of(1) fails MustReopen {}
    expect office.rank_of(1) fails MustReopen {}
    expect office.rank_of_score(1) fails MustReopen {}
    expect office.applicant_at(1) fails MustReopen {}
    expect office.cutoff(1) fails MustReopen {}
    expect office.count_between(1, 2) fails MustReopen {}
    expect office.listing(1, 1) fails MustReopen {}
    expect office.courses() fails MustReopen {}
    expect office.course_of(1) fails MustReopen {}
    expect office.course_rank_of(1) fails MustReopen {}
    expect office.course_size(1) fails MustReopen {}
    expect office.course_rank_of_score(1, 1) fails MustReopen {}
    expect office.course_applicant_at(1, 1) fails MustReopen {}
    expect office.course_cutoff(1, 1) fails MustReopen {}
    expect office.course_count_between(1, 1, 2) fails MustReopen {}
    expect office.course_listing(1, 1, 1) fails MustReopen {}
    expect office.verify() fails MustReopen {}
    expect office.add(1, 1) fails MustReopen {}
    expect office.apply([]) fails MustReopen {}
    expect office.load([]) fails MustReopen {}
    expect office.load_with_courses([]) fails MustReopen {}
    expect office.checkpoint() fails MustReopen {}
  }
}

test "a load that fails partway leaves rankings that answer nothing" {
  var disk = SimulatedDisk.new()
  var office = with Drive = edit disk { Rankings.open(tiny) }
  disk.stop_after(each(0..15))
  with Drive = edit disk { expect office.load(applicants) fails DriveFailed {} }
  disk.resume()
  with Drive = edit disk { expect office.size() fails MustReopen {} }
}

test "a question that the drive fails can be asked again" {
  var disk = SimulatedDisk.new()
  model = load_and_correct(edit disk)
  var office = with Drive = edit disk { Rankings.open(tiny) }
  disk.stop_after(each(0..10))
  with Drive = edit disk { expect office.verify() fails DriveFailed {} }
  disk.resume()
  with Drive = edit disk { expect_agreement(edit office, model) }
}

// Damage to a spare or free page does no harm, and any other has to be reported.
test "after a checkpoint, a damaged byte never gives a wrong answer" {
  set_time_limit(120s)
  var sound = SimulatedDisk.new(), reports = 0
  model = load_and_correct(edit sound)
  with Drive = edit sound {
    var office = Rankings.open(tiny)
    office.checkpoint()
  }

  lines = model.listing()
  for area in Area.all {
    for offset in 0..sound.contents(area).size by 5 {
      var disk = copy sound
      disk.damage(area, offset, 1 << (offset % 8))
      with Drive = edit disk {
        {
          var office = Rankings.open(tiny)
          expect area == :pages
          listed = office.listing(1, 1000)
          expect listed == lines
          for line in lines {
            rank = office.rank_of(line.number)
            expect rank == line.rank
          }
        } catch Damage(_) {
          reports += 1
        }
      }
    }
  }

  expect reports > 300
}
