import random
import rankings { Applicant, Change, Damage, MustReopen, Options, Rankings }
import ../drive { Area, Drive, DriveFailed }
import ../simulated_disk { SimulatedDisk }
import ./helpers/model { Model, expect_agreement }

// Pages are evicted in the middle of actions, and every few actions start with a checkpoint.
const tiny = Options { page_size: 128, cache_pages: 3, log_limit: 400 }

const applicants = List.filled_by(40, n => Applicant { number: 2 * n, score: 200 + n * 7 % 20 })

fn loaded_model() -> Model {
  Model { scores: Map.of(applicants, entry => (Int(entry.number), Int(entry.score))) }
}

// `saved` is the state after the last call that returned, and `attempted` is the state that the
// latest call was making.
data Progress { saved: Model = Model {}, attempted: Model = Model {} }

fn Progress.correct(edit self, edit office: Rankings, number: Int, score: Int) {
  @attempted.scores[number] = score
  office.correct(number, score)
  @saved = @attempted
}

// Recovers, and returns which of the two states the drive turned out to have.
fn Progress.expect_recovery(self, edit disk: SimulatedDisk) -> Model {
  with Drive = edit disk {
    var office = Rankings.open(tiny)
    office.verify()
    lines = office.listing(1, 1000)
    found = if lines == @saved.listing() { @saved } else { @attempted }
    expect lines == found.listing()
    found
  }
}

// The corrected scores all move to the top, which splits pages there and merges them elsewhere.
fn load_and_correct(edit disk: SimulatedDisk, edit progress: Progress) {
  with Drive = edit disk {
    var office = Rankings.open(tiny)
    progress.attempted = loaded_model()
    office.load(applicants)
    progress.saved = progress.attempted
    for entry in applicants {
      if entry.score < 212 {
        progress.correct(edit office, entry.number, entry.score + 100)
      }
    }
  }
}

test "wherever the power fails, everyone appears once, with the old score or the new" {
  set_time_limit(120s)
  seed = each(0..3)
  var operations = 0, is_finished = false
  while not is_finished {
    var disk = SimulatedDisk.new(), progress = Progress {}
    disk.stop_after(operations)
    is_finished = true
    load_and_correct(edit disk, edit progress) catch DriveFailed(_) { is_finished = false }
    disk.cut_power(3 * operations + seed)
    _ = progress.expect_recovery(edit disk)
    operations += 1
  }

  expect operations > 300
}

test "a correction that's cut short can end either way" {
  var scores = Set<Int>()
  for seed in 0..20 {
    var disk = SimulatedDisk.new()
    var office = with Drive = edit disk { Rankings.open() }
    with Drive = edit disk { office.add(1, 200) }
    disk.stop_after(1)
    with Drive = edit disk { expect office.correct(1, 300) fails DriveFailed {} }
    disk.cut_power(seed)
    with Drive = edit disk {
      office = Rankings.open()
      for line in office.listing(1, 9) { scores.add(line.score) }
      expect office.size() == 1
    }
  }

  expect scores == Set.of([200, 300])
}

// Makes batches of one to three changes until the drive fails.
fn work_until_failure(edit disk: SimulatedDisk, edit progress: Progress, edit rng: random.Rng) {
  with Drive = edit disk {
    var office = Rankings.open(tiny)
    loop {
      var batch = List<Change>(), changed = progress.saved
      for _ in 0..rng.between(1, 3) {
        (number, score) = (rng.below(80), rng.below(30))
        change: Change = if not changed.scores.has(number) {
          :add(number, score)
        } else if rng.chance(0.7) {
          :correct(number, score)
        } else {
          :withdraw(number)
        }

        batch.push(change)
        changed = changed.after([change]) else panic("the change was chosen to be allowed")
      }

      progress.attempted = changed
      office.apply(batch)
      progress.saved = changed
    }
  }
}

fn interrupt(edit disk: SimulatedDisk, edit rng: random.Rng) {
  if rng.chance(0.7) { disk.cut_power(rng.below(1 << 32)) } else { disk.resume() }
}

test "one disk survives failure after failure, even during its recoveries" (seed: Int) {
  var disk = SimulatedDisk.new(), model = Model {}, rng = random.new(seed)
  for _ in 0..15 {
    var progress = Progress { saved: model, attempted: model }
    disk.stop_after(rng.below(250))
    expect work_until_failure(edit disk, edit progress, edit rng) fails DriveFailed {}
    interrupt(edit disk, edit rng)
    while rng.chance(0.5) {
      disk.stop_after(rng.below(30))
      with Drive = edit disk {
        _ = Rankings.open(tiny) catch DriveFailed(_) {}
      }

      interrupt(edit disk, edit rng)
    }

    model = progress.expect_recovery(edit disk)
  }

  with Drive = edit disk {
    var office = Rankings.open(tiny)
    expect_agreement(edit office, model)
  }
}

test "rankings from before a power cut answer nothing" {
  var disk = SimulatedDisk.new()
  var office = with Drive = edit disk { Rankings.open(tiny) }
  disk.cut_power(0)
  with Drive = edit disk {
    expect office.size() fails MustReopen {}
    expect office.score_of(1) fails MustReopen {}
    expect office.rank_of(1) fails MustReopen {}
    expect office.rank_of_score(1) fails MustReopen {}
    expect office.applicant_at(1) fails MustReopen {}
    expect office.cutoff(1) fails MustReopen {}
    expect office.count_between(1, 2) fails MustReopen {}
    expect office.listing(1, 1) fails MustReopen {}
    expect office.courses() fails MustReopen {}
    expect office.course_of(1) fails MustReopen {}
    expect office.course_rank_of(1) fails MustReopen {}
    expect office.course_size(1) fails MustReopen {}
    expect office.course_rank_of_score(1, 1) fails MustReopen {}
    expect office.course_applicant_at(1, 1) fails MustReopen {}
    expect office.course_cutoff(1, 1) fails MustReopen {}
    expect office.course_count_between(1, 1, 2) fails MustReopen {}
    expect office.course_listing(1, 1, 1) fails MustReopen {}
    expect office.verify() fails MustReopen {}
    expect office.add(1, 1) fails MustReopen {}
    expect office.apply([]) fails MustReopen {}
    expect office.load([]) fails MustReopen {}
    expect office.load_with_courses([]) fails MustReopen {}
    expect office.checkpoint() fails MustReopen {}
  }
}

test "a load that fails partway leaves rankings that answer nothing" {
  var disk = SimulatedDisk.new()
  var office = with Drive = edit disk { Rankings.open(tiny) }
  disk.stop_after(each(0..15))
  with Drive = edit disk { expect office.load(applicants) fails DriveFailed {} }
  disk.resume()
  with Drive = edit disk { expect office.size() fails MustReopen {} }
}

test "a question that the drive fails can be asked again" {
  var disk = SimulatedDisk.new(), progress = Progress {}
  load_and_correct(edit disk, edit progress)
  var office = with Drive = edit disk { Rankings.open(tiny) }
  disk.stop_after(each(0..10))
  with Drive = edit disk { expect office.verify() fails DriveFailed {} }
  disk.resume()
  with Drive = edit disk { expect_agreement(edit office, progress.saved) }
}

// Damage to a spare or free page does no harm, and any other has to be reported.
test "after a checkpoint, a damaged byte never gives a wrong answer" {
  set_time_limit(120s)
  var sound = SimulatedDisk.new(), progress = Progress {}, reports = 0
  load_and_correct(edit sound, edit progress)
  with Drive = edit sound {
    var office = Rankings.open(tiny)
    office.checkpoint()
  }

  lines = progress.saved.listing()
  for area in Area.all {
    for offset in 0..sound.contents(area).size by 5 {
      var disk = copy sound
      disk.damage(area, offset, 1 << (offset % 8))
      with Drive = edit disk {
        {
          var office = Rankings.open(tiny)
          expect area == :pages
          listed = office.listing(1, 1000)
          expect listed == lines
          for line in lines {
            rank = office.rank_of(line.number)
            expect rank == line.rank
          }
        } catch Damage(_) {
          reports += 1
        }
      }
    }
  }

  expect reports > 300
}
