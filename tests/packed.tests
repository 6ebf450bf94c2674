// The other tests mostly use the smallest pages, whose leaves are plain and fill their blocks.
// These compare the model with rankings whose leaves are packed, small and read ahead.

import random
import rankings { Applicant, Change, Damage, Options, Rankings, max_score, min_score }
import ../drive { Drive, DriveFailed }
import ../simulated_disk { SimulatedDisk }
import ./helpers/cuts { Progress, Step }
import ./helpers/model { Model, expect_agreement, make }

// Numbers and scores each stay in a range, apart from a few that won't pack with their neighbors.
type Exam {
  rng: random.Rng,
  options: Options,
  numbers: (Int, Int),
  scores: (Int, Int),
  odd_share: F64,
}

fn Exam.new(seed: Int) -> Exam {
  var rng = random.new(seed)
  options = Options {
    page_size: [136, 300, 512, 1027, 2048, 4096][rng.below(6)],
    cache_pages: [1, 2, 5, 1024][rng.below(4)],
    log_limit: [0, 2000, 1 << 20][rng.below(3)],
  }

  last = Int.max_value()
  numbers =
    [(0, 3000), (1000_0000_0000, 9999_9999_9999), (last - 3000, last), (1, last)][rng.below(4)]
  scores = [(7, 7), (-2, 2), (0, 400), (0, 50_000), (min_score, max_score)][rng.below(5)]
  odd_share = [0.0, 0.02][rng.below(2)]
  Exam { rng, options, numbers, scores, odd_share }
}

fn Exam.any_number(edit self) -> Int {
  if @rng.chance(@odd_share) {
    @rng.below(Int.max_value())
  } else {
    @rng.between(@numbers.0, @numbers.1)
  }
}

fn Exam.any_score(edit self) -> Int {
  if @rng.chance(@odd_share) {
    @rng.between(min_score, max_score)
  } else {
    @rng.between(@scores.0, @scores.1)
  }
}

fn Exam.results(edit self, size: Size) -> Model {
  var model = Model {}
  while model.scores.size < size { model.scores[@any_number()] = @any_score() }
  model
}

// Returns a change that's allowed, and makes it in the model.
fn Exam.change(edit self, edit model: Model, share_withdrawn: F64) -> Change {
  is_anyone = model.scores.size == 0 or @rng.chance(0.2)
  number = if is_anyone {
    @any_number()
  } else {
    model.scores.keys()[@rng.below(model.scores.size)]
  }

  score = @any_score()
  if model.scores.put(number, score) is none { return :add(number, score) }
  if not @rng.chance(share_withdrawn) { return :correct(number, score) }
  model.scores.swap_remove(number)
  :withdraw(number)
}

fn applicants_of(model: Model) -> List<Applicant> {
  model.scores.map((number, score) => Applicant { number, score })
}

fn run_season(seed: Int) {
  var exam = Exam.new(seed)
  var model = exam.results(exam.rng.below(700))
  with Drive = SimulatedDisk.new() {
    var office = Rankings.open(exam.options)
    expect office.rank_of_score(0) == 1
    office.load(applicants_of(model))
    expect office.rank_of_score(0) == model.rank_of_score(0)
    for share_withdrawn in [0.1, 0.9] {
      for _ in 0..60 {
        size = if exam.rng.chance(0.1) { exam.rng.below(250) } else { 1 }
        probe = exam.any_score()
        _ = office.rank_of_score(probe)
        make(edit office, List.filled_by(size, _ => exam.change(edit model, share_withdrawn)))
        expect office.rank_of_score(probe) == model.rank_of_score(probe)
        if exam.rng.chance(0.03) { office = Rankings.open(exam.options) }
      }

      expect_agreement(edit office, model)
    }
  }
}

test "any season agrees with the model" (seed: Int) {
  set_time_limit(120s)
  run_season(seed)
}

fn Exam.next_step(edit self, saved: Model) -> Step {
  if saved.scores.is_empty() { return :load(applicants_of(@results(500))) }
  var changed = copy saved
  size = if @rng.chance(0.2) { 50 } else { 1 }
  Step.for_changes(List.filled_by(size, _ => @change(edit changed, 0.2)))
}

test "a change that's cut short is whole or undone, and no earlier one is lost" (seed: Int) {
  set_time_limit(120s)
  var exam = Exam.new(seed), disk = SimulatedDisk.new(), progress = Progress.at(Model {})
  for _ in 0..8 {
    disk.stop_after(exam.rng.below(200))
    with Drive = edit disk {
      {
        var office = Rankings.open(exam.options)
        progress.work_until_failure(edit office, saved => exam.next_step(saved))
      } catch DriveFailed(_) {}
    }

    disk.cut_power(exam.rng.below(1 << 32))
    with Drive = edit disk {
      var office = Rankings.open(exam.options)
      progress.expect_recovered(edit office)
    }
  }
}

test "a damaged byte in a small leaf never gives a wrong answer" {
  set_time_limit(120s)
  var sound = SimulatedDisk.new(), model = Model {}, reports = 0
  for n in 0..300 { model.scores[n * n * 7_777_777] = n % 9 }
  with Drive = edit sound {
    var office = Rankings.open(Options { page_size: 1024 })
    office.load(applicants_of(model))
  }

  lines = model.listing()
  for offset in 0..sound.contents(:pages).size by 61 {
    var disk = copy sound
    disk.damage(:pages, offset, 1 << (offset % 8))
    with Drive = edit disk {
      {
        var office = Rankings.open()
        listed = office.listing(1, 1000)
        expect listed == lines
        ranks = lines.map(line => office.rank_of(line.number))
        expect ranks == lines.map(line => some(line.rank))
      } catch Damage(_) {
        reports += 1
      }
    }
  }

  expect reports > 80
}
