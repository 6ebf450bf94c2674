// Stops a run at each of its disk operations in turn, with leaves that are small and packed.

import rankings { Applicant, Change, Entrant, Options, Rankings }
import ../drive { Drive, DriveFailed }
import ../simulated_disk { SimulatedDisk }
import ./helpers/model { Model, make, read_back }
import ./helpers/samples { the_seven }

pub type Step = load(List<Applicant>) | load_with_courses(List<Entrant>) | change(List<Change>)

fn Step.take_in(self, edit office: Rankings) {
  match self {
    :load(applicants) => office.load(applicants)
    :load_with_courses(entrants) => office.load_with_courses(entrants)
    :change(changes) => make(edit office, changes)
  }
}

// Returns the model before each step, and after the last.
fn models_of(first: Model, steps: [Step]) -> List<Model> {
  var models: List<Model> = [first]
  for index, step in steps {
    changes = match step {
      :load(applicants) => applicants.map(entry => Change.add(entry.number, entry.score))
      :load_with_courses(entrants) => entrants.flat_map(entry => [
        Change.add(entry.number, entry.score),
        :move(entry.number, entry.course),
      ])
      :change(listed) => listed
    }

    models.push(models[index].after(changes) else panic("the steps are allowed"))
  }

  models
}

// Wherever the drive stops, the step under way is whole or undone, and no earlier one is lost. The
// run can then be finished, and that's kept too. With a seed of none, the drive resumes and keeps
// its unsynced writes. Returns how many operations the run has.
pub fn expect_every_cut_is_survived(
  start: SimulatedDisk,
  first: Model,
  options: Options,
  steps: [Step],
  seed: Int?,
) -> Int {
  models = models_of(first, steps)
  var operations = 0
  loop {
    var disk = copy start, done = 0
    disk.stop_after(operations)
    with Drive = edit disk {
      {
        var office = Rankings.open(options)
        for step in steps {
          step.take_in(edit office)
          done += 1
        }
      } catch DriveFailed(_) {}
    }

    if done == steps.size { return operations }
    if seed is some(offset) { disk.cut_power(100 * operations + offset) } else { disk.resume() }
    with Drive = edit disk {
      var office = Rankings.open(options)
      found = read_back(edit office)
      if found != models[done] { done += 1 }
      expect found == models[done]
      for step in steps[done..] { step.take_in(edit office) }
    }

    disk.cut_power(operations)
    with Drive = edit disk {
      var office = Rankings.open(options)
      expect read_back(edit office) == models[steps.size]
    }

    operations += 1
  }
}

fn number_of(n: Int) -> Int { 2027_0000_0000 + n * 77_777_777 }

const loaded_count = 330

// The corrections spread out the top of the listing, so that its leaf repacks and then splits, and
// so do the distant number and score. The withdrawals then merge leaves, and at last leave each
// root a leaf.
fn season() -> List<Step> {
  var steps: List<Step> = [
    :load(List.filled_by(loaded_count, n => Applicant { number: number_of(n), score: n % 50 })),
  ]

  for n in 0..16 {
    steps.push(:change([:correct(number_of(n * 20), 1 << (2 * n))]))
  }

  steps.push(:change([:add(Int.max_value(), 25)]))
  steps.push(:change([:correct(number_of(7), rankings.min_score)]))
  steps.push(:change(List.filled_by(70, n => Change.correct(number_of(n * 4 + 1), 60 + n % 2))))
  steps.push(:change(List.filled_by(60, n => Change.withdraw(number_of(n)))))
  for n in 60..85 { steps.push(:change([:withdraw(number_of(n))])) }
  steps.push(:change(List.filled_by(loaded_count - 90, n => Change.withdraw(number_of(85 + n)))))
  steps.push(:change([:correct(Int.max_value(), 0)]))
  steps
}

test "with the default options, the power can fail at any operation" {
  set_time_limit(120s)
  seed = each(0..2)
  expect expect_every_cut_is_survived(SimulatedDisk.new(), Model {}, Options {}, season(), seed)
    > 100
}

// Leaves are evicted, and read ahead, in the middle of actions, and checkpoints come often.
test "with small leaves and a small cache, the power can fail at any operation" {
  set_time_limit(120s)
  options = Options { page_size: each(512, 4096), cache_pages: 2, log_limit: 600 }
  expect expect_every_cut_is_survived(SimulatedDisk.new(), Model {}, options, season(), 0) > 300
}

// Course 12 is emptied and its root goes to course 30, which grows until it splits. Then most of
// its applicants scatter among enough courses to split the directory, and at last they leave those.
fn season_of_moves() -> List<Step> {
  var steps: List<Step> = [:load_with_courses(the_seven), :change([:move(103, none)])]
  for number in [106, 105, 101] { steps.push(:change([:move(number, 30)])) }
  steps.push(:change(List.filled_by(6, n => Change.add_to_course(n, 280, 30))))
  for n in 6..12 { steps.push(:change([:add_to_course(n, 270 + n, 30)])) }
  steps.push(:change([:correct(101, 400)]))
  steps.push(:change(List.filled_by(7, n => Change.move(n, 9_999 - n))))
  for n in 7..12 { steps.push(:change([:move(n, 9_999 - n)])) }
  steps.push(:change([:withdraw(11)]))
  steps.push(:change(List.filled_by(11, n => Change.move(n, 7))))
  steps
}

test "wherever the power fails in a move, I'm where I was or where I was going, and nobody else changes" {
  set_time_limit(120s)
  small = Options { page_size: 128, cache_pages: 2, log_limit: 600 }
  options = each(Options {}, small, Options { ..small, page_size: 4096 })
  seed = each<Int?>(some(0), none)
  expect expect_every_cut_is_survived(
    SimulatedDisk.new(),
    Model {},
    options,
    season_of_moves(),
    seed,
  ) > 50
}
