// Interrupts work on a drive, and checks what's there afterwards.
//
// - To test a run of steps that you've chosen, use `expect_every_cut_is_survived`.
// - To check something else wherever such a run stops, use `for_each_stop`.
// - To draw steps until the drive fails, use `Progress.work_until_failure`. Then cut the power,
//   reopen, and call `Progress.expect_recovered`.

import rankings { Applicant, Change, Entrant, Options, Rankings }
import ../../drive { Drive, DriveFailed }
import ../../simulated_disk { SimulatedDisk }
import ./model { Model, make, read_back }

// One call that saves something. A single change is made by its own call, and a batch by `apply`.
pub type Step =
  | load(List<Applicant>)
  | load_with_courses(List<Entrant>)
  | single(Change)
  | batch(List<Change>)
  | checkpoint

pub fn Step.for_changes(take changes: List<Change>) -> Step {
  if changes is [only] { :single(only) } else { :batch(changes) }
}

fn Step.take_in(self, edit office: Rankings) {
  match self {
    :load(applicants) => office.load(applicants)
    :load_with_courses(entrants) => office.load_with_courses(entrants)
    :single(change) => make(edit office, [change])
    :batch(changes) => office.apply(changes)
    :checkpoint => office.checkpoint()
  }
}

fn Step.model_after(self, before: Model) -> Model {
  changes: List<Change> = match self {
    :load(applicants) => applicants.map(entry => Change.add(entry.number, entry.score))
    :load_with_courses(entrants) => entrants.flat_map(entry => [
      Change.add(entry.number, entry.score),
      :move(entry.number, entry.course),
    ])
    :single(change) => [change]
    :batch(listed) => listed
    :checkpoint => []
  }

  before.after(changes) else panic("the step is allowed")
}

// `saved` is the state after the last call that returned, and `attempted` is the state that the
// latest call was making.
pub data Progress { saved: Model, attempted: Model }

pub fn Progress.at(model: Model) -> Progress { Progress { saved: model, attempted: model } }

pub fn Progress.attempt(edit self, edit office: Rankings, step: Step) {
  @attempted = step.model_after(@saved)
  step.take_in(edit office)
  @saved = @attempted
}

// This only ends by failing. `next_step` has to give a step that the saved state allows.
pub fn Progress.work_until_failure(edit self, edit office: Rankings, next_step: fn(Model) -> Step) {
  loop { @attempt(edit office, next_step(@saved)) }
}

// The rankings have to verify, and be in one of the two states. That one then counts as saved.
pub fn Progress.expect_recovered(edit self, edit office: Rankings) {
  found = read_back(edit office)
  expect found == @saved or found == @attempted
  self = Progress.at(found)
}

// A run opens a drive, which lists those in `first`, and takes some steps.
pub data Run {
  start: SimulatedDisk = SimulatedDisk.new(),
  first: Model = Model {},
  options: Options = Options {},
  steps: List<Step>,
}

// The drive stopped after this many operations, by when `steps_done` of the steps had returned.
pub data Stop { disk: SimulatedDisk, operations: Size, steps_done: Size, progress: Progress }

// Stops the run at each of its operations in turn, and at last lets it finish. Calls visit each
// time, before any power cut, and returns how many operations the run has.
pub fn Run.for_each_stop<E>(self, visit: fn(Stop) fails E) -> ignorable Size {
  var models: List<Model> = [@first], operations: Size = 0
  for index, step in @steps { models.push(step.model_after(models[index])) }
  loop {
    var disk = copy @start, steps_begun: Size = 0, steps_done: Size = 0
    disk.stop_after(operations)
    with Drive = edit disk {
      {
        var office = Rankings.open(@options)
        for step in @steps {
          steps_begun += 1
          step.take_in(edit office)
          steps_done += 1
        }
      } catch DriveFailed(_) {}
    }

    progress = Progress { saved: models[steps_done], attempted: models[steps_begun] }
    visit(Stop { disk, operations, steps_done, progress })
    if steps_done == @steps.size { return operations }
    operations += 1
  }
}

// Returns the disk as a power cut leaves it. With a seed of none, the disk resumes instead, and
// keeps its unsynced writes.
pub fn Stop.disk_after_cut(self, seed: Int?) -> SimulatedDisk {
  var disk = @disk
  if seed is some(chosen) { disk.cut_power(chosen) } else { disk.resume() }
  disk
}

// Wherever the drive stops, the step under way is whole or undone, and no earlier one is lost. The
// run can then be finished, and that's kept too. Returns how many operations the run has.
pub fn Run.expect_every_cut_is_survived(self, seed: Int?) -> Size {
  var finished = @first
  for step in @steps { finished = step.model_after(finished) }
  @for_each_stop(stop => {
    var disk = stop.disk_after_cut(seed.map(offset => 100 * stop.operations + offset))
    with Drive = edit disk {
      var office = Rankings.open(@options), progress = copy stop.progress
      progress.expect_recovered(edit office)
      was_kept = progress.saved != stop.progress.saved
      for step in @steps[stop.steps_done + Int(was_kept)..] { step.take_in(edit office) }
    }

    disk.cut_power(stop.operations)
    with Drive = edit disk {
      var office = Rankings.open(@options)
      expect read_back(edit office) == finished
    }
  })
}
