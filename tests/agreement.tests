import random
import rankings { Applicant, ApplicationNumber, Change, Options, Rankings, Refusal, Score }
import ../drive { Drive }
import ../simulated_disk { SimulatedDisk }
import ./helpers/model { Model, expect_agreement, make }

with Drive = SimulatedDisk.new()

// A leaf holds 10 keys and a branch 5 children, so that small tests make deep trees.
const tiny = Options { page_size: 128, cache_pages: 4, log_limit: 1500 }

type Step =
  | add(ApplicationNumber, Score)
  | correct(ApplicationNumber, Score)
  | withdraw(ApplicationNumber)
  | reopen

fn take_step(edit office: Rankings, edit model: Model, step: Step) {
  match step {
    :add(number, score) => if model.scores.has(number) {
      expect office.add(number, score) fails Refusal.already_listed(number)
    } else {
      office.add(number, score)
      model.scores[number] = score
    }
    :correct(number, score) => if model.scores.has(number) {
      expect office.correct(number, score) == model.scores.put(number, score)
    } else {
      expect office.correct(number, score) fails Refusal.not_listed(number)
    }
    :withdraw(number) => if model.scores.has(number) {
      expect office.withdraw(number) == model.scores.swap_remove(number)
    } else {
      expect office.withdraw(number) fails Refusal.not_listed(number)
    }
    :reopen => office = Rankings.open(tiny)
  }
}

test "any numbers and scores agree with the model" (steps: List<Step>, probe: Score) {
  var office = Rankings.open(tiny), model = Model {}
  for step in steps {
    take_step(edit office, edit model, step)
    expect office.rank_of_score(probe) == model.rank_of_score(probe)
  }

  expect_agreement(edit office, model)
}

test "the extreme numbers and scores agree with the model" {
  var office = Rankings.open(tiny), model = Model {}
  numbers = [0, 1, 0xffff_ffff, 1 << 32, Int.max_value() - 1, Int.max_value()]
  scores = [rankings.min_score, rankings.min_score + 1, -1, 0, rankings.max_score]
  for number in numbers { take_step(edit office, edit model, :add(number, 5)) }
  for score in scores {
    for number in numbers {
      take_step(edit office, edit model, :correct(number, score))
      expect_agreement(edit office, model)
    }
  }
}

// With one score everyone ties, with five a tie spans several leaves, and with 400 few tie.
test "a season that grows and shrinks agrees with the model" (seed: Int) {
  var office = Rankings.open(tiny), model = Model {}, rng = random.new(seed)
  score_count = [1, 5, 400][rng.below(3)]
  for share_of_adds in [0.9, 0.5, 0.0] {
    for _ in 0..400 {
      (number, score) = (rng.below(200), rng.below(score_count))
      step: Step = if rng.chance(0.01) {
        :reopen
      } else if rng.chance(0.4) {
        :correct(number, score)
      } else if rng.chance(share_of_adds) {
        :add(number, score)
      } else {
        :withdraw(number)
      }

      take_step(edit office, edit model, step)
      expect office.rank_of_score(score) == model.rank_of_score(score)
    }

    expect_agreement(edit office, model)
  }
}

test "batches agree with the model" (batches: List<List<Change>>) {
  var office = Rankings.open(tiny), model = Model {}
  for batch in batches {
    if model.after(batch) is some(changed) {
      office.apply(batch)
      model = changed
    } else {
      expect office.apply(batch) fails Refusal(_)
    }

    expect_agreement(edit office, model)
  }
}

// With so few applicants, a batch often changes one of them several times, or is refused.
test "any mix of changes to a few extreme applicants agrees with the model" (seed: Int) {
  var office = Rankings.open(Options { page_size: [128, 4096][seed & 1], cache_pages: 2 })
  var model = Model {}, rng = random.new(seed)
  for _ in 0..30 {
    batch = List.filled_by(rng.between(1, 4), _ => {
      number = [0, 1 << 32, Int.max_value()][rng.below(3)]
      score = [rankings.min_score, 0, rankings.max_score][rng.below(3)]
      course = [1, 2, 9_999][rng.below(3)]
      choices: List<Change> = [
        :add(number, score),
        :add_to_course(number, score, course),
        :correct(number, score),
        :withdraw(number),
        :move(number, course),
        :move(number, none),
      ]

      choices[rng.below(choices.size)]
    })

    if model.after(batch) is some(changed) {
      make(edit office, batch)
      model = changed
    } else {
      expect make(edit office, batch) fails Refusal(_)
    }

    expect_agreement(edit office, model)
  }
}

// A load puts up to 8 keys in a leaf, 4 children in a branch and 5 in the root, so it adds a level
// at 9, 41 and 161.
test "a load of any size agrees with the model, and so does a second once all have withdrawn" {
  var office = Rankings.open(tiny)
  size = each(0, 1, 8, 9, 17, 32, 33, 40, 41, 128, 129, 160, 161)
  applicants = List.filled_by(size, n => Applicant { number: n * 37 % 163, score: n * n % 23 })
  model = Model { scores: Map.of(applicants, entry => (Int(entry.number), Int(entry.score))) }
  for _ in 0..2 {
    office.load(applicants)
    office = Rankings.open(tiny)
    expect_agreement(edit office, model)
    office.apply(applicants.map(entry => Change.withdraw(entry.number)))
    expect_agreement(edit office, Model {})
  }
}

test "loaded applicants are still found once their scores have been lowered or raised" {
  var office = Rankings.open(tiny), model = Model {}
  office.load(List.filled_by(50, number => Applicant { number, score: 200 }))
  score = each(100, 300)
  for number in 0..50 {
    office.correct(number, score)
    model.scores[number] = score
  }

  expect_agreement(edit office, model)
}
