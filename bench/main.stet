// Times the package and counts its disk traffic, with about as many applicants as sit Nigeria's
// national entrance exam. Then it cuts the power, and checks ranks and cutoffs against the scores.

import random
import rankings { Applicant, Change, Cutoff, Rankings }
import ../drive { Drive }
import ../simulated_disk { SimulatedDisk }

const size = 2_000_000
const calls = 200_000
const top_score = 400

data WrongRank { number: Int }
data WrongCutoff { places: Int }

// Application numbers are scattered, so that they don't arrive in order.
fn number_of(index: Int) -> Int { 2027_0000_0000 + index * 7919 % size }

fn any_score(edit rng: random.Rng) -> Int { rng.between(0, 200) + rng.between(0, 200) }

// Runs `step` this many times, and prints the average cost.
fn measure<E>(
  edit disk: SimulatedDisk,
  name: Str,
  times: Int,
  step: fn(edit SimulatedDisk) fails E,
) {
  (before, start) = (disk.usage, Clock.monotonic())
  for _ in 0..times { step(edit disk) }
  micros = average((Clock.monotonic() - start).micros(), times)
  reads = average(disk.usage.reads - before.reads, times)
  bytes = average(disk.usage.bytes_written - before.bytes_written, times)
  Console.print("{name.pad_end(24)}{micros}{reads}{bytes}")
}

fn average(total: Int, times: Int) -> Text { (F64(total) / F64(times)).to_fixed(2).pad_start(14) }

fn measure_questions(edit disk: SimulatedDisk, edit office: Rankings, edit rng: random.Rng) {
  measure(edit disk, "rank_of", calls, (edit drive) => with Drive = edit drive {
    _ = office.rank_of(number_of(rng.below(size)))
  })

  measure(edit disk, "applicant_at", calls, (edit drive) => with Drive = edit drive {
    _ = office.applicant_at(rng.between(1, size))
  })

  measure(edit disk, "cutoff", calls, (edit drive) => with Drive = edit drive {
    _ = office.cutoff(rng.below(size))
  })

  measure(edit disk, "count_between", calls, (edit drive) => with Drive = edit drive {
    _ = office.count_between(rng.between(0, 200), rng.between(200, top_score))
  })

  measure(edit disk, "listing of everyone", 1, (edit drive) => with Drive = edit drive {
    _ = office.listing(1, size)
  })
}

fn tally_of(scores: [Int]) -> [Int; top_score + 1] {
  var tally = [0; top_score + 1]
  for score in scores { tally[score] += 1 }
  tally
}

fn check_ranks(edit office: Rankings, scores: [Int]) {
  tally = tally_of(scores)
  ranks = List.filled_by(top_score + 1, score => 1 + tally[score + 1..].sum())
  for index in 0..size by 7 {
    number = number_of(index)
    if office.rank_of(number) != ranks[scores[index]] { fail WrongRank { number } }
  }
}

// Asks for every number of places, up to one for each applicant.
fn check_cutoffs(edit office: Rankings, scores: [Int]) {
  var above = 0
  for score, tied in reverse tally_of(scores) {
    admitted = above + tied
    for places in above + 1..=admitted {
      expected = Cutoff { score, admitted, above, tied, places_left: places - above }
      if office.cutoff(places) != expected { fail WrongCutoff { places } }
    }

    above = admitted
  }
}

fn main() {
  var disk = SimulatedDisk.new(), rng = random.new(1)
  var scores = List.filled_by(size, _ => any_score(edit rng))
  var office = with Drive = edit disk { Rankings.open() }
  applicants = List.filled_by(size, i => Applicant { number: number_of(i), score: scores[i] })

  Console.print("{"each call".pad_end(24)}  microseconds         reads bytes written")
  measure(edit disk, "load", 1, (edit drive) => with Drive = edit drive { office.load(applicants) })
  measure_questions(edit disk, edit office, edit rng)

  batch = List.filled_by(size, index => {
    scores[index] = any_score(edit rng)
    Change.correct(number_of(index), scores[index])
  })

  measure(edit disk, "apply, to everyone", 1, (edit drive) => with Drive = edit drive {
    office.apply(batch)
  })

  measure(edit disk, "correct", calls, (edit drive) => with Drive = edit drive {
    index = rng.below(size)
    scores[index] = any_score(edit rng)
    office.correct(number_of(index), scores[index])
  })

  disk.cut_power(1)
  measure(edit disk, "open, after a power cut", 1, (edit drive) => with Drive = edit drive {
    office = Rankings.open()
  })

  measure(edit disk, "verify", 1, (edit drive) => with Drive = edit drive { office.verify() })
  with Drive = edit disk {
    check_cutoffs(edit office, scores)
    check_ranks(edit office, scores)
  }

  Console.print(
    "The answers are right, after replaying {office.recovery().actions_replayed} actions."
  )
}
