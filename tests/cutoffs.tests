// Worked examples of cutoffs, and the rules that their figures keep.

import random
import rankings { Applicant, Cutoff, Ranked, Rankings, max_score, min_score }
import ../drive { Drive }
import ../simulated_disk { SimulatedDisk }
import ./helpers/clerk { Clerk, any_options }
import ./helpers/model { Model }
import ./helpers/samples { office_with_courses, the_seven }

with Drive = SimulatedDisk.new()

fn figures(cutoff: Cutoff?) -> (Int, Int, Int, Int, Int)? {
  Cutoff { score, admitted, above, tied, places_left } = try cutoff
  (score, admitted, above, tied, places_left)
}

fn expect_the_tie_at_280(edit office: Rankings) {
  expect figures(office.cutoff(3)) == (280, 5, 2, 3, 1)
  expect figures(office.cutoff(4)) == (280, 5, 2, 3, 2)
  expect figures(office.cutoff(5)) == (280, 5, 2, 3, 3)
}

test "within a tie, each further place is left for the tied" {
  var office = office_with_courses(the_seven)
  expect_the_tie_at_280(edit office)
}

test "an applicant alone is a tie of one, and spare places are all left for the lowest" {
  var office = office_with_courses(the_seven)
  expect figures(office.cutoff(1)) == (310, 1, 0, 1, 1)
  expect figures(office.cutoff(6)) == (250, 6, 5, 1, 1)
  expect figures(office.cutoff(9)) == (240, 7, 6, 1, 3)
  expect figures(office.cutoff(1 << 56)) == (240, 7, 6, 1, (1 << 56) - 6)
  expect office.cutoff(0) is none
}

test "a course's cutoff counts only its own applicants" {
  var office = office_with_courses(the_seven)
  expect figures(office.course_cutoff(7, 1)) == (280, 2, 0, 2, 1)
  expect figures(office.course_cutoff(7, 3)) == (250, 3, 2, 1, 1)
  expect figures(office.course_cutoff(12, 2)) == (280, 2, 1, 1, 1)
  expect office.course_cutoff(8, 1) is none and office.course_cutoff(7, 0) is none
}

test "the figures follow single changes, and survive a power cut" {
  var office = office_with_courses(the_seven)
  expect_the_tie_at_280(edit office)
  office.correct(101, 280)
  office.move(106, 7)
  expect figures(office.course_cutoff(7, 3)) == (280, 4, 0, 4, 3)
  expect figures(office.cutoff(3)) == (280, 6, 2, 4, 1)
  office.withdraw(105)
  expect figures(office.cutoff(3)) == (280, 5, 1, 4, 2)

  Drive.cut_power(0)
  office = Rankings.open()
  expect figures(office.cutoff(3)) == (280, 5, 1, 4, 2)
}

test "the figures follow a batch, whether or not they were asked for before it" {
  var office = office_with_courses(the_seven)
  if each(false, true) { expect_the_tie_at_280(edit office) }
  office.apply([:correct(102, 300), :add_to_course(108, 280, 12)])
  expect figures(office.cutoff(4)) == (280, 6, 3, 3, 1)
  expect figures(office.course_cutoff(12, 2)) == (280, 3, 1, 2, 1)
}

test "a cutoff can be the highest score that there is, or the lowest" {
  var office = Rankings.open()
  scores = [max_score, max_score, min_score, min_score]
  office.load(List.filled_by(4, n => Applicant { number: n + 1, score: scores[n] }))
  expect figures(office.cutoff(1)) == (2_147_483_647, 2, 0, 2, 1)
  expect figures(office.cutoff(3)) == (-2_147_483_648, 4, 2, 2, 1)
}

fn expect_fit(cutoff: Cutoff?, places: Int, lines: [Ranked]) {
  expect (cutoff is none) == (places == 0 or lines.is_empty())
  Cutoff { score, admitted, above, tied, places_left } = cutoff else return
  expect score == lines[min(places, lines.size) - 1].score
  expect above + tied == admitted and places_left >= 1 and above + places_left == places
  expect lines.count(line => line.score == score) == tied
  expect lines.all(line => line.score != score or line.rank == above + 1)
}

// The clerk has checked each listing, and each applicant's ranks, against the model.
test "after any changes, the figures add up, and the tied rank next after those above" (seed: Int) {
  set_time_limit(120s)
  var rng = random.new(seed), clerk = Clerk.new(seed, Model {})
  var office = Rankings.open(any_options(edit rng))
  for _ in 0..2 {
    clerk.bring_to(edit office, rng.below(100))
    if rng.chance(0.5) { office = Rankings.open(any_options(edit rng)) }
    lines = office.listing(1, 100)
    for places in 0..=lines.size + 1 { expect_fit(office.cutoff(places), places, lines) }
    for entry in office.courses() {
      members = office.course_listing(entry.course, 1, 100)
      for places in 0..=members.size + 1 {
        expect_fit(office.course_cutoff(entry.course, places), places, members)
      }
    }
  }
}
