// Stops a run at each of its disk operations in turn, with leaves that are small and packed.

import rankings { Applicant, Change, Options }
import ./helpers/cuts { Run, Step }
import ./helpers/samples { the_seven }

fn number_of(n: Int) -> Int { 2027_0000_0000 + n * 77_777_777 }

const loaded_count = 330

// The corrections spread out the top of the listing, so that its leaf repacks and then splits, and
// so do the distant number and score. The withdrawals then merge leaves, and at last leave each
// root a leaf.
fn season() -> List<Step> {
  var steps: List<Step> = [
    :load(List.filled_by(loaded_count, n => Applicant { number: number_of(n), score: n % 50 })),
  ]

  for n in 0..16 {
    steps.push(:single(:correct(number_of(n * 20), 1 << (2 * n))))
  }

  steps.push(:single(:add(Int.max_value(), 25)))
  steps.push(:single(:correct(number_of(7), rankings.min_score)))
  steps.push(:batch(List.filled_by(70, n => Change.correct(number_of(n * 4 + 1), 60 + n % 2))))
  steps.push(:batch(List.filled_by(60, n => Change.withdraw(number_of(n)))))
  for n in 60..85 { steps.push(:single(:withdraw(number_of(n)))) }
  steps.push(:batch(List.filled_by(loaded_count - 90, n => Change.withdraw(number_of(85 + n)))))
  steps.push(:single(:correct(Int.max_value(), 0)))
  steps
}

test "with the default options, the power can fail at any operation" {
  set_time_limit(120s)
  seed = each(0..2)
  expect Run { steps: season() }.expect_every_cut_is_survived(seed) > 100
}

// Leaves are evicted, and read ahead, in the middle of actions, and checkpoints come often.
test "with small leaves and a small cache, the power can fail at any operation" {
  set_time_limit(120s)
  options = Options { page_size: each(512, 4096), cache_pages: 2, log_limit: 600 }
  expect Run { options, steps: season() }.expect_every_cut_is_survived(0) > 300
}

// Course 12 is emptied and its root goes to course 30, which grows until it splits. Then most of
// its applicants scatter among enough courses to split the directory, and at last they leave those.
fn season_of_moves() -> List<Step> {
  var steps: List<Step> = [:load_with_courses(the_seven), :single(:move(103, none))]
  for number in [106, 105, 101] { steps.push(:single(:move(number, 30))) }
  steps.push(:batch(List.filled_by(6, n => Change.add_to_course(n, 280, 30))))
  for n in 6..12 { steps.push(:single(:add_to_course(n, 270 + n, 30))) }
  steps.push(:single(:correct(101, 400)))
  steps.push(:batch(List.filled_by(7, n => Change.move(n, 9_999 - n))))
  for n in 7..12 { steps.push(:single(:move(n, 9_999 - n))) }
  steps.push(:single(:withdraw(11)))
  steps.push(:batch(List.filled_by(11, n => Change.move(n, 7))))
  steps
}

test "wherever the power fails in a move, I'm where I was or where I was going, and nobody else changes" {
  set_time_limit(120s)
  small = Options { page_size: 128, cache_pages: 2, log_limit: 600 }
  options = each(Options {}, small, Options { ..small, page_size: 4096 })
  seed = each<Int?>(some(0), none)
  expect Run { options, steps: season_of_moves() }.expect_every_cut_is_survived(seed) > 50
}
