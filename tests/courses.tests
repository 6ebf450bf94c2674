// Worked examples of courses.

import rankings {
  Applicant, Change, Course, Cutoff, Damage, Entrant, Options, Ranked, Rankings, Refusal,
}
import ../drive { Drive }
import ../simulated_disk { SimulatedDisk }
import ./helpers/cuts { Run, Step }
import ./helpers/model { Model, expect_agreement }
import ./helpers/samples {
  course_lines, course_sizes, expect_the_seven, office_with_courses, the_seven,
}

with Drive = SimulatedDisk.new()

test "a course's code is from 1 to 9,999" {
  expect [-1, 0, 1, 9_999, 10_000].filter_map(code => Course.of(code)) == [1, 9_999]
}

test "a load gives each applicant their course" {
  var office = office_with_courses(the_seven)
  expect_the_seven(edit office)
  office = Rankings.open()
  expect_the_seven(edit office)
}

test "a load is refused if a number is in two courses, or anyone is listed already" {
  var office = Rankings.open()
  twice = the_seven + [Entrant { number: 104, score: 1, course: 12 }]
  expect office.load_with_courses(twice) fails Refusal.already_listed(104)
  office.load([Applicant { number: 1, score: 1 }])
  expect office.load_with_courses(the_seven) fails Refusal.not_empty
  expect office.courses() == []
}

// With these pages, 161 applicants make four levels, whether in one course or in the directory.
test "a load of any size, in any number of courses, agrees with the model" {
  var office = Rankings.open(Options { page_size: 128, cache_pages: 4 })
  (size, course_count) = (each(0, 1, 2, 11, 50, 200), each(1, 3, 9_999))
  entrants = List.filled_by(size, n => Entrant {
    number: n * 37 % 211,
    score: n * n % 23,
    course: if n % 7 == 0 { none } else { 9_999 - n * 50 % course_count },
  })

  office.load_with_courses(entrants)
  office = Rankings.open()
  expect_agreement(edit office, Model.of(entrants))
}

test "a correction keeps the course, and a withdrawal forgets it" {
  var office = office_with_courses(the_seven)
  if each(false, true) {
    office.apply([
      :correct(107, 300),
      :withdraw(102),
      :add(102, 280),
      :withdraw(103),
      :withdraw(106),
    ])
  } else {
    expect office.correct(107, 300) == 240 and office.withdraw(102) == 280
    office.add(102, 280)
    for number in [103, 106] { office.withdraw(number) }
  }

  office = Rankings.open()
  expect course_sizes(edit office) == [(7, 3)] and office.course_of(102) is none
  expect course_lines(edit office, 7) == ["1 107 300", "2 104 280", "3 101 250"]
  office.verify()
}

test "courses that have been emptied give back their pages, and can be loaded again" {
  var office = Rankings.open(Options { page_size: each(128, 4096), cache_pages: 2 }), first_size = 0
  for round in 0..4 {
    entrants =
      List.filled_by(90, n => Entrant { number: n, score: n % 9, course: 1 + 30 * round + n % 30 })
    office.load_with_courses(entrants)
    if round == 0 { first_size = Drive.contents(:pages).size }
    expect_agreement(edit office, Model.of(entrants))
    office.apply(entrants.map(entrant => Change.withdraw(entrant.number)))
    expect_agreement(edit office, Model {})
  }

  // Only the last page's spare place can have been added.
  expect Drive.contents(:pages).size <= first_size + 4096
}

test "a move gives back the old course, and leaves the overall listing alone" {
  var office = office_with_courses(the_seven)
  overall = office.listing(1, 100)
  expect office.move(104, 12) == 7
  expect course_lines(edit office, 7) == ["1 102 280", "2 101 250", "3 107 240"]
  expect course_lines(edit office, 12) == ["1 103 310", "2 104 280", "2 106 280"]
  expect office.listing(1, 100) == overall

  writes = Drive.usage.writes
  expect office.move(104, 12) == 12 and office.move(105, none) is none
  expect office.move(300, 12) fails Refusal.not_listed(300)
  expect office.move(300, none) fails Refusal.not_listed(300)
  expect office.add(101, 250, 12) fails Refusal.already_listed(101)
  office.apply([:move(104, 30), :move(104, 12)])
  expect Drive.usage.writes == writes
  office.verify()
}

test "a course that everyone has left answers as empty rankings do" {
  var office = office_with_courses(the_seven)
  office.correct(107, 300)
  office.withdraw(103)
  expect office.move(106, none) == 12
  office.add(103, 310)
  expect course_sizes(edit office) == [(7, 4)] and office.course_cutoff(12, 1) is none
  expect course_lines(edit office, 7) == ["1 107 300", "2 102 280", "2 104 280", "4 101 250"]
  expect office.size() == 7 and office.rank_of(103) == 1 and office.rank_of(107) == 2
  office.verify()
}

test "applicants can be added to their courses one at a time, each in one write and one sync" {
  var office = Rankings.open()
  before = Drive.usage
  for entrant in the_seven { office.add(entrant.number, entrant.score, entrant.course) }
  expect Drive.usage.writes == before.writes + 7 and Drive.usage.syncs == before.syncs + 7
  Drive.cut_power(0)
  office = Rankings.open()
  expect_the_seven(edit office)
}

const mixed_batch: List<Change> = [
  :add_to_course(108, 200, 7),
  :move(108, 9_999),
  :correct(108, 320),
  :withdraw(101),
  :add_to_course(101, 250, 12),
]

test "a batch makes its moves in order with its other changes" {
  var office = office_with_courses(the_seven)
  office.apply(mixed_batch)
  expect course_sizes(edit office) == [(7, 3), (12, 3), (9_999, 1)]
  expect course_lines(edit office, 12) == ["1 103 310", "2 106 280", "3 101 250"]
  expect course_lines(edit office, 9_999) == ["1 108 320"]
  office.verify()
}

test "a batch with refused moves names the lowest number, and changes nothing" {
  var office = office_with_courses(the_seven)
  batch = mixed_batch + [:move(300, 7), :withdraw(102), :move(102, 12)]
  expect office.apply(batch) fails Refusal.not_listed(102)
  expect_the_seven(edit office)
}

test "wherever the power fails, a batch that corrects and moves someone does both or neither" {
  options = Options { cache_pages: each(1, 1024) }
  steps: List<Step> = [:load_with_courses(the_seven), :batch([:correct(101, 320), :move(101, 30)])]
  Run { options, steps }.for_each_stop(stop => {
    if stop.steps_done == 0 { return }  // The batch hadn't begun.
    for seed in 0..6 {
      with Drive = stop.disk_after_cut(seed) {
        var office = Rankings.open(options)
        if stop.steps_done == steps.size or office.course_size(30) > 0 {
          expect office.rank_of(101) == 1 and course_lines(edit office, 30) == ["1 101 320"]
          expect course_lines(edit office, 7) == ["1 102 280", "1 104 280", "3 107 240"]
          office.verify()
        } else {
          expect_the_seven(edit office)
        }
      }
    }
  })
}

// Returns 1 if the question reports damage. Otherwise, it has to say that its answer was right.
fn reports<E>(is_right: fn() -> Bool fails Damage | E) -> Int {
  answer = is_right() catch Damage(_) { return 1 }
  expect answer
  0
}

test "a damaged page never gives a wrong answer about a course" {
  entrants = List.filled_by(36, n => Entrant { number: n, score: n % 5, course: min(n + 1, 12) })
  var office = Rankings.open(Options { page_size: 128 }), count = 0
  office.load_with_courses(entrants)
  model = Model.of(entrants)
  for offset in 0..Drive.contents(:pages).size by 61 {
    Drive.damage(:pages, offset, 4)
    office = Rankings.open()
    count += reports(() => office.courses() == model.course_sizes())
    for course in [1, 12, 13] {
      expected = model.within(course).listing()
      count += reports(() => office.course_listing(course, 1, 100) == expected)
      count += reports(() => office.course_cutoff(course, 3) == model.within(course).cutoff(3))
      for line in expected {
        count += reports(() => office.course_rank_of(line.number) == line.rank)
      }
    }

    Drive.damage(:pages, offset, 4)
  }

  expect count > 100
}
