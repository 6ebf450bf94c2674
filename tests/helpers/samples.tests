// The applicants of the worked examples, and short ways to load them and read them back.

import rankings { Applicant, Course, Cutoff, Entrant, Options, Ranked, Rankings }

pub const the_three = [
  Applicant { number: 101, score: 250 },
  Applicant { number: 102, score: 280 },
  Applicant { number: 103, score: 310 },
]

pub const the_four: List<Entrant> = [
  Entrant { number: 101, score: 250, course: 7 },
  Entrant { number: 102, score: 280, course: 7 },
  Entrant { number: 103, score: 310, course: 12 },
  Entrant { number: 104, score: 280 },
]

pub const the_seven: List<Entrant> = [
  Entrant { number: 101, score: 250, course: 7 },
  Entrant { number: 102, score: 280, course: 7 },
  Entrant { number: 103, score: 310, course: 12 },
  Entrant { number: 104, score: 280, course: 7 },
  Entrant { number: 105, score: 295 },
  Entrant { number: 106, score: 280, course: 12 },
  Entrant { number: 107, score: 240, course: 7 },
]

// Opens a blank drive and loads it. The load's checkpoint starts the odd log.
pub fn office_with(applicants: [Applicant], options: Options = Options {}) -> Rankings {
  var office = Rankings.open(options)
  office.load(applicants)
  office
}

pub fn office_with_courses(entrants: [Entrant], options: Options = Options {}) -> Rankings {
  var office = Rankings.open(options)
  office.load_with_courses(entrants)
  office
}

pub fn course_sizes(edit office: Rankings) -> List<(Int, Int)> {
  office.courses().map(entry => (Int(entry.course), Int(entry.size)))
}

pub fn overall_lines(edit office: Rankings) -> List<Text> { office.listing(1, 100).map(line_text) }

pub fn course_lines(edit office: Rankings, course: Course) -> List<Text> {
  office.course_listing(course, 1, 100).map(line_text)
}

fn line_text(line: Ranked) -> Text { "{line.rank} {line.number} {line.score}" }

pub fn expect_the_seven(edit office: Rankings) {
  expect course_sizes(edit office) == [(7, 4), (12, 2)]
  expect course_lines(edit office, 7) == ["1 102 280", "1 104 280", "3 101 250", "4 107 240"]
  expect office.course_applicant_at(7, 2) == Ranked { rank: 1, number: 104, score: 280 }
  expect office.course_cutoff(7, 1)
    == Cutoff { score: 280, admitted: 2, above: 0, tied: 2, places_left: 1 }
  expect office.course_cutoff(7, 9)
    == Cutoff { score: 240, admitted: 4, above: 3, tied: 1, places_left: 6 }
  expect office.course_count_between(7, 250, 300) == 3 and office.course_rank_of_score(7, 260) == 3
  expect office.course_of(101) == 7 and office.course_rank_of(101) == 3
  expect office.rank_of(101) == 6 and office.rank_of(105) == 2
  for number in [105, 300] {
    expect office.course_of(number) is none and office.course_rank_of(number) is none
  }

  expect office.course_size(8) == 0 and course_lines(edit office, 8) == []
  expect office.course_cutoff(8, 1) is none and office.course_rank_of_score(8, 260) == 1
  office.verify()
}
