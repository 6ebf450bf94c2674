// Times courses among two million applicants, and fails if an answer is wrong.

import random
import rankings { Change, CourseSize, Cutoff, Entrant, Rankings }
import ../drive { Drive }
import ../simulated_disk { SimulatedDisk }

const size = 2_000_000
const calls = 200_000
const first_number = 202_700_000_000

data WrongAnswer { question: Text }

fn check(question: Str, is_right: Bool) {
  if not is_right { fail WrongAnswer { question } }
}

// Runs `step` this many times, and prints the average time.
fn measure<E>(name: Str, times: Int, step: fn() fails E) {
  start = Clock.monotonic()
  for _ in 0..times { step() }
  micros = F64((Clock.monotonic() - start).micros()) / F64(times)
  Console.print("{name.pad_end(32)}{micros.to_fixed(2).pad_start(12)} us")
}

fn check_course_7(edit office: Rankings) {
  number = first_number + 206
  check("size", office.course_size(7) == 10_000)
  check("count", office.course_count_between(7, 200, 250) == 1_262)
  check(
    "cutoff",
    office.course_cutoff(7, 160)
      == Cutoff { score: 394, admitted: 175, above: 150, tied: 25, places_left: 10 },
  )
  check("ranks", office.course_rank_of(number) == 4_838 and office.rank_of(number) == 967_485)

  check("move", office.move(number, 200) == 7)
  check("new ranks", office.course_rank_of(number) == 4_845 and office.rank_of(number) == 967_485)
  check("new sizes", office.course_size(200) == 10_001 and office.course_size(7) == 9_999)
  check("new count", office.course_count_between(7, 200, 250) == 1_261)
  measure("verify", 1, () => office.verify())
}

fn measure_calls(edit office: Rankings) {
  var rng = random.new(1)
  measure("course_rank_of", calls, () => _ = office.course_rank_of(first_number + rng.below(size)))
  measure(
    "course_cutoff",
    calls,
    () => _ = office.course_cutoff(rng.between(1, 200), rng.below(10_000)),
  )
  measure(
    "correct",
    calls,
    () => _ = office.correct(first_number + rng.below(size), rng.below(401)),
  )
  measure("move", calls, () => _ = office.move(first_number + rng.below(size), rng.between(1, 200)))
}

fn last_course(number: Int) -> Int { 1 + number % 9_999 }

// Each course has to have just its own lines of the overall listing, in the same order.
fn check_every_course(edit office: Rankings) {
  var expected = List.filled(9_999, List<(Int, Int)>())
  for line in office.listing(1, size) {
    expected[last_course(line.number) - 1].push((line.number, line.score))
  }

  sizes =
    List.filled_by(9_999, index => CourseSize { course: index + 1, size: expected[index].size })
  check("courses", office.courses() == sizes)
  for index, lines in expected {
    listing = office.course_listing(index + 1, 1, size)
    check("listing", listing.map(line => (Int(line.number), Int(line.score))) == lines)
  }
}

fn main() {
  var disk = SimulatedDisk.new()
  var office = with Drive = edit disk { Rankings.open() }
  with Drive = edit disk {
    entrants = List.filled_by(size, i => Entrant {
      number: first_number + i,
      score: i % 401,
      course: 1 + i % 200,
    })

    measure("load_with_courses", 1, () => office.load_with_courses(entrants))
  }

  Console.print("The pages take {disk.contents(:pages).size / size} bytes an applicant.")
  with Drive = edit disk {
    check_course_7(edit office)
    measure_calls(edit office)
    moves = List.filled_by(size, i => Change.move(first_number + i, last_course(first_number + i)))
    measure("moving all to 9,999 courses", 1, () => office.apply(moves))
  }

  disk.cut_power(1)
  with Drive = edit disk {
    measure("open, after a power cut", 1, () => office = Rankings.open())
    office.verify()
    check_every_course(edit office)
  }

  Console.print("The courses are right.")
}
