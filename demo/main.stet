// A day at a made-up admissions office: it loads the results, corrects a score, and loses power in
// the middle of correcting another.

import random
import rankings { Applicant, Rankings }
import ../drive { Drive, DriveFailed }
import ../simulated_disk { SimulatedDisk }

const applicant_count = 60_000
const places = 8_000
const first_number = 2027_000_001

// The exam has four subjects, each marked out of 100.
fn made_up_results() -> List<Applicant> {
  var rng = random.new(2027)
  List.filled_by(applicant_count, index => {
    var score = 0
    for _ in 0..4 { score += rng.between(10, 90) }
    Applicant { number: first_number + index, score }
  })
}

fn print_standing(edit office: Rankings, number: Int) {
  if office.score_of(number) is some(score) {
    Console.print("  {number} has {score}, and is ranked {office.rank_of_score(score)}")
  }
}

fn print_summary(edit office: Rankings) {
  Console.print("rank  application  score")
  for line in office.listing(1, 6) {
    Console.print("{"{line.rank}".pad_start(4)}   {line.number}    {line.score}")
  }

  if office.cutoff(places) is some(cutoff) {
    Console.print("The cutoff for {places} places is {cutoff.score}, and admits {cutoff.admitted}.")
  }

  Console.print("{office.count_between(180, 199)} applicants scored from 180 to 199.")
}

fn main() {
  var disk = SimulatedDisk.new()
  var office = with Drive = edit disk { Rankings.open() }
  with Drive = edit disk {
    office.load(made_up_results())
    print_summary(edit office)
  }

  Console.print("\nA script is marked again:")
  before = disk.usage.bytes_written
  with Drive = edit disk {
    print_standing(edit office, first_number)
    office.correct(first_number, 301)
    print_standing(edit office, first_number)
  }

  Console.print("  The correction logged {disk.usage.bytes_written - before} bytes.")

  Console.print("\nThe power fails while another score is being corrected to 288:")
  with Drive = edit disk { print_standing(edit office, first_number + 1) }
  disk.stop_after(0)
  with Drive = edit disk {
    _ = office.correct(first_number + 1, 288) catch DriveFailed(_) {
      Console.print("  The drive failed, so the correction may or may not have been saved.")
    }
  }

  // The seed decides whether the unsynced record is kept, lost or torn, so try others.
  disk.cut_power(2)
  with Drive = edit disk {
    office = Rankings.open()
    recovery = office.recovery()
    Console.print("  Recovery replayed {recovery.actions_replayed.with_noun("action", "actions")}.")
    Console.print("  It dropped {recovery.torn_bytes_dropped} torn bytes.")
    print_standing(edit office, first_number)
    print_standing(edit office, first_number + 1)
    office.verify()
    Console.print("  Every count is right, and all {office.size()} applicants appear once.")
  }
}
