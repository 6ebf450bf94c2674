// Worked examples of what a drive holds when it's opened again.

import rankings { Cutoff, MustReopen, Rankings, Refusal }
import ../drive { Drive }
import ../simulated_disk { SimulatedDisk }
import ./helpers/drives { snapshot }
import ./helpers/samples {
  course_lines, office_with, office_with_courses, overall_lines, the_four, the_three,
}

with Drive = SimulatedDisk.new()

test "actions are replayed at each opening, until the first change after one" {
  var office = office_with(the_three)
  office.correct(101, 260)
  office.correct(102, 290)
  for _ in 0..2 {
    office = Rankings.open()
    expect office.recovery().actions_replayed == 2 and office.rank_of(101) == 3
  }

  office.correct(103, 255)
  office = Rankings.open()
  expect office.recovery().actions_replayed == 1
  expect overall_lines(edit office) == ["1 102 290", "2 101 260", "3 103 255"]
}

test "after reopening, changes that have no effect leave every byte as it was" {
  var office = office_with(the_three)
  office.correct(101, 260)
  before = snapshot()
  office = Rankings.open()
  office.correct(101, 260)
  office.move(102, none)
  office.apply([])
  office.apply([:correct(103, 1), :correct(103, 310)])
  expect office.withdraw(104) fails Refusal.not_listed(104)
  expect snapshot() == before
}

test "rankings from before a power cut take no change, even one that would have no effect" {
  var office = office_with(the_three)
  Drive.cut_power(0)
  expect office.correct(101, 260) fails MustReopen {}
  expect office.correct(101, 250) fails MustReopen {}
  expect office.move(102, 7) fails MustReopen {}
  expect office.withdraw(104) fails MustReopen {}
  office = Rankings.open()
  expect overall_lines(edit office) == ["1 103 310", "2 102 280", "3 101 250"]
  expect office.courses() == []
}

test "a copy that's taken after a checkpoint opens, and takes changes of its own" {
  var office = office_with_courses(the_four)
  office.move(104, 7)
  office.checkpoint()
  copied = snapshot()
  var disk = SimulatedDisk.new()
  with Drive = edit disk {
    copied.restore()
    office = Rankings.open()
    expect office.recovery().actions_replayed == 0
    office.verify()
    expect course_lines(edit office, 7) == ["1 102 280", "1 104 280", "3 101 250"]
    office.correct(101, 280)
  }

  disk.cut_power(0)
  with Drive = edit disk {
    office = Rankings.open()
    expect office.course_cutoff(7, 2)
      == Cutoff { score: 280, admitted: 3, above: 0, tied: 3, places_left: 2 }
  }
}

test "a batch that swaps two courses' applicants is replayed as one action" {
  var office = office_with_courses(the_four)
  office.apply([:move(101, 12), :move(102, 12), :move(103, 7), :correct(101, 280)])
  Drive.cut_power(0)
  office = Rankings.open()
  expect office.recovery().actions_replayed == 1
  office.verify()
  expect course_lines(edit office, 7) == ["1 103 310"]
  expect course_lines(edit office, 12) == ["1 101 280", "1 102 280"]
  expect office.rank_of(101) == 2
}
