import ./simulated_disk { SimulatedDisk }

with Drive = SimulatedDisk.new()

test "scores can be added, corrected and withdrawn, and are there when the drive is reopened" {
  var office = Rankings.open()
  office.add(101, 250)
  office.add(102, 310)
  expect office.correct(101, 275) == 250
  expect office.withdraw(102) == 310

  office = Rankings.open()
  expect office.size() == 1 and office.score_of(101) == 275 and office.score_of(102) is none
  office.verify()
}

test "a change that's refused, or to the same score, writes nothing" {
  var office = Rankings.open()
  office.add(101, 250)
  writes = Drive.usage.writes
  expect office.add(101, 300) fails Refusal.already_listed(101)
  expect office.correct(102, 300) fails Refusal.not_listed(102)
  expect office.withdraw(100) fails Refusal.not_listed(100)
  expect office.correct(101, 250) == 250
  office.apply([:correct(101, 1), :correct(101, 250)])
  expect Drive.usage.writes == writes and office.score_of(101) == 250
}

test "a drive keeps the page size that it began with" {
  var office = Rankings.open(Options { page_size: 128 })
  for number in 0..50 { office.add(number, number % 7) }
  office.checkpoint()
  office = Rankings.open(Options { page_size: 65_536 })
  expect office.size() == 50 and office.store.pager.geometry.page_size == 128
  office.verify()
}

test "verify finds an applicant with two scores" {
  var office = Rankings.open()
  office.add(101, 250)
  twin = Applicant { number: 101, score: 300 }
  is_in_both_trees = each(false, true)
  office.store.act((edit store) => {
    by_score.insert(edit store, twin.listing_key())
    if is_in_both_trees { by_number.insert(edit store, twin.number_key()) }
  })

  expect office.verify() fails Damage.trees_disagree
}

test "verify finds an applicant who is missing from one tree, or has another score there" {
  var office = Rankings.open()
  office.add(101, 250)
  listed = Applicant { number: 101, score: 250 }
  other = Applicant { number: 101, score: 300 }
  office.store.act((edit store) => match each(0..3) {
    0 => by_score.remove(edit store, listed.listing_key())
    1 => by_number.remove(edit store, listed.number_key())
    else => by_score.replace(edit store, listed.listing_key(), other.listing_key())
  })

  expect office.verify() fails Damage.trees_disagree
}

type CourseFault =
  | other_score
  | missing_line
  | extra_line
  | line_in_other_course
  | missing_member
  | member_of_other_course
  | member_of_two
  | member_without_line
  | member_not_listed
  | impossible_course
  | empty_course
  | two_listings

test "verify finds a course that disagrees with the rest of the drive" {
  var office = Rankings.open()
  office.load_with_courses([
    Entrant { number: 1, score: 200, course: 7 },
    Entrant { number: 2, score: 200, course: 7 },
    Entrant { number: 3, score: 200, course: 12 },
    Entrant { number: 4, score: 200 },
  ])

  CourseTrees { members, directory } =
    CourseTrees.at(office.store.anchors else panic("it has courses"))
  seven = listing_at(payload(directory.key_at(edit office.store, 0)))
  twelve = listing_at(payload(directory.key_at(edit office.store, 1)))
  lines = List.filled_by(6, number => Applicant { number, score: 200 }.listing_key())
  office.store.act((edit store) => match each(CourseFault.all) {
    :other_score =>
      seven.replace(edit store, lines[2], Applicant { number: 2, score: 199 }.listing_key())
    :missing_line => seven.remove(edit store, lines[2])
    :extra_line => twelve.insert(edit store, lines[4])
    :line_in_other_course => {
      seven.remove(edit store, lines[2])
      twelve.insert(edit store, lines[2])
    }
    :missing_member => members.remove(edit store, member_key(3, 12))
    :member_of_other_course => members.replace(edit store, member_key(2, 7), member_key(2, 12))
    :member_of_two => {
      members.insert(edit store, member_key(2, 12))
      twelve.insert(edit store, lines[2])
    }
    :member_without_line => members.insert(edit store, member_key(4, 12))
    :member_not_listed => {
      members.insert(edit store, member_key(5, 12))
      twelve.insert(edit store, lines[5])
    }
    :impossible_course => members.insert(edit store, member_key(4, 9_999) + 1)
    :empty_course => {
      root = tree.create_root(edit store)
      directory.insert(edit store, directory_key(8, root))
    }
    :two_listings => {
      root = tree.create_root(edit store)
      directory.insert(edit store, directory_key(7, root))
      seven.remove(edit store, lines[2])
      listing_at(root).insert(edit store, lines[2])
    }
  })

  expect office.verify() fails Damage.trees_disagree
}

test "verify finds a course with a wrong count, or one that the directory has lost" {
  var office = Rankings.open(Options { page_size: 128 })
  office.load_with_courses(List.filled_by(20, number => Entrant { number, score: 1, course: 7 }))
  directory = CourseTrees.at(office.store.anchors else panic("it has a course")).directory
  entry = directory.key_at(edit office.store, 0)
  root = payload(entry)
  if each(false, true) {
    office.store.act((edit store) => store.perform(:recount(Spot { page: root, slot: 1 }, 1)))
    expect office.verify() fails Damage.wrong_count(root)
  } else {
    office.store.act((edit store) => directory.remove(edit store, entry))
    expect office.verify() fails Damage.trees_disagree
  }
}

test "a line that's lost from a leaf is a wrong count overall, and a disagreement in a course" {
  var office = Rankings.open(Options { page_size: 128 })
  office.load_with_courses(List.filled_by(20, number => Entrant { number, score: 1, course: 7 }))
  seven = office.tree_of(7) else panic("it has applicants")
  listed = each(by_score, seven)
  first_leaf = branch.child_at(office.store.page(listed.root(office.store.pager)), 0)
  office.store.act((edit store) => store.perform(:remove(Spot { page: first_leaf, slot: 0 })))
  if listed == by_score {
    expect office.verify() fails Damage.wrong_count(0)
  } else {
    expect office.verify() fails Damage.trees_disagree
  }
}

fn five_applicants() -> Rankings {
  var office = Rankings.open()
  for (number, score) in [(104, 280), (101, 250), (105, 310), (102, 280), (103, 199)] {
    office.add(number, score)
  }

  office
}

test "equal scores share a rank, and are listed by number" {
  var office = five_applicants()
  expect office.listing(1, 10).map(line => (line.rank, line.number))
    == [(1, 105), (2, 102), (2, 104), (4, 101), (5, 103)]
  expect office.listing(3, 2).map(line => (line.rank, line.number)) == [(2, 104), (4, 101)]
  expect office.rank_of(102) == 2 and office.rank_of(104) == 2 and office.rank_of(106) is none
  expect office.applicant_at(3) == Ranked { rank: 2, number: 104, score: 280 }
  expect office.rank_of_score(279) == 4
}

test "ranks stay right when scores share a slot among the remembered counts" {
  var office = Rankings.open()
  office.load(List.filled_by(3, n => Applicant { number: n + 1, score: [-824, 200, 1_224][n] }))
  expect office.rank_of(1) == 3 and office.rank_of(2) == 2 and office.rank_of(3) == 1
  office.correct(1, 2_248)
  expect office.rank_of(3) == 2 and office.rank_of(2) == 3 and office.rank_of(1) == 1
  expect office.count_between(200, 1_223) == 1
}

test "a cutoff admits a whole tie" {
  var office = five_applicants()
  expect office.cutoff(1) == Cutoff { score: 310, admitted: 1, above: 0, tied: 1, places_left: 1 }
  expect office.cutoff(2) == Cutoff { score: 280, admitted: 3, above: 1, tied: 2, places_left: 1 }
  expect office.cutoff(9) == Cutoff { score: 199, admitted: 5, above: 4, tied: 1, places_left: 5 }
  expect office.cutoff(0) is none
}

test "a count includes both ends" {
  var office = five_applicants()
  expect office.count_between(250, 280) == 3 and office.count_between(251, 279) == 0
  expect office.count_between(min_score, max_score) == 5 and office.count_between(310, 199) == 0
}

test "nobody is past the end" {
  var office = Rankings.open()
  expect office.applicant_at(1) is none and office.cutoff(5) is none
  expect office.listing(1, 5).is_empty() and office.rank_of_score(0) == 1
  office.add(1, 1)
  expect office.applicant_at(Int.max_value()) is none
  expect office.listing(Int.max_value(), 1 << 56).is_empty()
    and office.listing(1, 1 << 56).size == 1
}

test "a batch is made in order, with one sync" {
  var office = five_applicants()
  syncs = Drive.usage.syncs
  office.apply([
    :add(106, 100),
    :correct(106, 400),
    :withdraw(105),
    :withdraw(101),
    :add(101, 290),
    :add(107, 1),
    :withdraw(107),
  ])

  expect Drive.usage.syncs == syncs + 1
  office = Rankings.open()
  office.verify()
  expect office.listing(1, 9).map(line => (line.number, line.score))
    == [(106, 400), (101, 290), (102, 280), (104, 280), (103, 199)]
}

test "a batch with one refused change makes none" {
  var office = five_applicants()
  before = office.listing(1, 9)
  writes = Drive.usage.writes
  expect office.apply([:correct(101, 1), :add(9, 1), :add(9, 2)]) fails Refusal.already_listed(9)
  expect office.apply([:withdraw(101), :correct(101, 1)]) fails Refusal.not_listed(101)
  expect office.listing(1, 9) == before and Drive.usage.writes == writes
}

test "a load is refused if a number repeats, or anyone is listed already" {
  var office = Rankings.open()
  (first, second) = (Applicant { number: 7, score: 200 }, Applicant { number: 3, score: 210 })
  expect office.load([
    first,
    second,
    Applicant { number: 7, score: 1 },
  ]) fails Refusal.already_listed(7)
  office.load([first])
  expect office.load([second]) fails Refusal.not_empty
  expect office.listing(1, 9) == [Ranked { rank: 1, number: 7, score: 200 }]
}

test "pages of any size split and merge" {
  page_size = each(131, 1000, 65_536)
  count = max(1000, page_size / 5)  // This is enough for a few leaves.
  var office = Rankings.open(Options { page_size, cache_pages: 2 })
  office.apply(List.filled_by(count, n => Change.add(n, n)))
  office.apply(List.filled_by(count - 3, n => Change.withdraw(n)))
  office = Rankings.open()
  office.verify()
  expect office.listing(1, 9).map(line => line.number) == [count - 1, count - 2, count - 3]
}

test "a failure says what went wrong" {
  expect "{Refusal.not_listed(7)}" == "application 7 isn't listed"
  expect "{Damage.bad_checksum(3)}" == "page 3 doesn't match its checksum"
}
