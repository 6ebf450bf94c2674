import ./simulated_disk { SimulatedDisk }

with Drive = SimulatedDisk.new()

test "scores can be added, corrected and withdrawn, and are there when the drive is reopened" {
  var office = Rankings.open()
  office.add(101, 250)
  office.add(102, 310)
  expect office.correct(101, 275) == 250
  expect office.withdraw(102) == 310

  office = Rankings.open()
  expect office.size() == 1 and office.score_of(101) == 275 and office.score_of(102) is none
  office.verify()
}

test "a change that's refused, or to the same score, writes nothing" {
  var office = Rankings.open()
  office.add(101, 250)
  writes = Drive.usage.writes
  expect office.add(101, 300) fails Refusal.already_listed(101)
  expect office.correct(102, 300) fails Refusal.not_listed(102)
  expect office.withdraw(100) fails Refusal.not_listed(100)
  expect office.correct(101, 250) == 250
  expect Drive.usage.writes == writes and office.score_of(101) == 250
}

test "a drive keeps the page size that it began with" {
  var office = Rankings.open(Options { page_size: 128 })
  for number in 0..50 { office.add(number, number % 7) }
  office.checkpoint()
  office = Rankings.open(Options { page_size: 65_536 })
  expect office.size() == 50 and office.pages.pager.page_size == 128
  office.verify()
}

test "verify finds an applicant with two scores" {
  var office = Rankings.open()
  office.add(101, 250)
  twin = Applicant { number: 101, score: 300 }
  is_in_both_trees = each(false, true)
  office.pages.act((edit pages) => {
    by_score.insert(edit pages, twin.listing_key())
    if is_in_both_trees { by_number.insert(edit pages, twin.number_key()) }
  })

  expect office.verify() fails Damage.trees_disagree
}
