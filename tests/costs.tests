import rankings { Applicant, Change, Options, Rankings }
import ../drive { Drive }
import ../simulated_disk { SimulatedDisk }

with Drive = SimulatedDisk.new()

// A load puts 8 keys in a leaf and 4 children in a branch, so 512 applicants make paths of 4 pages.
// Applicant n is on line n + 1, and ties with the others in their group of `tie_size`.
const path_size = 4

fn loaded(cache_pages: Int, tie_size: Int) -> Rankings {
  var office = Rankings.open(Options { page_size: 128, cache_pages })
  office.load(List.filled_by(512, n => Applicant { number: n, score: 10_000 - n / tie_size * 10 }))
  office
}

// With one page of cache, and a leaf in it, each page that a question visits is a read. Opening
// the drive again forgets the counts from earlier questions.
fn reads_for<R, E>(edit office: Rankings, ask: fn(edit Rankings) -> R fails E) -> Int {
  office = Rankings.open(Options { cache_pages: 1 })
  _ = office.score_of(0)
  before = Drive.usage.reads
  _ = ask(edit office)
  Drive.usage.reads - before
}

test "a question reads one path or two, however long the ties are" {
  tie_size = each(1, 100, 512)
  var office = loaded(1, tie_size)
  for n in 0..512 by 7 {
    // A cutoff skips its leaf if the branches show that one tie covers it.
    (first, next) = (n / 8 * 8, n / 8 * 8 + 8)
    skipped = Int(first > 0 and next < 512 and first / tie_size == next / tie_size)
    expect reads_for(edit office, (edit asked) => asked.score_of(n)) == path_size
    expect reads_for(edit office, (edit asked) => asked.rank_of_score(10_000 - n)) == path_size
    expect reads_for(edit office, (edit asked) => asked.rank_of(n)) == 2 * path_size
    expect reads_for(edit office, (edit asked) => asked.applicant_at(n + 1)) == 2 * path_size
    expect reads_for(edit office, (edit asked) => asked.cutoff(n + 1)) == 2 * path_size - skipped
    expect reads_for(edit office, (edit asked) => asked.count_between(n, 10_000 - n))
      == 2 * path_size
  }
}

test "a count isn't read twice, even after a correction" {
  var office = loaded(1, 100)
  expect office.rank_of_score(9_990) == 101
  office.correct(0, 5)
  before = Drive.usage.reads
  expect office.rank_of_score(9_990) == 100 and Drive.usage.reads == before
}

// Each record has a header of 16 bytes, and 15 more change the score that's kept by number.
// Removing and reinserting take 18, and each count's difference takes 4. A page number from 128
// up takes one byte more, which here means the last leaf and each branch below the root.
test "a correction is one write and one sync, and logs only the counts that change" {
  (score, bytes) = each(
    (10_005, 16 + 15 + 15),             // It keeps its line, so its key is just overwritten.
    (9_975, 16 + 15 + 18),              // It stays in its leaf.
    (9_895, 16 + 15 + 18 + 2 * 5),      // It goes to the next leaf.
    (0, 16 + 15 + 19 + 4 * 5 + 2 * 4),  // It goes to the far end, and the paths part at the root.
  )

  var office = loaded(1024, 1)
  before = Drive.usage
  office.correct(0, score)
  expect Drive.usage.writes == before.writes + 1 and Drive.usage.syncs == before.syncs + 1
  expect Drive.usage.bytes_written - before.bytes_written == bytes
}

test "a correction that splits or merges pages is still one record" {
  var office = loaded(1024, 1)
  before = Drive.usage
  for number in 0..200 { office.correct(number, 0) }
  expect Drive.usage.writes == before.writes + 200 and Drive.usage.syncs == before.syncs + 200

  // On average, a record is smaller than just one of the pages that it changes.
  expect Drive.usage.bytes_written - before.bytes_written < 200 * 128

  office = Rankings.open()
  expect office.recovery().actions_replayed == 200
  office.verify()
}

// The two trees have 170 pages. Making the changes in the order given would take thousands of
// reads.
test "a large batch reads each page about once" {
  var office = loaded(16, 1)
  before = Drive.usage.reads
  office.apply(List.filled_by(512, n => Change.correct(n * 101 % 512, 10_005 - n * 10)))
  expect Drive.usage.reads - before < 2 * 170
}
