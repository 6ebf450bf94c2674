import random
import rankings { Applicant, Change, Entrant, Options, Rankings, max_score, min_score }
import ../drive { Area, Drive, DriveFailed }
import ../simulated_disk { SimulatedDisk }
import ./helpers/samples { office_with, office_with_courses }

with Drive = SimulatedDisk.new()

// A load puts 8 keys in a leaf and 4 children in a branch, so 512 applicants make paths of 4 pages.
// Applicant n is on line n + 1, and ties with the others in their group of `tie_size`.
const path_size = 4

fn deep_office(cache_pages: Int, tie_size: Int) -> Rankings {
  applicants = List.filled_by(512, n => Applicant { number: n, score: 10_000 - n / tie_size * 10 })
  office_with(applicants, Options { page_size: 128, cache_pages })
}

// With one page of cache, and a leaf in it, each page that a question visits is a read. Opening
// the drive again forgets the counts from earlier questions.
fn reads_for<R, E>(edit office: Rankings, ask: fn(edit Rankings) -> R fails E) -> Int {
  office = Rankings.open(Options { cache_pages: 1 })
  _ = office.score_of(0)
  before = Drive.usage.reads
  _ = ask(edit office)
  Drive.usage.reads - before
}

// A cutoff follows line n + 1's path down to the lowest page that has an end of its tie, and goes
// on to that end. It finds the other from the same page if it can, and otherwise from the root. An
// end that falls between two pages is in the first.
fn cutoff_reads(n: Int, tie_size: Int, size: Int) -> Int {
  start = n / tie_size * tie_size
  ends = [max(start - 1, 0), min(start + tie_size, size) - 1]
  spans = [8, 32, 128, 512].filter(span => span <= size)
  level = spans.count(span => ends.all(end => end / span != n / span))
  has_both = ends.all(end => end / spans[level] == n / spans[level])
  spans.size + if not has_both { spans.size } else if level == 0 { 0 } else { level + 1 }
}

test "a question reads one path or two, however long the ties are" {
  tie_size = each(1, 100, 512)
  var office = deep_office(1, tie_size)
  for n in 0..512 by 7 {
    expect reads_for(edit office, (edit asked) => asked.score_of(n)) == path_size
    expect reads_for(edit office, (edit asked) => asked.rank_of_score(10_000 - n)) == path_size
    expect reads_for(edit office, (edit asked) => asked.rank_of(n)) == 2 * path_size
    expect reads_for(edit office, (edit asked) => asked.applicant_at(n + 1)) == 2 * path_size
    expect reads_for(edit office, (edit asked) => asked.cutoff(n + 1))
      == cutoff_reads(n, tie_size, 512)
    expect reads_for(edit office, (edit asked) => asked.count_between(n, 10_000 - n))
      == 2 * path_size
  }
}

test "a count isn't read twice, even after a correction" {
  var office = deep_office(1, 100)
  expect office.rank_of_score(9_990) == 101
  office.correct(0, 5)
  before = Drive.usage.reads
  expect office.rank_of_score(9_990) == 100 and Drive.usage.reads == before
}

test "a cutoff whose counts are remembered reads only as far as its score" {
  var office = deep_office(1, 100)
  expect office.cutoff(150)?.above == 100
  office.correct(0, 5)
  _ = office.score_of(0)
  before = Drive.usage.reads
  expect office.cutoff(150)?.above == 99 and Drive.usage.reads == before + 2
}

// Corrections leave keys in the branches that no applicant has any more. The extreme numbers and
// neighboring scores put such keys right at the ends of a tie.
test "a cutoff reads at most two paths, whatever changes came before" (seed: Int) {
  set_time_limit(120s)
  var office = Rankings.open(Options { page_size: 128 }), rng = random.new(seed)
  scores = [max_score, max_score - 1, 1, 0, min_score + 1, min_score][rng.below(6)..]
  numbers = List.filled_by(90, n => [n, n << 40, Int.max_value() - n][rng.below(3)])
  for number in numbers { office.add(number, scores[rng.below(scores.size)]) }
  kept = rng.between(1, scores.size)
  for _ in 0..rng.below(200) {
    office.correct(numbers[rng.below(90)], scores[rng.below(kept)])
  }

  one_path = reads_for(edit office, (edit asked) => asked.rank_of_score(0))
  for places in 1..=91 by 3 {
    expect reads_for(edit office, (edit asked) => asked.cutoff(places)) <= 2 * one_path
  }
}

// Each record has a header of 17 bytes, and 15 more change the score that's kept by number.
// Removing and reinserting take 18, and each count's difference takes 4. A page number from 128
// up takes one byte more, which here means the last leaf and each branch below the root.
test "a correction is one write and one sync, and logs only the counts that change" {
  (score, bytes) = each(
    (10_005, 17 + 15 + 15),             // It keeps its line, so its key is just overwritten.
    (9_975, 17 + 15 + 18),              // It stays in its leaf.
    (9_895, 17 + 15 + 18 + 2 * 5),      // It goes to the next leaf.
    (0, 17 + 15 + 19 + 4 * 5 + 2 * 4),  // It goes to the far end, and the paths part at the root.
  )

  var office = deep_office(1024, 1)
  before = Drive.usage
  office.correct(0, score)
  expect Drive.usage.writes == before.writes + 1 and Drive.usage.syncs == before.syncs + 1
  expect Drive.usage.bytes_written - before.bytes_written == bytes
}

test "a correction that splits or merges pages is still one record" {
  var office = deep_office(1024, 1)
  before = Drive.usage
  for number in 0..200 { office.correct(number, 0) }
  expect Drive.usage.writes == before.writes + 200 and Drive.usage.syncs == before.syncs + 200

  // On average, a record is smaller than just one of the pages that it changes.
  expect Drive.usage.bytes_written - before.bytes_written < 200 * 128

  office = Rankings.open()
  expect office.recovery().actions_replayed == 200
  office.verify()
}

// The two trees have 170 pages. Making the changes in the order given would take thousands of
// reads.
test "a large batch reads each page about once" {
  var office = deep_office(16, 1)
  before = Drive.usage.reads
  office.apply(List.filled_by(512, n => Change.correct(n * 101 % 512, 10_005 - n * 10)))
  expect Drive.usage.reads - before < 2 * 170
}

fn deep_office_with_courses(course_count: Int) -> Rankings {
  entrants = List.filled_by(512, n => Entrant {
    number: n,
    score: 10_000 - n * 10,
    course: 1 + n % course_count,
  })

  office_with_courses(entrants, Options { page_size: 128 })
}

// The two extra paths find the applicant's course, and that course's listing.
test "a question about a course reads at most two more paths, however many courses there are" {
  (course_count, directory, listing) = each((1, 1, path_size), (16, 2, 2), (512, path_size, 1))
  var office = deep_office_with_courses(course_count)
  for n in 0..512 by 7 {
    (course, line) = (1 + n % course_count, 1 + n / course_count)
    expect reads_for(edit office, (edit asked) => asked.course_of(n)) == path_size
    expect reads_for(edit office, (edit asked) => asked.course_size(course)) == directory + 1
    expect reads_for(edit office, (edit asked) => asked.course_rank_of(n))
      == 2 * path_size + directory + listing
    expect reads_for(edit office, (edit asked) => asked.course_rank_of_score(course, n))
      == directory + listing

    // A listing of just one page stays in the cache for the second path.
    both = directory + if listing == 1 { 1 } else { 2 * listing }
    expect reads_for(edit office, (edit asked) => asked.course_applicant_at(course, line)) == both
    expect reads_for(edit office, (edit asked) => asked.course_cutoff(course, line))
      == directory + if listing == 1 { 1 } else { cutoff_reads(line - 1, 1, 512 / course_count) }
    expect reads_for(edit office, (edit asked) => asked.course_count_between(course, n, 9_000))
      == both
  }
}

// With everyone in one course, its tree is like the overall one, but all its page numbers are from
// 128 up.
test "a correction within a course is one write and one sync, and logs only the counts that change" {
  (score, bytes) = each(
    (10_005, 17 + 15 + 15 + 16),
    (9_975, 17 + 15 + 18 + 20),
    (9_895, 17 + 15 + (18 + 2 * 5) + (20 + 2 * 5)),
    (0, 17 + 15 + (19 + 4 * 5 + 2 * 4) + (20 + 6 * 5)),
  )

  var office = deep_office_with_courses(1)
  before = Drive.usage
  office.correct(0, score)
  expect Drive.usage.writes == before.writes + 1 and Drive.usage.syncs == before.syncs + 1
  expect Drive.usage.bytes_written - before.bytes_written == bytes
}

test "opening a drive with courses reads its two logs, and no page" {
  _ = deep_office_with_courses(16)
  before = Drive.usage.reads
  _ = Rankings.open()
  expect Drive.usage.reads == before + 2
}

// The rest use the default page size, whose leaves are small, packed and read ahead. This many
// twelve-digit numbers take more leaves than a root has room for, so a path has two branches.
const crowd = 24_000

fn number_on_line(line: Int) -> Int { 2027_0000_0000 + line * 30_000_001 }

fn score_on_line(line: Int, tie_size: Int) -> Int { 1_000_000 - (line - 1) / tie_size * 10 }

fn crowded_office(tie_size: Int) -> Rankings {
  office_with(List.filled_by(crowd, n => Applicant {
    number: number_on_line(n + 1),
    score: score_on_line(n + 1, tie_size),
  }))
}

type ReadMeter { sizes: List<Int> = [] }

ReadMeter is Drive {
  forward start_session, is_in_session, size, write, truncate, sync

  fn read(edit self, area: Area, offset: Size, edit buffer: [u8]) fails DriveFailed {
    @sizes.push(buffer.size)
    Drive.read(area, offset, edit buffer)
  }
}

type Question = size | score_of | rank_of_score | rank_of | applicant_at | cutoff | count_between

// Returns the size of each read that a question makes, with nothing cached or remembered.
fn cold_reads(options: Options, question: Question, line: Int, tie_size: Int) -> List<Int> {
  var office = Rankings.open(options), meter = ReadMeter {}
  (number, score) = (number_on_line(line), score_on_line(line, tie_size))
  with Drive = edit meter {
    match question {
      :size => _ = office.size()
      :score_of => _ = office.score_of(number)
      :rank_of_score => _ = office.rank_of_score(score)
      :rank_of => _ = office.rank_of(number)
      :applicant_at => _ = office.applicant_at(line)
      :cutoff => _ = office.cutoff(line)
      :count_between => _ = office.count_between(0, score)
    }
  }

  meter.sizes
}

const branches: List<Int> = [4096, 4096]
const path: List<Int> = [4096, 4096, 512]

test "with small leaves, a question reads one path or two, and nothing ahead of them" {
  tie_size = each(1, 1000, crowd)
  _ = crowded_office(tie_size)
  for line in [1, 77, 1000, 1001, 12_500, crowd - 1, crowd] {
    // A cutoff doesn't go back to the root if it stops at a page that has both ends of its tie.
    stops_above_both_ends = tie_size == 1000 and line is 77 | 12_500
    for question in Question.all {
      expect cold_reads(Options { cache_pages: 1 }, question, line, tie_size) == match question {
        :size => [4096]
        :score_of | :rank_of_score => path
        :cutoff if tie_size == 1 => path
        :cutoff if stops_above_both_ends => path + path[1..]
        else => path + path
      }
    }
  }
}

test "with the default cache, a page that's on both paths is read once" {
  _ = crowded_office(1)
  expect cold_reads(Options {}, :rank_of, 5, 1) == path + path
  expect cold_reads(Options {}, :applicant_at, 5, 1) == path
  expect cold_reads(Options {}, :cutoff, 5, 1) == path
  expect cold_reads(Options {}, :count_between, 5, 1) == path + path[1..]
}

// The sizes are as above, but in the listing's tree only the root has a page number under 128.
test "with small leaves, a correction is one write and one sync, and a count costs a few bytes" {
  (line, bytes) = each(
    (1, 17 + 15 + 16),                      // It keeps its line.
    (3, 17 + 15 + 20),                      // It stays in its leaf.
    (120, 17 + 15 + 20 + 2 * 5),            // It goes to the next leaf.
    (crowd, 17 + 15 + 20 + 2 * 5 + 2 * 4),  // The paths part at the root.
  )

  var office = crowded_office(1)
  before = Drive.usage
  office.correct(number_on_line(1), score_on_line(line, 1) - 5)
  expect Drive.usage.writes == before.writes + 1 and Drive.usage.syncs == before.syncs + 1
  expect Drive.usage.bytes_written - before.bytes_written == bytes
}

test "a correction that splits, repacks or merges small leaves is still one record" {
  var office = crowded_office(1)
  before = Drive.usage
  for line in 1..=500 { office.correct(number_on_line(line), -line * 1_000_000) }
  expect Drive.usage.writes == before.writes + 500 and Drive.usage.syncs == before.syncs + 500

  // On average, a record is under a sixth of a leaf.
  expect Drive.usage.bytes_written - before.bytes_written < 500 * 80

  office = Rankings.open()
  expect office.recovery().actions_replayed == 500
  office.verify()
}
