# rankings

This Stet package keeps an admissions office's exam rankings up to date while scores are still being corrected. It tells you an applicant's rank, who is at a rank, the cutoff for a number of places, and how many applicants scored within a range. You can ask each of those overall or within a course, and an answer takes just a few reads, even among millions of applicants.

The rankings are kept on a drive. The package comes with a simulated one, whose power you can cut. To use a disk of your own, provide the `Drive` port in drive.stet.

## Running it

Add the package to your program with `stet add DIR admissions/rankings`, where DIR is this folder. Then put this in src/main.stet, and run it with `stet run src/main.stet`.

```stet
import admissions/rankings { Applicant, Rankings }
import admissions/rankings/drive { Drive }
import admissions/rankings/simulated_disk { SimulatedDisk }

fn main() {
  var disk = SimulatedDisk.new()
  with Drive = edit disk {
    var office = Rankings.open()
    office.load([
      Applicant { number: 101, score: 250 },
      Applicant { number: 102, score: 280 },
      Applicant { number: 103, score: 310 },
    ])

    office.correct(101, 280)
  }

  disk.cut_power(7)  // The seed chooses what becomes of unsynced writes.
  with Drive = edit disk {
    var office = Rankings.open()  // This recovers all that was saved.
    if office.rank_of(101) is some(rank) { Console.print("Applicant 101 is ranked {rank}.") }
    if office.cutoff(2) is some(cutoff) {
      Console.print("The cutoff for two places is {cutoff.score}, and admits {cutoff.admitted}.")
    }

    for line in office.listing(1, 10) { Console.print("{line.rank} {line.number} {line.score}") }
  }
}
```

It prints this:

```text
Applicant 101 is ranked 2.
The cutoff for two places is 280, and admits 3.
1 103 310
2 101 280
2 102 280
```

For a longer tour, run `stet build demo/main.stet -o tmp/demo && tmp/demo` in this folder.

## What's guaranteed

- Equal scores share a rank, and the next ranks are skipped, so ranks run 1, 2, 2, 4. A listing breaks ties by the lowest application number.
- A cutoff admits everyone who ties at it, even if they overfill the places.
- A course's listing has exactly the overall listing's applicants who are in that course, with the same scores.
- A change is saved once its call returns, and no power cut can undo it. A change that's refused has no effect.
- If the power fails during a change, a batch or a load, that is afterwards either whole or undone. An applicant who was being corrected appears exactly once, with the old score or the new, and every count is right.
- A damaged page is reported, and never turned into a wrong answer.

These are tested from end to end. Many of the steps behind them are also proved, such as that a change keeps every count right. [What's proved](#whats-proved) and [What's only tested](#whats-only-tested) say which is which.

## Limits that you need to know

- **Nothing is repaired.** A damaged page fails the calls that read it, and a damaged log makes `open` fail, even if every page is whole. So keep copies.
- **An `open` that fails ends the chance of a rescue.** If `verify()` finds that only the log is damaged, call `checkpoint()` on the rankings that are still open, which saves everything. Do that before anyone tries `open`, since even a failed one shuts those rankings out.
- **Don't restore a drive while it's in use.** That isn't noticed, and the next change can leave a drive that won't open. Open the rankings again after a restore.
- **Use rankings only with the drive that they were opened on.** The wrong drive isn't refused, and its saved changes can be overwritten.
- **Damage to the log's last record loses that change,** even if it's a whole batch, since it looks just like a write that a power cut tore. Earlier changes go with it if the damage also hides that there were several. `recovery()` gives the bytes that were dropped, but only after the `open` that dropped them. After `checkpoint()`, no change depends on such a record.
- **A log that's cut short isn't noticed,** as after an interrupted copy. It opens as far as its last whole change, and then verifies. Any number of saved changes can be lost that way, and `recovery()` may report no dropped bytes.
- **The checksums are for accidents.** A drive that someone has forged can cause a panic or a wrong answer. A checksum can also match by chance, about once in four billion, so that damage is missed or a torn write is taken for damage.

To take a copy that's refused if it's cut short, call `checkpoint()`, and make no change until the copy is done. Copy the pages first and then both logs, each to the same area of a blank drive. If that stops partway, `open` fails with `Damage`. If it stops before its first byte, the drive is still blank.

If a restore puts either log in the other's area, even as a second copy, `open` fails with `Damage.misplaced_log` and changes nothing. Put the logs back where they belong, and it opens.

A drive from any earlier version of this package opens with all that it saved. Earlier versions refuse a drive, unharmed, once this one has begun it, changed it or made a checkpoint on it.

A `Drive` of your own has to keep the promises in drive.stet. A torn write may hold any mix of its new bytes, earlier bytes from that place, zeros and noise, but only within its own range. A torn truncation may remove too few bytes, but mustn't spoil those that it leaves.

## Calls

These calls ask about the overall rankings. A path is the pages from a tree's root down to one of its leaves.

| Call | What it does | Paths read, at most |
|-|-|-|
| `score_of(number)` | The applicant's score | 1 |
| `rank_of(number)` | One more than the number of higher scores, so ranks run 1, 2, 2, 4 | 2 |
| `rank_of_score(score)` | The rank that a score has, or would have | 1 |
| `applicant_at(position)` | Who is on that line of the listing, counting from 1, and their rank | 2 |
| `cutoff(places)` | The `score` that wins the last place, and how many are `admitted` with ties. Of those, it says how many are `above` that score and how many `tied` at it, and the `places_left` for the tied | 2 |
| `count_between(low, high)` | How many scored in that range, with both ends included | 2 |
| `listing(first, count)` | Lines of the listing: highest score first, then lowest number | 1, and 1 a leaf |
| `size()` | How many applicants there are | The root |

With scores of 310, 295, 280, 280 and 280, `cutoff(3)` is `Cutoff { score: 280, admitted: 5, above: 2, tied: 3, places_left: 1 }`. To take just some of those in a pattern, end it with `..`, as in `Cutoff { score, admitted, .. }`.

An applicant is in one course, or in none. A question about a course answers as if its applicants were the only ones.

| Call | What it does | Paths read, at most |
|-|-|-|
| `course_of(number)` | The applicant's course. It's none if they have none, or aren't listed | 1 |
| `course_rank_of(number)` | Their rank within it, or none in the same cases | 4 |
| `course_rank_of_score(course, score)` | `rank_of_score`, within the course | 2 |
| `course_applicant_at(course, position)` | `applicant_at`, within the course | 3 |
| `course_cutoff(course, places)` | `cutoff`, within the course | 3 |
| `course_count_between(course, low, high)` | `count_between`, within the course | 3 |
| `course_listing(course, first, count)` | `listing`, within the course | 1 more than `listing` |
| `course_size(course)` | How many applicants it has | 1, and a root |
| `courses()` | The courses that have applicants, lowest code first, each with its size | The directory, and a root for each |

These calls open, change and check the rankings. An action is one record in the log, so it's saved whole or not at all.

| Call | What it does |
|-|-|
| `Rankings.open(options)` | Recovers what the drive holds, or starts on a blank one. `Options` has `page_size` (4096), `cache_pages` (1024) and `log_limit` (4 MiB), and `recovery()` says what was found |
| `load(applicants)` | Fills empty rankings from a list, all or nothing |
| `load_with_courses(entrants)` | Does the same from a list of `Entrant { number, score, course }`, where the course is optional |
| `add(number, score)`, `add(number, score, course)`, `correct(number, score)`, `withdraw(number)` | Each is one logged action |
| `move(number, course)` | Puts an applicant in a course, or in none, as one logged action. It returns their old course |
| `apply(changes)` | Makes many of those as one logged action, all or nothing. A `Change` is `:add`, `:add_to_course`, `:correct`, `:withdraw` or `:move` |
| `checkpoint()` | Leaves nothing to replay. It also happens by itself, at the log's limit and before the first change after reopening |
| `verify()` | Reads the log and every page from the drive, and checks every count, applicant and course |

A number is any Int from 0 up. A score is a whole number that fits in 32 signed bits, so store 72.45 as 7245. A course is from 1 to 9,999. A position is from 1 up, and a number of places or lines is from 0 to 2^56. Passing anything else panics, so test outside input with `ApplicationNumber.of`, `Score.of`, `Course.of`, `Position.of` and `Size.of`.

A call can fail in four ways:
- `Refusal` means that a change isn't allowed, such as adding someone twice or correcting someone who isn't listed.
- `DriveFailed` means that the drive didn't finish an operation. A question can simply be asked again. After a change, open the rankings again to see whether it was saved.
- `Damage` means that the drive doesn't hold what was written to it.
- `MustReopen` means that the power was cut, a change failed partway, or the drive has been opened again since.

To try failures on a `SimulatedDisk`, call `stop_after(operations)`, `resume()`, `cut_power(seed)` or `damage(area, offset, mask)`. Its `usage` counts reads, writes and syncs.

## Speed

bench/season.stet runs an admissions season of two million applicants, with the default options. The times include the simulated disk and the making of each question, and are the best of several runs on a shared machine with four cores. They vary a lot by machine, since most of the time goes in waiting for memory.

| Work | Takes |
|-|-|
| `load` | 0.12 s |
| 440,000 single changes and two million questions | 2.8 s |
| Twenty batches of 5,000 | 0.29 s |
| A batch of 400,000 | 0.21 s |
| Five power cuts and recoveries | 0.43 s |
| `verify`, and listing everyone | 0.11 s |
| **The season** | **4.1 s** |

It peaks at about 150 MB, including the simulated disk. The season takes 5.7 s with numbers of up to 19 digits and few ties (`wide`), 2.4 s with consecutive numbers and two scores (`tied`), and 3 ms with 2,000 applicants (`tiny`).

Those seasons have no courses. bench/courses.stet puts two million applicants in 200 of them, which about doubles the disk space. The load takes 0.2 s, a rank within a course 1.6 µs, a move 3 µs and a correction 5 µs. One batch that moves everyone takes 2 s. Each course with applicants takes at least a page, in both its places, so 9,999 small courses take 82 MB with the default page size.

bench/main.stet times each kind of call by itself.

## What's proved

The proofs are about calls that don't panic, and `stet prove --list-claims` lists them. They cover the steps below. That a question gets the right answer, and that the rankings come back right after a power cut, are only tested.

**Changes** (changes.stet, batch.stet, storage/tree/)

When an `add`, a `correct`, a `withdraw`, a `move` or an `apply` succeeds:
- Every stored count still equals the entries beneath it, overall and in each course.
- If every branch had at least two children, it still does.

When a single change succeeds:
- `add` lists a new applicant exactly once overall, and once in the course that it's given, if any.
- `correct` leaves them listed exactly once with the new score, overall and in their course, and returns the old score.
- `withdraw` leaves them listed nowhere.
- `move` leaves them in just the course that was asked for, once and with their score, or else in none. Their overall entry stays as it was.
- Nobody else's score or course changes.

Those proofs assume three things, which are only tested:
- The rankings were right before the call: the trees were whole, the counts were right, and each applicant was listed once. That isn't proved of what `open` or a load gives, and nor is what a batch does to each applicant.
- The cache gives each page back just as it was left, empties one when it's told to, and never reuses one that's still in use (storage/model.stet).
- If an applicant has a course, the search for it finds it.

**Saving** (changes.stet, batch.stet, loading.stet)
- A single change or a batch writes at most one record to the log. If it's refused, it writes none and edits no page. That the right changes are refused is only tested.
- A single change that succeeds has written and synced its record, after all of its edits, unless it left the score or the course as it was. A load that succeeds has saved a checkpoint.
- A batch that succeeds is saved too, but that's only tested.

**The log** (storage/store.stet, storage/action_log.stet, storage/records.stet, storage/edits.stet)

Each log mixes a number of its own, called its salt, into the checksums of its changes.
- A change's record is written at the log's end, and holds exactly the edits that were made, in order.
- Only such an edit, a load or the upgrade of a first-version page calls the functions that change a page's entries. That no other code writes straight into a page's bytes is only tested.
- A change's whole record passes recovery's check with the salt that it was written with, and with no other, and its edits read back as they were written. That a log's salt reads back, and differs from earlier logs', is only tested.
- Whatever its numbers and scores, a change's record holds nothing that passes for a later header of its log, even if any of its bytes are zeroed. Earlier bytes and noise are only tested.
- A checkpoint's whole record passes recovery's check too. Choosing the check for each record, dropping a torn one, and replaying the rest on the right checkpoint, are only tested.
- A checkpoint syncs the drive, and then starts a new log with its own record. It empties the old log only after that record has been written and synced. What recovery truncates is only tested.

**The cache** (storage/pager.stet)
- Writing a changed page never overwrites any page that the last finished checkpoint saved.
- Every changed page is written before it leaves the cache or a checkpoint is saved, but that's only tested. So is reading back a checkpoint's table of where the pages are.

**Pages** (applicant.stet, storage/packing.stet, storage/leaf.stet, storage/branch.stet)
- A listing's keys sort by highest score and then lowest number, and a key gives back the applicant that it was made from.
- Packing a leaf's keys changes neither the keys nor their order.
- An edit to a leaf or a branch does just what it would to a plain list of its entries.
- In a page whose keys are in order, a search finds the right key or child. So does a branch's search by position. That the trees keep their keys in order is only tested.

**Cutoffs** (questions.stet, course_questions.stet)
- In any cutoff that's returned, overall or within a course, `above` and `tied` add up to `admitted`, and `above` and `places_left` add up to the places that were asked for.
- Just those sums are proved. That there's a cutoff when there should be, that its score is right and that it counts the right applicants are only tested.

**Remembered counts** (known_counts.stet)

To save reads, the rankings remember how many applicants reached the scores that were last asked about.
- A count is only remembered if the overall tree gave it for that score.
- Each single change that's saved updates the remembered counts exactly once, with its old score and its new, and a count that was right stays right. A batch or a load that's saved forgets them all.

## What's only tested

No proof covers these.

- Ranks, cutoffs, counts, listings and refusals agree with a plain model, on trees several levels deep (tests/agreement.tests) and with packed leaves (tests/packed.tests). test/full_size.sh checks ranks and every cutoff among two million applicants, and test/season.sh checks that whole seasons get the first version's answers.
- Every answer about a course agrees with the same model, and its listing is just its lines of the overall one (tests/courses.tests, tests/agreement.tests, tests/healthy.tests). test/courses.sh checks two million applicants in 200 courses, and then in 9,999.
- After drawn changes, whoever scored exactly the cutoff has a rank of one more than the number above, overall and in their course (tests/cutoffs.tests).
- `verify` finds a course with a wrong count, member or score (rankings.tests).
- Valid changes never panic, and `verify` passes after each one, as rankings fill and empty with any options (tests/healthy.tests). The same goes for drives on which an earlier version left a root with just one leaf (tests/intake.tests).
- After a power cut, every count is right, no saved change is lost, and an applicant being corrected appears once, with the old score or the new. The power is cut at every disk operation of a run with the smallest pages, and at random in longer ones and their recoveries (tests/crashes.tests). It's also cut at every operation of a run with the default options, and with a small cache (tests/every_cut.tests). That file does the same to a run of moves, after which an applicant has to be just where they were or where they were going.
- The same holds when torn writes have any mix of new bytes, earlier ones, zeros and noise, for cut after cut during changes, checkpoints and recoveries (tests/stale_bytes.tests).
- Opening destroys no saved rankings, however a restore mixes up a drive's copies, and a log that's cut short opens as far as its last whole change (tests/broken_logs.tests). A copy that's taken after a checkpoint opens (tests/reopening.tests).
- The cache does what the proofs assume of it (storage/pager.tests).
- A damaged byte is reported and gives no wrong answer. The exceptions are at the log's end, and are among the limits above.
- Damage to several records isn't taken for a torn write while a header shows otherwise (storage/records.tests), and any damage that `verify` passes is harmless (tests/decay.tests).
- A question reads no more pages than the tables above say, and a correction logs a few bytes for each count, with the smallest pages and the default ones (tests/costs.tests). For courses, that's tested with the smallest.
- The first version's drives open, and survive a stop at any operation of their first change (tests/format.tests). That file also moves applicants on all three earlier formats. That three earlier versions answer rightly or refuse a drive unharmed, wherever its first change in today's format stops, was tried by hand.
- The simulated disk acts as a plain one does (tests/plain_disk.tests), and cutting its power adds memory in proportion to its size (test/power_cut.sh, test/rewrites.stet).

## What's checked at run time

Checksums, indexes and sums are checked as the program runs, and every function that reads or edits a page's bytes requires that there are 128 to 65,536 of them.

That a cutoff has at least one tied applicant, and leaves at least one place for the tied, is checked on every call. So is that no change is added to a log that an earlier session began.

## How it works

This section is for someone who will change the package. rankings.stet opens the rankings, and their other calls are in questions.stet, course_questions.stet, loading.stet, changes.stet, batch.stet and verifying.stet. The tests share the helpers in tests/helpers/. NOTES.md has the rules that must always hold. To check a change, run `stet prove --thorough` and then `stet test --thorough --scripts`.

- **There are two overall trees** (storage/tree.stet, storage/tree/). One is in listing order, and each branch records how many entries are beneath each child. The other finds a score by application number.
- **Each course has a tree** (course_trees.stet). It has the same keys as the overall listing, and lasts while the course has applicants. A directory finds its root, and one more tree finds a course by application number. A drive has none of these until someone is in a course.
- **Leaves are small and packed** (storage/geometry.stet, storage/packing.stet). A branch fills a page, but eight leaves share one, so a cache miss copies and checks 512 bytes. A leaf stores its keys as distances from a base, in about five bytes each for twelve-digit numbers, and never more than twelve.
- **A correction is one record** (storage/edits.stet). It holds the removal, the insertion, any splits or merges, and a difference of four to six bytes or so for each count that changes. Above where the two paths meet, the differences cancel and aren't logged. The demo's correction takes 63 bytes.
- **Each page has two places** (storage/pager.stet). A changed page goes to its spare place, so the last checkpoint stays intact, and recovery applies each difference to it exactly once. This doubles the disk space, to about 27 bytes an applicant in the season above.
- **Each log mixes its own number, a salt, into its checksums** (storage/action_log.stet, storage/header.stet). A record is only valid in its own log, and only the session that began a log adds to it, so a torn write can't bring back an old change. A checkpoint's header is synced before its body, so it can't bring back an old checkpoint either. A salt has 32 bits, so two can match by chance, as checksums can.
- **A cutoff takes two paths** (`top_at` in storage/tree/questions.stet). It needs its score and both ends of the tie. The search for the score stops at a page that has one of those ends beneath it, and the count to that end carries on from there.
- **Counts are remembered** (known_counts.stet). Once the tree has said how many reached a score, each single change keeps that answer up to date, for up to 1,024 scores. That usually saves an overall question's second path. Counts within a course aren't remembered.

package.counts is a profile that saves about 5%. After rewriting busy code, take it again:

```sh
stet build bench/season.stet -o tmp/season --profile --for-package -- sh -c 'for s in usual wide tied; do tmp/season $s; done'
```
