# rankings

A Stet package that keeps exam rankings on a simulated disk while scores are still being corrected. It gives any applicant's rank, the applicant at any rank, a cutoff or a count by reading one or two paths of a counted page tree. A change is durable once its call returns, and a power cut leaves it whole or undone.

Add it to your program with `stet add DIR admissions/rankings`, where DIR is this folder.

```stet
import admissions/rankings { Applicant, Rankings }
import admissions/rankings/drive { Drive }
import admissions/rankings/simulated_disk { SimulatedDisk }

fn main() {
  var disk = SimulatedDisk.new()
  with Drive = edit disk {
    var office = Rankings.open()
    office.load([
      Applicant { number: 101, score: 250 },
      Applicant { number: 102, score: 280 },
      Applicant { number: 103, score: 310 },
    ])

    office.correct(101, 280)
  }

  disk.cut_power(7)  // The seed chooses what becomes of unsynced writes.
  with Drive = edit disk {
    var office = Rankings.open()  // This recovers.
    for line in office.listing(1, 10) { Console.print("{line.rank} {line.number} {line.score}") }
  }
}
```

That prints `1 103 310`, `2 101 280` and `2 102 280`. For a longer tour, run `stet build demo/main.stet -o tmp/demo && tmp/demo`.

## Calls

| Call | What it does | Paths read |
|-|-|-|
| `score_of(number)` | The applicant's score | 1 |
| `rank_of(number)` | One more than the number of higher scores, so ranks run 1, 2, 2, 4 | 2 |
| `rank_of_score(score)` | The rank that a score has, or would have | 1 |
| `applicant_at(position)` | Who is on that line of the listing, counting from 1, and their rank | 2 |
| `cutoff(places)` | The score that wins the last place, and how many it admits with ties | 2 |
| `count_between(low, high)` | How many scored in that range, with both ends included | 2 |
| `listing(first, count)` | Lines of the listing: highest score first, then lowest number | 1, and 1 a leaf |
| `size()` | How many applicants there are | The root |

| Call | What it does |
|-|-|
| `Rankings.open(options)` | Recovers what the drive holds, or starts on a blank one. `Options` has `page_size` (4096), `cache_pages` (1024) and `log_limit` (4 MiB), and `recovery()` says what was found |
| `load(applicants)` | Fills empty rankings from a list, all or nothing |
| `add(number, score)`, `correct(number, score)`, `withdraw(number)` | Each is one logged action |
| `apply(changes)` | Makes many of those as one logged action, all or nothing |
| `checkpoint()` | Leaves nothing to replay. It also happens by itself, at the log's limit |
| `verify()` | Reads every page, and checks every count and every applicant |

A number is any Int from 0 up. A score is a whole number that fits in 32 signed bits, so store 72.45 as 7245. A position is from 1 up. Passing anything else panics, so test outside input with `ApplicationNumber.of`, `Score.of` and `Position.of`.

A call can fail with `Refusal`, which changes nothing, `DriveFailed`, `Damage` or `MustReopen`. If the drive fails during a change, open the rankings again to see whether it was saved. Use a `Rankings` only with the drive that it was opened on.

`SimulatedDisk` has `stop_after(operations)`, `resume()`, `cut_power(seed)`, `damage(area, offset, mask)` and `usage`. To use a disk of your own, provide the `Drive` port in drive.stet.

## How it works

- **Two trees** (storage/tree.stet). One is in listing order, and each branch records how many entries are beneath each child. The other finds a score by application number.
- **One record for a correction** (storage/edits.stet). It holds the removal, the insertion, any splits or merges, and a difference of four to six bytes or so for each count that changes. Above where the two paths meet, the differences cancel and aren't logged. The demo's correction takes 63 bytes.
- **Two places for each page** (storage/pager.stet). A changed page goes to its spare place, so the last checkpoint stays intact, and recovery applies each difference to it exactly once. This doubles the disk space, to about 56 bytes an applicant after a load.

bench/main.stet measures two million applicants, with the default cache of 4 MiB. The times include the simulated disk's copying, and vary by machine.

| | Time | Disk reads |
|-|-|-|
| `load` | 0.5 s | 2 |
| `rank_of`, `applicant_at`, `cutoff` | 2 to 3 µs | 1.1 |
| `count_between` | under 1 µs | 0 |
| `correct`, with its share of evictions and checkpoints | 12 µs | 2.8 |
| `apply`, correcting everyone | 4 s | 20,000 |
| `open`, replaying 24,000 corrections | 0.1 s | 67,000 |

## What's proved

- The keys of the listing's tree sort by falling score and then rising number, and both trees' keys give back the applicant that they were made from.
- A correction appends at most one action to the log. If it returns an old score that differs from the new one, that action was written and then synced. If it's refused, it appends none and performs no edit. What the action holds is only tested.
- When the cache writes a page back, it's never to a place that it has marked as a checkpoint's. Keeping those marks right is only tested.
- A checkpoint syncs the drive before it writes its record, and empties the old log only after that record has been written and synced.

## What's only tested

- Ranks, cutoffs, counts and listings, against a plain model, on trees several levels deep (tests/agreement.tests). test/full_size.sh checks ranks among two million applicants.
- That after a power cut every count is right, no saved change is lost, and an applicant being corrected appears once, with the old score or the new. The power is cut at every disk operation of one run, and at random in longer ones and their recoveries (tests/crashes.tests).
- That a damaged byte is reported and gives no wrong answer. NOTES.md has the one exception.
- The pages that a question reads, and the bytes that a correction logs (tests/costs.tests).

Checksums, indexes and sums are checked at run time. The checksums are for accidents, so a drive that someone has forged can cause a panic or a wrong answer.
