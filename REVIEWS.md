# Reviews

## 2027-01-08, at de084dc

One bug was found, and it takes a damaged drive. On an undamaged one, there was no wrong answer, lost change or panic.

### Bug: a log that's cut short loses many saved changes, and the drive still opens and verifies

**Input.** Use a `Drive` that keeps each area in a file, and the default options. Load applicants 1 to 100 with a score of 200. Correct each to 300 in turn, by 100 calls that all return. The odd log now has 5,400 bytes. Cut it to 2,048, as an interrupted copy might, and open the drive.

**Right answer.** `open` fails with `Damage`. NOTES.md lets records before the last be dropped only if "the first broken record's header is damaged", and says that "other damage to the log makes `open` fail". Here that header is whole.

**What it did.** `open` and `verify` both succeeded, and 61 of the corrections were gone. `cutoff(60)` had a score of 200, where it had been 300. The only sign was `torn_bytes_dropped: 44`, which is less than one correction.
- Cut to 2,004 bytes, which is between two records, it lost the same 61 with `torn_bytes_dropped: 0`.
- A new drive with 1,000 single additions, whose log was then cut to nothing, opened and verified as empty rankings.

A power cut can't cause this, and the bytes that remain are ones that an earlier power cut could have left. So the owner may prefer to allow it, but NOTES.md rules it out today.

### Known gaps that could hurt, for the owner to decide

NOTES.md or README.md names each of these, and each was tried.
- **One flipped bit can undo a whole saved batch.** After a batch of 100 corrections, a bit was flipped in the log's last byte. The drive opened and verified without the batch. `recovery()` gave 3,354 torn bytes, but only on the first `open`.
- **The wrong drive isn't refused.** Two disks had the same load, and the second had a saved correction. A correction by the first disk's rankings, on the second disk, erased it. That disk still verified.
- **Nor is a drive that's restored while it's in use.** Copy a `SimulatedDisk`, make a correction, put the copy back, and make another with the same rankings. That one succeeds, but the next `open` fails with "the log's record at byte 177 is damaged".
- **Nothing is repaired.** After `checkpoint()`, one flipped bit in the log's only record makes `open` fail, though every page is whole.

### What else was tried

All of it was by a separate program that added the package with `stet add`.
- The ticket's six cases and the README's example gave the right answers.
- About 157,000 random seasons, with 1.7 million recoveries, agreed with a newly written model on every kind of question, overall and within courses. They had extreme numbers and scores, long ties, pages of 128 to about 9,000 bytes, caches from one page up, and loads, single changes and batches that filled, emptied and refilled the rankings. Refused batches changed nothing.
- Those seasons ran on a drive that reordered and tore unsynced writes at any byte, and failed during changes, questions and recoveries. Each interrupted change was whole or undone, and no saved one was lost.
- Two million applicants, with one score to two billion, 1 to 9,999 courses and the extremes of each option, gave the right listing and 20,000 right cutoffs each time. So did ten million. With default-sized pages and a cache of one, a cutoff read at most six pages.
- Withdrawing all two million in one batch took under 2 s with the default options. The slowest call of all was that batch with a cache of one 65,536-byte page, which took 36 s.
- Pages that were cut short were reported as damage. So were a checkpoint's record that was cut short, and an emptied log on a drive that had pages.

## 2027-01-08, at 6570c50

This review looked where the one above didn't: at what a torn write may hold, at the simulated disk itself, and at earlier versions' drives. It found three bugs, and none takes a damaged drive. The options are the defaults unless they're given.

### Bug 1: a power cut can bring back an old correction, and undo a saved one

**Input.** Use a `Drive` that keeps each area as a region and a length, as one on a raw partition might. `truncate` only lowers the length, and what's past the length reads as zeros.
1. Load 101 with 250, 102 with 280 and 103 with 310.
2. Call `correct(101, 260)`, `checkpoint()`, `correct(101, 270)` and `checkpoint()`. They all return.
3. Cut the power during the write for `correct(103, 320)`, so that the log's new length is kept and its new bytes are lost. That write's range then holds what the region held before.
4. Open the drive.

This keeps to drive.stet, which lets an unsynced write be torn as long as it harms no bytes "outside its own range". `SimulatedDisk` never tears one in this way.

**Right answer.** 101 has 270, and 103 has 310 or 320. By rules 2 and 3 in NOTES.md, nobody else changes, and no saved change is lost.

**What it did.** 101 had 260, in `score_of` and in the listing. `verify` passed, and `recovery()` gave one action replayed and no torn bytes.
- With corrections of 101 to 300, 102 to 330 and then 103 to 200, it ranked 101 (300) second and 103 (310) third in the listing. `open` succeeded, though `verify` then failed.
- The automatic checkpoints are enough. Such a cut was tried at 2,000 points among 1.2 million random corrections of 20,000 applicants. `open` failed 57 times, panicked 4 times, and gave a wrong listing 15 times.

### Bug 2: a valid correction that's torn can leave the drive unopenable

**Input.** On a `SimulatedDisk`, load applicants 1 to 1,000 with 200, and correct 101 to 114 to 300 in turn. Then call `stop_after(0)`, `correct(4, -81632032)`, `cut_power(3)` and `open`.

**Right answer.** The drive opens, with the 14 saved corrections, and applicant 4 has the old score or the new (rules 2 and 3). Only an unsynced write was torn.

**What it did.** `open` failed with "the log's record at byte 1015 is damaged", and so did the next. That happened with 18 of the seeds from 0 to 99, and with none for a score of -81632031.

The score is allowed, but it was worked out to make the end of this correction look like a record's header. It's very unlikely by chance.

### Bug 3: `cut_power` takes gigabytes of memory for a disk of 8 MB

**Input.** Open a blank `SimulatedDisk` with `cache_pages: 2`, and call `stop_after(4000000)`. Apply one batch that adds applicants 1 to 400,000, with random scores from 0 to 400, to 200 courses in turn. When that fails, call `cut_power(1)`.

**Right answer.** It takes memory in proportion to the disk, whose pages have 8 MB. With `resume()` in place of the cut, the whole run peaks at 127 MB.

**What it did.** It peaked at 5.7 GB, and at 2.8 GB with half the applicants and operations. At that rate, the README's two million would need about 29 GB, which wasn't run. The recovered rankings were rightly empty. With the default cache, a cut in a batch of two million took 383 MB.

### Gaps that could hurt, for the owner to decide

- **`open` erases a log that's in the wrong area.** After a load and a correction, the odd log's bytes were moved to the even log, as a restore that mixed up two files would. `open` succeeded and answered rightly, but left both logs empty. `verify` then failed, and the next `open` found "no valid checkpoint", so swapping the files back can't help.
- **An `open` that fails ends the chance of a rescue.** With a bit flipped in the log, `checkpoint()` on the open rankings saves everything, as NOTES.md says. But if anyone tries `open` first, that fails with `Damage`, `checkpoint()` then fails with `MustReopen`, and the drive stays unopenable.

### What else was tried

All of it was by a separate program that added the package with `stet add`.
- 100,000 random drives were begun by a random choice of three earlier versions (5e3df07, e5eb3f1 and 4e4b34a), oldest first, and then had five sessions with this one. They had loads, single changes, batches, moves and power cuts, with pages of 128 to 65,536 bytes, and scores that are 1,024 apart. Listings, courses, cutoffs and the ranks at them agreed with a new model, and this version's `verify` always passed.
- After each of those five sessions, 5e3df07 and 4e4b34a were given the drive. They listed it rightly or refused it, always refused it while anyone was in a course, and never spoiled it.
- Ranks, cutoffs and counts within a course kept to the README's numbers of paths. That was with default-sized pages, a cache of one, and two million applicants in 1 to 9,999 courses, after 100,000 moves.
