# Reviews

## 2027-01-08, at de084dc

One bug was found, and it takes a damaged drive. On an undamaged one, there was no wrong answer, lost change or panic.

### Bug: a log that's cut short loses many saved changes, and the drive still opens and verifies

**Input.** Use a `Drive` that keeps each area in a file, and the default options. Load applicants 1 to 100 with a score of 200. Correct each to 300 in turn, by 100 calls that all return. The odd log now has 5,400 bytes. Cut it to 2,048, as an interrupted copy might, and open the drive.

**Right answer.** `open` fails with `Damage`. NOTES.md lets records before the last be dropped only if "the first broken record's header is damaged", and says that "other damage to the log makes `open` fail". Here that header is whole.

**What it did.** `open` and `verify` both succeeded, and 61 of the corrections were gone. `cutoff(60)` had a score of 200, where it had been 300. The only sign was `torn_bytes_dropped: 44`, which is less than one correction.
- Cut to 2,004 bytes, which is between two records, it lost the same 61 with `torn_bytes_dropped: 0`.
- A new drive with 1,000 single additions, whose log was then cut to nothing, opened and verified as empty rankings.

A power cut can't cause this, and the bytes that remain are ones that an earlier power cut could have left. So the owner may prefer to allow it, but NOTES.md rules it out today.

### Known gaps that could hurt, for the owner to decide

NOTES.md or README.md names each of these, and each was tried.
- **One flipped bit can undo a whole saved batch.** After a batch of 100 corrections, a bit was flipped in the log's last byte. The drive opened and verified without the batch. `recovery()` gave 3,354 torn bytes, but only on the first `open`.
- **The wrong drive isn't refused.** Two disks had the same load, and the second had a saved correction. A correction by the first disk's rankings, on the second disk, erased it. That disk still verified.
- **Nor is a drive that's restored while it's in use.** Copy a `SimulatedDisk`, make a correction, put the copy back, and make another with the same rankings. That one succeeds, but the next `open` fails with "the log's record at byte 177 is damaged".
- **Nothing is repaired.** After `checkpoint()`, one flipped bit in the log's only record makes `open` fail, though every page is whole.

### What else was tried

All of it was by a separate program that added the package with `stet add`.
- The ticket's six cases and the README's example gave the right answers.
- About 157,000 random seasons, with 1.7 million recoveries, agreed with a newly written model on every kind of question, overall and within courses. They had extreme numbers and scores, long ties, pages of 128 to about 9,000 bytes, caches from one page up, and loads, single changes and batches that filled, emptied and refilled the rankings. Refused batches changed nothing.
- Those seasons ran on a drive that reordered and tore unsynced writes at any byte, and failed during changes, questions and recoveries. Each interrupted change was whole or undone, and no saved one was lost.
- Two million applicants, with one score to two billion, 1 to 9,999 courses and the extremes of each option, gave the right listing and 20,000 right cutoffs each time. So did ten million. With default-sized pages and a cache of one, a cutoff read at most six pages.
- Withdrawing all two million in one batch took under 2 s with the default options. The slowest call of all was that batch with a cache of one 65,536-byte page, which took 36 s.
- Pages that were cut short were reported as damage. So were a checkpoint's record that was cut short, and an emptied log on a drive that had pages.
