# Notes

## Rules that must always hold
1. My rank is one more than the number of applicants who scored higher, so equal scores share a rank. Listings break ties by application number, lowest first.
2. Each course's listing is exactly the overall listing's applicants who are in that course, with the same scores and in the same order, after recovery too.
3. Those above a cutoff and those tied at it add up to the number admitted, and at least one place is left for the tied. If I'm one of the tied, my rank is one more than the number above, overall and in my course.
4. On any drive that keeps its promises, a power cut never loses a saved change or brings back an older one, and the drive opens afterwards. If I was being corrected or moved, I appear exactly once, just as I was or just as I was going to be, and nobody else changes.
5. A change that's refused changes nothing.
6. Every stored count equals the entries beneath it, after recovery too.
7. If nothing has damaged my drive, verifying passes, and a valid change succeeds, alone or in a batch. That's so with any options, whatever changes came before.
8. A damaged page is reported, and never turned into a wrong answer, overall or about a course.
9. Opening a drive never destroys saved rankings that it has just read.
10. A rank, a cutoff or a count reads at most two paths from a root. Within a course, it reads at most two more than the most that the same overall question can, however many applicants and courses there are.
11. A correction is one record in the log, for my course and overall, and an upper page whose count changes costs it a few bytes.

## Other rules
- A tie skips the ranks after it, so ranks run 1, 2, 2, 4.
- The applicant at a rank is whoever is on that line of the listing. The answer carries their real rank, so asking for 3 above gives the second applicant of rank 2.
- A cutoff admits a whole tie. The answer says how many that is, which can be more than the places. It also says how many scored higher, how many scored exactly the cutoff (1 for an applicant alone), and the places left for those, which are the places asked for less those above.
- A caller's pattern or value that names every field of a `Cutoff` has to name all five.
- Counts within a course aren't remembered.
- Damage to the log's last record looks just like a write that a power cut tore, so that record is dropped, even if it had been reported as saved. `recovery()` gives the bytes that were dropped. After `checkpoint()`, no change depends on such a record.
- Earlier records are dropped with it only if the damage also hides that there were several: the first broken record's header is damaged, no later record is whole, and the last is cut short or has a damaged header.
- A log that's cut short after its checkpoint opens as far as its last whole change, and `recovery()` may report no dropped bytes. One that's cut inside its checkpoint is refused, unless what's left is a blank drive.
- Other damage to the log makes `open` fail. A damaged page fails the calls that read it. Nothing is repaired.
- If either log is in the other's area, even as a second copy, `open` fails with `Damage.misplaced_log` and changes no byte. A caller's `match` that names every case of `Damage` has to name that one.
- If both logs have a checkpoint, `open` only empties the older once it has checked the newer one's pages. If one of those is damaged, it fails and changes no byte.
- `verify()` checks what the drive holds, even for a page that's cached. It reports damage to any record of the log, including the last. If only the log is damaged, a `checkpoint()` of the rankings that are still open saves everything.
- A torn write's range may hold any mix of its new bytes, bytes that were there at any earlier time, zeros and noise.
- A torn truncation may remove too few bytes, but never spoils those that it leaves. A `Drive` of your own has to keep to that.
- If an older copy is restored over a drive's later changes, a torn write can't bring those back as long as the drive doesn't repeat a session's number. Without a restore, it may repeat them.
- Using rankings only with their own drive is the caller's duty. The wrong drive isn't refused, and its saved changes can be overwritten.
- Only the latest `open` of a drive may use it. Earlier rankings fail with `MustReopen`, as do any after a power cut or a change that failed partway. A question that fails can simply be asked again.
- A question may write to the drive, when it evicts a changed page from the cache.
- A correction to the same score succeeds, and logs nothing. So does a move to where the applicant already is.
- An applicant is in one course or in none. A correction keeps their course, a move keeps their score, and a withdrawal forgets both.
- A course's code is from 1 to 9,999, and any other panics, as a score that's out of range does. A course with nobody answers as empty rankings do.
- `Change` has two cases for courses, so a caller's `match` that names every case has to name those too.
- If several changes in a batch would be refused, the refusal names the lowest application number.
- With more places than applicants, the cutoff is the lowest score, and the places left outnumber the tied. With no places or no applicants, there's none.
- A count whose low end is above its high end is 0.
- A drive from the first version opens as it is, and keeps one leaf to a page, so it gains less speed than a new one.
- A drive from any earlier version opens with all that it saved, and with nobody in a course if it's from before courses. Earlier versions refuse it, unharmed, once this one has made a checkpoint on it. They also refuse a drive that this one began.
- The first change after a drive is reopened starts with a checkpoint, so it takes a few more writes and syncs than later ones. `recovery().actions_replayed` counts only the actions since the last checkpoint, including that one.
- If an earlier version tore a correction whose score looks like a record's header, the drive is refused, since in its log those bytes are the same as damage.
- Each course that has applicants takes at least one whole page, which is freed when the last of them leaves.
- A drive on which an earlier version left a root with just one leaf isn't damaged. It opens, verifies and takes changes like any other. Any other branch with an only child is damage, and so is such a root if its leaf is empty.
- A leaf is read, written and checked by itself, and is an eighth of a page. It's a larger share where that would be under 256 bytes. The page numbers in a `Damage` count in those units.
- `cache_pages` doesn't cover the table of where pages are, which takes about 13 bytes for each leaf.
- `cut_power` adds memory in proportion to the simulated disk, however often its bytes were rewritten.
- Freed pages are reused, but the drive's page area never shrinks.
