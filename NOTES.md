# Notes

## Rules that must always hold
1. My rank is one more than the number of applicants who scored higher, so equal scores share a rank. Listings break ties by application number, lowest first.
2. Each course's listing is exactly the overall listing's applicants who are in that course, with the same scores and in the same order, after recovery too.
3. Those above a cutoff and those tied at it add up to the number admitted, and at least one place is left for the tied. If I'm one of the tied, my rank is one more than the number above, overall and in my course.
4. On any drive that keeps its promises, a power cut never loses a saved change or brings back an older one, and the drive opens afterwards. If I was being corrected or moved, I appear exactly once, just as I was or just as I was going to be, and nobody else changes.
5. A change that's refused changes nothing.
6. Every stored count equals the entries beneath it, after recovery too.
7. If nothing has damaged my drive, verifying passes, and a valid change succeeds, alone or in a batch. That's so with any options, whatever changes came before.
8. A damaged page is reported, and never turned into a wrong answer, overall or about a course.
9. Opening a drive never destroys saved rankings that it has just read.
10. A rank, a cutoff or a count reads at most two paths from a root. Within a course, it reads at most two more than the most that the same overall question can, however many applicants and courses there are.
11. A correction is one record in the log, for my course and overall, and an upper page whose count changes costs it a few bytes.

## Other rules

### Questions
- The applicant at a position is given with their real rank. Where ranks run 1, 2, 2, 4, asking for 3 gives the second applicant of rank 2.
- An applicant who is alone at a cutoff is a tie of 1. With more places than applicants, the cutoff is the lowest score, and the places left outnumber the tied. With no places or no applicants, there's no cutoff.
- A count whose low end is above its high end is 0.
- A course with nobody answers as empty rankings do.
- A question may write to the drive, when it evicts a changed page from the cache.

### Changes
- A correction keeps an applicant's course, a move keeps their score, and a withdrawal forgets both.
- A correction, a move or a batch that leaves everyone as they were succeeds, and logs nothing.
- If several changes in a batch would be refused, the refusal names the lowest application number.
- The first change after reopening starts with a checkpoint, so it takes a few more writes and syncs than later ones. `recovery().actions_replayed` counts only the actions since the last checkpoint, including that one.

### Damage
- `open` drops a log's first broken record and all that follows it, unless one of that log's headers shows that another record came after it, and then it fails. So a record before the last is only dropped if its own header is damaged, no later record is whole, and the last is cut short or has a damaged header. A log that's broken or cut inside its checkpoint is refused, unless what's left is a blank drive.
- If both logs have a checkpoint, `open` only empties the older once it has checked the newer one's pages. If one of those is damaged, it fails and changes no byte.
- `verify()` checks what the drive holds, even for a page that's cached. It reports damage to any record of the log, including the last.
- If an older copy is restored over a drive's later changes, a torn write can't bring those back as long as the drive doesn't repeat a session's number. Without a restore, it may repeat them.

### Earlier versions' drives
- A drive from before courses opens with nobody in one.
- A drive from the first version keeps one leaf to a page, so it's slower than a new one.
- A drive on which an earlier version left a root with just one leaf isn't damaged. It opens, verifies and takes changes like any other. Any other branch with an only child is damage, and so is such a root if its leaf is empty.
- If an earlier version tore a correction whose score looks like a record's header, the drive is refused, since in its log those bytes are the same as damage.

### Space and memory
- A leaf is read, written and checked by itself, and is an eighth of a page. It's a larger share where that would be under 256 bytes. The page numbers in a `Damage` count in those units.
- A course's pages are freed when its last applicant leaves. Freed pages are reused, but the drive's page area never shrinks.
- `cache_pages` doesn't cover the table of where pages are, which takes about 13 bytes for each leaf.
- `cut_power` adds memory in proportion to the simulated disk, however often its bytes were rewritten.
