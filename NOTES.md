# Notes

## Open questions about the spec
- **May damage at the log's end lose saved changes without failing `open`?** Taken as yes, where it looks just like a torn write (see the rules below). One flipped bit can drop a whole batch. Marking each change as saved would catch a flipped bit, but takes a second write and sync for every change.
- **Should rankings that are used with the wrong drive be refused?** Today that's up to the caller. Two simulated disks number their sessions alike, so one's rankings can overwrite a saved correction on the other, which then still verifies. To refuse that, each drive would need an identity.
- **May a torn truncation spoil the bytes that it leaves?** Taken as no: it just removes too few. On a `Drive` of your own that spoils them, a power cut in a checkpoint could make `open` report damage in the old log, which is no longer needed. The alternative is to ignore damage in one log when the other is whole.

## Rules that must always hold
1. My rank is one more than the number of applicants who scored higher, so equal scores share a rank. Listings break ties by application number, lowest first.
2. If the power fails while my score is being corrected, I appear exactly once afterwards, with the old score or the new, and nobody else changes.
3. A change that was reported as saved is never lost to a power cut, and one that was refused changes nothing.
4. Every stored count equals the entries beneath it, after recovery too.
5. A rank, a cutoff or a count reads at most two paths from a root.
6. A correction is one record in the log, and an upper page whose count changes costs it a few bytes.
7. A damaged page is reported, and never turned into a wrong answer.
8. If nothing has damaged my drive, verifying never says that it's damaged, whatever changes came before.
9. On such a drive, a valid change never crashes my program. Alone or in a batch, it succeeds with any options.

## Other rules
- A tie skips the ranks after it, so ranks run 1, 2, 2, 4.
- The applicant at a rank is whoever is on that line of the listing. The answer carries their real rank, so asking for 3 above gives the second applicant of rank 2.
- A cutoff admits a whole tie. The answer says how many that is, which can be more than the places.
- Damage to the log's last record looks just like a write that a power cut tore, so that record is dropped, even if it had been reported as saved. `recovery()` gives the bytes that were dropped. After `checkpoint()`, no change depends on such a record.
- Earlier records are dropped with it only if the damage also hides that there were several: the first broken record's header is damaged, no later record is whole, and the last is cut short or has a damaged header.
- Other damage to the log makes `open` fail. A damaged page fails the calls that read it. Nothing is repaired.
- `verify()` checks what the drive holds, even for a page that's cached. It reports damage to any record of the log, including the last. If only the log is damaged, a `checkpoint()` of the rankings that are still open saves everything.
- Only the latest `open` of a drive may use it. Earlier rankings fail with `MustReopen`, as do any after a power cut or a change that failed partway. A question that fails can simply be asked again.
- A question may write to the drive, when it evicts a changed page from the cache.
- A correction to the same score succeeds, and logs nothing.
- If several changes in a batch would be refused, the refusal names the lowest application number.
- With more places than applicants, the cutoff is the lowest score. With no places or no applicants, there's none.
- A count whose low end is above its high end is 0.
- A drive from the first version opens as it is, and keeps one leaf to a page, so it gains less speed than a new one. Its first change starts with a checkpoint. After any checkpoint, the first version refuses it.
- A drive on which an earlier version left a root with just one leaf isn't damaged. It opens, verifies and takes changes like any other. Any other branch with an only child is damage, and so is such a root if its leaf is empty.
- A leaf is read, written and checked by itself, and is an eighth of a page. It's a larger share where that would be under 256 bytes. The page numbers in a `Damage` count in those units.
- `cache_pages` doesn't cover the table of where pages are, which takes about 13 bytes for each leaf.
- Freed pages are reused, but the drive's page area never shrinks.
