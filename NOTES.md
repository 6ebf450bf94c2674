# Notes

## Open questions about the spec
- **Which rank follows a tie?** Taken to be 1, 2, 2, 4: a rank is one more than the number of higher scores.
- **Who is "the applicant at" a rank that a tie shares or skips?** Taken to be whoever is on that line of the listing. The answer carries their real rank, so asking for 3 above gives the second applicant of rank 2.
- **What if a tie straddles the cutoff?** Taken to admit the whole tie. The answer says how many that is, which can be more than the places.

## Rules that must always hold
1. My rank is one more than the number of applicants who scored higher, so equal scores share a rank. Listings break ties by application number, lowest first.
2. If the power fails while my score is being corrected, I appear exactly once afterwards, with the old score or the new, and nobody else changes.
3. A change that was reported as saved is never lost to a power cut, and one that was refused changes nothing.
4. Every stored count equals the entries beneath it, after recovery too.
5. A rank, a cutoff or a count reads at most two paths from a root.
6. A correction is one record in the log, and an upper page whose count changes costs it a few bytes.
7. A damaged page is reported, and never turned into a wrong answer.
