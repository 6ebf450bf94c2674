# rankings

A Stet package that keeps applicants' rankings in a counted page tree on a simulated disk. SPEC.md says what it's for, and NOTES.md lists its rules.
