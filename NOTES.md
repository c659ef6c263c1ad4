# Notes

## Open questions about the spec
- **Does the order of parts count as evidence?** The spec only speaks of how parts and meanings recur, so it doesn't. "The dog sees the cat" and "the cat sees the dog" can then trade phrases, unless some part differs. That errs toward reporting a rival.
- **Can a meaning have no part, or a part have two meanings?** No. A glossary gives each part one meaning and each meaning one part, and declared variants count as one part. So the committee leaves an unmarked singular untagged, and gives a fused ending a single tag.
- **Is a puzzle undecided if the search stops after finding two solutions?** No, it's called ambiguous, since searching further couldn't change that. With fewer than two, it's undecided.
- **Do two glossaries for the same pairing make two solutions?** No. Solvers are asked for the pairing. Parts that only ever occur together share a line of the glossary.

## Rules that must always hold
1. Every solution that we're shown pairs the two lists one to one, under a single consistent glossary.
2. A puzzle is never called unique if it has a rival solution, or impossible if it has a solution.
3. A solution is called unique only when the search finished. If it was cut short before it found a rival, the result says undecided.
4. Shuffling either list never changes the solutions.
5. No deduction rules out a real solution.
6. Our intended answer passes only if it's a solution, and the only one.
7. When entries are called unexplained, all the others do fit one glossary, and a suggested correction does make its entry fit with them.
