# Notes

## Open questions about the spec
- **Does the order of parts count as evidence?** The spec only speaks of how parts and meanings recur, so it doesn't. "The dog sees the cat" and "the cat sees the dog" can then trade phrases, unless some part differs. That errs toward reporting a rival.
- **Can a meaning have no part, or a part have two meanings?** No. A glossary gives each part one meaning and each meaning one part, and declared variants count as one part. So the committee leaves an unmarked singular untagged, and gives a fused ending a single tag.
- **Is a puzzle undecided if the search stops after finding two solutions?** No, it's called ambiguous, since searching further couldn't change that. With fewer than two, it's undecided.
- **Do two glossaries for the same pairing make two solutions?** No. Solvers are asked for the pairing. Parts that only ever occur together share a line of the glossary.
- **Should an invisible character, such as a zero-width space or a soft hyphen, be ignored or refused?** It's neither: it belongs to its part, since some scripts spell with joiners. So a likely typo can read as changing "kalu" to "kalu".
- **Should a typo be hunted in a puzzle of one or two phrases?** It isn't, since the hunt sets aside fewer than half of the entries. The report then says that the damage is more than a typo explains, though one typo may be the cause.
- **Should the hunt suspect the answer itself?** It doesn't. If two of its pairs are swapped, the headline and the solution show that, but their sound entries are also listed as unexplained.

## Rules that must always hold
1. Every solution that we're shown pairs the two lists one to one, under a single consistent glossary.
2. A puzzle is never called unique if it has a rival solution, or impossible if it has a solution.
3. A solution is called unique only when the search finished. If it was cut short before it found a rival, the result says undecided.
4. Shuffling either list never changes the solutions.
5. No deduction rules out a real solution.
6. Our intended answer passes only if it's a solution, and the only one.
7. When entries are called unexplained, all the others do fit one glossary, and a suggested correction or variant does make its entry fit with them.
8. No fewer entries would do than those called unexplained, and a hunt for typos that was cut short says so.
9. Two forms count as one part only if they're the same, or we declared them variants of each other.
10. No pairing is counted twice, and our intended answer is only said not to fit if no glossary fits it.

## Other rules that a user would notice
- Lists of different lengths are refused as a mistake in the file, as is an answer that's incomplete or not one to one. An empty `[answer]` counts as none.
- Parts, tags and labels are case-sensitive. Accents compare equal however they're encoded, and a control character outside a comment is refused.
- A form can be in only one line of variants. A variant may stand anywhere, since the sounds around it aren't checked.
- A `#` only begins a comment at the start of a line. Later in an entry, it's a part or a tag.
- The search gets no help from the intended answer, but an answer that fits counts as a solution even if the search stops before reaching it.
- With an intended answer, the hunt for typos keeps to that answer's pairs. To hunt without it, remove the `[answer]` section.
- The hunt sets aside fewer than half of the entries, and suggests one change to an entry at a time.
- A correction writes a hyphen between a phrase's parts, even where the phrase has a space.
- If several choices of entries are equally small, it shows up to three of those with the most likely typos, and counts the rest. A hunt that stopped at its limit only counts those that it found, and doesn't say that they're less likely.
- A typo that leaves the puzzle working, as in a part that occurs only once, isn't noticed.
