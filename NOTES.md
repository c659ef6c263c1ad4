# Notes

## Open questions about the spec
- **Should U+200E and U+200F be accepted in a puzzle?** The ticket lists them among the characters that advice writes by number, and says that those "still belong to their parts". But these two marks of direction have always been refused as control characters, and it also says that every exit code is as before. So they're still refused, with their line. Advice would write them by number if they were let in.

## Rules that must always hold
1. Every solution that we're shown pairs the two lists one to one, under a single consistent glossary and a single order of the roles.
2. A puzzle is never called unique if another pairing fits under any order, or impossible if any pairing does.
3. A solution is called unique only when the search finished. If it was cut short before it found a rival, the result says undecided.
4. Shuffling either list never changes the solutions. Nor does the order in which we list roles, or write them in a translation.
5. No deduction rules out a real solution.
6. Our intended answer passes only if it's a solution, and the only one.
7. When entries are called unexplained, all the others do fit one glossary and order, and a suggested correction or variant does make its entry fit with them.
8. No fewer entries would do than those called unexplained, and a hunt for typos that was cut short says so.
9. Two forms count as one part only if they're the same, or we declared them variants of each other.
10. No pairing is counted twice, however many orders fit it. Whatever the limit, our intended answer is said not to fit just if no glossary and order fit it.
11. Outside the Unexplained entries section, a puzzle without roles gets the same report as it did before there were roles.
12. A pair is never called safe if any solution gives its phrase another translation, whatever `--rivals` and `--limit` are.
13. With `--safe`, each phrase of the solution is in the Safe pairs section just once.
14. The rest of the report and the exit code are the same with `--safe` as without it.
15. A reordering never breaks up a written word if moving whole words would do. Failing that, it moves whole runs if that would.
16. No two choices of entries that are shown give the same advice, and those shown and counted add up to all that were found.

## Other rules that a user would notice
- A glossary gives each part one meaning and each meaning one part, in every role. So an unmarked singular is left untagged, and a fused ending gets a single tag.
- Two glossaries for the same pairing make one solution.
- A search that stops after finding two solutions gives ambiguous, and not undecided.
- Lists of different lengths are refused as a mistake in the file, as is an answer that's incomplete or not one to one. An empty `[answer]` counts as none.
- Parts, tags, roles and labels are case-sensitive. Accents compare equal however they're encoded, and a control character outside a comment is refused.
- An invisible character belongs to its part. Only those that README.md lists are written by number, so another, such as a variation selector, can still make two spellings look alike.
- `[roles]` may stand anywhere in the file and take several lines, and an empty one lists no roles. A listed role needs its space even if no translation uses that role.
- "Alphabetically first" is blind to case, so `object` comes before `Verb`. Accented letters come after plain ones.
- A tiny limit can leave out the deductions that use the order. A pairing that's complete is still tried in every order.
- A form can be in only one line of variants. A variant may stand anywhere, since the sounds around it aren't checked.
- A `#` only begins a comment at the start of a line. Later in an entry, it's a part or a tag.
- The search gets no help from the intended answer, but an answer that fits counts as a solution even if the search stops before reaching it.
- With an intended answer, the hunt for typos keeps to that answer's pairs. To hunt without it, remove the `[answer]` section.
- The hunt doesn't suspect the answer itself. If two of its pairs are swapped, their sound entries are listed as unexplained.
- The hunt doesn't suggest moving a tag to another role.
- The hunt sets aside fewer than half of the entries, so none in a puzzle of one or two phrases. It suggests one change to an entry at a time.
- A correction that names no place works wherever it can be made. If only some places work, it's offered once for each of those.
- A written word is whatever stands between spaces, so `kalu - mi` is two.
- Of the ways to move whole words, a reordering prefers one that keeps the runs whole too, and then one in which no run ends inside a word. The parts of each run stay in the order that they were written, unless a word reaches into another run.
- If the limit is reached before whole words have been ruled out, no reordering is offered, and the hunt says that it stopped.
- An unexplained translation shows its roles in the order that they were written.
- A correction writes a hyphen between a phrase's parts, even where the phrase has a space.
- If several choices of entries are equally small, it shows up to three of those with the most likely typos, and counts the rest. It passes over a choice that has the same lines of advice as one that's shown, in any order, but not one that has only some of them, or no advice. A hunt that stopped at its limit only counts those that it found, and doesn't say that they're less likely.
- The declared forms that no phrase uses are listed in the order declared, even if the hunt stopped at its limit. A report with no Unexplained entries section doesn't list them.
- A typo that leaves the puzzle working, as in a part that occurs only once, isn't noticed.
- In an undecided puzzle, only the pairs that the deductions settle are called safe. So a report never calls every pair safe unless it says unique.
