# Notes

## Rules that must always hold
1. **Solutions.** Every solution that's shown pairs the two lists one to one, under a single consistent glossary and a single order of the roles. A pairing counts once, however many glossaries and orders fit it.
2. **Variants.** Two forms count as one part only if they're the same, or were declared variants of each other.
3. **Verdicts.** A puzzle is called unique only if the search finished and no other pairing fits under any order, and impossible only if no pairing fits. A search that's cut short before it finds a rival gives undecided.
4. **The intended answer** passes only if it's a solution, and the only one. Whatever the limit, it's said not to fit just if no glossary and order fit it.
5. **Deductions.** No deduction rules out a real solution.
6. **Shuffling** either list never changes the solutions. Nor does the order in which the roles are listed, or written in a translation.
7. **Unexplained entries.** When entries are called unexplained, all the others fit one glossary and order, and no fewer entries would do. No two choices of entries that are shown give the same advice, and those shown and counted add up to all that were found. A hunt for typos that was cut short says so.
8. **Advice.** A suggested correction or variant does make its entry fit with the explained ones. A reordering never breaks up a written word if moving whole words would do. Failing that, it moves whole runs if that would.
9. **Safe pairs.** A pair is never called safe if any solution gives its phrase another translation, whatever `--rivals` and `--limit` are. `--safe` only adds a section, which has each phrase of the solution just once, and it never changes the exit code.

## Other rules that a user would notice

### The file
- A `#` only begins a comment at the start of a line. Later in an entry, it's a part or a tag.
- Parts, tags, roles and labels are case-sensitive. Accents compare equal however they're encoded, and a control character outside a comment is refused.
- Lists of different lengths are refused as a mistake in the file, as is an answer that's incomplete or not one to one. An empty `[answer]` counts as none.
- `[roles]` may stand anywhere in the file and take several lines, and an empty one lists no roles. A listed role needs the space after its colon even if no translation uses that role.
- A form can be in only one line of variants. A variant may stand anywhere, since the sounds around it aren't checked.

### Solving
- A part has the same single meaning in every role, so a fused ending gets a single tag.
- "Alphabetically first" is blind to case, so `object` comes before `Verb`. Accented letters come after plain ones.
- A tiny limit can leave out the deductions that use the order. A pairing that's complete is still tried in every order.
- The search gets no help from the intended answer, but an answer that fits counts as a solution even if the search stops before reaching it.
- In an undecided puzzle, only the pairs that the deductions settle are called safe. So a report never calls every pair safe unless it says unique.

### The hunt for typos
- A typo that leaves the puzzle working, as in a part that occurs only once, isn't noticed.
- With an intended answer, the hunt keeps to that answer's pairs and doesn't suspect the answer itself. If two of its pairs are swapped, their sound entries are listed as unexplained. To hunt without it, remove the `[answer]` section.
- The likeliest choices of entries are those in which the most entries have a likely typo, and the choices that aren't shown are counted. One is passed over if it has the same lines of advice as one that's shown, in any order, but not if it has only some of them, or no advice.
- A hunt that stopped at its limit only counts the choices that it found, and doesn't say that they're less likely.
- An unexplained translation shows its roles in the order that they were written.
- The declared forms that no phrase uses are listed in the order declared, even if the hunt stopped at its limit. A report with no Unexplained entries section doesn't list them.

### Advice
- The hunt suggests one change to an entry at a time, and never suggests moving a tag to another role.
- If a correction only works in some places, it's offered once for each of those.
- A correction writes a hyphen between a phrase's parts, even where the phrase has a space.
- An invisible character that README.md doesn't list, such as a variation selector, isn't written by number. So it can still make two spellings look alike.
- A written word is whatever stands between spaces, so `kalu - mi` is two.
- Of the ways to move whole words, a reordering prefers one that keeps the runs whole too, and then one in which no run ends inside a word. The parts of each run stay in the order that they were written, unless a word reaches into another run.
- If the limit is reached before whole words have been ruled out, no reordering is offered, and the hunt says that it stopped.
