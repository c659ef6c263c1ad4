# Reviews

## 2027-01-09, at c81b03f

One bug, in a suggested repair.

### What was tried
- 12,000 small puzzles, with and without roles, variants, answers, typos and tiny limits, against a separate brute-force solver. The verdicts, safe pairs, rivals, orders and glossaries all agreed, and each of some 7,300 corrections fitted when it was made as printed.
- 1,500 puzzles of up to 30 sentences with planted typos, and several thousand highly symmetric ones. None that was timed took over five seconds.
- Odd text: CR LF, a byte-order mark, invisible characters, other scripts, and colons with a space missing or extra. A file doubled, cut short, linked or piped, a report fed back in, a full disk, and each option's extremes.
- Up to 10,000 phrases, phrases of 4,000 parts, and `--rivals 1000000`. Nothing panicked.

### Bug: a reordering breaks up words, though moving whole runs is enough

    [roles]
    subject, verb
    [phrases]
    1. kalu noru
    2. kalu-mi noru
    3. kalu noru-ta
    4. kalu-mi sabe
    5. wiki-ta pese-mi
    [translations]
    A. The dog sleeps. | subject: dog, verb: sleep
    B. The dogs sleep. | subject: dog plural, verb: sleep
    C. The dog slept. | subject: dog, verb: sleep past
    D. The dogs eat. | subject: dog plural, verb: eat
    E. The cats sang. | subject: cat plural, verb: sing past
    [answer]
    1 = A, 2 = B, 3 = C, 4 = D, 5 = E

**The right answer** is `in phrase 5, reorder as "pese-mi-wiki-ta"`. NOTES.md says that "a reordering moves whole runs if that's enough", and swapping the two words does make the puzzle unique.

**The program says** `in phrase 5, reorder as "wiki-mi-ta-pese"`, with or without the answer. That gives each stem the other's ending, and turns the suffix `ta` into a prefix. A committee that follows it gets a puzzle that passes, with wiki = cat and pese = sing. With the tag `wolf` in place of `cat`, the advice is right.

### For the owner to decide
README.md or NOTES.md allows each of these, but each could hurt.

1. **With no space after the roles' colons, a broken puzzle can pass.** Write every translation above as `subject:dog, verb:sleep`. Each such word is one tag, so no role is used and word order goes unchecked. The result changes from impossible to unique, with exit code 0 and no warning. Should a tag that begins with a listed role and a colon be refused?
2. **The three choices that a hunt shows can all give the same advice, and hide the mistyped phrase.** Take the phrases `kalu noru`, `kelu sabe`, `pese noru`, `pese sabe`, `hiru noru` and `hiru sabe`, for dog, cat and bird with sleep and eat, and no answer. The report says three times to change "kalu" to "kelu" in phrase 1. It never names phrase 2, which is as likely. Should the choices that are shown differ in their advice?
3. **"In doubt" doesn't say when it means "not checked".** `examples/needs-search.txt --limit 1 --safe` lists all twelve phrases as in doubt, though all are safe. NOTES.md already asks about this. I only saw it where the result said undecided.
4. **A large puzzle can cost far more than README.md's "ten seconds and 500 MB".** A chain of 10,000 phrases (`p0-p1-f`, `p1-p2`, `p2-p3` and so on) took 2.3 GB with `--brief`. Without it, it took 34 seconds and printed a report of 2.8 GB.

## 2027-01-09, at 6e954a7

No new bug. The code hasn't changed since the review above, so its bug and its questions still stand.

### What was tried
- 10,000 drawn puzzles, at many limits, against earlier builds. Without `--safe`, each report and exit code was the same as at 14614ea. Without roles, each was the same as at 8ecb48f, before there were roles.
- Some 10,000 sound puzzles, each broken by one planted mistake. The faulty entry was always listed, and each slip of one letter got its exact correction.
- 1,767 hunts, against trying every choice of entries with the program. The choices that were shown and counted always added up.
- 2,622 ambiguous puzzles. The default limit found the same safe pairs as a hundred times that limit did.
- 25,000 puzzles of 8 to 60 sentences, with up to six roles and many mistakes at once. None panicked or was undecided, and the slowest took 7 seconds. A dozen six-role sentences with no word in common, five of them broken, took 19.
- 23,000 accented and other composed forms, each in three encodings. Also UTF-16, bare CRs, a slow pipe, closed input and output, odd file names, and malformed options.

### For the owner to decide
README.md or NOTES.md allows each of these, but each could hurt. In 1 to 3, the puzzle ends up passing with a faulty phrase.

1. **If a noun is both subject and object, a reordering can turn its suffix into a prefix.** To examples/order.txt add `8. wiki kalu-mi kalu`, `H. The dogs see the dog. | subject: dog plural, verb: see, object: dog` and `8 = H`. Moving the verb gives `kalu-mi kalu wiki`, which passes. The advice is `reorder as "mi-kalu-kalu-wiki"`, which passes too. This looks like the bug above, but `kalu` and `mi kalu` do count as whole runs, so a fix for that one may miss it. Should a reordering keep the written words whole when it can?
2. **A suffix on the wrong word can pass.** In examples/order.txt, make phrase 7 `hiru-mi pese sabe`, and E `The bird bites the cats. | subject: bird, verb: bite, object: cat plural`. The result is unique, with exit code 0, since `mi pese` is read as "cats". A solver would read "the birds bite the cat". Should the report warn when a run ends inside a written word?
3. **When the tags are at fault, the only advice spoils a sound phrase.** In examples/order.txt, give E the tags `subject: cat, verb: bite, object: bird`. The report only offers to reorder phrase 7 as `pese-hiru-sabe`. The puzzle then passes, with "the cat bites the bird" translated as "The bird bites the cat." Should it also offer to swap the roles?
4. **A typo in `[variants]` is blamed on the phrases, or said not to be a typo.** In examples/unique.txt, write `ta / tw` for `ta / te`. The report lists phrases 4 and 12, and among its advice is to change their "te" to "tw". If four of eight phrases have `-ta` and the other four `-te`, it says only "At least half of the entries would have to go, which is more than a typo explains", though one letter mends the puzzle. Should the report point out a declared form that no phrase uses?
