// These tests run the real main on a simulated machine.
import random
import tasks
import server/scenarios { CommandResult, run_command }
import ./testing/command { advice_in, summary, trouble, unexplained_in, with_tool }
import ./testing/helpers { ample_limit, drawn_limit, small_or_ample, token_lists }
import ./testing/model { Draft, careless_draft, ordered_draft, random_draft }
import ./testing/read_report
import ./testing/samples {
  each_unique, needs_search, ordered, readme_puzzle, reversed, rival, two_orders, typo, unique,
  without_answer,
}
import ./testing/swollen

test "reads a file or standard input" with scenarios {
  with_tool(() => {
    from_file = run_command("unique.txt")
    expect from_file.exit_code == 0 and from_file.stderr == ""
    expect run_command("", input: unique) == from_file
    expect run_command("-", input: unique) == from_file
  })
}

test "input that can't be used exits with 2" with scenarios {
  with_tool(() => {
    expect run_command("x") == trouble("\"x\": no such file or folder")
    expect run_command("", input: [0xff]) == trouble("the puzzle isn't UTF-8")
    expect run_command("", input: "[phrases]\n1.") == trouble("line 2: the phrase has no parts")
    expect run_command("--bogus").exit_code == 2
    expect run_command("unique.txt {each("--rivals 0", "--limit -1")}").exit_code == 2
  })
}

test "declared variants count as one part" with scenarios {
  with_tool(() => {
    expect run_command("unique.txt").stdout.contains("\n  mi/me = plural\n")
    undeclared = run_command("", input: unique.replace("mi / me", ""))
    expect undeclared.exit_code == 1
    expect undeclared.stdout.contains("No glossary fits the intended answer.")
  })
}

test "the glossary doesn't choose between parts that only occur together" with scenarios {
  with_tool(() => {
    input = "[phrases]\n1. b-a\n[translations]\nA. Dogs | plural dog\n[answer]\n1 = A"
    expect run_command("", input: input).stdout
      .contains("\n  a, b = dog, plural (in any order, as these only occur together)\n")
  })
}

test "the chain of deductions" with scenarios {
  with_tool(() => {
    expect run_command("", input: readme_puzzle).stdout.contains("""
      Deductions
        1. Count how often each part and each meaning occurs.
             count 3:  \{kalu, mi/me} = \{dog, plural}
             count 2:  noru = sleep
             count 1:  \{pese, sabe} = \{cat, eat}
        2. Count the parts in each phrase, and the meanings in each translation.
             count 3:  \{1, 3} = \{B, D}
             count 2:  \{2, 4} = \{A, C}
        3. Count \{kalu, mi/me} in each phrase, and \{dog, plural} in each translation.
             Within \{1, 3} = \{B, D}
               count 2:  1 = D
               count 1:  3 = B
             Within \{2, 4} = \{A, C}
               count 2:  4 = C
               count 1:  2 = A
        4. Count each part in phrase 3, and each meaning in translation B.
             Within \{kalu, mi/me} = \{dog, plural}
               count 1:  mi/me = plural
               count 0:  kalu = dog
             Within \{pese, sabe} = \{cat, eat}
               count 1:  pese = cat
               count 0:  sabe = eat
        Counting alone pairs every phrase.
      """)
  })
}

test "--brief leaves out the deductions and the search, and nothing else" with scenarios {
  input = each(unique, rival, needs_search, typo)
  limit = each("", "--limit 0")
  with_tool(() => {
    whole = run_command(limit, input: input)
    expect whole.stdout.contains("\nDeductions\n")
    expect run_command("--brief {limit}", input: input)
      == CommandResult { ..whole, stdout: whole.stdout.cut_text("\nDeductions\n").0 }
  })
}

test "a unique solution passes, unless it isn't the intended one" with scenarios {
  with_tool(() => {
    headline = "Result: unique. Exactly one pairing fits the data."
    expect summary("", unique) == (0, "{headline} / The data supports the intended answer alone.")
    expect summary("", without_answer(unique)) == (0, "{headline} / No intended answer was given.")

    swapped = run_command("", input: unique.replace("1 = C, 2 = G", "1 = G, 2 = C"))
    expect swapped.exit_code == 1
    expect swapped.stdout.starts_with("Result: unique, but not the intended answer.")
    expect swapped.stdout.lines()
        .filter(line => line.contains("(intended:"))
        .map(line => line.words().list().join(" "))
      == [
        "1 = C kalu-mi noru-ta The dogs slept. (intended: G)",
        "2 = G pese wiki The cat sings. (intended: C)",
      ]
  })
}

test "a rival is shown where it differs from the intended answer" with scenarios {
  with_tool(() => {
    expect summary("", rival)
      == (1, "Result: ambiguous. 2 pairings fit the data. / The intended answer fits.")
    expect run_command("", input: rival).stdout.contains("""
      Rival 1, where it differs
        2 = A  pese sabe  The bird eats.
        4 = C  hiru sabe  The cat eats.
        with hiru = cat
        with pese = bird

      Deductions
      """)
  })
}

test "without roles, order isn't evidence, and --rivals limits the rivals" with scenarios {
  with_tool(() => {
    input = "[phrases]\n1. a b\n2. b a\n3. a-b\n[translations]\nA. | x y\nB. | y x\nC. | x y"
    few = run_command("--rivals 2", input: input).stdout
    expect few.starts_with("Result: ambiguous. At least 3 pairings") and few.count("\nRival ") == 2
    expect few.contains("The glossary is the same")
    all = run_command("--rivals 9", input: input).stdout
    expect all.starts_with("Result: ambiguous. 6 pairings") and all.count("\nRival ") == 5
  })
}

test "--rivals holds even if the search stops before the intended answer" with scenarios {
  with_tool(() => {
    lists = "[phrases]\n1. a\n2. a\n3. a\n[translations]\nA. | x\nB. | x\nC. | x"
    output = run_command("--rivals 1", input: "{lists}\n[answer]\n1 = C, 2 = B, 3 = A").stdout
    expect output.starts_with("Result: ambiguous. At least 3 pairings")
    expect output.count("\nRival ") == 1
  })
}

// Draws a puzzle and the options, checks all that its report says, and returns the report.
fn checked_report(has_order: Bool, edit rng: random.Rng) -> Text {
  draft = careless_draft(has_order, edit rng)
  limit = drawn_limit(edit rng)
  max_rivals = rng.between(1, 4)
  (text, exit_code) = check(parse.parse(draft.file(edit rng)), limit, max_rivals)
  read_report.check(draft, text, exit_code, max_rivals)
  expect limit < ample_limit or not text.contains("limit")
  text
}

test "all that a report says is true of its file, whatever is drawn" (seed: u32, has_order: Bool) {
  var rng = random.new(seed)
  _ = checked_report(has_order, edit rng)
}

test "all that a drawn puzzle's report says is true of its file" {
  var rng = random.new(6), reports = ""
  for _ in 0..600 { reports.add(checked_report(false, edit rng)) }

  // The drafts reach each kind of line.
  for words in [
    "Result: unique.",
    "Result: impossible.",
    "Result: ambiguous. 2",
    "Result: ambiguous. At least",
    "Result: undecided. One",
    "Result: undecided. The",
    "not the intended answer",
    "(intended:",
    "(in any order",
    "Rival 4",
    "The glossary is the same",
    "Count each part in phrases",
    "Count \"me/mi\"",
    "can't match",
    "Counting goes no further",
    "Or without these",
    "Likely typo: in phrase",
    "Likely typo: in translation",
    "or declare it a variant",
    ", add ",
    ", drop ",
    "Not shown",
    "At least half",
    "No phrase uses",
    "The hunt for typos stopped",
  ] {
    expect reports.contains(words)
  }
}

test "all that a report says is true of a drawn puzzle that has roles" {
  var rng = random.new(8), reports = ""
  for _ in 0..1000 { reports.add(checked_report(true, edit rng)) }
  for words in [
    "Result: unique.",
    "Result: undecided.",
    "a single glossary and order",
    "No glossary and order",
    "orders that fit)",
    "with order",
    "(in any order",
    "reorder as",
    "That leaves the order",
    "None of them fits",
    "Try each order",
    "Count each part in it",
    "fits only T",
    "fits none",
    "Counting and the order pair",
    "Counting and the order leave",
    ", giving ",
    " under ",
    "drop \"object: ",
    "add \"object: ",
    "or declare it a variant",
  ] {
    expect reports.contains(words)
  }
}

// Checks all that the report says, for a puzzle of a kind that's seldom drawn.
fn report_for(phrases: Str, tags: Str, roles: Str) -> Text {
  draft = Draft {
    phrases: token_lists(phrases),
    translations: token_lists(tags),
    answer: none,
    roles: token_lists(roles),
  }

  var rng = random.new(0)
  (text, exit_code) = check(parse.parse(draft.file(edit rng)), 1_000_000, 3)
  read_report.check(draft, text, exit_code, 3)
  text
}

test "the order tells apart parts that only occur together, and that decides other phrases" {
  report = report_for(
    "ka lo nu, ka lo pe, lo ka pe, so mi nu, so",
    "dog cat eat, dog cat big, cat dog big, past plural eat, past",
    "subject object verb, subject object verb, subject object verb, subject object verb, subject",
  )
  expect report.contains(`The object of phrase P0 has to be "lo".`)
  expect report.ends_with("Counting and the order pair every phrase.\n")
}

test "a translation may fit only one phrase, though each phrase fits several" {
  expect report_for(
    "ka lo, lo ka, lo ka, ka nu",
    "dog eat, dog eat, dog eat, dog big",
    "subject verb, , , subject verb",
  ).contains("T0 fits only P0:")
}

// An unexplained translation is quoted as it was written.
fn without_quotes(report: Str) -> List<Str> { report.lines().filter(line => not line.has('|')) }

test "the order in which roles are listed or written changes no finding" (seed: u32, limit: u8?) {
  var rng = random.new(seed)
  draft = ordered_draft(edit rng)
  steps = small_or_ample(limit)
  first = check(parse.parse(draft.file(edit rng)), steps, 3)
  second = check(parse.parse(draft.file(edit rng)), steps, 3)
  expect first.1 == second.1 and without_quotes(first.0) == without_quotes(second.0)
}

test "a search that's cut short is undecided" with scenarios {
  with_tool(() => {
    expect summary("", needs_search).0 == 0
    expect summary("--limit 1", needs_search)
      == (
        3,
        "Result: undecided. One pairing fits, but the search reached its limit before ruling out others. / The intended answer fits.",
      )
    expect summary("--limit 0", without_answer(rival))
      == (
        3,
        "Result: undecided. The search reached its limit before it found a solution. / No intended answer was given.",
      )
    expect summary("--limit 0", rival.replace("1 = D, 2 = C", "1 = C, 2 = D")).0 == 1
  })
}

test "no entry is blamed until the search has shown that nothing fits" {
  lists = "[phrases]\n1. a b\n2. b c\n3. c d\n4. d a\n[translations]\nA. | w x\nB. | w x\nC. | y z\nD. | y z"
  (text, exit_code) = check(parse.parse(lists), 0, 3)
  expect exit_code == 3 and not text.contains("Unexplained")
  expect check(parse.parse(lists), 1000, 3).0.contains("Unexplained")
}

test "shuffling the lists changes nothing in the report, whatever the limit" (
  seed: u32,
  limit: u8?,
) {
  var rng = random.new(seed)
  draft = random_draft(edit rng)
  steps = small_or_ample(limit)
  first = parse.parse(draft.file(edit rng))
  second = parse.parse(draft.file(edit rng))
  expect check(first, steps, 3) == check(second, steps, 3)
}

test "labeling the lists afresh changes only the labels" {
  relabeled = rival.utf8_lossy().replace("2. pese", "9. pese").replace("2 = C", "9 = C")
  (before, _) = check(parse.parse(rival.utf8_lossy()), 1000, 3)
  (after, _) = check(parse.parse(relabeled), 1000, 3)
  expect after.contains(
    "Rival 1, where it differs\n  4 = C  hiru sabe  The cat eats.\n  9 = A  pese sabe"
  )
  expect after.lines().size == before.lines().size and after.lines()[0] == before.lines()[0]
}

test "damaged input is refused or checked, and never hangs" (position: u16, new_byte: u8?) {
  var input = copy unique
  at = Int(position) % input.size
  if new_byte is some(byte) { input[at] = byte } else { input.truncate(at) }
  puzzle = parse.parse(input.utf8_lossy()) catch _ { return }
  _ = tasks.isolated(
    limits: tasks.Limits { cpu: :total(10s), memory: 1 << 28 },
    () => check(puzzle, 1_000_000, 3).1,
  )
}

test "a typo leaves its entries unexplained" with scenarios {
  with_tool(() => {
    expect summary("", typo)
      == (
        1,
        "Result: impossible. No pairing fits a single glossary. / No glossary fits the intended answer.",
      )
    entries =
      "without these:\n    5. dona kalu-mi wiki\n    L. The big dogs sing. | big dog plural sing"
    expect unexplained_in(typo).starts_with("  The rest of the intended answer fits {entries}")
    expect unexplained_in(without_answer(typo)).starts_with("  The rest can be paired {entries}")
    expect not run_command("unique.txt").stdout.contains("Unexplained")
  })
}

test "the hunt for typos says when it gives up" with scenarios {
  with_tool(() => {
    expect unexplained_in(typo, "--limit 0")
      == "  The hunt for typos stopped at its limit. Raise --limit to go further."
    expect unexplained_in("[phrases]\n1. a\n2. b\n3. c\n[translations]\nA. | x\nB. | x\nC. | x")
      == none_singled_out
  })
}

const none_singled_out = "  At least half of the entries would have to go, so none is singled out. One typo can still be the cause."

test "a typo isn't ruled out where no entry can be singled out" with scenarios {
  input =
    "[phrases]\n1. kalu-mi\n2. kalo\n[translations]\nA. The dogs | dog plural\nB. The dog | dog\n"
  with_tool(() => {
    expect unexplained_in(input, "--brief") == "{none_singled_out}\n"
  })
}

test "a mistyped variant is named" with scenarios {
  input = """
    [phrases]
    1. kalu noru-ta
    2. kalu sabe-ta
    3. kalu-mi noru-ta
    4. pese wiki-ta
    5. pese noru-te
    6. kalu-mi sabe-te
    7. hiru noru-te
    8. pese-mi noru-te
    [translations]
    A. The dog slept. | dog sleep past
    B. The dog ate. | dog eat past
    C. The dogs slept. | dog plural sleep past
    D. The cat sang. | cat sing past
    E. The cat slept. | cat sleep past
    F. The dogs ate. | dog plural eat past
    G. The bird slept. | bird sleep past
    H. The cats slept. | cat plural sleep past
    [variants]
    ta / tw
    [answer]
    1 = A, 2 = B, 3 = C, 4 = D, 5 = E, 6 = F, 7 = G, 8 = H
    """

  with_tool(() => {
    expect unexplained_in(input, "--brief")
      == "{none_singled_out}\n  No phrase uses the variant \"tw\".\n"
  })
}

test "the unused variants end the section however the hunt went, in the order declared"
    with scenarios {
  input = unique.replace("ta / te", "zo / -lo\ntw / ta / dog / kal")
  arguments = each("", "--limit 0")
  with_tool(() => {
    expect unexplained_in(input, arguments).lines().last_items(5).map(line => "{line}")
      == ["zo", "lo", "tw", "dog", "kal"].map(form => "  No phrase uses the variant \"{form}\".")
    expect not run_command("", input: unique.replace("ta / te", "ta / te / tw")).stdout
      .contains("No phrase")
  })
}

test "whichever declared form is mistyped, the report names it" {
  text = each_unique().utf8_lossy()
  (lists, some(rest)) = text.cut_text("[variants]") else panic("no variants")
  form = each("mi", "me", "ta", "te")
  slip = each("{form}w", "w{form[1..]}", "{form[..1]}w", "{form[1..]}")
  report = check(parse.parse("{lists}[variants]{rest.replace(form, slip)}"), 20_000_000, 3).0
  expect report.contains("\n  No phrase uses the variant \"{slip}\".\n")
}

test "a hunt that's cut short doesn't vouch for the choices that it hasn't tried" with scenarios {
  with_tool(() => {
    input = "[phrases]\n1. ke-ka\n2. ki-lu\n3. ke-ki\n[translations]\nA. | eat dog\nB. | eat sing\nC. | cat eat"
    whole = unexplained_in(input)
    expect whole.contains("Likely typo: in translation A")
    expect whole.ends_with("3 other choices of as many entries, with no better sign of a typo.")

    short = unexplained_in(input, "--limit 300")
    expect not short.contains("Likely typo: in translation")
    expect short.lines().last_items(2) == [
      "  Not shown: 2 other choices of as many entries.",
      "  The hunt for typos stopped at its limit. Raise --limit to go further.",
    ]
  })
}

test "a choice that only repeats another's advice is passed over" with scenarios {
  input = """
    [phrases]
    1. kalu noru
    2. kelu sabe
    3. pese noru
    4. pese sabe
    5. hiru noru
    6. hiru sabe
    [translations]
    A. The dog sleeps. | dog sleep
    B. The dog eats. | dog eat
    C. The cat sleeps. | cat sleep
    D. The cat eats. | cat eat
    E. The bird sleeps. | bird sleep
    F. The bird eats. | bird eat
    """

  with_tool(() => {
    expect unexplained_in(input).lines().filter(line => line.has(':') and not line.ends_with(":"))
      == [
        `    Likely typo: in phrase 1, change "kalu" to "kelu", or declare it a variant.`,
        `    Likely typo: in phrase 2, change "kelu" to "kalu", or declare it a variant.`,
        "  Not shown: 10 other choices of as many entries, with no better sign of a typo.",
      ]
  })
}

test "a slip of the fingers is named, with or without an answer" with scenarios {
  input = each_unique()
  with_tool(() => {
    expect advice_in(input.replace("5. doma", "5. dona"))
      == [`Likely typo: in phrase 5, change "dona" to "doma", or declare it a variant.`]
    expect advice_in(input.replace("| cat sing", "| cat sign"))
      == [`Likely typo: in translation G, change "sign" to "sing".`]
    expect advice_in(input.replace("10. kalu-mi", "10. kalumi"))
      == [`Likely typo: in phrase 10, change "kalumi" to "kalu-mi".`]
    expect advice_in(input.replace("6. hiru", "6. hi-ru"))
      == [`Likely typo: in phrase 6, change "hi-ru" to "hiru".`]
    expect advice_in(input.replace("ta / te", "")).sorted() == [
      `Likely typo: in phrase 12, change "te" to "ta", or declare it a variant.`,
      `Likely typo: in phrase 4, change "te" to "ta", or declare it a variant.`,
    ]
  })
}

test "advice writes a soft hyphen by number, and the entry is shown as written" with scenarios {
  input = unique.replace("3. kalu", "3. ka\u{ad}lu")
  with_tool(() => {
    expect unexplained_in(input, "--brief").lines() == [
      "  The rest of the intended answer fits without these:",
      "    3. ka\u{ad}lu sabe",
      "    E. The dog eats. | dog eat",
      `    Likely typo: in phrase 3, change "ka<U+00AD>lu" to "kalu", or declare it a variant.`,
    ]
  })
}

const invisibles: List<(Text, Text)> = [
  ("\u{ad}", "<U+00AD>"),
  ("\u{200b}", "<U+200B>"),
  ("\u{200c}", "<U+200C>"),
  ("\u{200d}", "<U+200D>"),
  ("\u{2060}", "<U+2060>"),
  ("\u{feff}", "<U+FEFF>"),
]

// The readers of a report know "mi" by its spelling.
fn with_endings(entries: [List<Text>], ending: Str) -> List<List<Text>> {
  entries.map(entry => entry.map(token => if token == "mi" { token } else { token + ending }))
}

test "advice of every kind writes invisible characters by number, and no other line does" {
  var rng = random.new(10), advice = ""
  for round in 0..1200 {
    (unseen, number) = invisibles[rng.below(invisibles.size)]
    var draft = careless_draft(round % 3 > 0, edit rng)
    draft.phrases = with_endings(draft.phrases, unseen)
    draft.translations = with_endings(draft.translations, unseen)
    (text, exit_code) = check(parse.parse(draft.file(edit rng)), 1_000_000, 3)
    for line in text.lines() {
      is_advice = line.contains(": in ")
      expect not line.contains(if is_advice { unseen[..] } else { "<U+" })
      if is_advice { advice.add(line.replace(number, "?")) }
    }

    read_report.check(draft, text.replace(number, unseen), exit_code, 3)
  }

  for words in [
    `?" to "`,
    `?", giving "`,
    `?" under "`,
    "add \"",
    "drop \"",
    "reorder as",
    `"object: `,
  ] {
    expect advice.contains(words)
  }
}

test "an unused variant's invisible characters are written by number" with scenarios {
  (unseen, number) = each(invisibles)
  with_tool(() => {
    expect unexplained_in(unique.replace("ta / te", "ta / t{unseen}\u{e9}{unseen}"))
      .ends_with("\n  No phrase uses the variant \"t{number}\u{e9}{number}\".")
  })
}

test "a forgotten tag can be mended on either side" with scenarios {
  with_tool(() => {
    expect advice_in(unique.replace("big bird plural sleep past", "big bird sleep past")) == [
      `Possible repair: in phrase 11, drop "mi".`,
      `Possible repair: in translation H, add "plural".`,
    ]
  })
}

test "a part that occurs twice could be mistyped in either place" with scenarios {
  with_tool(() => {
    expect advice_in(unique.replace("9. hiru-mi ul", "9. hiru-mi ol")).sorted() == [
      `Likely typo: in phrase 7, change "ul" to "ol", or declare it a variant.`,
      `Likely typo: in phrase 9, change "ol" to "ul", or declare it a variant.`,
    ]
  })
}

test "a part with a meaning of its own isn't offered as a variant of another" with scenarios {
  input = each_unique()
  with_tool(() => {
    // "me" is the plural and "te" is the past, so no glossary fits once they're one part.
    expect advice_in(input.replace("ul-noru-ta", "ul-noru-me"))
      == [`Likely typo: in phrase 7, change "me" to "te".`]
  })
}

test "the order tells mirrored sentences apart" with scenarios {
  report = """
    Result: unique. Exactly one pairing fits the data.
    The data supports the intended answer alone.

    Solution
      1 = D  kalu pese wiki           The dog sees the cat.
      2 = A  pese kalu wiki           The cat sees the dog.
      3 = G  kalu-mi hiru sabe-ta     The dogs bit the bird.
      4 = B  kalu hiru-mi sabe-ta     The dog bit the birds.
      5 = F  pese-me kalu-mi wiki-ta  The cats saw the dogs.
      6 = C  pese noru                The cat sleeps.
      7 = E  hiru pese sabe           The bird bites the cat.

    Glossary
      hiru = bird
      kalu = dog
      mi/me = plural
      noru = sleep
      pese = cat
      sabe = bite
      ta = past
      wiki = see

    Order
      subject, object, verb

    """

  with_tool(() => {
    expect run_command("--brief", input: ordered) == CommandResult { exit_code: 0, stdout: report }
  })
}

test "the deductions find the order, and then use it" with scenarios {
  with_tool(() => {
    expect run_command("", input: ordered).stdout.ends_with("""
        7. Divide phrase 5 among the roles of translation F, in each order that's left. Keep the ways that fit.
             subject: pese-me, object: kalu-mi, verb: wiki-ta
             That leaves the order subject, object, verb.
        8. The subject of phrase 7 has to be "hiru". Count each part in it, and each meaning in the subject of translation E.
             Within \{hiru, sabe} = \{bird, bite}
               count 1:  hiru = bird
               count 0:  sabe = bite
        9. Try the open phrases on their possible translations, in the order subject, object, verb.
             Within \{3, 4} = \{B, G}
               4 fits only B:  4 = B
               that leaves:    3 = G
             Within \{1, 2} = \{A, D}
               1 fits only D:  1 = D
               that leaves:    2 = A
        Counting and the order pair every phrase.

      """)
  })
}

test "the limit covers trying orders, but the intended answer is always tried" with scenarios {
  with_tool(() => {
    (exit_code, lines) = summary("--limit 0", ordered)
    expect exit_code == 3 and lines.ends_with("The intended answer fits.")
    swapped = summary("--limit 0", ordered.replace("1 = D, 2 = A", "1 = A, 2 = D"))
    expect swapped.0 == 1 and swapped.1.ends_with("No glossary and order fit the intended answer.")
  })
}

test "a pairing that counting settles is tried in each order, whatever the limit" {
  lists = "[roles]\ns v\n[translations]\nA. | s: x\nB. | s: x v: y\nC. | s: x v: z z\n[phrases]\n1. a\n2. a b\n3."
  expect check(parse.parse("{lists} a c c"), 0, 3).1 == 0
  (report, exit_code) = check(parse.parse("{lists} c c a"), 0, 3)
  expect exit_code == 1 and report.starts_with("Result: impossible.")
  expect report.ends_with("Counting alone pairs every phrase, but no order fits those pairs.\n")
}

test "a rival that needs another order ends with it" with scenarios {
  report = """
    Result: ambiguous. 2 pairings fit the data.
    The intended answer fits.

    Solution
      1 = C  kalu pese wiki  The dog sees the cat.
      2 = A  pese kalu wiki  The cat sees the dog.
      3 = D  kalu noru       The dog sleeps.
      4 = B  kalu wiki       The dog sees.

    Glossary
      kalu = dog
      noru = sleep
      pese = cat
      wiki = see

    Order
      subject, object, verb

    Rival 1, where it differs
      1 = A  kalu pese wiki  The cat sees the dog.
      2 = C  pese kalu wiki  The dog sees the cat.
      The glossary is the same: these phrases differ at most in order or in variant forms.
      with order object, subject, verb

    """

  with_tool(() => {
    expect run_command("--brief", input: two_orders)
      == CommandResult { exit_code: 1, stdout: report }
  })
}

test "the orders that fit are counted, without the roles that aren't used" with scenarios {
  input = """
    [roles]
    subject, tense, negation, object, stem, mood
    [phrases]
    1. ni-li-ku-ona
    2. ku-li-ni-ona
    3. ni-ta-ku-penda
    4. ni-si-ona
    5. ni-li-lala
    6. asante sana
    [translations]
    A. I don't see. | subject: 1sg, negation: not, stem: see
    B. You saw me. | subject: 2sg, stem: see, tense: past, object: 1sg
    C. I slept. | subject: 1sg, stem: sleep, tense: past
    D. Many thanks. | many thanks
    E. I saw you. | subject: 1sg, stem: see, tense: past, object: 2sg
    F. I will love you. | subject: 1sg, tense: future, stem: love, object: 2sg
    [answer]
    1 = E, 2 = B, 3 = F, 4 = A, 5 = C, 6 = D
    """

  report = """
    Result: ambiguous. 2 pairings fit the data.
    The intended answer fits.

    Solution
      1 = E  ni-li-ku-ona    I saw you.
      2 = B  ku-li-ni-ona    You saw me.
      3 = F  ni-ta-ku-penda  I will love you.
      4 = A  ni-si-ona       I don't see.
      5 = C  ni-li-lala      I slept.
      6 = D  asante sana     Many thanks.

    Glossary
      asante, sana = many, thanks (in any order, as these only occur together)
      ku = 2sg
      lala = sleep
      li = past
      ni = 1sg
      ona = see
      penda = love
      si = not
      ta = future

    Order
      subject, negation, tense, object, stem (one of 3 orders that fit)

    Rival 1, where it differs
      4 = C  ni-si-ona   I slept.
      5 = A  ni-li-lala  I don't see.
      with lala = not
      with li = see
      with ona = past
      with penda = future
      with si = sleep
      with ta = love
      with order subject, stem, negation, object, tense

    """

  with_tool(() => {
    expect run_command("--brief", input: input) == CommandResult { exit_code: 1, stdout: report }
  })
}

test "with no roles listed, a colon belongs to its tag" with scenarios {
  input = """
    [phrases]
    1. kalu noru
    2. noru kalu-mi
    3. kalu
    [translations]
    A. The dog | dog:
    B. The dog slept. | sleep:past dog:
    C. The dogs slept. | dog: plural sleep:past
    """

  report = """
    Result: unique. Exactly one pairing fits the data.
    No intended answer was given.

    Solution
      1 = B  kalu noru     The dog slept.
      2 = C  noru kalu-mi  The dogs slept.
      3 = A  kalu          The dog

    Glossary
      kalu = dog:
      mi = plural
      noru = sleep:past

    Deductions
      1. Count how often each part and each meaning occurs.
           count 3:  kalu = dog:
           count 2:  noru = sleep:past
           count 1:  mi = plural
      2. Count the parts in each phrase, and the meanings in each translation.
           count 3:  2 = C
           count 2:  1 = B
           count 1:  3 = A
      Counting alone pairs every phrase.

    """

  with_tool(() => {
    expect run_command("", input: input) == CommandResult { exit_code: 0, stdout: report }
  })
}

test "a mistake in a translation's roles is refused with its line" with scenarios {
  lists = "[roles]\nsubject, verb\n[phrases]\n1. kalu noru\n2. kalu-mi noru\n[translations]\nA. The dog sleeps. | subject: dog, verb: sleep\nB. The dogs sleep. |"
  with_tool(() => {
    expect run_command("", input: "{lists} subjet: dog plural, verb: sleep")
      == trouble(`line 8: the role "subjet" isn't in [roles]`)
    expect run_command("", input: "{lists} plural, subject: dog, verb: sleep")
      == trouble(`line 8: the tag "plural" comes before the first role`)
  })
}

test "a role with no space after its colon is refused with its line" with scenarios {
  with_tool(() => {
    expect run_command("--brief", input: reversed.replace(": ", ":"))
      == trouble(`line 10: the tag "subject:dog" needs a space after "subject:"`)
  })
}

test "with roles listed, other tags keep their colons" with scenarios {
  input = reversed
    .replace("wiki-ta pese-mi", "pese-mi wiki-ta")
    .replace("past", "tense:past")
    .replace("verb: eat", "verb: verbal:eat")
  report = """
    Result: unique. Exactly one pairing fits the data.
    The data supports the intended answer alone.

    Solution
      1 = A  kalu noru        The dog sleeps.
      2 = B  kalu-mi noru     The dogs sleep.
      3 = C  kalu noru-ta     The dog slept.
      4 = D  kalu-mi sabe     The dogs eat.
      5 = E  pese-mi wiki-ta  The cats sang.

    Glossary
      kalu = dog
      mi = plural
      noru = sleep
      pese = cat
      sabe = verbal:eat
      ta = tense:past
      wiki = sing

    Order
      subject, verb

    """

  with_tool(() => {
    expect run_command("--brief", input: input) == CommandResult { exit_code: 0, stdout: report }
  })
}

test "roles that no translation uses change nothing" with scenarios {
  input = each(unique, rival, needs_search, typo)
  with_tool(() => {
    expect run_command("", input: concat([input, "[roles]\nsubject verb"]))
      == run_command("", input: input)
  })
}

test "a correction says where it goes, if that matters" with scenarios {
  with_tool(() => {
    expect advice_in(ordered.replace("7. hiru pese", "7. hiru pase"))
      == [`Likely typo: in phrase 7, change "pase" to "pese", or declare it a variant.`]
    expect advice_in(ordered.replace("4. kalu hiru-mi", "4. kalu hiru")) == [
      `Possible repair: in phrase 4, add "mi", giving "kalu-mi-hiru-sabe-ta".`,
      `Possible repair: in phrase 4, add "mi", giving "kalu-hiru-mi-sabe-ta".`,
      `Possible repair: in translation B, drop "plural".`,
    ]
    expect advice_in(ordered.replace("object: dog plural", "object: dog")) == [
      `Possible repair: in phrase 5, drop "mi".`,
      `Possible repair: in translation F, add "plural" under "object:".`,
      `Possible repair: in translation F, add "plural" under "verb:".`,
    ]
    expect advice_in(ordered.replace("2. pese kalu", "2. kalu kalu")) == [
      `Possible repair: in phrase 2, change "kalu" to "pese", giving "pese-kalu-wiki".`,
      `Possible repair: in translation A, change "cat" to "dog".`,
    ]
    expect advice_in(ordered.replace("verb: bite, object: cat", "verb: bite")) == [
      `Possible repair: in phrase 7, drop "pese".`,
      `Possible repair: in translation E, add "object: cat".`,
      `Possible repair: in translation E, add "cat" under "subject:".`,
      `Possible repair: in translation E, add "cat" under "verb:".`,
    ]
    expect advice_in(ordered.replace("7. hiru pese", "7. hiru")) == [
      `Possible repair: in phrase 7, add "pese", giving "hiru-pese-sabe".`,
      `Possible repair: in translation E, drop "object: cat".`,
    ]
  })
}

test "a phrase with the right parts in a wrong order is reordered" with scenarios {
  with_tool(() => {
    input = ordered.replace("7. hiru pese sabe", "7. hiru sabe pese")
    expect run_command("--brief", input: input) == CommandResult {
      exit_code: 1,
      stdout: """
        Result: impossible. No pairing fits a single glossary and order.
        No glossary and order fit the intended answer.

        Unexplained entries
          The rest of the intended answer fits without these:
            7. hiru sabe pese
            E. The bird bites the cat. | subject: bird, verb: bite, object: cat
            Possible repair: in phrase 7, reorder as "hiru-pese-sabe".

        """,
    }

    expect unexplained_in(without_answer(input)).ends_with(`phrase 7, reorder as "hiru-pese-sabe".`)
    expect advice_in(ordered.replace("pese-me kalu-mi wiki-ta", "wiki-ta kalu-mi pese-me"))
      == [`Possible repair: in phrase 5, reorder as "pese-me-kalu-mi-wiki-ta".`]
    expect advice_in(ordered.replace("3. kalu-mi hiru sabe-ta", "3. kalu hiru sabe-ta-mi"))
      == [`Possible repair: in phrase 3, reorder as "kalu-mi-hiru-sabe-ta".`]
  })
}

test "a reordering moves whole words, or whole runs if it's all one word" with scenarios {
  input = reversed.replace("wiki-ta pese-mi", each("wiki-ta pese-mi", "wiki-ta-pese-mi"))
  with_tool(() => {
    expect run_command("--brief", input: input) == CommandResult {
      exit_code: 1,
      stdout: """
        Result: impossible. No pairing fits a single glossary and order.
        No glossary and order fit the intended answer.

        Unexplained entries
          The rest of the intended answer fits without these:
            {input.lines()[7]}
            E. The cats sang. | subject: cat plural, verb: sing past
            Possible repair: in phrase 5, reorder as "pese-mi-wiki-ta".

        """,
    }

    expect unexplained_in(without_answer(input)).contains(`5, reorder as "pese-mi-wiki-ta".`)
  })
}

// Adds an eighth pair to the example that has roles. Reordering it has to be the only advice, and
// to end the section.
fn check_reordering(phrase: Str, tags: Str, to: Str) {
  input = ordered
    .replace("[translations]", "8. {phrase}\n[translations]\nH. | {tags}")
    .replace("7 = E", "7 = E, 8 = H")
  advice = "Possible repair: in phrase 8, reorder as \"{to}\"."
  expect advice_in(input) == [advice] and unexplained_in(input).ends_with(advice)
}

test "a noun that's both subject and object keeps its suffix" with scenarios {
  with_tool(() => {
    check_reordering(
      "wiki kalu-mi kalu",
      "subject: dog plural, verb: see, object: dog",
      to: "kalu-mi-kalu-wiki",
    )
  })
}

test "of the reorderings that fit, the one that disturbs the phrase least is advised"
    with scenarios {
  with_tool(() => {
    // "kalu-mi kalu wiki" would fit too, if the second dog took the first one's suffix.
    check_reordering(
      "kalu-mi wiki kalu",
      "subject: dog, verb: see, object: dog plural",
      to: "kalu-kalu-mi-wiki",
    )
    check_reordering(
      "wiki-kalu-mi-kalu",
      "subject: dog plural, verb: see, object: dog",
      to: "kalu-mi-kalu-wiki",
    )

    // Each "mi" stays after its own noun, though it's a word.
    check_reordering(
      "wiki pese mi kalu mi",
      "subject: dog plural, verb: see, object: cat plural",
      to: "kalu-mi-pese-mi-wiki",
    )
  })
}

test "a word stays whole even if its run was split, or a run ends inside it" with scenarios {
  with_tool(() => {
    check_reordering(
      "doma pese-mi wiki kalu-mi",
      "subject: big dog plural, verb: see, object: cat plural",
      to: "doma-kalu-mi-pese-mi-wiki",
    )
    check_reordering(
      "pese-wiki ta kalu",
      "subject: dog, verb: see past, object: cat",
      to: "kalu-pese-wiki-ta",
    )
  })
}

test "a correction isn't offered if it would leave the parts out of order" with scenarios {
  with_tool(() => {
    expect advice_in(ordered.replace("7. hiru pese sabe", "7. hiru sabe pase")).is_empty()
  })
}

// The test fails if the check takes far longer than an ordinary puzzle's would at this limit.
fn check_in_time(puzzle: Puzzle) -> Text {
  tasks.isolated(
    limits: tasks.Limits { cpu: :total(5s), memory: 1 << 28 },
    () => check(puzzle, 1_000_000, 3).0,
  )
}

test "the limit ends the hunt for a typo among very long phrases" {
  var phrases = "[phrases]\n", translations = "[translations]\n"
  for at in 0..12 {
    tokens = List.filled_by(1000, number => "s{at}x{number}").join(" ")
    phrases.add("{at}. {tokens}{if at == 3 { " stray" } else { "" }}\n")
    translations.add("{at}. | {tokens}\n")
  }

  expect check_in_time(parse.parse(phrases + translations))
    .contains("The hunt for typos stopped at its limit.")
}

test "the limit bounds each stage, however the puzzle grows" {
  set_time_limit(120s)
  stage = each(swollen.Stage.all)
  report = check_in_time(parse.parse(swollen.file(stage, each(swollen.Growth.all))))
  expect report.starts_with(
    if stage == :searching { "Result: undecided" } else { "Result: impossible" }
  )
}
