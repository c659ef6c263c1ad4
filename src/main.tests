// These tests run the real main on a simulated machine.
import random
import tasks
import server/scenarios { CommandResult, run_command }
import ./testing/command { summary, trouble, with_tool }
import ./testing/helpers { ample_limit, drawn_limit, small_or_ample }
import ./testing/model { careless_draft, random_draft }
import ./testing/read_report
import ./testing/samples {
  needs_search, ordered, readme_puzzle, rival, typo, unique, without_answer,
}
import ./testing/swollen

test "reads a file or standard input" with scenarios {
  with_tool(() => {
    from_file = run_command("unique.txt")
    expect from_file.exit_code == 0 and from_file.stderr == ""
    expect run_command("", input: unique) == from_file
    expect run_command("-", input: unique) == from_file
  })
}

test "input that can't be used exits with 2" with scenarios {
  with_tool(() => {
    expect run_command("x") == trouble("\"x\": no such file or folder")
    expect run_command("", input: [0xff]) == trouble("the puzzle isn't UTF-8")
    expect run_command("", input: "[phrases]\n1.") == trouble("line 2: the phrase has no parts")
    expect run_command("--bogus").exit_code == 2
    expect run_command("unique.txt {each("--rivals 0", "--limit -1")}").exit_code == 2
  })
}

test "declared variants count as one part" with scenarios {
  with_tool(() => {
    expect run_command("unique.txt").stdout.contains("\n  mi/me = plural\n")
    undeclared = run_command("", input: unique.replace("mi / me", ""))
    expect undeclared.exit_code == 1
    expect undeclared.stdout.contains("No glossary fits the intended answer.")
  })
}

test "the glossary doesn't choose between parts that only occur together" with scenarios {
  with_tool(() => {
    input = "[phrases]\n1. b-a\n[translations]\nA. Dogs | plural dog\n[answer]\n1 = A"
    expect run_command("", input: input).stdout
      .contains("\n  a, b = dog, plural (in any order, as these only occur together)\n")
  })
}

test "the chain of deductions" with scenarios {
  with_tool(() => {
    expect run_command("", input: readme_puzzle).stdout.contains("""
      Deductions
        1. Count how often each part and each meaning occurs.
             count 3:  \{kalu, mi/me} = \{dog, plural}
             count 2:  noru = sleep
             count 1:  \{pese, sabe} = \{cat, eat}
        2. Count the parts in each phrase, and the meanings in each translation.
             count 3:  \{1, 3} = \{B, D}
             count 2:  \{2, 4} = \{A, C}
        3. Count \{kalu, mi/me} in each phrase, and \{dog, plural} in each translation.
             Within \{1, 3} = \{B, D}
               count 2:  1 = D
               count 1:  3 = B
             Within \{2, 4} = \{A, C}
               count 2:  4 = C
               count 1:  2 = A
        4. Count each part in phrase 3, and each meaning in translation B.
             Within \{kalu, mi/me} = \{dog, plural}
               count 1:  mi/me = plural
               count 0:  kalu = dog
             Within \{pese, sabe} = \{cat, eat}
               count 1:  pese = cat
               count 0:  sabe = eat
        Counting alone pairs every phrase.
      """)
  })
}

test "--brief leaves out the deductions and the search, and nothing else" with scenarios {
  input = each(unique, rival, needs_search, typo)
  limit = each("", "--limit 0")
  with_tool(() => {
    whole = run_command(limit, input: input)
    expect whole.stdout.contains("\nDeductions\n")
    expect run_command("--brief {limit}", input: input)
      == CommandResult { ..whole, stdout: whole.stdout.cut_text("\nDeductions\n").0 }
  })
}

test "a unique solution passes, unless it isn't the intended one" with scenarios {
  with_tool(() => {
    headline = "Result: unique. Exactly one pairing fits the data."
    expect summary("", unique) == (0, "{headline} / The data supports the intended answer alone.")
    expect summary("", without_answer(unique)) == (0, "{headline} / No intended answer was given.")

    swapped = run_command("", input: unique.replace("1 = C, 2 = G", "1 = G, 2 = C"))
    expect swapped.exit_code == 1
    expect swapped.stdout.starts_with("Result: unique, but not the intended answer.")
    expect swapped.stdout.lines()
        .filter(line => line.contains("(intended:"))
        .map(line => line.words().list().join(" "))
      == [
        "1 = C kalu-mi noru-ta The dogs slept. (intended: G)",
        "2 = G pese wiki The cat sings. (intended: C)",
      ]
  })
}

test "a rival is shown where it differs from the intended answer" with scenarios {
  with_tool(() => {
    expect summary("", rival)
      == (1, "Result: ambiguous. 2 pairings fit the data. / The intended answer fits.")
    expect run_command("", input: rival).stdout.contains("""
      Rival 1, where it differs
        2 = A  pese sabe  The bird eats.
        4 = C  hiru sabe  The cat eats.
        with hiru = cat
        with pese = bird

      Deductions
      """)
  })
}

test "without roles, order isn't evidence, and --rivals limits the rivals" with scenarios {
  with_tool(() => {
    input = "[phrases]\n1. a b\n2. b a\n3. a-b\n[translations]\nA. | x y\nB. | y x\nC. | x y"
    few = run_command("--rivals 2", input: input).stdout
    expect few.starts_with("Result: ambiguous. At least 3 pairings") and few.count("\nRival ") == 2
    expect few.contains("The glossary is the same")
    all = run_command("--rivals 9", input: input).stdout
    expect all.starts_with("Result: ambiguous. 6 pairings") and all.count("\nRival ") == 5
  })
}

test "--rivals holds even if the search stops before the intended answer" with scenarios {
  with_tool(() => {
    lists = "[phrases]\n1. a\n2. a\n3. a\n[translations]\nA. | x\nB. | x\nC. | x"
    output = run_command("--rivals 1", input: "{lists}\n[answer]\n1 = C, 2 = B, 3 = A").stdout
    expect output.starts_with("Result: ambiguous. At least 3 pairings")
    expect output.count("\nRival ") == 1
  })
}

// Draws a puzzle and the options, checks all that its report says, and returns the report.
fn checked_report(has_order: Bool, edit rng: random.Rng) -> Text {
  draft = careless_draft(has_order, edit rng)
  limit = drawn_limit(edit rng)
  max_rivals = rng.between(1, 4)
  (text, exit_code) = check(parse.parse(draft.file(edit rng)), limit, max_rivals)
  read_report.check(draft, text, exit_code, max_rivals)
  expect limit < ample_limit or not text.contains("limit")
  text
}

test "all that a report says is true of its file, whatever is drawn" (seed: u32, has_order: Bool) {
  var rng = random.new(seed)
  _ = checked_report(has_order, edit rng)
}

test "all that a drawn puzzle's report says is true of its file" {
  var rng = random.new(6), reports = ""
  for _ in 0..600 { reports.add(checked_report(false, edit rng)) }

  // The drafts reach each kind of line.
  for words in [
    "Result: unique.",
    "Result: impossible.",
    "Result: ambiguous. 2",
    "Result: ambiguous. At least",
    "Result: undecided. One",
    "Result: undecided. The",
    "not the intended answer",
    "(intended:",
    "(in any order",
    "Rival 4",
    "The glossary is the same",
    "Count each part in phrases",
    "Count \"me/mi\"",
    "can't match",
    "Counting goes no further",
    "Or without these",
    "Likely typo: in phrase",
    "Likely typo: in translation",
    "or declare it a variant",
    ", add ",
    ", drop ",
    "Not shown",
    "At least half",
    "No phrase uses",
    "The hunt for typos stopped",
  ] {
    expect reports.contains(words)
  }
}

test "all that a report says is true of a drawn puzzle that has roles" {
  var rng = random.new(8), reports = ""
  for _ in 0..1000 { reports.add(checked_report(true, edit rng)) }
  for words in [
    "Result: unique.",
    "Result: undecided.",
    "a single glossary and order",
    "No glossary and order",
    "orders that fit)",
    "with order",
    "(in any order",
    "reorder as",
    "That leaves the order",
    "None of them fits",
    "Try each order",
    "Count each part in it",
    "fits only T",
    "fits none",
    "Counting and the order pair",
    "Counting and the order leave",
    ", giving ",
    " under ",
    "drop \"object: ",
    "add \"object: ",
    "or declare it a variant",
  ] {
    expect reports.contains(words)
  }
}

test "a search that's cut short is undecided" with scenarios {
  with_tool(() => {
    expect summary("", needs_search).0 == 0
    expect summary("--limit 1", needs_search)
      == (
        3,
        "Result: undecided. One pairing fits, but the search reached its limit before ruling out others. / The intended answer fits.",
      )
    expect summary("--limit 0", without_answer(rival))
      == (
        3,
        "Result: undecided. The search reached its limit before it found a solution. / No intended answer was given.",
      )
    expect summary("--limit 0", rival.replace("1 = D, 2 = C", "1 = C, 2 = D")).0 == 1
  })
}

test "no entry is blamed until the search has shown that nothing fits" {
  lists = "[phrases]\n1. a b\n2. b c\n3. c d\n4. d a\n[translations]\nA. | w x\nB. | w x\nC. | y z\nD. | y z"
  (text, exit_code) = check(parse.parse(lists), 0, 3)
  expect exit_code == 3 and not text.contains("Unexplained")
  expect check(parse.parse(lists), 1000, 3).0.contains("Unexplained")
}

test "shuffling the lists changes nothing in the report, whatever the limit" (
  seed: u32,
  limit: u8?,
) {
  var rng = random.new(seed)
  draft = random_draft(edit rng)
  steps = small_or_ample(limit)
  first = parse.parse(draft.file(edit rng))
  second = parse.parse(draft.file(edit rng))
  expect check(first, steps, 3) == check(second, steps, 3)
}

test "labeling the lists afresh changes only the labels" {
  relabeled = rival.utf8_lossy().replace("2. pese", "9. pese").replace("2 = C", "9 = C")
  (before, _) = check(parse.parse(rival.utf8_lossy()), 1000, 3)
  (after, _) = check(parse.parse(relabeled), 1000, 3)
  expect after.contains(
    "Rival 1, where it differs\n  4 = C  hiru sabe  The cat eats.\n  9 = A  pese sabe"
  )
  expect after.lines().size == before.lines().size and after.lines()[0] == before.lines()[0]
}

test "damaged input is refused or checked, and never hangs" (position: u16, new_byte: u8?) {
  var input = copy unique
  at = Int(position) % input.size
  if new_byte is some(byte) { input[at] = byte } else { input.truncate(at) }
  puzzle = parse.parse(input.utf8_lossy()) catch _ { return }
  _ = tasks.isolated(
    limits: tasks.Limits { cpu: :total(10s), memory: 1 << 28 },
    () => check(puzzle, 1_000_000, 3).1,
  )
}

test "the limit covers trying orders, but the intended answer is always tried" with scenarios {
  with_tool(() => {
    (exit_code, lines) = summary("--limit 0", ordered)
    expect exit_code == 3 and lines.ends_with("The intended answer fits.")
    swapped = summary("--limit 0", ordered.replace("1 = D, 2 = A", "1 = A, 2 = D"))
    expect swapped.0 == 1 and swapped.1.ends_with("No glossary and order fit the intended answer.")
  })
}

test "a pairing that counting settles is tried in each order, whatever the limit" {
  lists = "[roles]\ns v\n[translations]\nA. | s: x\nB. | s: x v: y\nC. | s: x v: z z\n[phrases]\n1. a\n2. a b\n3."
  expect check(parse.parse("{lists} a c c"), 0, 3).1 == 0
  (report, exit_code) = check(parse.parse("{lists} c c a"), 0, 3)
  expect exit_code == 1 and report.starts_with("Result: impossible.")
  expect report.ends_with("Counting alone pairs every phrase, but no order fits those pairs.\n")
}

// The test fails if the check takes far longer than an ordinary puzzle's would at this limit.
fn check_in_time(puzzle: Puzzle) -> Text {
  tasks.isolated(
    limits: tasks.Limits { cpu: :total(5s), memory: 1 << 28 },
    () => check(puzzle, 1_000_000, 3).0,
  )
}

test "the limit ends the hunt for a typo among very long phrases" {
  var phrases = "[phrases]\n", translations = "[translations]\n"
  for at in 0..12 {
    tokens = List.filled_by(1000, number => "s{at}x{number}").join(" ")
    phrases.add("{at}. {tokens}{if at == 3 { " stray" } else { "" }}\n")
    translations.add("{at}. | {tokens}\n")
  }

  expect check_in_time(parse.parse(phrases + translations))
    .contains("The hunt for typos stopped at its limit.")
}

test "the limit bounds each stage, however the puzzle grows" {
  set_time_limit(120s)
  stage = each(swollen.Stage.all)
  report = check_in_time(parse.parse(swollen.file(stage, each(swollen.Growth.all))))
  expect report.starts_with(
    if stage == :searching { "Result: undecided" } else { "Result: impossible" }
  )
}
