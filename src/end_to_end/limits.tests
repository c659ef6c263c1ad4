// What --limit cuts short, and what it doesn't.
import tasks
import server/scenarios
import ../main { check }
import ../puzzle/parse
import ../puzzle/puzzle { Puzzle }
import ../testing/command { summary, with_tool }
import ../testing/samples { needs_search, ordered, rival, without_answer }
import ../testing/swollen

test "a search that's cut short is undecided" with scenarios {
  with_tool(() => {
    expect summary("", needs_search).0 == 0
    expect summary("--limit 1", needs_search)
      == (
        3,
        "Result: undecided. One pairing fits, but the search reached its limit before ruling out others. / The intended answer fits.",
      )
    expect summary("--limit 0", without_answer(rival))
      == (
        3,
        "Result: undecided. The search reached its limit before it found a solution. / No intended answer was given.",
      )
    expect summary("--limit 0", rival.replace("1 = D, 2 = C", "1 = C, 2 = D")).0 == 1
  })
}

test "no entry is blamed until the search has shown that nothing fits" {
  lists = "[phrases]\n1. a b\n2. b c\n3. c d\n4. d a\n[translations]\nA. | w x\nB. | w x\nC. | y z\nD. | y z"
  (text, exit_code) = check(parse.parse(lists), 0, 3)
  expect exit_code == 3 and not text.contains("Unexplained")
  expect check(parse.parse(lists), 1000, 3).0.contains("Unexplained")
}

test "the limit covers trying orders, but the intended answer is always tried" with scenarios {
  with_tool(() => {
    (exit_code, lines) = summary("--limit 0", ordered)
    expect exit_code == 3 and lines.ends_with("The intended answer fits.")
    swapped = summary("--limit 0", ordered.replace("1 = D, 2 = A", "1 = A, 2 = D"))
    expect swapped.0 == 1 and swapped.1.ends_with("No glossary and order fit the intended answer.")
  })
}

test "a pairing that counting settles is tried in each order, whatever the limit" {
  lists = "[roles]\ns v\n[translations]\nA. | s: x\nB. | s: x v: y\nC. | s: x v: z z\n[phrases]\n1. a\n2. a b\n3."
  expect check(parse.parse("{lists} a c c"), 0, 3).1 == 0
  (report, exit_code) = check(parse.parse("{lists} c c a"), 0, 3)
  expect exit_code == 1 and report.starts_with("Result: impossible.")
  expect report.ends_with("Counting alone pairs every phrase, but no order fits those pairs.\n")
}

// The test fails if the check takes far longer than an ordinary puzzle's would at this limit.
fn check_in_time(puzzle: Puzzle) -> Text {
  tasks.isolated(
    limits: tasks.Limits { cpu: :total(5s), memory: 1 << 28 },
    () => check(puzzle, 1_000_000, 3).0,
  )
}

test "the limit ends the hunt for a typo among very long phrases" {
  var phrases = "[phrases]\n", translations = "[translations]\n"
  for at in 0..12 {
    tokens = List.filled_by(1000, number => "s{at}x{number}").join(" ")
    phrases.add("{at}. {tokens}{if at == 3 { " stray" } else { "" }}\n")
    translations.add("{at}. | {tokens}\n")
  }

  expect check_in_time(parse.parse(phrases + translations))
    .contains("The hunt for typos stopped at its limit.")
}

test "the limit bounds each stage, however the puzzle grows" {
  set_time_limit(120s)
  stage = each(swollen.Stage.all)
  report = check_in_time(parse.parse(swollen.file(stage, each(swollen.Growth.all))))
  expect report.starts_with(
    if stage == :searching { "Result: undecided" } else { "Result: impossible" }
  )
}
