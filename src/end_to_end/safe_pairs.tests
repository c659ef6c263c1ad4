// The section that --safe adds.
import random
import server/scenarios { CommandResult, run_command }
import ../main { check }
import ../puzzle/parse
import ../testing/command { with_tool }
import ../testing/helpers { ample_limit, drawn_limit }
import ../testing/model { careless_draft }
import ../testing/read_report
import ../testing/samples { needs_search, readme_puzzle, two_orders, without_answer }

// Checks that --safe changes nothing but to add a section before the solution, and returns that
// section's lines.
fn safe_lines(arguments: Str, input: [u8]) -> List<Text> {
  plain = run_command(arguments, input: input)
  result = run_command("--safe {arguments}", input: input)
  lines = (result.stdout.cut_text("\n\nSafe pairs\n").1 else "").cut_text("\n\n").0
  expect result == CommandResult {
    ..plain,
    stdout: plain.stdout.replace("\n\nSolution\n", "\n\nSafe pairs\n{lines}\n\nSolution\n"),
  }

  lines.lines().map(line => "{line}")
}

test "a pair is safe though a rival gives it another order" with scenarios {
  with_tool(() => {
    expect safe_lines("--brief", two_orders) == ["  3 = D, 4 = B", "  In doubt: 1, 2"]
  })
}

test "the safe pairs are those that none of several rivals moves" with scenarios {
  input = """
    [phrases]
    1. kalu-mi noru
    2. kalu sabe
    3. kalu wiki
    4. pese-me noru
    5. hiru-mi noru
    9. kalu-mi noru-ta
    10. kalu noru
    [translations]
    A. The dog eats. | dog eat
    B. The cats sleep. | cat plural sleep
    C. The dogs slept. | dog plural sleep past
    D. The dogs sleep. | dog plural sleep
    E. The dog sleeps. | dog sleep
    F. The dog sings. | dog sing
    G. The birds sleep. | bird plural sleep
    [variants]
    mi / me
    [answer]
    1 = D, 2 = A, 3 = F, 4 = B, 5 = G, 9 = C, 10 = E
    """

  with_tool(() => {
    expect safe_lines("--brief --rivals 5", input)
      == ["  1 = D, 9 = C, 10 = E", "  In doubt: 2, 3, 4, 5"]
  })
}

test "a pair is safe though a rival gives it another glossary" with scenarios {
  input = """
    [phrases]
    1. kalu noru
    2. pese noru
    3. kalu pese wiki
    [translations]
    A. The dog sees the cat. | dog see cat
    B. The dog sleeps. | dog sleep
    C. The cat sleeps. | cat sleep
    [answer]
    1 = B, 2 = C, 3 = A
    """

  with_tool(() => {
    expect safe_lines("", input) == ["  3 = A", "  In doubt: 1, 2"]
  })
}

test "there may be no safe pairs" with scenarios {
  input = """
    [phrases]
    1. kalu noru
    2. pese noru
    [translations]
    A. The cat sleeps. | cat sleep
    B. The dog sleeps. | dog sleep
    """

  with_tool(() => {
    expect safe_lines("--brief", input) == ["  None.", "  In doubt: 1, 2"]
  })
}

test "no phrase of a unique solution is in doubt" with scenarios {
  with_tool(() => {
    expect safe_lines("--brief", readme_puzzle) == ["  1 = D, 2 = A, 3 = B, 4 = C"]
  })
}

const five_pairs = """
  [phrases]
  1. kalu-mi noru
  2. kalu sabe
  3. pese-me noru
  4. kalu-mi
  5. pese-mi sabe-ta
  [translations]
  A. The dog eats. | dog eat
  B. The cats sleep. | cat plural sleep
  C. The dogs | dog plural
  D. The dogs sleep. | dog plural sleep
  E. The cats ate. | cat plural eat past
  [variants]
  mi / me
  [answer]
  1 = D, 2 = A, 3 = B, 4 = C, 5 = E
  """

test "the safe pairs are the solution's, even where the intended answer differs" with scenarios {
  input = five_pairs.replace("2 = A, 3 = B, 4 = C", "2 = C, 3 = B, 4 = A")
  with_tool(() => {
    expect safe_lines("--brief", input) == ["  1 = D, 2 = A, 3 = B, 4 = C, 5 = E"]
  })
}

test "a report with no solution has no safe pairs" with scenarios {
  input = five_pairs.replace("1. kalu", "1. kalo")
  with_tool(() => { expect safe_lines("--brief", input).is_empty() })
}

test "the safe pairs of a drawn puzzle are those that all of its solutions share" {
  has_order = each(false, true)
  var rng = random.new(14)
  for _ in 0..1000 {
    draft = careless_draft(has_order, edit rng)
    puzzle = parse.parse(draft.file(edit rng))
    limit = drawn_limit(edit rng)
    max_rivals = rng.between(1, 2)
    (text, exit_code) = check(puzzle, limit, max_rivals, lists_safe: true)
    read_report.check_safe(draft, text, limit == ample_limit)

    (before, after) = text.cut_text("Safe pairs\n")
    rest = (after else "").cut_text("\n\n").1 else ""
    expect ("{before}{rest}", exit_code) == check(puzzle, limit, max_rivals)
  }
}

// Adds two phrases that could trade translations, and that share no part with the rest. They
// come early in the alphabet, so they're tried first.
fn with_twins(puzzle: [u8], n: Size) -> Text {
  phrases = "X{n}. ax{n} az{n}\nY{n}. ay{n} az{n}\n"
  translations = "X{n}. | x{n} z{n}\nY{n}. | y{n} z{n}\n"
  without_answer(puzzle)
    .utf8_lossy()
    .replace("[translations]\n", "{phrases}[translations]\n{translations}")
}

const all_of_needs_search =
  "  1 = F, 2 = H, 3 = G, 4 = I, 5 = J, 6 = E, 7 = C, 8 = K, 9 = B, 10 = D, 11 = A, 12 = L"

test "--rivals doesn't change which pairs are safe, even those that take a search" with scenarios {
  input = with_twins(with_twins(with_twins(needs_search, 1), 2), 3)
  with_tool(() => {
    expect safe_lines("--rivals {each(1, 3, 7, 100)}", input)
      == [all_of_needs_search, "  In doubt: X1, X2, X3, Y1, Y2, Y3"]
  })
}

test "many phrases in doubt don't use up the limit before the safe ones are tried" with scenarios {
  var input = needs_search.utf8_lossy()
  for n in 0..60 { input = with_twins(input, n) }
  with_tool(() => {
    expect safe_lines("--limit 1000000", input)[0] == all_of_needs_search
  })
}

// Checks that two pairs which take several guesses are found safe, among these other phrases.
fn check_rings_among(take entries: List<Text>) {
  // Counting can't tell "g" from "h", but one goes with a ring of six and the other with two
  // triangles.
  for at in 0..6 {
    entries.push("g g{at} g{(at + 1) % 6}")
    entries.push("h h{at} h{at / 3 * 3 + (at + 1) % 3}")
  }

  // The meanings of "g" and "h" are in the other order, so a search tries them the wrong way first.
  var phrases = "[phrases]\nG. g\nH. h\n", translations = "[translations]\nG. | z\nH. | h\n"
  for at, entry in entries {
    phrases.add("{at}. {entry}\n")
    translations.add("{at}. | {entry.replace("g", "z")}\n")
  }

  expect safe_lines("", phrases + translations)[0] == "  G = G, H = H"
}

test "a pair is found safe without trying each way to pair unrelated phrases" with scenarios {
  with_tool(() => {
    check_rings_among(List.filled_by(40, at => "a{at}{" b{at / 2}".repeat(at / 2 + 1)}"))
  })
}

test "a rival is found without solving the whole puzzle again" with scenarios {
  with_tool(() => check_rings_among(List.filled_by(14, at => "a{at} b{at / 5}")))
}

test "in an undecided puzzle, only the pairs that the deductions settle are safe" with scenarios {
  input = needs_search
    .replace("[translations]", "13. zo\n[translations]\nM. | yak")
    .replace("12 = L", "12 = L, 13 = M")
  with_tool(() => {
    expect safe_lines("", input) == ["{all_of_needs_search}, 13 = M"]
    expect safe_lines("--limit {each(0, 1, 100)}", input)
      == ["  13 = M", "  In doubt: 1, 2, 3, 4, 5, 6, 7, 8, 9, 10, 11, 12"]
    expect safe_lines("--limit 0", without_answer(input)).is_empty()
  })
}
