// The result, the solution, its rivals and the deductions, for puzzles without roles.
import random
import server/scenarios { run_command }
import ../main { check }
import ../puzzle/parse
import ../testing/command { summary, with_tool }
import ../testing/helpers { small_or_ample }
import ../testing/model { random_draft }
import ../testing/samples { readme_puzzle, rival, unique, without_answer }

test "a unique solution passes, unless it isn't the intended one" with scenarios {
  with_tool(() => {
    headline = "Result: unique. Exactly one pairing fits the data."
    expect summary("", unique) == (0, "{headline} / The data supports the intended answer alone.")
    expect summary("", without_answer(unique)) == (0, "{headline} / No intended answer was given.")

    swapped = run_command("", input: unique.replace("1 = C, 2 = G", "1 = G, 2 = C"))
    expect swapped.exit_code == 1
    expect swapped.stdout.starts_with("Result: unique, but not the intended answer.")
    expect swapped.stdout.lines()
        .filter(line => line.contains("(intended:"))
        .map(line => line.words().list().join(" "))
      == [
        "1 = C kalu-mi noru-ta The dogs slept. (intended: G)",
        "2 = G pese wiki The cat sings. (intended: C)",
      ]
  })
}

test "a rival is shown where it differs from the intended answer" with scenarios {
  with_tool(() => {
    expect summary("", rival)
      == (1, "Result: ambiguous. 2 pairings fit the data. / The intended answer fits.")
    expect run_command("", input: rival).stdout.contains("""
      Rival 1, where it differs
        2 = A  pese sabe  The bird eats.
        4 = C  hiru sabe  The cat eats.
        with hiru = cat
        with pese = bird

      Deductions
      """)
  })
}

test "without roles, order isn't evidence, and --rivals limits the rivals" with scenarios {
  with_tool(() => {
    input = "[phrases]\n1. a b\n2. b a\n3. a-b\n[translations]\nA. | x y\nB. | y x\nC. | x y"
    few = run_command("--rivals 2", input: input).stdout
    expect few.starts_with("Result: ambiguous. At least 3 pairings") and few.count("\nRival ") == 2
    expect few.contains("The glossary is the same")
    all = run_command("--rivals 9", input: input).stdout
    expect all.starts_with("Result: ambiguous. 6 pairings") and all.count("\nRival ") == 5
  })
}

test "--rivals holds even if the search stops before the intended answer" with scenarios {
  with_tool(() => {
    lists = "[phrases]\n1. a\n2. a\n3. a\n[translations]\nA. | x\nB. | x\nC. | x"
    output = run_command("--rivals 1", input: "{lists}\n[answer]\n1 = C, 2 = B, 3 = A").stdout
    expect output.starts_with("Result: ambiguous. At least 3 pairings")
    expect output.count("\nRival ") == 1
  })
}

test "declared variants count as one part" with scenarios {
  with_tool(() => {
    expect run_command("unique.txt").stdout.contains("\n  mi/me = plural\n")
    undeclared = run_command("", input: unique.replace("mi / me", ""))
    expect undeclared.exit_code == 1
    expect undeclared.stdout.contains("No glossary fits the intended answer.")
  })
}

test "the glossary doesn't choose between parts that only occur together" with scenarios {
  with_tool(() => {
    input = "[phrases]\n1. b-a\n[translations]\nA. Dogs | plural dog\n[answer]\n1 = A"
    expect run_command("", input: input).stdout
      .contains("\n  a, b = dog, plural (in any order, as these only occur together)\n")
  })
}

test "the chain of deductions" with scenarios {
  with_tool(() => {
    expect run_command("", input: readme_puzzle).stdout.contains("""
      Deductions
        1. Count how often each part and each meaning occurs.
             count 3:  \{kalu, mi/me} = \{dog, plural}
             count 2:  noru = sleep
             count 1:  \{pese, sabe} = \{cat, eat}
        2. Count the parts in each phrase, and the meanings in each translation.
             count 3:  \{1, 3} = \{B, D}
             count 2:  \{2, 4} = \{A, C}
        3. Count \{kalu, mi/me} in each phrase, and \{dog, plural} in each translation.
             Within \{1, 3} = \{B, D}
               count 2:  1 = D
               count 1:  3 = B
             Within \{2, 4} = \{A, C}
               count 2:  4 = C
               count 1:  2 = A
        4. Count each part in phrase 3, and each meaning in translation B.
             Within \{kalu, mi/me} = \{dog, plural}
               count 1:  mi/me = plural
               count 0:  kalu = dog
             Within \{pese, sabe} = \{cat, eat}
               count 1:  pese = cat
               count 0:  sabe = eat
        Counting alone pairs every phrase.
      """)
  })
}

test "shuffling the lists changes nothing in the report, whatever the limit" (
  seed: u32,
  limit: u8?,
) {
  var rng = random.new(seed)
  draft = random_draft(edit rng)
  steps = small_or_ample(limit)
  first = parse.parse(draft.file(edit rng))
  second = parse.parse(draft.file(edit rng))
  expect check(first, steps, 3) == check(second, steps, 3)
}

test "labeling the lists afresh changes only the labels" {
  relabeled = rival.utf8_lossy().replace("2. pese", "9. pese").replace("2 = C", "9 = C")
  (before, _) = check(parse.parse(rival.utf8_lossy()), 1000, 3)
  (after, _) = check(parse.parse(relabeled), 1000, 3)
  expect after.contains(
    "Rival 1, where it differs\n  4 = C  hiru sabe  The cat eats.\n  9 = A  pese sabe"
  )
  expect after.lines().size == before.lines().size and after.lines()[0] == before.lines()[0]
}
