// These tests run the real main on a simulated machine.
import server/scenarios { CommandResult, run_command }

const unique: [u8] = embed "../examples/unique.txt"

fn with_tool(scene: fn()) {
  scenarios.run(main, autostart: false, files: [("unique.txt", unique.utf8_lossy())], scene)
}

fn trouble(message: Str) -> CommandResult {
  CommandResult { exit_code: 2, stderr: "puzzle-check: {message}\n" }
}

test "reads a file or standard input" with scenarios {
  with_tool(() => {
    from_file = run_command("unique.txt")
    expect from_file.exit_code == 0 and from_file.stderr == ""
    expect run_command("", input: unique) == from_file
    expect run_command("-", input: unique) == from_file
  })
}

test "input that can't be used exits with 2" with scenarios {
  with_tool(() => {
    expect run_command("x") == trouble("\"x\": no such file or folder")
    expect run_command("", input: [0xff]) == trouble("the puzzle isn't UTF-8")
    expect run_command("", input: "[phrases]\n1.") == trouble("line 2: the phrase has no parts")
    expect run_command("--bogus").exit_code == 2
  })
}

test "declared variants count as one part" with scenarios {
  with_tool(() => {
    expect run_command("unique.txt").stdout.contains("\n  mi/me = plural\n")
    undeclared = run_command("", input: unique.replace("mi / me", ""))
    expect undeclared.exit_code == 1
    expect undeclared.stdout.contains("No glossary fits the intended answer.")
  })
}

test "the glossary doesn't choose between parts that only occur together" with scenarios {
  with_tool(() => {
    input = "[phrases]\n1. b-a\n[translations]\nA. Dogs | plural dog\n[answer]\n1 = A"
    expect run_command("", input: input).stdout
      .contains("\n  a, b = dog, plural (in any order, as these only occur together)\n")
  })
}

const readme_puzzle = """
  [phrases]
  1. kalu-mi noru
  2. kalu sabe
  3. pese-me noru
  4. kalu-mi
  [translations]
  A. The dog eats.   | dog eat
  B. The cats sleep. | cat plural sleep
  C. The dogs        | dog plural
  D. The dogs sleep. | dog plural sleep
  [variants]
  mi / me
  [answer]
  1 = D, 2 = A, 3 = B, 4 = C
  """

test "the chain of deductions" with scenarios {
  with_tool(() => {
    expect run_command("", input: readme_puzzle).stdout.contains("""
      Deductions
        1. Count how often each part and each meaning occurs.
             count 3:  \{kalu, mi/me} = \{dog, plural}
             count 2:  noru = sleep
             count 1:  \{pese, sabe} = \{cat, eat}
        2. Count the parts in each phrase, and the meanings in each translation.
             count 3:  \{1, 3} = \{B, D}
             count 2:  \{2, 4} = \{A, C}
        3. Count \{kalu, mi/me} in each phrase, and \{dog, plural} in each translation.
             Within \{1, 3} = \{B, D}
               count 2:  1 = D
               count 1:  3 = B
             Within \{2, 4} = \{A, C}
               count 2:  4 = C
               count 1:  2 = A
        4. Count each part in phrase 3, and each meaning in translation B.
             Within \{kalu, mi/me} = \{dog, plural}
               count 1:  mi/me = plural
               count 0:  kalu = dog
             Within \{pese, sabe} = \{cat, eat}
               count 1:  pese = cat
               count 0:  sabe = eat
        Counting alone pairs every phrase.
      """)
  })
}
