// Small puzzles, each with its whole report and its exit code.
import server/scenarios { CommandResult, run_command }
import ../testing/command { trouble, with_tool }
import ../testing/samples { readme_puzzle }

const readme: [u8] = embed "../../README.md"

// Whether README.md has just this text as an indented block.
fn is_in_readme(text: Str) -> Bool {
  block = text.lines().map(line => if line.is_empty() { "" } else { "    {line}" }).join("\n")
  readme.contains(".\n\n{block}\n\n") or readme.contains(":\n\n{block}\n\n")
}

test "the first puzzle in README.md runs as it's shown" with scenarios {
  with_tool(() => {
    result = run_command("", input: readme_puzzle)
    expect result.exit_code == 0
    expect is_in_readme(readme_puzzle.utf8_lossy()) and is_in_readme(result.stdout)
  })
}

const two_sleepers = """
  [phrases]
  1. kalu noru
  2. pese noru
  3. noru
  [translations]
  A. The cat sleeps. | cat sleep
  B. The dog sleeps. | dog sleep
  C. Sleep! | sleep
  [answer]
  1 = B, 2 = A, 3 = C
  """

test "with no steps, counting alone can show a pair to be safe" with scenarios {
  input = two_sleepers
  report = """
    Result: undecided. One pairing fits, but the search reached its limit before ruling out others.
    The intended answer fits.

    Safe pairs
      3 = C
      In doubt: 1, 2

    Solution
      1 = B  kalu noru  The dog sleeps.
      2 = A  pese noru  The cat sleeps.
      3 = C  noru       Sleep!

    Glossary
      kalu = dog
      noru = sleep
      pese = cat

    Deductions
      1. Count how often each part and each meaning occurs.
           count 3:  noru = sleep
           count 1:  \{kalu, pese} = \{cat, dog}
      2. Count the parts in each phrase, and the meanings in each translation.
           count 2:  \{1, 2} = \{A, B}
           count 1:  3 = C
      Counting goes no further, and leaves these to the search:
           \{1, 2} = \{A, B}

    Search
      Stopped at its limit, after 0 guesses. Raise --limit to go further.

    """

  with_tool(() => {
    expect run_command("--limit 0 --safe", input: input)
      == CommandResult { exit_code: 3, stdout: report }
  })
}

test "a mark that changes the direction of text is refused with its line" with scenarios {
  with_tool(() => {
    expect run_command("", input: two_sleepers.replace("pese", "pe\u{200e}se"))
      == trouble("line 3: the line has a control character")
  })
}

test "one settled pair gives the order, which pairs the rest" with scenarios {
  input = """
    [roles]
    subject, verb, object
    [phrases]
    1. kalu pese wiki
    2. pese kalu wiki
    3. kalu kalu-mi wiki
    [translations]
    A. The cat sees the dog. | subject: cat, verb: see, object: dog
    B. The dog sees the dogs. | subject: dog, verb: see, object: dog plural
    C. The dog sees the cat. | subject: dog, verb: see, object: cat
    """

  report = """
    Result: unique. Exactly one pairing fits the data.
    No intended answer was given.

    Solution
      1 = C  kalu pese wiki     The dog sees the cat.
      2 = A  pese kalu wiki     The cat sees the dog.
      3 = B  kalu kalu-mi wiki  The dog sees the dogs.

    Glossary
      kalu = dog
      mi = plural
      pese = cat
      wiki = see

    Order
      subject, object, verb

    Deductions
      1. Count how often each part and each meaning occurs.
           count 4:  kalu = dog
           count 3:  wiki = see
           count 2:  pese = cat
           count 1:  mi = plural
      2. Count the parts in each phrase, and the meanings in each translation.
           count 4:  3 = B
           count 3:  \{1, 2} = \{A, C}
      3. Divide phrase 3 among the roles of translation B, in each order that's left. Keep the ways that fit.
           subject: kalu, object: kalu-mi, verb: wiki
           That leaves the order subject, object, verb.
      4. Try the open phrases on their possible translations, in the order subject, object, verb.
           Within \{1, 2} = \{A, C}
             1 fits only C:  1 = C
             that leaves:    2 = A
      Counting and the order pair every phrase.

    """

  with_tool(() => {
    expect run_command("-", input: input) == CommandResult { exit_code: 0, stdout: report }
  })
}

test "a hunt with no steps still names the unused variant" with scenarios {
  input = """
    [phrases]
    1. kalu-mi
    2. kalo
    3. pese-mi
    [translations]
    A. The dogs | dog plural
    B. The dog | dog
    C. The cats | cat plural
    [variants]
    mi / me
    """

  report = """
    Result: impossible. No pairing fits a single glossary.
    No intended answer was given.

    Unexplained entries
      The hunt for typos stopped at its limit. Raise --limit to go further.
      No phrase uses the variant "me".

    Deductions
      1. Count how often each part and each meaning occurs.
           count 2:  mi/me can't match \{dog, plural}
           count 1:  \{kalo, kalu, pese} can't match cat
      Those can't be matched one to one, so nothing fits.

    """

  with_tool(() => {
    expect run_command("--limit 0", input: input) == CommandResult { exit_code: 1, stdout: report }
  })
}

const sound_sentences = """
  [roles]
  subject, verb
  [phrases]
  1. kalu noru
  2. kalu-mi noru
  3. kalu noru-ta
  4. pese sabe
  5. pese-mi sabe-ta
  [translations]
  A. The dog sleeps. | subject: dog, verb: sleep
  B. The dogs sleep. | subject: dog plural, verb: sleep
  C. The dog slept. | subject: dog, verb: sleep past
  D. The cat eats. | subject: cat, verb: eat
  E. The cats ate. | subject: cat plural, verb: eat past
  [answer]
  1 = A, 2 = B, 3 = C, 4 = D, 5 = E
  """

test "a missing tag is added under its role, or its part is dropped" with scenarios {
  input = sound_sentences.replace("eat past", "eat")
  report = """
    Result: impossible. No pairing fits a single glossary and order.
    No glossary and order fit the intended answer.

    Unexplained entries
      The rest of the intended answer fits without these:
        5. pese-mi sabe-ta
        E. The cats ate. | subject: cat plural, verb: eat
        Possible repair: in phrase 5, drop "ta".
        Possible repair: in translation E, add "past" under "verb:".

    """

  with_tool(() => {
    expect run_command("--brief", input: input) == CommandResult { exit_code: 1, stdout: report }
  })
}

test "a missing part is offered in each place where it works" with scenarios {
  input = sound_sentences.replace("5. pese-mi", "5. pese")
  report = """
    Result: impossible. No pairing fits a single glossary and order.
    No glossary and order fit the intended answer.

    Unexplained entries
      The rest of the intended answer fits without these:
        5. pese sabe-ta
        E. The cats ate. | subject: cat plural, verb: eat past
        Possible repair: in phrase 5, add "mi", giving "mi-pese-sabe-ta".
        Possible repair: in phrase 5, add "mi", giving "pese-mi-sabe-ta".
        Possible repair: in translation E, drop "plural".

    """

  with_tool(() => {
    expect run_command("--brief", input: input) == CommandResult { exit_code: 1, stdout: report }
  })
}

test "suffixes that have traded words are reordered part by part" with scenarios {
  input = sound_sentences.replace("pese-mi sabe-ta", "pese-ta sabe-mi")
  report = """
    Result: impossible. No pairing fits a single glossary and order.
    No glossary and order fit the intended answer.

    Unexplained entries
      The rest of the intended answer fits without these:
        3. kalu noru-ta
        C. The dog slept. | subject: dog, verb: sleep past
        Possible repair: in phrase 3, reorder as "kalu-ta-noru".
      Or without these:
        5. pese-ta sabe-mi
        E. The cats ate. | subject: cat plural, verb: eat past
        Possible repair: in phrase 5, reorder as "pese-mi-ta-sabe".

    """

  with_tool(() => {
    expect run_command("--brief", input: input) == CommandResult { exit_code: 1, stdout: report }
  })
}
