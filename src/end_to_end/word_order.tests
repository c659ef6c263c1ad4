// Puzzles with roles, in which word order counts as evidence.
import random
import server/scenarios { CommandResult, run_command }
import ../main { check }
import ../puzzle/parse
import ../testing/command { trouble, with_tool }
import ../testing/helpers { small_or_ample, token_lists }
import ../testing/model { Draft, ordered_draft }
import ../testing/read_report
import ../testing/samples { needs_search, ordered, reversed, rival, two_orders, typo, unique }

test "the order tells mirrored sentences apart" with scenarios {
  report = """
    Result: unique. Exactly one pairing fits the data.
    The data supports the intended answer alone.

    Solution
      1 = D  kalu pese wiki           The dog sees the cat.
      2 = A  pese kalu wiki           The cat sees the dog.
      3 = G  kalu-mi hiru sabe-ta     The dogs bit the bird.
      4 = B  kalu hiru-mi sabe-ta     The dog bit the birds.
      5 = F  pese-me kalu-mi wiki-ta  The cats saw the dogs.
      6 = C  pese noru                The cat sleeps.
      7 = E  hiru pese sabe           The bird bites the cat.

    Glossary
      hiru = bird
      kalu = dog
      mi/me = plural
      noru = sleep
      pese = cat
      sabe = bite
      ta = past
      wiki = see

    Order
      subject, object, verb

    """

  with_tool(() => {
    expect run_command("--brief", input: ordered) == CommandResult { exit_code: 0, stdout: report }
  })
}

test "the deductions find the order, and then use it" with scenarios {
  with_tool(() => {
    expect run_command("", input: ordered).stdout.ends_with("""
        7. Divide phrase 5 among the roles of translation F, in each order that's left. Keep the ways that fit.
             subject: pese-me, object: kalu-mi, verb: wiki-ta
             That leaves the order subject, object, verb.
        8. The subject of phrase 7 has to be "hiru". Count each part in it, and each meaning in the subject of translation E.
             Within \{hiru, sabe} = \{bird, bite}
               count 1:  hiru = bird
               count 0:  sabe = bite
        9. Try the open phrases on their possible translations, in the order subject, object, verb.
             Within \{3, 4} = \{B, G}
               4 fits only B:  4 = B
               that leaves:    3 = G
             Within \{1, 2} = \{A, D}
               1 fits only D:  1 = D
               that leaves:    2 = A
        Counting and the order pair every phrase.

      """)
  })
}

// Checks all that the report says, for a puzzle of a kind that's seldom drawn.
fn report_for(phrases: Str, tags: Str, roles: Str) -> Text {
  draft = Draft {
    phrases: token_lists(phrases),
    translations: token_lists(tags),
    answer: none,
    roles: token_lists(roles),
  }

  var rng = random.new(0)
  (text, exit_code) = check(parse.parse(draft.file(edit rng)), 1_000_000, 3)
  read_report.check(draft, text, exit_code, 3)
  text
}

test "the order tells apart parts that only occur together, and that decides other phrases" {
  report = report_for(
    "ka lo nu, ka lo pe, lo ka pe, so mi nu, so",
    "dog cat eat, dog cat big, cat dog big, past plural eat, past",
    "subject object verb, subject object verb, subject object verb, subject object verb, subject",
  )
  expect report.contains(`The object of phrase P0 has to be "lo".`)
  expect report.ends_with("Counting and the order pair every phrase.\n")
}

test "a translation may fit only one phrase, though each phrase fits several" {
  expect report_for(
    "ka lo, lo ka, lo ka, ka nu",
    "dog eat, dog eat, dog eat, dog big",
    "subject verb, , , subject verb",
  ).contains("T0 fits only P0:")
}

test "a rival that needs another order ends with it" with scenarios {
  report = """
    Result: ambiguous. 2 pairings fit the data.
    The intended answer fits.

    Solution
      1 = C  kalu pese wiki  The dog sees the cat.
      2 = A  pese kalu wiki  The cat sees the dog.
      3 = D  kalu noru       The dog sleeps.
      4 = B  kalu wiki       The dog sees.

    Glossary
      kalu = dog
      noru = sleep
      pese = cat
      wiki = see

    Order
      subject, object, verb

    Rival 1, where it differs
      1 = A  kalu pese wiki  The cat sees the dog.
      2 = C  pese kalu wiki  The dog sees the cat.
      The glossary is the same: these phrases differ at most in order or in variant forms.
      with order object, subject, verb

    """

  with_tool(() => {
    expect run_command("--brief", input: two_orders)
      == CommandResult { exit_code: 1, stdout: report }
  })
}

test "the orders that fit are counted, without the roles that aren't used" with scenarios {
  input = """
    [roles]
    subject, tense, negation, object, stem, mood
    [phrases]
    1. ni-li-ku-ona
    2. ku-li-ni-ona
    3. ni-ta-ku-penda
    4. ni-si-ona
    5. ni-li-lala
    6. asante sana
    [translations]
    A. I don't see. | subject: 1sg, negation: not, stem: see
    B. You saw me. | subject: 2sg, stem: see, tense: past, object: 1sg
    C. I slept. | subject: 1sg, stem: sleep, tense: past
    D. Many thanks. | many thanks
    E. I saw you. | subject: 1sg, stem: see, tense: past, object: 2sg
    F. I will love you. | subject: 1sg, tense: future, stem: love, object: 2sg
    [answer]
    1 = E, 2 = B, 3 = F, 4 = A, 5 = C, 6 = D
    """

  report = """
    Result: ambiguous. 2 pairings fit the data.
    The intended answer fits.

    Solution
      1 = E  ni-li-ku-ona    I saw you.
      2 = B  ku-li-ni-ona    You saw me.
      3 = F  ni-ta-ku-penda  I will love you.
      4 = A  ni-si-ona       I don't see.
      5 = C  ni-li-lala      I slept.
      6 = D  asante sana     Many thanks.

    Glossary
      asante, sana = many, thanks (in any order, as these only occur together)
      ku = 2sg
      lala = sleep
      li = past
      ni = 1sg
      ona = see
      penda = love
      si = not
      ta = future

    Order
      subject, negation, tense, object, stem (one of 3 orders that fit)

    Rival 1, where it differs
      4 = C  ni-si-ona   I slept.
      5 = A  ni-li-lala  I don't see.
      with lala = not
      with li = see
      with ona = past
      with penda = future
      with si = sleep
      with ta = love
      with order subject, stem, negation, object, tense

    """

  with_tool(() => {
    expect run_command("--brief", input: input) == CommandResult { exit_code: 1, stdout: report }
  })
}

// An unexplained translation is quoted as it was written.
fn without_quotes(report: Str) -> List<Str> { report.lines().filter(line => not line.has('|')) }

test "the order in which roles are listed or written changes no finding" (seed: u32, limit: u8?) {
  var rng = random.new(seed)
  draft = ordered_draft(edit rng)
  steps = small_or_ample(limit)
  first = check(parse.parse(draft.file(edit rng)), steps, 3)
  second = check(parse.parse(draft.file(edit rng)), steps, 3)
  expect first.1 == second.1 and without_quotes(first.0) == without_quotes(second.0)
}

test "roles that no translation uses change nothing" with scenarios {
  input = each(unique, rival, needs_search, typo)
  with_tool(() => {
    expect run_command("", input: concat([input, "[roles]\nsubject verb"]))
      == run_command("", input: input)
  })
}

test "with no roles listed, a colon belongs to its tag" with scenarios {
  input = """
    [phrases]
    1. kalu noru
    2. noru kalu-mi
    3. kalu
    [translations]
    A. The dog | dog:
    B. The dog slept. | sleep:past dog:
    C. The dogs slept. | dog: plural sleep:past
    """

  report = """
    Result: unique. Exactly one pairing fits the data.
    No intended answer was given.

    Solution
      1 = B  kalu noru     The dog slept.
      2 = C  noru kalu-mi  The dogs slept.
      3 = A  kalu          The dog

    Glossary
      kalu = dog:
      mi = plural
      noru = sleep:past

    Deductions
      1. Count how often each part and each meaning occurs.
           count 3:  kalu = dog:
           count 2:  noru = sleep:past
           count 1:  mi = plural
      2. Count the parts in each phrase, and the meanings in each translation.
           count 3:  2 = C
           count 2:  1 = B
           count 1:  3 = A
      Counting alone pairs every phrase.

    """

  with_tool(() => {
    expect run_command("", input: input) == CommandResult { exit_code: 0, stdout: report }
  })
}

test "with roles listed, other tags keep their colons" with scenarios {
  input = reversed
    .replace("wiki-ta pese-mi", "pese-mi wiki-ta")
    .replace("past", "tense:past")
    .replace("verb: eat", "verb: verbal:eat")
  report = """
    Result: unique. Exactly one pairing fits the data.
    The data supports the intended answer alone.

    Solution
      1 = A  kalu noru        The dog sleeps.
      2 = B  kalu-mi noru     The dogs sleep.
      3 = C  kalu noru-ta     The dog slept.
      4 = D  kalu-mi sabe     The dogs eat.
      5 = E  pese-mi wiki-ta  The cats sang.

    Glossary
      kalu = dog
      mi = plural
      noru = sleep
      pese = cat
      sabe = verbal:eat
      ta = tense:past
      wiki = sing

    Order
      subject, verb

    """

  with_tool(() => {
    expect run_command("--brief", input: input) == CommandResult { exit_code: 0, stdout: report }
  })
}

test "a mistake in a translation's roles is refused with its line" with scenarios {
  lists = "[roles]\nsubject, verb\n[phrases]\n1. kalu noru\n2. kalu-mi noru\n[translations]\nA. The dog sleeps. | subject: dog, verb: sleep\nB. The dogs sleep. |"
  with_tool(() => {
    expect run_command("", input: "{lists} subjet: dog plural, verb: sleep")
      == trouble(`line 8: the role "subjet" isn't in [roles]`)
    expect run_command("", input: "{lists} plural, subject: dog, verb: sleep")
      == trouble(`line 8: the tag "plural" comes before the first role`)
  })
}

test "a role with no space after its colon is refused with its line" with scenarios {
  with_tool(() => {
    expect run_command("--brief", input: reversed.replace(": ", ":"))
      == trouble(`line 10: the tag "subject:dog" needs a space after "subject:"`)
  })
}
