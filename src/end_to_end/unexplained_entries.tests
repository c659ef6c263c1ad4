// Which entries a broken puzzle's report names, and what it says if it can name none.
import server/scenarios { CommandResult, run_command }
import ../main { check }
import ../puzzle/parse
import ../testing/command { summary, unexplained_in, with_tool }
import ../testing/samples { each_unique, typo, unique, without_answer }

test "a typo leaves its entries unexplained" with scenarios {
  with_tool(() => {
    expect summary("", typo)
      == (
        1,
        "Result: impossible. No pairing fits a single glossary. / No glossary fits the intended answer.",
      )
    entries =
      "without these:\n    5. dona kalu-mi wiki\n    L. The big dogs sing. | big dog plural sing"
    expect unexplained_in(typo).starts_with("  The rest of the intended answer fits {entries}")
    expect unexplained_in(without_answer(typo)).starts_with("  The rest can be paired {entries}")
    expect not run_command("unique.txt").stdout.contains("Unexplained")
  })
}

test "the hunt for typos says when it gives up" with scenarios {
  with_tool(() => {
    expect unexplained_in(typo, "--limit 0")
      == "  The hunt for typos stopped at its limit. Raise --limit to go further."
    expect unexplained_in("[phrases]\n1. a\n2. b\n3. c\n[translations]\nA. | x\nB. | x\nC. | x")
      == none_singled_out
  })
}

const none_singled_out = "  At least half of the entries would have to go, so none is singled out. One typo can still be the cause."

test "a typo isn't ruled out where no entry can be singled out" with scenarios {
  input =
    "[phrases]\n1. kalu-mi\n2. kalo\n[translations]\nA. The dogs | dog plural\nB. The dog | dog\n"
  with_tool(() => {
    expect unexplained_in(input, "--brief") == "{none_singled_out}\n"
  })
}

test "a mistyped variant is named" with scenarios {
  input = """
    [phrases]
    1. kalu noru-ta
    2. kalu sabe-ta
    3. kalu-mi noru-ta
    4. pese wiki-ta
    5. pese noru-te
    6. kalu-mi sabe-te
    7. hiru noru-te
    8. pese-mi noru-te
    [translations]
    A. The dog slept. | dog sleep past
    B. The dog ate. | dog eat past
    C. The dogs slept. | dog plural sleep past
    D. The cat sang. | cat sing past
    E. The cat slept. | cat sleep past
    F. The dogs ate. | dog plural eat past
    G. The bird slept. | bird sleep past
    H. The cats slept. | cat plural sleep past
    [variants]
    ta / tw
    [answer]
    1 = A, 2 = B, 3 = C, 4 = D, 5 = E, 6 = F, 7 = G, 8 = H
    """

  with_tool(() => {
    expect unexplained_in(input, "--brief")
      == "{none_singled_out}\n  No phrase uses the variant \"tw\".\n"
  })
}

test "the unused variants end the section however the hunt went, in the order declared"
    with scenarios {
  input = unique.replace("ta / te", "zo / -lo\ntw / ta / dog / kal")
  arguments = each("", "--limit 0")
  with_tool(() => {
    expect unexplained_in(input, arguments).lines().last_items(5).map(line => "{line}")
      == ["zo", "lo", "tw", "dog", "kal"].map(form => "  No phrase uses the variant \"{form}\".")
    expect not run_command("", input: unique.replace("ta / te", "ta / te / tw")).stdout
      .contains("No phrase")
  })
}

test "whichever declared form is mistyped, the report names it" {
  text = each_unique().utf8_lossy()
  (lists, some(rest)) = text.cut_text("[variants]") else panic("no variants")
  form = each("mi", "me", "ta", "te")
  slip = each("{form}w", "w{form[1..]}", "{form[..1]}w", "{form[1..]}")
  report = check(parse.parse("{lists}[variants]{rest.replace(form, slip)}"), 20_000_000, 3).0
  expect report.contains("\n  No phrase uses the variant \"{slip}\".\n")
}

test "a hunt that's cut short doesn't vouch for the choices that it hasn't tried" with scenarios {
  with_tool(() => {
    input = "[phrases]\n1. ke-ka\n2. ki-lu\n3. ke-ki\n[translations]\nA. | eat dog\nB. | eat sing\nC. | cat eat"
    whole = unexplained_in(input)
    expect whole.contains("Likely typo: in translation A")
    expect whole.ends_with("3 other choices of as many entries, with no better sign of a typo.")

    short = unexplained_in(input, "--limit 300")
    expect not short.contains("Likely typo: in translation")
    expect short.lines().last_items(2) == [
      "  Not shown: 2 other choices of as many entries.",
      "  The hunt for typos stopped at its limit. Raise --limit to go further.",
    ]
  })
}

test "a choice that only repeats another's advice is passed over" with scenarios {
  input = """
    [phrases]
    1. kalu noru
    2. kelu sabe
    3. pese noru
    4. pese sabe
    5. hiru noru
    6. hiru sabe
    [translations]
    A. The dog sleeps. | dog sleep
    B. The dog eats. | dog eat
    C. The cat sleeps. | cat sleep
    D. The cat eats. | cat eat
    E. The bird sleeps. | bird sleep
    F. The bird eats. | bird eat
    """

  report = """
    Result: impossible. No pairing fits a single glossary.
    No intended answer was given.

    Unexplained entries
      The rest can be paired without these:
        1. kalu noru
        F. The bird eats. | bird eat
        Likely typo: in phrase 1, change "kalu" to "kelu", or declare it a variant.
      Or without these:
        2. kelu sabe
        F. The bird eats. | bird eat
        Likely typo: in phrase 2, change "kelu" to "kalu", or declare it a variant.
      Not shown: 10 other choices of as many entries, with no better sign of a typo.

    """

  with_tool(() => {
    expect run_command("--brief", input: input) == CommandResult { exit_code: 1, stdout: report }
  })
}
