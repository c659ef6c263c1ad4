// The advice for a phrase that has the right parts in a wrong order.
import server/scenarios { CommandResult, run_command }
import ../testing/command { advice_in, unexplained_in, with_tool }
import ../testing/samples { ordered, reversed, without_answer }

test "a phrase with the right parts in a wrong order is reordered" with scenarios {
  with_tool(() => {
    input = ordered.replace("7. hiru pese sabe", "7. hiru sabe pese")
    expect run_command("--brief", input: input) == CommandResult {
      exit_code: 1,
      stdout: """
        Result: impossible. No pairing fits a single glossary and order.
        No glossary and order fit the intended answer.

        Unexplained entries
          The rest of the intended answer fits without these:
            7. hiru sabe pese
            E. The bird bites the cat. | subject: bird, verb: bite, object: cat
            Possible repair: in phrase 7, reorder as "hiru-pese-sabe".

        """,
    }

    expect unexplained_in(without_answer(input)).ends_with(`phrase 7, reorder as "hiru-pese-sabe".`)
    expect advice_in(ordered.replace("pese-me kalu-mi wiki-ta", "wiki-ta kalu-mi pese-me"))
      == [`Possible repair: in phrase 5, reorder as "pese-me-kalu-mi-wiki-ta".`]
    expect advice_in(ordered.replace("3. kalu-mi hiru sabe-ta", "3. kalu hiru sabe-ta-mi"))
      == [`Possible repair: in phrase 3, reorder as "kalu-mi-hiru-sabe-ta".`]
  })
}

test "a reordering moves whole words, or whole runs if it's all one word" with scenarios {
  input = reversed.replace("wiki-ta pese-mi", each("wiki-ta pese-mi", "wiki-ta-pese-mi"))
  with_tool(() => {
    expect run_command("--brief", input: input) == CommandResult {
      exit_code: 1,
      stdout: """
        Result: impossible. No pairing fits a single glossary and order.
        No glossary and order fit the intended answer.

        Unexplained entries
          The rest of the intended answer fits without these:
            {input.lines()[7]}
            E. The cats sang. | subject: cat plural, verb: sing past
            Possible repair: in phrase 5, reorder as "pese-mi-wiki-ta".

        """,
    }

    expect unexplained_in(without_answer(input)).contains(`5, reorder as "pese-mi-wiki-ta".`)
  })
}

// Adds an eighth pair to the example that has roles. Reordering it has to be the only advice, and
// to end the section.
fn check_reordering(phrase: Str, tags: Str, to: Str) {
  input = ordered
    .replace("[translations]", "8. {phrase}\n[translations]\nH. | {tags}")
    .replace("7 = E", "7 = E, 8 = H")
  advice = "Possible repair: in phrase 8, reorder as \"{to}\"."
  expect advice_in(input) == [advice] and unexplained_in(input).ends_with(advice)
}

test "a noun that's both subject and object keeps its suffix" with scenarios {
  with_tool(() => {
    check_reordering(
      "wiki kalu-mi kalu",
      "subject: dog plural, verb: see, object: dog",
      to: "kalu-mi-kalu-wiki",
    )
  })
}

test "of the reorderings that fit, the one that disturbs the phrase least is advised"
    with scenarios {
  with_tool(() => {
    // "kalu-mi kalu wiki" would fit too, if the second dog took the first one's suffix.
    check_reordering(
      "kalu-mi wiki kalu",
      "subject: dog, verb: see, object: dog plural",
      to: "kalu-kalu-mi-wiki",
    )
    check_reordering(
      "wiki-kalu-mi-kalu",
      "subject: dog plural, verb: see, object: dog",
      to: "kalu-mi-kalu-wiki",
    )

    // Each "mi" stays after its own noun, though it's a word.
    check_reordering(
      "wiki pese mi kalu mi",
      "subject: dog plural, verb: see, object: cat plural",
      to: "kalu-mi-pese-mi-wiki",
    )
  })
}

test "a word stays whole even if its run was split, or a run ends inside it" with scenarios {
  with_tool(() => {
    check_reordering(
      "doma pese-mi wiki kalu-mi",
      "subject: big dog plural, verb: see, object: cat plural",
      to: "doma-kalu-mi-pese-mi-wiki",
    )
    check_reordering(
      "pese-wiki ta kalu",
      "subject: dog, verb: see past, object: cat",
      to: "kalu-pese-wiki-ta",
    )
  })
}
