// The advice on how to mend an entry, apart from reorderings.
import random
import server/scenarios
import ../main { check }
import ../puzzle/parse
import ../testing/command { advice_in, unexplained_in, with_tool }
import ../testing/model { careless_draft }
import ../testing/read_report
import ../testing/samples { each_unique, ordered, unique }

test "a slip of the fingers is named, with or without an answer" with scenarios {
  input = each_unique()
  with_tool(() => {
    expect advice_in(input.replace("5. doma", "5. dona"))
      == [`Likely typo: in phrase 5, change "dona" to "doma", or declare it a variant.`]
    expect advice_in(input.replace("| cat sing", "| cat sign"))
      == [`Likely typo: in translation G, change "sign" to "sing".`]
    expect advice_in(input.replace("10. kalu-mi", "10. kalumi"))
      == [`Likely typo: in phrase 10, change "kalumi" to "kalu-mi".`]
    expect advice_in(input.replace("6. hiru", "6. hi-ru"))
      == [`Likely typo: in phrase 6, change "hi-ru" to "hiru".`]
    expect advice_in(input.replace("ta / te", "")).sorted() == [
      `Likely typo: in phrase 12, change "te" to "ta", or declare it a variant.`,
      `Likely typo: in phrase 4, change "te" to "ta", or declare it a variant.`,
    ]
  })
}

test "a forgotten tag can be mended on either side" with scenarios {
  with_tool(() => {
    expect advice_in(unique.replace("big bird plural sleep past", "big bird sleep past")) == [
      `Possible repair: in phrase 11, drop "mi".`,
      `Possible repair: in translation H, add "plural".`,
    ]
  })
}

test "a part that occurs twice could be mistyped in either place" with scenarios {
  with_tool(() => {
    expect advice_in(unique.replace("9. hiru-mi ul", "9. hiru-mi ol")).sorted() == [
      `Likely typo: in phrase 7, change "ul" to "ol", or declare it a variant.`,
      `Likely typo: in phrase 9, change "ol" to "ul", or declare it a variant.`,
    ]
  })
}

test "a part with a meaning of its own isn't offered as a variant of another" with scenarios {
  input = each_unique()
  with_tool(() => {
    // "me" is the plural and "te" is the past, so no glossary fits once they're one part.
    expect advice_in(input.replace("ul-noru-ta", "ul-noru-me"))
      == [`Likely typo: in phrase 7, change "me" to "te".`]
  })
}

test "a correction says where it goes, if that matters" with scenarios {
  with_tool(() => {
    expect advice_in(ordered.replace("7. hiru pese", "7. hiru pase"))
      == [`Likely typo: in phrase 7, change "pase" to "pese", or declare it a variant.`]
    expect advice_in(ordered.replace("4. kalu hiru-mi", "4. kalu hiru")) == [
      `Possible repair: in phrase 4, add "mi", giving "kalu-mi-hiru-sabe-ta".`,
      `Possible repair: in phrase 4, add "mi", giving "kalu-hiru-mi-sabe-ta".`,
      `Possible repair: in translation B, drop "plural".`,
    ]
    expect advice_in(ordered.replace("object: dog plural", "object: dog")) == [
      `Possible repair: in phrase 5, drop "mi".`,
      `Possible repair: in translation F, add "plural" under "object:".`,
      `Possible repair: in translation F, add "plural" under "verb:".`,
    ]
    expect advice_in(ordered.replace("2. pese kalu", "2. kalu kalu")) == [
      `Possible repair: in phrase 2, change "kalu" to "pese", giving "pese-kalu-wiki".`,
      `Possible repair: in translation A, change "cat" to "dog".`,
    ]
    expect advice_in(ordered.replace("verb: bite, object: cat", "verb: bite")) == [
      `Possible repair: in phrase 7, drop "pese".`,
      `Possible repair: in translation E, add "object: cat".`,
      `Possible repair: in translation E, add "cat" under "subject:".`,
      `Possible repair: in translation E, add "cat" under "verb:".`,
    ]
    expect advice_in(ordered.replace("7. hiru pese", "7. hiru")) == [
      `Possible repair: in phrase 7, add "pese", giving "hiru-pese-sabe".`,
      `Possible repair: in translation E, drop "object: cat".`,
    ]
  })
}

test "a correction isn't offered if it would leave the parts out of order" with scenarios {
  with_tool(() => {
    expect advice_in(ordered.replace("7. hiru pese sabe", "7. hiru sabe pase")).is_empty()
  })
}

test "advice writes a soft hyphen by number, and the entry is shown as written" with scenarios {
  input = unique.replace("3. kalu", "3. ka\u{ad}lu")
  with_tool(() => {
    expect unexplained_in(input, "--brief").lines() == [
      "  The rest of the intended answer fits without these:",
      "    3. ka\u{ad}lu sabe",
      "    E. The dog eats. | dog eat",
      `    Likely typo: in phrase 3, change "ka<U+00AD>lu" to "kalu", or declare it a variant.`,
    ]
  })
}

const invisibles: List<(Text, Text)> = [
  ("\u{ad}", "<U+00AD>"),
  ("\u{200b}", "<U+200B>"),
  ("\u{200c}", "<U+200C>"),
  ("\u{200d}", "<U+200D>"),
  ("\u{2060}", "<U+2060>"),
  ("\u{feff}", "<U+FEFF>"),
]

// The readers of a report know "mi" by its spelling.
fn with_endings(entries: [List<Text>], ending: Str) -> List<List<Text>> {
  entries.map(entry => entry.map(token => if token == "mi" { token } else { token + ending }))
}

test "advice of every kind writes invisible characters by number, and no other line does" {
  var rng = random.new(10), advice = ""
  for round in 0..1200 {
    (unseen, number) = invisibles[rng.below(invisibles.size)]
    var draft = careless_draft(round % 3 > 0, edit rng)
    draft.phrases = with_endings(draft.phrases, unseen)
    draft.translations = with_endings(draft.translations, unseen)
    (text, exit_code) = check(parse.parse(draft.file(edit rng)), 1_000_000, 3)
    for line in text.lines() {
      is_advice = line.contains(": in ")
      expect not line.contains(if is_advice { unseen[..] } else { "<U+" })
      if is_advice { advice.add(line.replace(number, "?")) }
    }

    read_report.check(draft, text.replace(number, unseen), exit_code, 3)
  }

  for words in [
    `?" to "`,
    `?", giving "`,
    `?" under "`,
    "add \"",
    "drop \"",
    "reorder as",
    `"object: `,
  ] {
    expect advice.contains(words)
  }
}

test "an unused variant's invisible characters are written by number" with scenarios {
  (unseen, number) = each(invisibles)
  with_tool(() => {
    expect unexplained_in(unique.replace("ta / te", "ta / t{unseen}\u{e9}{unseen}"))
      .ends_with("\n  No phrase uses the variant \"t{number}\u{e9}{number}\".")
  })
}
