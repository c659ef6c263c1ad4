// Words the section on the entries that are left unexplained.
import ../puzzle/puzzle { Entry, Puzzle }
import ../typos/advice { advice_lines, made_visible }
import ../typos/diagnosis { Diagnosis }
import ../typos/unexplained { Selection }
import ./wording { by_label }

fn tags_text(translation: Entry) -> Text {
  if translation.roles.is_empty() { return translation.tokens.join(" ") }
  translation.written_roles.map(role => "{role}: {translation.filler(role).join(" ")}").join(", ")
}

fn entry_lines(puzzle: Puzzle, aside: Selection) -> Text {
  var text = ""
  for at in by_label(puzzle.phrases, aside.phrases) {
    text.add("    {puzzle.phrases[at].label}. {puzzle.phrases[at].text}\n")
  }

  for at in by_label(puzzle.translations, aside.translations) {
    entry = puzzle.translations[at]
    text.add("    {entry.label}. {entry.text} | {tags_text(entry)}\n")
  }

  text
}

// The hunt only suspects entries, so these are the only sign of a slip in [variants].
fn unused_variants(puzzle: Puzzle) -> List<Text> {
  written = Set.of(puzzle.phrases.flat_map(phrase => phrase.tokens))
  puzzle.variants.declared.flatten().filter(form => not written.has(form))
}

pub fn section(puzzle: Puzzle, diagnosis: Diagnosis) -> Text {
  var text = "Unexplained entries\n"
  rest = if puzzle.answer is none {
    "The rest can be paired"
  } else {
    "The rest of the intended answer fits"
  }

  for at, suspect in diagnosis.suspects {
    text.add(if at == 0 { "  {rest} without these:\n" } else { "  Or without these:\n" })
    text.add(entry_lines(puzzle, suspect.aside))
    for line in advice_lines(puzzle, suspect) { text.add("    {line}\n") }
  }

  if diagnosis.other_count > 0 {
    others = diagnosis.other_count.with_noun("other choice")

    // A hunt that was cut short may not have tried any corrections on the others.
    ranking = if diagnosis.is_finished { ", with no better sign of a typo" } else { "" }
    text.add("  Not shown: {others} of as many entries{ranking}.\n")
  }

  if not diagnosis.is_finished {
    text.add("  The hunt for typos stopped at its limit. Raise --limit to go further.\n")
  } else if diagnosis.suspects.is_empty() {
    text.add(
      "  At least half of the entries would have to go, so none is singled out. One typo can still be the cause.\n"
    )
  }

  for form in unused_variants(puzzle) {
    text.add("  No phrase uses the variant \"{made_visible(form)}\".\n")
  }

  text
}
