// Words the section on the entries that are left unexplained.
import ./puzzle { Entry, Puzzle }
import ./typos { Correction, Diagnosis }
import ./unexplained { Selection }
import ./wording { by_label }

fn tags_text(translation: Entry) -> Text {
  if translation.roles.is_empty() { return translation.tokens.join(" ") }
  translation.written_roles.map(role => "{role}: {translation.filler(role).join(" ")}").join(", ")
}

fn entry_lines(puzzle: Puzzle, aside: Selection) -> Text {
  var text = ""
  for at in by_label(puzzle.phrases, aside.phrases) {
    text.add("    {puzzle.phrases[at].label}. {puzzle.phrases[at].text}\n")
  }

  for at in by_label(puzzle.translations, aside.translations) {
    entry = puzzle.translations[at]
    text.add("    {entry.label}. {entry.text} | {tags_text(entry)}\n")
  }

  text
}

fn correction_text(puzzle: Puzzle, correction: Correction) -> Text {
  (place, divider) = match correction.target {
    :phrase(at) => ("phrase {puzzle.phrases[at].label}", "-")
    :translation(at) => ("translation {puzzle.translations[at].label}", " ")
  }

  from = correction.change.from.join(divider)
  to = correction.change.to.join(divider)
  if from.is_empty() { return "in {place}, add \"{to}\"" }
  if to.is_empty() { return "in {place}, drop \"{from}\"" }
  "in {place}, change \"{from}\" to \"{to}\""
}

pub fn section(puzzle: Puzzle, diagnosis: Diagnosis) -> Text {
  var text = "Unexplained entries\n"
  rest = if puzzle.answer is none {
    "The rest can be paired"
  } else {
    "The rest of the intended answer fits"
  }

  for at, suspect in diagnosis.suspects {
    text.add(if at == 0 { "  {rest} without these:\n" } else { "  Or without these:\n" })
    text.add(entry_lines(puzzle, suspect.aside))
    for typo in suspect.typos {
      other_way = if suspect.undeclared.has(typo) { ", or declare it a variant" } else { "" }
      text.add("    Likely typo: {correction_text(puzzle, typo)}{other_way}.\n")
    }

    for repair in suspect.repairs {
      text.add("    Possible repair: {correction_text(puzzle, repair)}.\n")
    }
  }

  if diagnosis.other_count > 0 {
    others = diagnosis.other_count.with_noun("other choice")

    // A hunt that was cut short may not have tried any corrections on the others.
    ranking = if diagnosis.is_finished { ", with no better sign of a typo" } else { "" }
    text.add("  Not shown: {others} of as many entries{ranking}.\n")
  }

  if not diagnosis.is_finished {
    text.add("  The hunt for typos stopped at its limit. Raise --limit to go further.\n")
  } else if diagnosis.suspects.is_empty() {
    text.add(
      "  At least half of the entries would have to go, which is more than a typo explains.\n"
    )
  }

  text
}
