// Words the section on the entries that are left unexplained.
import ../puzzle/puzzle { Entry, Puzzle }
import ../typos/edits { Edit, Place }
import ../typos/typos { Correction, Diagnosis, Suspect }
import ../typos/unexplained { Selection }
import ./wording { by_label }

fn tags_text(translation: Entry) -> Text {
  if translation.roles.is_empty() { return translation.tokens.join(" ") }
  translation.written_roles.map(role => "{role}: {translation.filler(role).join(" ")}").join(", ")
}

fn entry_lines(puzzle: Puzzle, aside: Selection) -> Text {
  var text = ""
  for at in by_label(puzzle.phrases, aside.phrases) {
    text.add("    {puzzle.phrases[at].label}. {puzzle.phrases[at].text}\n")
  }

  for at in by_label(puzzle.translations, aside.translations) {
    entry = puzzle.translations[at]
    text.add("    {entry.label}. {entry.text} | {tags_text(entry)}\n")
  }

  text
}

// Writes the invisible characters by number, or advice could read as changing "kalu" to "kalu".
fn made_visible(text: Str) -> Text {
  var shown = ""
  for c in text.chars {
    if c is '\u{ad}' | '\u{200b}'..='\u{200d}' | '\u{2060}' | '\u{feff}' {
      shown.add("<U+{Int(c).hex(4).upper_ascii()}>")
    } else {
      shown.push_char(c)
    }
  }

  shown
}

expect made_visible("\u{200a}\u{200b}\u{200d}\u{2010}") == "\u{200a}<U+200B><U+200D>\u{2010}"

fn change_text(from: Str, to: Str) -> Text {
  if from.is_empty() { return "add \"{to}\"" }
  if to.is_empty() { return "drop \"{from}\"" }
  "change \"{from}\" to \"{to}\""
}

// The place is shown by the phrase that results.
fn phrase_advice(phrase: Entry, change: Edit, place: Place?) -> Text {
  if change.only_reorders() and change.from == phrase.tokens {
    return "reorder as \"{change.to.join("-")}\""
  }

  text = change_text(change.from.join("-"), change.to.join("-"))
  result = change.applied_to(phrase, place else return text)
  "{text}, giving \"{result.tokens.join("-")}\""
}

fn translation_advice(translation: Entry, change: Edit, place: Place?) -> Text {
  from = change.from.join(" ")
  to = change.to.join(" ")
  some(spot) = place else return change_text(from, to)
  if change.is_whole_role(translation, spot) {
    return "{if from.is_empty() { "add" } else { "drop" }} \"{spot.role}: {from}{to}\""
  }

  "{change_text(from, to)} under \"{spot.role}:\""
}

fn correction_text(puzzle: Puzzle, correction: Correction) -> Text {
  Correction { target, change, place } = correction
  entry = target.entry_in(puzzle)
  made_visible(match target {
    :phrase(_) => "in phrase {entry.label}, {phrase_advice(entry, change, place)}"
    :translation(_) => "in translation {entry.label}, {translation_advice(entry, change, place)}"
  })
}

pub fn advice_lines(puzzle: Puzzle, suspect: Suspect) -> List<Text> {
  typos = suspect.typos.map(typo => {
    other_way = if suspect.undeclared.has(typo) { ", or declare it a variant" } else { "" }
    "Likely typo: {correction_text(puzzle, typo)}{other_way}."
  })

  typos + suspect.repairs.map(repair => "Possible repair: {correction_text(puzzle, repair)}.")
}

// The hunt only suspects entries, so these are the only sign of a slip in [variants].
fn unused_variants(puzzle: Puzzle) -> List<Text> {
  written = Set.of(puzzle.phrases.flat_map(phrase => phrase.tokens))
  puzzle.variants.declared.flatten().filter(form => not written.has(form))
}

pub fn section(puzzle: Puzzle, diagnosis: Diagnosis) -> Text {
  var text = "Unexplained entries\n"
  rest = if puzzle.answer is none {
    "The rest can be paired"
  } else {
    "The rest of the intended answer fits"
  }

  for at, suspect in diagnosis.suspects {
    text.add(if at == 0 { "  {rest} without these:\n" } else { "  Or without these:\n" })
    text.add(entry_lines(puzzle, suspect.aside))
    for line in advice_lines(puzzle, suspect) { text.add("    {line}\n") }
  }

  if diagnosis.other_count > 0 {
    others = diagnosis.other_count.with_noun("other choice")

    // A hunt that was cut short may not have tried any corrections on the others.
    ranking = if diagnosis.is_finished { ", with no better sign of a typo" } else { "" }
    text.add("  Not shown: {others} of as many entries{ranking}.\n")
  }

  if not diagnosis.is_finished {
    text.add("  The hunt for typos stopped at its limit. Raise --limit to go further.\n")
  } else if diagnosis.suspects.is_empty() {
    text.add(
      "  At least half of the entries would have to go, so none is singled out. One typo can still be the cause.\n"
    )
  }

  for form in unused_variants(puzzle) {
    text.add("  No phrase uses the variant \"{made_visible(form)}\".\n")
  }

  text
}
