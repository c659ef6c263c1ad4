// Words the corrections. The diagnosis compares choices by these lines, and the report prints them.
import ../puzzle/puzzle { Entry, Puzzle }
import ./corrections { Correction, Suspect }
import ./edits { Edit, Place }

// Writes the invisible characters by number, or advice could read as changing "kalu" to "kalu".
pub fn made_visible(text: Str) -> Text {
  var shown = ""
  for c in text.chars {
    if c is '\u{ad}' | '\u{200b}'..='\u{200d}' | '\u{2060}' | '\u{feff}' {
      shown.add("<U+{Int(c).hex(4).upper_ascii()}>")
    } else {
      shown.push_char(c)
    }
  }

  shown
}

expect made_visible("\u{200a}\u{200b}\u{200d}\u{2010}") == "\u{200a}<U+200B><U+200D>\u{2010}"

fn change_text(from: Str, to: Str) -> Text {
  if from.is_empty() { return "add \"{to}\"" }
  if to.is_empty() { return "drop \"{from}\"" }
  "change \"{from}\" to \"{to}\""
}

// The place is shown by the phrase that results.
fn phrase_advice(phrase: Entry, change: Edit, place: Place?) -> Text {
  if change.only_reorders() and change.from == phrase.tokens {
    return "reorder as \"{change.to.join("-")}\""
  }

  text = change_text(change.from.join("-"), change.to.join("-"))
  result = change.applied_to(phrase, place else return text)
  "{text}, giving \"{result.tokens.join("-")}\""
}

fn translation_advice(translation: Entry, change: Edit, place: Place?) -> Text {
  from = change.from.join(" ")
  to = change.to.join(" ")
  some(spot) = place else return change_text(from, to)
  if change.is_whole_role(translation, spot) {
    return "{if from.is_empty() { "add" } else { "drop" }} \"{spot.role}: {from}{to}\""
  }

  "{change_text(from, to)} under \"{spot.role}:\""
}

fn correction_text(puzzle: Puzzle, correction: Correction) -> Text {
  Correction { target, change, place } = correction
  entry = target.entry_in(puzzle)
  made_visible(match target {
    :phrase(_) => "in phrase {entry.label}, {phrase_advice(entry, change, place)}"
    :translation(_) => "in translation {entry.label}, {translation_advice(entry, change, place)}"
  })
}

pub fn advice_lines(puzzle: Puzzle, suspect: Suspect) -> List<Text> {
  typos = suspect.typos.map(typo => {
    other_way = if suspect.undeclared.has(typo) { ", or declare it a variant" } else { "" }
    "Likely typo: {correction_text(puzzle, typo)}{other_way}."
  })

  typos + suspect.repairs.map(repair => "Possible repair: {correction_text(puzzle, repair)}.")
}
