// Words the section on the entries that are left unexplained.
import ./puzzle { Puzzle }
import ./unexplained { Selection, Unexplained }
import ./wording { by_label }

const max_choices_shown = 3

fn entry_lines(puzzle: Puzzle, aside: Selection) -> Text {
  var text = ""
  for at in by_label(puzzle.phrases, aside.phrases) {
    text.add("    {puzzle.phrases[at].label}. {puzzle.phrases[at].text}\n")
  }

  for at in by_label(puzzle.translations, aside.translations) {
    entry = puzzle.translations[at]
    text.add("    {entry.label}. {entry.text} | {entry.tokens.join(" ")}\n")
  }

  text
}

pub fn section(puzzle: Puzzle, unexplained: Unexplained) -> Text {
  var text = "Unexplained entries\n"
  rest = if puzzle.answer is none {
    "The rest can be paired"
  } else {
    "The rest of the intended answer fits"
  }

  for at, aside in unexplained.choices.first_items(max_choices_shown) {
    text.add(if at == 0 { "  {rest} without these:\n" } else { "  Or without these:\n" })
    text.add(entry_lines(puzzle, aside))
  }

  hidden = unexplained.choices.size - max_choices_shown
  if hidden > 0 {
    text.add("  Not shown: {hidden.with_noun("other choice")} of as many entries.\n")
  }

  if not unexplained.is_finished {
    text.add("  The hunt for typos stopped at its limit. Raise --limit to go further.\n")
  } else if unexplained.choices.is_empty() {
    text.add(
      "  At least half of the entries would have to go, which is more than a typo explains.\n"
    )
  }

  text
}
