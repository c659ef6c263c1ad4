// Words the findings for the committee.
import ./corpus { Corpus, positions }
import ./puzzle { Entry, Puzzle }
import ./solution { Solution }
import ./wording { by_label, columns, part_name }

fn pair_row(phrase: Entry, translation: Entry) -> List<Text> {
  ["{phrase.label} = {translation.label}", phrase.text, translation.text]
}

// Parts that only occur together share a line, since nothing says which of them is which.
fn glossary_lines(puzzle: Puzzle, corpus: Corpus, solution: Solution) -> List<Text> {
  var together = Map<List<Size>, List<Size>>()
  for part, phrases in corpus.phrases.occurrences() {
    together.get_or_insert(phrases, []).push(part)
  }

  together.values().map(parts => {
    forms = parts.map(part => part_name(puzzle, corpus.phrases.names[part]))
    meanings = parts.map(part => corpus.translations.names[solution.glossary[part]]).sorted()
    note = if parts.size > 1 { " (in any order, as these only occur together)" } else { "" }
    "{forms.join(", ")} = {meanings.join(", ")}{note}"
  })
}

pub fn solution_section(title: Str, puzzle: Puzzle, corpus: Corpus, solution: Solution) -> Text {
  pairs = by_label(puzzle.phrases, positions(corpus.size()))
    .map(at => pair_row(puzzle.phrases[at], puzzle.translations[solution.pairing[at]]))
  glossary = glossary_lines(puzzle, corpus, solution).map(line => "  {line}\n").join("")
  "{title}\n{columns("  ", pairs)}\nGlossary\n{glossary}"
}
