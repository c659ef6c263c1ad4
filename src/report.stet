// Words the findings for the committee. Entries are listed in the order of their labels, so the
// report doesn't depend on the order of the file's lines.
import unicode
import ./corpus { Corpus }
import ./puzzle { Entry, Puzzle }
import ./solution { Solution }

// Lines up the rows' cells in columns.
fn columns(indent: Str, rows: [List<Text>]) -> Text {
  unicode.format_table(rows, []).lines().map(line => "{indent}{line}\n").join("")
}

// Shorter labels go first, so that 2 comes before 10.
fn by_label(entries: [Entry], chosen: [Size]) -> List<Size> {
  chosen.sorted_by(at => (entries[at].label.size, entries[at].label))
}

fn positions(size: Size) -> List<Size> { List.filled_by(size, at => at) }

// Shows a part with all of its forms, as in "mi/me".
fn part_name(puzzle: Puzzle, name: Str) -> Text {
  if puzzle.variants.get(name) is some(forms) { forms.join("/") } else { name }
}

fn pair_row(phrase: Entry, translation: Entry) -> List<Text> {
  ["{phrase.label} = {translation.label}", phrase.text, translation.text]
}

// Parts that only occur together share a line, since nothing says which of them is which.
fn glossary_lines(puzzle: Puzzle, corpus: Corpus, solution: Solution) -> List<Text> {
  var together = Map<List<Size>, List<Size>>()
  for part, phrases in corpus.phrases.occurrences() {
    together.get_or_insert(phrases, []).push(part)
  }

  together.values().map(parts => {
    forms = parts.map(part => part_name(puzzle, corpus.phrases.names[part]))
    meanings = parts.map(part => corpus.translations.names[solution.glossary[part]]).sorted()
    note = if parts.size > 1 { " (in any order, as these only occur together)" } else { "" }
    "{forms.join(", ")} = {meanings.join(", ")}{note}"
  })
}

pub fn solution_section(title: Str, puzzle: Puzzle, corpus: Corpus, solution: Solution) -> Text {
  pairs = by_label(puzzle.phrases, positions(corpus.size()))
    .map(at => pair_row(puzzle.phrases[at], puzzle.translations[solution.pairing[at]]))
  glossary = glossary_lines(puzzle, corpus, solution).map(line => "  {line}\n").join("")
  "{title}\n{columns("  ", pairs)}\nGlossary\n{glossary}"
}
