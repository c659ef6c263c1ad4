// Words the findings for the committee.
import ../puzzle/corpus { Corpus, positions }
import ../puzzle/puzzle { Entry, Puzzle }
import ../solving/judge { Findings }
import ../solving/runs { all_demands, regrouped }
import ../solving/safety { Standing }
import ../solving/solution { Solution }
import ../typos/diagnosis { Diagnosis }
import ./chain
import ./typo_report
import ./wording { by_label, columns, order_text, part_name }

fn headline(findings: Findings, has_roles: Bool) -> Text {
  count = findings.rivals.size + 1
  match findings.verdict {
    :unique if findings.answer == :does_not_fit =>
      "unique, but not the intended answer. Exactly one pairing fits the data."
    :unique => "unique. Exactly one pairing fits the data."
    :ambiguous if findings.search.ending == :finished =>
      "ambiguous. {count.with_commas()} pairings fit the data."
    :ambiguous => "ambiguous. At least {count.with_commas()} pairings fit the data."
    :impossible if has_roles => "impossible. No pairing fits a single glossary and order."
    :impossible => "impossible. No pairing fits a single glossary."
    :undecided if findings.solution is none =>
      "undecided. The search reached its limit before it found a solution."
    :undecided =>
      "undecided. One pairing fits, but the search reached its limit before ruling out others."
  }
}

fn answer_line(findings: Findings, has_roles: Bool) -> Str {
  match findings.answer {
    :not_given => "No intended answer was given."
    :does_not_fit if has_roles => "No glossary and order fit the intended answer."
    :does_not_fit => "No glossary fits the intended answer."
    :fits if findings.verdict == :unique => "The data supports the intended answer alone."
    :fits => "The intended answer fits."
  }
}

fn search_section(findings: Findings) -> Text {
  guesses = findings.search.guesses.with_noun("guess", "guesses")
  outcome = match findings.search.ending {
    :finished => "Finished after {guesses}, having tried every pairing that counting left open."
    :found_enough => "Stopped after {guesses}, with enough rivals to show. Raise --rivals for more."
    :out_of_steps => "Stopped at its limit, after {guesses}. Raise --limit to go further."
  }

  "Search\n  {outcome}\n"
}

fn pair_text(phrase: Entry, translation: Entry) -> Text { "{phrase.label} = {translation.label}" }

fn pair_row(phrase: Entry, translation: Entry) -> List<Text> {
  [pair_text(phrase, translation), phrase.text, translation.text]
}

// Parts that only occur together, and in the same runs, share a line, since nothing says which of
// them is which.
fn glossary_lines(puzzle: Puzzle, corpus: Corpus, solution: Solution) -> List<Text> {
  var together = Map<List<Size>, List<Size>>()
  runs = regrouped(corpus, all_demands(corpus, solution.pairing, solution.order))
  for part, places in runs.phrases.occurrences() { together.get_or_insert(places, []).push(part) }

  together.values().map(parts => {
    forms = parts.map(part => part_name(puzzle, corpus.phrases.names[part]))
    meanings = parts.map(part => corpus.translations.names[solution.glossary[part]]).sorted()
    note = if parts.size > 1 { " (in any order, as these only occur together)" } else { "" }
    "{forms.join(", ")} = {meanings.join(", ")}{note}"
  })
}

fn phrases_in_order(puzzle: Puzzle) -> List<Size> {
  by_label(puzzle.phrases, positions(puzzle.phrases.size))
}

fn indented(lines: [Text]) -> Text { lines.map(line => "  {line}\n").join("") }

// A phrase is in doubt unless its pair is known to be safe.
fn safe_section(puzzle: Puzzle, solution: Solution, standings: [Standing]) -> Text {
  var pairs = List<Text>(), in_doubt = List<Text>()
  for at in phrases_in_order(puzzle) {
    match standings[at] {
      :safe => pairs.push(pair_text(puzzle.phrases[at], puzzle.translations[solution.pairing[at]]))
      :moved | :unknown => in_doubt.push(puzzle.phrases[at].label)
    }
  }

  var lines: List<Text> = [if pairs.is_empty() { "None." } else { pairs.join(", ") }]
  if not in_doubt.is_empty() { lines.push("In doubt: {in_doubt.join(", ")}") }
  "Safe pairs\n{indented(lines)}"
}

fn solution_section(puzzle: Puzzle, corpus: Corpus, solution: Solution) -> Text {
  pairs = phrases_in_order(puzzle).map(at => {
    var row = pair_row(puzzle.phrases[at], puzzle.translations[solution.pairing[at]])
    if puzzle.answer is some(answer) and answer[at] != solution.pairing[at] {
      row.push("(intended: {puzzle.translations[answer[at]].label})")
    }

    row
  })

  glossary = glossary_lines(puzzle, corpus, solution)
  "Solution\n{columns("  ", pairs)}\nGlossary\n{indented(glossary)}"
}

fn order_section(puzzle: Puzzle, solution: Solution, count: Size) -> Text {
  note = if count > 1 { " (one of {count} orders that fit)" } else { "" }
  "Order\n  {order_text(puzzle, solution.order)}{note}\n"
}

// Shows only where a rival differs from the first solution.
fn rival_lines(puzzle: Puzzle, corpus: Corpus, first: Solution, rival: Solution) -> Text {
  pairs = phrases_in_order(puzzle)
    .filter(at => rival.pairing[at] != first.pairing[at])
    .map(at => pair_row(puzzle.phrases[at], puzzle.translations[rival.pairing[at]]))
  shared = Set.of(glossary_lines(puzzle, corpus, first))
  changes = glossary_lines(puzzle, corpus, rival).filter(line => not shared.has(line))
  reason = if changes.is_empty() {
    "  The glossary is the same: these phrases differ at most in order or in variant forms.\n"
  } else {
    indented(changes.map(line => "with {line}"))
  }

  order = if rival.order == first.order {
    ""
  } else {
    "  with order {order_text(puzzle, rival.order)}\n"
  }

  columns("  ", pairs) + reason + order
}

pub fn write(
  puzzle: Puzzle,
  corpus: Corpus,
  findings: Findings,
  diagnosis: Diagnosis?,
  standings: List<Standing>?,
  max_rivals: Int,
  is_brief: Bool,
) -> Text {
  has_roles = puzzle.has_roles()
  var sections: List<Text> = [
    "Result: {headline(findings, has_roles)}\n{answer_line(findings, has_roles)}\n",
  ]
  if diagnosis is some(found) { sections.push(typo_report.section(puzzle, found)) }
  if findings.solution is some(first) {
    if standings is some(known) { sections.push(safe_section(puzzle, first, known)) }
    sections.push(solution_section(puzzle, corpus, first))
    if has_roles {
      sections.push(order_section(puzzle, first, findings.orders.size))
    }

    for at, rival in findings.rivals.first_items(max_rivals) {
      sections.push("Rival {at + 1}, where it differs\n{rival_lines(puzzle, corpus, first, rival)}")
    }
  }

  if is_brief { return sections.join("\n") }
  sections.push(chain.section(puzzle, corpus, findings.deduction, findings.solution is not none))
  if findings.search.guesses > 0 or findings.search.ending != :finished {
    sections.push(search_section(findings))
  }

  sections.join("\n")
}
