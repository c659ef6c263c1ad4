// Checks all that a report says, for puzzles that are drawn at random.
import random
import ../main { check }
import ../puzzle/parse
import ../testing/helpers { ample_limit, drawn_limit }
import ../testing/model { careless_draft }
import ../testing/read_report

// Draws a puzzle and the options, checks all that its report says, and returns the report.
fn checked_report(has_order: Bool, edit rng: random.Rng) -> Text {
  draft = careless_draft(has_order, edit rng)
  limit = drawn_limit(edit rng)
  max_rivals = rng.between(1, 4)
  (text, exit_code) = check(parse.parse(draft.file(edit rng)), limit, max_rivals)
  read_report.check(draft, text, exit_code, max_rivals)
  expect limit < ample_limit or not text.contains("limit")
  text
}

test "all that a report says is true of its file, whatever is drawn" (seed: u32, has_order: Bool) {
  var rng = random.new(seed)
  _ = checked_report(has_order, edit rng)
}

test "all that a drawn puzzle's report says is true of its file" {
  var rng = random.new(6), reports = ""
  for _ in 0..600 { reports.add(checked_report(false, edit rng)) }

  // The drafts reach each kind of line.
  for words in [
    "Result: unique.",
    "Result: impossible.",
    "Result: ambiguous. 2",
    "Result: ambiguous. At least",
    "Result: undecided. One",
    "Result: undecided. The",
    "not the intended answer",
    "(intended:",
    "(in any order",
    "Rival 4",
    "The glossary is the same",
    "Count each part in phrases",
    "Count \"me/mi\"",
    "can't match",
    "Counting goes no further",
    "Or without these",
    "Likely typo: in phrase",
    "Likely typo: in translation",
    "or declare it a variant",
    ", add ",
    ", drop ",
    "Not shown",
    "At least half",
    "No phrase uses",
    "The hunt for typos stopped",
  ] {
    expect reports.contains(words)
  }
}

test "all that a report says is true of a drawn puzzle that has roles" {
  var rng = random.new(8), reports = ""
  for _ in 0..1000 { reports.add(checked_report(true, edit rng)) }
  for words in [
    "Result: unique.",
    "Result: undecided.",
    "a single glossary and order",
    "No glossary and order",
    "orders that fit)",
    "with order",
    "(in any order",
    "reorder as",
    "That leaves the order",
    "None of them fits",
    "Try each order",
    "Count each part in it",
    "fits only T",
    "fits none",
    "Counting and the order pair",
    "Counting and the order leave",
    ", giving ",
    " under ",
    "drop \"object: ",
    "add \"object: ",
    "or declare it a variant",
  ] {
    expect reports.contains(words)
  }
}
