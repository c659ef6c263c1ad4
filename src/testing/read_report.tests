// Reads a draft's report back, and checks what it says against the draft and the slow solver. It
// calls none of the real code.
import ./model { Draft, numbers, part_named, position_of, solutions_of }
import ./read_chain
import ./read_typos

type Pairing = List<Size>

// Returns the lines under a heading, or none if the report lacks it.
fn section(report: Str, heading: Str) -> List<Text>? {
  rest = try report.cut_text("\n\n{heading}\n").1
  rest.cut_text("\n\n").0.lines().map(line => line.words().list().join(" "))
}

// Reads a row such as "P0 = T2 ka-me Sentence 2", and returns its pair and any note after it.
fn read_pair(draft: Draft, row: Str) -> (Size, Size, Text) {
  words = row.words().list()
  phrase = position_of(words[0])
  translation = position_of(words[2])
  start = "P{phrase} = T{translation} {draft.forms(phrase).join("-")} Sentence {translation}"
  expect row.starts_with(start)
  (phrase, translation, row.trim_prefix(start))
}

type Order = List<Text>
type Runs = List<(List<Text>, List<Text>)>

fn occurrences(runs: Runs, part: Str) -> List<Int> {
  runs.map(run => Int(run.0.count(each => each == part)))
}

// Reads lines such as "me/mi = plural". Parts share a line just if they only occur together.
fn read_glossary(runs: Runs, lines: [Text]) -> Map<Text, Text> {
  var glossary = Map<Text, Text>()
  for line in lines {
    (equation, note) = line.cut_text(" (in any order")
    sides =
      equation.split_text(" = ").map(side => side.split_text(", ").map(name => part_named(name)))
    [parts, meanings] = sides else panic("not a line of a glossary")
    expect parts.size == meanings.size and (note is not none) == (parts.size > 1)
    for other in runs.flat_map(run => run.0) {
      expect parts.has(other) == (occurrences(runs, other) == occurrences(runs, parts[0]))
    }

    for at, part in parts { expect glossary.put(part, meanings[at]) is none }
  }

  glossary
}

fn check_fit(draft: Draft, pairing: Pairing, order: Order, glossary: Map<Text, Text>) {
  expect pairing.sorted() == numbers(draft.phrases.size)
  expect Set.of(glossary.keys()) == Set.of(draft.phrases.flat_map(phrase => phrase))
  expect Set.of(glossary.values()).size == glossary.size
  for (parts, tags) in draft.all_runs(pairing, order) {
    expect parts.map(part => glossary[part]).sorted() == tags.sorted()
  }
}

fn read_solution(draft: Draft, rows: [Text]) -> Pairing {
  var pairing = List<Size>()
  for at, row in rows {
    (phrase, translation, note) = read_pair(draft, row)
    intended = draft.answer.map(answer => answer[at]) else translation
    expect phrase == at
    expect note == if intended == translation { "" } else { " (intended: T{intended})" }
    pairing.push(translation)
  }

  pairing
}

// Makes a rival's changes to the first solution, and checks that the result fits.
fn read_rival(
  draft: Draft,
  lines: [Text],
  take pairing: Pairing,
  first_order: Order,
  take glossary: Map<Text, Text>,
) -> Pairing {
  for row in lines.filter(line => line.starts_with("P")) {
    (phrase, translation, note) = read_pair(draft, row)
    expect pairing[phrase] != translation and note == ""
    pairing[phrase] = translation
  }

  var changes = lines.filter_map(line => line.strip_prefix("with ").map(rest => "{rest}"))
  orders = draft.orders_for(pairing)
  order = if orders.has(first_order) { first_order } else { orders[0] }
  if order != first_order {
    expect lines.last() == "with order {order.join(", ")}"
    _ = changes.pop()
  }

  expect changes.is_empty() == lines.any(line => line.starts_with("The glossary is the same"))
  for part, meaning in read_glossary(draft.all_runs(pairing, order), changes) {
    glossary[part] = meaning
  }

  check_fit(draft, pairing, order, glossary)
  pairing
}

// Returns the solution that's shown, and then each rival.
fn read_pairings(draft: Draft, report: Str) -> List<Pairing> {
  first = read_solution(draft, section(report, "Solution") else return [])
  orders = draft.orders_for(first)
  order = orders[0]
  note = if orders.size > 1 { " (one of {orders.size} orders that fit)" } else { "" }
  expect (section(report, "Order") else [])
    == if order.is_empty() { [] } else { [order.join(", ") + note] }
  glossary = read_glossary(draft.all_runs(first, order), section(report, "Glossary") else [])
  check_fit(draft, first, order, glossary)

  var shown: List<Pairing> = [first]
  for number in 1..=report.count("\nRival ") {
    lines = section(report, "Rival {number}, where it differs") else panic("a rival is misnumbered")
    shown.push(read_rival(draft, lines, first, order, glossary))
  }

  shown
}

// Checks the first line, and returns its verdict.
fn read_headline(draft: Draft, report: Str, solutions: [Pairing], shown: [Pairing]) -> Text {
  headline = report.lines()[0].trim_prefix("Result: ")
  is_finished = not report.contains("\nSearch\n  Stopped")
  is_intended = draft.answer.map(answer => solutions.has(answer)) else true
  expect match headline.words().list() {
    ["unique.", ..] => is_finished and solutions.size == 1 and is_intended
    ["unique,", "but", ..] => is_finished and solutions.size == 1 and not is_intended
    ["impossible.", ..] => is_finished
      and solutions.is_empty()
      and headline.ends_with(" and order.") == not draft.used_roles().is_empty()
    ["ambiguous.", "At", "least", count, ..] => not is_finished
      and count.to_int() is some(least)
      and 2 <= shown.size <= least <= solutions.size
    ["ambiguous.", count, ..] => is_finished and solutions.size > 1 and count == "{solutions.size}"
    ["undecided.", "One", ..] => report.contains("Stopped at its limit") and shown.size == 1
    ["undecided.", "The", ..] => report.contains("Stopped at its limit") and shown.is_empty()
    else => false
  }

  headline.cut('.').0
}

// Checks the section that --safe adds. With enough steps, it has to have every pair that's safe.
pub fn check_safe(draft: Draft, report: Str, has_enough_steps: Bool) {
  rows = section(report, "Solution") else {
    expect not report.contains("Safe pairs")
    return
  }

  lines = section(report, "Safe pairs") else panic("the section is missing")
  pairing = read_solution(draft, rows)
  solutions = solutions_of(draft)
  var pairs = List<Text>(), in_doubt = List<Text>()
  for at, translation in pairing {
    pair = "P{at} = T{translation}"
    is_listed = lines[0].contains(pair)
    is_safe = solutions.all(other => other[at] == translation)
    expect is_listed == is_safe or (is_safe and not has_enough_steps)
    if is_listed { pairs.push(pair) } else { in_doubt.push("P{at}") }
  }

  expect lines[0] == if pairs.is_empty() { "None." } else { pairs.join(", ") }
  expect lines[1..] == if in_doubt.is_empty() { [] } else { ["In doubt: {in_doubt.join(", ")}"] }
  expect in_doubt.is_empty() == report.starts_with("Result: unique")
}

pub fn check(draft: Draft, report: Str, exit_code: u8, max_rivals: Int) {
  solutions = solutions_of(draft)
  shown = read_pairings(draft, report)
  expect Set.of(shown).size == shown.size and shown.size <= max_rivals + 1
  expect report.contains("Stopped at its limit")
    or shown.size == min(solutions.size, max_rivals + 1)

  verdict = read_headline(draft, report, solutions, shown)
  fits = draft.answer.map(answer => solutions.has(answer))
  if fits == true { expect draft.answer == shown[0] }
  expect report.lines()[1] == match fits {
    none => "No intended answer was given."
    some(false) if draft.used_roles().is_empty() => "No glossary fits the intended answer."
    some(false) => "No glossary and order fit the intended answer."
    some(true) if verdict == "unique" => "The data supports the intended answer alone."
    some(true) => "The intended answer fits."
  }

  expect exit_code == match verdict {
    "unique" => 0
    "undecided" if fits != false => 3
    else => 1
  }

  read_chain.check(draft, section(report, "Deductions") else [], solutions)
  unexplained = section(report, "Unexplained entries")
  expect (unexplained is not none) == (verdict == "impossible" or fits == false)
  if unexplained is some(lines) { read_typos.check(draft, lines) }
}
