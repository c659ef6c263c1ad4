// Follows a printed chain of deductions as a reader would, and recounts each step in the draft.
import ./model { Draft, has_glossary, numbers, part_named, part_of, position_of }

// Labels of phrases and of translations, or else parts and meanings. Each side is sorted.
type Equation { left: List<Text>, right: List<Text> }

// What the steps so far have shown.
type Known { equations: List<Equation>, orders: List<List<Text>> }

// Reads "ka", "P0, P1" or "{ka, me/mi}".
fn read_names(text: Str) -> List<Text> {
  text.trim_chars(ascii_set("\{}\""))
    .replace(",", "")
    .words()
    .map(name => part_named(name))
    .sorted()
}

fn read_equation(text: Str) -> Equation {
  (left, some(right)) = text.replace("can't match", "=").cut_text(" = ") else panic("no equation")
  equation = Equation { left: read_names(left), right: read_names(right) }
  expect text.contains(" = ") == equation.is_balanced()
  equation
}

fn Equation.is_balanced(self) -> Bool { @left.size == @right.size }

fn Equation.has_labels(self) -> Bool { @left.any(name => name.starts_with("P")) }

fn all_labels(draft: Draft) -> Equation {
  all = numbers(draft.phrases.size)
  Equation { left: all.map(at => "P{at}"), right: all.map(at => "T{at}") }
}

fn distinct_tokens(entries: [List<Text>]) -> List<Text> {
  Set.of(entries.flat_map(entry => entry)).keys().sorted()
}

fn all_tokens(draft: Draft) -> Equation {
  Equation { left: distinct_tokens(draft.phrases), right: distinct_tokens(draft.translations) }
}

// Returns the equation that a step's instruction relies on.
fn read_clue(draft: Draft, instruction: Str) -> Equation {
  if instruction.starts_with("Count how often") { return all_labels(draft) }
  if instruction.starts_with("Count the parts") { return all_tokens(draft) }
  (left, right) = if instruction.strip_prefix("Count each part in phrase") is some(rest) {
    rest.trim_suffix(".").replace("s ", " ").cut_text(", and each meaning in translation")
  } else {
    instruction.trim_prefix("Count ")
      .trim_suffix(" in each translation.")
      .cut_text(" in each phrase, and ")
  }

  Equation { left: read_names(left), right: read_names(right else "") }
}

// Counts a token in the clue's entries, or the clue's tokens in an entry.
fn recount(entries: [List<Text>], clue: [Text], name: Str, is_token: Bool) -> Int {
  if is_token {
    return clue.sum(label => entries[position_of(label)].count(each => each == name))
  }

  entries[position_of(name)].count(token => clue.has(token))
}

// Checks rows such as "count 2: P0 = T3", and returns their equations.
fn read_pieces(draft: Draft, clue: Equation, rows: [Str]) -> List<Equation> {
  var pieces = List<Equation>(), counts = Set<Int>()
  for row in rows {
    (digits, rest) = row.trim_prefix("count ").cut_text(": ")
    count = digits.to_int() else panic("no count")
    piece = read_equation(rest else "")
    is_token = clue.has_labels()
    expect piece.left.all(name => recount(draft.phrases, clue.left, name, is_token) == count)
    expect piece.right.all(name => recount(draft.translations, clue.right, name, is_token) == count)
    counts.add(count)
    pieces.push(piece)
  }

  expect counts.size == pieces.size
  pieces
}

// A step may only count and split what's known by then, and its pieces have to add up to the whole.
fn follow_step(draft: Draft, step: Str, edit known: List<Equation>) {
  (instruction, some(body)) = step.cut('\n') else panic("a step splits nothing")
  clue = read_clue(draft, instruction)
  expect known.has(clue) or clue == all_tokens(draft)
  follow_counts(
    draft,
    clue,
    body,
    if clue.has_labels() { all_tokens(draft) } else { all_labels(draft) },
    edit known,
  )
}

fn follow_counts(
  draft: Draft,
  clue: Equation,
  body: Str,
  everything: Equation,
  edit known: List<Equation>,
) {
  for split in body.replace("\nWithin", "|Within").split('|') {
    lines = split.lines()
    (whole, rows) = match lines[0].strip_prefix("Within ") {
      some(equation) => (read_equation(equation), lines[1..])
      none => (everything, lines[..])
    }

    pieces = read_pieces(draft, clue, rows)
    expect known.has(whole)
    expect pieces.flat_map(piece => piece.left).sorted() == whole.left
    expect pieces.flat_map(piece => piece.right).sorted() == whole.right
    known.retain(equation => equation != whole)
    known.append(pieces)
  }
}

// Whether each run has parts that could mean its tags, going by the equations.
fn Known.fits(self, draft: Draft, phrase: Str, translation: Str, order: [Text]) -> Bool {
  draft.runs(position_of(phrase), position_of(translation), order).all(
    ((parts, tags)) => @equations.all(
      each => parts.count(part => each.left.has(part)) == tags.count(tag => each.right.has(tag))
    )
  )
}

fn Known.orders_text(self) -> Text {
  match @orders {
    [] => "None of them fits."
    [only] => "That leaves the order {only.join(", ")}."
    else => "That leaves {@orders.size} orders."
  }
}

// The step has to list each way to divide a settled phrase that fits, and no other.
fn Known.follow_dividing(edit self, draft: Draft, lines: [Str]) {
  words = lines[0].replace(",", "").words().map(word => "{word}")
  (phrase, translation) = (words[2], words[8])
  expect @equations.has(Equation { left: [phrase], right: [translation] })
  @orders = @orders.filter(order => @fits(draft, phrase, translation, order))
  var written = copy draft
  written.phrases[position_of(phrase)] = draft.forms(position_of(phrase))
  divisions = @orders.map(order => {
    runs = written.runs(position_of(phrase), position_of(translation), order)
    numbers(order.size)
      .filter(at => not runs[at].0.is_empty())
      .map(at => "{order[at]}: {runs[at].0.join("-")}")
      .join(", ")
  })

  expect lines[1..].map(line => "{line}") == Set.of(divisions).keys() + [@orders_text()]
}

// Each entry that's named has to fit just the partner that's named, in the orders that are left.
fn Known.follow_fitting(edit self, draft: Draft, step: Str) {
  (instruction, some(body)) = step.cut('\n') else panic("a step splits nothing")
  expect instruction.ends_with(
    if @orders is [only] { "the order {only.join(", ")}." } else { "each order that's left." }
  )
  for split in body.replace("\nWithin", "|Within").split('|') {
    lines = split.lines()
    (whole, rows) = match lines[0].strip_prefix("Within ") {
      some(equation) => (read_equation(equation), lines[1..])
      none => (all_labels(draft), lines[..])
    }

    entry: Text = rows[0].cut(' ').0
    is_phrase = entry.starts_with("P")
    partners = (if is_phrase { whole.right } else { whole.left }).filter(other => {
      (phrase, translation) = if is_phrase {
        (entry[..], other[..])
      } else {
        (other[..], entry[..])
      }

      @orders.any(order => @fits(draft, phrase, translation, order))
    })

    expect rows[0].starts_with(
      if partners is [only] { "{entry} fits only {only}:" } else { "{entry} fits none:" }
    )
    pieces = rows.map(row => read_equation(row.cut_text(": ").1 else ""))
    expect pieces[0]
      == if is_phrase {
        Equation { left: [entry], right: partners }
      } else {
        Equation { left: partners, right: [entry] }
      }

    expect partners.size <= 1 and pieces.size == partners.size + 1 and @equations.has(whole)
    if not partners.is_empty() {
      expect (pieces[0].left + pieces[1].left).sorted() == whole.left
      expect (pieces[0].right + pieces[1].right).sorted() == whole.right
    }

    @equations.retain(equation => equation != whole)
    @equations.append(pieces)
  }
}

// The run has to be the same in each order that's left. Its counts are then checked as if it were a
// phrase by itself.
fn Known.follow_run(edit self, draft: Draft, step: Str) {
  (instruction, some(body)) = step.cut('\n') else panic("a step splits nothing")
  words = instruction.trim_suffix(".").words().map(word => "{word}")
  (role, phrase, translation) = (words[1], words[4], words[words.size - 1])
  run = instruction.split('"').list()[1].split('-').map(form => part_of(form))
  expect @equations.has(Equation { left: [phrase], right: [translation] })
  expect instruction.ends_with("in the {role} of translation {translation}.")
  tags = draft.filler(position_of(translation), role)
  for order in @orders {
    expect draft.runs(position_of(phrase), position_of(translation), order)[order.find(role)
        else panic("no role")]
      == (run, tags)
  }

  var alone = copy draft
  alone.phrases[position_of(phrase)] = run
  alone.translations[position_of(translation)] = tags
  follow_counts(
    alone,
    Equation { left: [phrase], right: [translation] },
    body,
    all_tokens(draft),
    edit @equations,
  )
}

// Whether one glossary fits the equations and the settled pairs, and one more pair for each open
// phrase in turn.
fn Known.could_hold(self, draft: Draft, order: [Text]) -> Bool {
  runs = @equations.flat_map(each => match (each.has_labels(), each.left, each.right) {
    (false, _, _) => [(each.left, each.right)]
    (true, [phrase], [translation]) =>
      draft.runs(position_of(phrase), position_of(translation), order)
    else => []
  })

  @pairs().all(
    group => group.left.all(
      phrase => group.right.any(
        translation => has_glossary(
          draft.runs(position_of(phrase), position_of(translation), order) + runs,
          Map(),
        )
      )
    )
  )
}

// Each order that's dropped has to fail in the way that the step says.
fn Known.follow_together(edit self, draft: Draft, lines: [Str]) {
  kept = @orders.filter(
    order => lines.has(order.join(", ")) or lines.has("That leaves the order {order.join(", ")}.")
  )
  expect kept.size < @orders.size
    and @orders.all(order => kept.has(order) or not @could_hold(draft, order))
  @orders = kept
  expect lines.last() == @orders_text()[..]
}

fn Known.follow(edit self, draft: Draft, step: Str) {
  if step.starts_with("Divide") { return @follow_dividing(draft, step.lines()) }
  if step.starts_with("The ") { return @follow_run(draft, step) }
  if step.starts_with("Try each order") { return @follow_together(draft, step.lines()) }
  if step.starts_with("Try the open") { return @follow_fitting(draft, step) }
  follow_step(draft, step, edit @equations)
}

fn Known.pairs(self) -> List<Equation> { @equations.filter(equation => equation.has_labels()) }

// `counted` is what was known before the first step that used the order, if there was one.
fn check_conclusion(lines: [Text], all: Known, counted: Known?, has_solution: Bool) {
  known = all.equations
  open = known.filter(equation => equation.has_labels() and equation.left.size > 1)
  if all.orders.is_empty() {
    expect lines == ["No order is left, so nothing fits."]
  } else if known.any(equation => not equation.is_balanced()) {
    expect lines == ["Those can't be matched one to one, so nothing fits."]
  } else if open.is_empty() {
    needs_order = counted is some(earlier) and earlier.pairs() != all.pairs()
    start = if needs_order { "Counting and the order pair" } else { "Counting alone pairs" }
    expect lines == [
      "{start} every phrase{if has_solution { "" } else { ", but no order fits those pairs" }}.",
    ]
  } else {
    start = if counted is none {
      "Counting goes no further, and leaves"
    } else {
      "Counting and the order leave"
    }

    expect lines[0] == "{start} these to the search:"
    expect lines.size == open.size + 1
    expect Set.of(lines[1..].map(line => read_equation(line))) == Set.of(open)
  }
}

pub fn check(draft: Draft, lines: [Text], solutions: [List<Size>]) {
  end = lines.find_where(
    line => ["Those", "Counting", "No order"].any(start => line.starts_with(start))
  ) else panic("the chain has no conclusion")
  var known = Known {
    equations: [all_labels(draft), all_tokens(draft)],
    orders: draft.all_orders(),
  }

  var counted: Known? = none
  starts = numbers(end).filter(at => lines[at][0].is_digit())
  for at, start in starts {
    step = lines[start..(starts.get(at + 1) else end)].join("\n")
    text = step.strip_prefix("{at + 1}. ") else panic("a step is misnumbered")
    if counted is none and not text.starts_with("Count") { counted = known }
    known.follow(draft, text)
  }

  check_conclusion(lines[end..], known, counted, not solutions.is_empty())
  for pairing in solutions {
    expect draft.orders_for(pairing).all(order => known.orders.has(order))
    for equation in known.equations {
      expect equation.is_balanced()
      if equation.has_labels() {
        expect equation.left.map(label => "T{pairing[position_of(label)]}").sorted()
          == equation.right
      }
    }
  }
}
