// Follows a printed chain of deductions as a reader would, and recounts each step in the draft.
import ./model { Draft, numbers, position_of }

// Labels of phrases and of translations, or else parts and meanings. Each side is sorted.
type Equation { left: List<Text>, right: List<Text> }

// Reads "ka", "P0, P1" or "{ka, me/mi}".
fn read_names(text: Str) -> List<Text> {
  text.trim_chars(ascii_set("\{}\""))
    .replace("me/mi", "mi")
    .replace(",", "")
    .words()
    .map(name => "{name}")
    .sorted()
}

fn read_equation(text: Str) -> Equation {
  (left, some(right)) = text.replace("can't match", "=").cut_text(" = ") else panic("no equation")
  equation = Equation { left: read_names(left), right: read_names(right) }
  expect text.contains(" = ") == equation.is_balanced()
  equation
}

fn Equation.is_balanced(self) -> Bool { @left.size == @right.size }

fn Equation.has_labels(self) -> Bool { @left.any(name => name.starts_with("P")) }

fn all_labels(draft: Draft) -> Equation {
  all = numbers(draft.phrases.size)
  Equation { left: all.map(at => "P{at}"), right: all.map(at => "T{at}") }
}

fn distinct_tokens(entries: [List<Text>]) -> List<Text> {
  Set.of(entries.flat_map(entry => entry)).keys().sorted()
}

fn all_tokens(draft: Draft) -> Equation {
  Equation { left: distinct_tokens(draft.phrases), right: distinct_tokens(draft.translations) }
}

// Returns the equation that a step's instruction relies on.
fn read_clue(draft: Draft, instruction: Str) -> Equation {
  if instruction.starts_with("Count how often") { return all_labels(draft) }
  if instruction.starts_with("Count the parts") { return all_tokens(draft) }
  (left, right) = if instruction.strip_prefix("Count each part in phrase") is some(rest) {
    rest.trim_suffix(".").replace("s ", " ").cut_text(", and each meaning in translation")
  } else {
    instruction.trim_prefix("Count ")
      .trim_suffix(" in each translation.")
      .cut_text(" in each phrase, and ")
  }

  Equation { left: read_names(left), right: read_names(right else "") }
}

// Counts a token in the clue's entries, or the clue's tokens in an entry.
fn recount(entries: [List<Text>], clue: [Text], name: Str, is_token: Bool) -> Int {
  if is_token {
    return clue.sum(label => entries[position_of(label)].count(each => each == name))
  }

  entries[position_of(name)].count(token => clue.has(token))
}

// Checks rows such as "count 2: P0 = T3", and returns their equations.
fn read_pieces(draft: Draft, clue: Equation, rows: [Str]) -> List<Equation> {
  var pieces = List<Equation>(), counts = Set<Int>()
  for row in rows {
    (digits, rest) = row.trim_prefix("count ").cut_text(": ")
    count = digits.to_int() else panic("no count")
    piece = read_equation(rest else "")
    is_token = clue.has_labels()
    expect piece.left.all(name => recount(draft.phrases, clue.left, name, is_token) == count)
    expect piece.right.all(name => recount(draft.translations, clue.right, name, is_token) == count)
    counts.add(count)
    pieces.push(piece)
  }

  expect counts.size == pieces.size
  pieces
}

// A step may only count and split what's known by then, and its pieces have to add up to the whole.
fn follow_step(draft: Draft, step: Str, edit known: List<Equation>) {
  (instruction, some(body)) = step.cut('\n') else panic("a step splits nothing")
  clue = read_clue(draft, instruction)
  expect known.has(clue) or clue == all_tokens(draft)
  for split in body.replace("\nWithin", "|Within").split('|') {
    lines = split.lines()
    (whole, rows) = match lines[0].strip_prefix("Within ") {
      some(equation) => (read_equation(equation), lines[1..])
      none => (if clue.has_labels() { all_tokens(draft) } else { all_labels(draft) }, lines[..])
    }

    pieces = read_pieces(draft, clue, rows)
    expect known.has(whole)
    expect pieces.flat_map(piece => piece.left).sorted() == whole.left
    expect pieces.flat_map(piece => piece.right).sorted() == whole.right
    known.retain(equation => equation != whole)
    known.append(pieces)
  }
}

fn check_conclusion(lines: [Text], known: [Equation]) {
  open = known.filter(equation => equation.has_labels() and equation.left.size > 1)
  if known.any(equation => not equation.is_balanced()) {
    expect lines == ["Those can't be matched one to one, so nothing fits."]
  } else if open.is_empty() {
    expect lines == ["Counting alone pairs every phrase."]
  } else {
    expect lines[0] == "Counting goes no further, and leaves these to the search:"
    expect lines.size == open.size + 1
    expect Set.of(lines[1..].map(line => read_equation(line))) == Set.of(open)
  }
}

pub fn check(draft: Draft, lines: [Text], solutions: [List<Size>]) {
  end = lines.find_where(line => line.starts_with("Those") or line.starts_with("Counting"))
    else panic("the chain has no conclusion")
  var known: List<Equation> = [all_labels(draft), all_tokens(draft)]
  starts = numbers(end).filter(at => lines[at][0].is_digit())
  for at, start in starts {
    step = lines[start..(starts.get(at + 1) else end)].join("\n")
    follow_step(
      draft,
      step.strip_prefix("{at + 1}. ") else panic("a step is misnumbered"),
      edit known,
    )
  }

  check_conclusion(lines[end..], known)
  for pairing in solutions {
    for equation in known {
      expect equation.is_balanced()
      if equation.has_labels() {
        expect equation.left.map(label => "T{pairing[position_of(label)]}").sorted()
          == equation.right
      }
    }
  }
}
