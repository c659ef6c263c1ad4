// Words the chain of deductions, so that a reader can check each step against the puzzle.
import ../puzzle/corpus { Corpus }
import ../puzzle/puzzle { Puzzle }
import ../solving/deduction { Deduction, Step }
import ../solving/groups { Direction, Group, Piece }
import ../solving/role_order { Order, all_orders }
import ./wording { columns, labels, named, order_text, part_name }

type Writer { puzzle: read Puzzle, corpus: read Corpus }

// Braces show that the order within them isn't known.
fn as_set(names: [Text]) -> Text {
  if names.size == 1 { names[0] } else { "\{{names.join(", ")}}" }
}

fn Writer.sides(self, group: Group) -> (Text, Text) {
  match group.kind {
    :entries => (
      as_set(labels(@puzzle.phrases, group.left)),
      as_set(labels(@puzzle.translations, group.right)),
    )
    :symbols => (
      as_set(group.left.sorted().map(part => part_name(@puzzle, @corpus.phrases.names[part]))),
      as_set(group.right.sorted().map(meaning => @corpus.translations.names[meaning])),
    )
  }
}

fn Writer.equation(self, group: Group) -> Text {
  (left, right) = @sides(group)
  "{left} {if group.is_balanced() { "=" } else { "can't match" }} {right}"
}

fn Writer.is_everything(self, group: Group) -> Bool {
  group.left.size == match group.kind {
    :entries => @corpus.size()
    :symbols => @corpus.phrases.names.size
  }
}

fn Writer.instruction(self, clue: Group) -> Text {
  match (clue.kind, @is_everything(clue)) {
    (:entries, true) => "Count how often each part and each meaning occurs."
    (:symbols, true) => "Count the parts in each phrase, and the meanings in each translation."
    (:entries, false) => {
      phrases = named("phrase", @puzzle.phrases, clue.left)
      translations = named("translation", @puzzle.translations, clue.right)
      "Count each part in {phrases}, and each meaning in {translations}."
    }
    (:symbols, false) => {
      (parts, meanings) = @sides(clue)
      quote = if clue.is_settled() { "\"" } else { "" }
      "Count {quote}{parts}{quote} in each phrase, and {quote}{meanings}{quote} in each translation."
    }
  }
}

fn whole_of(pieces: [Piece]) -> Group {
  Group {
    kind: pieces[0].group.kind,
    left: pieces.flat_map(piece => piece.group.left),
    right: pieces.flat_map(piece => piece.group.right),
  }
}

// Shows the group that was split, and then what became of it.
fn Writer.within(self, whole: Group, rows: [List<Text>]) -> Text {
  if @is_everything(whole) { return columns("       ", rows) }
  "       Within {@equation(whole)}\n{columns("         ", rows)}"
}

// Shows each piece with its count.
fn Writer.split_lines(self, pieces: [Piece]) -> Text {
  @within(whole_of(pieces), pieces.map(piece => ["count {piece.count}:", @equation(piece.group)]))
}

// The first piece is an entry with the only partner that fits it, if any.
fn Writer.fitting_lines(self, pieces: [Piece], direction: Direction) -> Text {
  forced = pieces[0].group
  (phrase, translation) = @sides(forced)
  (entry, partner) = if direction == :from_translations {
    (translation, phrase)
  } else {
    (phrase, translation)
  }

  if not forced.is_balanced() {
    return @within(whole_of(pieces), [["{entry} fits none:", @equation(forced)]])
  }

  @within(whole_of(pieces), [
    ["{entry} fits only {partner}:", @equation(forced)],
    ["that leaves:", @equation(pieces[1].group)],
  ])
}

// The forms that a settled phrase has for each of its roles, in this order.
fn Writer.runs(self, pair: Group, order: Order) -> Map<Size, Text> {
  var forms = copy @puzzle.phrases[pair.left[0]].tokens, runs = Map<Size, Text>()
  for role in order {
    later = forms.split_off(@corpus.fillers[pair.right[0]][role].size)
    run = replace(edit forms, later)
    if not run.is_empty() { runs[role] = run.join("-") }
  }

  runs
}

// Shows them as in "subject: kalu-mi, verb: noru".
fn Writer.runs_text(self, pair: Group, order: Order) -> Text {
  @runs(pair, order).map((role, run) => "{@puzzle.roles[role]}: {run}").join(", ")
}

fn Writer.run_instruction(self, pair: Group, role: Size, order: Order) -> Text {
  (phrase, translation) = @sides(pair)
  name = @puzzle.roles[role]
  "The {name} of phrase {phrase} has to be \"{@runs(pair, order)[role]}\". Count each part in it, and each meaning in the {name} of translation {translation}."
}

// Lists what's been kept, and then says how many orders that leaves.
fn Writer.kept_lines(self, kept: [Text], left: [Order]) -> Text {
  outcome = match left {
    [] => "None of them fits."
    [only] => "That leaves the order {order_text(@puzzle, only)}."
    else => "That leaves {left.size} orders."
  }

  (kept + [outcome]).map(line => "       {line}\n").join("")
}

fn Writer.dividing_text(self, pair: Group, left: [Order]) -> Text {
  (phrase, translation) = @sides(pair)
  "Divide phrase {phrase} among the roles of translation {translation}, in each order that's left. Keep the ways that fit.\n"
    + @kept_lines(Set.of(left.map(order => @runs_text(pair, order))).keys(), left)
}

fn Writer.together_text(self, left: [Order]) -> Text {
  "Try each order that's left. Drop it if the settled pairs then disagree on a part, or if some open phrase fits no translation.\n"
    + @kept_lines(
      if left.size > 1 { left.map(order => order_text(@puzzle, order)) } else { [] },
      left,
    )
}

fn Writer.fitting_instruction(self, orders: [Order]) -> Text {
  how = if orders is [only] {
    "the order {order_text(@puzzle, only)}"
  } else {
    "each order that's left"
  }

  "Try the open phrases on their possible translations, in {how}."
}

// `orders` are those that the earlier steps have left.
fn Writer.step_text(self, step: Step, orders: [Order]) -> Text {
  match step {
    :splitting(clue, :counting, splits) =>
      "{@instruction(clue)}\n" + splits.map(pieces => @split_lines(pieces)).join("")
    :splitting(_, :run(pair, role), splits) => "{@run_instruction(pair, role, orders[0])}\n"
      + splits.map(pieces => @split_lines(pieces)).join("")
    :splitting(_, :fitting(direction), splits) => "{@fitting_instruction(orders)}\n"
      + splits.map(pieces => @fitting_lines(pieces, direction)).join("")
    :dropping_orders(:dividing(pair), kept) => @dividing_text(pair, kept)
    :dropping_orders(:together, kept) => @together_text(kept)
  }
}

fn Writer.conclusion(self, deduction: Deduction, has_solution: Bool) -> Text {
  if deduction.orders.is_empty() { return "  No order is left, so nothing fits.\n" }
  if deduction.is_contradiction {
    return "  Those can't be matched one to one, so nothing fits.\n"
  }

  counted = deduction.steps.find_where(step => step is not :splitting(_, :counting, _))
    else deduction.steps.size
  open = deduction.open_groups().map(group => "       {@equation(group)}\n")
  if not open.is_empty() {
    start = if counted == deduction.steps.size {
      "Counting goes no further, and leaves"
    } else {
      "Counting and the order leave"
    }

    return "  {start} these to the search:\n{open.join("")}"
  }

  needs_order = deduction.steps[counted..].any(
    step => step is :splitting(_, _, splits)
      and splits.any(pieces => pieces[0].group.kind == :entries)
  )
  start = if needs_order { "Counting and the order pair" } else { "Counting alone pairs" }
  "  {start} every phrase{if has_solution { "" } else { ", but no order fits those pairs" }}.\n"
}

pub fn section(puzzle: Puzzle, corpus: Corpus, deduction: Deduction, has_solution: Bool) -> Text {
  writer = Writer { puzzle, corpus }
  var text = "Deductions\n", orders = all_orders(corpus.role_count)
  for at, step in deduction.steps {
    text.add("{"{at + 1}".pad_start(3)}. {writer.step_text(step, orders)}")
    if step is :dropping_orders(_, kept) { orders = kept }
  }

  text + writer.conclusion(deduction, has_solution)
}
