// Words the chain of deductions, so that a reader can check each step against the puzzle.
import ./corpus { Corpus }
import ./deduce { Deduction, Step }
import ./groups { Group, Piece }
import ./puzzle { Puzzle }
import ./wording { columns, labels, named, part_name }

type Writer { puzzle: read Puzzle, corpus: read Corpus }

// Braces show that the order within them isn't known.
fn as_set(names: [Text]) -> Text {
  if names.size == 1 { names[0] } else { "\{{names.join(", ")}}" }
}

fn Writer.sides(self, group: Group) -> (Text, Text) {
  match group.kind {
    :entries => (
      as_set(labels(@puzzle.phrases, group.left)),
      as_set(labels(@puzzle.translations, group.right)),
    )
    :symbols => (
      as_set(group.left.sorted().map(part => part_name(@puzzle, @corpus.phrases.names[part]))),
      as_set(group.right.sorted().map(meaning => @corpus.translations.names[meaning])),
    )
  }
}

fn Writer.equation(self, group: Group) -> Text {
  (left, right) = @sides(group)
  "{left} {if group.is_balanced() { "=" } else { "can't match" }} {right}"
}

fn Writer.is_everything(self, group: Group) -> Bool {
  group.left.size == match group.kind {
    :entries => @corpus.size()
    :symbols => @corpus.phrases.names.size
  }
}

fn Writer.instruction(self, clue: Group) -> Text {
  match (clue.kind, @is_everything(clue)) {
    (:entries, true) => "Count how often each part and each meaning occurs."
    (:symbols, true) => "Count the parts in each phrase, and the meanings in each translation."
    (:entries, false) => {
      phrases = named("phrase", @puzzle.phrases, clue.left)
      translations = named("translation", @puzzle.translations, clue.right)
      "Count each part in {phrases}, and each meaning in {translations}."
    }
    (:symbols, false) => {
      (parts, meanings) = @sides(clue)
      quote = if clue.is_settled() { "\"" } else { "" }
      "Count {quote}{parts}{quote} in each phrase, and {quote}{meanings}{quote} in each translation."
    }
  }
}

// Shows the group that was split, and then each piece with its count.
fn Writer.split_lines(self, pieces: [Piece]) -> Text {
  whole = Group {
    kind: pieces[0].group.kind,
    left: pieces.flat_map(piece => piece.group.left),
    right: pieces.flat_map(piece => piece.group.right),
  }

  rows: List<List<Text>> = pieces.map(piece => ["count {piece.count}:", @equation(piece.group)])
  if @is_everything(whole) { return columns("       ", rows) }
  "       Within {@equation(whole)}\n{columns("         ", rows)}"
}

fn Writer.step_lines(self, number: Int, step: Step) -> Text {
  splits = step.splits.map(pieces => @split_lines(pieces)).join("")
  "{"{number}".pad_start(3)}. {@instruction(step.clue)}\n{splits}"
}

fn Writer.conclusion(self, deduction: Deduction) -> Text {
  if deduction.is_contradiction {
    return "  Those can't be matched one to one, so nothing fits.\n"
  }

  open = deduction.open_groups().map(group => "       {@equation(group)}\n")
  if open.is_empty() { return "  Counting alone pairs every phrase.\n" }
  "  Counting goes no further, and leaves these to the search:\n{open.join("")}"
}

pub fn section(puzzle: Puzzle, corpus: Corpus, deduction: Deduction) -> Text {
  writer = Writer { puzzle, corpus }
  var text = "Deductions\n"
  for at, step in deduction.steps { text.add(writer.step_lines(at + 1, step)) }
  text + writer.conclusion(deduction)
}
