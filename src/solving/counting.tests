import ../testing/helpers { corpus_of }

fn deduced(phrases: Str, translations: Str) -> Deduction {
  deduce(Index.of(corpus_of(phrases, translations)))
}

test "each deduction leads to the next" {
  // Only the repeated part tells one end of this path from the other.
  deduction = deduced("a a, a b, b c, c d, d e", "Y Z, V V, X Y, W X, V W")
  pairs = deduction.facts.map(fact => fact.group).filter(group => group.kind == :entries)
  expect not deduction.is_contradiction and deduction.open_groups().is_empty()
  expect pairs.sorted_by(group => group.left[0]).flat_map(group => group.right) == [1, 4, 3, 2, 0]
}

test "entries that counting can't tell apart stay in one group" {
  expect deduced("a, a b, a c", "X Y, X, X Z").open_groups()
    == [Group { kind: :entries, left: [1, 2], right: [0, 2] }]
}

test "counts that differ are a contradiction, and the last split shows it" {
  deduction = match each(0..3) {
    0 => deduced("a b", "X")
    1 => deduced("a, a", "X, Y")
    else => deduced("a b, a c, d", "X Y, Z W, X")
  }

  expect deduction.is_contradiction
  expect deduction.steps.last() is some(:splitting(_, _, splits))
    and splits.last() is some(pieces)
    and pieces.any(piece => not piece.group.is_balanced())
}
