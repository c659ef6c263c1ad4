// Finds what follows from guessing that a phrase goes with a translation.
import ./budget { Budget }
import ./counting { count_all_clues }
import ./deduction { Deduction, Fact, groups_of }
import ./groups { Counts, Group, Piece, have_no_repeats }
import ./index { Index }
import ./order_steps { follow_order }
import ./solution { Solution, solves }

// The pieces of a group that's apart from the other facts repeat nothing in them.
proof fn pieces_add_no_repeat(facts: [Fact], whole: Group, pieces: [Piece]) {
  require have_no_repeats(groups_of(facts)), have_no_repeats(pieces.map(piece => piece.group))
  require every fact in facts { whole.is_apart_from(fact.group) }
  require every piece in pieces { piece.group.is_within(whole) }
  claim have_no_repeats(groups_of(facts + pieces.map(piece => Fact { group: piece.group })))
}

// Counts what follows if a phrase of the fact at `open` is paired with one of its translations.
fn assuming(
  index: Index,
  deduction: Deduction,
  open: Size,
  phrase: Size,
  translation: Size,
) -> Deduction {
  require phrase < index.corpus.size()
  proved require open < deduction.facts.size, deduction.facts[open].group.kind == :entries
  claim every solution: Solution {
    if solves(index.corpus, solution)
        and deduction.allows(solution)
        and solution.pairing.get(phrase) == translation {
      result.allows(solution)
    }
  }

  // The guess is kept to, so different guesses lead to different pairings.
  claim result.narrows(deduction)
  claim if deduction.has_no_repeats() and deduction.facts[open].group.left.has(phrase) {
    every other: Size {
      if result.offers(phrase, other) { other == translation }
    }
  }

  size = index.corpus.size()
  guess = Counts { left: marking(phrase, size), right: marking(translation, size) }
  var next = Deduction { facts: copy deduction.facts, orders: copy deduction.orders }
  group = next.facts.remove(open).group
  prove if deduction.has_no_repeats() {
    next.has_no_repeats() and every each in next.facts { group.is_apart_from(each.group) }
  }

  pieces = group.split(guess)
  proof {
    if deduction.has_no_repeats() { pieces_add_no_repeat(next.facts, group, pieces) }
  }

  next.facts.append(pieces.map(piece => Fact { group: piece.group }))
  prove if deduction.has_no_repeats() and group.left.has(phrase) {
    every other: Size {
      if next.offers(phrase, other) { other == translation }
    }
  }

  count_all_clues(edit next, index)
  next
}

// Counts 1 for the chosen entry and 0 for the others.
fn marking(chosen: Size, size: Size) -> List<Size> {
  List.filled_by(size, at => if at == chosen { 1 } else { 0 })
}

// Finds all that follows from a guess.
pub fn guessing(
  index: Index,
  deduction: Deduction,
  open: Size,
  phrase: Size,
  translation: Size,
  edit budget: Budget,
) -> Deduction {
  proved require open < deduction.facts.size, deduction.facts[open].group.kind == :entries
  claim every solution: Solution {
    if solves(index.corpus, solution)
        and deduction.allows(solution)
        and solution.pairing.get(phrase) == translation {
      result.allows(solution)
    }
  }

  claim result.narrows(deduction), phrase < index.corpus.size()
  claim if deduction.has_no_repeats() and deduction.facts[open].group.left.has(phrase) {
    every other: Size {
      if result.offers(phrase, other) { other == translation }
    }
  }

  var next = assuming(index, deduction, open, phrase, translation)
  follow_order(edit next, index, edit budget)
  budget.spend(next.work)
  next
}
