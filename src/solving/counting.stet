// Narrows the pairings by one rule. If some parts are known to go with some meanings, a phrase has
// as many of those parts as its translation has of those meanings. In the same way, if some phrases
// are known to go with some translations, a part occurs in them as often as its meaning does.
import ../proving/equal_counts { entries_agree, totals_agree, totals_match }
import ../puzzle/corpus { tally }
import ./deduction { Deduction, Fact }
import ./groups { Counts, Group, Kind }
import ./index { Index }
import ./solution { Solution, solves }

// Counting a true clue gives the same for anything as for its partner.
proof fn clue_totals_agree(index: Index, clue: Group, solution: Solution) {
  require solves(index.corpus, solution), clue.is_true_of(solution)
  claim match clue.kind {
    :symbols => totals_match(solution.pairing, index.parts, index.meanings, clue.left, clue.right)
    :entries => totals_match(
      solution.glossary, index.corpus.phrases.entries, index.corpus.translations.entries, clue.left,
      clue.right,
    )
  }

  entries_agree(index.corpus, solution)
  match clue.kind {
    :symbols => totals_agree(
      solution.glossary, solution.pairing, index.parts, index.meanings, clue.left, clue.right,
    )
    :entries => totals_agree(
      solution.pairing, solution.glossary, index.corpus.phrases.entries,
      index.corpus.translations.entries, clue.left, clue.right,
    )
  }
}

// Counts a clue's symbols in each entry, or each symbol in a clue's entries.
fn counts_of(index: Index, clue: Group) -> Counts {
  claim every solution: Solution {
    if solves(index.corpus, solution) and clue.is_true_of(solution) {
      result.agree(clue.kind.other(), solution)
    }
  } by {
    clue_totals_agree(index, clue, solution)
  }

  match clue.kind {
    :symbols => Counts {
      left: tally(index.parts, clue.left, index.corpus.size()),
      right: tally(index.meanings, clue.right, index.corpus.size()),
    }
    :entries => Counts {
      left: tally(index.corpus.phrases.entries, clue.left, index.parts.size),
      right: tally(index.corpus.translations.entries, clue.right, index.meanings.size),
    }
  }
}

// Splits each group of the other kind by its counts of `clue`.
fn count_clue(edit deduction: Deduction, index: Index, clue: Group) {
  claim every solution: Solution {
    if solves(index.corpus, solution)
        and (old deduction).allows(solution)
        and clue.is_true_of(solution) {
      deduction.allows(solution)
    }
  }

  claim deduction.narrows(old deduction)

  deduction.work += index.corpus.size()
  kind: Kind = if clue.kind == :symbols { :entries } else { :symbols }
  splits = deduction.divide(kind, counts_of(index, clue))
  if not splits.is_empty() { deduction.steps.push(:splitting(clue, :counting, splits)) }
}

// Small clues go first, since a reader can follow them most easily.
fn next_clue(facts: [Fact]) -> Size? {
  at = try facts.find_min_by(fact => (fact.is_used, fact.group.left.size, Int(fact.group.kind)))
  if facts[at].is_used { none } else { at }
}

// Uses each group as a clue, including the new ones, until none is left or one doesn't balance.
pub fn count_all_clues(edit deduction: Deduction, index: Index) {
  claim every solution: Solution {
    if solves(index.corpus, solution) and (old deduction).allows(solution) {
      deduction.allows(solution)
    }
  }

  claim deduction.narrows(old deduction)

  while not deduction.is_contradiction {
    at = next_clue(deduction.facts) else return
    deduction.facts[at].is_used = true
    count_clue(edit deduction, index, deduction.facts[at].group)
  }
}

// Finds all that follows from counting alone.
pub fn deduce(index: Index) -> Deduction {
  // No deduction rules out a real solution.
  claim every solution: Solution {
    if solves(index.corpus, solution) { result.allows(solution) }
  }

  claim result.has_no_repeats()

  entries = index.everything(:entries)
  symbols = index.everything(:symbols)
  var deduction = Deduction {
    facts: [Fact { group: entries, is_used: true }, Fact { group: symbols, is_used: true }],
    orders: index.orders,
  }

  count_clue(edit deduction, index, entries)
  count_clue(edit deduction, index, symbols)
  count_all_clues(edit deduction, index)
  deduction
}
