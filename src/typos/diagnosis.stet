// Runs the hunt for typos, and picks the choices of entries that the report shows.
import ../puzzle/puzzle { Puzzle }
import ../solving/budget { Budget }
import ./advice { advice_lines }
import ./corrections { Suspect, Vocabulary, distinct }
import ./unexplained { Selection }

// The likeliest choices of entries to set aside, and how many others were found.
pub data Diagnosis { suspects: List<Suspect>, other_count: Int, is_finished: Bool }

// No fewer entries would do, and a finished hunt only names none if at least half would have to go.
pub spec fn Diagnosis.is_true_of(self, puzzle: Puzzle) -> Bool {
  (every suspect in @suspects { suspect.is_true_of(puzzle) }) and every other: Selection {
    if other.could_be_typos(puzzle) {
      (every suspect in @suspects { suspect.aside.phrases.size <= other.phrases.size })
        and if @is_finished { not @suspects.is_empty() }
    }
  }
}

const max_suspects = 3

spec fn are_among(suspects: [Suspect], choices: [Selection], puzzle: Puzzle) -> Bool {
  every suspect in suspects { choices.has(suspect.aside) and suspect.is_true_of(puzzle) }
}

// Returns the choices in which the most entries have a likely typo.
fn likeliest(
  puzzle: Puzzle,
  choices: [Selection],
  known: Vocabulary,
  edit budget: Budget,
) -> List<Suspect> {
  proved require every aside in choices { aside.could_be_typos(puzzle) }
  claim are_among(result, choices, puzzle), result.is_empty() == choices.is_empty()

  var suspects = List<Suspect>()
  for aside in choices { suspects.push(Suspect.of(puzzle, aside, known, edit budget)) }
  best = suspects.map(suspect => suspect.entries_with_typos()).max()
  suspects.retain(suspect => suspect.entries_with_typos() == best)
  suspects
}

// A choice's lines of advice, without regard to their order.
fn advice_of(puzzle: Puzzle, suspect: Suspect) -> List<Text> {
  distinct(advice_lines(puzzle, suspect))
}

spec fn have_own_advice(suspects: [Suspect], puzzle: Puzzle) -> Bool {
  every at, suspect in suspects {
    every earlier in 0..at {
      advice_of(puzzle, suspect).is_empty()
        or advice_of(puzzle, suspect) != advice_of(puzzle, suspects[earlier])
    }
  }
}

// Works out the rest of each suspect's advice in turn, until there are enough to show. One that
// only repeats another's advice is passed over, or it would crowd out one that has more to say.
fn chosen_to_show(
  puzzle: Puzzle,
  take suspects: List<Suspect>,
  known: Vocabulary,
  edit budget: Budget,
) -> List<Suspect> {
  proved require every suspect in suspects { suspect.is_true_of(puzzle) }
  claim are_among(result, (old suspects).map(suspect => suspect.aside), puzzle)
  claim result.is_empty() == (old suspects).is_empty()
  claim result.size <= max_suspects, have_own_advice(result, puzzle)

  parts = known.without_variants(puzzle.variants)
  var shown = List<Suspect>(), given = Set<List<Text>>()
  for done, edit suspect in suspects {
    invariant if shown.is_empty() { done == 0 and given.is_empty() }
    invariant have_own_advice(shown, puzzle),
      every each in shown { given.has(advice_of(puzzle, each)) }

    if shown.size == max_suspects { break }
    suspect.look_further(puzzle, parts, edit budget)
    advice = advice_of(puzzle, suspect)
    if advice.is_empty() or not given.has(advice) { shown.push(suspect) }
    given.add(advice)
  }

  shown
}

// Finding the entries may take `limit` steps, and so may trying corrections on them.
pub fn diagnose(puzzle: Puzzle, limit: Size) -> Diagnosis {
  // The entries that aren't set aside fit, and each correction makes its entry fit with them.
  claim result.is_true_of(puzzle)

  // No more than three choices are shown, and no two of them give the same advice.
  claim result.suspects.size <= 3, have_own_advice(result.suspects, puzzle)

  var budget = Budget { steps: limit }
  found = unexplained.find(puzzle, edit budget)

  budget = Budget { steps: limit }
  known = Vocabulary.of(puzzle)
  suspects = likeliest(puzzle, found.choices, known, edit budget)
  shown = chosen_to_show(puzzle, suspects, known, edit budget)
  other_count = found.choices.size - shown.size
  Diagnosis {
    suspects: shown,
    other_count,
    is_finished: found.is_finished and not budget.is_spent(),
  }
}
