// Runs the hunt for typos, and picks the choices of entries that the report shows.
import ../puzzle/puzzle { Puzzle }
import ../solving/budget { Budget }
import ./advice { advice_lines }
import ./corrections { Suspect, Vocabulary, distinct, vocabulary_of }
import ./unexplained { Selection }

// The likeliest choices of entries to set aside, and how many others were found.
pub data Diagnosis { suspects: List<Suspect>, other_count: Int, is_finished: Bool }

// No fewer entries would do, and a finished hunt only names none if at least half would have to go.
pub spec fn Diagnosis.is_true_of(self, puzzle: Puzzle) -> Bool {
  (every suspect in @suspects { suspect.is_true_of(puzzle) }) and every other: Selection {
    if other.could_be_typos(puzzle) {
      (every suspect in @suspects { suspect.aside.phrases.size <= other.phrases.size })
        and if @is_finished { not @suspects.is_empty() }
    }
  }
}

const max_suspects = 3

spec fn are_among(suspects: [Suspect], choices: [Selection], puzzle: Puzzle) -> Bool {
  every suspect in suspects { choices.has(suspect.aside) and suspect.is_true_of(puzzle) }
}

// A choice's lines of advice, without regard to their order.
fn advice_of(puzzle: Puzzle, suspect: Suspect) -> List<Text> {
  distinct(advice_lines(puzzle, suspect))
}

spec fn have_own_advice(suspects: [Suspect], puzzle: Puzzle) -> Bool {
  every at, suspect in suspects {
    every earlier in 0..at {
      advice_of(puzzle, suspect).is_empty()
        or advice_of(puzzle, suspect) != advice_of(puzzle, suspects[earlier])
    }
  }
}

// Finding the entries may take `limit` steps, and so may trying corrections on them.
pub fn diagnose(puzzle: Puzzle, limit: Size) -> Diagnosis {
  // The entries that aren't set aside fit, and each correction makes its entry fit with them.
  claim result.is_true_of(puzzle)

  // No more than three choices are shown, and no two of them give the same advice.
  claim result.suspects.size <= 3, have_own_advice(result.suspects, puzzle)

  var budget = Budget { steps: limit }
  found = unexplained.find(puzzle, edit budget)
  budget = Budget { steps: limit }
  known = vocabulary_of(puzzle)
  var suspects = List<Suspect>()
  for aside in found.choices { suspects.push(Suspect.of(puzzle, aside, known, edit budget)) }

  best = suspects.map(suspect => suspect.entries_with_typos()).max()
  suspects.retain(suspect => suspect.entries_with_typos() == best)

  // One form of each part is enough here, since its variants would all work alike.
  parts = Vocabulary {
    ..known,
    forms: distinct(known.forms.map(form => puzzle.variants.part_of(form))),
  }

  // A choice that only repeats the advice of another would crowd out one that has more to say.
  var shown = List<Suspect>(), given = Set<List<Text>>()
  for done, edit suspect in suspects {
    invariant are_among(suspects, found.choices, puzzle), are_among(shown, found.choices, puzzle)
    invariant if shown.is_empty() { done == 0 and given.is_empty() }
    invariant have_own_advice(shown, puzzle),
      every each in shown { given.has(advice_of(puzzle, each)) }

    if shown.size == max_suspects { break }
    suspect.look_further(puzzle, parts, edit budget)
    advice = advice_of(puzzle, suspect)
    if advice.is_empty() or not given.has(advice) { shown.push(suspect) }
    given.add(advice)
  }

  other_count = found.choices.size - shown.size
  Diagnosis {
    suspects: shown,
    other_count,
    is_finished: found.is_finished and not budget.is_spent(),
  }
}
