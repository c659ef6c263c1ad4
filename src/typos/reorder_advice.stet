// Proposes a new order for a phrase's parts. Trying each would take too long, so it finds what they
// could mean first.
import ../puzzle/corpus { positions }
import ../puzzle/parse { written_words }
import ../puzzle/puzzle { Entry, Puzzle }
import ../solving/budget { Budget }
import ./loosened { Loosened, Runs }
import ./moves { Move, Word }
import ./unexplained { Selection, others, without, works }

// A pair that's put back, and the entries that are still set aside.
pub data Trial { pair: (Size, Size), aside: Selection }

fn could_pair(phrase: Entry, translation: Entry) -> Bool {
  not translation.roles.is_empty() and phrase.tokens.size == translation.tokens.size
}

fn first_runs(puzzle: Puzzle, trial: Trial, edit budget: Budget) -> Runs? {
  phrase = puzzle.phrases[trial.pair.0]
  translation = puzzle.translations[trial.pair.1]
  if budget.is_spent() or not could_pair(phrase, translation) { return none }
  Loosened.of(puzzle, trial.aside, trial.pair).solved_runs(edit budget)
}

// With no answer, the phrase could also fit by taking another phrase's translation.
fn partners(puzzle: Puzzle, trial: Trial) -> List<Size> {
  (phrase, own) = trial.pair
  rest = if puzzle.answer is none {
    others(trial.aside.translations + [own], puzzle.translations.size)
  } else {
    []
  }

  ([own] + rest).filter(at => could_pair(puzzle.phrases[phrase], puzzle.translations[at]))
}

fn moved(phrase: Entry, move: Move) -> List<Text> { move.map(at => phrase.tokens[at]) }

fn fits_after(puzzle: Puzzle, trial: Trial, move: Move, edit budget: Budget) -> Bool {
  if budget.is_spent() { return false }
  var mended = copy puzzle
  mended.phrases[trial.pair.0].tokens = moved(puzzle.phrases[trial.pair.0], move)
  works(without(mended, trial.aside), edit budget)
}

// What a reordering keeps whole.
type Unit = words | runs

fn move_of(unit: Unit, puzzle: Puzzle, trial: Trial, words: [Word], edit budget: Budget) -> Move? {
  for partner in partners(puzzle, trial) {
    if budget.is_spent() { break }
    patterns = Loosened.of(puzzle, trial.aside, (trial.pair.0, partner)).patterns(edit budget)

    // Words are best moved a run at a time.
    for pattern in patterns {
      if budget.is_spent() { break }
      for each in pattern.run_moves(words, edit budget) {
        if unit == :words and each.cuts_in_words > 0 { break }
        if fits_after(puzzle, trial, each.move, edit budget) { return each.move }
      }
    }

    if unit == :runs { continue }

    // A run that ends inside a word gives an affix to its neighbor, so that's tried last.
    for may_cross in [false, true] {
      for pattern in patterns {
        found = pattern.word_move(
          words,
          may_cross,
          edit budget,
          (move, edit left) => fits_after(puzzle, trial, move, edit left),
        )
        if found is not none { return found }
      }
    }
  }

  none
}

fn words_of(phrase: Entry) -> List<Word> {
  var words = List<Word>(), start: Size = 0
  for parts in written_words(phrase) {
    words.push(List.filled_by(parts.size, at => start + at))
    start += parts.size
  }

  words
}

// Each run was written in one piece, and begins with a word.
fn are_whole(runs: Runs, words: [Word]) -> Bool {
  runs.all(run => run[run.size - 1] - run[0] < run.size and words.any(word => word[0] == run[0]))
}

// Returns a new order for the phrase's parts, or none, for each of its trials. The new orders move
// whole words if that's enough in any trial, and failing that whole runs.
pub fn reordered(
  puzzle: Puzzle,
  phrase: Entry,
  trials: [Trial],
  edit budget: Budget,
) -> List<List<Text>?> {
  firsts = trials.map(trial => first_runs(puzzle, trial, edit budget))
  if firsts.any(runs => runs is not none) {
    words = words_of(phrase)
    for unit in Unit.all {
      found = positions(trials.size).map(at => match firsts[at] {
        some(runs) if are_whole(runs, words) => some(runs.flatten())
        else => move_of(unit, puzzle, trials[at], words, edit budget)
      })

      // A search that was cut short hasn't shown that more has to be broken up.
      if found.any(move => move is not none) or budget.is_spent() {
        return found.map(each => each.map(move => moved(phrase, move)))
      }
    }
  }

  firsts.map(first => first.map(runs => moved(phrase, runs.flatten())))
}
