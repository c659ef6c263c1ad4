// Chooses the new order to advise for a phrase whose parts are right but out of order.
//
// It first solves the puzzle with the phrase loosened, and offers nothing if that fails. Then it
// moves the largest unit that's enough:
// 1. Words. The solved runs decide if they're whole words already, and otherwise the patterns do.
// 2. Runs. The patterns decide.
// 3. Parts. The solved runs decide, however they break the phrase up.
import ../puzzle/parse { written_words }
import ../puzzle/puzzle { Entry, Puzzle }
import ../solving/budget { Budget }
import ./loosened { Loosened, Runs }
import ./moves { Move, Pattern, Word }
import ./unexplained { Selection, all_but, others, without, works }

// A new order for the parts of this pair's phrase.
pub data Reordering { pair: (Size, Size), parts: List<Text> }

// What a reordering keeps whole, from the best to the worst.
type Unit = words | runs | parts

// The phrase, put back with one of the translations that were set aside.
type Trial {
  pair: (Size, Size),
  still_aside: Selection,
  // It's none if the phrase has the wrong parts for this translation.
  solved_runs: Runs?,
}

fn could_pair(phrase: Entry, translation: Entry) -> Bool {
  not translation.roles.is_empty() and phrase.tokens.size == translation.tokens.size
}

fn Trial.of(puzzle: Puzzle, aside: Selection, pair: (Size, Size), edit budget: Budget) -> Trial {
  claim result.pair == pair

  var trial = Trial { pair, still_aside: all_but(aside, pair), solved_runs: none }
  if not budget.is_spent() and could_pair(puzzle.phrases[pair.0], puzzle.translations[pair.1]) {
    trial.solved_runs = trial.loosened(puzzle, pair.1).solved_runs(edit budget)
  }

  trial
}

fn Trial.loosened(self, puzzle: Puzzle, partner: Size) -> Loosened {
  Loosened.of(puzzle, @still_aside, (@pair.0, partner))
}

// With no answer, the phrase could also fit by taking another phrase's translation.
fn Trial.partners(self, puzzle: Puzzle) -> List<Size> {
  (phrase, own) = @pair
  rest = if puzzle.answer is none {
    others(@still_aside.translations + [own], puzzle.translations.size)
  } else {
    []
  }

  ([own] + rest).filter(at => could_pair(puzzle.phrases[phrase], puzzle.translations[at]))
}

fn moved(phrase: Entry, move: Move) -> List<Text> { move.map(at => phrase.tokens[at]) }

fn Trial.fits_after(self, puzzle: Puzzle, move: Move, edit budget: Budget) -> Bool {
  if budget.is_spent() { return false }
  var mended = copy puzzle
  mended.phrases[@pair.0].tokens = moved(puzzle.phrases[@pair.0], move)
  works(without(mended, @still_aside), edit budget)
}

// Returns the first move of whole runs that fits.
fn Trial.first_run_move(
  self,
  puzzle: Puzzle,
  patterns: [Pattern],
  words: [Word],
  may_cut_words: Bool,
  edit budget: Budget,
) -> Move? {
  for pattern in patterns {
    if budget.is_spent() { break }
    for each in pattern.run_moves(words, edit budget) {
      if each.cuts_in_words > 0 and not may_cut_words { break }
      if @fits_after(puzzle, each.move, edit budget) { return each.move }
    }
  }

  none
}

// Returns the first way to share the words out among the runs that fits.
fn Trial.first_word_move(
  self,
  puzzle: Puzzle,
  patterns: [Pattern],
  words: [Word],
  edit budget: Budget,
) -> Move? {
  // A run that ends inside a word gives an affix to its neighbor, so that's tried last.
  for may_cross in [false, true] {
    for pattern in patterns {
      found = pattern.word_move(
        words,
        may_cross,
        edit budget,
        (move, edit left) => @fits_after(puzzle, move, edit left),
      )
      if found is not none { return found }
    }
  }

  none
}

fn words_of(phrase: Entry) -> List<Word> {
  var words = List<Word>(), start: Size = 0
  for parts in written_words(phrase) {
    words.push(List.filled_by(parts.size, at => start + at))
    start += parts.size
  }

  words
}

// Each run was written in one piece, and begins with a word.
fn are_whole(runs: Runs, words: [Word]) -> Bool {
  runs.all(run => run[run.size - 1] - run[0] < run.size and words.any(word => word[0] == run[0]))
}

fn Trial.moving_words(self, puzzle: Puzzle, words: [Word], edit budget: Budget) -> Move? {
  if @solved_runs is some(runs) and are_whole(runs, words) { return runs.flatten() }
  for partner in @partners(puzzle) {
    if budget.is_spent() { break }
    patterns = @loosened(puzzle, partner).patterns(edit budget)

    // Words are best moved a run at a time.
    found = @first_run_move(puzzle, patterns, words, may_cut_words: false, edit budget)
      else @first_word_move(puzzle, patterns, words, edit budget)
    if found is not none { return found }
  }

  none
}

fn Trial.moving_runs(self, puzzle: Puzzle, words: [Word], edit budget: Budget) -> Move? {
  for partner in @partners(puzzle) {
    if budget.is_spent() { break }
    patterns = @loosened(puzzle, partner).patterns(edit budget)
    found = @first_run_move(puzzle, patterns, words, may_cut_words: true, edit budget)
    if found is not none { return found }
  }

  none
}

fn Trial.moving(self, unit: Unit, puzzle: Puzzle, words: [Word], edit budget: Budget) -> Move? {
  match unit {
    :words => @moving_words(puzzle, words, edit budget)
    :runs => @moving_runs(puzzle, words, edit budget)
    :parts => @solved_runs.map(runs => runs.flatten())
  }
}

// Returns the new orders for a phrase that was set aside, with at most one for each of its `pairs`.
// They all move the same unit, which is the best that's enough for any pair.
pub fn reordered(
  puzzle: Puzzle,
  aside: Selection,
  phrase: Entry,
  pairs: [(Size, Size)],
  edit budget: Budget,
) -> List<Reordering> {
  claim every each in result { pairs.has(each.pair) }

  var trials = List<Trial>(), found = List<Reordering>()
  for pair in pairs { trials.push(Trial.of(puzzle, aside, pair, edit budget)) }
  if trials.all(trial => trial.solved_runs is none) { return [] }

  words = words_of(phrase)
  for unit in Unit.all {
    for trial in trials {
      move = trial.moving(unit, puzzle, words, edit budget) else continue
      found.push(Reordering { pair: trial.pair, parts: moved(phrase, move) })
    }

    // A search that was cut short hasn't shown that more has to be broken up.
    if not found.is_empty() or budget.is_spent() { break }
  }

  found
}
