// Proposes a new order for a phrase's parts. Trying each would take too long, so it finds what they
// could mean first.
import ../puzzle/corpus { Side, positions }
import ../puzzle/parse { written_words }
import ../puzzle/puzzle { Entry, Puzzle, in_role }
import ../solving/budget { Budget }
import ../solving/classes { are_balanced, classes_of }
import ../solving/deduce { Index, deduce }
import ../solving/groups { Group }
import ../solving/order_steps { follow_order }
import ../solving/runs { demands_of, fitting_orders }
import ./moves { Move, Pattern, Word }
import ./unexplained { Selection, others, setup_steps, solution_of, without, works }

// A pair that's put back, and the entries that are still set aside.
pub data Trial { pair: (Size, Size), aside: Selection }

// Frees a pair from the order, and ties its entries together by making them the longest. No real
// token is empty.
fn loosened(take puzzle: Puzzle, pair: (Size, Size)) -> Puzzle {
  longest = (puzzle.phrases + puzzle.translations).map(entry => entry.tokens.size).max() else 0
  padding: List<Text> = List.filled(longest + 1, "")
  puzzle.phrases[pair.0].tokens.extend(padding)
  puzzle.translations[pair.1].tokens.extend(padding)
  puzzle.translations[pair.1].roles.clear()
  puzzle
}

// The longest entry, without its padding.
fn loosened_entry(side: Side, size: Size) -> List<Size> {
  (side.entries.max_by(entry => entry.size) else panic("the side is empty"))[..size]
}

fn could_pair(phrase: Entry, translation: Entry) -> Bool {
  not translation.roles.is_empty() and phrase.tokens.size == translation.tokens.size
}

// Gives each meaning the role of a tag that's the same.
fn roles_for(meanings: [Text], translation: Entry) -> List<Text> {
  var unused = Map<Text, Deque<Text>>(), roles = List<Text>()
  for at, tag in translation.tokens {
    unused.get_or_insert(tag, Deque()).push_back(translation.roles[at])
  }

  for meaning in meanings {
    roles.push(unused[meaning].pop_front() else panic("a part has no tag"))
  }

  roles
}

// Finds the positions of each run's parts under one glossary and order, if the parts are the right
// ones. Another glossary, or another use of a repeated tag, may disturb the phrase less.
fn first_runs(puzzle: Puzzle, trial: Trial, edit budget: Budget) -> List<List<Size>>? {
  phrase = puzzle.phrases[trial.pair.0]
  translation = puzzle.translations[trial.pair.1]
  if budget.is_spent() or not could_pair(phrase, translation) { return none }

  rest = without(loosened(copy puzzle, trial.pair), trial.aside)
  solution = try solution_of(rest, edit budget)
  corpus = rest.corpus()
  glossary = Map.of(
    positions(solution.glossary.size),
    part => (corpus.phrases.names[part], corpus.translations.names[solution.glossary[part]]),
  )
  meanings = phrase.tokens.map(form => glossary[puzzle.variants.part_of(form)])
  roles = roles_for(meanings, translation)
  solution.order
    .map(role => in_role(positions(roles.size), roles, puzzle.roles[role]))
    .filter(run => not run.is_empty())
}

// Returns a pattern for each order that may fit, if the phrase goes with this translation. Any
// glossary that fits in that order keeps to the pattern's classes.
fn patterns_of(puzzle: Puzzle, trial: Trial, partner: Size, edit budget: Budget) -> List<Pattern> {
  rest = without(loosened(copy puzzle, (trial.pair.0, partner)), trial.aside)
  index = Index.of(rest.corpus())
  corpus = index.corpus
  budget.spend(setup_steps * corpus.size())
  (orders, pairs, known) = if rest.answer is some(answer) {
    pairs = positions(answer.size).map(at => (at, answer[at]))
    (fitting_orders(corpus, answer, index.orders, edit budget), pairs, List<Group>())
  } else {
    var deduction = deduce(index)
    follow_order(edit deduction, index, edit budget)
    budget.spend(deduction.work)
    if deduction.is_contradiction { return [] }
    pairs = deduction.settled_pairs().map(pair => (pair.left[0], pair.right[0]))
    (deduction.orders, pairs, deduction.symbol_groups())
  }

  roles = puzzle.translations[partner].roles
  parts = loosened_entry(corpus.phrases, roles.size)
  meanings = loosened_entry(corpus.translations, roles.size)
  var patterns = Set<Pattern>()
  for order in orders {
    if budget.is_spent() { break }
    var demands = pairs.flat_map(pair => demands_of(corpus, order, pair.0, pair.1))
    demands.extend(known)
    budget.spend(order.size * corpus.size())
    classes = classes_of(corpus, demands)
    if not are_balanced(classes) { continue }
    needed = meanings.map(meaning => classes.right[meaning])
    patterns.add(Pattern {
      parts: parts.map(part => classes.left[part]),
      runs: order
        .map(role => in_role(needed, roles, puzzle.roles[role]))
        .filter(run => not run.is_empty()),
    })
  }

  patterns.keys()
}

// With no answer, the phrase could also fit by taking another phrase's translation.
fn partners(puzzle: Puzzle, trial: Trial) -> List<Size> {
  (phrase, own) = trial.pair
  rest = if puzzle.answer is none {
    others(trial.aside.translations + [own], puzzle.translations.size)
  } else {
    []
  }

  ([own] + rest).filter(at => could_pair(puzzle.phrases[phrase], puzzle.translations[at]))
}

fn moved(phrase: Entry, move: Move) -> List<Text> { move.map(at => phrase.tokens[at]) }

fn fits_after(puzzle: Puzzle, trial: Trial, move: Move, edit budget: Budget) -> Bool {
  if budget.is_spent() { return false }
  var mended = copy puzzle
  mended.phrases[trial.pair.0].tokens = moved(puzzle.phrases[trial.pair.0], move)
  works(without(mended, trial.aside), edit budget)
}

// What a reordering keeps whole.
type Unit = words | runs

fn move_of(unit: Unit, puzzle: Puzzle, trial: Trial, words: [Word], edit budget: Budget) -> Move? {
  for partner in partners(puzzle, trial) {
    if budget.is_spent() { break }
    patterns = patterns_of(puzzle, trial, partner, edit budget)

    // Words are best moved a run at a time.
    for pattern in patterns {
      if budget.is_spent() { break }
      for each in pattern.run_moves(words, edit budget) {
        if unit == :words and each.cuts_in_words > 0 { break }
        if fits_after(puzzle, trial, each.move, edit budget) { return each.move }
      }
    }

    if unit == :runs { continue }

    // A run that ends inside a word gives an affix to its neighbor, so that's tried last.
    for may_cross in [false, true] {
      for pattern in patterns {
        found = pattern.word_move(
          words,
          may_cross,
          edit budget,
          (move, edit left) => fits_after(puzzle, trial, move, edit left),
        )
        if found is not none { return found }
      }
    }
  }

  none
}

fn words_of(phrase: Entry) -> List<Word> {
  var words = List<Word>(), start: Size = 0
  for parts in written_words(phrase) {
    words.push(List.filled_by(parts.size, at => start + at))
    start += parts.size
  }

  words
}

// Each run was written in one piece, and begins with a word.
fn are_whole(runs: [List<Size>], words: [Word]) -> Bool {
  runs.all(run => run[run.size - 1] - run[0] < run.size and words.any(word => word[0] == run[0]))
}

// Returns a new order for the phrase's parts, or none, for each of its trials. The new orders move
// whole words if that's enough in any trial, and failing that whole runs.
pub fn reordered(
  puzzle: Puzzle,
  phrase: Entry,
  trials: [Trial],
  edit budget: Budget,
) -> List<List<Text>?> {
  firsts = trials.map(trial => first_runs(puzzle, trial, edit budget))
  if firsts.any(runs => runs is not none) {
    words = words_of(phrase)
    for unit in Unit.all {
      found = positions(trials.size).map(at => match firsts[at] {
        some(runs) if are_whole(runs, words) => some(runs.flatten())
        else => move_of(unit, puzzle, trials[at], words, edit budget)
      })

      // A search that was cut short hasn't shown that more has to be broken up.
      if found.any(move => move is not none) or budget.is_spent() {
        return found.map(each => each.map(move => moved(phrase, move)))
      }
    }
  }

  firsts.map(first => first.map(runs => moved(phrase, runs.flatten())))
}
