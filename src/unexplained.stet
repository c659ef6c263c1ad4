// When a puzzle doesn't work, finds the fewest entries to set aside so that the rest does.
import ./choosing { advance, first_choice }
import ./corpus { Side, positions }
import ./deduce { Index, deduce }
import ./puzzle { Puzzle }
import ./search { Budget, search }
import ./solution { with_glossary }

// As many phrases as translations, by their positions in the puzzle.
pub data Selection { phrases: List<Size>, translations: List<Size> }

// Choices of entries to set aside, all equally small. If `is_finished`, there are no others.
pub data Unexplained { choices: List<Selection>, is_finished: Bool }

// Setting up a trial takes about this many of the search's steps for each entry.
const setup_steps = 10

fn others(chosen: [Size], size: Size) -> List<Size> {
  positions(size).filter(at => not chosen.has(at))
}

// The puzzle without these entries. If it has an answer, they have to be whole pairs of that.
pub fn without(puzzle: Puzzle, aside: Selection) -> Puzzle {
  phrases = others(aside.phrases, puzzle.phrases.size)
  translations = match puzzle.answer {
    some(answer) => phrases.map(phrase => answer[phrase])
    none => others(aside.translations, puzzle.translations.size)
  }

  Puzzle {
    phrases: phrases.map(at => puzzle.phrases[at]),
    translations: translations.map(at => puzzle.translations[at]),
    variants: puzzle.variants,
    answer: puzzle.answer.map(_ => positions(phrases.size)),
  }
}

// Whether a glossary fits the intended answer, or any pairing if there's no answer. It's also false
// if the budget runs out first.
pub fn works(puzzle: Puzzle, edit budget: Budget) -> Bool {
  budget.spend(setup_steps * puzzle.phrases.size)
  if puzzle.answer is some(answer) { return with_glossary(puzzle.corpus(), answer) is not none }
  index = Index.of(puzzle.corpus())
  deduction = deduce(index)
  budget.spend(deduction.work)
  not search(index, deduction, 0, edit budget).found.is_empty()
}

// Describes the entries that are left only by how often their symbols occur. Two lists can't be
// paired unless these are equal, which saves trying each choice of one side with each of the other.
fn profile(side: Side, aside: [Size]) -> List<List<Size>> {
  kept = others(aside, side.entries.size)
  var counts = List.filled(side.names.size, Size(0))
  for at in kept {
    for symbol in side.entries[at] { counts[symbol] += 1 }
  }

  kept.map(at => side.entries[at].map(symbol => counts[symbol]).sorted()).sorted()
}

// Groups each choice of `count` entries by the profile that it leaves, or returns none if the
// budget runs out.
fn choices_by_profile(
  side: Side,
  count: Size,
  edit budget: Budget,
) -> Map<List<List<Size>>, List<List<Size>>>? {
  var choices = Map<List<List<Size>>, List<List<Size>>>()
  var chosen = first_choice(count, side.entries.size)
  while not budget.is_spent() {
    budget.spend(setup_steps * side.entries.size)
    choices.get_or_insert(profile(side, chosen), []).push(chosen)
    if not advance(edit chosen, side.entries.size) { return choices }
  }

  none
}

fn setting_aside_pairs(
  puzzle: Puzzle,
  answer: [Size],
  count: Size,
  edit budget: Budget,
) -> Unexplained {
  var choices = List<Selection>(), phrases = first_choice(count, answer.size)
  while not budget.is_spent() {
    aside = Selection { phrases, translations: phrases.map(phrase => answer[phrase]) }
    if works(without(puzzle, aside), edit budget) { choices.push(aside) }
    if not advance(edit phrases, answer.size) { return Unexplained { choices, is_finished: true } }
  }

  Unexplained { choices, is_finished: false }
}

fn setting_aside_entries(puzzle: Puzzle, count: Size, edit budget: Budget) -> Unexplained {
  var result = Unexplained { choices: [], is_finished: false }
  corpus = puzzle.corpus()
  left = choices_by_profile(corpus.phrases, count, edit budget) else return result
  right = choices_by_profile(corpus.translations, count, edit budget) else return result
  for shape, phrase_choices in left {
    translation_choices = right.get(shape) else continue
    for phrases in phrase_choices {
      for translations in translation_choices {
        aside = Selection { phrases, translations }
        if works(without(puzzle, aside), edit budget) { result.choices.push(aside) }
        if budget.is_spent() { return result }
      }
    }
  }

  result.is_finished = true
  result
}

// It sets aside fewer than half of the entries, since any more than that is no typo.
pub fn find(puzzle: Puzzle, edit budget: Budget) -> Unexplained {
  for count in 1..(puzzle.phrases.size + 1) / 2 {
    result = match puzzle.answer {
      some(answer) => setting_aside_pairs(puzzle, answer, count, edit budget)
      none => setting_aside_entries(puzzle, count, edit budget)
    }

    if not result.choices.is_empty() or not result.is_finished { return result }
  }

  Unexplained { choices: [], is_finished: true }
}
