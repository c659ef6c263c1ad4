// When a puzzle doesn't work, finds the fewest entries to set aside so that the rest does.
import ../proving/numbering
import ../proving/written { is_workable }
import ../puzzle/corpus { Side, positions }
import ../puzzle/puzzle { Entry, Puzzle }
import ../solving/budget { Budget }
import ../solving/counting { deduce }
import ../solving/index { Index }
import ../solving/order_steps { follow_order }
import ../solving/role_order { all_orders }
import ../solving/runs { with_first_order }
import ../solving/search { search }
import ../solving/solution { Solution, image }
import ./choosing { advance, comes_before, first_choice, is_choice }
import ./profile { Profile, leaves, profile_of, workable_rests_match }

// As many phrases as translations, by their positions in the puzzle.
pub data Selection { phrases: List<Size>, translations: List<Size> }

// Choices of entries to set aside, all equally small. If `is_finished`, there are no others.
pub data Unexplained { choices: List<Selection>, is_finished: Bool }

// Setting up a trial takes about this many of the search's steps for each entry.
pub const setup_steps = 10

// The positions that aren't chosen, in order.
pub spec fn remaining(chosen: [Size], size: Size) -> [Size] {
  claim result.size <= size, every at in result { at < size }

  range_list(0, size).map(at => Size.of(at) else 0).filter(at => not chosen.has(at))
}

pub spec fn entries_at(entries: [Entry], chosen: [Size]) -> [Entry] {
  chosen.map(at => entries.get(at) else Entry { tokens: [], text: "", label: "" })
}

// What's left of a puzzle. With an answer, each phrase that's left keeps its intended translation.
pub spec fn rest_of(puzzle: Puzzle, aside: Selection) -> Puzzle {
  phrases = remaining(aside.phrases, puzzle.phrases.size)
  translations = match puzzle.answer {
    some(answer) => phrases.map(phrase => image(answer, phrase))
    none => remaining(aside.translations, puzzle.translations.size)
  }

  Puzzle {
    phrases: entries_at(puzzle.phrases, phrases),
    translations: entries_at(puzzle.translations, translations),
    variants: puzzle.variants,
    answer: if puzzle.answer is none { none } else { some(remaining([], phrases.size)) },
    roles: puzzle.roles,
  }
}

// It has `count` entries from each list, which are whole pairs of the answer if there is one.
pub spec fn Selection.has_pairs(self, puzzle: Puzzle, count: Int) -> Bool {
  is_choice(@phrases, count, puzzle.phrases.size) and match puzzle.answer {
    some(answer) => @translations == @phrases.map(phrase => image(answer, phrase))
    none => is_choice(@translations, count, puzzle.translations.size)
  }
}

// All the entries but these `count` of each list fit one glossary and order.
pub spec fn Selection.explains(self, puzzle: Puzzle, count: Int) -> Bool {
  @has_pairs(puzzle, count) and is_workable(rest_of(puzzle, self))
}

// It's a choice of the kind that the hunt looks for: some of the entries, but fewer than half.
pub spec fn Selection.could_be_typos(self, puzzle: Puzzle) -> Bool {
  @explains(puzzle, @phrases.size) and 0 < 2 * @phrases.size < puzzle.phrases.size
}

spec fn has_all(choices: [Selection], puzzle: Puzzle, count: Int) -> Bool {
  every aside: Selection {
    if aside.explains(puzzle, count) { choices.has(aside) }
  }
}

pub fn others(chosen: [Size], size: Size) -> List<Size> {
  claim identical(result, remaining(chosen, size))

  all = positions(size)
  prove identical(all, range_list(0, size).map(at => Size.of(at) else 0))
  all.filter(at => not chosen.has(at))
}

// The puzzle without these entries. If it has an answer, they have to be whole pairs of that.
pub fn without(puzzle: Puzzle, aside: Selection) -> Puzzle {
  claim identical(result, rest_of(puzzle, aside))

  phrases = others(aside.phrases, puzzle.phrases.size)
  translations = match puzzle.answer {
    some(answer) => phrases.map(phrase => answer[phrase])
    none => others(aside.translations, puzzle.translations.size)
  }

  Puzzle {
    phrases: phrases.map(at => puzzle.phrases[at]),
    translations: translations.map(at => puzzle.translations[at]),
    variants: puzzle.variants,
    answer: puzzle.answer.map(_ => positions(phrases.size)),
    roles: puzzle.roles,
  }
}

pub spec fn putting_back(aside: Selection, pair: (Size, Size)) -> Selection {
  Selection {
    phrases: aside.phrases.filter(at => at != pair.0),
    translations: aside.translations.filter(at => at != pair.1),
  }
}

// What's still set aside once this pair is put back.
pub fn all_but(aside: Selection, pair: (Size, Size)) -> Selection {
  claim identical(result, putting_back(aside, pair))

  Selection {
    phrases: aside.phrases.filter(at => at != pair.0),
    translations: aside.translations.filter(at => at != pair.1),
  }
}

// Returns the intended answer if it fits, or any solution if there's no answer. It's also none if
// the budget runs out first.
pub fn solution_of(puzzle: Puzzle, edit budget: Budget) -> Solution? {
  claim if result is not none { is_workable(puzzle) }
  claim if is_workable(puzzle) {
    result is not none or (puzzle.answer is none and budget.steps <= 0)
  }

  budget.spend(setup_steps * puzzle.phrases.size)
  corpus = puzzle.corpus()
  proof numbering.keeps_the_solutions(puzzle, corpus)
  if puzzle.answer is some(answer) {
    return with_first_order(corpus, answer, all_orders(corpus.role_count), edit budget)
  }

  index = Index.of(corpus)
  var deduction = deduce(index)
  follow_order(edit deduction, index, edit budget)
  budget.spend(deduction.work)
  search(index, deduction, 0, edit budget).found.first()
}

pub fn works(puzzle: Puzzle, edit budget: Budget) -> Bool {
  claim if result { is_workable(puzzle) }
  claim if is_workable(puzzle) { result or (puzzle.answer is none and budget.steps <= 0) }

  solution_of(puzzle, edit budget) is not none
}

spec fn are_choices(found: Map<Profile, List<List<Size>>>, count: Size, size: Size) -> Bool {
  every _, choices in found {
    every chosen in choices { is_choice(chosen, count, size) }
  }
}

spec fn is_filed(found: Map<Profile, List<List<Size>>>, side: Side, chosen: List<Size>) -> Bool {
  any shape, choices in found { choices.has(chosen) and leaves(side, chosen, shape) }
}

// Groups each choice of `count` entries by the profile that it leaves, or returns none if the
// budget runs out.
fn choices_by_profile(
  side: Side,
  count: Size,
  edit budget: Budget,
) -> Map<Profile, List<List<Size>>>? {
  claim if result is some(found) { are_choices(found, count, side.entries.size) }
  claim every other: List<Size> {
    if result is some(found) and is_choice(other, count, side.entries.size) {
      is_filed(found, side, other)
    }
  }

  var choices = Map<Profile, List<List<Size>>>()
  var chosen = first_choice(count, side.entries.size)
  while not budget.is_spent() {
    invariant is_choice(chosen, count, side.entries.size),
      are_choices(choices, count, side.entries.size)

    invariant every other: List<Size> {
      if is_choice(other, count, side.entries.size) and comes_before(other, chosen) {
        is_filed(choices, side, other)
      }
    }

    budget.spend(setup_steps * side.entries.size)
    choices.get_or_insert(profile_of(side, chosen), []).push(chosen)
    if not advance(edit chosen, side.entries.size) { return choices }
  }

  none
}

fn setting_aside_pairs(
  puzzle: Puzzle,
  answer: [Size],
  count: Size,
  edit budget: Budget,
) -> Unexplained {
  proved require puzzle.answer == answer
  claim every aside in result.choices { aside.explains(puzzle, count) }
  claim if result.is_finished { has_all(result.choices, puzzle, count) }

  size = puzzle.phrases.size
  var choices = List<Selection>(), phrases = first_choice(count, size)
  while not budget.is_spent() {
    invariant is_choice(phrases, count, size),
      every each in choices { each.explains(puzzle, count) }

    invariant every other: Selection {
      if other.explains(puzzle, count) and comes_before(other.phrases, phrases) {
        choices.has(other)
      }
    }

    aside = Selection { phrases, translations: phrases.map(phrase => answer[phrase]) }
    if works(without(puzzle, aside), edit budget) { choices.push(aside) }
    if not advance(edit phrases, size) { return Unexplained { choices, is_finished: true } }
  }

  Unexplained { choices, is_finished: false }
}

// Of the ways to combine these choices of phrases and of translations, it has all that work.
spec fn Unexplained.has_tried(
  self,
  puzzle: Puzzle,
  left: [List<Size>],
  right: [List<Size>],
) -> Bool {
  every aside: Selection {
    if left.has(aside.phrases)
        and right.has(aside.translations)
        and is_workable(rest_of(puzzle, aside)) {
      @choices.has(aside)
    }
  }
}

fn setting_aside_entries(puzzle: Puzzle, count: Size, edit budget: Budget) -> Unexplained {
  proved require puzzle.answer is none
  claim every aside in result.choices { aside.explains(puzzle, count) }
  claim if result.is_finished { has_all(result.choices, puzzle, count) }

  var found = Unexplained { choices: [], is_finished: false }
  corpus = puzzle.corpus()
  left = choices_by_profile(corpus.phrases, count, edit budget) else return found
  right = choices_by_profile(corpus.translations, count, edit budget) else return found
  for shape, phrase_choices in left {
    invariant every done, choices in left {
      _rest.has(done) or found.has_tried(puzzle, choices, right.get(done) else [])
    }

    invariant not found.is_finished
    invariant every each in found.choices { each.explains(puzzle, count) }

    translation_choices = right.get(shape) else continue
    spec earlier = found.choices
    for row, phrases in phrase_choices {
      invariant every each in earlier { found.choices.has(each) }
      invariant found.has_tried(puzzle, phrase_choices[..row], translation_choices)
      invariant every each in found.choices { each.explains(puzzle, count) }

      for column, translations in translation_choices {
        invariant found.has_tried(puzzle, phrase_choices[..row], translation_choices)
        invariant found.has_tried(puzzle, [phrases], translation_choices[..column])
        invariant every each in found.choices { each.explains(puzzle, count) }

        aside = Selection { phrases, translations }
        if works(without(puzzle, aside), edit budget) { found.choices.push(aside) }
        if budget.is_spent() { return found }
      }
    }
  }

  prove every aside: Selection {
    if aside.explains(puzzle, count) { found.choices.has(aside) }
  } by {
    prove every a, _ in left {
      every b, _ in right {
        if leaves(corpus.phrases, aside.phrases, a)
            and leaves(corpus.translations, aside.translations, b) {
          a == b
        }
      }
    } by {
      workable_rests_match(puzzle, corpus, aside, a, b)
    }

    prove is_filed(left, corpus.phrases, aside.phrases),
      is_filed(right, corpus.translations, aside.translations)
  }

  found.is_finished = true
  found
}

// It sets aside fewer than half of the entries, since any more than that singles none out.
pub fn find(puzzle: Puzzle, edit budget: Budget) -> Unexplained {
  // When entries are called unexplained, all the others do fit one glossary and order.
  claim every aside in result.choices { aside.could_be_typos(puzzle) }

  // No fewer would do, and a hunt that finished has missed no choice of as few.
  claim every other: Selection {
    if other.could_be_typos(puzzle) {
      (every aside in result.choices { aside.phrases.size <= other.phrases.size })
        and if result.is_finished {
          any aside in result.choices { aside == other or aside.phrases.size < other.phrases.size }
        }
    }
  }

  for count in 1..(puzzle.phrases.size + 1) / 2 {
    invariant every other: Selection {
      if other.could_be_typos(puzzle) { count <= other.phrases.size }
    }

    found = match puzzle.answer {
      some(answer) => setting_aside_pairs(puzzle, answer, count, edit budget)
      none => setting_aside_entries(puzzle, count, edit budget)
    }

    if not found.choices.is_empty() or not found.is_finished { return found }
  }

  Unexplained { choices: [], is_finished: true }
}
