import random
import ../puzzle/parse { parse }
import ../testing/model { Draft, any_draft, fits_again, orders, parts_of }
import ./diagnosis { diagnose }

const example: [u8] = embed "../../examples/unique.txt"

test "a stray letter in any token of the example is found" {
  original = parse(example.utf8_lossy())
  var puzzle = Puzzle { ..original, answer: if each(true, false) { original.answer } else { none } }
  at = Size(each(0..12))
  target: Target = if each(true, false) { :phrase(at) } else { :translation(at) }
  entry = if target is :phrase(_) { puzzle.phrases[at] } else { puzzle.translations[at] }
  for position, token in entry.tokens {
    broken = corrected(
      puzzle,
      Correction { target, change: Edit { from: [token], to: ["{token}q"] } },
      Place { at: position },
    )
    mend = Correction { target, change: Edit { from: ["{token}q"], to: [token] } }
    expect diagnose(broken, 1_000_000).suspects.any(suspect => suspect.typos.has(mend))
  }
}

// The draft keeps the puzzle's positions, and not its labels.
fn draft_of(puzzle: Puzzle) -> Draft {
  Draft {
    phrases: puzzle.phrases.map(entry => parts_of(entry.tokens)),
    translations: puzzle.translations.map(entry => entry.tokens),
    answer: puzzle.answer,
    roles: puzzle.translations.map(entry => entry.roles),
  }
}

// Whether the model can solve the explained entries, along with one more pair that has the target.
fn fits_after(puzzle: Puzzle, aside: Selection, correction: Correction, place: Place) -> Bool {
  masks = (aside.phrases.sum(at => 1 << at), aside.translations.sum(at => 1 << at))
  label = match correction.target {
    :phrase(at) => "P{at}"
    :translation(at) => "T{at}"
  }

  fits_again(draft_of(corrected(puzzle, correction, place)), masks, label)
}

test "each suggestion makes its entry fit with the explained ones" {
  has_order = each(false, true)
  var rng = random.new(3), count = 0
  for _ in 0..800 {
    puzzle = parse(any_draft(has_order, edit rng).file(edit rng))
    var budget = Budget { steps: 1_000_000 }
    if works(puzzle, edit budget) { continue }
    for suspect in diagnose(puzzle, 1_000_000).suspects {
      for correction in suspect.typos + suspect.repairs {
        places = correction.change.places_in(correction.target.entry_in(puzzle), puzzle.roles)
        for place in places.filter(place => correction.place is none or correction.place == place) {
          expect fits_after(puzzle, suspect.aside, correction, place)
        }

        count += 1
      }
    }
  }

  expect count > 100
}

fn arrangements(tokens: [Text]) -> List<List<Text>> {
  orders(tokens.size).map(order => order.map(at => tokens[at]))
}

test "a phrase is reordered just if some order of its parts would make it fit" {
  var rng = random.new(7), count = 0
  for _ in 0..600 {
    puzzle = parse(any_draft(true, edit rng).file(edit rng))
    var budget = Budget { steps: 1_000_000 }
    if works(puzzle, edit budget) { continue }
    for suspect in diagnose(puzzle, 10_000_000).suspects {
      [phrase] = suspect.aside.phrases else continue
      from = puzzle.phrases[phrase].tokens
      if from.size > 4 { continue }
      target = Target.phrase(phrase)
      is_offered =
        suspect.repairs.any(repair => repair.target == target and repair.change.only_reorders())
      if is_offered { count += 1 }
      could_fit = arrangements(from).any(
        to => fits_after(
          puzzle,
          suspect.aside,
          Correction { target, change: Edit { from, to } },
          Place { at: 0 },
        )
      )
      expect is_offered == could_fit
    }
  }

  expect count > 20
}
