import random
import ../puzzle/parse { parse }
import ../testing/helpers { rising_limits }
import ../testing/model { careless_draft, random_draft }
import ./corrections { Correction }
import ./unexplained { works }

test "a diagnosis is only finished if a higher limit would change nothing" {
  var rng = random.new(5), stopped_among_corrections = 0
  for _ in 0..60 {
    puzzle = parse(random_draft(edit rng).file(edit rng))
    var budget = Budget { steps: 1_000_000 }
    if works(puzzle, edit budget) { continue }
    whole = diagnose(puzzle, 1_000_000)
    expect whole.is_finished
    for limit in rising_limits() {
      diagnosis = diagnose(puzzle, limit)
      if diagnosis.is_finished {
        expect diagnosis == whole
        break
      }

      budget = Budget { steps: limit }
      if unexplained.find(puzzle, edit budget).is_finished
          and diagnosis.suspects != whole.suspects {
        stopped_among_corrections += 1
      }
    }
  }

  expect stopped_among_corrections > 0
}

fn Suspect.corrections(self) -> (Set<Correction>, Set<Correction>, Set<Correction>) {
  (Set.of(@typos), Set.of(@undeclared), Set.of(@repairs))
}

test "a likeliest choice is only left out if three are shown, or one that is has its advice" {
  has_order = each(false, true)
  var rng = random.new(9), passed_over = 0, without_advice = 0
  for _ in 0..800 {
    puzzle = parse(careless_draft(has_order, edit rng).file(edit rng))
    var budget = Budget { steps: 100_000_000 }
    if works(puzzle, edit budget) { continue }
    known = Vocabulary.of(puzzle)
    forms = distinct(known.forms.map(form => puzzle.variants.part_of(form)))
    all = unexplained.find(puzzle, edit budget).choices.map(aside => {
      var suspect = Suspect.of(puzzle, aside, known, edit budget)
      suspect.look_further(puzzle, Vocabulary { ..known, forms }, edit budget)
      suspect
    })

    best = all.map(suspect => suspect.entries_with_typos()).max()
    likeliest = all.filter(suspect => suspect.entries_with_typos() == best)
    diagnosis = diagnose(puzzle, 10_000_000)
    shown = diagnosis.suspects
    expect shown.size <= 3 and shown.size + diagnosis.other_count == all.size
    expect shown.all(suspect => likeliest.has(suspect))
    for suspect in likeliest {
      has_advice = not (suspect.typos + suspect.repairs).is_empty()
      alike = shown.count(other => other.corrections() == suspect.corrections())
      if has_advice {
        expect alike == 1 or (alike == 0 and shown.size == 3)
        if alike == 1 and not shown.has(suspect) { passed_over += 1 }
      } else {
        expect shown.has(suspect) or shown.size == 3
        if alike > 1 { without_advice += 1 }
      }
    }
  }

  expect passed_over > 0 and without_advice > 0
}
