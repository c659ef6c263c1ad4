import random
import ../puzzle/parse { parse }
import ../testing/helpers { rising_limits }
import ../testing/model { any_draft, position_of, random_draft, rest_works, smallest_choices }

test "sets aside just the smallest choices that trying every choice finds" {
  has_order = each(false, true)
  var rng = random.new(2), sizes_seen = Set<Int>()
  for _ in 0..600 {
    draft = any_draft(has_order, edit rng)
    if rest_works(draft, (0, 0)) { continue }
    puzzle = parse(draft.file(edit rng))
    var budget = Budget { steps: 10_000_000 }
    result = find(puzzle, edit budget)
    found = result.choices.map(
      aside => (
        aside.phrases.sum(at => 1 << position_of(puzzle.phrases[at].label)),
        aside.translations.sum(at => 1 << position_of(puzzle.translations[at].label)),
      )
    )

    expect result.is_finished and found.sorted() == smallest_choices(draft)
    sizes_seen.add(result.choices.first()?.phrases.size else 0)
  }

  expect sizes_seen == Set.of([0, 1, 2])
}

test "a hunt that's cut short says so, and has only found some of the smallest choices" {
  var rng = random.new(4), partial_seen = Set<Bool>()
  for _ in 0..100 {
    puzzle = parse(random_draft(edit rng).file(edit rng))
    var budget = Budget { steps: 10_000_000 }
    if works(puzzle, edit budget) { continue }
    whole = find(puzzle, edit budget)
    for steps in rising_limits() {
      budget = Budget { steps }
      result = find(puzzle, edit budget)
      if result.is_finished {
        expect result == whole
        break
      }

      expect budget.is_spent() and result.choices.all(aside => whole.choices.has(aside))
      if 0 < result.choices.size < whole.choices.size { partial_seen.add(puzzle.answer is none) }
    }
  }

  // Some hunts stop among their trials, both with an answer and without.
  expect partial_seen.size == 2
}
