import random
import ./helpers { rising_limits }
import ./model { Draft, position_of, random_draft, solutions_of }
import ./parse { parse }

// A choice of entries to set aside, as a bit for each phrase and each translation.
type Masks = (Int, Int)

fn has_bit(mask: Int, at: Size) -> Bool { (mask >> at) & 1 == 1 }

fn rest_works(draft: Draft, masks: Masks) -> Bool {
  all = List.filled_by(draft.phrases.size, at => at)
  phrases = all.filter(at => not has_bit(masks.0, at))
  translations = all.filter(at => not has_bit(masks.1, at))
  if draft.answer is some(answer) and phrases.map(at => answer[at]).sorted() != translations {
    return false
  }

  solutions_of(phrases.map(at => draft.phrases[at]), translations.map(at => draft.translations[at]))
    .any(
      pairing => draft.answer.map(
        answer => pairing.map(at => translations[at]) == phrases.map(at => answer[at])
      ) else true
    )
}

fn smallest_choices(draft: Draft) -> List<Masks> {
  size = draft.phrases.size
  for count in 1..size {
    if 2 * count >= size { break }
    masks =
      List.filled_by(1 << size, mask => Int(mask)).filter(mask => u64(mask).count_ones() == count)
    found = masks
      .flat_map(left => masks.map(right => (left, right)))
      .filter(both => rest_works(draft, both))
    if not found.is_empty() { return found }
  }

  []
}

test "sets aside just the smallest choices that trying every choice finds" {
  var rng = random.new(2), sizes_seen = Set<Int>()
  for _ in 0..600 {
    draft = random_draft(edit rng)
    if rest_works(draft, (0, 0)) { continue }
    puzzle = parse(draft.file(edit rng))
    var budget = Budget { steps: 10_000_000 }
    result = find(puzzle, edit budget)
    found = result.choices.map(
      aside => (
        aside.phrases.sum(at => 1 << position_of(puzzle.phrases[at].label)),
        aside.translations.sum(at => 1 << position_of(puzzle.translations[at].label)),
      )
    )

    expect result.is_finished and found.sorted() == smallest_choices(draft)
    sizes_seen.add(result.choices.first()?.phrases.size else 0)
  }

  expect sizes_seen == Set.of([0, 1, 2])
}

test "a hunt that's cut short says so, and has only found some of the smallest choices" {
  var rng = random.new(4), partial_seen = Set<Bool>()
  for _ in 0..100 {
    puzzle = parse(random_draft(edit rng).file(edit rng))
    var budget = Budget { steps: 10_000_000 }
    if works(puzzle, edit budget) { continue }
    whole = find(puzzle, edit budget)
    for steps in rising_limits() {
      budget = Budget { steps }
      result = find(puzzle, edit budget)
      if result.is_finished {
        expect result == whole
        break
      }

      expect budget.is_spent() and result.choices.all(aside => whole.choices.has(aside))
      if 0 < result.choices.size < whole.choices.size { partial_seen.add(puzzle.answer is none) }
    }
  }

  // Some hunts stop among their trials, both with an answer and without.
  expect partial_seen.size == 2
}
