import random
import ../puzzle/corpus { positions }
import ../testing/helpers { corpus_of, even_entries, rising_limits, spelled }
import ./judge { judge }

// The slow solver's puzzles are so small that a quick look nearly always settles them.
test "a full-sized puzzle has the same safe pairs as a list of all its solutions shows" {
  set_time_limit(120s)
  var rng = random.new(3), seen = Set<Standing>()
  for _ in 0..200 {
    size = Size(rng.between(7, 12))
    entries = even_entries(size, Size(rng.between(2, 3)), edit rng)
    var glossary = positions(size), translations = copy entries
    rng.shuffle(edit glossary)
    rng.shuffle(edit translations)
    index = Index.of(corpus_of(spelled(entries, positions(size)), spelled(translations, glossary)))

    var budget = Budget { steps: 100_000_000 }
    findings = judge(index, none, 1, edit budget)
    first = findings.solution else panic("the puzzle was made to have a solution")
    whole = search(index, findings.deduction, 1_000_000, edit budget)
    expect whole.ending == :finished
    expected = positions(size).map(at => {
      is_shared = whole.found.all(other => other.pairing[at] == first.pairing[at])
      if is_shared { Standing.safe } else { Standing.moved }
    })

    expect standings_of(index, findings, first.pairing, edit budget) == expected
    for steps in rising_limits().first_items(30) {
      var small = Budget { steps }
      for at, standing in standings_of(index, findings, first.pairing, edit small) {
        expect standing == expected[at] or (standing == :unknown and small.is_spent())
        seen.add(standing)
      }
    }
  }

  expect seen.size == 3
}

test "a search that stops before it has ruled out a rival leaves the pair unknown" {
  // It takes more than one guess to tell "g" from "h".
  lists = "g, h, g a b, g b c, g c d, g d e, g e f, g f a, h p q, h q r, h r p, h s t, h t u, h u s"
  index = Index.of(corpus_of(lists, lists))
  var budget = Budget { steps: 1_000_000 }, seen = Set<Standing>()
  findings = judge(index, positions(14), 1, edit budget)
  for steps in rising_limits() {
    budget = Budget { steps }
    standing = standings_of(index, findings, positions(14), edit budget)[0]
    expect standing == :safe or (standing == :unknown and budget.is_spent())
    seen.add(standing)
  }

  expect seen.size == 2
}
