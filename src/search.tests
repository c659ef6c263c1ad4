import random
import ./corpus { positions }
import ./deduce { deduce }
import ./helpers { corpus_of }

fn searched(
  phrases: Str,
  translations: Str,
  max_rivals: Int = 1000,
  steps: Int = 1_000_000,
) -> Search {
  index = Index.of(corpus_of(phrases, translations))
  var budget = Budget { steps }
  search(index, deduce(index), max_rivals, edit budget)
}

const ring = "a b, b c, c d, d e, e f, f a"

test "a ring of six can be turned and flipped in twelve ways" {
  result = searched(ring, ring)
  expect result.ending == :finished and result.found.size == 12
  expect Set.of(result.found.map(solution => solution.pairing)).size == 12
}

test "only a search can tell a ring from two triangles" {
  result = searched(ring, "a b, b c, c a, d e, e f, f d")
  expect result.ending == :finished and result.found.is_empty() and result.guesses == 6
}

test "the search says why it stopped" {
  enough = searched(ring, ring, max_rivals: 2)
  expect enough.ending == :found_enough and enough.found.size == 3
  expect searched(ring, ring, max_rivals: 11).ending == :finished
  expect searched(ring, ring, steps: 0) == Search { ending: :out_of_steps }
  expect searched(ring, ring, steps: 1) == Search { guesses: 1, ending: :out_of_steps }
}

test "what counting settles needs no steps" {
  result = searched("a, a b", "X Y, X", steps: 0)
  expect result.ending == :finished and result.found.size == 1 and result.guesses == 0
}

// Each entry has three symbols and each symbol occurs three times, so counting has little to go on.
fn even_entries(size: Size, edit rng: random.Rng) -> List<List<Size>> {
  var symbols = positions(size) + positions(size) + positions(size)
  rng.shuffle(edit symbols)
  symbols.chunks(3).map(entry => copy entry)
}

fn spelled(entries: [List<Size>], names: [Size]) -> Text {
  entries.map(entry => entry.map(symbol => "s{names[symbol]}").join(" ")).join(", ")
}

// No claim says that a pairing which counting has settled has a glossary, and the search panics if
// it doesn't. These puzzles are too large for the slow solver.
test "the search gets through full-sized puzzles, with a solution or without" (seed: u32) {
  var rng = random.new(seed)
  size = Size(rng.between(7, 16))
  phrases = even_entries(size, edit rng)
  var pairing = positions(size), glossary = positions(size), translations = copy phrases
  rng.shuffle(edit pairing)
  rng.shuffle(edit glossary)
  for at, phrase in phrases { translations[pairing[at]] = phrase }

  left = spelled(phrases, positions(size))
  result = searched(left, spelled(translations, glossary))
  expect result.ending == :finished and result.found.count(each => each.pairing == pairing) == 1
  expect searched(left, spelled(even_entries(size, edit rng), glossary)).ending == :finished
}
