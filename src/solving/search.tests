import random
import ../puzzle/corpus { positions }
import ../puzzle/parse { parse }
import ../testing/helpers { corpus_of, even_entries, spelled }
import ./counting { deduce }
import ./order_steps { follow_order }

fn searched(
  phrases: Str,
  translations: Str,
  max_rivals: Int = 1000,
  steps: Int = 1_000_000,
) -> Search {
  index = Index.of(corpus_of(phrases, translations))
  var budget = Budget { steps }
  search(index, deduce(index), max_rivals, edit budget)
}

const ring = "a b, b c, c d, d e, e f, f a"

test "a ring of six can be turned and flipped in twelve ways" {
  result = searched(ring, ring)
  expect result.ending == :finished and result.found.size == 12
  expect Set.of(result.found.map(solution => solution.pairing)).size == 12
}

test "only a search can tell a ring from two triangles" {
  result = searched(ring, "a b, b c, c a, d e, e f, f d")
  expect result.ending == :finished and result.found.is_empty() and result.guesses == 6
}

test "the search says why it stopped" {
  enough = searched(ring, ring, max_rivals: 2)
  expect enough.ending == :found_enough and enough.found.size == 3
  expect searched(ring, ring, max_rivals: 11).ending == :finished
  expect searched(ring, ring, steps: 0) == Search { ending: :out_of_steps }
  expect searched(ring, ring, steps: 1) == Search { guesses: 1, ending: :out_of_steps }
}

test "what counting settles needs no steps" {
  result = searched("a, a b", "X Y, X", steps: 0)
  expect result.ending == :finished and result.found.size == 1 and result.guesses == 0
}

// No claim says that a pairing which counting has settled has a glossary, and the search panics if
// it doesn't. These puzzles are too large for the slow solver.
test "the search gets through full-sized puzzles, with a solution or without" (seed: u32) {
  var rng = random.new(seed)
  size = Size(rng.between(7, 16))
  phrases = even_entries(size, 3, edit rng)
  var pairing = positions(size), glossary = positions(size), translations = copy phrases
  rng.shuffle(edit pairing)
  rng.shuffle(edit glossary)
  for at, phrase in phrases { translations[pairing[at]] = phrase }

  left = spelled(phrases, positions(size))
  result = searched(left, spelled(translations, glossary))
  expect result.ending == :finished and result.found.count(each => each.pairing == pairing) == 1
  expect searched(left, spelled(even_entries(size, 3, edit rng), glossary)).ending == :finished
}

// Sixty sentences in mirrored pairs, where each pair has its own nouns. They go through the ways to
// choose two of the roles.
fn mirrored_pairs(roles: [Text]) -> Text {
  choices = positions(roles.size).flat_map(a => positions(a).map(b => (roles[a], roles[b])))
  var phrases = "", translations = ""
  for at in 0..60 {
    (first, second) = choices[at / 2 % choices.size]
    other = at ^ 1
    phrases.add("{at}. p{at} p{other}\n")
    translations.add("{at}. | {first}: m{at} {second}: m{other}\n")
  }

  "[roles]\n{roles.join(" ")}\n[phrases]\n{phrases}[translations]\n{translations}"
}

fn searched_in_order(text: Str) -> Search {
  index = Index.of(parse(text).corpus())
  var budget = Budget { steps: 20_000_000 }, deduction = deduce(index)
  follow_order(edit deduction, index, edit budget)
  search(index, deduction, 3, edit budget)
}

test "one sentence that's out of order is found without trying each way to pair the others" {
  set_time_limit(120s)
  roles: List<Text> = ["a", "b", "c", "d", "e", "f"]
  text = mirrored_pairs(roles[..each(2, 6)])
  expect searched_in_order(text).ending == :found_enough

  (right, wrong) = each(("p30 p31", "p31 p30"), ("m30 a: m31", "m31 a: m30"))
  result = searched_in_order(text.replace(right, wrong))
  expect result.ending == :finished and result.found.is_empty()
}

// Each subject, verb and object of ten triangles of nouns, or of five nouns and three verbs.
fn regular_sentences(is_complete: Bool) -> List<(Int, Int, Int)> {
  var sentences = List<(Int, Int, Int)>()
  for subject in 0..if is_complete { 5 } else { 30 } {
    for object in 0..if is_complete { 5 } else { 30 } {
      if subject == object or not (is_complete or subject / 3 == object / 3) { continue }
      for verb in 0..if is_complete { 3 } else { 1 } { sentences.push((subject, verb, object)) }
    }
  }

  sentences
}

test "sixty sentences that counting can't tell apart are decided, even if one is flipped" {
  flipped = each(-1, 0, 7, 14, 23, 41, 59)
  var phrases = "", translations = ""
  for at, (s, v, o) in regular_sentences(each(false, true)) {
    phrases.add(if at == flipped { "{at}. p{o} p{s} q{v}\n" } else { "{at}. p{s} p{o} q{v}\n" })
    translations.add("{at}. | s: m{s} v: n{v} o: m{o}\n")
  }

  result = searched_in_order("[roles]\ns v o\n[phrases]\n{phrases}[translations]\n{translations}")
  expect (result.ending, result.found.size)
    == if flipped < 0 { (:found_enough, 4) } else { (:finished, 0) }
}
