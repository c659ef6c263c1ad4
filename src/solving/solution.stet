// What counts as a solution.
import ../proving/occurring {
  needs_can_be_met, occurring_together_solves, solutions_occur_together,
}
import ../puzzle/corpus { Corpus }
import ./matching { match_up }
import ./role_order { Order, divides_into }

// `pairing` gives each phrase its translation, and `glossary` gives each part its meaning.
pub data Solution { pairing: List<Size>, glossary: List<Size>, order: Order = [] }

// Each of the numbers below `size` is in the list exactly once.
pub spec fn one_to_one(targets: [Size], size: Int) -> Bool {
  targets.size == size and (every i in 0..size { targets[i] < size }) and every i in 0..size {
    every j in 0..i { targets[i] != targets[j] }
  }
}

// What a pairing or a glossary makes of a number.
pub spec fn image(map: [Size], of: Int) -> Size { map.get(of) else 0 }

// The map turns the left list into the right one, in some order.
pub spec fn maps_onto(map: [Size], left: [Size], right: [Size]) -> Bool {
  (every member in left { member < map.size })
    and is_permutation(left.map(member => image(map, member)), right)
}

// Both maps are one to one, and the glossary turns each phrase's parts into exactly the meanings of
// its translation.
pub spec fn glosses(corpus: Corpus, solution: Solution) -> Bool {
  corpus.phrases.names.size == corpus.translations.names.size
    and one_to_one(solution.pairing, corpus.phrases.entries.size)
    and one_to_one(solution.glossary, corpus.phrases.names.size)
    and every at, parts in corpus.phrases.entries {
      maps_onto(solution.glossary, parts, corpus.translations.entries[solution.pairing[at]])
    }
}

// What the glossary makes of the phrase has a run for each of the translation's roles, in order.
pub spec fn follows_order(
  corpus: Corpus,
  glossary: [Size],
  order: Order,
  phrase: Size,
  translation: Size,
) -> Bool {
  divides_into(
    (corpus.phrases.entries.get(phrase) else []).map(part => image(glossary, part)),
    corpus.fillers_in(order, translation),
  )
}

// One glossary and one order of the roles fit every pair.
pub spec fn solves(corpus: Corpus, solution: Solution) -> Bool {
  glosses(corpus, solution)
    and one_to_one(solution.order, corpus.role_count)
    and every phrase, translation in solution.pairing {
      follows_order(corpus, solution.glossary, solution.order, phrase, translation)
    }
}

pub fn is_one_to_one(targets: [Size], size: Size) -> Bool {
  claim result == one_to_one(targets, size)

  if targets.size != size { return false }
  var is_taken = List.filled(size, false)
  for target in targets {
    if target >= size or is_taken[target] { return false }
    is_taken[target] = true
  }

  true
}

fn translates(glossary: [Size], parts: [Size], meanings: [Size]) -> Bool {
  claim result == maps_onto(glossary, parts, meanings)

  if parts.any(part => part >= glossary.size) { return false }
  glossed = parts.map(part => glossary[part])
  prove identical(glossed, parts.map(part => image(glossary, part)))
  glossed.sorted() == meanings.sorted()
}

fn is_solution(corpus: Corpus, solution: Solution) -> Bool {
  claim result == glosses(corpus, solution)

  part_count = corpus.phrases.names.size
  if part_count != corpus.translations.names.size { return false }
  if not is_one_to_one(solution.pairing, corpus.size()) { return false }
  if not is_one_to_one(solution.glossary, part_count) { return false }
  for at, parts in corpus.phrases.entries {
    meanings = corpus.translations.entries[solution.pairing[at]]
    if not translates(solution.glossary, parts, meanings) { return false }
  }

  true
}

// The translations that these phrases are paired with, in order.
fn partners_of(phrases: [Size], pairing: [Size]) -> List<Size> {
  claim result.is_sorted(), maps_onto(pairing, phrases, result)

  partners = phrases.map(phrase => pairing[phrase])
  prove identical(partners, phrases.map(phrase => image(pairing, phrase)))
  partners.sorted()
}

// Returns the pairing with a glossary that fits it, if there is one, without regard to order. A
// part can only have a meaning that occurs in just the same pairs, and any such meaning will do.
pub fn with_glossary(corpus: Corpus, pairing: [Size]) -> Solution? {
  require pairing.size == corpus.size()
  claim if result is some(found) {
    glosses(corpus, found) and found.pairing == pairing and found.order.is_empty()
  }

  // A pairing that has a glossary is found to have one.
  claim every other: Solution {
    if glosses(corpus, other) and other.pairing == pairing { result is not none }
  }

  parts = corpus.phrases.occurrences()
  meanings = corpus.translations.occurrences()
  needed = parts.map(phrases => partners_of(phrases, pairing))
  prove every other: Solution {
    if glosses(corpus, other) and other.pairing == pairing { is_permutation(needed, meanings) }
  } by {
    solutions_occur_together(corpus, other, parts, meanings)
    needs_can_be_met(other, parts, needed, meanings)
  }

  solution = Solution { pairing, glossary: try match_up(needed, meanings) }
  prove if parts.size == meanings.size and one_to_one(pairing, corpus.size()) {
    glosses(corpus, solution)
  } by {
    occurring_together_solves(corpus, solution, parts, meanings)
  }

  if is_solution(corpus, solution) { solution } else { none }
}
