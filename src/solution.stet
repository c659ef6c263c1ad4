// What counts as a solution.
import ./corpus { Corpus }

// `pairing` gives each phrase its translation, and `glossary` gives each part its meaning.
pub data Solution { pairing: List<Size>, glossary: List<Size> }

// Each of the numbers below `size` is in the list exactly once.
pub spec fn one_to_one(targets: [Size], size: Int) -> Bool {
  targets.size == size and (every i in 0..size { targets[i] < size }) and every i in 0..size {
    every j in 0..i { targets[i] != targets[j] }
  }
}

// Both maps are one to one, and the glossary turns each phrase's parts into exactly the meanings of
// its translation, in some order.
pub spec fn solves(corpus: Corpus, solution: Solution) -> Bool {
  corpus.phrases.names.size == corpus.translations.names.size
    and one_to_one(solution.pairing, corpus.size())
    and one_to_one(solution.glossary, corpus.phrases.names.size)
    and every at, parts in corpus.phrases.entries {
      is_permutation(
        parts.map(part => solution.glossary[part]),
        corpus.translations.entries[solution.pairing[at]],
      )
    }
}

fn is_one_to_one(targets: [Size], size: Size) -> Bool {
  if targets.size != size { return false }
  var is_taken = List.filled(size, false)
  for target in targets {
    if target >= size or is_taken[target] { return false }
    is_taken[target] = true
  }

  true
}

fn is_solution(corpus: Corpus, solution: Solution) -> Bool {
  part_count = corpus.phrases.names.size
  if part_count != corpus.translations.names.size { return false }
  if not is_one_to_one(solution.pairing, corpus.size()) { return false }
  if not is_one_to_one(solution.glossary, part_count) { return false }
  for at, parts in corpus.phrases.entries {
    meanings = corpus.translations.entries[solution.pairing[at]]
    if parts.map(part => solution.glossary[part]).sorted() != meanings.sorted() { return false }
  }

  true
}

// Returns the pairing with a glossary that fits it, if there is one. A part can only have a meaning
// that occurs in just the same pairs, and any such meaning will do.
pub fn with_glossary(corpus: Corpus, pairing: [Size]) -> Solution? {
  require pairing.size == corpus.size()

  var unused = Map<List<Size>, List<Size>>()
  for meaning, translations in corpus.translations.occurrences() {
    unused.get_or_insert(translations, []).push(meaning)
  }

  var glossary = List<Size>()
  for phrases in corpus.phrases.occurrences() {
    edit meanings = unused.get(phrases.map(phrase => pairing[phrase]).sorted()) else return none
    glossary.push(try meanings.pop())
  }

  solution = Solution { pairing, glossary }
  if is_solution(corpus, solution) { solution } else { none }
}
