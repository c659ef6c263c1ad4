// Why a glossary can be read off a pairing: it fits just if each part occurs in the same pairs as
// its meaning. Here `parts` and `meanings` list where each one occurs. Nothing here runs.
import ../puzzle/corpus { Corpus, count_in }
import ../solving/solution { Solution, glosses, image, maps_onto, one_to_one }
import ./equal_counts {
  entries_agree, equal_counts_match, mapping_keeps_count, reordering_permutes, rows_agree,
}

// Each part is in each phrase as often as its meaning is in the translation.
proof fn equal_counts_solve(corpus: Corpus, solution: Solution) {
  require corpus.phrases.names.size == corpus.translations.names.size
  require one_to_one(solution.pairing, corpus.size()),
    one_to_one(solution.glossary, corpus.phrases.names.size)
  require rows_agree(
    solution.pairing, solution.glossary, corpus.phrases.entries, corpus.translations.entries,
  )
  claim glosses(corpus, solution)

  prove every at, parts in corpus.phrases.entries {
    maps_onto(solution.glossary, parts, corpus.translations.entries[solution.pairing[at]])
  } by {
    equal_counts_match(solution.glossary, parts, corpus.translations.entries[solution.pairing[at]])
  }
}

// A part's phrases are paired with just the translations that have its meaning.
pub spec fn occur_together(
  solution: Solution,
  parts: [List<Size>],
  meanings: [List<Size>],
) -> Bool {
  every part, phrases in parts {
    maps_onto(solution.pairing, phrases, meanings.get(image(solution.glossary, part)) else [])
  }
}

pub proof fn solutions_occur_together(
  corpus: Corpus,
  solution: Solution,
  parts: [List<Size>],
  meanings: [List<Size>],
) {
  require corpus.phrases.has_occurrences(parts), corpus.translations.has_occurrences(meanings)
  require glosses(corpus, solution)
  claim occur_together(solution, parts, meanings)

  entries_agree(corpus, solution)
  prove every part, phrases in parts {
    maps_onto(solution.pairing, phrases, meanings[solution.glossary[part]])
  } by {
    equal_counts_match(solution.pairing, phrases, meanings[solution.glossary[part]])
  }
}

pub proof fn occurring_together_solves(
  corpus: Corpus,
  solution: Solution,
  parts: [List<Size>],
  meanings: [List<Size>],
) {
  require corpus.phrases.has_occurrences(parts), corpus.translations.has_occurrences(meanings)
  require parts.size == meanings.size, occur_together(solution, parts, meanings)
  require one_to_one(solution.pairing, corpus.size()), one_to_one(solution.glossary, parts.size)
  claim glosses(corpus, solution)

  prove every at in 0..solution.pairing.size {
    every part in 0..parts.size {
      count_in(parts, part, at) == count_in(meanings, solution.glossary[part], solution.pairing[at])
    }
  } by {
    mapping_keeps_count(solution.pairing, parts[part], meanings[solution.glossary[part]], at)
  }

  equal_counts_solve(corpus, solution)
}

// So the meanings that the parts need are just those that there are.
pub proof fn needs_can_be_met(
  solution: Solution,
  parts: [List<Size>],
  needed: [List<Size>],
  meanings: [List<Size>],
) {
  require parts.size == meanings.size,
    needed.size == parts.size,
    one_to_one(solution.glossary, parts.size)
  require occur_together(solution, parts, meanings), every each in meanings { each.is_sorted() }
  require every part, each in needed {
    each.is_sorted() and maps_onto(solution.pairing, parts[part], each)
  }

  claim is_permutation(needed, meanings)

  prove every part, each in needed { identical(each, meanings[solution.glossary[part]]) } by {
    permutation_sorted(each, meanings[solution.glossary[part]], (a, b) => a < b)
  }

  reordering_permutes(solution.glossary, needed, meanings)
}
