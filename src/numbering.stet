// Why numbering the parts and meanings neither adds a solution nor loses one. Nothing here runs.
import ./corpus { Corpus }
import ./puzzle { Puzzle }
import ./solution { Solution, image, maps_onto, one_to_one, solves }
import ./written { Glossary, explains, fits, forms_in }

spec fn part_number(puzzle: Puzzle, corpus: Corpus, form: Text) -> Size {
  corpus.phrases.number(puzzle.variants.part_name(form))
}

proof fn forms_are_numbered(puzzle: Puzzle, corpus: Corpus) {
  require puzzle.is_numbered_as(corpus)
  claim every form in forms_in(puzzle) { corpus.phrases.names.has(puzzle.variants.part_name(form)) }
  claim every name in corpus.phrases.names {
    any form in forms_in(puzzle) { puzzle.variants.part_name(form) == name }
  }

  claim every phrase in puzzle.phrases {
    every form in phrase.tokens { forms_in(puzzle).has(form) }
  }

  claim every at, phrase in puzzle.phrases {
    identical(
      phrase.tokens.map(form => part_number(puzzle, corpus, form)),
      corpus.phrases.entries[at],
    )
  }
}

spec fn in_words(puzzle: Puzzle, corpus: Corpus, numbers: [Size]) -> Glossary {
  claim every form in forms_in(puzzle) {
    result.meaning(form)
      == corpus.translations.name(image(numbers, part_number(puzzle, corpus, form)))
  }

  forms = forms_in(puzzle)
  meanings =
    forms.map(form => corpus.translations.name(image(numbers, part_number(puzzle, corpus, form))))
  Glossary { forms, meanings }
}

// A solution of the numbered lists fits the puzzle as it was written.
proof fn adds_no_solution(puzzle: Puzzle, corpus: Corpus, solution: Solution) {
  require puzzle.is_numbered_as(corpus), solves(corpus, solution)
  claim fits(puzzle, solution.pairing)

  forms_are_numbered(puzzle, corpus)
  glossary = in_words(puzzle, corpus, solution.glossary)
  prove every a in forms_in(puzzle) {
    every b in forms_in(puzzle) {
      (glossary.meaning(a) == glossary.meaning(b)) == puzzle.variants.are_one_part(a, b)
    }
  } by {
    puzzle.variants.parts_are_as_declared(a, b)
  }

  prove every at, phrase in puzzle.phrases {
    is_permutation(
      phrase.tokens.map(form => glossary.meaning(form)),
      puzzle.translations[solution.pairing[at]].tokens,
    )
  } by {
    glossed = corpus.phrases.entries[at].map(part => image(solution.glossary, part))
    permutation_map(
      glossed,
      corpus.translations.entries[solution.pairing[at]],
      symbol => corpus.translations.name(symbol),
    )
    prove identical(
      phrase.tokens.map(form => glossary.meaning(form)),
      glossed.map(symbol => corpus.translations.name(symbol)),
    )
  }
}

// One of the ways in which a part is written.
pub spec fn form_of(puzzle: Puzzle, name: Text) -> Text {
  forms_in(puzzle).first_where(form => puzzle.variants.part_name(form) == name) else ""
}

spec fn in_numbers(puzzle: Puzzle, corpus: Corpus, glossary: Glossary) -> [Size] {
  corpus.phrases.names.map(
    name => corpus.translations.number(glossary.meaning(form_of(puzzle, name)))
  )
}

proof fn phrase_is_translated(
  puzzle: Puzzle,
  corpus: Corpus,
  pairing: [Size],
  glossary: Glossary,
  at: Size,
) {
  require puzzle.is_numbered_as(corpus), explains(puzzle, pairing, glossary), at < pairing.size
  claim maps_onto(
    in_numbers(puzzle, corpus, glossary),
    corpus.phrases.entries[at],
    corpus.translations.entries[pairing[at]],
  )

  forms_are_numbered(puzzle, corpus)
  numbers = in_numbers(puzzle, corpus, glossary)
  prove every form in forms_in(puzzle) {
    image(numbers, part_number(puzzle, corpus, form))
      == corpus.translations.number(glossary.meaning(form))
  } by {
    puzzle.variants.parts_are_as_declared(form, form_of(puzzle, puzzle.variants.part_name(form)))
  }

  glossed = puzzle.phrases[at].tokens.map(form => glossary.meaning(form))
  tags = puzzle.translations[pairing[at]].tokens
  permutation_map(glossed, tags, tag => corpus.translations.number(tag))
  prove identical(
    tags.map(tag => corpus.translations.number(tag)),
    corpus.translations.entries[pairing[at]],
  )
  prove identical(
    glossed.map(tag => corpus.translations.number(tag)),
    corpus.phrases.entries[at].map(part => image(numbers, part)),
  )
}

proof fn meanings_differ(puzzle: Puzzle, corpus: Corpus, pairing: [Size], glossary: Glossary) {
  require puzzle.is_numbered_as(corpus), explains(puzzle, pairing, glossary)
  claim in_numbers(puzzle, corpus, glossary).all_distinct(meaning => meaning)
  claim every meaning in in_numbers(puzzle, corpus, glossary) {
    meaning < corpus.translations.names.size
  }

  forms_are_numbered(puzzle, corpus)
  prove every at, phrase in puzzle.phrases {
    every form in phrase.tokens {
      puzzle.translations[pairing[at]].tokens.has(glossary.meaning(form))
    }
  }

  prove every form in forms_in(puzzle) { corpus.translations.names.has(glossary.meaning(form)) }
  names = corpus.phrases.names
  prove every name in names {
    forms_in(puzzle).has(form_of(puzzle, name))
      and puzzle.variants.part_name(form_of(puzzle, name)) == name
  }

  numbers = in_numbers(puzzle, corpus, glossary)
  prove every i in 0..names.size {
    every j in 0..i { numbers[i] != numbers[j] }
  } by {
    puzzle.variants.parts_are_as_declared(form_of(puzzle, names[i]), form_of(puzzle, names[j]))
  }
}

// Each meaning is in some translation, which has a phrase, so there are no more meanings than
// parts.
proof fn every_meaning_has_a_part(corpus: Corpus, pairing: [Size], numbers: [Size]) {
  require one_to_one(pairing, corpus.phrases.entries.size), corpus.translations.uses_every_name()
  require every at, parts in corpus.phrases.entries {
    maps_onto(numbers, parts, corpus.translations.entries[pairing[at]])
  }

  claim corpus.translations.names.size <= numbers.size

  pigeonhole_in_range(pairing, each => each, 0, pairing.size)
  prove every at in 0..pairing.size {
    every meaning in corpus.translations.entries[pairing[at]] { numbers.has(meaning) }
  }

  prove every meanings in corpus.translations.entries {
    every meaning in meanings { numbers.has(meaning) }
  }

  pigeonhole(
    range_list(0, corpus.translations.names.size),
    each => each,
    numbers.map(each => Int(each)),
  )
}

// A pairing that fits the puzzle as it was written is a solution of the numbered lists.
proof fn loses_no_solution(puzzle: Puzzle, corpus: Corpus, pairing: [Size]) {
  require puzzle.is_numbered_as(corpus), fits(puzzle, pairing)
  claim any solution: Solution { solves(corpus, solution) and solution.pairing == pairing }

  prove every glossary: Glossary {
    if explains(puzzle, pairing, glossary) {
      solves(corpus, Solution { pairing, glossary: in_numbers(puzzle, corpus, glossary) })
    }
  } by {
    numbers = in_numbers(puzzle, corpus, glossary)
    prove every at, parts in corpus.phrases.entries {
      maps_onto(numbers, parts, corpus.translations.entries[pairing[at]])
    } by {
      phrase_is_translated(puzzle, corpus, pairing, glossary, at)
    }

    meanings_differ(puzzle, corpus, pairing, glossary)
    pigeonhole_in_range(numbers, each => each, 0, corpus.translations.names.size)
    every_meaning_has_a_part(corpus, pairing, numbers)
  }
}

pub proof fn keeps_the_solutions(puzzle: Puzzle, corpus: Corpus) {
  require puzzle.is_numbered_as(corpus)
  claim every solution: Solution {
    if solves(corpus, solution) { fits(puzzle, solution.pairing) }
  } by {
    adds_no_solution(puzzle, corpus, solution)
  }

  claim every pairing: List<Size> {
    if fits(puzzle, pairing) {
      any solution: Solution { solves(corpus, solution) and solution.pairing == pairing }
    }
  } by {
    loses_no_solution(puzzle, corpus, pairing)
  }
}
