// Why numbering the parts and meanings neither adds a solution nor loses one. Nothing here runs.
import ../puzzle/corpus { Corpus }
import ../puzzle/puzzle { Puzzle, renaming_keeps_filling }
import ../solving/role_order { Order, divides_into, renaming_keeps_runs }
import ../solving/solution {
  Solution, follows_order, glosses, image, maps_onto, one_to_one, solves,
}
import ./written { Glossary, explains, explains_in_order, fillers_of, fits, forms_in }

spec fn part_number(puzzle: Puzzle, corpus: Corpus, form: Text) -> Size {
  corpus.phrases.number(puzzle.variants.part_name(form))
}

proof fn forms_are_numbered(puzzle: Puzzle, corpus: Corpus) {
  require puzzle.is_numbered_as(corpus)
  claim every form in forms_in(puzzle) { corpus.phrases.names.has(puzzle.variants.part_name(form)) }
  claim every name in corpus.phrases.names {
    any form in forms_in(puzzle) { puzzle.variants.part_name(form) == name }
  }

  claim every phrase in puzzle.phrases {
    every form in phrase.tokens { forms_in(puzzle).has(form) }
  }

  claim every at, phrase in puzzle.phrases {
    identical(
      phrase.tokens.map(form => part_number(puzzle, corpus, form)),
      corpus.phrases.entries[at],
    )
  }
}

spec fn in_words(puzzle: Puzzle, corpus: Corpus, numbers: [Size]) -> Glossary {
  claim every form in forms_in(puzzle) {
    result.meaning(form)
      == corpus.translations.name(image(numbers, part_number(puzzle, corpus, form)))
  }

  forms = forms_in(puzzle)
  meanings =
    forms.map(form => corpus.translations.name(image(numbers, part_number(puzzle, corpus, form))))
  Glossary { forms, meanings }
}

proof fn glossary_in_words(puzzle: Puzzle, corpus: Corpus, solution: Solution) {
  require puzzle.is_numbered_as(corpus), glosses(corpus, solution)
  claim explains(puzzle, solution.pairing, in_words(puzzle, corpus, solution.glossary))

  forms_are_numbered(puzzle, corpus)
  glossary = in_words(puzzle, corpus, solution.glossary)
  prove every a in forms_in(puzzle) {
    every b in forms_in(puzzle) {
      (glossary.meaning(a) == glossary.meaning(b)) == puzzle.variants.are_one_part(a, b)
    }
  } by {
    puzzle.variants.parts_are_as_declared(a, b)
  }

  prove every at, phrase in puzzle.phrases {
    is_permutation(
      phrase.tokens.map(form => glossary.meaning(form)),
      puzzle.translations[solution.pairing[at]].tokens,
    )
  } by {
    glossed = corpus.phrases.entries[at].map(part => image(solution.glossary, part))
    permutation_map(
      glossed,
      corpus.translations.entries[solution.pairing[at]],
      symbol => corpus.translations.name(symbol),
    )
    prove identical(
      phrase.tokens.map(form => glossary.meaning(form)),
      glossed.map(symbol => corpus.translations.name(symbol)),
    )
  }
}

// The numbers that fill each role stand for the tags that do.
proof fn fillers_are_numbered(puzzle: Puzzle, corpus: Corpus, order: Order, translation: Size) {
  require puzzle.is_numbered_as(corpus),
    one_to_one(order, puzzle.roles.size),
    translation < puzzle.translations.size

  spec numbered = corpus.fillers_in(order, translation)
  spec tags = fillers_of(puzzle, puzzle.translations[translation], order)
  claim every at in 0..order.size {
    identical(numbered[at].map(symbol => corpus.translations.name(symbol)), tags[at])
      and identical(tags[at].map(tag => corpus.translations.number(tag)), numbered[at])
  } by {
    entry = puzzle.translations[translation]
    symbols = corpus.translations.entries[translation]
    prove identical(entry.tokens.map(tag => corpus.translations.number(tag)), symbols)
    renaming_keeps_filling(
      symbols,
      entry.roles,
      puzzle.roles[order[at]],
      symbol => corpus.translations.name(symbol),
    )
    renaming_keeps_filling(
      entry.tokens,
      entry.roles,
      puzzle.roles[order[at]],
      tag => corpus.translations.number(tag),
    )
  }
}

proof fn runs_in_words(puzzle: Puzzle, corpus: Corpus, solution: Solution, at: Size) {
  require puzzle.is_numbered_as(corpus), solves(corpus, solution), at < puzzle.phrases.size

  spec glossary = in_words(puzzle, corpus, solution.glossary)
  claim divides_into(
    puzzle.phrases[at].tokens.map(form => glossary.meaning(form)),
    fillers_of(puzzle, puzzle.translations[solution.pairing[at]], solution.order),
  )

  forms_are_numbered(puzzle, corpus)
  fillers_are_numbered(puzzle, corpus, solution.order, solution.pairing[at])
  glossed = corpus.phrases.entries[at].map(part => image(solution.glossary, part))
  renaming_keeps_runs(
    glossed,
    corpus.fillers_in(solution.order, solution.pairing[at]),
    fillers_of(puzzle, puzzle.translations[solution.pairing[at]], solution.order),
    symbol => corpus.translations.name(symbol),
  )
  prove identical(
    puzzle.phrases[at].tokens.map(form => glossary.meaning(form)),
    glossed.map(symbol => corpus.translations.name(symbol)),
  )
}

// A solution of the numbered lists fits the puzzle as it was written, in the same order.
proof fn adds_no_solution(puzzle: Puzzle, corpus: Corpus, solution: Solution) {
  require puzzle.is_numbered_as(corpus), solves(corpus, solution)
  claim any glossary: Glossary {
    explains_in_order(puzzle, solution.pairing, glossary, solution.order)
  }

  glossary_in_words(puzzle, corpus, solution)
  glossary = in_words(puzzle, corpus, solution.glossary)
  prove every at, phrase in puzzle.phrases {
    divides_into(
      phrase.tokens.map(form => glossary.meaning(form)),
      fillers_of(puzzle, puzzle.translations[solution.pairing[at]], solution.order),
    )
  } by {
    runs_in_words(puzzle, corpus, solution, at)
  }
}

// One of the ways in which a part is written.
pub spec fn form_of(puzzle: Puzzle, name: Text) -> Text {
  forms_in(puzzle).first_where(form => puzzle.variants.part_name(form) == name) else ""
}

spec fn in_numbers(puzzle: Puzzle, corpus: Corpus, glossary: Glossary) -> [Size] {
  corpus.phrases.names.map(
    name => corpus.translations.number(glossary.meaning(form_of(puzzle, name)))
  )
}

proof fn phrase_is_translated(
  puzzle: Puzzle,
  corpus: Corpus,
  pairing: [Size],
  glossary: Glossary,
  at: Size,
) {
  require puzzle.is_numbered_as(corpus), explains(puzzle, pairing, glossary), at < pairing.size
  claim maps_onto(
    in_numbers(puzzle, corpus, glossary),
    corpus.phrases.entries[at],
    corpus.translations.entries[pairing[at]],
  )

  claim identical(
    puzzle.phrases[at].tokens
      .map(form => glossary.meaning(form))
      .map(tag => corpus.translations.number(tag)),
    corpus.phrases.entries[at].map(part => image(in_numbers(puzzle, corpus, glossary), part)),
  )

  forms_are_numbered(puzzle, corpus)
  numbers = in_numbers(puzzle, corpus, glossary)
  prove every form in forms_in(puzzle) {
    image(numbers, part_number(puzzle, corpus, form))
      == corpus.translations.number(glossary.meaning(form))
  } by {
    puzzle.variants.parts_are_as_declared(form, form_of(puzzle, puzzle.variants.part_name(form)))
  }

  glossed = puzzle.phrases[at].tokens.map(form => glossary.meaning(form))
  tags = puzzle.translations[pairing[at]].tokens
  permutation_map(glossed, tags, tag => corpus.translations.number(tag))
  prove identical(
    tags.map(tag => corpus.translations.number(tag)),
    corpus.translations.entries[pairing[at]],
  )
  prove identical(
    glossed.map(tag => corpus.translations.number(tag)),
    corpus.phrases.entries[at].map(part => image(numbers, part)),
  )
}

proof fn meanings_differ(puzzle: Puzzle, corpus: Corpus, pairing: [Size], glossary: Glossary) {
  require puzzle.is_numbered_as(corpus), explains(puzzle, pairing, glossary)
  claim in_numbers(puzzle, corpus, glossary).all_distinct(meaning => meaning)
  claim every meaning in in_numbers(puzzle, corpus, glossary) {
    meaning < corpus.translations.names.size
  }

  forms_are_numbered(puzzle, corpus)
  prove every at, phrase in puzzle.phrases {
    every form in phrase.tokens {
      puzzle.translations[pairing[at]].tokens.has(glossary.meaning(form))
    }
  }

  prove every form in forms_in(puzzle) { corpus.translations.names.has(glossary.meaning(form)) }
  names = corpus.phrases.names
  prove every name in names {
    forms_in(puzzle).has(form_of(puzzle, name))
      and puzzle.variants.part_name(form_of(puzzle, name)) == name
  }

  numbers = in_numbers(puzzle, corpus, glossary)
  prove every i in 0..names.size {
    every j in 0..i { numbers[i] != numbers[j] }
  } by {
    puzzle.variants.parts_are_as_declared(form_of(puzzle, names[i]), form_of(puzzle, names[j]))
  }
}

// Each meaning is in some translation, which has a phrase, so there are no more meanings than
// parts.
proof fn every_meaning_has_a_part(corpus: Corpus, pairing: [Size], numbers: [Size]) {
  require one_to_one(pairing, corpus.phrases.entries.size), corpus.translations.uses_every_name()
  require every at, parts in corpus.phrases.entries {
    maps_onto(numbers, parts, corpus.translations.entries[pairing[at]])
  }

  claim corpus.translations.names.size <= numbers.size

  pigeonhole_in_range(pairing, each => each, 0, pairing.size)
  prove every at in 0..pairing.size {
    every meaning in corpus.translations.entries[pairing[at]] { numbers.has(meaning) }
  }

  prove every meanings in corpus.translations.entries {
    every meaning in meanings { numbers.has(meaning) }
  }

  pigeonhole(
    range_list(0, corpus.translations.names.size),
    each => each,
    numbers.map(each => Int(each)),
  )
}

proof fn glossary_in_numbers(
  puzzle: Puzzle,
  corpus: Corpus,
  pairing: [Size],
  glossary: Glossary,
  order: Order,
) {
  require puzzle.is_numbered_as(corpus), explains(puzzle, pairing, glossary)
  claim glosses(corpus, Solution { pairing, glossary: in_numbers(puzzle, corpus, glossary), order })

  numbers = in_numbers(puzzle, corpus, glossary)
  prove every at, parts in corpus.phrases.entries {
    maps_onto(numbers, parts, corpus.translations.entries[pairing[at]])
  } by {
    phrase_is_translated(puzzle, corpus, pairing, glossary, at)
  }

  meanings_differ(puzzle, corpus, pairing, glossary)
  pigeonhole_in_range(numbers, each => each, 0, corpus.translations.names.size)
  every_meaning_has_a_part(corpus, pairing, numbers)
}

proof fn runs_in_numbers(
  puzzle: Puzzle,
  corpus: Corpus,
  pairing: [Size],
  glossary: Glossary,
  order: Order,
  at: Size,
) {
  require puzzle.is_numbered_as(corpus),
    explains_in_order(puzzle, pairing, glossary, order),
    at < pairing.size
  claim follows_order(corpus, in_numbers(puzzle, corpus, glossary), order, at, pairing[at])

  phrase_is_translated(puzzle, corpus, pairing, glossary, at)
  fillers_are_numbered(puzzle, corpus, order, pairing[at])
  renaming_keeps_runs(
    puzzle.phrases[at].tokens.map(form => glossary.meaning(form)),
    fillers_of(puzzle, puzzle.translations[pairing[at]], order),
    corpus.fillers_in(order, pairing[at]),
    tag => corpus.translations.number(tag),
  )
}

// A pairing that fits the puzzle as it was written is a solution of the numbered lists.
proof fn loses_no_solution(puzzle: Puzzle, corpus: Corpus, pairing: [Size]) {
  require puzzle.is_numbered_as(corpus), fits(puzzle, pairing)
  claim any solution: Solution { solves(corpus, solution) and solution.pairing == pairing }

  prove every glossary: Glossary {
    every order: Order {
      if explains_in_order(puzzle, pairing, glossary, order) {
        solves(corpus, Solution { pairing, glossary: in_numbers(puzzle, corpus, glossary), order })
      }
    }
  } by {
    glossary_in_numbers(puzzle, corpus, pairing, glossary, order)
    prove every at in 0..pairing.size {
      follows_order(corpus, in_numbers(puzzle, corpus, glossary), order, at, pairing[at])
    } by {
      runs_in_numbers(puzzle, corpus, pairing, glossary, order, at)
    }
  }
}

pub proof fn keeps_the_solutions(puzzle: Puzzle, corpus: Corpus) {
  require puzzle.is_numbered_as(corpus)
  claim every solution: Solution {
    if solves(corpus, solution) { fits(puzzle, solution.pairing) }
  } by {
    adds_no_solution(puzzle, corpus, solution)
  }

  claim every pairing: List<Size> {
    if fits(puzzle, pairing) {
      any solution: Solution { solves(corpus, solution) and solution.pairing == pairing }
    }
  } by {
    loses_no_solution(puzzle, corpus, pairing)
  }
}
