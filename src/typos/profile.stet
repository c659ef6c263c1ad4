// Describes a list only by how often its symbols occur. Two lists can't be paired unless their
// profiles are equal, which saves trying each choice of one side with each of the other.
import ../proving/numbering { form_of }
import ../proving/renaming {
  are_shapes, frequencies, frequency, is_profile, keeps_profile, profile_is_unique,
}
import ../proving/written { Glossary, explains, forms_in, is_workable }
import ../puzzle/corpus { Corpus, Side, tally }
import ../puzzle/puzzle { Puzzle }
import ./unexplained { Selection, others, remaining, rest_of }

pub type Profile = List<List<Size>>

spec fn rows_left(side: Side, aside: [Size]) -> [List<Size>] {
  remaining(aside, side.entries.size).map(at => side.entries.get(at) else [])
}

// Setting these entries aside leaves this profile.
pub spec fn leaves(side: Side, aside: [Size], profile: [List<Size>]) -> Bool {
  opaque
  is_profile(profile, rows_left(side, aside))
}

fn shape_of(entry: [Size], counts: [Size]) -> List<Size> {
  claim result.is_sorted(), is_permutation(result, entry.map(symbol => counts.get(symbol) else 0))

  entry.map(symbol => counts[symbol]).sorted()
}

fn in_order(shapes: [List<Size>]) -> Profile {
  claim result.is_sorted(), is_permutation(result, shapes)

  shapes.sorted()
}

// The profile of the entries that aren't set aside.
pub fn profile_of(side: Side, aside: [Size]) -> Profile {
  claim leaves(side, aside, result)

  kept = others(aside, side.entries.size)
  counts = tally(side.entries, kept, side.names.size)
  shapes = kept.map(at => shape_of(side.entries[at], counts))
  spec rows = rows_left(side, aside)
  prove every symbol in 0..counts.size { counts[symbol] == frequency(rows, symbol) }
  prove every row in rows {
    identical(row.map(symbol => counts.get(symbol) else 0), frequencies(rows, row))
  }

  prove are_shapes(shapes, rows)
  in_order(shapes)
}

spec fn parts_in(puzzle: Puzzle) -> [List<Text>] {
  puzzle.phrases.map(phrase => phrase.tokens.map(form => puzzle.variants.part_name(form)))
}

spec fn tags_in(puzzle: Puzzle) -> [List<Text>] {
  puzzle.translations.map(translation => translation.tokens)
}

proof fn fitting_keeps_profile(
  profile: [List<Size>],
  puzzle: Puzzle,
  pairing: [Size],
  glossary: Glossary,
) {
  require explains(puzzle, pairing, glossary), is_profile(profile, tags_in(puzzle))
  claim is_profile(profile, parts_in(puzzle))

  prove every phrase in puzzle.phrases {
    every form in phrase.tokens { forms_in(puzzle).has(form) }
  }

  prove every a in forms_in(puzzle) {
    every b in forms_in(puzzle) {
      (glossary.meaning(a) == glossary.meaning(b))
        == (puzzle.variants.part_name(a) == puzzle.variants.part_name(b))
    }
  } by {
    puzzle.variants.parts_are_as_declared(a, b)
  }

  prove every form in forms_in(puzzle) {
    glossary.meaning(form_of(puzzle, puzzle.variants.part_name(form))) == glossary.meaning(form)
  }

  prove every at, phrase in puzzle.phrases {
    identical(
      parts_in(puzzle)[at].map(name => glossary.meaning(form_of(puzzle, name))),
      phrase.tokens.map(form => glossary.meaning(form)),
    )
  }

  keeps_profile(
    profile,
    parts_in(puzzle),
    tags_in(puzzle),
    pairing,
    name => glossary.meaning(form_of(puzzle, name)),
  )
}

proof fn numbering_keeps_profile(
  profile: [List<Size>],
  side: Side,
  aside: [Size],
  words: [List<Text>],
) {
  require words.size == rows_left(side, aside).size
  require every at, row in rows_left(side, aside) {
    identical(row.map(symbol => side.name(symbol)), words[at])
  }

  claim is_profile(profile, rows_left(side, aside)) == is_profile(profile, words)

  rows = rows_left(side, aside)
  same = range_list(0, rows.size).map(at => Size.of(at) else 0)

  prove every at, row in words { identical(row.map(name => side.number(name)), rows[at]) }

  if is_profile(profile, words) {
    keeps_profile(profile, rows, words, same, symbol => side.name(symbol))
  }

  if is_profile(profile, rows) {
    keeps_profile(profile, words, rows, same, name => side.number(name))
  }
}

// So comparing profiles never rules out a choice that would work.
pub proof fn workable_rests_match(
  puzzle: Puzzle,
  corpus: Corpus,
  aside: Selection,
  left: Profile,
  right: Profile,
) {
  require puzzle.is_numbered_as(corpus), puzzle.answer is none, is_workable(rest_of(puzzle, aside))
  require leaves(corpus.phrases, aside.phrases, left),
    leaves(corpus.translations, aside.translations, right)
  claim left == right

  rest = rest_of(puzzle, aside)
  numbering_keeps_profile(right, corpus.translations, aside.translations, tags_in(rest))
  prove every pairing: List<Size> {
    every glossary: Glossary {
      if explains(rest, pairing, glossary) { is_profile(right, parts_in(rest)) }
    }
  } by {
    fitting_keeps_profile(right, rest, pairing, glossary)
  }

  numbering_keeps_profile(right, corpus.phrases, aside.phrases, parts_in(rest))
  profile_is_unique(left, right, rows_left(corpus.phrases, aside.phrases))
}
