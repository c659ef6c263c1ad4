// Suggests what went wrong in the unexplained entries. A correction is only suggested once it has
// been tried, and has made its entry fit with all those that were explained.
import ../proving/written { is_workable }
import ../puzzle/puzzle { Entry, Puzzle, Target }
import ../puzzle/variants { Variants }
import ../solving/budget { Budget }
import ./edits { Edit, Place, respellings, rewordings }
import ./reorder_advice { Reordering, reordered }
import ./unexplained { Selection, all_but, putting_back, rest_of, without, works }

// It only has a place if it wouldn't work just anywhere.
pub data Correction { target: Target, change: Edit, place: Place? = none }

// A choice of entries to set aside, and the corrections that would mend them.
pub data Suspect {
  aside: Selection,
  // Slips of spelling.
  typos: List<Correction>,
  // The typos that could stand instead, if the two spellings were declared variants.
  undeclared: List<Correction> = [],
  // New orders for a phrase's parts, and changes to a whole token in entries that have no typo.
  repairs: List<Correction> = [],
}

// The entry at `at` has had this change made to its tokens, and the others are as they were.
spec fn is_edited(entries: [Entry], edited: [Entry], at: Size, change: Edit, place: Place) -> Bool {
  at < entries.size
    and edited.size == entries.size
    and change.turns(entries[at], edited[at], place)
    and every other in 0..entries.size { other == at or edited[other] == entries[other] }
}

spec fn Correction.turns(self, puzzle: Puzzle, mended: Puzzle, place: Place) -> Bool {
  identical(mended.variants, puzzle.variants)
    and mended.roles == puzzle.roles
    and mended.answer == puzzle.answer
    and match @target {
      :phrase(at) => is_edited(puzzle.phrases, mended.phrases, at, @change, place)
        and mended.translations == puzzle.translations
      :translation(at) => is_edited(puzzle.translations, mended.translations, at, @change, place)
        and mended.phrases == puzzle.phrases
    }
}

// Both entries were set aside, and they're a pair of the answer if there is one.
spec fn is_possible_pair(puzzle: Puzzle, aside: Selection, pair: (Size, Size)) -> Bool {
  aside.phrases.has(pair.0) and match puzzle.answer {
    some(answer) => answer.get(pair.0) == pair.1
    none => aside.translations.has(pair.1)
  }
}

// Once it's made there, its entry and a partner fit with all the entries that weren't set aside.
spec fn Correction.mends_at(self, puzzle: Puzzle, aside: Selection, place: Place) -> Bool {
  any mended: Puzzle {
    any pair: (Size, Size) {
      @turns(puzzle, mended, place)
        and is_possible_pair(puzzle, aside, pair)
        and (@target == :phrase(pair.0) or @target == :translation(pair.1))
        and is_workable(rest_of(mended, putting_back(aside, pair)))
    }
  }
}

spec fn Correction.mends(self, puzzle: Puzzle, aside: Selection) -> Bool {
  any place: Place {
    (@place is none or @place == place) and @mends_at(puzzle, aside, place)
  }
}

// Its phrase fits in the same way if it's left as it is, and the two spellings become one part.
spec fn Correction.could_be_variant(self, puzzle: Puzzle, aside: Selection) -> Bool {
  opaque
  @change.from is [written] and @change.to is [usual] and any variants: Variants {
    any pair: (Size, Size) {
      variants.joins(puzzle.variants, written, usual)
        and is_possible_pair(puzzle, aside, pair)
        and @target == :phrase(pair.0)
        and is_workable(rest_of(Puzzle { ..puzzle, variants }, putting_back(aside, pair)))
    }
  }
}

pub spec fn Suspect.is_true_of(self, puzzle: Puzzle) -> Bool {
  @aside.could_be_typos(puzzle)
    and (every typo in @typos { typo.mends(puzzle, @aside) })
    and (every typo in @undeclared { typo.could_be_variant(puzzle, @aside) })
    and every repair in @repairs { repair.mends(puzzle, @aside) }
}

// The tokens that a correction may use.
pub data Vocabulary { forms: List<Text>, meanings: List<Text> }

pub fn distinct(words: [Text]) -> List<Text> { Set.of(words).keys().sorted() }

pub fn Vocabulary.of(puzzle: Puzzle) -> Vocabulary {
  Vocabulary {
    forms: distinct(puzzle.phrases.flat_map(entry => entry.tokens) + puzzle.variants.all_forms()),
    meanings: distinct(puzzle.translations.flat_map(entry => entry.tokens)),
  }
}

// One form of each part is enough for a repair, since its variants would all work alike.
pub fn Vocabulary.without_variants(self, variants: Variants) -> Vocabulary {
  Vocabulary { ..self, forms: distinct(@forms.map(form => variants.part_of(form))) }
}

fn corrected(take puzzle: Puzzle, correction: Correction, place: Place) -> Puzzle {
  claim correction.turns(old puzzle, result, place)

  edit entry = match correction.target {
    :phrase(at) => puzzle.phrases[at]
    :translation(at) => puzzle.translations[at]
  }

  entry = correction.change.applied_to(entry, place)
  puzzle
}

// The phrases and translations that might belong together, among those set aside.
fn possible_pairs(puzzle: Puzzle, aside: Selection) -> List<(Size, Size)> {
  claim every pair in result { is_possible_pair(puzzle, aside, pair) }

  if puzzle.answer is some(answer) { return aside.phrases.map(phrase => (phrase, answer[phrase])) }
  aside.phrases.flat_map(phrase => aside.translations.map(translation => (phrase, translation)))
}

// Advice that makes a role come or go has to name it, as in `drop "object: cat"`. Dropping just the
// tag would leave an empty role, which is refused. Only a correction's place says which role it is.
fn must_name_role(change: Edit, entry: Entry, places: [Place]) -> Bool {
  places.any(place => change.is_whole_role(entry, place))
}

// Tries a correction in each place, and returns it for those in which it makes the pair fit. If
// that's all of them, it's returned once, without a place.
fn tried(
  puzzle: Puzzle,
  aside: Selection,
  pair: (Size, Size),
  candidate: Correction,
  edit budget: Budget,
) -> List<Correction> {
  proved require is_possible_pair(puzzle, aside, pair), candidate.place is none
  proved require candidate.target == :phrase(pair.0) or candidate.target == :translation(pair.1)
  claim every found in result { found.mends(puzzle, aside) }

  entry = candidate.target.entry_in(puzzle)
  var places = candidate.change.places_in(entry, puzzle.roles)

  // With no order, or in a translation with no roles, one place is as good as another.
  if entry.roles.is_empty() and not (puzzle.has_roles() and candidate.target is :phrase(_)) {
    places.truncate(1)
  }

  still_aside = all_but(aside, pair)
  var working = List<Place>()
  for place in places {
    if budget.is_spent() { break }
    if works(without(corrected(copy puzzle, candidate, place), still_aside), edit budget) {
      working.push(place)
    }
  }

  if 0 < working.size == places.size and not must_name_role(candidate.change, entry, working) {
    return [candidate]
  }

  working.map(place => Correction { ..candidate, place })
}

// Tries the proposed edits on both entries of each pair, and returns those that work.
fn corrections(
  puzzle: Puzzle,
  aside: Selection,
  pairs: [(Size, Size)],
  known: Vocabulary,
  propose: fn([Text], [Text]) -> List<Edit>,
  edit budget: Budget,
) -> List<Correction> {
  proved require every pair in pairs { is_possible_pair(puzzle, aside, pair) }
  claim every correction in result { correction.mends(puzzle, aside) }

  var found = List<Correction>()
  for (phrase, translation) in pairs {
    parts = puzzle.phrases[phrase].tokens
    tags = puzzle.translations[translation].tokens

    // Each token may be tried with each known one, so the proposals are paid for before they're
    // made.
    budget.spend(parts.size * known.forms.size + tags.size * known.meanings.size)
    if budget.is_spent() { break }
    to_phrase = propose(parts, known.forms)
    to_translation = propose(tags, known.meanings)
    candidates = to_phrase.map(change => Correction { target: :phrase(phrase), change })
      + to_translation.map(change => Correction { target: :translation(translation), change })
    for candidate in candidates {
      if budget.is_spent() { break }
      for working in tried(puzzle, aside, (phrase, translation), candidate, edit budget) {
        found.push_unique(working)
      }
    }
  }

  found
}

// Tries the right order for each phrase that has the right parts.
fn reorderings(puzzle: Puzzle, aside: Selection, edit budget: Budget) -> List<Correction> {
  claim every correction in result { correction.mends(puzzle, aside) }

  var found = List<Correction>()
  for at in aside.phrases {
    phrase = puzzle.phrases[at]
    pairs = possible_pairs(puzzle, aside).filter(pair => pair.0 == at)
    for Reordering { pair, parts } in reordered(puzzle, aside, phrase, pairs, edit budget) {
      change = Edit { from: phrase.tokens, to: parts }
      candidate = Correction { target: :phrase(at), change }
      for working in tried(puzzle, aside, pair, candidate, edit budget) {
        found.push_unique(working)
      }
    }
  }

  found
}

// One part written for another may be no slip, but a variant that wasn't declared.
fn works_as_variant(
  puzzle: Puzzle,
  aside: Selection,
  typo: Correction,
  edit budget: Budget,
) -> Bool {
  claim if result { typo.could_be_variant(puzzle, aside) }

  (:phrase(at), [written], [usual]) =
    (typo.target, typo.change.from, typo.change.to) else return false
  declared = Puzzle { ..puzzle, variants: puzzle.variants.joining(written, usual) }
  for pair in possible_pairs(puzzle, aside) {
    if budget.is_spent() { break }
    if pair.0 == at and works(without(declared, all_but(aside, pair)), edit budget) { return true }
  }

  false
}

// Only tries the slips of spelling, which are enough to rank the choices by.
pub fn Suspect.of(
  puzzle: Puzzle,
  aside: Selection,
  known: Vocabulary,
  edit budget: Budget,
) -> Suspect {
  claim identical(result.aside, aside)
  claim if aside.could_be_typos(puzzle) { result.is_true_of(puzzle) }

  pairs = possible_pairs(puzzle, aside)
  Suspect { aside, typos: corrections(puzzle, aside, pairs, known, respellings, edit budget) }
}

fn Suspect.has_typo(self, target: Target) -> Bool { @typos.any(typo => typo.target == target) }

pub fn Suspect.entries_with_typos(self) -> Size { Set.of(@typos.map(typo => typo.target)).size }

// Tries what the ranking doesn't need: variants in place of the typos, and repairs.
pub fn Suspect.look_further(edit self, puzzle: Puzzle, parts: Vocabulary, edit budget: Budget) {
  claim identical(@aside, old @aside)
  claim if (old self).is_true_of(puzzle) { @is_true_of(puzzle) }

  for typo in @typos {
    if works_as_variant(puzzle, @aside, typo, edit budget) { @undeclared.push(typo) }
  }

  pairs = possible_pairs(puzzle, @aside)
    .filter(pair => not @has_typo(:phrase(pair.0)) and not @has_typo(:translation(pair.1)))
  @repairs = reorderings(puzzle, @aside, edit budget)
  @repairs.append(corrections(puzzle, @aside, pairs, parts, rewordings, edit budget))
}
