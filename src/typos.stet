// Suggests what went wrong in the unexplained entries. A correction is only suggested once it has
// been tried, and has made its entry fit with all those that were explained.
import ./edits { Edit, respellings, rewordings }
import ./puzzle { Puzzle }
import ./search { Budget }
import ./unexplained { Selection, without, works }

pub type Target = phrase(Size) | translation(Size)
pub data Correction { target: Target, change: Edit }

// `typos` are slips of spelling. `repairs` change a whole token, in entries that have no typo.
pub data Suspect { aside: Selection, typos: List<Correction>, repairs: List<Correction> = [] }

// The likeliest choices of entries to set aside, and how many others were found.
pub data Diagnosis { suspects: List<Suspect>, other_count: Int, is_finished: Bool }

const max_suspects = 3

// The tokens that a correction may use.
type Vocabulary { forms: List<Text>, meanings: List<Text> }

fn distinct(words: [Text]) -> List<Text> { Set.of(words).keys().sorted() }

fn vocabulary_of(puzzle: Puzzle) -> Vocabulary {
  Vocabulary {
    forms: distinct(puzzle.phrases.flat_map(entry => entry.tokens) + puzzle.variants.all_forms()),
    meanings: distinct(puzzle.translations.flat_map(entry => entry.tokens)),
  }
}

fn corrected(take puzzle: Puzzle, correction: Correction) -> Puzzle {
  edit entry = match correction.target {
    :phrase(at) => puzzle.phrases[at]
    :translation(at) => puzzle.translations[at]
  }

  entry.tokens = correction.change.applied_to(entry.tokens)
  puzzle
}

// The phrases and translations that might belong together, among those set aside.
fn possible_pairs(puzzle: Puzzle, aside: Selection) -> List<(Size, Size)> {
  if puzzle.answer is some(answer) { return aside.phrases.map(phrase => (phrase, answer[phrase])) }
  aside.phrases.flat_map(phrase => aside.translations.map(translation => (phrase, translation)))
}

// Tries the proposed edits on both entries of each pair, and returns those that work.
fn corrections(
  puzzle: Puzzle,
  aside: Selection,
  pairs: [(Size, Size)],
  known: Vocabulary,
  propose: fn([Text], [Text]) -> List<Edit>,
  edit budget: Budget,
) -> List<Correction> {
  var found = List<Correction>()
  for (phrase, translation) in pairs {
    if budget.is_spent() { break }
    still_aside = Selection {
      phrases: aside.phrases.filter(at => at != phrase),
      translations: aside.translations.filter(at => at != translation),
    }

    budget.spend(known.forms.size + known.meanings.size)
    to_phrase = propose(puzzle.phrases[phrase].tokens, known.forms)
    to_translation = propose(puzzle.translations[translation].tokens, known.meanings)
    candidates = to_phrase.map(change => Correction { target: :phrase(phrase), change })
      + to_translation.map(change => Correction { target: :translation(translation), change })
    for candidate in candidates {
      if budget.is_spent() { break }
      if works(without(corrected(copy puzzle, candidate), still_aside), edit budget) {
        found.push_unique(candidate)
      }
    }
  }

  found
}

fn Suspect.has_typo(self, target: Target) -> Bool { @typos.any(typo => typo.target == target) }

fn Suspect.entries_with_typos(self) -> Size { Set.of(@typos.map(typo => typo.target)).size }

// Finding the entries may take `limit` steps, and so may trying corrections on them.
pub fn diagnose(puzzle: Puzzle, limit: Size) -> Diagnosis {
  var budget = Budget { steps: limit }
  found = unexplained.find(puzzle, edit budget)
  budget = Budget { steps: limit }
  known = vocabulary_of(puzzle)
  var suspects = List<Suspect>()
  for aside in found.choices {
    typos =
      corrections(puzzle, aside, possible_pairs(puzzle, aside), known, respellings, edit budget)
    suspects.push(Suspect { aside, typos })
  }

  best = suspects.map(suspect => suspect.entries_with_typos()).max()
  suspects.retain(suspect => suspect.entries_with_typos() == best)
  suspects.truncate(max_suspects)

  // One form of each part is enough here, since its variants would all work alike.
  parts = Vocabulary {
    ..known,
    forms: distinct(known.forms.map(form => puzzle.variants.part_of(form))),
  }

  for edit suspect in suspects {
    pairs = possible_pairs(puzzle, suspect.aside).filter(
      pair => not suspect.has_typo(:phrase(pair.0)) and not suspect.has_typo(:translation(pair.1))
    )
    suspect.repairs = corrections(puzzle, suspect.aside, pairs, parts, rewordings, edit budget)
  }

  other_count = found.choices.size - suspects.size
  Diagnosis { suspects, other_count, is_finished: found.is_finished and not budget.is_spent() }
}
