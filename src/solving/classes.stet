// A quick test of a pair. What's known sorts the symbols into classes, and a part can only have a
// meaning from its own class.
import ../proving/equal_counts { mapping_keeps_count, reordering_permutes }
import ../puzzle/corpus { Corpus }
import ./groups { Group }
import ./role_order { Order, run_start }
import ./runs { all_hold, pair_fits, regrouped, run_holds }
import ./solution { Solution, glosses, image, maps_onto, one_to_one }

// The number of each part's class, and of each meaning's.
pub data Classes { parts: List<Size>, meanings: List<Size> }

// The glossary gives each part a meaning from its own class.
pub spec fn Classes.are_kept_by(self, glossary: [Size]) -> Bool {
  every part in 0..glossary.size { image(@parts, part) == image(@meanings, glossary[part]) }
}

// With each group paired with itself, a part is in just the same groups as its meaning.
proof fn places_agree(
  lists: Corpus,
  glossary: List<Size>,
  parts: [List<Size>],
  meanings: [List<Size>],
) {
  require lists.phrases.has_occurrences(parts), lists.translations.has_occurrences(meanings)
  require every row in parts { row.is_sorted() }, every row in meanings { row.is_sorted() }
  require parts.size == meanings.size, one_to_one(glossary, parts.size)
  require every at, left in lists.phrases.entries {
    maps_onto(glossary, left, lists.translations.entries[at])
  }

  claim every part, places in parts { identical(places, meanings[glossary[part]]) } by {
    prove every at in 0..lists.phrases.entries.size {
      places.count_of(at) == meanings[glossary[part]].count_of(at)
    } by {
      mapping_keeps_count(glossary, lists.phrases.entries[at], lists.translations.entries[at], part)
    }

    permutation_sorted(places, meanings[glossary[part]], (a, b) => a < b)
  }
}

// Gives symbols the same number just if they're in the same groups, as often.
pub fn classes_of(corpus: Corpus, groups: [Group]) -> Classes {
  claim every solution: Solution {
    if glosses(corpus, solution) and all_hold(groups, solution.glossary) {
      result.are_kept_by(solution.glossary)
    }
  }

  claim result.parts.size == corpus.phrases.names.size,
    result.meanings.size == corpus.translations.names.size

  lists = regrouped(corpus, groups)
  parts = lists.phrases.occurrences()
  meanings = lists.translations.occurrences()
  var numbers = Map<List<Size>, Size>()
  for part, places in parts { numbers[places] = part }

  prove every solution: Solution {
    if glosses(corpus, solution) and all_hold(groups, solution.glossary) {
      every part, places in parts { identical(places, meanings[solution.glossary[part]]) }
    }
  } by {
    places_agree(lists, solution.glossary, parts, meanings)
  }

  // Meanings that no part could have get a number that no part has.
  Classes {
    parts: parts.map(places => numbers.get(places) else parts.size),
    meanings: meanings.map(places => numbers.get(places) else parts.size),
  }
}

// Whether some class has members that are in this list more often than others.
pub fn is_uneven(symbols: [Size], classes: [Size], class_sizes: Map<Size, Int>) -> Bool {
  var counts = Map<Size, Int>(), totals = Map<Size, Int>()
  for symbol in symbols {
    counts.increment(symbol)
    totals.increment(classes[symbol])
  }

  counts.any((symbol, count) => totals[classes[symbol]] != count * class_sizes[classes[symbol]])
}

fn sorted_classes(symbols: [Size], classes: [Size]) -> List<Size> {
  claim result.is_sorted(), is_permutation(result, symbols.map(symbol => image(classes, symbol)))

  var found = symbols.map(symbol => classes[symbol])
  prove identical(found, symbols.map(symbol => image(classes, symbol)))
  found.sort()
  found
}

// Whether each class has as many meanings as parts.
pub fn are_balanced(classes: Classes) -> Bool {
  claim every glossary: List<Size> {
    if one_to_one(glossary, classes.parts.size)
        and classes.meanings.size == glossary.size
        and classes.are_kept_by(glossary) {
      result
    }
  } by {
    reordering_permutes(glossary, classes.parts, classes.meanings)
  }

  classes.parts.sorted() == classes.meanings.sorted()
}

fn may_mean(classes: Classes, parts: [Size], meanings: [Size]) -> Bool {
  claim every glossary: List<Size> {
    if classes.are_kept_by(glossary) and maps_onto(glossary, parts, meanings) { result }
  } by {
    glossed = parts.map(part => image(glossary, part))
    permutation_map(glossed, meanings, meaning => image(classes.meanings, meaning))
    prove identical(
      glossed.map(meaning => image(classes.meanings, meaning)),
      parts.map(part => image(classes.parts, part)),
    )
  }

  match (parts, meanings) {
    ([], []) => true
    ([part], [meaning]) => classes.parts[part] == classes.meanings[meaning]
    else => sorted_classes(parts, classes.parts) == sorted_classes(meanings, classes.meanings)
  }
}

// Whether each run has parts of the same classes as the meanings that fill its role.
pub fn may_pair(
  corpus: Corpus,
  classes: Classes,
  order: Order,
  phrase: Size,
  translation: Size,
) -> Bool {
  claim every glossary: List<Size> {
    if classes.are_kept_by(glossary) and pair_fits(corpus, glossary, order, phrase, translation) {
      result
    }
  }

  parts = corpus.phrases.entries[phrase]
  meanings = corpus.translations.entries[translation]
  if parts.size != meanings.size { return false }
  var start: Size = 0
  for at, role in order {
    invariant start == run_start(corpus.fillers_in(order, translation), at)

    filler = corpus.fillers[translation][role]
    prove every glossary: List<Size> {
      if pair_fits(corpus, glossary, order, phrase, translation) {
        start + filler.size <= parts.size
          and maps_onto(glossary, parts[start..start + filler.size], filler)
      }
    } by {
      run = Group { kind: :symbols, left: parts[start..start + filler.size], right: filler }
      run_holds(glossary, parts, corpus.fillers_in(order, translation), run, at)
    }

    if not may_mean(classes, parts[start..start + filler.size], filler) { return false }
    start += filler.size
  }

  // A translation with no roles has no runs.
  start > 0 or may_mean(classes, parts, meanings)
}
