// A quick test of a pair. What's known sorts the symbols into classes, and a part can only have a
// meaning from its own class.
import ./corpus { Corpus }
import ./groups { Counts, Group }
import ./order { Order }
import ./runs { regrouped }

// Gives symbols the same number just if they're in the same groups, as often.
pub fn classes_of(corpus: Corpus, groups: [Group]) -> Counts {
  lists = regrouped(corpus, groups)
  parts = lists.phrases.occurrences()
  meanings = lists.translations.occurrences()
  var numbers = Map<List<Size>, Size>()
  for part, places in parts { numbers[places] = part }

  // Meanings that no part could have get a number that no part has.
  Counts {
    left: parts.map(places => numbers.get(places) else parts.size),
    right: meanings.map(places => numbers.get(places) else parts.size),
  }
}

// Whether some class has members that are in this list more often than others.
pub fn is_uneven(symbols: [Size], classes: [Size], class_sizes: Map<Size, Int>) -> Bool {
  var counts = Map<Size, Int>(), totals = Map<Size, Int>()
  for symbol in symbols {
    counts.increment(symbol)
    totals.increment(classes[symbol])
  }

  counts.any((symbol, count) => totals[classes[symbol]] != count * class_sizes[classes[symbol]])
}

fn may_mean(classes: Counts, parts: [Size], meanings: [Size]) -> Bool {
  match (parts, meanings) {
    ([], []) => true
    ([part], [meaning]) => classes.left[part] == classes.right[meaning]
    else => parts.map(part => classes.left[part]).sorted()
      == meanings.map(meaning => classes.right[meaning]).sorted()
  }
}

// Whether each run has parts of the same classes as the meanings that fill its role.
pub fn may_pair(
  corpus: Corpus,
  classes: Counts,
  order: Order,
  phrase: Size,
  translation: Size,
) -> Bool {
  parts = corpus.phrases.entries[phrase]
  meanings = corpus.translations.entries[translation]
  if parts.size != meanings.size { return false }
  var start: Size = 0
  for role in order {
    filler = corpus.fillers[translation][role]
    if not may_mean(classes, parts[start..start + filler.size], filler) { return false }
    start += filler.size
  }

  // A translation with no roles has no runs.
  start > 0 or may_mean(classes, parts, meanings)
}
