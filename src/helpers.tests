import ./corpus { Corpus, Side }

// Reads entries such as "a b, a c".
pub fn side_of(entries: Str) -> Side {
  Side.of(entries.split(',').map(entry => entry.words().map(word => "{word}")))
}

pub fn corpus_of(phrases: Str, translations: Str) -> Corpus {
  Corpus { phrases: side_of(phrases), translations: side_of(translations) }
}

// Limits from 0 to a million, close enough together to stop a small hunt in each of its stages.
pub fn rising_limits() -> List<Size> {
  var limits = List<Size>(), limit: Size = 0
  while limit < 1_000_000 {
    limits.push(limit)
    limit += 30 + limit / 8
  }

  limits
}
