import ./corpus { Corpus, Side }

// Reads entries such as "a b, a c".
pub fn side_of(entries: Str) -> Side {
  Side.of(entries.split(',').map(entry => entry.words().map(word => "{word}")))
}

pub fn corpus_of(phrases: Str, translations: Str) -> Corpus {
  Corpus { phrases: side_of(phrases), translations: side_of(translations) }
}
