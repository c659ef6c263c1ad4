import random
import ../puzzle/corpus { Corpus, Side, positions }

// Reads entries such as "a b, a c".
pub fn token_lists(entries: Str) -> List<List<Text>> {
  entries.split(',').map(entry => entry.words().map(word => "{word}"))
}

pub fn corpus_of(phrases: Str, translations: Str) -> Corpus {
  Corpus {
    phrases: Side.of(token_lists(phrases)),
    translations: Side.of(token_lists(translations)),
  }
}

// A limit that no drawn puzzle reaches.
pub const ample_limit: Size = 1_000_000

// It's usually ample, and otherwise small enough to stop any stage.
pub fn drawn_limit(edit rng: random.Rng) -> Size {
  if rng.chance(0.7) { ample_limit } else { rng.below(1 << rng.below(12)) }
}

pub fn small_or_ample(limit: u8?) -> Size {
  if limit is some(small) { small } else { ample_limit }
}

// Limits from 0 to a million, close enough together to stop a small hunt in each of its stages.
pub fn rising_limits() -> List<Size> {
  var limits = List<Size>(), limit: Size = 0
  while limit < 1_000_000 {
    limits.push(limit)
    limit += 30 + limit / 8
  }

  limits
}

// Each entry has `width` symbols and each symbol occurs that often, so counting has little to go
// on.
pub fn even_entries(size: Size, width: Size, edit rng: random.Rng) -> List<List<Size>> {
  var symbols = positions(size * width).map(at => Size(at % size))
  rng.shuffle(edit symbols)
  symbols.chunks(width).map(entry => copy entry)
}

pub fn spelled(entries: [List<Size>], names: [Size]) -> Text {
  entries.map(entry => entry.map(symbol => "s{names[symbol]}").join(" ")).join(", ")
}
