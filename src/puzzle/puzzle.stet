// A puzzle as the committee wrote it, in an order that doesn't depend on how it was shuffled.
import ./corpus { Corpus, Side, positions }
import ./variants { Variants }

// A phrase or a translation. Its tokens are a phrase's parts, or a translation's meanings.
// Entries sort by the fields in this order, so that a label only ever breaks a tie.
pub data Entry {
  tokens: List<Text>,
  text: Text,
  label: Text,
  // The role that each token fills, if it's a translation that has roles. The tokens then go by
  // their roles' names, so that only `written_roles` depends on which role was written first.
  roles: List<Text> = [],
  written_roles: List<Text> = [],
}

pub Entry is Ordered

// Of the items that stand for an entry's tokens, those that fill this role.
pub spec fn filling<T: Exact>(items: [T], roles: [Text], role: Text) -> [T] {
  if items.is_empty() { return [] }
  last = items.size - 1
  filling(items[..last], roles, role) + if roles.get(last) == role { [items[last]] } else { [] }
}

pub proof fn renaming_keeps_filling<A: Exact, B: Exact>(
  items: [A],
  roles: [Text],
  role: Text,
  rename: fn(A) -> B,
) {
  claim identical(filling(items, roles, role).map(rename), filling(items.map(rename), roles, role))

  if not items.is_empty() {
    renaming_keeps_filling(items[..items.size - 1], roles, role, rename)
  }
}

pub fn in_role<T: Copy>(items: [T], roles: [Text], role: Text) -> List<T> {
  claim identical(result, filling(items, roles, role))

  var found = List<T>()
  for at, item in items {
    if roles.get(at) == role { found.push(item) }
  }

  found
}

// The tags that fill a role.
pub fn Entry.filler(self, role: Text) -> List<Text> { in_role(@tokens, @roles, role) }

pub data Puzzle {
  phrases: List<Entry>,
  translations: List<Entry>,
  variants: Variants,
  // For each phrase, the position of its intended translation.
  answer: List<Size>?,
  // The roles that some translation uses, in alphabetical order.
  roles: List<Text> = [],
}

pub type Target = phrase(Size) | translation(Size)

pub fn Target.entry_in(self, puzzle: Puzzle) -> read Entry {
  match self {
    :phrase(at) => puzzle.phrases[at]
    :translation(at) => puzzle.translations[at]
  }
}

pub fn Puzzle.has_roles(self) -> Bool { not @roles.is_empty() }

// All that follows works on sorted lists, so shuffling can't even change which solutions a search
// reaches before its limit.
pub fn in_standard_order(entries: [Entry]) -> List<Entry> { entries.sorted() }

pub proof fn shuffling_is_undone(entries: [Entry], shuffled: [Entry]) {
  require is_permutation(entries, shuffled)
  claim in_standard_order(entries) == in_standard_order(shuffled)

  permutation_sorted(in_standard_order(entries), in_standard_order(shuffled), (a, b) => a < b)
}

// Each number stands for the part or the meaning that's written in its place.
pub spec fn Puzzle.is_numbered_as(self, corpus: Corpus) -> Bool {
  corpus.phrases.spells(
    @phrases.map(phrase => phrase.tokens.map(form => @variants.part_name(form)))
  )
    and corpus.translations.spells(@translations.map(translation => translation.tokens))
    and corpus.phrases.uses_every_name()
    and corpus.translations.uses_every_name()
    and corpus.role_count == @roles.size
    and corpus.fillers.size == @translations.size
    and every at, translation in @translations {
      corpus.fillers[at].size == @roles.size and every role, name in @roles {
        identical(
          corpus.fillers[at][role],
          filling(corpus.translations.entries[at], translation.roles, name),
        )
      }
    }
}

pub fn Puzzle.corpus(self) -> Corpus {
  claim @is_numbered_as(result)

  translations = Side.of(@translations.map(translation => translation.tokens))
  fillers = positions(@translations.size)
    .map(at => @roles.map(role => in_role(translations.entries[at], @translations[at].roles, role)))

  Corpus {
    phrases: Side.of(@phrases.map(phrase => phrase.tokens.map(form => @variants.part_of(form)))),
    translations,
    role_count: @roles.size,
    fillers,
  }
}

// The words in an ordinary phrase and its translation, with their labels and texts.
const ordinary_pair = 16

// A long word counts as several.
fn word_count(words: [Text]) -> Int { words.sum(word => 1 + word.size / 32) }

// How many of the limit's steps a look at one entry takes. It's 1 for an ordinary puzzle, and more
// if the entries are long or come with many variants.
pub fn Puzzle.steps_per_look(self) -> Int {
  claim result >= 1

  words = (@phrases + @translations).sum(
    entry => word_count(entry.tokens + entry.written_roles + [entry.text, entry.label])
  ) + word_count(@variants.all_forms())
  max(1, words / max(1, ordinary_pair * @phrases.size))
}
