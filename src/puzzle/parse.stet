// Reads a puzzle file. README.md describes the format.
import unicode
import ../solving/solution { one_to_one }
import ./puzzle { Entry, Puzzle, in_standard_order, shuffling_is_undone }
import ./variants { Variants }

// A mistake that concerns the whole file has no line number.
pub data Mistake { line_number: Int?, message: Text }

type Section = roles | phrases | translations | variants | answer
type Line { section: Section, number: Int, text: Text }

type BadEntry { message: Text }

const max_roles = 6

fn Line.mistake(self, message: Str) -> Mistake { Mistake { line_number: @number, message } }

fn file_mistake(message: Str) -> Mistake { Mistake { line_number: none, message } }

// Returns the lines that hold data, each with the section that it's in.
fn data_lines(text: Str) -> List<Line> {
  var lines = List<Line>(), current: Section? = none
  for index, raw in text.trim_prefix("\u{feff}").lines() {
    line_number = index + 1
    line = unicode.nfc(unicode.trim(raw).replace("\t", " "))
    if line.is_empty() or line.starts_with("#") { continue }
    if line.char_list().any(c => c.is_unsafe_to_print()) {
      fail Mistake { line_number, message: "the line has a control character" }
    }

    if line.starts_with("[") {
      current = Section.all.first_where(section => line == "[{section.name}]") else fail Mistake {
        line_number,
        message: "a heading is [roles], [phrases], [translations], [variants] or [answer]",
      }
    } else {
      section = current else fail Mistake {
        line_number,
        message: "expected a heading, such as [phrases], before this line",
      }

      lines.push(Line { section, number: line_number, text: line })
    }
  }

  lines
}

// The keyboard's hyphen, and the typographic, non-breaking, small and full-width ones.
const hyphens = "-\u{2010}\u{2011}\u{fe63}\u{ff0d}"

// Splits at spaces and at each of the `separators`.
fn tokens_of(text: Str, separators: Str) -> List<Text> {
  var spaced: Text = text
  for separator in separators.chars { spaced = spaced.replace("{separator}", " ") }
  unicode.words(spaced).map(word => "{word}")
}

fn is_label(text: Str) -> Bool {
  not text.is_empty() and text.char_list().all(c => unicode.is_letter(c) or unicode.is_digit(c))
}

// Returns an entry's label, and what follows it.
fn cut_label(written: Str) -> (Text, Text) {
  (label, rest) = written.cut('.')
  if rest is some(body) and is_label(label) { return (label, unicode.trim(body)) }
  fail BadEntry { message: "expected a label and a period first, such as \"1.\" or \"A.\"" }
}

fn parse_phrase(written: Str) -> Entry {
  (label, text) = cut_label(written)
  if text.has('|') {
    fail BadEntry { message: "only a translation has tags after a |" }
  }

  tokens = tokens_of(text, hyphens)
  if tokens.is_empty() { fail BadEntry { message: "the phrase has no parts" } }
  Entry { tokens, text, label }
}

// A phrase's parts, grouped by the spaces that it was written with.
pub fn written_words(phrase: Entry) -> List<List<Text>> {
  unicode.words(phrase.text)
    .map(word => tokens_of(word, hyphens))
    .filter(parts => not parts.is_empty())
}

fn parse_roles(lines: [Line]) -> List<Text> {
  var names = List<Text>()
  for line in lines {
    for name in tokens_of(line.text, ",") {
      if not is_label(name) {
        fail line.mistake("the role \"{name}\" isn't just letters and digits")
      }

      if names.has(name) { fail line.mistake("the role \"{name}\" is listed twice") }
      if names.size == max_roles { fail line.mistake("there can be at most {max_roles} roles") }
      names.push(name)
    }
  }

  names
}

// Reads words such as "subject: dog plural verb: see", and returns the tags that fill each role.
fn parse_fillers(words: [Text], listed: [Text]) -> Map<Text, List<Text>> {
  var fillers = Map<Text, List<Text>>(), current: Text? = none
  for word in words {
    if word.strip_suffix(":") is some(role) {
      if not listed.has(role) {
        fail BadEntry { message: "the role \"{role}\" isn't in [roles]" }
      }

      if fillers.has(role) {
        fail BadEntry { message: "the role \"{role}\" is used twice" }
      }

      fillers[role] = []
      current = role
    } else {
      role = current
        else fail BadEntry { message: "the tag \"{word}\" comes before the first role" }
      fillers[role].push(word)
    }
  }

  for role, tags in fillers {
    if tags.is_empty() { fail BadEntry { message: "the role \"{role}\" has no tags" } }
  }

  fillers
}

// Read as a tag, "subject:dog" would leave the order of its phrase unchecked.
fn refuse_joined_roles(words: [Text], listed: [Text]) {
  for word in words {
    if word.cut(':') is (role, some(_)) and listed.has(role) and not word.ends_with(":") {
      fail BadEntry { message: "the tag \"{word}\" needs a space after \"{role}:\"" }
    }
  }
}

fn parse_translation(written: Str, listed: [Text]) -> Entry {
  (label, body) = cut_label(written)
  (text, tags) = body.cut_last('|')
  tokens = tokens_of(tags else "", ",")
  if tokens.is_empty() {
    fail BadEntry { message: "expected a | and then the translation's meanings" }
  }

  refuse_joined_roles(tokens, listed)
  entry = Entry { tokens, text: unicode.trim(text), label }
  if listed.is_empty() or not tokens.any(word => word.ends_with(":")) { return entry }

  fillers = parse_fillers(tokens, listed)
  roles = fillers.keys().sorted()
  Entry {
    ..entry,
    tokens: roles.flat_map(role => fillers[role]),
    roles: roles.flat_map(role => fillers[role].map(_ => role)),
    written_roles: fillers.keys(),
  }
}

// This isn't given the line's number, so an entry can't depend on where it stands.
fn parse_entry(section: Section, written: Str, roles: [Text]) -> Entry {
  if section == :phrases { parse_phrase(written) } else { parse_translation(written, roles) }
}

spec fn lines_in(lines: [Line], section: Section) -> [Line] {
  lines.filter(line => line.section == section)
}

spec fn texts_in(lines: [Line], section: Section) -> [Text] {
  lines_in(lines, section).map(line => line.text)
}

// A line that's refused counts as a blank entry.
spec fn entry_in(section: Section, written: Str, roles: [Text]) -> Entry {
  opaque
  if parse_entry(section, written, roles) returns entry {
    entry
  } else {
    Entry { tokens: [], text: "", label: "" }
  }
}

spec fn entries_in(lines: [Line], section: Section, roles: [Text]) -> [Entry] {
  texts_in(lines, section).map(text => entry_in(section, text, roles))
}

fn parse_entries(lines: [Line], section: Section, roles: [Text]) -> List<Entry> {
  claim if succeeds {
    result == in_standard_order(entries_in(lines, section, roles))
  }

  var entries = List<Entry>(), labels = Set<Text>()
  for done, line in lines.filter(line => line.section == section) {
    invariant entries.size == done,
      every at in 0..done {
        entry_in(section, texts_in(lines, section)[at], roles) == entries[at]
      }

    entry = parse_entry(section, line.text, roles) catch e { fail line.mistake(e.message) }
    if labels.has(entry.label) { fail line.mistake("the label {entry.label} is used twice") }
    labels.add(entry.label)
    entries.push(entry)
  }

  prove identical(entries, entries_in(lines, section, roles))
  in_standard_order(entries)
}

// Reads a line such as "mi / me".
fn parse_forms(text: Str) -> List<Text>? {
  pieces = text.split('/').map(piece => tokens_of(piece, hyphens))
  if pieces.size < 2 or pieces.any(piece => piece.size != 1) { return none }
  pieces.map(piece => piece[0])
}

fn parse_variants(lines: [Line]) -> Variants {
  // Each line is declared, and nothing else is.
  claim if succeeds {
    result.declared.size == lines.size
      and every at, line in lines { parse_forms(line.text) == result.declared[at] }
  }

  var variants = Variants()
  for line in lines {
    forms = parse_forms(line.text)
      else fail line.mistake("expected the forms of one part, such as \"mi / me\"")
    variants.declare(forms) catch e { fail line.mistake("the form \"{e.form}\" is declared twice") }
  }

  variants
}

fn find_label(entries: [Entry], written: Str, noun: Str, line: Line) -> Size {
  label = unicode.trim(written)
  entries.find_where(entry => entry.label == label)
    else fail line.mistake("no {noun} has the label \"{label}\"")
}

// No translation has two phrases, and each one that has a phrase is marked as used.
spec fn are_apart(pairs: Map<Size, Size>, used: Set<Size>, size: Size) -> Bool {
  every phrase, translation in pairs {
    translation < size
      and used.has(translation)
      and every other, partner in pairs { other == phrase or partner != translation }
  }
}

fn parse_answer(lines: [Line], phrases: [Entry], translations: [Entry]) -> List<Size> {
  require phrases.size == translations.size
  claim if succeeds { one_to_one(result, phrases.size) }

  var pairs = Map<Size, Size>(), used = Set<Size>()
  for line in lines {
    invariant are_apart(pairs, used, translations.size)

    for pair in line.text.split(',') {
      if pair.is_blank() { continue }
      (left, some(right)) =
        pair.cut('=') else fail line.mistake("expected a pair, such as \"1 = A\"")
      phrase = find_label(phrases, left, "phrase", line)
      translation = find_label(translations, right, "translation", line)
      if pairs.has(phrase) {
        fail line.mistake("phrase {phrases[phrase].label} is paired twice")
      }

      if used.has(translation) {
        fail line.mistake("translation {translations[translation].label} is paired twice")
      }

      pairs[phrase] = translation
      used.add(translation)
    }
  }

  var answer = List<Size>()
  for at, phrase in phrases {
    invariant answer.size == at, every done in 0..at { pairs.get(done) == answer[done] }

    answer.push(pairs.get(at) else fail file_mistake("the answer leaves out phrase {phrase.label}"))
  }

  answer
}

// Only the roles that are used have a place in the order.
fn roles_in(translations: [Entry]) -> List<Text> {
  claim result.all_distinct(role => role)
  claim every role: Text {
    result.has(role) == any entry in translations { entry.roles.has(role) }
  }

  Set.of(translations.flat_map(entry => entry.roles))
    .keys()
    .sorted_by(role => (unicode.lower(role), role))
}

fn puzzle_of(lines: [Line]) -> Puzzle {
  claim if succeeds {
    parse_roles(lines_in(lines, :roles)) returns listed
      and result.phrases == in_standard_order(entries_in(lines, :phrases, listed))
      and result.translations == in_standard_order(entries_in(lines, :translations, listed))
      and result.roles == roles_in(result.translations)
      and parse_variants(lines_in(lines, :variants)) returns declared
      and identical(result.variants, declared)
      and match result.answer {
        none => lines_in(lines, :answer).is_empty()
        some(intended) => not lines_in(lines, :answer).is_empty()
          and parse_answer(
            lines_in(lines, :answer),
            result.phrases,
            result.translations,
          ) returns read
          and read == intended
      }
  }

  roles = parse_roles(lines.filter(line => line.section == :roles))
  phrases = parse_entries(lines, :phrases, roles)
  translations = parse_entries(lines, :translations, roles)
  if phrases.is_empty() { fail file_mistake("the puzzle has no phrases") }
  if phrases.size != translations.size {
    counts = "{phrases.size.with_noun("phrase")} and {translations.size.with_noun("translation")}"
    fail file_mistake("{counts} can't be paired one to one")
  }

  variants = parse_variants(lines.filter(line => line.section == :variants))
  pairs = lines.filter(line => line.section == :answer)
  answer = if pairs.is_empty() { none } else { some(parse_answer(pairs, phrases, translations)) }
  Puzzle { phrases, translations, variants, answer, roles: roles_in(translations) }
}

pub fn parse(text: Str) -> Puzzle { puzzle_of(data_lines(text)) }

// Two files hold the same data, but for the order of the phrases and of the translations.
pub spec fn is_shuffled(text: Str, other: Str) -> Bool {
  data_lines(text) returns a
    and data_lines(other) returns b
    and is_permutation(texts_in(a, :phrases), texts_in(b, :phrases))
    and is_permutation(texts_in(a, :translations), texts_in(b, :translations))
    and lines_in(a, :roles) == lines_in(b, :roles)
    and lines_in(a, :variants) == lines_in(b, :variants)
    and lines_in(a, :answer) == lines_in(b, :answer)
}

proof fn same_lines_give_same_entries(a: [Line], b: [Line], section: Section, roles: [Text]) {
  require is_permutation(texts_in(a, section), texts_in(b, section))
  claim is_permutation(entries_in(a, section, roles), entries_in(b, section, roles))
}

pub proof fn shuffling_gives_the_same_puzzle(text: Str, shuffled: Str) {
  require is_shuffled(text, shuffled)
  claim if parse(text) returns first and parse(shuffled) returns second { identical(first, second) }

  if data_lines(text) returns a
      and data_lines(shuffled) returns b
      and parse_roles(lines_in(a, :roles)) returns roles {
    same_lines_give_same_entries(a, b, :phrases, roles)
    shuffling_is_undone(entries_in(a, :phrases, roles), entries_in(b, :phrases, roles))

    // The translations go the same way.
    same_lines_give_same_entries(a, b, :translations, roles)
    shuffling_is_undone(entries_in(a, :translations, roles), entries_in(b, :translations, roles))
  }
}
