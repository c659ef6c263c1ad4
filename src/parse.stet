// Reads a puzzle file. README.md describes the format.
import unicode
import ./puzzle { Entry, Puzzle, in_standard_order }
import ./variants { Variants }

// A mistake that concerns the whole file has no line number.
pub data Mistake { line_number: Int?, message: Text }

type Section = phrases | translations | variants | answer
type Line { section: Section, number: Int, text: Text }

fn Line.mistake(self, message: Str) -> Mistake { Mistake { line_number: @number, message } }

fn file_mistake(message: Str) -> Mistake { Mistake { line_number: none, message } }

// Returns the lines that hold data, each with the section that it's in.
fn data_lines(text: Str) -> List<Line> {
  var lines = List<Line>(), current: Section? = none
  for index, raw in text.trim_prefix("\u{feff}").lines() {
    line_number = index + 1
    line = unicode.nfc(unicode.trim(raw).replace("\t", " "))
    if line.is_empty() or line.starts_with("#") { continue }
    if line.char_list().any(c => c.is_unsafe_to_print()) {
      fail Mistake { line_number, message: "the line has a control character" }
    }

    if line.starts_with("[") {
      current = Section.all.first_where(section => line == "[{section.name}]") else fail Mistake {
        line_number,
        message: "a heading is [phrases], [translations], [variants] or [answer]",
      }
    } else {
      section = current else fail Mistake {
        line_number,
        message: "expected a heading, such as [phrases], before this line",
      }

      lines.push(Line { section, number: line_number, text: line })
    }
  }

  lines
}

// Splits at spaces and at `separator`.
fn tokens_of(text: Str, separator: Str) -> List<Text> {
  unicode.words(text.replace(separator, " ")).map(word => "{word}")
}

fn is_label(text: Str) -> Bool {
  not text.is_empty() and text.char_list().all(c => unicode.is_letter(c) or unicode.is_digit(c))
}

// Returns a line's label, and what follows it.
fn cut_label(line: Line) -> (Text, Text) {
  (label, rest) = line.text.cut('.')
  if rest is some(body) and is_label(label) { return (label, unicode.trim(body)) }
  fail line.mistake("expected a label and a period first, such as \"1.\" or \"A.\"")
}

fn parse_phrase(line: Line) -> Entry {
  (label, text) = cut_label(line)
  if text.has('|') { fail line.mistake("only a translation has tags after a |") }
  tokens = tokens_of(text, "-")
  if tokens.is_empty() { fail line.mistake("the phrase has no parts") }
  Entry { tokens, text, label }
}

fn parse_translation(line: Line) -> Entry {
  (label, body) = cut_label(line)
  (text, tags) = body.cut_last('|')
  tokens = tokens_of(tags else "", ",")
  if tokens.is_empty() {
    fail line.mistake("expected a | and then the translation's meanings")
  }

  Entry { tokens, text: unicode.trim(text), label }
}

fn parse_entries(lines: [Line], parse_entry: fn(Line) -> Entry fails Mistake) -> List<Entry> {
  var entries = List<Entry>(), labels = Set<Text>()
  for line in lines {
    entry = parse_entry(line)
    if labels.has(entry.label) { fail line.mistake("the label {entry.label} is used twice") }
    labels.add(entry.label)
    entries.push(entry)
  }

  in_standard_order(entries)
}

// Reads a line such as "mi / me".
fn parse_forms(text: Str) -> List<Text>? {
  pieces = text.split('/').map(piece => tokens_of(piece, "-"))
  if pieces.size < 2 or pieces.any(piece => piece.size != 1) { return none }
  pieces.map(piece => piece[0])
}

fn parse_variants(lines: [Line]) -> Variants {
  // Each line is declared, and nothing else is.
  claim if succeeds {
    result.declared.size == lines.size
      and every at, line in lines { parse_forms(line.text) == result.declared[at] }
  }

  var variants = Variants()
  for line in lines {
    forms = parse_forms(line.text)
      else fail line.mistake("expected the forms of one part, such as \"mi / me\"")
    variants.declare(forms) catch e { fail line.mistake("the form \"{e.form}\" is declared twice") }
  }

  variants
}

fn find_label(entries: [Entry], written: Str, noun: Str, line: Line) -> Size {
  label = unicode.trim(written)
  entries.find_where(entry => entry.label == label)
    else fail line.mistake("no {noun} has the label \"{label}\"")
}

fn parse_answer(lines: [Line], phrases: [Entry], translations: [Entry]) -> List<Size> {
  var pairs = Map<Size, Size>(), used = Set<Size>()
  for line in lines {
    for pair in line.text.split(',') {
      if pair.is_blank() { continue }
      (left, some(right)) =
        pair.cut('=') else fail line.mistake("expected a pair, such as \"1 = A\"")
      phrase = find_label(phrases, left, "phrase", line)
      translation = find_label(translations, right, "translation", line)
      if pairs.has(phrase) {
        fail line.mistake("phrase {phrases[phrase].label} is paired twice")
      }

      if used.has(translation) {
        fail line.mistake("translation {translations[translation].label} is paired twice")
      }

      pairs[phrase] = translation
      used.add(translation)
    }
  }

  var answer = List<Size>()
  for at, phrase in phrases {
    answer.push(pairs.get(at) else fail file_mistake("the answer leaves out phrase {phrase.label}"))
  }

  answer
}

pub fn parse(text: Str) -> Puzzle {
  lines = data_lines(text)
  phrases = parse_entries(lines.filter(line => line.section == :phrases), parse_phrase)
  translations =
    parse_entries(lines.filter(line => line.section == :translations), parse_translation)
  if phrases.is_empty() { fail file_mistake("the puzzle has no phrases") }
  if phrases.size != translations.size {
    counts = "{phrases.size.with_noun("phrase")} and {translations.size.with_noun("translation")}"
    fail file_mistake("{counts} can't be paired one to one")
  }

  variants = parse_variants(lines.filter(line => line.section == :variants))
  pairs = lines.filter(line => line.section == :answer)
  answer = if pairs.is_empty() { none } else { some(parse_answer(pairs, phrases, translations)) }
  Puzzle { phrases, translations, variants, answer }
}
