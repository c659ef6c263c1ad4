// Reads the section on unexplained entries back, and tries what it says on the slow solver.
import ./model { Draft, Masks, has_bit, numbers, position_of, rest_works, smallest_choices }

// Checks the entries that a choice quotes, and returns which they are.
fn read_choice(draft: Draft, lines: [Str]) -> Masks {
  var masks: Masks = (0, 0)
  for line in lines.filter(each => each[1].is_digit()) {
    at = position_of(line.cut('.').0)
    if line.starts_with("P") {
      expect line == "P{at}. {draft.forms(at).join("-")}"
      masks.0 += 1 << at
    } else {
      expect line == "T{at}. Sentence {at} | {draft.translations[at].join(" ")}"
      masks.1 += 1 << at
    }
  }

  masks
}

// Reads advice such as `change "kalo" to "ka-lo"` or `drop "dog"`, as the tokens that go and those
// that come. It may say nothing else, so no advice goes untried.
fn read_advice(advice: Str) -> (List<Text>, List<Text>) {
  match advice.split('"').list() {
    ["add ", to, ""] => ([], tokens_in(to))
    ["drop ", from, ""] => (tokens_in(from), [])
    ["change ", from, " to ", to, ""] => (tokens_in(from), tokens_in(to))
    else => panic("advice that can't be followed")
  }
}

fn tokens_in(quoted: Str) -> List<Text> { quoted.replace("-", " ").words().map(word => "{word}") }

fn changed(take tokens: List<Text>, from: [Text], to: [Text]) -> List<Text> {
  for token in from {
    _ = tokens.remove(tokens.find(token) else panic("no such token"))
  }

  tokens + to
}

fn part_of(form: Str) -> Text {
  if form == "me" { "mi" } else { form }
}

// Whether the labeled entry fits with a partner and all that wasn't set aside.
fn fits_again(draft: Draft, aside: Masks, label: Str) -> Bool {
  all = numbers(draft.phrases.size)
  all.any(phrase => all.any(translation => {
    has_bit(aside.0, phrase)
      and has_bit(aside.1, translation)
      and (label == "P{phrase}" or label == "T{translation}")
      and rest_works(draft, (aside.0 - (1 << phrase), aside.1 - (1 << translation)))
  }))
}

// Each thing that the line suggests has to make its entry fit. A finished hunt offers a variant for
// each mistyped part where that would.
fn check_suggestion(draft: Draft, aside: Masks, line: Str, is_finished: Bool) {
  (kind, some(suggestion)) = line.trim_suffix(".").cut_text(": in ") else return
  (place, some(advice)) = suggestion.cut_text(", ") else panic("no advice")
  (noun, some(label)) = place.cut(' ') else panic("no label")
  (from, to) = read_advice(advice.trim_suffix(", or declare it a variant"))
  at = position_of(label)
  var mended = copy draft
  if noun == "phrase" {
    mended.phrases[at] = changed(draft.forms(at), from, to).map(form => part_of(form))
  } else {
    mended.translations[at] = changed(draft.translations[at], from, to)
  }

  expect fits_again(mended, aside, label)

  offers_variant = advice.ends_with("variant")
  if kind == "Likely typo" and noun == "phrase" and from.size == 1 and to.size == 1 {
    phrases = draft.phrases.map(parts => parts.map(part => if part == part_of(from[0]) {
      part_of(to[0])
    } else {
      part
    }))

    would_work = fits_again(Draft { ..draft, phrases }, aside, label)
    expect offers_variant == would_work or (would_work and not is_finished)
  } else {
    expect not offers_variant
  }
}

pub fn check(draft: Draft, lines: [Text]) {
  text = lines.join("\n")
  expected = smallest_choices(draft)
  is_finished = not text.contains("stopped at its limit")
  var shown = Set<Masks>()
  for choice in text.split_text("without these:\n").list()[1..] {
    aside = read_choice(draft, choice.lines())
    expect expected.has(aside) and not shown.has(aside)
    shown.add(aside)
    for line in choice.lines() { check_suggestion(draft, aside, line, is_finished) }
  }

  hidden = (text.cut_text("Not shown: ").1 else "0").cut(' ').0.to_int() else panic("no count")
  expect shown.size <= 3 and shown.size + hidden <= expected.size
  if is_finished { expect shown.size + hidden == expected.size }
  expect text.contains("At least half") == (is_finished and expected.is_empty())
  expect text.contains("no better sign") == (is_finished and hidden > 0)
  expect text.contains("intended answer fits") == (shown.size > 0 and draft.answer is not none)
}
