// Reads the section on unexplained entries back, and tries what it says on the slow solver.
import ./model { Draft, Masks, has_bit, numbers, position_of, rest_works, smallest_choices }

// Checks the entries that a choice quotes, and returns which they are.
fn read_choice(draft: Draft, lines: [Str]) -> Masks {
  var masks: Masks = (0, 0)
  for line in lines.filter(each => each[1].is_digit()) {
    at = position_of(line.cut('.').0)
    if line.starts_with("P") {
      expect line == "P{at}. {draft.forms(at).join("-")}"
      masks.0 += 1 << at
    } else {
      expect line == "T{at}. Sentence {at} | {draft.translations[at].join(" ")}"
      masks.1 += 1 << at
    }
  }

  masks
}

// Follows advice such as `change "kalo" to "ka-lo"` or `drop "dog"`.
fn follow_advice(take tokens: List<Text>, advice: Str) -> List<Text> {
  pieces = advice.split('"').map(piece => piece.replace("-", " ").words().map(word => "{word}"))
  if advice.starts_with("add") { return tokens + pieces[1] }
  for token in pieces[1] {
    _ = tokens.remove(tokens.find(token) else panic("no such token"))
  }

  if advice.starts_with("change") { tokens + pieces[3] } else { tokens }
}

// Once it's corrected, the entry has to fit with a partner and all that wasn't set aside.
fn check_suggestion(take draft: Draft, aside: Masks, suggestion: Str) {
  (place, some(advice)) = suggestion.cut_text(", ") else panic("no advice")
  (noun, some(label)) = place.cut(' ') else panic("no label")
  at = position_of(label)
  var phrases = numbers(draft.phrases.size).filter(each => has_bit(aside.0, each))
  var translations = numbers(draft.phrases.size).filter(each => has_bit(aside.1, each))
  if noun == "phrase" {
    forms = follow_advice(draft.forms(at), advice)
    draft.phrases[at] = forms.map(form => if form == "me" { "mi" } else { form })
    phrases.retain(each => label == "P{each}")
  } else {
    draft.translations[at] = follow_advice(draft.translations[at], advice)
    translations.retain(each => label == "T{each}")
  }

  expect phrases.any(phrase => translations.any(translation => {
    rest_works(draft, (aside.0 - (1 << phrase), aside.1 - (1 << translation)))
  }))
}

pub fn check(draft: Draft, lines: [Text]) {
  text = lines.join("\n")
  expected = smallest_choices(draft)
  var shown = Set<Masks>()
  for choice in text.split_text("without these:\n").list()[1..] {
    aside = read_choice(draft, choice.lines())
    expect expected.has(aside) and not shown.has(aside)
    shown.add(aside)
    for line in choice.lines() {
      if line.cut_text(": in ").1 is some(suggestion) { check_suggestion(draft, aside, suggestion) }
    }
  }

  hidden = (text.cut_text("Not shown: ").1 else "0").cut(' ').0.to_int() else panic("no count")
  is_finished = not text.contains("stopped at its limit")
  expect shown.size <= 3 and shown.size + hidden <= expected.size
  if is_finished { expect shown.size + hidden == expected.size }
  expect text.contains("At least half") == (is_finished and expected.is_empty())
  expect text.contains("no better sign") == (is_finished and hidden > 0)
  expect text.contains("intended answer fits") == (shown.size > 0 and draft.answer is not none)
}
