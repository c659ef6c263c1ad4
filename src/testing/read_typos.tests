// Reads the section on unexplained entries back, and tries what it says on the slow solver.
import ./model {
  Draft, Masks, fits_again, numbers, part_of, parts_of, position_of, smallest_choices,
}

// Checks the entries that a choice quotes, and returns which they are.
fn read_choice(draft: Draft, lines: [Str]) -> Masks {
  var masks: Masks = (0, 0)
  for line in lines.filter(each => each[1].is_digit()) {
    at = position_of(line.cut('.').0)
    if line.starts_with("P") {
      expect line == "P{at}. {draft.forms(at).join("-")}"
      masks.0 += 1 << at
    } else {
      expect draft.all_orders()
        .any(order => line == "T{at}. Sentence {at} | {draft.tags(at, order)}")
      masks.1 += 1 << at
    }
  }

  masks
}

fn tokens_in(quoted: Str) -> List<Text> { quoted.replace("-", " ").words().map(word => "{word}") }

// The tokens that go and those that come, and what's said of their place.
type Advice { from: List<Text>, to: List<Text>, role: Text? = none, giving: List<Text>? = none }

// Reads advice such as `change "kalo" to "ka-lo"` or `drop "dog" under "subject:"`. It may say
// nothing else, so no advice goes untried.
fn read_advice(advice: Str, tokens: [Text]) -> Advice {
  if advice.cut_text(", giving \"") is (start, some(rest)) {
    return Advice { ..read_advice(start, tokens), giving: tokens_in(rest.trim_suffix("\"")) }
  }

  if advice.cut_text(" under \"") is (start, some(rest)) {
    return Advice { ..read_advice(start, tokens), role: "{rest.trim_suffix(":\"")}" }
  }

  if advice.cut_text(": ") is (start, some(rest)) and start.cut('"') is (verb, some(role)) {
    return Advice { ..read_advice("{verb}\"{rest}", tokens), role: "{role}" }
  }

  match advice.split('"').list() {
    ["add ", to, ""] => Advice { from: [], to: tokens_in(to) }
    ["drop ", from, ""] => Advice { from: tokens_in(from), to: [] }
    ["change ", from, " to ", to, ""] => Advice { from: tokens_in(from), to: tokens_in(to) }
    ["reorder as ", to, ""] if tokens_in(to).sorted() == tokens.sorted() => Advice {
      from: tokens,
      to: tokens_in(to),
    }
    else => panic("advice that can't be followed")
  }
}

// Each thing that a reader could make of these tokens by following the advice.
fn Advice.outcomes(self, tokens: [Text]) -> List<List<Text>> {
  numbers(tokens.size + 1)
    .filter(at => tokens[at..].first_items(@from.size) == @from)
    .map(at => tokens[..at] + @to + tokens[at + @from.size..])
    .filter(outcome => @giving is none or @giving == outcome)
}

// Each draft that a reader could make by following advice for a translation.
fn with_mended_tags(draft: Draft, at: Size, advice: Advice) -> List<Draft> {
  var drafts = List<Draft>()
  if draft.roles_of(at).is_empty() {
    for tags in advice.outcomes(draft.translations[at]) {
      drafts.push(Draft {
        ..draft,
        translations: draft.translations[..at] + [tags] + draft.translations[at + 1..],
      })
    }

    return drafts
  }

  for role in draft.used_roles().filter(role => advice.role is none or advice.role == role) {
    for tags in advice.outcomes(draft.filler(at, role)) {
      // A role can only come or go if it's named.
      expect advice.role is not none or not (tags.is_empty() or draft.filler(at, role).is_empty())
      kept = numbers(draft.roles[at].size).filter(tag => draft.roles[at][tag] != role)
      var mended = copy draft
      mended.translations[at] = kept.map(tag => draft.translations[at][tag]) + tags
      mended.roles[at] = kept.map(tag => draft.roles[at][tag]) + tags.map(_ => role)
      drafts.push(mended)
    }
  }

  drafts
}

fn with_mended_parts(draft: Draft, at: Size, advice: Advice) -> List<Draft> {
  advice.outcomes(draft.forms(at)).map(forms => {
    var mended = copy draft
    mended.phrases[at] = parts_of(forms)
    mended
  })
}

// Each thing that the line suggests has to make its entry fit. A finished hunt offers a variant for
// each mistyped part where that would.
fn check_suggestion(draft: Draft, aside: Masks, line: Str, is_finished: Bool) {
  (kind, some(suggestion)) = line.trim_suffix(".").cut_text(": in ") else return
  (place, some(advice)) = suggestion.cut_text(", ") else panic("no advice")
  (noun, some(label)) = place.cut(' ') else panic("no label")
  at = position_of(label)
  read = read_advice(advice.trim_suffix(", or declare it a variant"), draft.forms(at))
  Advice { from, to, .. } = read
  outcomes = if noun == "phrase" {
    with_mended_parts(draft, at, read)
  } else {
    with_mended_tags(draft, at, read)
  }

  expect not outcomes.is_empty() and outcomes.all(mended => fits_again(mended, aside, label))

  offers_variant = advice.ends_with("variant")
  if kind == "Likely typo" and noun == "phrase" and from.size == 1 and to.size == 1 {
    phrases = draft.phrases.map(parts => parts.map(part => if part == part_of(from[0]) {
      part_of(to[0])
    } else {
      part
    }))

    would_work = fits_again(Draft { ..draft, phrases }, aside, label)
    expect offers_variant == would_work or (would_work and not is_finished)
  } else {
    expect not offers_variant
  }
}

// The section ends with each declared form that's in no phrase. Returns the lines before those.
fn check_variants(draft: Draft, lines: [Text]) -> [Text] {
  written = numbers(draft.phrases.size).flat_map(at => draft.forms(at))
  declared: List<Text> = ["me", "mi"]
  unused = declared.filter(form => not written.has(form))
  expect lines.ends_with(unused.map(form => "No phrase uses the variant \"{form}\"."))
  expect lines.count(line => line.starts_with("No phrase")) == unused.size
  lines[..lines.size - unused.size]
}

pub fn check(draft: Draft, lines: [Text]) {
  text = check_variants(draft, lines).join("\n")
  expected = smallest_choices(draft)
  is_finished = not text.contains("stopped at its limit")
  var shown = Set<Masks>(), given = Set<List<Text>>()
  for choice in text.split_text("without these:\n").list()[1..] {
    aside = read_choice(draft, choice.lines())
    expect expected.has(aside) and not shown.has(aside)
    shown.add(aside)
    for line in choice.lines() { check_suggestion(draft, aside, line, is_finished) }

    // No two choices give the same advice.
    advice = choice.lines().filter(line => line.contains(": in ")).map(line => "{line}")
    distinct = Set.of(advice).keys().sorted()
    expect advice.is_empty() or not given.has(distinct)
    given.add(distinct)
  }

  hidden = (text.cut_text("Not shown: ").1 else "0").cut(' ').0.to_int() else panic("no count")
  expect shown.size <= 3 and shown.size + hidden <= expected.size
  if is_finished { expect shown.size + hidden == expected.size }
  expect text.contains("At least half") == (is_finished and expected.is_empty())
  expect text.contains("At least half") == text.contains("One typo can still be the cause.")
  expect text.contains("no better sign") == (is_finished and hidden > 0)
  expect text.contains("intended answer fits") == (shown.size > 0 and draft.answer is not none)
}
