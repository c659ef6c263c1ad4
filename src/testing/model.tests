// Random puzzles, and a slow solver that's written from the spec and calls none of the real code.
import random

// Phrase i has the label Pi, and translation i has the label Ti.
pub data Draft {
  phrases: List<List<Text>>,
  translations: List<List<Text>>,
  answer: List<Size>?,
  // For each translation, the role that each tag fills. Either list is empty if there are no roles.
  roles: List<List<Text>> = [],
}

pub fn Draft.roles_of(self, translation: Size) -> List<Text> { @roles.get(translation) else [] }

pub fn Draft.used_roles(self) -> List<Text> {
  Set.of(@roles.flat_map(each => each)).keys().sorted()
}

pub fn Draft.filler(self, translation: Size, role: Text) -> List<Text> {
  numbers(@roles_of(translation).size)
    .filter(at => @roles[translation][at] == role)
    .map(at => @translations[translation][at])
}

pub fn numbers(size: Int) -> List<Size> { List.filled_by(size, at => at) }

fn shuffled<T: Copy>(items: [T], edit rng: random.Rng) -> List<T> {
  var result = copy items
  rng.shuffle(edit result)
  result
}

const parts: List<Text> = ["ka", "lo", "mi", "nu", "pe", "so"]
const meanings: List<Text> = ["dog", "cat", "plural", "past", "eat", "big"]

// In a regular list, each entry has two symbols and each symbol occurs twice, so counting seldom
// helps.
fn random_entries(is_regular: Bool, size: Int, edit rng: random.Rng) -> List<List<Size>> {
  var entries = List<List<Size>>()
  if is_regular {
    for at, other in shuffled(numbers(size), edit rng) { entries.push([at, other]) }
    return entries
  }

  symbol_count = rng.between(1, 5)
  for _ in 0..size {
    var entry = List<Size>()
    for _ in 0..rng.between(1, 3) { entry.push(rng.below(symbol_count)) }
    entries.push(entry)
  }

  entries
}

// Most drafts have a solution. The others have unrelated lists, or a token or two that's wrong.
pub fn random_draft(edit rng: random.Rng) -> Draft {
  size = rng.between(1, 6)
  is_regular = rng.chance(0.3)
  left = random_entries(is_regular, size, edit rng)
  var right = if rng.chance(0.2) { random_entries(is_regular, size, edit rng) } else { copy left }
  for _ in 0..2 {
    if rng.chance(0.2) { right[rng.below(size)][0] = rng.below(6) }
  }

  glossary = shuffled(meanings, edit rng)
  answer = shuffled(numbers(size), edit rng)
  var translations = List.filled(size, List<Text>())
  for at, entry in right {
    translations[answer[at]] = shuffled(entry.map(n => glossary[n]), edit rng)
  }

  Draft {
    phrases: left.map(entry => entry.map(n => parts[n])),
    translations,
    answer: if rng.chance(0.5) { answer } else { none },
  }
}

pub const role_names: List<Text> = ["subject", "verb", "object", "place"]

// A draft in a language that has an order. Many of its sentences are an earlier one with its words
// in other roles, and a few have no roles, a wrong tag, a missing token or their parts in a
// wrong order.
pub fn ordered_draft(edit rng: random.Rng) -> Draft {
  size = rng.between(1, 6)
  order = shuffled(role_names[..rng.between(2, 4)], edit rng)
  symbol_count = rng.between(2, 6)
  glossary = shuffled(meanings, edit rng)
  answer = shuffled(numbers(size), edit rng)
  blank = List.filled(size, List<Text>())
  var draft = Draft { phrases: blank, translations: blank, answer: none, roles: blank }
  var words = List<List<Size>>()
  for phrase, translation in answer {
    if words.is_empty() or rng.chance(0.6) {
      words.clear()
      for _ in 0..rng.between(1, min(3, order.size)) {
        words.push([rng.below(symbol_count)])
        if rng.chance(0.25) { words[words.size - 1].push(rng.below(symbol_count)) }
      }
    }

    used = shuffled(numbers(order.size), edit rng)[..words.size].sorted()
    for at, word in shuffled(words, edit rng) {
      draft.phrases[phrase].append(shuffled(word.map(n => parts[n]), edit rng))
      draft.translations[translation].append(word.map(n => glossary[n]))
      draft.roles[translation].append(word.map(_ => order[used[at]]))
    }

    if rng.chance(0.1) { rng.shuffle(edit draft.phrases[phrase]) }
    if rng.chance(0.05) { draft.translations[translation][0] = meanings[rng.below(6)] }
    if draft.phrases[phrase].size > 1 and rng.chance(0.05) { _ = draft.phrases[phrase].pop() }
    if draft.roles[translation].size > 1 and rng.chance(0.05) {
      _ = draft.translations[translation].pop()
      _ = draft.roles[translation].pop()
    }

    if rng.chance(0.15) { draft.roles[translation].clear() }
  }

  Draft { ..draft, answer: if rng.chance(0.5) { answer } else { none } }
}

pub fn any_draft(has_order: Bool, edit rng: random.Rng) -> Draft {
  if has_order { ordered_draft(edit rng) } else { random_draft(edit rng) }
}

// A draft that may also have a wrong vowel, a hyphen left out, or an answer that's only a guess.
pub fn careless_draft(has_order: Bool, edit rng: random.Rng) -> Draft {
  var draft = any_draft(has_order, edit rng)
  if rng.chance(0.15) {
    draft.answer = shuffled(numbers(draft.phrases.size), edit rng)
  }

  at = rng.below(draft.phrases.size)
  if rng.chance(0.1) { draft.phrases[at] = [draft.phrases[at].join("")] }
  if rng.chance(0.2) {
    slip = rng.below(draft.phrases.size)
    draft.phrases[slip][0] = draft.phrases[slip][0][..1] + "o"
  }

  draft
}

// Half of the time, "mi" is written as its variant.
pub fn Draft.forms(self, phrase: Size) -> List<Text> {
  @phrases[phrase].map(part => if part == "mi" and phrase % 2 == 0 { "me" } else { part })
}

// The draft's part that a written form spells.
pub fn part_of(form: Str) -> Text {
  if form == "me" { "mi" } else { form }
}

pub fn parts_of(forms: [Text]) -> List<Text> { forms.map(form => part_of(form)) }

// A report's equations name a part by all of its forms.
pub fn part_named(name: Str) -> Text {
  if name == "me/mi" { "mi" } else { name }
}

// The translation's tags, with any roles in this order.
pub fn Draft.tags(self, translation: Size, order: [Text]) -> Text {
  roles = order.filter(role => @roles_of(translation).has(role))
  if roles.is_empty() { return @translations[translation].join(" ") }
  roles.map(role => "{role}: {@filler(translation, role).join(" ")}").join(", ")
}

// Writes the lines, and any roles, in a random order.
pub fn Draft.file(self, edit rng: random.Rng) -> Text {
  var text = "[variants]\nme / mi\n[phrases]\n"
  for at in shuffled(numbers(@phrases.size), edit rng) {
    text.add("P{at}. {@forms(at).join("-")}\n")
  }

  text.add("[translations]\n")
  for at in shuffled(numbers(@phrases.size), edit rng) {
    text.add("T{at}. Sentence {at} | {@tags(at, shuffled(@used_roles(), edit rng))}\n")
  }

  if not @roles.is_empty() {
    text.add("[roles]\n{shuffled(role_names, edit rng).join(", ")}\n")
  }

  if @answer is some(answer) {
    text.add("[answer]\n")
    for at in shuffled(numbers(@phrases.size), edit rng) { text.add("P{at} = T{answer[at]}\n") }
  }

  text
}

pub fn orders(size: Int) -> List<List<Size>> {
  if size == 0 { return [[]] }
  orders(size - 1).flat_map(rest => numbers(size).map(at => rest[..at] + [size - 1] + rest[at..]))
}

// Tries each way of giving the unglossed parts a meaning that's still free.
pub fn has_glossary(pairs: [(List<Text>, List<Text>)], glossary: Map<Text, Text>) -> Bool {
  [(phrase, translation), ..] = pairs else return true
  part = phrase.first_where(each => not glossary.has(each))
    else return phrase.map(each => glossary[each]).sorted() == translation.sorted()
      and has_glossary(pairs[1..], glossary)

  translation.any(meaning => {
    var longer = copy glossary
    longer[part] = meaning
    not glossary.values().has(meaning) and has_glossary(pairs, longer)
  })
}

// Cuts a phrase into a run for each role of the translation, each with the tags that it has to
// mean.
pub fn Draft.runs(
  self,
  phrase: Size,
  translation: Size,
  order: [Text],
) -> List<(List<Text>, List<Text>)> {
  var rest = copy @phrases[phrase], runs = List<(List<Text>, List<Text>)>()
  if @roles_of(translation).is_empty() or rest.size != @translations[translation].size {
    return [(rest, @translations[translation])]
  }

  for role in order {
    tags = @filler(translation, role)
    later = rest.split_off(tags.size)
    runs.push((replace(edit rest, later), tags))
  }

  runs
}

pub fn Draft.all_runs(self, pairing: [Size], order: [Text]) -> List<(List<Text>, List<Text>)> {
  numbers(pairing.size).flat_map(at => @runs(at, pairing[at], order))
}

pub fn Draft.all_orders(self) -> List<List<Text>> {
  roles = @used_roles()
  orders(roles.size).map(order => order.map(at => roles[at])).sorted()
}

// Every order in which some one-to-one glossary explains the pairing, alphabetically.
pub fn Draft.orders_for(self, pairing: [Size]) -> List<List<Text>> {
  pairs = numbers(pairing.size).map(at => (@phrases[at], @translations[pairing[at]]))
  if not has_glossary(pairs, Map()) { return [] }
  @all_orders().filter(order => has_glossary(@all_runs(pairing, order), Map()))
}

// Every pairing that some glossary and order explain.
pub fn solutions_of(draft: Draft) -> List<List<Size>> {
  orders(draft.phrases.size).filter(pairing => not draft.orders_for(pairing).is_empty()).sorted()
}

// A choice of entries to set aside, as a bit for each phrase and each translation.
pub type Masks = (Int, Int)

pub fn has_bit(mask: Int, at: Size) -> Bool { (mask >> at) & 1 == 1 }

// Just these entries, in this order. If there's an answer, they have to be whole pairs of it.
pub fn Draft.only(self, phrases: [Size], translations: [Size]) -> Draft {
  Draft {
    phrases: phrases.map(at => @phrases[at]),
    translations: translations.map(at => @translations[at]),
    answer: @answer.map(
      answer => phrases.map(at => Size(translations.find(answer[at]) else panic("half of a pair")))
    ),
    roles: translations.map(at => @roles_of(at)),
  }
}

pub fn rest_works(draft: Draft, masks: Masks) -> Bool {
  all = numbers(draft.phrases.size)
  phrases = all.filter(at => not has_bit(masks.0, at))
  translations = all.filter(at => not has_bit(masks.1, at))
  if draft.answer is some(answer) and phrases.map(at => answer[at]).sorted() != translations {
    return false
  }

  rest = draft.only(phrases, translations)
  solutions_of(rest).any(pairing => rest.answer is none or rest.answer == pairing)
}

// Whether the labeled entry fits with a partner and all that wasn't set aside.
pub fn fits_again(draft: Draft, aside: Masks, label: Str) -> Bool {
  all = numbers(draft.phrases.size)
  all.any(phrase => all.any(translation => {
    has_bit(aside.0, phrase)
      and has_bit(aside.1, translation)
      and (label == "P{phrase}" or label == "T{translation}")
      and rest_works(draft, (aside.0 - (1 << phrase), aside.1 - (1 << translation)))
  }))
}

pub fn smallest_choices(draft: Draft) -> List<Masks> {
  size = draft.phrases.size
  for count in 1..size {
    if 2 * count >= size { break }
    masks =
      List.filled_by(1 << size, mask => Int(mask)).filter(mask => u64(mask).count_ones() == count)
    found = masks
      .flat_map(left => masks.map(right => (left, right)))
      .filter(both => rest_works(draft, both))
    if not found.is_empty() { return found }
  }

  []
}

// The position in the draft of the entry with this label.
pub fn position_of(label: Str) -> Size {
  Size(label[1..].to_int() else panic("not a draft's label"))
}
