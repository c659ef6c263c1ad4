// Compares each reordering that's advised with all the moves that the slow solver finds to fit.
import random
import ../puzzle/parse { parse }
import ../testing/model {
  Draft, has_glossary, numbers, ordered_draft, orders, parts_of, position_of, rest_works,
}
import ./diagnosis { diagnose }

type Parts = List<Text>

// Cuts the parts into words at random.
fn random_words(parts: [Text], edit rng: random.Rng) -> List<Parts> {
  var words = List<Parts>()
  spacing = rng.float()
  for part in parts {
    if words.is_empty() or rng.chance(spacing) { words.push([]) }
    words[words.size - 1].push(part)
  }

  words
}

// What the first phrase could become by moving its words, and by moving its runs.
type Moves { of_words: Set<Parts> = Set(), of_runs: Set<Parts> = Set() }

fn Moves.find_in(edit self, draft: Draft, words: [Parts]) {
  pairings = if draft.answer is some(answer) { [answer] } else { orders(draft.phrases.size) }
  for pairing in pairings {
    pairs = numbers(pairing.size).map(at => (draft.phrases[at], draft.translations[pairing[at]]))
    if not has_glossary(pairs, Map()) { continue }
    for order in draft.all_orders() {
      others = numbers(pairing.size)[1..].flat_map(at => draft.runs(at, pairing[at], order))
      if not has_glossary(others, Map()) { continue }
      for parts in Set.of(orders(words.size).map(moved => moved.flat_map(at => words[at]))) {
        mended = Draft { ..draft, phrases: [parts] }
        if has_glossary(mended.runs(0, pairing[0], order) + others, Map()) { @of_words.add(parts) }
      }

      for written in draft.all_orders() {
        runs = draft.runs(0, pairing[0], written)
        if runs.size == order.size and has_glossary(runs + others, Map()) {
          @of_runs.add(order.flat_map(role => runs[written.find(role) else panic("no role")].0))
        }
      }
    }
  }
}

// Tries the phrase with each partner that was set aside, and all the entries that weren't.
fn moves_for(draft: Draft, aside: Selection, phrase: Size, words: [Parts]) -> Moves {
  all = numbers(draft.phrases.size)
  phrases = [phrase] + all.filter(at => not aside.phrases.has(at))
  var moves = Moves {}
  if draft.answer is some(answer) {
    moves.find_in(draft.only(phrases, phrases.map(at => answer[at])), words)
    return moves
  }

  for partner in aside.translations {
    translations = all.filter(at => at == partner or not aside.translations.has(at))
    moves.find_in(draft.only(phrases, translations), words)
  }

  moves
}

type Moved = words | runs | parts

// Draws a puzzle with a phrase or two out of order, and returns what each reordering had to move.
fn checked_moves(edit rng: random.Rng) -> List<Moved> {
  var draft = ordered_draft(edit rng)
  for _ in 0..rng.between(1, 2) {
    edit parts = draft.phrases[rng.below(draft.phrases.size)]
    var pieces = random_words(parts, edit rng)
    rng.shuffle(edit pieces)
    parts = pieces.flatten()
  }

  if rest_works(draft, (0, 0)) { return [] }
  var text = draft.file(edit rng), words = List<List<Parts>>()
  for at in numbers(draft.phrases.size) {
    spaced = random_words(draft.forms(at), edit rng)
    written = spaced.map(word => word.join("-")).join(" ")
    text = text.replace("P{at}. {draft.forms(at).join("-")}\n", "P{at}. {written}\n")
    words.push(spaced.map(word => parts_of(word)))
  }

  puzzle = parse(text)
  diagnosis = diagnose(puzzle, 10_000_000)
  expect diagnosis.is_finished
  var made = List<Moved>()
  for suspect in diagnosis.suspects {
    aside = Selection {
      phrases: suspect.aside.phrases.map(at => position_of(puzzle.phrases[at].label)),
      translations: suspect.aside.translations.map(
        at => position_of(puzzle.translations[at].label)
      ),
    }

    for repair in suspect.repairs.filter(each => each.change.only_reorders()) {
      phrase = position_of(repair.target.entry_in(puzzle).label)
      advised = parts_of(repair.change.to)
      moves = moves_for(draft, aside, phrase, words[phrase])
      if not moves.of_words.is_empty() {
        expect moves.of_words.has(advised)
        made.push(:words)
      } else if not moves.of_runs.is_empty() {
        expect moves.of_runs.has(advised)
        made.push(:runs)
      } else {
        made.push(:parts)
      }
    }
  }

  made
}

test "a reordering moves whole words if that's enough, or else whole runs if that is" {
  set_time_limit(120s)
  var rng = random.new(each(0..4)), counts = Map<Moved, Int>()
  for _ in 0..1500 {
    for move in checked_moves(edit rng) { counts.increment(move) }
  }

  expect Moved.all.all(move => (counts.get(move) else 0) >= 5)
}
