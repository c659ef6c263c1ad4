// Finds the pairs of a solution that every other solution shares.
import ../proving/written { fits }
import ../puzzle/corpus { Corpus }
import ../puzzle/puzzle { Puzzle }
import ./budget { Budget }
import ./deduction { Deduction }
import ./groups { Group }
import ./guessing { guessing }
import ./index { Index }
import ./judge { Findings }
import ./runs { with_first_order }
import ./search { all_solve, has_pairing, search }
import ./solution { Solution, solves }

// What's known of a phrase's pair: all solutions have it, some solution doesn't, or neither yet.
pub type Standing = safe | moved | unknown

// Each standing is true of the puzzle as it was written.
pub spec fn are_true_of(standings: [Standing], puzzle: Puzzle, pairing: [Size]) -> Bool {
  standings.size == puzzle.phrases.size and every phrase, standing in standings {
    match standing {
      :safe => every other: List<Size> {
        if fits(puzzle, other) { other.get(phrase) == pairing.get(phrase) }
      }
      :moved => any other: List<Size> {
        fits(puzzle, other) and other.get(phrase) != pairing.get(phrase)
      }
      :unknown => true
    }
  }
}

spec fn is_forced(corpus: Corpus, pairing: [Size], phrase: Int) -> Bool {
  every other: Solution {
    if solves(corpus, other) { other.pairing.get(phrase) == pairing.get(phrase) }
  }
}

// No solution gives the phrase one of these translations, unless it's the one in `pairing`.
spec fn are_ruled_out(translations: [Size], corpus: Corpus, pairing: [Size], phrase: Size) -> Bool {
  every other: Solution {
    if solves(corpus, other)
        and other.pairing.get(phrase) is some(partner)
        and translations.has(partner) {
      pairing.get(phrase) == partner
    }
  }
}

// Each standing is true of the numbered lists.
pub spec fn are_right(standings: [Standing], corpus: Corpus, pairing: [Size]) -> Bool {
  standings.size == pairing.size and every phrase, standing in standings {
    if standing != :unknown { (standing == :safe) == is_forced(corpus, pairing, phrase) }
  }
}

// The deduction offers no pair twice, and rules out no solution.
spec fn is_sound(deduction: Deduction, corpus: Corpus) -> Bool {
  deduction.has_no_repeats() and every other: Solution {
    if solves(corpus, other) { deduction.allows(other) }
  }
}

fn mark_moved(edit standings: List<Standing>, pairing: [Size], rival: [Size]) {
  claim standings.size == old standings.size
  claim every at, standing in standings {
    standing
      == if at < pairing.size and rival.get(at) != pairing[at] {
        :moved
      } else {
        (old standings)[at]
      }
  }

  for phrase, translation in pairing {
    if rival[phrase] != translation { standings[phrase] = :moved }
  }
}

// Pairs a phrase whose own translation isn't in the group with a translation whose phrase isn't.
fn stray_pair(group: Group, pairing: [Size]) -> (Size, Size)? {
  if not group.is_open() { return none }
  offered = Set.of(group.right)
  phrase = try group.left.first_where(each => not offered.has(pairing[each]))
  taken = Set.of(group.left.map(each => pairing[each]))
  (phrase, try group.right.first_where(each => not taken.has(each)))
}

// Tries to finish a guess with a solution that keeps to `pairing` wherever it can. It never goes
// back, so it's quick, but finding none proves nothing.
fn nearby_solution(
  index: Index,
  deduction: Deduction,
  pairing: [Size],
  edit budget: Budget,
) -> Solution? {
  claim if result is some(found) { solves(index.corpus, found) }
  claim if old budget.steps <= 0 { budget.steps <= 0 }

  if deduction.is_contradiction or budget.is_spent() { return none }
  for open, fact in deduction.facts {
    (phrase, translation) = stray_pair(fact.group, pairing) else continue
    next = guessing(index, deduction, open, phrase, translation, edit budget)
    return nearby_solution(index, next, pairing, edit budget)
  }

  var nearby = copy pairing
  for pair in deduction.settled_pairs() { nearby[pair.left[0]] = pair.right[0] }
  with_first_order(index.corpus, nearby, deduction.orders, edit budget)
}

// What came of looking for a rival that gives a phrase another translation.
type Outcome = rival(Solution) | no_rival | gave_up

spec fn Outcome.is_true_of(self, corpus: Corpus, pairing: [Size], phrase: Size) -> Bool {
  match self {
    :rival(rival) => solves(corpus, rival)
    :no_rival => is_forced(corpus, pairing, phrase)
    :gave_up => true
  }
}

// Ends at the first guess that doesn't lead straight to a contradiction, with the rival nearby if
// there is one.
fn quick_look(
  index: Index,
  deduction: Deduction,
  pairing: [Size],
  phrase: Size,
  edit budget: Budget,
) -> Outcome {
  proved require is_sound(deduction, index.corpus)
  proved require phrase < pairing.size, pairing.size == index.corpus.size()
  claim result.is_true_of(index.corpus, pairing, phrase)
  claim if old budget.steps <= 0 { budget.steps <= 0 }

  open = deduction.group_of(phrase)
  translations = deduction.facts[open].group.right
  for tried, translation in translations {
    invariant are_ruled_out(translations[..tried], index.corpus, pairing, phrase)

    if translation == pairing[phrase] { continue }
    if budget.is_spent() { return :gave_up }
    next = guessing(index, deduction, open, phrase, translation, edit budget)
    if next.is_contradiction { continue }
    return :rival(nearby_solution(index, next, pairing, edit budget) else return :gave_up)
  }

  :no_rival
}

// Searches all that follows from each other translation of the phrase.
fn full_search(
  index: Index,
  deduction: Deduction,
  pairing: [Size],
  phrase: Size,
  edit budget: Budget,
) -> Outcome {
  proved require is_sound(deduction, index.corpus)
  proved require phrase < pairing.size, pairing.size == index.corpus.size()
  claim result.is_true_of(index.corpus, pairing, phrase)

  // It settles the phrase unless the budget is spent.
  claim if result is :rival(rival) { rival.pairing.get(phrase) != pairing[phrase] }
  claim if old budget.steps <= 0 or result is :gave_up { budget.steps <= 0 }

  open = deduction.group_of(phrase)
  translations = deduction.facts[open].group.right
  for tried, translation in translations {
    invariant are_ruled_out(translations[..tried], index.corpus, pairing, phrase)

    if translation == pairing[phrase] { continue }
    if budget.is_spent() { return :gave_up }
    next = guessing(index, deduction, open, phrase, translation, edit budget)
    if next.is_contradiction { continue }
    searched = search(index, next, 0, edit budget, expects_none: true)
    if searched.found.first() is some(rival) { return :rival(rival) }
    if searched.ending != :finished { return :gave_up }
  }

  :no_rival
}

// Marks what the outcome for a phrase shows.
fn record(
  edit standings: List<Standing>,
  edit deduction: Deduction,
  index: Index,
  pairing: [Size],
  phrase: Size,
  outcome: Outcome,
  edit budget: Budget,
) {
  proved require are_right(standings, index.corpus, pairing), is_sound(deduction, index.corpus)
  proved require phrase < pairing.size, pairing.size == index.corpus.size()
  proved require outcome.is_true_of(index.corpus, pairing, phrase)
  claim are_right(standings, index.corpus, pairing), is_sound(deduction, index.corpus)
  claim if old budget.steps <= 0 { budget.steps <= 0 }

  // Nothing is forgotten, and the phrase is settled if the outcome settles it.
  claim every at, standing in standings {
    if standing == :unknown { (old standings)[at] == :unknown }
  }

  claim if standings[phrase] == :unknown {
    outcome is :gave_up
      or (outcome is :rival(rival) and rival.pairing.get(phrase) == pairing[phrase])
  }

  match outcome {
    :gave_up => {}
    :rival(rival) => mark_moved(edit standings, pairing, rival.pairing)
    :no_rival => {
      standings[phrase] = :safe

      // What follows from this pair often settles many others.
      open = deduction.group_of(phrase)
      if deduction.facts[open].group.is_open() and not budget.is_spent() {
        deduction = guessing(index, deduction, open, phrase, pairing[phrase], edit budget)
      }
    }
  }
}

// Returns the standing of each phrase in `pairing`, which is that of the findings' solution.
pub fn standings_of(
  index: Index,
  findings: Findings,
  pairing: [Size],
  edit budget: Budget,
) -> List<Standing> {
  proved require pairing.size == index.corpus.size(), all_solve(index.corpus, findings.rivals)
  proved require is_sound(findings.deduction, index.corpus)
  proved require every other: Solution {
    if solves(index.corpus, other) and findings.search.ending == :finished {
      other.pairing == pairing or has_pairing(findings.rivals, other)
    }
  }

  claim are_right(result, index.corpus, pairing)

  // Only the limit leaves a phrase unknown.
  claim if result.has(:unknown) { findings.search.ending != :finished and budget.steps <= 0 }

  // A search that stopped early may have missed the only rival that moves a phrase.
  unmoved: Standing = if findings.search.ending == :finished { :safe } else { :unknown }
  var standings = List.filled(pairing.size, unmoved)
  for done, rival in findings.rivals {
    invariant every phrase, standing in standings {
      if standing == :moved {
        not is_forced(index.corpus, pairing, phrase)
      } else {
        standing == unmoved
          and every each in findings.rivals[..done] { each.pairing.get(phrase) == pairing[phrase] }
      }
    }

    mark_moved(edit standings, pairing, rival.pairing)
  }

  // This leaves out the chain of steps, which can be very large.
  var deduction = Deduction { facts: findings.deduction.facts, orders: findings.deduction.orders }

  // A quick look settles most phrases, so it comes before any search that could use up the budget.
  for phrase in 0..pairing.size {
    if standings[phrase] != :unknown { continue }
    outcome = quick_look(index, deduction, pairing, phrase, edit budget)
    record(edit standings, edit deduction, index, pairing, phrase, outcome, edit budget)
  }

  for phrase in 0..pairing.size {
    if standings[phrase] != :unknown { continue }
    outcome = full_search(index, deduction, pairing, phrase, edit budget)
    record(edit standings, edit deduction, index, pairing, phrase, outcome, edit budget)
  }

  standings
}
