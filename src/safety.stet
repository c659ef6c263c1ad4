// Finds the pairs of a solution that every other solution shares.
import ./deduce { Deduction, Index }
import ./groups { Group }
import ./judge { Findings }
import ./runs { with_first_order }
import ./search { Budget, guessing, search }
import ./solution { Solution }

// What's known of a phrase's pair: all solutions have it, some solution doesn't, or neither yet.
pub type Standing = safe | moved | unknown

fn mark_moved(edit standings: List<Standing>, pairing: [Size], rival: [Size]) {
  for phrase, translation in pairing {
    if rival[phrase] != translation { standings[phrase] = :moved }
  }
}

// Pairs a phrase whose own translation isn't in the group with a translation whose phrase isn't.
fn stray_pair(group: Group, pairing: [Size]) -> (Size, Size)? {
  if not group.is_open() { return none }
  offered = Set.of(group.right)
  phrase = try group.left.first_where(each => not offered.has(pairing[each]))
  taken = Set.of(group.left.map(each => pairing[each]))
  (phrase, try group.right.first_where(each => not taken.has(each)))
}

// Tries to finish a guess with a solution that keeps to `pairing` wherever it can. It never goes
// back, so it's quick, but finding none proves nothing.
fn nearby_solution(
  index: Index,
  deduction: Deduction,
  pairing: [Size],
  edit budget: Budget,
) -> Solution? {
  if deduction.is_contradiction or budget.is_spent() { return none }
  for open, fact in deduction.facts {
    (phrase, translation) = stray_pair(fact.group, pairing) else continue
    next = guessing(index, deduction, open, phrase, translation, edit budget)
    return nearby_solution(index, next, pairing, edit budget)
  }

  var nearby = copy pairing
  for pair in deduction.settled_pairs() { nearby[pair.left[0]] = pair.right[0] }
  with_first_order(index.corpus, nearby, deduction.orders, edit budget)
}

// Looks for a rival that gives the phrase another translation, and marks what that shows. If
// it's only a quick look, it ends at the first guess that doesn't lead straight to a contradiction.
fn try_moving(
  edit standings: List<Standing>,
  edit deduction: Deduction,
  index: Index,
  pairing: [Size],
  phrase: Size,
  is_quick: Bool,
  edit budget: Budget,
) {
  open = deduction.group_of(phrase)
  for translation in deduction.facts[open].group.right {
    if translation == pairing[phrase] { continue }
    if budget.is_spent() { return }
    next = guessing(index, deduction, open, phrase, translation, edit budget)
    if next.is_contradiction { continue }
    if is_quick {
      rival = nearby_solution(index, next, pairing, edit budget) else return
      mark_moved(edit standings, pairing, rival.pairing)
      return
    }

    searched = search(index, next, 0, edit budget, expects_none: true)
    if searched.found.first() is some(rival) {
      mark_moved(edit standings, pairing, rival.pairing)
      return
    }

    if searched.ending != :finished { return }
  }

  standings[phrase] = :safe

  // What follows from this pair often settles many others.
  if deduction.facts[open].group.is_open() and not budget.is_spent() {
    deduction = guessing(index, deduction, open, phrase, pairing[phrase], edit budget)
  }
}

// Returns the standing of each phrase in `pairing`, which is that of the findings' solution.
pub fn standings_of(
  index: Index,
  findings: Findings,
  pairing: [Size],
  edit budget: Budget,
) -> List<Standing> {
  // A search that stopped early may have missed the only rival that moves a phrase.
  unmoved: Standing = if findings.search.ending == :finished { :safe } else { :unknown }
  var standings = List.filled(pairing.size, unmoved)
  for rival in findings.rivals { mark_moved(edit standings, pairing, rival.pairing) }

  // A quick look settles most phrases, so it comes before any search that could use up the budget.
  var deduction = findings.deduction
  for is_quick in [true, false] {
    for phrase in 0..pairing.size {
      if standings[phrase] == :unknown {
        try_moving(edit standings, edit deduction, index, pairing, phrase, is_quick, edit budget)
      }
    }
  }

  standings
}
