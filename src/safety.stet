// Finds the pairs of a solution that every other solution shares.
import ./deduce { Deduction, Index }
import ./judge { Findings }
import ./search { Budget, guessing, search }

// What's known of a phrase's pair: all solutions have it, some solution doesn't, or neither yet.
pub type Standing = safe | moved | unknown

fn mark_moved(edit standings: List<Standing>, pairing: [Size], rival: [Size]) {
  for phrase, translation in pairing {
    if rival[phrase] != translation { standings[phrase] = :moved }
  }
}

// Looks for a rival that gives the phrase another translation, and marks what that shows. If
// it's only a quick look, it gives up at the first guess that doesn't contradict itself.
fn try_moving(
  edit standings: List<Standing>,
  edit deduction: Deduction,
  index: Index,
  pairing: [Size],
  phrase: Size,
  is_quick: Bool,
  edit budget: Budget,
) {
  open = deduction.group_of(phrase)
  for translation in deduction.facts[open].group.right {
    if translation == pairing[phrase] { continue }
    if budget.is_spent() { return }
    next = guessing(index, deduction, open, phrase, translation, edit budget)
    if next.is_contradiction { continue }
    if is_quick { return }
    searched = search(index, next, 0, edit budget, expects_none: true)
    if searched.found.first() is some(rival) {
      mark_moved(edit standings, pairing, rival.pairing)
      return
    }

    if searched.ending != :finished { return }
  }

  standings[phrase] = :safe

  // What follows from this pair often settles many others.
  if deduction.facts[open].group.is_open() and not budget.is_spent() {
    deduction = guessing(index, deduction, open, phrase, pairing[phrase], edit budget)
  }
}

// Returns the standing of each phrase in `pairing`, which is that of the findings' solution.
pub fn standings_of(
  index: Index,
  findings: Findings,
  pairing: [Size],
  edit budget: Budget,
) -> List<Standing> {
  // A search that stopped early may have missed the only rival that moves a phrase.
  unmoved: Standing = if findings.search.ending == :finished { :safe } else { :unknown }
  var standings = List.filled(pairing.size, unmoved)
  for rival in findings.rivals { mark_moved(edit standings, pairing, rival.pairing) }

  // Most safe pairs only need a quick look, while finding the other phrases' rivals can use up the
  // budget.
  var deduction = findings.deduction
  for is_quick in [true, false] {
    for phrase in 0..pairing.size {
      if standings[phrase] == :unknown {
        try_moving(edit standings, edit deduction, index, pairing, phrase, is_quick, edit budget)
      }
    }
  }

  standings
}
