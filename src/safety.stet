// Finds the pairs of a solution that every other solution shares.
import ./judge { Findings }

// What's known of a phrase's pair: all solutions have it, some solution doesn't, or neither yet.
pub type Standing = safe | moved | unknown

fn mark_moved(edit standings: List<Standing>, pairing: [Size], rival: [Size]) {
  for phrase, translation in pairing {
    if rival[phrase] != translation { standings[phrase] = :moved }
  }
}

// Returns the standing of each phrase in `pairing`, which is that of the findings' solution.
pub fn standings_of(findings: Findings, pairing: [Size]) -> List<Standing> {
  // A search that stopped early may have missed the only rival that moves a phrase.
  unmoved: Standing = if findings.search.ending == :finished { :safe } else { :unknown }
  var standings = List.filled(pairing.size, unmoved)
  for pair in findings.deduction.settled_pairs() { standings[pair.left[0]] = :safe }
  for rival in findings.rivals { mark_moved(edit standings, pairing, rival.pairing) }
  standings
}
