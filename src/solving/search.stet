// Tries each way of pairing the entries that counting left open.
import ../puzzle/corpus { Corpus }
import ../puzzle/puzzle { Target }
import ./budget { Budget }
import ./deduction { Deduction }
import ./guessing { guessing }
import ./index { Index }
import ./runs { with_first_order }
import ./solution { Solution, solves }

pub type Ending = finished | found_enough | out_of_steps

pub data Search { found: List<Solution> = [], guesses: Int = 0, ending: Ending = :finished }

pub spec fn has_pairing(found: [Solution], solution: Solution) -> Bool {
  any each in found { each.pairing == solution.pairing }
}

pub spec fn all_solve(corpus: Corpus, found: [Solution]) -> Bool {
  every each in found { solves(corpus, each) }
}

pub spec fn all_differ(found: [Solution]) -> Bool { found.all_distinct(each => each.pairing) }

// Nothing that's been found so far can be found again from this deduction.
spec fn is_new_ground(deduction: Deduction, found: [Solution]) -> Bool {
  deduction.has_no_repeats()
    and all_differ(found)
    and every each in found { not deduction.offers_all(each.pairing) }
}

// It only stops early for the reason that it gives.
pub spec fn Search.has_right_ending(self, max_rivals: Int, budget: Budget) -> Bool {
  match @ending {
    :finished => true
    :found_enough => @found.size > max_rivals
    :out_of_steps => budget.steps <= 0
  }
}

// Once counting has paired every entry, and found no contradiction, a glossary has to exist. But
// there may be no order that fits.
fn only_solution(index: Index, deduction: Deduction, edit budget: Budget) -> Solution? {
  claim if result is some(found) {
    solves(index.corpus, found) and deduction.offers_all(found.pairing)
  }

  claim every solution: Solution {
    if solves(index.corpus, solution) and deduction.allows(solution) {
      result is some(found) and found.pairing == solution.pairing
    }
  }

  pairing = deduction.pairing(index.corpus.size())
  found = with_first_order(index.corpus, pairing, deduction.orders, edit budget)
  if found is none and index.corpus.role_count == 0 { panic("a settled pairing has no glossary") }
  found
}

// Whether each guess at this entry's partner leads straight to a contradiction. If one doesn't, the
// entries that it pairs are added to `paired`.
fn Search.has_no_partner(
  edit self,
  index: Index,
  deduction: Deduction,
  open: Size,
  entry: Target,
  edit paired: Set<Target>,
  edit budget: Budget,
) -> Bool {
  proved require open < deduction.facts.size, deduction.facts[open].group.kind == :entries
  proved require deduction.facts[open].group.holds(entry)
  claim @found == old @found, @ending == old @ending
  claim every solution: Solution {
    if solves(index.corpus, solution) and deduction.allows(solution) { not result }
  }

  pairs =
    deduction.facts[open].group.pairs_of(entry).sorted_by(pair => paired.has(:translation(pair.1)))
  for done, (phrase, translation) in pairs {
    invariant every solution: Solution {
      if solves(index.corpus, solution) and deduction.allows(solution) {
        every pair in pairs[..done] { solution.pairing.get(pair.0) != pair.1 }
      }
    }

    if budget.is_spent() { return false }
    @guesses += 1
    next = guessing(index, deduction, open, phrase, translation, edit budget)
    if next.is_contradiction { continue }
    for pair in next.settled_pairs() { paired.extend(pair.entries()) }
    return false
  }

  true
}

// Whether some open entry has no partner. Counting can't see a flaw in the order, so without this
// the search would meet it anew for each way to pair the other entries.
fn Search.is_hopeless(edit self, index: Index, deduction: Deduction, edit budget: Budget) -> Bool {
  claim @found == old @found, @ending == old @ending
  claim every solution: Solution {
    if solves(index.corpus, solution) and deduction.allows(solution) { not result }
  }

  var paired = Set<Target>()
  for open, fact in deduction.facts {
    if not fact.group.is_open() { continue }
    for entry in fact.group.entries() {
      if budget.is_spent() { return false }
      if not paired.has(entry)
          and @has_no_partner(index, deduction, open, entry, edit paired, edit budget) {
        return true
      }
    }
  }

  false
}

fn Search.explore(
  edit self,
  index: Index,
  deduction: Deduction,
  max_rivals: Int,
  edit budget: Budget,
) {
  claim if all_solve(index.corpus, old @found) { all_solve(index.corpus, @found) }
  claim if old @ending == :finished { @has_right_ending(max_rivals, budget) }
  claim if @ending == :finished { old @ending == :finished }
  claim every solution: Solution {
    if has_pairing(old @found, solution) { has_pairing(@found, solution) }
  }

  claim every solution: Solution {
    if @ending == :finished and solves(index.corpus, solution) and deduction.allows(solution) {
      has_pairing(@found, solution)
    }
  }

  claim every each in @found {
    (old @found).has(each)
      or (deduction.offers_all(each.pairing) and each.pairing.size == index.corpus.size())
  }

  claim if is_new_ground(deduction, old @found) { all_differ(@found) }

  if deduction.is_contradiction { return }
  open = deduction.smallest_open_group() else {
    if only_solution(index, deduction, edit budget) is some(only) { @found.push(only) }
    return
  }

  group = deduction.facts[open].group
  phrase = group.left[0]
  for tried, translation in group.right {
    invariant every solution: Solution {
      if @ending == :finished
          and solves(index.corpus, solution)
          and deduction.allows(solution)
          and group.right[..tried].has(solution.pairing[phrase]) {
        has_pairing(@found, solution)
      }
    }

    invariant if is_new_ground(deduction, old @found) {
      all_differ(@found) and every each in @found {
        (old @found).has(each)
          or (each.pairing.get(phrase) is some(partner) and group.right[..tried].has(partner))
      }
    }

    if @found.size > max_rivals {
      @ending = :found_enough
    } else if budget.is_spent() {
      @ending = :out_of_steps
    }

    if @ending != :finished { return }

    @guesses += 1
    next = guessing(index, deduction, open, phrase, translation, edit budget)

    // Each earlier guess gave this phrase another translation, so none of its finds can recur.
    prove if is_new_ground(deduction, old @found) { is_new_ground(next, @found) }
    @explore(index, next, max_rivals, edit budget)
  }
}

// Finds the solutions that `deduction` allows, until one has `max_rivals` rivals or the budget is
// spent. If there are roles, or if it `expects_none`, it first looks for an entry with no partner.
pub fn search(
  index: Index,
  deduction: Deduction,
  max_rivals: Int,
  edit budget: Budget,
  expects_none: Bool = false,
) -> Search {
  claim all_solve(index.corpus, result.found), result.has_right_ending(max_rivals, budget)
  claim every each in result.found { deduction.offers_all(each.pairing) }

  // No pairing is found twice.
  claim if deduction.has_no_repeats() { all_differ(result.found) }

  // A search that finished has missed nothing.
  claim every solution: Solution {
    if result.ending == :finished
        and solves(index.corpus, solution)
        and deduction.allows(solution) {
      has_pairing(result.found, solution)
    }
  }

  var state = Search {}
  if (index.corpus.role_count > 0 or expects_none) and not deduction.is_contradiction {
    // Half of the budget is kept back, since this finds no solution if there is one.
    kept = budget.steps / 2
    budget.spend(kept)
    is_hopeless = state.is_hopeless(index, deduction, edit budget)
    budget.steps += kept
    if is_hopeless { return state }
  }

  state.explore(index, deduction, max_rivals, edit budget)
  state
}
