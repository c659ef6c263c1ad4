// Decides what the data supports.
import ../proving/written { fits }
import ../puzzle/puzzle { Puzzle }
import ./budget { Budget }
import ./counting { deduce }
import ./deduction { Deduction }
import ./index { Index }
import ./order_steps { follow_order }
import ./role_order { Order }
import ./runs { fitting_orders, order_fits, with_first_order, with_order }
import ./search { Search, all_differ, all_solve, has_pairing, search }
import ./solution { Solution, solves }

pub type Verdict = unique | ambiguous | impossible | undecided
pub type Answer = not_given | fits | does_not_fit

pub data Findings {
  verdict: Verdict,
  answer: Answer,
  // The intended answer if it fits, and otherwise the first solution that was found.
  solution: Solution?,
  // Each order that fits the solution's pairing.
  orders: List<Order>,
  // The other solutions that were found. Each has the solution's order if that fits it.
  rivals: List<Solution>,
  deduction: Deduction,
  search: Search,
}

// The solution's pairing, and then each rival's.
spec fn Findings.pairings(self) -> [List<Size>] {
  first = @solution else return []
  [first.pairing] + @rivals.map(rival => rival.pairing)
}

// Each pairing fits and is listed once, and a search that finished has listed them all.
spec fn Findings.list_what_fits(self, puzzle: Puzzle) -> Bool {
  @pairings().all_distinct(pairing => pairing)
    and (every pairing in @pairings() { fits(puzzle, pairing) })
    and every pairing: List<Size> {
      if @search.ending == :finished and fits(puzzle, pairing) { @pairings().has(pairing) }
    }
}

// All that the report's first two lines say is true of the puzzle as it was written.
pub spec fn Findings.are_true_of(self, puzzle: Puzzle) -> Bool {
  count = @pairings().size
  is_finished = @search.ending == :finished
  has_right_verdict = match @verdict {
    :unique => is_finished and count == 1
    :impossible => is_finished and count == 0
    :ambiguous => count >= 2
    :undecided => not is_finished and count < 2
  }

  has_right_answer = match puzzle.answer {
    none => @answer == :not_given
    some(intended) if fits(puzzle, intended) => @answer == :fits and @pairings().first() == intended
    some(_) => @answer == :does_not_fit
  }

  @list_what_fits(puzzle) and has_right_verdict and has_right_answer
}

// Two solutions settle the question, however much of the search is left.
table verdict_of(has_solution: Bool, has_rival: Bool, is_finished: Bool) -> Verdict {
  _     | true  | _     => :ambiguous
  _     | false | false => :undecided
  true  | false | true  => :unique
  false | false | true  => :impossible
}

// Gives a rival this order, unless it doesn't fit.
fn keeping(index: Index, rival: Solution, order: Order) -> Solution {
  claim result.pairing == rival.pairing,
    if solves(index.corpus, rival) { solves(index.corpus, result) }
  claim if order_fits(index.corpus, rival.pairing, order) { result.order == order }

  if rival.order == order { return rival }
  with_order(index.corpus, rival.pairing, order) else rival
}

// The search stops once it has a solution and `max_rivals` more. It gets no help from the intended
// answer.
pub fn judge(
  index: Index,
  intended: List<Size>?,
  max_rivals: Int,
  edit budget: Budget,
) -> Findings {
  // All that's shown is a solution, and a rival really differs.
  claim if result.solution is some(first) {
    solves(index.corpus, first)
      and all_solve(index.corpus, result.rivals)
      and every rival in result.rivals { rival.pairing != first.pairing }
  }

  // Each order that fits the solution is counted once, and a rival keeps its order if it can.
  claim if result.solution is some(first) {
    result.orders.all_distinct(order => order)
      and (every order: Order {
        result.orders.has(order) == order_fits(index.corpus, first.pairing, order)
      })
      and every rival in result.rivals {
        if order_fits(index.corpus, rival.pairing, first.order) { rival.order == first.order }
      }
  }

  // No rival is counted twice, and after a finished search none is left out.
  claim result.deduction.has_no_repeats()
  claim all_differ(result.rivals), if result.solution is none { result.rivals.is_empty() }
  claim every other: Solution {
    if solves(index.corpus, other) and result.search.ending == :finished {
      result.solution is some(first)
        and (first.pairing == other.pairing or has_pairing(result.rivals, other))
    }
  }

  // Only a search that finished, or found a rival, decides anything.
  claim (result.verdict == :ambiguous) == (result.solution is not none and result.rivals.size > 0)
  claim (result.verdict == :undecided)
    == (result.search.ending != :finished and result.rivals.size == 0)

  // A puzzle with a rival is never called unique, and one with a solution never impossible.
  claim if result.verdict == :unique {
    result.search.ending == :finished and result.solution is not none
  }

  claim every other: Solution {
    if solves(index.corpus, other) {
      result.deduction.allows(other)
        and result.verdict != :impossible
        and if result.verdict == :unique {
          result.solution is some(only) and other.pairing == only.pairing
        }
    }
  }

  // The intended answer is said to fit just if it does.
  claim (result.answer == :not_given) == (intended is none)
  claim if result.answer == :fits { result.solution is some(first) and intended == first.pairing }
  claim every other: Solution {
    if solves(index.corpus, other) and intended == other.pairing { result.answer == :fits }
  }

  // Whatever passes is unique, and is what the committee intended if it said.
  claim if exit_code(result.verdict, result.answer) == 0 {
    result.verdict == :unique
      and if intended is some(pairing) { result.solution is some(only) and only.pairing == pairing }
  }

  var deduction = deduce(index)
  follow_order(edit deduction, index, edit budget)
  searched = search(index, deduction, max_rivals, edit budget)
  fitting = if intended is some(pairing) {
    with_first_order(index.corpus, pairing, index.orders, edit budget)
  } else {
    none
  }

  solution = fitting else searched.found.first()
  var orders = List<Order>(), rivals = List<Solution>()
  if solution is some(first) {
    orders = fitting_orders(index.corpus, first.pairing, index.orders, edit budget)
    rivals = searched.found
      .filter(other => other.pairing != first.pairing)
      .map(other => keeping(index, other, first.order))
  }

  Findings {
    verdict: verdict_of(solution is not none, not rivals.is_empty(), searched.ending == :finished),
    answer: if intended is none {
      :not_given
    } else if fitting is none {
      :does_not_fit
    } else {
      :fits
    },
    solution,
    orders,
    rivals,
    deduction,
    search: searched,
  }
}

// Whether a typo could be to blame.
pub fn Findings.is_broken(self) -> Bool { @verdict == :impossible or @answer == :does_not_fit }

// A known flaw exits with 1, even if the search didn't finish.
pub table exit_code(verdict: Verdict, answer: Answer) -> u8 {
  _                         | :does_not_fit => 1
  :ambiguous or :impossible | _             => 1
  :undecided                | _             => 3
  :unique                   | _             => 0
}
