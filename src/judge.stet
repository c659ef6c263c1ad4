// Decides what the data supports.
import ./deduce { Deduction, Index, deduce }
import ./search { Budget, Search, search }
import ./solution { Solution, with_glossary }

pub type Verdict = unique | ambiguous | impossible | undecided
pub type Answer = not_given | fits | does_not_fit

pub data Findings {
  verdict: Verdict,
  answer: Answer,
  // The intended answer if it fits, and otherwise the first solution that was found.
  solution: Solution?,
  // The other solutions that were found.
  rivals: List<Solution>,
  deduction: Deduction,
  search: Search,
}

// Two solutions settle the question, however much of the search is left.
table verdict_of(has_solution: Bool, has_rival: Bool, is_finished: Bool) -> Verdict {
  _     | true  | _     => :ambiguous
  _     | false | false => :undecided
  true  | false | true  => :unique
  false | false | true  => :impossible
}

// The search stops once it has a solution and `max_rivals` more. It gets no help from the intended
// answer.
pub fn judge(
  index: Index,
  intended: List<Size>?,
  max_rivals: Int,
  edit budget: Budget,
) -> Findings {
  deduction = deduce(index)
  searched = search(index, deduction, max_rivals, edit budget)
  fitting = if intended is some(pairing) { with_glossary(index.corpus, pairing) } else { none }
  solution = fitting else searched.found.first()
  rivals =
    searched.found.filter(other => solution is some(first) and other.pairing != first.pairing)
  Findings {
    verdict: verdict_of(solution is not none, not rivals.is_empty(), searched.ending == :finished),
    answer: if intended is none {
      :not_given
    } else if fitting is none {
      :does_not_fit
    } else {
      :fits
    },
    solution,
    rivals,
    deduction,
    search: searched,
  }
}

// Whether a typo could be to blame.
pub fn Findings.is_broken(self) -> Bool { @verdict == :impossible or @answer == :does_not_fit }

// A known flaw exits with 1, even if the search didn't finish.
pub table exit_code(verdict: Verdict, answer: Answer) -> u8 {
  _                         | :does_not_fit => 1
  :ambiguous or :impossible | _             => 1
  :undecided                | _             => 3
  :unique                   | _             => 0
}
