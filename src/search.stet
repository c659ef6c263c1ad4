// Tries each way of pairing the entries that counting left open.
import ./corpus { Corpus }
import ./deduce { Deduction, Index }
import ./solution { Solution, with_glossary }

// The work that may still be done, in steps. A step is one look at one phrase and its translation.
// It's tested before each guess, so the last guess may overdraw it.
pub data Budget { steps: Int }

pub fn Budget.is_spent(self) -> Bool { @steps <= 0 }

pub fn Budget.spend(edit self, steps: Int) { @steps -= steps }

pub type Ending = finished | found_enough | out_of_steps

pub data Search { found: List<Solution> = [], guesses: Int = 0, ending: Ending = :finished }

// Once counting has paired every entry, and found no contradiction, a glossary has to exist.
fn only_solution(corpus: Corpus, deduction: Deduction) -> Solution {
  with_glossary(corpus, deduction.pairing(corpus.size()))
    else panic("a settled pairing has no glossary")
}

fn Search.explore(
  edit self,
  index: Index,
  deduction: Deduction,
  max_rivals: Int,
  edit budget: Budget,
) {
  if deduction.is_contradiction { return }
  open = deduction.smallest_open_group() else {
    @found.push(only_solution(index.corpus, deduction))
    return
  }

  group = deduction.facts[open].group
  for translation in group.right {
    if @found.size > max_rivals {
      @ending = :found_enough
    } else if budget.is_spent() {
      @ending = :out_of_steps
    }

    if @ending != :finished { return }

    @guesses += 1
    next = deduction.assuming(index, open, group.left[0], translation)
    budget.spend(next.work)
    @explore(index, next, max_rivals, edit budget)
  }
}

// Finds the solutions that `deduction` allows, until one has `max_rivals` rivals or the budget is
// spent.
pub fn search(index: Index, deduction: Deduction, max_rivals: Int, edit budget: Budget) -> Search {
  var state = Search {}
  state.explore(index, deduction, max_rivals, edit budget)
  state
}
