// Divides phrases into runs for their translations' roles, and finds the orders that fit a pairing.
import ../puzzle/corpus { Corpus, positions }
import ./budget { Budget }
import ./classes { Classes, classes_of, may_pair }
import ./groups { Group }
import ./role_order { Order, divides_into, run_start }
import ./solution {
  Solution, follows_order, glosses, image, is_one_to_one, maps_onto, solves, with_glossary,
}

pub spec fn all_hold(groups: [Group], glossary: [Size]) -> Bool {
  every group in groups { maps_onto(glossary, group.left, group.right) }
}

// The glossary turns the phrase into its translation, in this order.
pub spec fn pair_fits(
  corpus: Corpus,
  glossary: [Size],
  order: Order,
  phrase: Size,
  translation: Size,
) -> Bool {
  maps_onto(
    glossary,
    corpus.phrases.entries.get(phrase) else [],
    corpus.translations.entries.get(translation) else [],
  ) and follows_order(corpus, glossary, order, phrase, translation)
}

// The group has the parts in the order's run number `at`, and the meanings that fill its role.
pub spec fn is_run(run: Group, parts: [Size], fillers: [List<Size>], at: Size) -> Bool {
  at < fillers.size
    and run.right == fillers[at]
    and 0 <= run_start(fillers, at) <= parts.size - run.right.size
    and run.left == parts[run_start(fillers, at)..run_start(fillers, at) + run.right.size]
}

pub proof fn run_holds(
  glossary: [Size],
  parts: [Size],
  fillers: [List<Size>],
  run: Group,
  at: Size,
) {
  require is_run(run, parts, fillers, at), every part in parts { part < glossary.size }
  require divides_into(parts.map(part => image(glossary, part)), fillers)
  claim maps_onto(glossary, run.left, run.right)
}

// Returns the run for the role at this position of the order. The phrase has to be as long as the
// translation.
pub fn run_of(corpus: Corpus, order: Order, phrase: Size, translation: Size, at: Size) -> Group {
  claim result.kind == :symbols, phrase < corpus.phrases.entries.size
  claim is_run(result, corpus.phrases.entries[phrase], corpus.fillers_in(order, translation), at)
  claim every glossary: List<Size> {
    if pair_fits(corpus, glossary, order, phrase, translation) {
      maps_onto(glossary, result.left, result.right)
    }
  } by {
    run_holds(
      glossary,
      corpus.phrases.entries[phrase],
      corpus.fillers_in(order, translation),
      result,
      at,
    )
  }

  fillers = corpus.fillers[translation]
  var start: Size = 0
  for earlier in 0..at {
    invariant earlier <= order.size,
      start == run_start(corpus.fillers_in(order, translation), earlier)

    start += fillers[order[earlier]].size
  }

  filler = fillers[order[at]]
  Group {
    kind: :symbols,
    left: corpus.phrases.entries[phrase][start..start + filler.size],
    right: filler,
  }
}

fn whole_pair(corpus: Corpus, phrase: Size, translation: Size) -> Group {
  Group {
    kind: :symbols,
    left: corpus.phrases.entries[phrase],
    right: corpus.translations.entries[translation],
  }
}

// All that a pair asks of the glossary, in this order.
pub fn demands_of(corpus: Corpus, order: Order, phrase: Size, translation: Size) -> List<Group> {
  claim every glossary: List<Size> {
    all_hold(result, glossary) == pair_fits(corpus, glossary, order, phrase, translation)
  }

  whole = whole_pair(corpus, phrase, translation)
  if whole.left.size != whole.right.size { return [whole] }
  runs = List.filled_by(order.size, at => run_of(corpus, order, phrase, translation, at))
  prove every glossary: List<Size> {
    if maps_onto(glossary, whole.left, whole.right) {
      all_hold(runs, glossary) == follows_order(corpus, glossary, order, phrase, translation)
    }
  }

  used = runs.filter(run => not run.right.is_empty())
  [whole] + used
}

pub fn all_demands(corpus: Corpus, pairing: [Size], order: Order) -> List<Group> {
  claim every glossary: List<Size> {
    all_hold(result, glossary)
      == every at in 0..pairing.size { pair_fits(corpus, glossary, order, at, pairing[at]) }
  }

  var demands = List<Group>()
  for phrase, translation in pairing {
    demands.append(demands_of(corpus, order, phrase, translation))
  }

  demands
}

// Makes each group a phrase and its translation, which have no roles.
pub fn regrouped(corpus: Corpus, groups: [Group]) -> Corpus {
  claim result.phrases.names == corpus.phrases.names,
    result.translations.names == corpus.translations.names
  claim identical(result.phrases.entries, groups.map(group => group.left))
  claim identical(result.translations.entries, groups.map(group => group.right))

  Corpus {
    phrases: corpus.phrases.with_entries(groups.map(group => group.left)),
    translations: corpus.translations.with_entries(groups.map(group => group.right)),
  }
}

pub spec fn solves_with(corpus: Corpus, solution: Solution, pairing: [Size], order: Order) -> Bool {
  solves(corpus, solution) and solution.pairing == pairing and solution.order == order
}

// Some glossary fits the pairing in this order.
pub spec fn order_fits(corpus: Corpus, pairing: [Size], order: Order) -> Bool {
  any solution: Solution { solves_with(corpus, solution, pairing, order) }
}

// Returns the pairing with a glossary that fits it in this order, if there is one.
pub fn with_order(corpus: Corpus, pairing: [Size], order: Order) -> Solution? {
  claim if result is some(found) { solves_with(corpus, found, pairing, order) }
  claim every other: Solution {
    if solves_with(corpus, other, pairing, order) { result is not none }
  }

  if not is_one_to_one(pairing, corpus.size()) or not is_one_to_one(order, corpus.role_count) {
    return none
  }

  demands = all_demands(corpus, pairing, order)
  lists = regrouped(corpus, demands)
  in_place = positions(demands.size)
  prove every other: Solution {
    if solves_with(corpus, other, pairing, order) {
      glosses(lists, Solution { pairing: in_place, glossary: other.glossary })
    }
  }

  found = try with_glossary(lists, in_place)
  Solution { pairing, glossary: found.glossary, order }
}

// Sorts the symbols by the pairs that they're in, which is the same in every order.
fn pair_classes(corpus: Corpus, pairing: [Size]) -> Classes {
  claim every other: Solution {
    if solves(corpus, other) and other.pairing == pairing { result.are_kept_by(other.glossary) }
  }

  pairs = positions(corpus.size()).map(phrase => whole_pair(corpus, phrase, pairing[phrase]))

  classes_of(corpus, pairs)
}

// Does what `with_order` does, but gives up on most wrong orders after a pair or two.
fn try_order(
  corpus: Corpus,
  pairing: [Size],
  classes: Classes,
  order: Order,
  edit budget: Budget,
) -> Solution? {
  proved require every other: Solution {
    if solves(corpus, other) and other.pairing == pairing { classes.are_kept_by(other.glossary) }
  }

  claim if result is some(found) { solves_with(corpus, found, pairing, order) }
  claim every other: Solution {
    if solves_with(corpus, other, pairing, order) { result is not none }
  }

  for phrase, translation in pairing {
    budget.spend(1)
    if not may_pair(corpus, classes, order, phrase, translation) { return none }
  }

  budget.spend(order.size * pairing.size)
  with_order(corpus, pairing, order)
}

// Returns the pairing with the first of these orders that fits it. It's paid for from the budget,
// but always runs to its end.
pub fn with_first_order(
  corpus: Corpus,
  pairing: [Size],
  orders: [Order],
  edit budget: Budget,
) -> Solution? {
  claim if result is some(found) { solves(corpus, found) and found.pairing == pairing }
  claim every other: Solution {
    if solves(corpus, other) and other.pairing == pairing and orders.has(other.order) {
      result is not none
    }
  }

  unordered = try with_glossary(corpus, pairing)
  if corpus.role_count == 0 { return unordered }
  classes = pair_classes(corpus, pairing)
  for order in orders {
    if try_order(corpus, pairing, classes, order, edit budget) is some(found) { return found }
  }

  none
}

// Returns those of the orders that fit the pairing. This too always runs to its end.
pub fn fitting_orders(
  corpus: Corpus,
  pairing: [Size],
  orders: [Order],
  edit budget: Budget,
) -> List<Order> {
  claim every order: Order {
    result.has(order) == (orders.has(order) and order_fits(corpus, pairing, order))
  }

  claim if orders.all_distinct(order => order) { result.all_distinct(order => order) }

  classes = pair_classes(corpus, pairing)
  var fitting = List<Order>()
  for order in orders {
    if try_order(corpus, pairing, classes, order, edit budget) is not none { fitting.push(order) }
  }

  fitting
}
