// Divides phrases into runs for their translations' roles, and finds the orders that fit a pairing.
import ./classes { classes_of, may_pair }
import ./corpus { Corpus, positions }
import ./groups { Counts, Group }
import ./order { Order }
import ./search { Budget }
import ./solution { Solution, follows_order, maps_onto, one_to_one, solves, with_glossary }

pub spec fn all_hold(groups: [Group], glossary: [Size]) -> Bool {
  every group in groups { maps_onto(glossary, group.left, group.right) }
}

// Returns the parts in a role's run, and the meanings that fill it. The phrase has to be as long as
// the translation.
pub fn run_of(corpus: Corpus, order: Order, phrase: Size, translation: Size, role: Size) -> Group {
  fillers = corpus.fillers[translation]
  at = order.find(role) else panic("the order lacks a role")
  start = order[..at].sum(earlier => fillers[earlier].size)
  Group {
    kind: :symbols,
    left: corpus.phrases.entries[phrase][start..start + fillers[role].size],
    right: fillers[role],
  }
}

fn whole_pair(corpus: Corpus, phrase: Size, translation: Size) -> Group {
  Group {
    kind: :symbols,
    left: corpus.phrases.entries[phrase],
    right: corpus.translations.entries[translation],
  }
}

// All that a pair asks of the glossary, in this order.
pub fn demands_of(corpus: Corpus, order: Order, phrase: Size, translation: Size) -> List<Group> {
  whole = whole_pair(corpus, phrase, translation)
  if whole.left.size != whole.right.size { return [whole] }
  used = order.filter(role => not corpus.fillers[translation][role].is_empty())
  [whole] + used.map(role => run_of(corpus, order, phrase, translation, role))
}

pub fn all_demands(corpus: Corpus, pairing: [Size], order: Order) -> List<Group> {
  positions(corpus.size()).flat_map(phrase => demands_of(corpus, order, phrase, pairing[phrase]))
}

// Makes each group a phrase and its translation, which have no roles.
pub fn regrouped(corpus: Corpus, groups: [Group]) -> Corpus {
  Corpus {
    phrases: corpus.phrases.with_entries(groups.map(group => group.left)),
    translations: corpus.translations.with_entries(groups.map(group => group.right)),
  }
}

// Returns the pairing with a glossary that fits it in this order, if there is one.
pub fn with_order(corpus: Corpus, pairing: [Size], order: Order) -> Solution? {
  demands = all_demands(corpus, pairing, order)
  found = try with_glossary(regrouped(corpus, demands), positions(demands.size))
  Solution { pairing, glossary: found.glossary, order }
}

// Sorts the symbols by the pairs that they're in, which is the same in every order.
fn pair_classes(corpus: Corpus, pairing: [Size]) -> Counts {
  classes_of(
    corpus,
    positions(corpus.size()).map(phrase => whole_pair(corpus, phrase, pairing[phrase])),
  )
}

// Does what `with_order` does, but gives up on most wrong orders after a pair or two.
fn try_order(
  corpus: Corpus,
  pairing: [Size],
  classes: Counts,
  order: Order,
  edit budget: Budget,
) -> Solution? {
  for phrase, translation in pairing {
    budget.spend(1)
    if not may_pair(corpus, classes, order, phrase, translation) { return none }
  }

  budget.spend(order.size * pairing.size)
  with_order(corpus, pairing, order)
}

// Returns the pairing with the first of these orders that fits it. It's paid for from the budget,
// but always runs to its end.
pub fn with_first_order(
  corpus: Corpus,
  pairing: [Size],
  orders: [Order],
  edit budget: Budget,
) -> Solution? {
  unordered = try with_glossary(corpus, pairing)
  if corpus.role_count == 0 { return unordered }
  classes = pair_classes(corpus, pairing)
  for order in orders {
    if try_order(corpus, pairing, classes, order, edit budget) is some(found) { return found }
  }

  none
}

// Returns those of the orders that fit the pairing. This too always runs to its end.
pub fn fitting_orders(
  corpus: Corpus,
  pairing: [Size],
  orders: [Order],
  edit budget: Budget,
) -> List<Order> {
  classes = pair_classes(corpus, pairing)
  var fitting = List<Order>()
  for order in orders {
    if try_order(corpus, pairing, classes, order, edit budget) is not none { fitting.push(order) }
  }

  fitting
}
