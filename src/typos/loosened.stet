// Finds what a phrase's parts could mean, whatever order they're in. It frees the phrase and its
// translation from the order of the roles, and asks what fits then.
import ../puzzle/corpus { Corpus, positions }
import ../puzzle/puzzle { Entry, Puzzle, in_role }
import ../solving/budget { Budget }
import ../solving/classes { are_balanced, classes_of }
import ../solving/counting { deduce }
import ../solving/groups { Group }
import ../solving/index { Index }
import ../solving/order_steps { follow_order }
import ../solving/role_order { Order }
import ../solving/runs { demands_of, fitting_orders }
import ./moves { Pattern }
import ./unexplained { Selection, setup_steps, solution_of, without }

// For each run, in the order that they should come, the positions of its parts in the phrase.
pub type Runs = List<List<Size>>

pub type Loosened {
  // The entries that aren't set aside, among which the pair is tied together and has no roles.
  rest: Puzzle,
  // Where the pair's entries are in `rest`.
  phrase_at: Size,
  translation_at: Size,
  // The translation as it was written. It has as many tags as the phrase has parts.
  translation: Entry,
}

// With no answer, the solver could give the phrase another translation. So both entries end in a
// tie, which is a token that no file can have, repeated more often than any entry has tokens.
fn tie_for(puzzle: Puzzle) -> List<Text> {
  longest = (puzzle.phrases + puzzle.translations).map(entry => entry.tokens.size).max() else 0
  List.filled(longest + 1, "")
}

fn position_in(entries: [Entry], wanted: Entry) -> Size {
  entries.find_where(entry => entry.label == wanted.label) else panic("the entry was set aside")
}

pub fn Loosened.of(puzzle: Puzzle, aside: Selection, pair: (Size, Size)) -> Loosened {
  var rest = without(puzzle, aside)
  translation = puzzle.translations[pair.1]
  phrase_at = position_in(rest.phrases, puzzle.phrases[pair.0])
  translation_at = position_in(rest.translations, translation)
  tie = tie_for(puzzle)
  rest.phrases[phrase_at].tokens.extend(tie)
  rest.translations[translation_at].tokens.extend(tie)
  rest.translations[translation_at].roles.clear()
  Loosened { rest, phrase_at, translation_at, translation }
}

// The pair's parts and its meanings, without the tie.
fn Loosened.symbols(self, corpus: Corpus) -> (List<Size>, List<Size>) {
  size = @translation.tokens.size
  (corpus.phrases.entries[@phrase_at][..size], corpus.translations.entries[@translation_at][..size])
}

// Gathers the items of each role that has any, in this order.
fn Loosened.by_role(self, items: [Size], roles: [Text], order: Order) -> List<List<Size>> {
  order.map(role => in_role(items, roles, @rest.roles[role])).filter(run => not run.is_empty())
}

// Gives each meaning the role of a tag that's the same.
fn roles_for(meanings: [Text], translation: Entry) -> List<Text> {
  var unused = Map<Text, Deque<Text>>(), roles = List<Text>()
  for at, tag in translation.tokens {
    unused.get_or_insert(tag, Deque()).push_back(translation.roles[at])
  }

  for meaning in meanings {
    roles.push(unused[meaning].pop_front() else panic("a part has no tag"))
  }

  roles
}

// Returns the runs under the first glossary and order that fit, or none if the phrase has the wrong
// parts. Another glossary, or another use of a repeated tag, may disturb the phrase less.
pub fn Loosened.solved_runs(self, edit budget: Budget) -> Runs? {
  solution = try solution_of(@rest, edit budget)
  corpus = @rest.corpus()
  (parts, _) = @symbols(corpus)
  meanings = parts.map(part => corpus.translations.names[solution.glossary[part]])
  @by_role(positions(parts.size), roles_for(meanings, @translation), solution.order)
}

// What every solution keeps to: one of these orders, these pairs, and these groups of symbols.
type Known { orders: List<Order>, pairs: List<(Size, Size)>, symbols: List<Group> = [] }

// Finds that without a search. It's none if nothing can fit.
fn Loosened.known(self, index: Index, edit budget: Budget) -> Known? {
  if @rest.answer is some(answer) {
    return Known {
      orders: fitting_orders(index.corpus, answer, index.orders, edit budget),
      pairs: positions(answer.size).map(at => (at, answer[at])),
    }
  }

  var deduction = deduce(index)
  follow_order(edit deduction, index, edit budget)
  budget.spend(deduction.work)
  if deduction.is_contradiction { return none }
  Known {
    pairs: deduction.settled_pairs().map(pair => (pair.left[0], pair.right[0])),
    symbols: deduction.symbol_groups(),
    orders: deduction.orders,
  }
}

// Returns a pattern for each order that may fit. Any glossary that fits in that order keeps to the
// pattern's classes, so these cover every solution and not just the first.
pub fn Loosened.patterns(self, edit budget: Budget) -> List<Pattern> {
  index = Index.of(@rest.corpus())
  corpus = index.corpus
  budget.spend(setup_steps * corpus.size())
  known = @known(index, edit budget) else return []
  (parts, meanings) = @symbols(corpus)
  var patterns = Set<Pattern>()
  for order in known.orders {
    if budget.is_spent() { break }
    var demands = known.pairs.flat_map(pair => demands_of(corpus, order, pair.0, pair.1))
    demands.extend(known.symbols)
    budget.spend(order.size * corpus.size())
    classes = classes_of(corpus, demands)
    if not are_balanced(classes) { continue }
    patterns.add(Pattern {
      parts: parts.map(part => classes.parts[part]),
      runs: @by_role(meanings.map(meaning => classes.meanings[meaning]), @translation.roles, order),
    })
  }

  patterns.keys()
}
