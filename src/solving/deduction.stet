// What has been deduced so far, and the steps that led there. counting.stet and order_steps.stet
// find the steps.
import ./groups { Counts, Direction, Group, Kind, Piece, all_true_of, have_no_repeats }
import ./index { Index }
import ./role_order { Order }
import ./solution { Solution, solves }

// How a step used its clue to split groups.
pub type Method =
  | counting                      // It counted the clue in each member of the other kind.
  | run(pair: Group, role: Size)  // The clue is the run that this role has in every order left.
  | fitting(Direction)            // The clue's phrases, or its translations, fit no others.

// What a step tried the orders on.
pub type OrderTest =
  | dividing(pair: Group)  // It divided one settled phrase among its translation's roles.
  | together               // It tried all the entries at once.

pub type Step =
  // A group was used as a clue, and these are the pieces of each group that it divided.
  | splitting(clue: Group, method: Method, splits: List<List<Piece>>)
  | dropping_orders(tried: OrderTest, kept: List<Order>)

// A group, and whether it has been used as a clue.
pub data Fact { group: Group, is_used: Bool = false }

// After a contradiction, the last step ends with the split that doesn't balance, or leaves no
// order.
pub data Deduction {
  facts: List<Fact>,
  orders: List<Order>,
  steps: List<Step> = [],
  is_contradiction: Bool = false,
  work: Int = 0,  // This is in the units of a search's budget.
}

spec fn OrderTest.is_true_of(self, solution: Solution) -> Bool {
  if self is :dividing(pair) { pair.is_true_of(solution) }
}

spec fn Step.is_true_of(self, solution: Solution) -> Bool {
  match self {
    :splitting(clue, _, splits) => clue.is_true_of(solution)
      and every pieces in splits { all_true_of(pieces, solution) }
    :dropping_orders(tried, kept) => tried.is_true_of(solution) and kept.has(solution.order)
  }
}

// Nothing that has been deduced, or will be printed, rules this solution out.
pub spec fn Deduction.allows(self, solution: Solution) -> Bool {
  not @is_contradiction
    and @orders.has(solution.order)
    and (every fact in @facts { fact.group.is_true_of(solution) })
    and every step in @steps { step.is_true_of(solution) }
}

pub spec fn groups_of(facts: [Fact]) -> [Group] { facts.map(fact => fact.group) }

spec fn are_within(facts: [Fact], earlier: [Fact]) -> Bool {
  every fact in facts {
    any whole in earlier { fact.group.is_within(whole.group) }
  }
}

pub spec fn Deduction.has_no_repeats(self) -> Bool { have_no_repeats(groups_of(@facts)) }

pub spec fn Deduction.offers(self, phrase: Size, translation: Size) -> Bool {
  any fact in @facts { fact.group.offers(phrase, translation) }
}

// None of this pairing's pairs has been ruled out.
pub spec fn Deduction.offers_all(self, pairing: List<Size>) -> Bool {
  every phrase: Size {
    if pairing.get(phrase) is some(translation) { @offers(phrase, translation) }
  }
}

// It offers no pair that the earlier one didn't, and adds no repeat.
pub spec fn Deduction.narrows(self, earlier: Deduction) -> Bool {
  (if earlier.has_no_repeats() { @has_no_repeats() }) and every phrase: Size {
    every translation: Size {
      if @offers(phrase, translation) { earlier.offers(phrase, translation) }
    }
  }
}

// Splits each group of this kind by its members' counts, and returns the pieces.
pub fn Deduction.divide(edit self, kind: Kind, counts: Counts) -> List<List<Piece>> {
  claim every solution: Solution {
    if (old self).allows(solution) and counts.agree(kind, solution) {
      @allows(solution) and every pieces in result { all_true_of(pieces, solution) }
    }
  }

  claim @narrows(old self)

  var kept = List<Fact>(), splits = List<List<Piece>>()
  for done, fact in replace(edit @facts, []) {
    invariant are_within(kept, (old @facts)[..done])
    invariant if (old self).has_no_repeats() { have_no_repeats(groups_of(kept)) }

    // A solution preserves the counts, so each piece is as true of it as its group was.
    invariant every solution: Solution {
      if (old self).allows(solution) and counts.agree(kind, solution) {
        not @is_contradiction
          and (every each in kept { each.group.is_true_of(solution) })
          and every pieces in splits { all_true_of(pieces, solution) }
      }
    }

    prove if (old self).has_no_repeats() {
      fact.group.right.all_distinct(member => member)
        and every each in kept { fact.group.is_apart_from(each.group) }
    }

    if @is_contradiction or fact.group.kind != kind or not fact.group.is_divided_by(counts) {
      kept.push(fact)
      continue
    }

    pieces = fact.group.split(counts)
    if pieces.any(piece => not piece.group.is_balanced()) { @is_contradiction = true }
    kept.append(pieces.map(piece => Fact { group: piece.group }))
    splits.push(pieces)
  }

  @facts = kept
  splits
}

// Splits each group of the same kind by how often `clue` holds its members. Returns whether that
// divided any.
pub fn Deduction.separate(edit self, index: Index, clue: Group, method: Method) -> Bool {
  claim every solution: Solution {
    if solves(index.corpus, solution)
        and (old self).allows(solution)
        and clue.is_true_of(solution) {
      @allows(solution)
    }
  }

  claim @narrows(old self)

  @work += index.corpus.size()
  splits = @divide(clue.kind, index.members(clue))
  if splits.is_empty() { return false }
  @steps.push(:splitting(clue, method, splits))
  true
}

// Rules out all but these orders, which are those that passed the test.
pub fn Deduction.keep_orders(edit self, tried: OrderTest, kept: List<Order>) {
  claim every solution: Solution {
    if (old self).allows(solution) and tried.is_true_of(solution) and kept.has(solution.order) {
      @allows(solution)
    }
  }

  claim @narrows(old self)

  if kept.size == @orders.size { return }
  @steps.push(:dropping_orders(tried, kept))
  @orders = kept
  if kept.is_empty() { @is_contradiction = true }
}

// The groups of entries that aren't yet a single pair.
pub fn Deduction.open_groups(self) -> List<Group> {
  claim every group in result { group.kind == :entries }
  claim every solution: Solution {
    if @allows(solution) {
      every group in result { group.is_true_of(solution) }
    }
  }

  @facts.map(fact => fact.group).filter(group => group.is_open())
}

pub fn Deduction.settled_pairs(self) -> List<Group> {
  claim every group in result {
    group.kind == :entries and group.left.size == 1 and group.right.size == 1
  }

  claim every solution: Solution {
    if @allows(solution) {
      every group in result { group.is_true_of(solution) }
    }
  }

  @facts.map(fact => fact.group).filter(group => group.kind == :entries and group.is_settled())
}

pub fn Deduction.symbol_groups(self) -> List<Group> {
  claim every group in result { group.kind == :symbols }
  claim every solution: Solution {
    if @allows(solution) {
      every group in result { group.is_true_of(solution) }
    }
  }

  @facts.map(fact => fact.group).filter(group => group.kind == :symbols)
}

// Returns the position of the fact that offers the fewest guesses.
pub fn Deduction.smallest_open_group(self) -> Size? {
  claim if result is some(open) { open < @facts.size and @facts[open].group.kind == :entries }

  at = try @facts.find_min_by(fact => (not fact.group.is_open(), fact.group.left.size))
  if @facts[at].group.is_open() { at } else { none }
}

// Returns the position of the fact that holds this phrase.
pub fn Deduction.group_of(self, phrase: Size) -> Size {
  claim result < @facts.size, @facts[result].group.kind == :entries
  claim @facts[result].group.left.has(phrase)

  @facts.find_where(fact => fact.group.kind == :entries and fact.group.left.has(phrase))
    else panic("a phrase is in no group")
}

// Gives each phrase its translation, once no group is open.
pub fn Deduction.pairing(self, size: Size) -> List<Size> {
  claim every solution: Solution {
    if @allows(solution) and solution.pairing.size == size { result == solution.pairing }
  }

  claim @offers_all(result)

  var partners = Map<Size, Size>()
  for fact in @facts {
    invariant every phrase, translation in partners { @offers(phrase, translation) }
    invariant every solution: Solution {
      if @allows(solution) {
        every phrase, translation in partners { solution.pairing.get(phrase) == translation }
      }
    }

    if fact.group.kind == :entries and fact.group.is_settled() {
      partners[fact.group.left[0]] = fact.group.right[0]
    }
  }

  List.filled_by(size, phrase => partners.get(phrase) else panic("a phrase is still unpaired"))
}
