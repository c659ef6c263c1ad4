// Narrows the orders by the pairs that are settled, and then the pairings by the orders that are
// left.
import ./budget { Budget }
import ./classes { Classes, are_balanced, classes_of, is_uneven, may_pair }
import ./counting { count_all_clues }
import ./deduction { Deduction }
import ./groups { Direction, Group }
import ./index { Index }
import ./role_order { Order }
import ./runs { all_hold, demands_of, run_of }
import ./solution { Solution, maps_onto, solves }

// It's a solution that hasn't been ruled out, and it keeps to these classes.
spec fn is_possible(
  solution: Solution,
  deduction: Deduction,
  index: Index,
  classes: Classes,
) -> Bool {
  solves(index.corpus, solution)
    and deduction.allows(solution)
    and classes.are_kept_by(solution.glossary)
}

spec fn is_pair_of(solution: Solution, phrase: Size, translation: Size) -> Bool {
  solution.pairing.get(phrase) == translation
}

// Keeps the orders in which each settled pair fits.
fn read_pairs(edit deduction: Deduction, index: Index, classes: Classes, edit budget: Budget) {
  claim every solution: Solution {
    if is_possible(solution, old deduction, index, classes) { deduction.allows(solution) }
  }

  claim deduction.narrows(old deduction)

  for pair in deduction.settled_pairs() {
    if deduction.is_contradiction or budget.is_spent() { return }
    budget.spend(deduction.orders.size)
    kept = deduction.orders.filter(
      order => may_pair(index.corpus, classes, order, pair.left[0], pair.right[0])
    )
    deduction.keep_orders(:dividing(pair), kept)
  }
}

// Returns the run that a role has in a pair, if it's the same in each of the orders.
fn fixed_run(
  index: Index,
  orders: [Order],
  pair: Group,
  role: Size,
  edit budget: Budget,
) -> Group? {
  proved require pair.left.size == 1, pair.right.size == 1
  claim every solution: Solution {
    if result is some(run)
        and solves(index.corpus, solution)
        and orders.has(solution.order)
        and is_pair_of(solution, pair.left[0], pair.right[0]) {
      run.is_true_of(solution)
    }
  }

  var fixed: Group? = none
  for done, order in orders {
    invariant if done > 0 { fixed is not none }
    invariant every solution: Solution {
      if fixed is some(run)
          and solves(index.corpus, solution)
          and orders[..done].has(solution.order)
          and is_pair_of(solution, pair.left[0], pair.right[0]) {
        run.is_true_of(solution)
      }
    }

    budget.spend(1)
    at = order.find(role) else panic("the order lacks a role")
    run = run_of(index.corpus, order, pair.left[0], pair.right[0], at)

    if fixed is some(earlier) and earlier != run { return none }
    fixed = run
  }

  fixed
}

// Tells apart the parts that are in different runs of a settled phrase, and says whether it found
// any.
fn count_runs(
  edit deduction: Deduction,
  index: Index,
  classes: Classes,
  edit budget: Budget,
) -> Bool {
  claim every solution: Solution {
    if is_possible(solution, old deduction, index, classes) { deduction.allows(solution) }
  }

  claim deduction.narrows(old deduction)

  var class_sizes = Map<Size, Int>(), has_news = false
  for class in classes.parts { class_sizes.increment(class) }
  for pair in deduction.settled_pairs() {
    if index.corpus.phrases.entries[pair.left[0]].all(
      part => class_sizes[classes.parts[part]] == 1
    ) {
      continue
    }

    for role, filler in index.corpus.fillers[pair.right[0]] {
      if deduction.is_contradiction or budget.is_spent() { return has_news }
      if filler.is_empty() { continue }
      run = fixed_run(index, deduction.orders, pair, role, edit budget) else continue
      if is_uneven(run.left, classes.parts, class_sizes)
          or is_uneven(run.right, classes.meanings, class_sizes) {
        if deduction.separate(index, run, :run(pair, role)) { has_news = true }
      }
    }
  }

  has_news
}

fn fits_some_order(
  deduction: Deduction,
  index: Index,
  classes: Classes,
  phrase: Size,
  translation: Size,
  edit budget: Budget,
) -> Bool {
  claim every solution: Solution {
    if is_possible(solution, deduction, index, classes)
        and is_pair_of(solution, phrase, translation) {
      result
    }
  }

  for order in deduction.orders {
    budget.spend(1)
    if may_pair(index.corpus, classes, order, phrase, translation) { return true }
  }

  false
}

// Returns an entry of this group with the one partner that it fits, or with none if it fits none.
fn forced_in(
  group: Group,
  direction: Direction,
  deduction: Deduction,
  index: Index,
  classes: Classes,
  edit budget: Budget,
) -> Group? {
  proved require group.kind == :entries
  claim every solution: Solution {
    if result is some(forced)
        and is_possible(solution, deduction, index, classes)
        and group.is_true_of(solution) {
      maps_onto(solution.pairing, forced.left, forced.right)
    }
  }

  others = direction.partners_in(group)
  for entry in direction.entries_in(group) {
    if budget.is_spent() { return none }
    var partners = List<Size>()
    for done, other in others {
      invariant partners.size <= 1
      invariant every solution: Solution {
        every each in others[..done] {
          (phrase, translation) = direction.pair(entry, each)
          if is_possible(solution, deduction, index, classes)
              and is_pair_of(solution, phrase, translation) {
            partners == [each]
          }
        }
      }

      (phrase, translation) = direction.pair(entry, other)
      if fits_some_order(deduction, index, classes, phrase, translation, edit budget) {
        partners.push(other)
      }

      if partners.size > 1 { break }
    }

    if partners.size <= 1 { return direction.group(entry, partners) }
  }

  none
}

// Settles a pair in each open group where the orders leave no choice, and says whether it found
// one.
fn pair_off(
  edit deduction: Deduction,
  direction: Direction,
  index: Index,
  classes: Classes,
  edit budget: Budget,
) -> Bool {
  claim every solution: Solution {
    if is_possible(solution, old deduction, index, classes) { deduction.allows(solution) }
  }

  claim deduction.narrows(old deduction)

  var forced = Group { kind: :entries, left: [], right: [] }
  for group in deduction.open_groups() {
    invariant forced.kind == :entries
    invariant every solution: Solution {
      if is_possible(solution, deduction, index, classes) { forced.is_true_of(solution) }
    }

    pair = forced_in(group, direction, deduction, index, classes, edit budget) else continue
    forced.left.extend(pair.left)
    forced.right.extend(pair.right)
  }

  deduction.separate(index, forced, :fitting(direction))
}

fn has_partner(
  index: Index,
  classes: Classes,
  order: Order,
  phrase: Size,
  translations: [Size],
  edit budget: Budget,
) -> Bool {
  claim every solution: Solution {
    if solves(index.corpus, solution)
        and classes.are_kept_by(solution.glossary)
        and solution.order == order
        and solution.pairing.get(phrase) is some(partner)
        and translations.has(partner) {
      result
    }
  }

  for translation in translations {
    budget.spend(1)
    if may_pair(index.corpus, classes, order, phrase, translation) { return true }
  }

  false
}

// Whether one glossary fits the settled pairs in this order, and leaves each open phrase a partner.
fn could_hold(deduction: Deduction, index: Index, order: Order, edit budget: Budget) -> Bool {
  claim every solution: Solution {
    if solves(index.corpus, solution) and deduction.allows(solution) and solution.order == order {
      result
    }
  }

  var demands = deduction.symbol_groups()
  for pair in deduction.settled_pairs() {
    invariant every solution: Solution {
      if solves(index.corpus, solution) and deduction.allows(solution) and solution.order == order {
        all_hold(demands, solution.glossary)
      }
    }

    demands.append(demands_of(index.corpus, order, pair.left[0], pair.right[0]))
  }

  budget.spend(demands.size)
  classes = classes_of(index.corpus, demands)
  if not are_balanced(classes) { return false }
  for group in deduction.open_groups() {
    for phrase in group.left {
      if budget.is_spent() { return true }
      if not has_partner(index, classes, order, phrase, group.right, edit budget) { return false }
    }
  }

  true
}

// Rules out the orders that only fail on several pairs together, and says whether it found any.
fn try_together(edit deduction: Deduction, index: Index, edit budget: Budget) -> Bool {
  claim every solution: Solution {
    if solves(index.corpus, solution) and (old deduction).allows(solution) {
      deduction.allows(solution)
    }
  }

  claim deduction.narrows(old deduction)

  // With only one order, counting each run has already done as much.
  if deduction.orders.size == 1 { return false }
  var kept = List<Order>()
  for done, order in deduction.orders {
    invariant every solution: Solution {
      if solves(index.corpus, solution)
          and deduction.allows(solution)
          and deduction.orders[..done].has(solution.order) {
        kept.has(solution.order)
      }
    }

    if budget.is_spent() or could_hold(deduction, index, order, edit budget) { kept.push(order) }
  }

  has_news = kept.size < deduction.orders.size
  deduction.keep_orders(:together, kept)
  has_news
}

// Adds what follows from the order, and from counting again after that. It may stop early once the
// budget is spent.
pub fn follow_order(edit deduction: Deduction, index: Index, edit budget: Budget) {
  claim every solution: Solution {
    if solves(index.corpus, solution) and (old deduction).allows(solution) {
      deduction.allows(solution)
    }
  }

  claim deduction.narrows(old deduction)

  if index.corpus.role_count == 0 { return }
  while not deduction.is_contradiction and not budget.is_spent() {
    budget.spend(index.corpus.size())
    classes = classes_of(index.corpus, deduction.symbol_groups())
    read_pairs(edit deduction, index, classes, edit budget)
    if deduction.is_contradiction { return }
    has_news = count_runs(edit deduction, index, classes, edit budget)
      or pair_off(edit deduction, :from_phrases, index, classes, edit budget)
      or pair_off(edit deduction, :from_translations, index, classes, edit budget)
      or try_together(edit deduction, index, edit budget)
    if not has_news { return }
    count_all_clues(edit deduction, index)
  }
}
