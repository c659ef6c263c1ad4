// Proposes a new order for a phrase's parts. Trying each would take too long, so it finds what they
// mean first.
import ./corpus { positions }
import ./order { all_orders }
import ./puzzle { Entry, Puzzle, in_role }
import ./search { Budget }
import ./unexplained { Selection, solution_of, without }

// Frees a pair from the order, and ties its entries together by making them the longest. No real
// token is empty.
fn loosened(take puzzle: Puzzle, pair: (Size, Size)) -> Puzzle {
  longest = (puzzle.phrases + puzzle.translations).map(entry => entry.tokens.size).max() else 0
  padding: List<Text> = List.filled(longest + 1, "")
  puzzle.phrases[pair.0].tokens.extend(padding)
  puzzle.translations[pair.1].tokens.extend(padding)
  puzzle.translations[pair.1].roles.clear()
  puzzle
}

// Gives each meaning the role of a tag that's the same. If the meanings follow some other order,
// they keep its runs, so that an affix stays with its stem.
fn roles_for(
  meanings: [Text],
  puzzle: Puzzle,
  translation: Entry,
  edit budget: Budget,
) -> List<Text> {
  for order in all_orders(puzzle.roles.size) {
    budget.spend(order.size)
    layout = order.flat_map(role => translation.roles.filter(each => each == puzzle.roles[role]))
    if puzzle.roles.all(
      role => in_role(meanings, layout, role).sorted() == translation.filler(role).sorted()
    ) {
      return layout
    }
  }

  var unused = Map<Text, Deque<Text>>(), roles = List<Text>()
  for at, tag in translation.tokens {
    unused.get_or_insert(tag, Deque()).push_back(translation.roles[at])
  }

  for meaning in meanings {
    roles.push(unused[meaning].pop_front() else panic("a part has no tag"))
  }

  roles
}

// Returns the phrase's parts in the order that the translation needs, if they're the right ones to
// go with all that isn't set aside.
pub fn reordered(
  puzzle: Puzzle,
  aside: Selection,
  pair: (Size, Size),
  edit budget: Budget,
) -> List<Text>? {
  forms = puzzle.phrases[pair.0].tokens
  translation = puzzle.translations[pair.1]
  if translation.roles.is_empty() or forms.size != translation.tokens.size { return none }

  rest = without(loosened(copy puzzle, pair), aside)
  solution = try solution_of(rest, edit budget)
  corpus = rest.corpus()
  glossary = Map.of(
    positions(solution.glossary.size),
    part => (corpus.phrases.names[part], corpus.translations.names[solution.glossary[part]]),
  )
  meanings = forms.map(form => glossary[puzzle.variants.part_of(form)])
  roles = roles_for(meanings, puzzle, translation, edit budget)
  solution.order.flat_map(role => in_role(forms, roles, puzzle.roles[role]))
}
