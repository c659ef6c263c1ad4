// What it means for a pairing to fit, in the puzzle's own words and not in numbers. Nothing here
// runs.
import ../puzzle/puzzle { Entry, Puzzle, filling }
import ../solving/role_order { Order, divides_into }
import ../solving/solution { one_to_one }

// Gives each form the meaning that's at the same position.
pub spec data Glossary { forms: List<Text>, meanings: List<Text> }

pub spec fn Glossary.meaning(self, form: Text) -> Text {
  @meanings.get(@forms.find(form) else 0) else ""
}

// Each form that's written in a phrase.
pub spec fn forms_in(puzzle: Puzzle) -> [Text] { puzzle.phrases.flat_map(phrase => phrase.tokens) }

// Two forms have the same meaning just if they're one part.
pub spec fn is_consistent(puzzle: Puzzle, glossary: Glossary) -> Bool {
  every a in forms_in(puzzle) {
    every b in forms_in(puzzle) {
      (glossary.meaning(a) == glossary.meaning(b)) == puzzle.variants.are_one_part(a, b)
    }
  }
}

// The pairing is one to one, and the glossary turns each phrase into just its translation's tags.
pub spec fn explains(puzzle: Puzzle, pairing: [Size], glossary: Glossary) -> Bool {
  puzzle.phrases.size == puzzle.translations.size
    and one_to_one(pairing, puzzle.phrases.size)
    and is_consistent(puzzle, glossary)
    and every at, phrase in puzzle.phrases {
      is_permutation(
        phrase.tokens.map(form => glossary.meaning(form)),
        puzzle.translations[pairing[at]].tokens,
      )
    }
}

// The tags that fill each role in turn. A role that the translation doesn't use has none.
pub spec fn fillers_of(puzzle: Puzzle, translation: Entry, order: Order) -> [List<Text>] {
  order.map(role => filling(translation.tokens, translation.roles, puzzle.roles.get(role) else ""))
}

// The order has each role once. Each phrase divides into runs for its translation's roles, in that
// order, and the glossary turns each run into just that role's tags.
pub spec fn explains_in_order(
  puzzle: Puzzle,
  pairing: [Size],
  glossary: Glossary,
  order: Order,
) -> Bool {
  explains(puzzle, pairing, glossary)
    and one_to_one(order, puzzle.roles.size)
    and every at, phrase in puzzle.phrases {
      divides_into(
        phrase.tokens.map(form => glossary.meaning(form)),
        fillers_of(puzzle, puzzle.translations[pairing[at]], order),
      )
    }
}

pub spec fn fits(puzzle: Puzzle, pairing: [Size]) -> Bool {
  any glossary: Glossary {
    any order: Order { explains_in_order(puzzle, pairing, glossary, order) }
  }
}

// The intended answer fits, or some pairing does if there's no answer.
pub spec fn is_workable(puzzle: Puzzle) -> Bool {
  match puzzle.answer {
    some(intended) => fits(puzzle, intended)
    none => any pairing: List<Size> { fits(puzzle, pairing) }
  }
}

// Without roles, a glossary is all that a pairing needs.
pub proof fn order_needs_roles(puzzle: Puzzle, pairing: [Size], glossary: Glossary) {
  require puzzle.roles.is_empty(), explains(puzzle, pairing, glossary)
  claim fits(puzzle, pairing)

  prove explains_in_order(puzzle, pairing, glossary, [])
}
