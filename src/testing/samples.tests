// The puzzles that several files of tests use.

pub const unique: [u8] = embed "../../examples/unique.txt"
pub const rival: [u8] = embed "../../examples/rival.txt"
pub const needs_search: [u8] = embed "../../examples/needs-search.txt"
pub const ordered: [u8] = embed "../../examples/order.txt"
pub const typo: [u8] = embed "../../examples/typo.txt"
pub const readme_puzzle: [u8] = embed "../../examples/small.txt"

// Phrases 1 and 2 could trade translations, if the object came first.
pub const two_orders = """
  [roles]
  subject, object, verb
  [phrases]
  1. kalu pese wiki
  2. pese kalu wiki
  3. kalu noru
  4. kalu wiki
  [translations]
  A. The cat sees the dog. | subject: cat, verb: see, object: dog
  B. The dog sees. | subject: dog, verb: see
  C. The dog sees the cat. | subject: dog, verb: see, object: cat
  D. The dog sleeps. | subject: dog, verb: sleep
  [answer]
  1 = C, 2 = A, 3 = D, 4 = B
  """

// The verb of phrase 5 is in the wrong place.
pub const reversed = """
  [roles]
  subject, verb
  [phrases]
  1. kalu noru
  2. kalu-mi noru
  3. kalu noru-ta
  4. kalu-mi sabe
  5. wiki-ta pese-mi
  [translations]
  A. The dog sleeps. | subject: dog, verb: sleep
  B. The dogs sleep. | subject: dog plural, verb: sleep
  C. The dog slept. | subject: dog, verb: sleep past
  D. The dogs eat. | subject: dog plural, verb: eat
  E. The cats sang. | subject: cat plural, verb: sing past
  [answer]
  1 = A, 2 = B, 3 = C, 4 = D, 5 = E
  """

pub fn without_answer(puzzle: [u8]) -> [u8] { puzzle.cut_bytes("[answer]").0 }

// The unique example, with its answer and without it.
pub fn each_unique() -> [u8] { each(unique, without_answer(unique)) }
