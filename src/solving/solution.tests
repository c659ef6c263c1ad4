import ../testing/helpers { corpus_of }

test "finds the glossary that fits a pairing" {
  lists = corpus_of("a b, a, c c a", "X, Z X Z, Y X")
  expect with_glossary(lists, [2, 0, 1]) == Solution { pairing: [2, 0, 1], glossary: [0, 1, 2] }
  expect with_glossary(lists, [1, 0, 2]) is none
}

test "a part has one meaning, and a meaning has one part" {
  expect with_glossary(corpus_of("a, a", "X, Y"), [0, 1]) is none
  expect with_glossary(corpus_of("a, b", "X, X"), [0, 1]) is none
  expect with_glossary(corpus_of("a, b", "X, Y Z"), [0, 1]) is none
  expect with_glossary(corpus_of("a a", "X"), [0]) is none
}

test "the check rejects a map that isn't one to one, or that mistranslates" {
  lists = corpus_of("a, a, b c", "X, X, Y Z")
  expect is_solution(lists, Solution { pairing: [1, 0, 2], glossary: [0, 2, 1] })
  expect not is_solution(lists, Solution { pairing: [0, 0, 2], glossary: [0, 1, 2] })
  expect not is_solution(lists, Solution { pairing: [0, 1, 3], glossary: [0, 1, 2] })
  expect not is_solution(lists, Solution { pairing: [0, 1], glossary: [0, 1, 2] })
  expect not is_solution(lists, Solution { pairing: [0, 1, 2], glossary: [0, 1, 1] })
  expect not is_solution(lists, Solution { pairing: [0, 1, 2], glossary: [1, 0, 2] })
}
