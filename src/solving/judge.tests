import random
import ../puzzle/parse { parse }
import ../testing/model { any_draft, position_of, solutions_of }

fn judged(puzzle: Puzzle, max_rivals: Int, steps: Int) -> Findings {
  var budget = Budget { steps }
  judge(Index.of(puzzle.corpus()), puzzle.answer, max_rivals, edit budget)
}

// The solutions that were found, in the draft's own numbering.
fn pairings(puzzle: Puzzle, findings: Findings) -> List<List<Size>> {
  first = findings.solution else return []
  ([first] + findings.rivals)
    .map(solution => {
      var pairing = List.filled(puzzle.phrases.size, Size(0))
      for at, phrase in puzzle.phrases {
        pairing[position_of(phrase.label)] =
          position_of(puzzle.translations[solution.pairing[at]].label)
      }

      pairing
    })
    .sorted()
}

test "finds just the solutions that trying every pairing does" {
  has_order = each(false, true)
  var rng = random.new(1), seen = Set<(Verdict, Bool)>()
  for _ in 0..1500 {
    draft = any_draft(has_order, edit rng)
    expected = solutions_of(draft)
    puzzle = parse(draft.file(edit rng))
    findings = judged(puzzle, 1000, 1_000_000)
    expect pairings(puzzle, findings) == expected
    expect findings.verdict == match expected.size {
      0 => :impossible
      1 => :unique
      else => :ambiguous
    }

    expect (exit_code(findings.verdict, findings.answer) == 0)
      == (expected.size == 1 and (draft.answer is none or draft.answer == expected[0]))
    if draft.answer is some(answer) { expect (findings.answer == :fits) == expected.has(answer) }
    seen.add((findings.verdict, findings.search.guesses > 0))
  }

  // The drafts reach each verdict, and some are only refuted by a search.
  expect seen.has((:unique, false)) and seen.has((:ambiguous, true))
  expect seen.has((:impossible, false)) and seen.has((:impossible, true))
}

test "a search that's cut short never says what isn't so" (seed: u32, steps: u8, has_order: Bool) {
  var rng = random.new(seed)
  draft = any_draft(has_order, edit rng)
  expected = solutions_of(draft)
  puzzle = parse(draft.file(edit rng))
  findings = judged(puzzle, 1, steps)
  expect pairings(puzzle, findings).all(pairing => expected.has(pairing))
  if draft.answer is some(answer) { expect (findings.answer == :fits) == expected.has(answer) }
  expect match findings.verdict {
    :unique => expected.size == 1 and findings.search.ending == :finished
    :impossible => expected.is_empty() and findings.search.ending == :finished
    :ambiguous => expected.size > 1
    :undecided => findings.search.ending == :out_of_steps
  }
}
