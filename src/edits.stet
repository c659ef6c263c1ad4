// The small changes to an entry that might undo a typo.

// Replaces the tokens `from` with `to`. Either may be empty.
pub data Edit { from: List<Text>, to: List<Text> }

pub Edit is Ordered

// The tokens `from` have gone and `to` have come, and the others are as they were, in some order.
pub spec fn Edit.turns(self, tokens: [Text], edited: [Text]) -> Bool {
  is_permutation(edited + @from, tokens + @to)
    and every token in @from { @from.count_of(token) <= tokens.count_of(token) }
}

// The order of an entry's tokens doesn't matter, so the new ones go at the end.
pub fn Edit.applied_to(self, tokens: [Text]) -> List<Text> {
  claim @turns(tokens, result)

  var kept = copy tokens
  for done, token in @from {
    invariant is_permutation(kept + @from[..done], tokens)

    _ = kept.remove(kept.find(token) else panic("the edit was made for another entry"))
  }

  kept + @to
}

// Whether they differ by one letter that's added, dropped or changed, or by two that are swapped.
fn is_one_slip_apart(first: Str, second: Str) -> Bool {
  a = first.char_list()
  b = second.char_list()
  var start: Size = 0, a_end = a.size, b_end = b.size
  while start < a_end and start < b_end and a[start] == b[start] { start += 1 }
  while a_end > start and b_end > start and a[a_end - 1] == b[b_end - 1] {
    a_end -= 1
    b_end -= 1
  }

  match (a_end - start, b_end - start) {
    (0, 1) | (1, 0) | (1, 1) => true
    (2, 2) => a[start] == b[start + 1] and a[start + 1] == b[start]
    else => false
  }
}

// Each way to cut a word in two so that a known word begins or ends it.
fn halves(word: Str, known: [Text]) -> List<List<Text>> {
  var cuts = List<List<Text>>()
  for other in known {
    if other == word { continue }
    if word.strip_prefix(other) is some(rest) { cuts.push([other, rest]) }
    if word.strip_suffix(other) is some(rest) { cuts.push([rest, other]) }
  }

  cuts
}

// Mends a slip of the fingers: one letter, or a divider that's missing, extra or misplaced.
pub fn respellings(tokens: [Text], known: [Text]) -> List<Edit> {
  var edits = List<Edit>()
  for at, token in tokens {
    for other in known {
      if is_one_slip_apart(token, other) { edits.push(Edit { from: [token], to: [other] }) }
    }

    for to in halves(token, known) { edits.push(Edit { from: [token], to }) }
    next = tokens.get(at + 1) else continue
    from: List<Text> = [token, next]
    joined = token + next
    if known.has(joined) { edits.push(Edit { from, to: [joined] }) }
    for to in halves(joined, known) {
      if to != from and to.all(half => known.has(half)) { edits.push(Edit { from, to }) }
    }
  }

  edits.sort()
  edits.dedup()
  edits
}

// Adds, drops or replaces one whole token.
pub fn rewordings(tokens: [Text], known: [Text]) -> List<Edit> {
  var edits = known.map(other => Edit { from: [], to: [other] })
  for token in Set.of(tokens) {
    edits.push(Edit { from: [token], to: [] })
    for other in known {
      if other != token { edits.push(Edit { from: [token], to: [other] }) }
    }
  }

  edits
}

expect is_one_slip_apart(
  "kalu",
  each("kal", "alu", "kallu", "kelu", "klau", "Kalu", "kalü", "kalu."),
)

expect not is_one_slip_apart("kalu", each("kalu", "ka", "kula", "keli", "lkau", ""))
expect Edit { from: ["a"], to: ["c"] }.applied_to(["a", "b", "a"]) == ["b", "a", "c"]

expect respellings(["kal", "umi"], ["kalu", "mi"])
  .has(Edit { from: ["kal", "umi"], to: ["kalu", "mi"] })
