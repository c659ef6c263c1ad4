// The small changes to an entry that might undo a typo.
import ../puzzle/puzzle { Entry }

// Replaces the tokens `from` with `to`. Either may be empty.
pub data Edit { from: List<Text>, to: List<Text> }

pub Edit is Ordered

// Where an edit begins among an entry's tokens, and the role that it's in, if the entry has roles.
pub data Place { at: Size, role: Text = "" }

// At this place, `to` stands where `from` did, and the rest of the entry is as it was.
pub spec fn Edit.turns(self, entry: Entry, edited: Entry, place: Place) -> Bool {
  end = place.at + @from.size
  end <= entry.tokens.size
    and entry.tokens[place.at..end] == @from
    and edited.tokens == entry.tokens[..place.at] + @to + entry.tokens[end..]
    and if entry.roles.is_empty() {
      edited.roles.is_empty()
    } else {
      end <= entry.roles.size
        and edited.roles == entry.roles[..place.at] + @to.map(_ => place.role) + entry.roles[end..]
    }
}

pub fn Edit.applied_to(self, entry: Entry, place: Place) -> Entry {
  claim @turns(entry, result, place)

  end = place.at + @from.size
  if entry.tokens[place.at..end] != @from { panic("the edit was made for another entry") }
  Entry {
    ..entry,
    tokens: entry.tokens[..place.at] + @to + entry.tokens[end..],
    roles: if entry.roles.is_empty() {
      []
    } else {
      entry.roles[..place.at] + @to.map(_ => place.role) + entry.roles[end..]
    },
  }
}

// Each place where it can be made. A tag may be added to any of the puzzle's roles, but tags from
// two roles can't be edited together.
pub fn Edit.places_in(self, entry: Entry, roles: [Text]) -> List<Place> {
  if @from.is_empty() and not entry.roles.is_empty() {
    return roles.map(role => Place { at: entry.roles.count(other => other <= role), role })
  }

  var places = List<Place>()
  for at in 0..=entry.tokens.size - @from.size {
    end = at + @from.size
    if entry.tokens[at..end] != @from { continue }
    if entry.roles.is_empty() {
      places.push(Place { at })
    } else if entry.roles[at] == entry.roles[end - 1] {
      places.push(Place { at, role: entry.roles[at] })
    }
  }

  places
}

pub fn Edit.only_reorders(self) -> Bool { @from.sorted() == @to.sorted() }

// Whether a role would come or go with it.
pub fn Edit.is_whole_role(self, entry: Entry, place: Place) -> Bool {
  not entry.roles.is_empty()
    and (@from.is_empty() or @to.is_empty())
    and entry.filler(place.role) == @from
}

// Whether they differ by one letter that's added, dropped or changed, or by two that are swapped.
fn is_one_slip_apart(first: Str, second: Str) -> Bool {
  a = first.char_list()
  b = second.char_list()
  var start: Size = 0, a_end = a.size, b_end = b.size
  while start < a_end and start < b_end and a[start] == b[start] { start += 1 }
  while a_end > start and b_end > start and a[a_end - 1] == b[b_end - 1] {
    a_end -= 1
    b_end -= 1
  }

  match (a_end - start, b_end - start) {
    (0, 1) | (1, 0) | (1, 1) => true
    (2, 2) => a[start] == b[start + 1] and a[start + 1] == b[start]
    else => false
  }
}

// Each way to cut a word in two so that a known word begins or ends it.
fn halves(word: Str, known: [Text]) -> List<List<Text>> {
  var cuts = List<List<Text>>()
  for other in known {
    if other == word { continue }
    if word.strip_prefix(other) is some(rest) { cuts.push([other, rest]) }
    if word.strip_suffix(other) is some(rest) { cuts.push([rest, other]) }
  }

  cuts
}

// Mends a slip of the fingers: one letter, or a divider that's missing, extra or misplaced.
pub fn respellings(tokens: [Text], known: [Text]) -> List<Edit> {
  var edits = List<Edit>()
  for at, token in tokens {
    for other in known {
      if is_one_slip_apart(token, other) { edits.push(Edit { from: [token], to: [other] }) }
    }

    for to in halves(token, known) { edits.push(Edit { from: [token], to }) }
    next = tokens.get(at + 1) else continue
    from: List<Text> = [token, next]
    joined = token + next
    if known.has(joined) { edits.push(Edit { from, to: [joined] }) }
    for to in halves(joined, known) {
      if to != from and to.all(half => known.has(half)) { edits.push(Edit { from, to }) }
    }
  }

  edits.sort()
  edits.dedup()
  edits
}

// Adds, drops or replaces one whole token.
pub fn rewordings(tokens: [Text], known: [Text]) -> List<Edit> {
  var edits = known.map(other => Edit { from: [], to: [other] })
  for token in Set.of(tokens) {
    edits.push(Edit { from: [token], to: [] })
    for other in known {
      if other != token { edits.push(Edit { from: [token], to: [other] }) }
    }
  }

  edits
}

expect is_one_slip_apart(
  "kalu",
  each("kal", "alu", "kallu", "kelu", "klau", "Kalu", "kalü", "kalu."),
)

expect not is_one_slip_apart("kalu", each("kalu", "ka", "kula", "keli", "lkau", ""))

test "an edit is made in its place" {
  entry = Entry { tokens: ["a", "b", "a"], text: "", label: "A", roles: ["s", "s", "v"] }
  change = Edit { from: ["a"], to: ["c", "d"] }
  expect change.places_in(entry, []) == [Place { at: 0, role: "s" }, Place { at: 2, role: "v" }]
  expect change.applied_to(entry, Place { at: 2, role: "v" })
    == Entry { ..entry, tokens: ["a", "b", "c", "d"], roles: ["s", "s", "v", "v"] }
  expect Edit { from: ["b", "a"], to: ["ba"] }.places_in(entry, []).is_empty()
  expect Edit { from: [], to: ["c"] }.places_in(entry, ["o", "s", "v"]).map(place => place.at)
    == [0, 2, 3]
}

expect respellings(["kal", "umi"], ["kalu", "mi"])
  .has(Edit { from: ["kal", "umi"], to: ["kalu", "mi"] })
