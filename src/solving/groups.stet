// What's known partway through: which phrases go with which translations, and which parts with
// which meanings, as groups that get smaller.
import ../proving/equal_counts { counts_agree, pieces_match, with_count }
import ../puzzle/puzzle { Target }
import ./solution { Solution, image, maps_onto }

pub type Kind = symbols | entries

// Says that any solution matches `left` with `right`, in some order. They're phrases and
// translations, or else parts and meanings.
pub data Group { kind: Kind, left: List<Size>, right: List<Size> }

// A count for each entry, or each symbol, on each side.
pub data Counts { left: List<Size>, right: List<Size> }

// The members of a group that had the same count.
pub data Piece { count: Size, group: Group }

pub spec fn Kind.other(self) -> Kind {
  if self == :symbols { :entries } else { :symbols }
}

pub spec fn map_for(kind: Kind, solution: Solution) -> [Size] {
  match kind {
    :symbols => solution.glossary
    :entries => solution.pairing
  }
}

pub spec fn Group.is_true_of(self, solution: Solution) -> Bool {
  maps_onto(map_for(@kind, solution), @left, @right)
}

pub spec fn all_true_of(pieces: [Piece], solution: Solution) -> Bool {
  every piece in pieces { piece.group.is_true_of(solution) }
}

pub spec fn Counts.agree(self, kind: Kind, solution: Solution) -> Bool {
  counts_agree(map_for(kind, solution), @left, @right)
}

// It leaves this phrase free to be paired with this translation.
pub spec fn Group.offers(self, phrase: Size, translation: Size) -> Bool {
  @kind == :entries and @left.has(phrase) and @right.has(translation)
}

pub spec fn Group.is_within(self, whole: Group) -> Bool {
  @kind == whole.kind
    and (every member in @left { whole.left.has(member) })
    and every member in @right { whole.right.has(member) }
}

pub spec fn Group.is_apart_from(self, other: Group) -> Bool {
  @kind != other.kind or every member in @left { not other.left.has(member) }
}

// No pair is offered twice, by one group or by two.
pub spec fn have_no_repeats(groups: [Group]) -> Bool {
  every i, group in groups {
    group.right.all_distinct(member => member)
      and every j in 0..i { group.is_apart_from(groups[j]) }
  }
}

// A group whose sides differ in size is a contradiction.
pub fn Group.is_balanced(self) -> Bool {
  claim every solution: Solution {
    if @is_true_of(solution) { result }
  }

  @left.size == @right.size
}

pub fn Group.is_settled(self) -> Bool { @left.size == 1 and @right.size == 1 }

// Whether it holds entries that have yet to be paired.
pub fn Group.is_open(self) -> Bool { @kind == :entries and not @is_settled() }

pub spec fn Group.holds(self, entry: Target) -> Bool {
  match entry {
    :phrase(at) => @left.has(at)
    :translation(at) => @right.has(at)
  }
}

pub fn Group.entries(self) -> List<Target> {
  claim every entry in result { @holds(entry) }

  @left.map(at => Target.phrase(at)) + @right.map(at => Target.translation(at))
}

// Each pair that it offers for this entry.
pub fn Group.pairs_of(self, entry: Target) -> List<(Size, Size)> {
  claim every solution: Solution {
    if @kind == :entries and @holds(entry) and @is_true_of(solution) {
      any pair in result { solution.pairing.get(pair.0) == pair.1 }
    }
  }

  match entry {
    :phrase(at) if @left.has(at) => @right.map(translation => (at, translation))
    :translation(at) if @right.has(at) => @left.map(phrase => (phrase, at))
    else => []
  }
}

// Whether a step looks for each phrase's translation, or for each translation's phrase.
pub type Direction = from_phrases | from_translations

// The members of a group that the step starts from.
pub fn Direction.entries_in(self, group: Group) -> [Size] {
  if self == :from_phrases { group.left } else { group.right }
}

// The members that could be their partners.
pub fn Direction.partners_in(self, group: Group) -> [Size] {
  if self == :from_phrases { group.right } else { group.left }
}

// Returns the phrase and then the translation.
pub fn Direction.pair(self, entry: Size, partner: Size) -> (Size, Size) {
  if self == :from_phrases { (entry, partner) } else { (partner, entry) }
}

pub fn Direction.group(self, entry: Size, partners: [Size]) -> Group {
  match self {
    :from_phrases => Group { kind: :entries, left: [entry], right: partners }
    :from_translations => Group { kind: :entries, left: partners, right: [entry] }
  }
}

// Returns false if the group is balanced and all its members have the same count, which tells us
// nothing.
pub fn Group.is_divided_by(self, counts: Counts) -> Bool {
  if not @is_balanced() { return true }
  first = @left.first() else return false
  count = counts.left[first]
  @left.any(member => counts.left[member] != count)
    or @right.any(member => counts.right[member] != count)
}

fn members_having(members: [Size], counts: [Size], count: Size) -> List<Size> {
  claim identical(result, with_count(members, counts, count))

  members.filter(member => counts[member] == count)
}

fn Group.having(self, counts: Counts, count: Size) -> Group {
  claim every solution: Solution {
    if @is_true_of(solution) and counts.agree(@kind, solution) { result.is_true_of(solution) }
  } by {
    pieces_match(map_for(@kind, solution), @left, @right, counts.left, counts.right, count)
  }

  claim if @right.all_distinct(member => member) { result.right.all_distinct(member => member) }

  Group {
    kind: @kind,
    left: members_having(@left, counts.left, count),
    right: members_having(@right, counts.right, count),
  }
}

// Returns a piece for each count that a member has, highest first.
pub fn Group.split(self, counts: Counts) -> List<Piece> {
  claim every solution: Solution {
    if @is_true_of(solution) and counts.agree(@kind, solution) { all_true_of(result, solution) }
  }

  claim every piece in result {
    piece.group.is_within(self)
      and (every member in piece.group.left { image(counts.left, member) == piece.count })
      and every member in piece.group.right { image(counts.right, member) == piece.count }
  }

  claim if @right.all_distinct(member => member) {
    have_no_repeats(result.map(piece => piece.group))
  }

  var seen = @left.map(member => counts.left[member]) + @right.map(member => counts.right[member])
  seen.sort()
  seen.dedup()
  seen.reversed().map(count => Piece { count, group: @having(counts, count) })
}

test "a group splits by its members' counts" {
  group = Group { kind: :entries, left: [0, 1, 2], right: [0, 1, 3] }
  expect not group.is_divided_by(Counts { left: [1, 1, 1, 5], right: [1, 1, 5, 1] })

  counts = Counts { left: [1, 1, 1, 5], right: [1, 2, 5, 1] }
  expect group.is_divided_by(counts)
  expect group.split(counts) == [
    Piece { count: 2, group: Group { kind: :entries, left: [], right: [1] } },
    Piece { count: 1, group: Group { kind: :entries, left: [0, 1, 2], right: [0, 3] } },
  ]
}
