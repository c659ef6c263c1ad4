// What the deductions look up in a corpus, worked out once.
import ../proving/equal_counts { everything_matches, mapping_keeps_count }
import ../puzzle/corpus { Corpus, positions }
import ./groups { Counts, Group, Kind, map_for }
import ./role_order { Order, all_orders }
import ./solution { Solution, one_to_one, solves }

// A corpus, with where each of its symbols occurs, and each order of its roles.
pub type Index {
  pub readonly corpus: Corpus,
  pub readonly orders: List<Order>,
  pub readonly parts: List<List<Size>>,
  pub readonly meanings: List<List<Size>>,
}
  claim @corpus.phrases.has_occurrences(@parts), @corpus.translations.has_occurrences(@meanings)
  claim every order: Order { @orders.has(order) == one_to_one(order, @corpus.role_count) }
  claim @orders.all_distinct(order => order)

pub fn Index.of(take corpus: Corpus) -> Index {
  claim identical(result.corpus, old corpus)

  parts = corpus.phrases.occurrences()
  meanings = corpus.translations.occurrences()
  orders = all_orders(corpus.role_count)
  Index { corpus, orders, parts, meanings }
}

fn member_counts(members: [Size], size: Size) -> List<Size> {
  claim result.size == size, every at in 0..size { result[at] == members.count_of(at) }

  var counts = List.filled(size, Size(0))
  for member in members { counts[member] += 1 }
  counts
}

// Counts how often a group holds each entry, or each symbol.
pub fn Index.members(self, group: Group) -> Counts {
  claim every solution: Solution {
    if solves(@corpus, solution) and group.is_true_of(solution) {
      result.agree(group.kind, solution)
    }
  } by {
    map = map_for(group.kind, solution)
    prove every at in 0..map.size { group.left.count_of(at) == group.right.count_of(map[at]) } by {
      mapping_keeps_count(map, group.left, group.right, at)
    }
  }

  (left, right) = if group.kind == :entries {
    (@corpus.size(), @corpus.size())
  } else {
    (@parts.size, @meanings.size)
  }

  Counts { left: member_counts(group.left, left), right: member_counts(group.right, right) }
}

pub fn Index.everything(self, kind: Kind) -> Group {
  claim every solution: Solution {
    if solves(@corpus, solution) { result.is_true_of(solution) }
  } by {
    everything_matches(map_for(kind, solution), result.left)
  }

  match kind {
    :symbols => Group { kind, left: positions(@parts.size), right: positions(@meanings.size) }
    :entries => Group { kind, left: positions(@corpus.size()), right: positions(@corpus.size()) }
  }
}
