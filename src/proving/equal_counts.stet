// Why counting is sound: a solution only renames entries and symbols, so it preserves every count.
// Nothing here runs.
import ../puzzle/corpus { Corpus, count_in, total_in }
import ../solving/solution { Solution, glosses, image, maps_onto, one_to_one }

// Everything has the same count as what the map makes of it.
pub spec fn counts_agree(map: [Size], left: [Size], right: [Size]) -> Bool {
  every at in 0..map.size { image(left, at) == image(right, map[at]) }
}

// Renaming the rows and their contents turns the left rows into the right ones.
pub spec fn rows_agree(
  row_map: [Size],
  map: [Size],
  left: [List<Size>],
  right: [List<Size>],
) -> Bool {
  every row in 0..row_map.size {
    every at in 0..map.size {
      count_in(left, row, at) == count_in(right, row_map[row], map[at])
    }
  }
}

proof fn renaming_keeps_count(map: [Size], items: [Size], item: Size) {
  require one_to_one(map, map.size), item < map.size, every each in items { each < map.size }
  claim items.map(each => image(map, each)).count_of(map[item]) == items.count_of(item)
}

pub proof fn mapping_keeps_count(map: [Size], left: [Size], right: [Size], item: Size) {
  require one_to_one(map, map.size), item < map.size, maps_onto(map, left, right)
  claim left.count_of(item) == right.count_of(map[item])

  renaming_keeps_count(map, left, item)
}

// The converse: lists that have the same counts are matched.
pub proof fn equal_counts_match(map: [Size], left: [Size], right: [Size]) {
  require one_to_one(map, map.size),
    every each in left { each < map.size },
    every each in right { each < map.size }
  require every item in 0..map.size { left.count_of(item) == right.count_of(map[item]) }
  claim maps_onto(map, left, right)

  pigeonhole_in_range(map, each => each, 0, map.size)
  renamed = left.map(each => image(map, each))
  prove every item in 0..map.size { renamed.count_of(map[item]) == right.count_of(map[item]) }
}

// A part is in a phrase as often as its meaning is in the translation.
pub proof fn entries_agree(corpus: Corpus, solution: Solution) {
  require glosses(corpus, solution)
  claim rows_agree(
    solution.pairing, solution.glossary, corpus.phrases.entries, corpus.translations.entries,
  )

  prove every row in 0..solution.pairing.size {
    every at in 0..solution.glossary.size {
      count_in(corpus.phrases.entries, row, at)
        == count_in(corpus.translations.entries, solution.pairing[row], solution.glossary[at])
    }
  } by {
    mapping_keeps_count(
      solution.glossary,
      corpus.phrases.entries[row],
      corpus.translations.entries[solution.pairing[row]],
      at,
    )
  }
}

pub spec fn totals_match(
  map: [Size],
  left: [List<Size>],
  right: [List<Size>],
  left_rows: [Size],
  right_rows: [Size],
) -> Bool {
  every at in 0..map.size {
    total_in(left, left_rows, at) == total_in(right, right_rows, map[at])
  }
}

// The totals over matched rows agree too.
pub proof fn totals_agree(
  row_map: [Size],
  map: [Size],
  left: [List<Size>],
  right: [List<Size>],
  left_rows: [Size],
  right_rows: [Size],
) {
  require rows_agree(row_map, map, left, right), maps_onto(row_map, left_rows, right_rows)
  claim totals_match(map, left, right, left_rows, right_rows)

  prove every at in 0..map.size {
    total_in(left, left_rows, at) == total_in(right, right_rows, map[at])
  } by {
    permutation_sum(
      left_rows.map(row => image(row_map, row)),
      right_rows,
      row => count_in(right, row, map[at]),
    )
  }
}

pub spec fn with_count(members: [Size], counts: [Size], count: Size) -> [Size] {
  claim if members.all_distinct(member => member) { result.all_distinct(member => member) }

  members.filter(member => image(counts, member) == count)
}

// So the members that have some count are matched with those that have the same count.
pub proof fn pieces_match(
  map: [Size],
  left: [Size],
  right: [Size],
  left_counts: [Size],
  right_counts: [Size],
  count: Size,
) {
  require maps_onto(map, left, right), counts_agree(map, left_counts, right_counts)
  claim maps_onto(map, with_count(left, left_counts, count), with_count(right, right_counts, count))
}

// A one-to-one map uses every number, so it matches all of one side with all of the other.
pub proof fn everything_matches(map: [Size], all: [Size]) {
  require one_to_one(map, all.size), every at in 0..all.size { all[at] == at }
  claim maps_onto(map, all, all)

  prove identical(all.map(member => image(map, member)), map)

  pigeonhole_in_range(map, each => each, 0, all.size)
  prove every item in map + all { map.count_of(item) == all.count_of(item) } by {
    prove all[item] == item
  }
}

// Moving each item to a place of its own only reorders a list.
pub proof fn reordering_permutes<T: Exact>(map: [Size], left: [T], right: [T]) {
  require one_to_one(map, left.size), right.size == left.size
  require every at, item in left { identical(item, right[map[at]]) }
  claim is_permutation(left, right)

  if left.first() is some(spare) {
    pigeonhole_in_range(map, each => each, 0, map.size)
    all = range_list(0, left.size).map(at => Size.of(at) else 0)
    everything_matches(map, all)
    prove identical(all.map(at => image(map, at)), map)
    permutation_map(map, all, at => right.get(at) else spare)
    prove identical(left, map.map(at => right.get(at) else spare))
    prove identical(right, all.map(at => right.get(at) else spare))
  }
}
