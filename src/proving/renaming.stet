// Why two lists that can be paired have the same profile: renaming and reordering don't change it.
// Nothing here runs.
import ../solving/solution { one_to_one }
import ./equal_counts { reordering_permutes }

pub spec fn frequency<T: Exact>(rows: [List<T>], item: T) -> Size {
  Size.of(rows.sum(row => row.count_of(item))) else 0
}

// For each item of one row, how often it occurs in all of them.
pub spec fn frequencies<T: Exact>(rows: [List<T>], row: [T]) -> [Size] {
  row.map(item => frequency(rows, item))
}

pub spec fn are_shapes<T: Exact>(shapes: [List<Size>], rows: [List<T>]) -> Bool {
  shapes.size == rows.size and every at, shape in shapes {
    shape.is_sorted() and is_permutation(shape, frequencies(rows, rows[at]))
  }
}

// It has each row's frequencies, with both the frequencies and the rows sorted.
pub spec fn is_profile<T: Exact>(profile: [List<Size>], rows: [List<T>]) -> Bool {
  profile.is_sorted() and any shapes: List<List<Size>> {
    are_shapes(shapes, rows) and is_permutation(profile, shapes)
  }
}

pub proof fn profile_is_unique<T: Exact>(a: [List<Size>], b: [List<Size>], rows: [List<T>]) {
  require is_profile(a, rows), is_profile(b, rows)
  claim a == b

  prove every first: List<List<Size>> {
    every second: List<List<Size>> {
      if are_shapes(first, rows) and are_shapes(second, rows) { identical(first, second) }
    }
  } by {
    prove every at in 0..rows.size { identical(first[at], second[at]) } by {
      permutation_sorted(first[at], second[at], (x, y) => x < y)
    }
  }

  prove is_permutation(a, b)

  permutation_sorted(a, b, (x, y) => x < y)
}

// Different items get different names, which turn each left row into its partner on the right.
pub spec fn renames<A: Exact, B: Exact>(
  left: [List<A>],
  right: [List<B>],
  pairing: [Size],
  rename: fn(A) -> B,
) -> Bool {
  right.size == left.size
    and one_to_one(pairing, left.size)
    and (every at, row in left { is_permutation(row.map(rename), right[pairing[at]]) })
    and every row in left {
      every a in row {
        every other in left {
          every b in other { identical(a, b) or not identical(rename(a), rename(b)) }
        }
      }
    }
}

proof fn keeps_count<A: Exact, B: Exact>(row: [A], item: A, rename: fn(A) -> B) {
  require every other in row {
    identical(item, other) or not identical(rename(item), rename(other))
  }

  claim row.map(rename).count_of(rename(item)) == row.count_of(item)
}

proof fn keeps_frequency<A: Exact, B: Exact>(
  left: [List<A>],
  right: [List<B>],
  pairing: [Size],
  rename: fn(A) -> B,
) {
  require renames(left, right, pairing, rename)
  claim every row in left {
    every item in row { frequency(left, item) == frequency(right, rename(item)) }
  } by {
    before = left.map(each => each.count_of(item))
    after = right.map(each => each.count_of(rename(item)))
    prove every at in 0..left.size { before[at] == after[pairing[at]] } by {
      keeps_count(left[at], item, rename)
    }

    reordering_permutes(pairing, before, after)
    permutation_sum(before, after, count => count)
  }
}

pub proof fn keeps_profile<A: Exact, B: Exact>(
  profile: [List<Size>],
  left: [List<A>],
  right: [List<B>],
  pairing: [Size],
  rename: fn(A) -> B,
) {
  require renames(left, right, pairing, rename), is_profile(profile, right)
  claim is_profile(profile, left)

  keeps_frequency(left, right, pairing, rename)
  prove every at, row in left {
    is_permutation(frequencies(left, row), frequencies(right, right[pairing[at]]))
  } by {
    permutation_map(row.map(rename), right[pairing[at]], item => frequency(right, item))
    prove identical(frequencies(left, row), frequencies(right, row.map(rename)))
  }

  prove every shapes: List<List<Size>> {
    if are_shapes(shapes, right) and is_permutation(profile, shapes) { is_profile(profile, left) }
  } by {
    reordered = pairing.map(at => shapes.get(at) else [])
    reordering_permutes(pairing, reordered, shapes)
    prove are_shapes(reordered, left) and is_permutation(profile, reordered)
  }
}
