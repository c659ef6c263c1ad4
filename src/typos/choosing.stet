// Goes through each way of choosing some positions, in dictionary order.

// It lists `count` positions below `size`, in rising order.
pub spec fn is_choice(chosen: [Size], count: Int, size: Int) -> Bool {
  chosen.size == count and every i in 0..count {
    chosen[i] < size and every j in 0..i { chosen[j] < chosen[i] }
  }
}

pub spec fn comes_before(a: [Size], b: [Size]) -> Bool {
  a.size == b.size and any at in 0..a.size {
    a[at] < b[at] and every i in 0..at { a[i] == b[i] }
  }
}

// Each position leaves room for those before it and after it.
proof fn leaves_room(chosen: [Size], size: Int) {
  require is_choice(chosen, chosen.size, size)
  claim every i in 0..chosen.size {
    every j in 0..i { chosen[j] + i - j <= chosen[i] }
  }

  claim every i in 0..chosen.size { i <= chosen[i] and chosen[i] + chosen.size - i <= size }
}

proof fn lower_comes_first(a: [Size], b: [Size]) {
  require a.size == b.size, every i in 0..a.size { a[i] <= b[i] }
  claim a == b or comes_before(a, b)
}

pub fn first_choice(count: Size, size: Size) -> List<Size> {
  require count <= size
  claim is_choice(result, count, size)
  claim every other: List<Size> {
    if is_choice(other, count, size) { not comes_before(other, result) }
  }

  List.filled_by(count, at => at)
}

// Moves to the next choice, and returns false after the last.
pub fn advance(edit chosen: List<Size>, size: Size) -> Bool {
  proved require is_choice(chosen, chosen.size, size)
  claim is_choice(chosen, old chosen.size, size)

  // No choice is skipped.
  claim every other: List<Size> {
    if is_choice(other, chosen.size, size) and (not result or comes_before(other, chosen)) {
      other == old chosen or comes_before(other, old chosen)
    }
  } by {
    leaves_room(other, size)
    if every i in 0..other.size { other[i] <= (old chosen)[i] } {
      lower_comes_first(other, old chosen)
    }
  }

  for at in reverse 0..chosen.size {
    invariant chosen == old chosen,
      every i in at..chosen.size { chosen[i] + chosen.size - i >= size }

    if chosen[at] + chosen.size - at < size {
      start = chosen[at] + 1
      for later in at..chosen.size { chosen[later] = start + later - at }
      return true
    }
  }

  false
}

test "lists each choice once, in order" {
  var chosen = first_choice(2, 4), seen: List<List<Size>> = [chosen]
  while advance(edit chosen, 4) { seen.push(chosen) }
  expect seen == [[0, 1], [0, 2], [0, 3], [1, 2], [1, 3], [2, 3]]
}
