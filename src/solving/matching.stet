// Matches the items of one list with equal items of another.

// For each item, the positions at which it's offered and hasn't been taken.
type Unused = Map<List<Size>, List<Size>>

spec fn positions_of(unused: Unused, item: List<Size>) -> [Size] { unused.get(item) else [] }

spec fn are_free(
  positions: [Size],
  item: List<Size>,
  offered: [List<Size>],
  taken: [Size],
) -> Bool {
  positions.all_distinct(at => at)
    and every at in positions { offered.get(at) == item and not taken.has(at) }
}

fn all_unused(offered: [List<Size>]) -> Unused {
  claim every item: List<Size> {
    positions_of(result, item).size == offered.count_of(item)
      and are_free(positions_of(result, item), item, offered, [])
  }

  var unused: Unused = Map()
  for at, next in offered {
    invariant every item: List<Size> {
      positions_of(unused, item).size == offered[..at].count_of(item)
    }

    invariant every item: List<Size> {
      are_free(positions_of(unused, item), item, offered[..at], [])
    }

    unused.get_or_insert(next, []).push(at)
  }

  unused
}

// Gives each wanted item the position of an equal one that's offered, and uses none twice.
pub fn match_up(wanted: [List<Size>], offered: [List<Size>]) -> List<Size>? {
  claim if is_permutation(wanted, offered) { result is not none }
  claim if result is some(positions) {
    positions.size == wanted.size
      and positions.all_distinct(at => at)
      and every at, item in wanted { offered.get(positions[at]) == item }
  }

  var unused = all_unused(offered), taken = List<Size>()
  for done, next in wanted {
    invariant taken.size == done, taken.all_distinct(at => at)
    invariant every at in 0..done { offered.get(taken[at]) == wanted[at] }
    invariant every item: List<Size> {
      positions_of(unused, item).size == offered.count_of(item) - wanted[..done].count_of(item)
    }

    invariant every item: List<Size> { are_free(positions_of(unused, item), item, offered, taken) }

    prove wanted[..done].count_of(next) < wanted.count_of(next)
    prove if is_permutation(wanted, offered) { positions_of(unused, next).size > 0 }
    prove are_free(positions_of(unused, next), next, offered, taken)
    edit free = unused.get(next) else return none
    taken.push(try free.pop())
  }

  taken
}

expect match_up([[1], [0, 2], [1]], [[1], [1], [0, 2]]) == [1, 2, 0]
expect match_up([[1], [1]], [[1], [2]]) is none
