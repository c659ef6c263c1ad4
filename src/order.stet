// Orders of the roles, and what it means for a phrase to follow one.
import ./corpus { positions }
import ./solution { one_to_one }

// Each role, by its position in the puzzle's alphabetical list, from the first spoken to the last.
pub type Order = List<Size>

// Where the run for the filler at `at` begins, if each run is as long as its filler.
pub spec fn run_start<T: Exact>(fillers: [List<T>], at: Size) -> Int {
  fillers[..min(at, fillers.size)].sum(filler => filler.size)
}

// The items begin with an unbroken run for each filler in turn, which has just that filler's items,
// in any order.
pub spec fn divides_into<T: Exact>(items: [T], fillers: [List<T>]) -> Bool {
  every at, filler in fillers {
    0 <= run_start(fillers, at) <= items.size - filler.size
      and is_permutation(
        items[run_start(fillers, at)..run_start(fillers, at) + filler.size],
        filler,
      )
  }
}

// Returns each order of this many roles, in alphabetical order. With no roles, there's just one.
pub fn all_orders(role_count: Size) -> List<Order> {
  claim every order: Order { result.has(order) == one_to_one(order, role_count) }
  claim result.all_distinct(order => order)

  var orders: List<Order> = [[]]
  for _ in 0..role_count {
    orders = orders.flat_map(
      start => positions(role_count).filter(role => not start.has(role)).map(role => start + [role])
    )
  }

  orders.sort()
  orders.dedup()
  orders
}

expect all_orders(0) == [[]] and all_orders(6).size == 720
expect all_orders(3) == [[0, 1, 2], [0, 2, 1], [1, 0, 2], [1, 2, 0], [2, 0, 1], [2, 1, 0]]
