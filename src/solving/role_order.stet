// Orders of the roles, and what it means for a phrase to follow one.
import ./solution { one_to_one }

// Each role, by its position in the puzzle's alphabetical list, from the first spoken to the last.
pub type Order = List<Size>

// Where the run for the filler at `at` begins, if each run is as long as its filler.
pub spec fn run_start<T: Exact>(fillers: [List<T>], at: Size) -> Int {
  fillers[..min(at, fillers.size)].sum(filler => filler.size)
}

// The items begin with an unbroken run for each filler in turn, which has just that filler's items,
// in any order.
pub spec fn divides_into<T: Exact>(items: [T], fillers: [List<T>]) -> Bool {
  every at, filler in fillers {
    0 <= run_start(fillers, at) <= items.size - filler.size
      and is_permutation(
        items[run_start(fillers, at)..run_start(fillers, at) + filler.size],
        filler,
      )
  }
}

// Renaming the items keeps the runs.
pub proof fn renaming_keeps_runs<A: Exact, B: Exact>(
  items: [A],
  fillers: [List<A>],
  renamed: [List<B>],
  rename: fn(A) -> B,
) {
  require divides_into(items, fillers), renamed.size == fillers.size
  require every at, filler in fillers { identical(filler.map(rename), renamed[at]) }
  claim divides_into(items.map(rename), renamed)

  prove every at in 0..fillers.size + 1 { run_start(fillers, at) == run_start(renamed, at) }
  prove every at, filler in renamed {
    is_permutation(
      items.map(rename)[run_start(fillers, at)..run_start(fillers, at) + filler.size],
      filler,
    )
  } by {
    start = run_start(fillers, at)
    permutation_map(items[start..start + filler.size], fillers[at], rename)
    prove identical(
      items[start..start + filler.size].map(rename),
      items.map(rename)[start..start + filler.size],
    )
  }
}

// It has `size` different roles.
spec fn is_beginning(start: [Size], size: Int, role_count: Size) -> Bool {
  start.size == size and (every i in 0..size { start[i] < role_count }) and every i in 0..size {
    every j in 0..i { start[i] != start[j] }
  }
}

// Each way to go on with one more role.
fn continuations(start: Order, role_count: Size) -> List<Order> {
  claim every order: Order {
    result.has(order)
      == (order.size == start.size + 1
        and order[..start.size] == start
        and order[start.size] < role_count
        and not start.has(order[start.size]))
  }

  var longer = List<Order>()
  for role in 0..role_count {
    if not start.has(role) { longer.push(start + [role]) }
  }

  longer
}

// Returns each order of this many roles, in alphabetical order. With no roles, there's just one.
pub fn all_orders(role_count: Size) -> List<Order> {
  claim every order: Order { result.has(order) == one_to_one(order, role_count) }
  claim result.all_distinct(order => order)

  var orders: List<Order> = [[]]
  for size in 0..role_count {
    invariant every order: Order { orders.has(order) == is_beginning(order, size, role_count) }

    var longer = List<Order>()
    for done, start in orders {
      invariant every order: Order {
        longer.has(order)
          == (is_beginning(order, size + 1, role_count) and orders[..done].has(order[..size]))
      }

      longer.append(continuations(start, role_count))
    }

    orders = longer
  }

  Set.of(orders).keys()
}

expect all_orders(0) == [[]] and all_orders(6).size == 720
expect all_orders(3) == [[0, 1, 2], [0, 2, 1], [1, 0, 2], [1, 2, 0], [2, 0, 1], [2, 1, 0]]
