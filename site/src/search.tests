import ./helpers { Spot, crowd, ids, kestrel, order_of, subsets, tenths_used }
import ./sets { Order, Spreads }

fn found(order: Order, stock: [Candidate], priority: Priority) -> List<List<Int>> {
  search(Pool(order, stock), priority).sets.map(set => ids(set.members))
}

test "a set may use all of both spreads, and no more" {
  first = kestrel(0, 50.0, 1.6)
  expect found(order_of(2), [first, kestrel(1, 51.0, 1.5)], :tightest) == [[0, 1]]
  expect found(order_of(2), [first, kestrel(1, 51.1, 1.5)], :tightest).is_empty()
  expect found(order_of(2), [first, kestrel(1, 51.0, 1.49)], :tightest).is_empty()
  expect found(order_of(2), [], :oldest).is_empty()
}

test "the ranking decides which modules go together" {
  stock = [
    kestrel(0, 50.0, 1.5, age: 90),
    kestrel(1, 50.4, 1.5, age: 80),
    kestrel(2, 50.5, 1.5),
    kestrel(3, 50.9, 1.5),
  ]
  expect found(order_of(2), stock, :tightest) == [[1, 2], [0, 3]]
  expect found(order_of(2), stock, :oldest) == [[0, 1], [2, 3]]
}

test "tightness is measured against what the order allows" {
  // The first pair uses half of its resistance spread, and the second a quarter of its capacity's.
  order = Order { ..order_of(2), spreads: Spreads { capacity: 4.0, resistance: 0.02 } }
  stock = [
    kestrel(0, 45.0, 1.8), kestrel(1, 45.0, 1.81), kestrel(2, 55.0, 1.3), kestrel(3, 56.0, 1.3),
  ]
  expect found(order, stock, :tightest) == [[2, 3], [0, 1]]
}

fn slow_cost(group: [Candidate], priority: Priority) -> Int {
  if priority == :tightest {
    tenths_used(group)
  } else {
    group.sum(member => Int(member.received.day_number()))
  }
}

fn slow_matches(stock: [Candidate], size: Int) -> List<List<Candidate>> {
  subsets(stock).filter(group => group.size == size and tenths_used(group) <= 10)
}

test "each set is the best that any choice of the remaining modules gives" (spots: [Spot; 9]) {
  (order, priority) = (order_of(each(2, 3, 4)), each(Priority.tightest, Priority.oldest))
  var left = crowd(spots)
  plan = search(Pool(order, left), priority)
  for set in plan.sets {
    matches = slow_matches(left, order.size)
    expect matches.map(group => ids(group)).has(ids(set.members))
    expect matches.map(group => slow_cost(group, priority)).min()
      == slow_cost(set.members, priority)
    left.retain(candidate => not set.members.has(candidate))
  }

  expect plan.spare.candidates == left
  expect slow_matches(left, order.size).is_empty()
}

test "taking any one set away leaves the others as they were" (spots: [Spot; 10]) {
  (order, priority) = (order_of(each(2, 3)), each(Priority.tightest, Priority.oldest))
  pool = Pool(order, crowd(spots))
  all = search(pool, priority).sets
  for taken in all {
    expect search(pool.without(taken.members), priority).sets == all.filter(set => set != taken)
  }
}
