import ./helpers { Spot, crowd, ids, kestrel, order_of, subsets, tenths_used }

fn plan_for(order: Order, stock: [Candidate]) -> Plan {
  search.search(Pool(order, stock), :tightest)
}

fn first_widening(order: Order, stock: [Candidate]) -> Widening? {
  plan = plan_for(order, stock)
  find(plan)[0].widening(Pool(order, stock), plan, :tightest)
}

test "the fullest group comes first, and a later one has to be half full" {
  stock = [
    kestrel(0, 45.0, 1.5), kestrel(1, 45.5, 1.5), kestrel(2, 46.0, 1.5), kestrel(3, 50.0, 1.5),
    kestrel(4, 50.0, 1.6), kestrel(5, 55.0, 1.5),
  ]
  expect find(plan_for(order_of(4), stock)).map(miss => (ids(miss.members), miss.needed))
    == [([0, 1, 2], 1), ([3, 4], 2)]
  expect find(plan_for(order_of(12), stock)).map(miss => miss.needed) == [9]
  expect find(plan_for(order_of(12), [])).is_empty()
}

test "each near miss is as full as any choice of the remaining modules" (spots: [Spot; 9]) {
  order = order_of(each(3, 5, 8))
  plan = plan_for(order, crowd(spots))
  var left = copy plan.spare.candidates
  expect find(plan).is_empty() == left.is_empty()
  for miss in find(plan) {
    matches = subsets(left).filter(group => tenths_used(group) <= 10)
    expect matches.has(miss.members)
    expect matches.map(group => group.size).max() == miss.members.size
    expect miss.needed > 0 and miss.members.size + miss.needed == order.size
    left.retain(candidate => not miss.members.has(candidate))
  }
}

test "a widening reaches the nearest spare module, and leaves the other spread alone" {
  stock = [
    kestrel(0, 50.0, 1.5), kestrel(1, 50.1, 1.5), kestrel(2, 50.0, 1.65), kestrel(3, 51.3, 1.5),
  ]
  expect first_widening(order_of(3), stock)
    == Widening { spreads: Spreads { capacity: 1.3, resistance: 0.1 }, set_count: 1 }
}

test "nothing is suggested if there are too few modules, or they're too far away" {
  pair = [kestrel(0, 50.0, 1.5), kestrel(1, 50.1, 1.5)]
  expect first_widening(order_of(3), pair) is none
  expect first_widening(order_of(3), pair + [kestrel(2, 55.1, 1.5)]) is none
}

test "nothing is suggested if wider spreads would only regroup the stock" {
  // At 1.3 Ah the two old modules would go together, and strand the two new ones.
  stock = [
    kestrel(0, 50.0, 1.5),
    kestrel(1, 51.0, 1.5, age: 9),
    kestrel(2, 52.2, 1.5, age: 9),
    kestrel(3, 53.5, 1.5),
  ]
  pool = Pool(order_of(2), stock)
  plan = search.search(pool, :oldest)
  expect find(plan)[0].widening(pool, plan, :oldest) is none
  expect first_widening(order_of(2), stock)?.set_count == 2
}
