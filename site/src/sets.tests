import ./helpers { kestrel, order_of, today }

test "an order takes its own model, from the minimum capacity up" {
  expect order_of(2).accepts(kestrel(0, 42.0, 1.5))
  expect not order_of(2).accepts(kestrel(0, 41.9, 1.5))
  expect not order_of(2).accepts(Candidate { ..kestrel(0, 50.0, 1.5), model: :wren })
}

test "each extreme can come from a different module" {
  found = extremes([
    kestrel(0, 50.2, 1.59), kestrel(1, 50.0, 1.55), kestrel(2, 50.7, 1.53), kestrel(3, 50.3, 1.51),
  ])
  expect found.low == Reading { capacity: 50.0, resistance: 1.51 }
  expect found.high == Reading { capacity: 50.7, resistance: 1.59 }
  expect found.capacity_spread() == 0.7 and found.resistance_spread() == 0.08
}

test "a set's age is the average of its modules', in whole days" {
  set = MatchedSet {
    order: order_of(2),
    members: [kestrel(0, 50.0, 1.5, age: 10), kestrel(1, 50.0, 1.5, age: 31)],
  }

  expect set.average_age(today) == 20
}
