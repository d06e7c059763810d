import random
import time
import ./helpers {
  Lot, Spot, alike_groups, crowd, ids, kestrel, order_of, subsets, tenths_used, today,
}
import ./modules { AmpHours, Milliohms, Model }
import ./sample
import ./sets { Order, Spreads }

fn found(order: Order, stock: [Candidate], priority: Priority) -> List<List<Int>> {
  search(Pool(order, stock), priority).sets.map(set => ids(set.members))
}

test "a set may use all of both spreads, and no more" {
  first = kestrel(0, 50.0, 1.6)
  expect found(order_of(2), [first, kestrel(1, 51.0, 1.5)], :tightest) == [[0, 1]]
  expect found(order_of(2), [first, kestrel(1, 51.1, 1.5)], :tightest).is_empty()
  expect found(order_of(2), [first, kestrel(1, 51.0, 1.49)], :tightest).is_empty()
  expect found(order_of(2), [], :oldest).is_empty()
}

test "the ranking decides which modules go together" {
  stock = [
    kestrel(0, 50.0, 1.5, age: 90),
    kestrel(1, 50.4, 1.5, age: 80),
    kestrel(2, 50.5, 1.5),
    kestrel(3, 50.9, 1.5),
  ]
  expect found(order_of(2), stock, :tightest) == [[1, 2], [0, 3]]
  expect found(order_of(2), stock, :oldest) == [[0, 1], [2, 3]]
}

test "tightness is measured against what the order allows" {
  // The first pair uses half of its resistance spread, and the second a quarter of its capacity's.
  order = Order { ..order_of(2), spreads: Spreads { capacity: 4.0, resistance: 0.02 } }
  stock = [
    kestrel(0, 45.0, 1.8), kestrel(1, 45.0, 1.81), kestrel(2, 55.0, 1.3), kestrel(3, 56.0, 1.3),
  ]
  expect found(order, stock, :tightest) == [[2, 3], [0, 1]]
}

fn slow_cost(group: [Candidate], priority: Priority) -> Int {
  if priority == :tightest {
    tenths_used(group)
  } else {
    group.sum(member => Int(member.received.day_number()))
  }
}

fn slow_matches(stock: [Candidate], size: Int) -> List<List<Candidate>> {
  subsets(stock).filter(group => group.size == size and tenths_used(group) <= 10)
}

test "each set is the best that any choice of the remaining modules gives" (spots: [Spot; 9]) {
  (order, priority) = (order_of(each(2, 3, 4)), each(Priority.tightest, Priority.oldest))
  var left = crowd(spots)
  plan = search(Pool(order, left), priority)
  for set in plan.sets {
    matches = slow_matches(left, order.size)
    expect matches.map(group => ids(group)).has(ids(set.members))
    expect matches.map(group => slow_cost(group, priority)).min()
      == slow_cost(set.members, priority)
    left.retain(candidate => not set.members.has(candidate))
  }

  expect plan.spare.candidates == left
  expect slow_matches(left, order.size).is_empty()
}

test "taking any one set away leaves the others as they were" (spots: [Spot; 10]) {
  (order, priority) = (order_of(each(2, 3)), each(Priority.tightest, Priority.oldest))
  pool = Pool(order, crowd(spots))
  all = search(pool, priority).sets
  for taken in all {
    expect search(pool.without(taken.members), priority).sets == all.filter(set => set != taken)
  }
}

// The rankings as README.md words them, in fractions where the search uses whole numbers. Equal
// fractions give equal floats, so these can be compared exactly. Less is better.
fn plain_score(group: [Candidate], spreads: Spreads, priority: Priority) -> F64 {
  match priority {
    :tightest => max(
      share(group.map(member => member.capacity.units), spreads.capacity.units),
      share(group.map(member => member.resistance.units), spreads.resistance.units),
    )
    :oldest =>
      -F64(group.sum(member => time.days_between(member.received, today))) / F64(group.size)
  }
}

fn share(readings: [Int], spread: Int) -> F64 {
  sorted = readings.sorted()
  F64(sorted[sorted.size - 1] - sorted[0]) / F64(spread)
}

test "at any spreads, each set is the best of every choice from up to forty modules" (lot: Lot) {
  (size, count) = each((2, 40), (3, 30), (5, 24))
  (order, stock, priority) = (lot.order(size), lot.stock(count), each(Priority.all))
  var choices = alike_groups(stock, lot.spreads, order.size)
  for set in search(Pool(order, stock), priority).sets {
    expect choices.has(set.members.sorted_by(member => member.id))
    expect choices.map(group => plain_score(group, lot.spreads, priority)).min()
      == plain_score(set.members, lot.spreads, priority)
    choices.retain(group => not group.any(member => set.members.has(member)))
  }

  expect choices.is_empty()
}

test "at any spreads, taking a set from sixty modules leaves the others as they were" (lot: Lot) {
  (order, priority) = (lot.order(each(2, 3, 5, 12)), each(Priority.all))
  var pool = Pool(order, lot.stock(60)), rng = random.new(lot.seed)
  var listed = search(pool, priority).sets
  for _ in 0..min(listed.size, 3) {
    taken = listed.remove(rng.below(listed.size))
    pool = pool.without(taken.members)
    expect search(pool, priority).sets == listed
  }
}

test "on the sample stock, a hold takes just its set off the list, and a release puts it back" {
  spreads = each(
    Spreads { capacity: 1.2, resistance: 0.12 },
    Spreads { capacity: 5.0, resistance: 0.07 },
    Spreads { capacity: 0.9, resistance: 0.5 },
  )
  order = Order { model: each(Model.all), size: each(4, 10), minimum: 0.0, spreads }
  priority = each(Priority.all)
  var stock = sample.stock(today)
  listed = search(stock.pool(order), priority).sets
  taken = listed[each(0, listed.size - 1)]
  expect stock.hold(taken, "Ada", today)
  expect search(stock.pool(order), priority).sets == listed.filter(set => set != taken)
  expect stock.release(copy stock.holds[0])
  expect search(stock.pool(order), priority).sets == listed
}

// One model of the stock in test/full_stock.mjs.
fn full_stock() -> List<Candidate> {
  List.filled_by(
    500,
    id => kestrel(
      id,
      AmpHours.units(450 + 37 * id % 101),
      Milliohms.units(100 + 53 * id % 97),
      age: 500 - id,
    ),
  )
}

// This changes if any module is in another set, or in another place in the list.
fn fingerprint(sets: [MatchedSet]) -> Int {
  var sum = 0
  for set in sets {
    for member in set.members { sum = (sum * 503 + member.id) % 1_000_000_007 }
  }

  sum
}

test "oldest first, the full stock gives the sets that it always has, in the same order" {
  set_time_limit(120s)
  (size, count, expected) = each((12, 39, 595181351), (4, 124, 715573447), (2, 250, 254979746))
  order = Order { ..order_of(size), spreads: Spreads { capacity: 5.0, resistance: 0.5 } }
  sets = search(Pool(order, full_stock()), :oldest).sets
  expect sets.size == count and fingerprint(sets) == expected
}
