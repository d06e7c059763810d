import random { Rng }
import ./helpers {
  Lot, Spot, alike_groups, are_alike, crowd, ids, kestrel, order_of, subsets, tenths_used,
}
import ./modules { AmpHours, Milliohms }

fn plan_for(order: Order, stock: [Candidate]) -> Plan {
  search.search(Pool(order, stock), :tightest)
}

fn first_widening(order: Order, stock: [Candidate]) -> Widening? {
  plan = plan_for(order, stock)
  find(plan)[0].widening(Pool(order, stock), plan, :tightest)
}

test "the fullest group comes first, and a later one has to be half full" {
  stock = [
    kestrel(0, 45.0, 1.5), kestrel(1, 45.5, 1.5), kestrel(2, 46.0, 1.5), kestrel(3, 50.0, 1.5),
    kestrel(4, 50.0, 1.6), kestrel(5, 55.0, 1.5),
  ]
  expect find(plan_for(order_of(4), stock)).map(miss => (ids(miss.members), miss.needed))
    == [([0, 1, 2], 1), ([3, 4], 2)]
  expect find(plan_for(order_of(12), stock)).map(miss => miss.needed) == [9]
  expect find(plan_for(order_of(12), [])).is_empty()
}

test "three near misses are listed when there are more" {
  stock = [
    kestrel(0, 44.0, 1.5), kestrel(1, 46.0, 1.5), kestrel(2, 48.0, 1.5), kestrel(3, 50.0, 1.5),
  ]
  expect find(plan_for(order_of(2), stock)).map(miss => miss.needed) == [1, 1, 1]
}

test "each near miss is as full as any choice of the remaining modules" (spots: [Spot; 9]) {
  order = order_of(each(3, 5, 8))
  plan = plan_for(order, crowd(spots))
  var left = copy plan.spare.candidates
  expect find(plan).is_empty() == left.is_empty()
  for miss in find(plan) {
    matches = subsets(left).filter(group => tenths_used(group) <= 10)
    expect matches.has(miss.members)
    expect matches.map(group => group.size).max() == miss.members.size
    expect miss.needed > 0 and miss.members.size + miss.needed == order.size
    left.retain(candidate => not miss.members.has(candidate))
  }
}

test "at any spreads, no larger group is left than a near miss" (lot: Lot, priority: Priority) {
  plan = search.search(Pool(lot.order(each(5, 8, 12)), lot.stock(24)), priority)
  var left = copy plan.spare.candidates
  for miss in find(plan) {
    expect alike_groups(left, lot.spreads, miss.members.size).has(miss.members)
    expect alike_groups(left, lot.spreads, miss.members.size + 1).is_empty()
    left.retain(candidate => not miss.members.has(candidate))
  }
}

// Either end of the range, or anywhere between them.
fn anywhere(edit rng: Rng, low: Int, high: Int) -> Int {
  [low, high, low + rng.below(high - low + 1)][rng.below(3)]
}

test "as many more as a near miss needs, anywhere in its range, complete it" (
  lot: Lot,
  priority: Priority,
) {
  order = lot.order(each(2, 3, 5, 12, 48))
  var rng = random.new(lot.seed)
  for miss in find(search.search(Pool(order, lot.stock(30)), priority)) {
    window = miss.window
    group = miss.members + List.filled_by(
      miss.needed,
      number => kestrel(
        30 + number,
        AmpHours.units(
          anywhere(edit rng, window.corner.capacity.units, window.highest_capacity().units)
        ),
        Milliohms.units(
          anywhere(edit rng, window.corner.resistance.units, window.highest_resistance().units)
        ),
      ),
    )

    expect group.all(a => group.all(b => are_alike(a, b, lot.spreads)))
    expect plan_for(order, group).sets.map(set => ids(set.members)) == [ids(group)]
  }
}

test "a module outside a near miss's range may complete it too" {
  pair = [kestrel(0, 54.0, 1.3), kestrel(1, 54.2, 1.32)]
  outside = kestrel(2, 53.3, 1.25)
  expect not find(plan_for(order_of(3), pair))[0].window.covers(outside)
  expect plan_for(order_of(3), pair + [outside]).sets.size == 1
}

test "a module in a near miss's range may go into a better set, and leave the count as it was" {
  stock = [kestrel(0, 50.0, 1.5), kestrel(1, 51.1, 1.5), kestrel(2, 52.0, 1.5)]
  inside = kestrel(3, 51.0, 1.5)
  (before, after) = (plan_for(order_of(2), stock), plan_for(order_of(2), stock + [inside]))
  expect find(before)[0].window.covers(inside)
  expect before.sets.map(set => ids(set.members)) == [[1, 2]]
  expect after.sets.map(set => ids(set.members)) == [[1, 3]]
}

test "a widening narrows neither spread, and gives more sets, as many as it says" (
  lot: Lot,
  priority: Priority,
) {
  pool = Pool(lot.order(each(2, 3, 5)), lot.stock(24))
  plan = search.search(pool, priority)
  for miss in find(plan) {
    Widening { spreads, set_count } = miss.widening(pool, plan, priority) else continue
    expect spreads.capacity >= lot.spreads.capacity and spreads.resistance >= lot.spreads.resistance
    wider = search.search(Pool(Order { ..pool.order, spreads }, lot.stock(24)), priority)
    expect set_count == wider.sets.size and set_count > plan.sets.size
  }
}

test "a widening reaches the nearest spare module, and leaves the other spread alone" {
  stock = [
    kestrel(0, 50.0, 1.5), kestrel(1, 50.1, 1.5), kestrel(2, 50.0, 1.65), kestrel(3, 51.3, 1.5),
  ]
  expect first_widening(order_of(3), stock)
    == Widening { spreads: Spreads { capacity: 1.3, resistance: 0.1 }, set_count: 1 }
}

test "nothing is suggested if there are too few modules, or they're too far away" {
  pair = [kestrel(0, 50.0, 1.5), kestrel(1, 50.1, 1.5)]
  expect first_widening(order_of(3), pair) is none
  expect first_widening(order_of(3), pair + [kestrel(2, 55.1, 1.5)]) is none
}

test "nothing is suggested if wider spreads would only regroup the stock" {
  // At 1.3 Ah the two old modules would go together, and strand the two new ones.
  stock = [
    kestrel(0, 50.0, 1.5),
    kestrel(1, 51.0, 1.5, age: 9),
    kestrel(2, 52.2, 1.5, age: 9),
    kestrel(3, 53.5, 1.5),
  ]
  pool = Pool(order_of(2), stock)
  plan = search.search(pool, :oldest)
  expect find(plan)[0].widening(pool, plan, :oldest) is none
  expect first_widening(order_of(2), stock)?.set_count == 2
}
