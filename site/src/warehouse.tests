import ./helpers { days_ago, ids, order_of, record, today }
import ./search { search }

const good = record(50.0, 1.5)

fn first_set(stock: Warehouse) -> MatchedSet { search(stock.pool(order_of(2)), :tightest).sets[0] }

test "damaged, untested, weak and other models' modules stay out of the pool" {
  stock = Warehouse([
    Module { ..good, damage: :swollen },
    good,
    Module { ..good, reading: none },
    Module { ..good, model: :wren },
    record(41.9, 1.5),
  ])
  expect ids(stock.pool(order_of(2)).candidates) == [1]
}

test "a set is held once, and its modules come back when it's released" {
  var stock = Warehouse([good, good, good])
  set = first_set(stock)
  expect stock.hold(set, "Ada", today)
  expect not stock.hold(set, "Ben", today)
  expect ids(stock.pool(order_of(2)).candidates) == [2]
  expect stock.release(copy stock.holds[0])
  expect ids(stock.pool(order_of(2)).candidates) == [0, 1, 2]
}

test "releasing a hold twice doesn't release the next customer's" {
  var stock = Warehouse([good, good])
  expect stock.hold(first_set(stock), "Ada", today)
  adas = stock.holds[0]
  expect stock.release(adas)
  expect stock.hold(first_set(stock), "Ben", today)
  expect not stock.release(adas)
  expect stock.hold_of(0)?.customer == "Ben"
}

test "a set can't be held once a member has been damaged or has tested differently" {
  var stock = Warehouse([good, good])
  set = first_set(stock)
  changed =
    each(Module { ..good, damage: :cracked }, Module { ..good, reading: none }, record(45.0, 1.5))
  expect stock.record_test(Module { ..good, id: 1 }, changed.reading, changed.damage)
  expect not stock.hold(set, "Ada", today)
}

test "a held module's record can't be changed" {
  var stock = Warehouse([good, good])
  expect stock.hold(first_set(stock), "Ada", today)
  expect not stock.record_test(Module { ..good, id: 1 }, good.reading, :swollen)
}

test "saved stock reads back, unless it breaks a rule" {
  var stock = Warehouse([good, good])
  expect stock.hold(first_set(stock), "Ada", today)
  saved = json.encode(stock)
  expect json.try_decode<Warehouse>(saved) == stock
  expect json.try_decode<Warehouse>(saved.replace(`"size":2`, `"size":3`)) is none
  expect json.try_decode<Warehouse>(saved.replace(`"shelf"`, `"damage":"swollen","shelf"`)) is none
}

test "damage on a held module releases its set, but not if the clerk saw another record or hold" {
  var stock = Warehouse([good, good, good, good])
  expect stock.hold(first_set(stock), "Ada", today) and stock.hold(first_set(stock), "Ben", today)
  before = stock
  [adas, bens] = before.holds else panic("there are two holds")
  seen = before.modules[adas.set.members[0].id]
  expect not stock.record_held_damage(seen, bens, :swollen)
  expect not stock.record_held_damage(seen, Hold { ..adas, customer: "Cy" }, :swollen)
  expect not stock.record_held_damage(Module { ..seen, reading: none }, adas, :swollen)
  expect stock == before
  expect stock.record_held_damage(seen, adas, :swollen)
  expect stock.holds == [bens] and stock.modules[seen.id] == Module { ..seen, damage: :swollen }
}

test "a sold set is never offered, held, changed, released or sold again" {
  var stock = Warehouse([good, good, good])
  expect stock.hold(first_set(stock), "Ada", days_ago(3))
  adas = stock.holds[0]
  expect not stock.sell(Hold { ..adas, customer: "Cy" }, today)
  expect stock.sell(adas, today)
  expect stock.holds.is_empty() and stock.sales == [Sale { hold: adas, date: today }]
  expect ids(stock.pool(order_of(2)).candidates) == [2]

  sold = stock
  expect not stock.hold(adas.set, "Ben", today)
  expect not stock.record_test(sold.modules[0], none, none)
  expect not stock.record_held_damage(sold.modules[0], adas, :swollen)
  expect not stock.release(adas) and not stock.sell(adas, today)
  expect stock == sold
}
