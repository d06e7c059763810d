import ./helpers { days_ago, ids, order_of, record, today }
import ./search { search }

const good = record(50.0, 1.5)

fn first_set(stock: Warehouse) -> MatchedSet { search(stock.pool(order_of(2)), :tightest).sets[0] }

test "damaged, untested, weak and other models' modules stay out of the pool" {
  stock = Warehouse([
    Module { ..good, damage: :swollen },
    good,
    Module { ..good, reading: none },
    Module { ..good, model: :wren },
    record(41.9, 1.5),
  ])
  expect ids(stock.pool(order_of(2)).candidates) == [1]
}

test "a set is held once, and its modules come back when it's released" {
  var stock = Warehouse([good, good, good])
  set = first_set(stock)
  expect stock.hold(set, "Ada", today)
  expect not stock.hold(set, "Ben", today)
  expect ids(stock.pool(order_of(2)).candidates) == [2]
  expect stock.release(copy stock.holds[0])
  expect ids(stock.pool(order_of(2)).candidates) == [0, 1, 2]
}

test "releasing a hold twice doesn't release the next customer's" {
  var stock = Warehouse([good, good])
  expect stock.hold(first_set(stock), "Ada", today)
  adas = stock.holds[0]
  expect stock.release(adas)
  expect stock.hold(first_set(stock), "Ben", today)
  expect not stock.release(adas)
  expect stock.hold_of(0)?.customer == "Ben"
}

test "a set can't be held once a member has been damaged or has tested differently" {
  var stock = Warehouse([good, good])
  set = first_set(stock)
  changed =
    each(Module { ..good, damage: :cracked }, Module { ..good, reading: none }, record(45.0, 1.5))
  expect stock.correct(Module { ..good, id: 1 }, none, Module { ..changed, id: 1 }) succeeds
  expect not stock.hold(set, "Ada", today)
}

test "a held module's readings and damage can't be changed under its hold" {
  var stock = Warehouse([good, good])
  expect stock.hold(first_set(stock), "Ada", today)
  wanted = each(Module { ..good, damage: :swollen }, record(50.1, 1.5))
  expect stock.correct(good, none, wanted) fails CorrectionRefusal.just_held
  expect stock.correct(good, stock.hold_of(0), wanted) fails CorrectionRefusal.not_allowed
}

test "saved stock reads back, unless it breaks a rule" {
  var stock = Warehouse([good, good])
  expect stock.hold(first_set(stock), "Ada", today)
  saved = json.encode(stock)
  expect json.try_decode<Warehouse>(saved) == stock
  expect json.try_decode<Warehouse>(saved.replace(`"size":2`, `"size":3`)) is none
  expect json.try_decode<Warehouse>(saved.replace(`"shelf"`, `"damage":"swollen","shelf"`)) is none
}

test "damage on a held module releases its set, but not if the clerk saw another record or hold" {
  var stock = Warehouse([good, good, good, good])
  expect stock.hold(first_set(stock), "Ada", today) and stock.hold(first_set(stock), "Ben", today)
  before = stock
  [adas, bens] = before.holds else panic("there are two holds")
  seen = before.modules[adas.set.members[0].id]
  swollen = Module { ..seen, damage: :swollen }
  expect stock.correct_and_release(
    seen, bens, swollen,
  ) fails CorrectionRefusal.record_or_hold_changed
  expect stock.correct_and_release(
    seen,
    Hold { ..adas, customer: "Cy" },
    swollen,
  ) fails CorrectionRefusal.record_or_hold_changed
  expect stock.correct_and_release(
    Module { ..seen, shelf: "B-02" },
    adas,
    swollen,
  ) fails CorrectionRefusal.record_or_hold_changed
  expect stock.correct_and_release(
    Module { ..seen, reading: none },
    adas,
    swollen,
  ) fails CorrectionRefusal.record_or_hold_changed
  expect stock == before
  expect stock.correct_and_release(seen, adas, swollen) succeeds
  expect stock.holds == [bens] and stock.modules[seen.id] == Module { ..seen, damage: :swollen }
}

test "a sold set is never offered, held, changed, released or sold again" {
  var stock = Warehouse([good, good, good])
  expect stock.hold(first_set(stock), "Ada", days_ago(3))
  adas = stock.holds[0]
  expect not stock.sell(Hold { ..adas, customer: "Cy" }, today)
  expect stock.sell(adas, today)
  expect stock.holds.is_empty() and stock.sales == [Sale { hold: adas, date: today }]
  expect ids(stock.pool(order_of(2)).candidates) == [2]

  sold = stock
  expect not stock.hold(adas.set, "Ben", today)
  expect stock.correct(good, none, Module {
    ..good,
    reading: none,
  }) fails CorrectionRefusal.just_sold

  expect stock.correct(good, each(none, some(adas)), Module {
    ..good,
    shelf: "B-02",
  }) fails CorrectionRefusal.just_sold

  expect stock.correct_and_release(good, adas, Module {
    ..good,
    damage: :swollen,
  }) fails CorrectionRefusal.just_sold

  expect not stock.release(adas) and not stock.sell(adas, today)
  expect stock == sold
}

fn arrival(serial: Serial) -> Arrival {
  Arrival {
    serial,
    model: :kestrel,
    received: today,
    shelf: "E01",
    reading: good.reading,
    damage: none,
  }
}

fn arrivals(prefix: Str, count: Size) -> List<Arrival> {
  List.filled_by(count, number => arrival("{prefix}-{number}"))
}

fn serials(stock: Warehouse) -> List<Text> { stock.modules.map(module => module.serial()) }

fn sell_a_set(edit stock: Warehouse) {
  expect stock.hold(first_set(stock), "Ada", today) and stock.sell(copy stock.holds[0], today)
}

// It's refused for this reason, and nothing changes.
fn refuses(stock: Warehouse, delivery: [Arrival], choice: MadeUpChoice, why: Refusal) -> Bool {
  var tried = stock
  stock.why_not_book(delivery, choice) == why
    and not tried.book(delivery, choice)
    and tried == stock
}

test "a delivery is booked whole, unless it's empty or repeats a serial in any case, sold or not" {
  var stock = Warehouse([good, good])
  sell_a_set(edit stock)
  expect refuses(stock, [], :keep, :no_modules)
  expect refuses(stock, [arrival("N-1"), arrival("n-1")], :keep, :repeated_serial)
  expect refuses(stock, [arrival("N-1"), arrival("ke-0002")], :keep, :repeated_serial)
  expect stock.book([arrival("N-1"), arrival("n-2")], :keep)
  expect serials(stock) == ["KE-0001", "KE-0002", "N-1", "n-2"] and stock.sales.size == 1
  expect ids(stock.pool(order_of(2)).candidates) == [2, 3]
  expect refuses(stock, [arrival("N-2")], :keep, :repeated_serial)
}

test "only the first delivery has to choose about the made-up stock, and only it can remove that" {
  var stock = Warehouse([good, good])
  expect refuses(stock, [arrival("N-1")], :undecided, :undecided)
  expect stock.book([arrival("N-1")], each(MadeUpChoice.keep, MadeUpChoice.remove([])))
  expect refuses(stock, [arrival("N-2")], :remove([]), :not_the_first)
  expect stock.book([arrival("N-2")], :undecided)
}

test "removing drops the records and the sales that the clerk saw, and never a hold" {
  var stock = Warehouse([good, good])
  delivery = [arrival("KE-0002"), arrival("KE-0001")]
  expect stock.hold(first_set(stock), "Ada", today)
  adas = stock.holds[0]
  expect refuses(stock, delivery, :remove([]), :set_is_held)
  expect stock.sell(adas, today)
  expect refuses(stock, delivery, :remove([]), :unseen_sale)
  expect stock.book(delivery, :remove(stock.sales))
  expect serials(stock) == ["KE-0002", "KE-0001"] and stock.sales.is_empty()

  // The new modules have the old ones' ids and readings, but a made-up set isn't theirs.
  expect not stock.hold(adas.set, "Ben", today)
  expect stock.hold(first_set(stock), "Ben", today) and stock.holds[0].number == 2
}

test "a delivery can't leave over 500 of a model, counting held and untested but not sold or damaged" {
  var stock = Warehouse([good, good, good, good, Module { ..good, damage: :swollen }])
  sell_a_set(edit stock)
  expect stock.hold(first_set(stock), "Ben", today)
  untested = arrivals("U", 498).map(it => Arrival { ..it, reading: none })
  expect refuses(stock, untested + [arrival("N-1")], :keep, :too_many(:kestrel, 501))
  others = [
    Arrival { ..arrival("D-1"), damage: :cracked },
    Arrival { ..arrival("W-1"), model: :wren },
  ]
  expect stock.book(untested + others, :keep)
}

test "made-up stock that's removed doesn't count toward the 500, and nor do its sales" {
  var stock = Warehouse([good, good, good])
  sell_a_set(edit stock)
  expect refuses(stock, arrivals("N", 501), :remove(stock.sales), :too_many(:kestrel, 501))
  expect stock.book(arrivals("N", 500), :remove(stock.sales))
}

// KE-0001 and N-1 are sold, N-2 and N-3 are held for Ben, and N-4 is free.
fn mixed_stock() -> Warehouse {
  var stock = Warehouse([good])
  expect stock.book([arrival("N-1")], :keep)
  sell_a_set(edit stock)
  expect stock.book([arrival("N-2"), arrival("N-3")], :keep)
  expect stock.hold(first_set(stock), "Ben", today) and stock.book([arrival("N-4")], :keep)
  stock
}

test "a correction takes a whole record, and frees its old serial" {
  var stock = mixed_stock()
  before = stock
  seen = before.modules[4]
  serial: Serial = each("n-4", "X-9")
  wanted = Module { ..seen, booked_as: serial, model: :wren, shelf: "F02", reading: none }
  expect stock.correct(seen, none, wanted) succeeds
  expect stock.modules == before.modules[..4] + [wanted] and stock.holds == before.holds
  expect stock.correct(seen, none, seen) fails CorrectionRefusal.record_changed
  expect stock.book([arrival("N-4")], :keep) == (serial == "X-9")
}

test "a correction can't take another's serial in any case, or make it a different module" {
  var stock = mixed_stock()
  before = stock
  seen = before.modules[each(3, 4)]
  (wanted, why) = each(
    (Module { ..seen, booked_as: each("ke-0001", "N-1", "n-2") }, CorrectionRefusal.serial_taken),
    (Module { ..seen, booked_as: none }, CorrectionRefusal.not_allowed),
    (Module { ..seen, received: days_ago(1) }, CorrectionRefusal.not_allowed),
    (Module { ..seen, id: 5, booked_as: "N-5" }, CorrectionRefusal.not_allowed),
  )
  expect stock.correct(seen, before.hold_of(seen.id), wanted) fails why
  expect stock.correct_and_release(seen, before.holds[0], Module { ..wanted, model: :wren }) fails _
  expect stock == before
}

test "a made-up module can be moved, but keeps its serial and model" {
  var stock = Warehouse([good])
  expect stock.correct(good, none, Module {
    ..good,
    booked_as: "N-1",
  }) fails CorrectionRefusal.not_allowed

  expect stock.correct(good, none, Module {
    ..good,
    model: :wren,
  }) fails CorrectionRefusal.not_allowed

  expect stock.correct(good, none, Module { ..good, shelf: "B-02" }) succeeds
  expect stock.is_made_up()
}

test "a held module's serial and shelf are corrected in its hold, and its model only by a release" {
  var stock = mixed_stock()
  (seen, bens) = (copy stock.modules[2], copy stock.holds[0])
  moved = Module { ..seen, booked_as: "X-9", shelf: "F02" }
  expect stock.correct_and_release(seen, bens, moved) fails CorrectionRefusal.not_allowed
  expect stock.correct(seen, bens, moved) succeeds
  expect stock.holds == [copy bens] and bens.number == 2
  expect stock.stand_in().holds[0].set.members.map(it => it.booked_as else "") == ["X-9", "N-3"]
  expect json.try_decode<Warehouse>(json.encode(stock)) == stock

  wren = Module { ..moved, model: :wren }
  expect stock.correct(moved, bens, wren) fails CorrectionRefusal.not_allowed
  expect stock.correct_and_release(moved, bens, Module {
    ..wren,
    reading: none,
  }) fails CorrectionRefusal.not_allowed

  expect stock.correct_and_release(moved, bens, wren) succeeds
  expect stock.holds.is_empty() and stock.modules[2] == wren
}

test "a correction can take a model past 500, and then no delivery is taken" {
  var stock = Warehouse([good])
  expect stock.book(arrivals("N", 499) + [Arrival { ..arrival("W-1"), model: :wren }], :keep)
  seen = copy stock.modules[500]
  expect stock.correct(seen, none, Module { ..seen, model: :kestrel }) succeeds
  expect refuses(stock, [arrival("W-2")], :keep, :too_many(:kestrel, 502))
}
