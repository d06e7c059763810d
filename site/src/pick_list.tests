import ./helpers { order_of, record }
import ./modules { Serial }
import ./search { search }
import ./warehouse { Warehouse }

test "modules are picked shelf by shelf" {
  stock =
    Warehouse([Module { ..record(50.0, 1.5), shelf: "B-01" }, record(50.2, 1.5), record(50.1, 1.5)])
  set = search(stock.pool(order_of(3)), :tightest).sets[0]
  expect picks(set, stock.modules).map(pick => "{pick.shelf} {pick.serial}")
    == ["A-01 KE-0002", "A-01 KE-0003", "B-01 KE-0001"]
}

test "a shelf is the same one in either case, and its serials go by number, ignoring case" {
  stock = Warehouse(
    [("p-10", "e1"), ("Q-1", "e1"), ("P-11", "E1"), ("p-9", "E1")].map(((serial, shelf)) => Module {
      ..record(50.0, 1.5),
      booked_as: Serial.of(serial),
      shelf,
    })
  )
  set = search(stock.pool(order_of(4)), :tightest).sets[0]
  expect picks(set, stock.modules).map(pick => pick.serial) == ["p-9", "p-10", "P-11", "Q-1"]
}
