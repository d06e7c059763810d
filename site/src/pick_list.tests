import ./helpers { order_of, record }
import ./search { search }
import ./warehouse { Warehouse }

test "modules are picked shelf by shelf" {
  stock =
    Warehouse([Module { ..record(50.0, 1.5), shelf: "B-01" }, record(50.2, 1.5), record(50.1, 1.5)])
  set = search(stock.pool(order_of(3)), :tightest).sets[0]
  expect picks(set, stock.modules).map(pick => "{pick.shelf} {pick.serial}")
    == ["A-01 KE-0002", "A-01 KE-0003", "B-01 KE-0001"]
}
