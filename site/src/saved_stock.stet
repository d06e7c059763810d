// How a Warehouse is saved, and checked as it's read back. Sales pile up, so the check goes through
// the stock once, where the claims compare it in pairs.
part of warehouse

data SavedStock { modules: List<Module>, holds: List<Hold>, sales: List<Sale>, next_number: Int }

// A tab that's still on version 1 would offer sold modules, and drop the sales at its next save.
// The version makes it refuse this stock instead.
pub SavedStock is Json {
  version = 2
  fn upgrade(take old: SavedStockV1) -> SavedStock {
    SavedStock { modules: old.modules, holds: old.holds, sales: [], next_number: old.next_number }
  }
}

data SavedStockV1 { modules: List<Module>, holds: List<Hold>, next_number: Int }

pub SavedStockV1 is Json

pub Warehouse is StandIn {
  fn stand_in(self) -> SavedStock {
    SavedStock { modules: @modules, holds: @holds, sales: @sales, next_number: @next_number }
  }

  fn from_stand_in(take saved: SavedStock) -> Warehouse? {
    claim if result is some(stock) {
      stock.modules == old saved.modules
        and stock.holds == old saved.holds
        and stock.sales == old saved.sales
    }

    SavedStock { modules, holds, sales, next_number } = take saved
    for position, module in modules {
      if module.id != position { return none }
    }

    if not has_no_repeated_serial(modules) or not has_no_double_promise(holds, sales) {
      return none
    }

    if not holds.all(hold => is_on_record(hold, modules, next_number)) { return none }
    if not sales.all(sale => is_on_record(sale.hold, modules, next_number)) { return none }
    Warehouse { modules, holds, sales, next_number }
  }
}

// The check refuses no stock that the page could have saved.
pub proof fn passes_its_own_check(stock: Warehouse) {
  claim if stock.stand_in() returns saved {
    if Warehouse.from_stand_in(saved) returns read_back { read_back is not none }
  }
}

// Whether this stock has all that the saved text says, as either version would write it.
pub fn Warehouse.is_written_as(self, text: Str) -> Bool {
  if text == json.encode(self) { return true }
  text == json.encode(SavedStockV1 { modules: @modules, holds: @holds, next_number: @next_number })
}

fn has_no_repeated_serial(records: [Module]) -> Bool {
  claim result == are_serials_distinct(records)

  var seen = Set<Text>()
  for record in records {
    if not seen.add(record.serial_key()) { return false }
  }

  true
}

fn has_no_double_promise(holds: [Hold], sales: [Sale]) -> Bool {
  claim result == are_promised_once(holds, sales)

  var taken = Taken {}
  for at, hold in holds {
    invariant every other: Hold {
      taken.leaves(other) == every earlier in 0..at { are_unrelated(holds[earlier], other) }
    }

    if not taken.leaves(hold) { return false }
    taken.add(hold)
  }

  for at, sale in sales {
    invariant every other: Hold {
      taken.leaves(other)
        == ((every hold in holds { are_unrelated(hold, other) })
          and every earlier in 0..at { are_unrelated(sales[earlier].hold, other) })
    }

    if not taken.leaves(sale.hold) { return false }
    taken.add(sale.hold)
  }

  true
}

// The modules and the numbers of some sets.
data Taken { ids: Set<Int> = Set(), numbers: Set<Int> = Set() }

fn Taken.leaves(self, hold: Hold) -> Bool {
  not @numbers.has(hold.number) and hold.set.members.all(member => not @ids.has(member.id))
}

fn Taken.add(edit self, hold: Hold) {
  claim every other: Hold {
    @leaves(other) == (old @leaves(other) and are_unrelated(hold, other))
  }

  for at, member in hold.set.members {
    invariant @numbers == old @numbers and every id: Int {
      @ids.has(id)
        == ((old @ids).has(id) or any earlier in 0..at { hold.set.members[earlier].id == id })
    }

    @ids.add(member.id)
  }

  @numbers.add(hold.number)
}
