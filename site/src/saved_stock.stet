// How a Warehouse is saved, and checked as it's read back. Sales pile up, so the check goes through
// the stock once, where the claims compare it in pairs.
part of warehouse

data SavedStock {
  modules: List<Module>,
  holds: List<SavedHold>,
  sales: List<SavedSale>,
  next_number: Int,
}

data SavedSale { hold: SavedHold, date: Date }
data SavedHold { number: Int, customer: Text, since: Date, set: SavedSet }
data SavedSet { order: Order, members: List<SavedMember> }

// Unlike a Candidate, this has a copy of the serial on its record.
data SavedMember {
  id: Int,
  model: Model,
  received: Date,
  capacity: Capacity,
  resistance: Resistance,
  booked_as: Serial? = none,
}

// A tab that's still on version 1 would offer sold modules, and drop the sales at its next save.
// The version makes it refuse this stock instead.
pub SavedStock is Json {
  version = 2
  fn upgrade(take old: SavedStockV1) -> SavedStock {
    SavedStock { modules: old.modules, holds: old.holds, sales: [], next_number: old.next_number }
  }
}

data SavedStockV1 { modules: List<Module>, holds: List<SavedHold>, next_number: Int }

pub SavedStockV1 is Json

pub Warehouse is StandIn {
  fn stand_in(self) -> SavedStock {
    SavedStock {
      modules: @modules,
      holds: @holds.map(hold => write_hold(hold, @modules)),
      sales: @sales.map(sale => SavedSale {
        hold: write_hold(sale.hold, @modules),
        date: sale.date,
      }),
      next_number: @next_number,
    }
  }

  fn from_stand_in(take saved: SavedStock) -> Warehouse? {
    // What's read says just what was saved, down to each member's serial.
    claim if result is some(stock) {
      if stock.stand_in() returns written { written == old saved }
    }

    // The check refuses no stock that the page could have saved, and gives it back as it was.
    claim every stock: Warehouse {
      if stock.stand_in() returns written {
        if written == old saved { result == stock }
      }
    }

    SavedStock { modules, holds, sales, next_number } = take saved
    if not holds.all(hold => hold.set.can_be_read(modules)) { return none }
    if not sales.all(sale => sale.hold.set.can_be_read(modules)) { return none }
    checked(
      modules,
      holds.map(hold => read_hold(hold)),
      sales.map(sale => Sale { hold: read_hold(sale.hold), date: sale.date }),
      next_number,
    )
  }
}

// A Warehouse of these parts, if they keep its claims.
fn checked(
  take modules: List<Module>,
  take holds: List<Hold>,
  take sales: List<Sale>,
  next_number: Int,
) -> Warehouse? {
  for position, module in modules {
    if module.id != position { return none }
  }

  if not has_no_repeated_serial(modules) or not has_no_double_promise(holds, sales) { return none }
  if not holds.all(hold => is_on_record(hold, modules, next_number)) { return none }
  if not sales.all(sale => is_on_record(sale.hold, modules, next_number)) { return none }
  Warehouse { modules, holds, sales, next_number }
}

fn write_hold(hold: Hold, records: [Module]) -> SavedHold {
  members = hold.set.members.map(member => SavedMember {
    id: member.id,
    model: member.model,
    received: member.received,
    capacity: member.capacity,
    resistance: member.resistance,
    booked_as: records[member.id].booked_as,
  })

  set = SavedSet { order: hold.set.order, members }
  SavedHold { number: hold.number, customer: hold.customer, since: hold.since, set }
}

fn read_hold(saved: SavedHold) -> Hold {
  proved require if saved.set.candidates() returns members { is_match(saved.set.order, members) }

  set = MatchedSet(saved.set.order, saved.set.candidates())
  Hold { number: saved.number, customer: saved.customer, since: saved.since, set }
}

// Whether its members make a set, and each has the serial on its record.
fn SavedSet.can_be_read(self, records: [Module]) -> Bool {
  makes_a_set(@order, @candidates())
    and @members.all(
      member => records.get(member.id) is some(record) and record.booked_as == member.booked_as
    )
}

fn SavedSet.candidates(self) -> List<Candidate> {
  @members.map(member => Candidate {
    id: member.id,
    model: member.model,
    received: member.received,
    capacity: member.capacity,
    resistance: member.resistance,
    is_made_up: member.booked_as is none,
  })
}

// Whether this stock has all that the saved text says, as either version would write it.
pub fn Warehouse.is_written_as(self, text: Str) -> Bool {
  if text == json.encode(self) { return true }
  SavedStock { modules, holds, next_number, .. } = @stand_in()
  text == json.encode(SavedStockV1 { modules, holds, next_number })
}

fn has_no_repeated_serial(records: [Module]) -> Bool {
  claim result == are_serials_distinct(records)

  var seen = Set<Text>()
  for record in records {
    if not seen.add(record.serial_key()) { return false }
  }

  true
}

fn has_no_double_promise(holds: [Hold], sales: [Sale]) -> Bool {
  claim result == are_promised_once(holds, sales)

  var taken = Taken {}
  for at, hold in holds {
    invariant every other: Hold {
      taken.leaves(other) == every earlier in 0..at { are_unrelated(holds[earlier], other) }
    }

    if not taken.leaves(hold) { return false }
    taken.add(hold)
  }

  for at, sale in sales {
    invariant every other: Hold {
      taken.leaves(other)
        == ((every hold in holds { are_unrelated(hold, other) })
          and every earlier in 0..at { are_unrelated(sales[earlier].hold, other) })
    }

    if not taken.leaves(sale.hold) { return false }
    taken.add(sale.hold)
  }

  true
}

// The modules and the numbers of some sets.
data Taken { ids: Set<Int> = Set(), numbers: Set<Int> = Set() }

fn Taken.leaves(self, hold: Hold) -> Bool {
  not @numbers.has(hold.number) and hold.set.members.all(member => not @ids.has(member.id))
}

fn Taken.add(edit self, hold: Hold) {
  claim every other: Hold {
    @leaves(other) == (old @leaves(other) and are_unrelated(hold, other))
  }

  for at, member in hold.set.members {
    invariant @numbers == old @numbers and every id: Int {
      @ids.has(id)
        == ((old @ids).has(id) or any earlier in 0..at { hold.set.members[earlier].id == id })
    }

    @ids.add(member.id)
  }

  @numbers.add(hold.number)
}
