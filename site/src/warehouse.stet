// The stock, and the sets that are held for customers or sold to them. This is what the page saves.
import json { Json }
import time { Date }
import ./modules { Candidate, Capacity, Damage, Model, Module, Reading, Resistance, Serial }
import ./pool { Pool }
import ./sets { MatchedSet, Order, are_apart, is_match, makes_a_set }

part booking, correcting, saved_stock

pub data Hold { key number: Int, customer: Text, since: Date, set: MatchedSet }

// A sale is its hold as that stood, number and all.
pub data Sale { hold: Hold, date: Date }

pub type Warehouse {
  pub readonly modules: List<Module>,
  pub readonly holds: List<Hold>,
  // These are in the order that they were sold.
  pub readonly sales: List<Sale>,
  next_number: Int,
}
  // A module's id is its position.
  claim every position, module in @modules { module.id == position }
  // No two records share a serial.
  claim are_serials_distinct(@modules)
  // No module belongs to two sets, held or sold, and no two of those share a number.
  claim are_promised_once(@holds, @sales)
  // No held or sold module is damaged or untested, and each still has the readings that it was
  // matched on.
  claim every hold in @holds { is_on_record(hold, @modules, @next_number) }
  claim every sale in @sales { is_on_record(sale.hold, @modules, @next_number) }
  // No sale is undone, and no sold module's record changes. `book` claims the same, unless it
  // removes the made-up stock.
  claim every method except [book] {
    every sale in old @sales {
      @sales.has(sale) and every member in sale.hold.set.members {
        @modules.get(member.id) == (old @modules).get(member.id)
      }
    }
  }

pub Warehouse is Json { is_saved = true }

spec fn are_serials_distinct(records: [Module]) -> Bool {
  every later in 0..records.size {
    every earlier in 0..later { records[earlier].serial_key() != records[later].serial_key() }
  }
}

spec fn are_promised_once(holds: [Hold], sales: [Sale]) -> Bool {
  (every later in 0..holds.size {
    every earlier in 0..later { are_unrelated(holds[earlier], holds[later]) }
  })
    and (every later in 0..sales.size {
      every earlier in 0..later { are_unrelated(sales[earlier].hold, sales[later].hold) }
    })
    and every sale in sales {
      every hold in holds { are_unrelated(hold, sale.hold) }
    }
}

spec fn are_unrelated(one: Hold, other: Hold) -> Bool {
  are_apart(one.set, other.set) and one.number != other.number
}

fn is_on_record(hold: Hold, records: [Module], next_number: Int) -> Bool {
  hold.number < next_number and hold.set.members.all(member => is_sound(records, member))
}

// Whether the records show this module as tested and undamaged, with this model and readings.
pub fn is_sound(records: [Module], member: Candidate) -> Bool {
  record = records.get(member.id) else return false
  record.damage is none
    and record.model == member.model
    and record.is_made_up() == member.is_made_up
    and record.reading == Reading { capacity: member.capacity, resistance: member.resistance }
}

pub fn Warehouse.new(records: [Module]) -> Warehouse {
  numbered = List.filled_by(records.size, id => Module { ..records[id], id })
  if not has_no_repeated_serial(numbered) { panic("each record has its own serial") }
  Warehouse { modules: numbered, holds: [], sales: [], next_number: 1 }
}

pub fn Warehouse.is_held(self, id: Int) -> Bool { @holds.any(hold => hold.set.has(id)) }

pub fn Warehouse.hold_of(self, id: Int) -> Hold? { @holds.first_where(hold => hold.set.has(id)) }

pub fn Warehouse.is_sold(self, id: Int) -> Bool { @sales.any(sale => sale.hold.set.has(id)) }

// Each sold module's customer, by its id. Over the whole stock, this is far quicker than `is_sold`.
pub fn Warehouse.buyers(self) -> Map<Int, Text> {
  claim every id: Int { result.has(id) == @is_sold(id) }

  var found = Map<Int, Text>()
  for sale in @sales {
    for member in sale.hold.set.members { found[member.id] = sale.hold.customer }
  }

  found
}

// Whether the module is in a set that's held or sold.
pub fn Warehouse.is_promised(self, id: Int) -> Bool { @is_held(id) or @is_sold(id) }

// The modules that could go into a new set for this order.
pub fn Warehouse.pool(self, order: Order) -> Pool {
  claim result.order == order
  claim every candidate in result.candidates {
    is_sound(@modules, candidate) and not @is_promised(candidate.id)
  }

  // Each is ranked by the date on its record.
  claim every candidate in result.candidates {
    @modules.get(candidate.id)?.received == candidate.received
  }

  // Nothing that could be sold is left out.
  claim every module in @modules {
    if module.candidate() is some(candidate)
        and order.accepts(candidate)
        and not @is_promised(module.id) {
      result.candidates.has(candidate)
    }
  }

  claim terminates
  claim never panics

  sold = @buyers()
  var free = List<Candidate>()
  for at, module in @modules {
    // The prover can do without this, but only by its longer search.
    invariant every earlier in 0..at {
      if @modules[earlier].candidate() is some(found)
          and order.accepts(found)
          and not @is_promised(earlier) {
        free.has(found)
      }
    }

    if sold.has(module.id) { continue }
    candidate = module.candidate() else continue
    if order.accepts(candidate) and not @is_held(module.id) { free.push(candidate) }
  }

  Pool(order, free)
}

// Returns false if the set is out of date, as when another tab has just held one of its modules.
pub fn Warehouse.hold(edit self, set: MatchedSet, customer: Str, since: Date) -> Bool {
  claim result == every member in set.members {
    is_sound(@modules, member) and not old @is_promised(member.id)
  }

  claim if result {
    @holds == old @holds + [Hold { number: old @next_number, customer, since, set }]
  } else {
    @holds == old @holds
  }

  claim @modules == old @modules and @sales == old @sales

  if set.members.any(member => @is_promised(member.id) or not is_sound(@modules, member)) {
    return false
  }

  @holds.push(Hold { number: @next_number, customer, since, set })
  @next_number += 1
  true
}

// Returns false if the hold that the clerk saw has gone, even if another now has its number.
pub fn Warehouse.release(edit self, seen: Hold) -> Bool {
  claim result == (old @holds).has(seen)
  claim @holds == (old @holds).filter(hold => hold != seen)
  claim @modules == old @modules and @sales == old @sales and @next_number == old @next_number

  was_held = @holds.has(seen)
  @holds.retain(hold => hold != seen)
  was_held
}

// Turns a hold into a sale. Returns false if the hold that the clerk saw has gone.
pub fn Warehouse.sell(edit self, seen: Hold, date: Date) -> Bool {
  claim result == (old @holds).has(seen)
  claim @holds == (old @holds).filter(hold => hold != seen)
  claim if result {
    @sales == old @sales + [Sale { hold: seen, date }]
  } else {
    @sales == old @sales
  }

  claim @modules == old @modules and @next_number == old @next_number

  if not @holds.has(seen) { return false }
  @holds.retain(hold => hold != seen)
  @sales.push(Sale { hold: seen, date })
  true
}
