// The harms that must never come to a customer or to the records, in six groups: offers, near
// misses, holds, sales, bookings and corrections. They're worded from the test records, without the
// helpers that the search and the warehouse decide by.
//
// Nothing here is ever called. A promise about the stock as it stands is a lemma, a `proof fn`. A
// lemma can't edit the stock, so a promise about a change is an ordinary function that makes that
// change. Its claims hold for any arguments, and whether or not the change is refused.
import time { Date }
import ./modules { Candidate, Module }
import ./near_misses { NearMiss }
import ./proofs/steady_list { is_best_first, others_stay }
import ./ranking { Priority }
import ./search { Plan, search }
import ./sets { MatchedSet, Order, is_match }
import ./warehouse { Arrival, Hold, MadeUpChoice, Warehouse }

// Someone who looked up any two of the set's modules in the records would find no fault.
spec fn passes_inspection(records: [Module], set: MatchedSet, order: Order) -> Bool {
  set.members.size == order.size and every a in set.members {
    every b in set.members {
      records.get(a.id) is some(one)
        and records.get(b.id) is some(other)
        and go_together(one, other, order)
    }
  }
}

spec fn go_together(one: Module, other: Module, order: Order) -> Bool {
  one.model == order.model
    and one.damage is none
    and one.reading is some(first)
    and other.reading is some(second)
    and first.capacity >= order.minimum
    and first.capacity - second.capacity <= order.spreads.capacity
    and first.resistance - second.resistance <= order.spreads.resistance
}

// ---- Offers ----

pub proof fn no_bad_set_is_offered(stock: Warehouse, order: Order, priority: Priority) {
  claim if stock.pool(order) returns pool {
    if search(pool, priority) returns plan {
      every set in plan.sets { passes_inspection(stock.modules, set, order) }
    }
  }
}

pub proof fn no_held_module_is_offered(
  stock: Warehouse,
  order: Order,
  priority: Priority,
  id: Int,
) {
  require any hold in stock.holds {
    any member in hold.set.members { member.id == id }
  }

  claim if stock.pool(order) returns pool {
    if search(pool, priority) returns plan {
      every set in plan.sets {
        every member in set.members { member.id != id }
      }
    }
  }
}

pub proof fn no_sold_module_is_offered(
  stock: Warehouse,
  order: Order,
  priority: Priority,
  id: Int,
) {
  require any sale in stock.sales {
    any member in sale.hold.set.members { member.id == id }
  }

  claim if stock.pool(order) returns pool {
    if search(pool, priority) returns plan {
      (every set in plan.sets {
        every member in set.members { member.id != id }
      })
        and if near_misses.find(plan) returns misses {
          every miss in misses {
            every member in miss.members { member.id != id }
          }
        }
    }
  }
}

pub proof fn no_good_module_is_ignored(stock: Warehouse, order: Order, module: Module) {
  require stock.modules.has(module) and module.model == order.model and module.damage is none
  require module.reading is some(reading) and reading.capacity >= order.minimum
  require every hold in stock.holds {
    every member in hold.set.members { member.id != module.id }
  }

  require every sale in stock.sales {
    every member in sale.hold.set.members { member.id != module.id }
  }

  claim if stock.pool(order) returns pool {
    any candidate in pool.candidates { candidate.id == module.id }
  }
}

// ---- Near misses ----

// These are as many more modules as a near miss's card asks for, each between the readings on it.
spec fn answer_the_card(extras: [Candidate], miss: NearMiss, order: Order) -> Bool {
  window = miss.window
  extras.size == miss.needed and extras.all_distinct(extra => extra.id) and every extra in extras {
    extra.model == order.model
      and window.corner.capacity <= extra.capacity <= window.highest_capacity()
      and window.corner.resistance <= extra.resistance <= window.highest_resistance()
      and every member in miss.members { member.id != extra.id }
  }
}

pub proof fn no_module_is_sought_in_vain(plan: Plan, extras: [Candidate]) {
  spec order = plan.spare.order
  claim if near_misses.find(plan) returns misses {
    every miss in misses {
      if answer_the_card(extras, miss, order) { is_match(order, miss.members + extras) }
    }
  }
}

// No card says "Needs 0 more", and none counts a module that couldn't be sold.
pub proof fn no_near_miss_misleads(stock: Warehouse, order: Order, priority: Priority) {
  claim if stock.pool(order) returns pool {
    if search(pool, priority) returns plan {
      if near_misses.find(plan) returns misses {
        every miss in misses {
          miss.needed > 0 and every member in miss.members {
            stock.modules.get(member.id) is some(record)
              and go_together(record, record, order)
              and (every hold in stock.holds { hold.set.members.all(held => held.id != member.id) })
              and every set in plan.sets { set.members.all(listed => listed.id != member.id) }
          }
        }
      }
    }
  }
}

// ---- Holds ----

pub proof fn no_bad_set_is_held(stock: Warehouse) {
  claim every hold in stock.holds { passes_inspection(stock.modules, hold.set, hold.set.order) }
}

pub proof fn no_module_is_promised_twice(stock: Warehouse) {
  claim every i, one in stock.holds {
    every j, other in stock.holds {
      i == j or one.set.members.all(a => other.set.members.all(b => a.id != b.id))
    }
  }
}

// Any listed set can be held, and that costs no other set its modules or its turn.
pub fn no_hold_disturbs_another_set(
  edit stock: Warehouse,
  order: Order,
  priority: Priority,
  position: Int,
  customer: Str,
  since: Date,
) -> ProofOnly<Bool> {
  claim result

  pool = stock.pool(order)
  before = search(pool, priority).sets
  taken = before.get(position) else return proof_only(true)
  if not stock.hold(taken, customer, since) { return proof_only(false) }
  smaller = stock.pool(order)
  after = search(smaller, priority).sets
  prove every candidate in smaller.candidates {
    pool.candidates.has(candidate) and not taken.has(candidate.id)
  }

  prove every candidate in pool.candidates {
    smaller.candidates.has(candidate) or taken.has(candidate.id)
  }

  prove is_best_first(before, pool, priority)
  proof others_stay(before, after, position, pool, smaller, priority)
  proof_only(after == before.without(position))
}

// No customer loses a set that the clerk wasn't asked about, even if the question is out of date.
pub fn no_unseen_hold_is_lost(edit stock: Warehouse, seen: Hold) {
  claim every hold in old stock.holds { hold == seen or stock.holds.has(hold) }

  _ = stock.release(seen)
}

// ---- Sales ----

pub proof fn no_bad_set_is_sold(stock: Warehouse) {
  claim every sale in stock.sales {
    passes_inspection(stock.modules, sale.hold.set, sale.hold.set.order)
  }
}

pub proof fn no_sold_module_is_held_or_sold_again(stock: Warehouse) {
  claim every i, sale in stock.sales {
    every sold in sale.hold.set.members {
      (every hold in stock.holds { hold.set.members.all(member => member.id != sold.id) })
        and every j, other in stock.sales {
          i == j or other.hold.set.members.all(member => member.id != sold.id)
        }
    }
  }
}

// ---- Bookings ----

pub proof fn no_two_records_share_a_serial(stock: Warehouse) {
  claim every i, one in stock.modules {
    every j, other in stock.modules {
      i == j or one.serial().lower_ascii() != other.serial().lower_ascii()
    }
  }
}

// Whatever the clerk chooses, a booking costs nobody their hold, and once there's a real module it
// costs no record or sale either. Nor does real stock join the made-up stock unasked.
pub fn no_booking_loses_anything_real(
  edit stock: Warehouse,
  arrivals: [Arrival],
  choice: MadeUpChoice,
) {
  spec has_real = any record in old stock.modules { record.booked_as is not none }
  claim stock.holds == old stock.holds
  claim if has_real {
    stock.sales == old stock.sales
      and every record in old stock.modules { stock.modules.get(record.id) == record }
  }

  claim if choice == :undecided and not has_real { stock.modules == old stock.modules }

  _ = stock.book(arrivals, choice)
}

// ---- Corrections ----

// Whatever is entered, and whether or not it releases a set, a correction touches no other record,
// and doesn't make a module newer, older, real or made up. Nor is half of it saved. However long
// its form has been open, it erases no test or damage that the form didn't show.
pub fn no_correction_strays(edit stock: Warehouse, seen: Module, asked: Hold?, wanted: Module) {
  claim stock.modules.size == old stock.modules.size
  claim every id, was in old stock.modules {
    now = stock.modules[id]
    (now == was or (was == seen and now == wanted))
      and now.received == was.received
      and (now.booked_as is none) == (was.booked_as is none)
      and if was.booked_as is none { now.serial() == was.serial() and now.model == was.model }
  }

  stock.correct(seen, asked, wanted) catch _ {
    if asked is some(hold) { stock.correct_and_release(seen, hold, wanted) }
  }
}

// A correction that asks no question costs no customer a module, or changes what it's like.
pub fn no_correction_costs_a_hold(
  edit stock: Warehouse,
  seen: Module,
  held: Hold?,
  wanted: Module,
) {
  claim every position, was in old stock.holds {
    stock.holds.get(position) is some(now)
      and now.number == was.number
      and now.customer == was.customer
      and every member in was.set.members {
        now.set.has(member.id)
          and stock.modules[member.id].model == (old stock.modules)[member.id].model
          and stock.modules[member.id].reading == (old stock.modules)[member.id].reading
      }
  }

  stock.correct(seen, held, wanted)
}

// Damage or a wrong model costs no other customer their set, and nobody loses one unless that goes
// on record.
pub fn no_set_is_lost_needlessly(edit stock: Warehouse, seen: Module, asked: Hold, wanted: Module) {
  claim every hold in old stock.holds {
    stock.holds.has(hold)
      or (hold == asked
        and (wanted.damage is not none or wanted.model != hold.set.order.model)
        and any member in hold.set.members { stock.modules.get(member.id) == wanted })
  }

  stock.correct_and_release(seen, asked, wanted)
}
