// What a customer asks for, and the sets that answer it.
import time { Date }
import ./modules { AmpHours, Candidate, Capacity, Milliohms, Model, Reading }

pub type SetSize = Int where 2 <= it <= 48, "Enter 2 to 48 modules."
pub type CapacitySpread = AmpHours where 0.1 <= it <= 5, "Enter 0.1 to 5 Ah."
pub type ResistanceSpread = Milliohms where 0.01 <= it <= 0.5, "Enter 0.01 to 0.5 mΩ."

// The most by which a set's highest reading may exceed its lowest.
pub data Spreads { capacity: CapacitySpread, resistance: ResistanceSpread }

pub data Order { model: Model, size: SetSize, minimum: Capacity, spreads: Spreads }

pub fn Order.accepts(self, candidate: Candidate) -> Bool {
  candidate.model == @model and candidate.capacity >= @minimum
}

// Code that could build a set that breaks one of these claims is refused by the prover.
pub type MatchedSet { pub readonly order: Order, pub readonly members: List<Candidate> }
  // It has exactly the requested number of modules, and none is counted twice.
  claim @members.size == @order.size
  // allow(slow-guard): A set has at most 48 members.
  claim every later in 0..@members.size {
    every earlier in 0..later { @members[earlier].id != @members[later].id }
  }
  // They're all of the one model, and none is below the minimum capacity.
  claim every member in @members {
    member.model == @order.model and member.capacity >= @order.minimum
  }
  // No two of them differ by more than either spread, so its extremes don't.
  // allow(slow-guard): A set has at most 48 members.
  claim every a in @members {
    every b in @members {
      a.capacity - b.capacity <= @order.spreads.capacity
        and a.resistance - b.resistance <= @order.spreads.resistance
    }
  }

pub fn MatchedSet.new(order: Order, take members: List<Candidate>) -> MatchedSet {
  proved require is_match(order, members)

  MatchedSet { order, members }
}

// This is for a group that comes from outside the proofs, as a saved one does.
pub fn makes_a_set(order: Order, group: [Candidate]) -> Bool {
  claim result == is_match(order, group)

  if group.size != order.size or not group.all(member => order.accepts(member)) { return false }
  for at, member in group {
    if group[..at].any(earlier => earlier.id == member.id) { return false }
  }

  span = extremes(group)
  span.capacity_spread() <= order.spreads.capacity
    and span.resistance_spread() <= order.spreads.resistance
}

pub spec fn is_match(order: Order, group: [Candidate]) -> Bool {
  group.size == order.size and is_partial_match(order, group)
}

// It keeps every rule of a set, except perhaps its size.
pub spec fn is_partial_match(order: Order, group: [Candidate]) -> Bool {
  group.all_distinct(member => member.id)
    and (every member in group { order.accepts(member) })
    and every a in group {
      every b in group {
        a.capacity - b.capacity <= order.spreads.capacity
          and a.resistance - b.resistance <= order.spreads.resistance
      }
    }
}

// The lowest and highest readings in a group of modules.
pub data Extremes { low: Reading, high: Reading }

pub fn extremes(group: [Candidate]) -> Extremes {
  require not group.is_empty()
  claim every member in group {
    result.low.capacity <= member.capacity <= result.high.capacity
      and result.low.resistance <= member.resistance <= result.high.resistance
  }

  claim any member in group { member.capacity == result.low.capacity }
  claim any member in group { member.resistance == result.low.resistance }
  claim any member in group { member.capacity == result.high.capacity }
  claim any member in group { member.resistance == result.high.resistance }

  var low = Reading { capacity: group[0].capacity, resistance: group[0].resistance }
  var high = low
  for member in group {
    low.capacity = min(low.capacity, member.capacity)
    low.resistance = min(low.resistance, member.resistance)
    high.capacity = max(high.capacity, member.capacity)
    high.resistance = max(high.resistance, member.resistance)
  }

  Extremes { low, high }
}

pub fn Extremes.capacity_spread(self) -> AmpHours { @high.capacity - @low.capacity }
pub fn Extremes.resistance_spread(self) -> Milliohms { @high.resistance - @low.resistance }

// How long its modules have been in stock, on average, in whole days.
pub fn MatchedSet.average_age(self, today: Date) -> Int {
  @members.sum(member => time.days_between(member.received, today)) / @order.size
}

pub fn MatchedSet.has(self, id: Int) -> Bool { @members.any(member => member.id == id) }

pub fn are_apart(one: MatchedSet, other: MatchedSet) -> Bool {
  one.members.all(a => other.members.all(b => a.id != b.id))
}
