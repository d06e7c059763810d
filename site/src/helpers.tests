import time { Date }
import ./modules { Candidate, Capacity, Resistance }
import ./sets { Order, SetSize, Spreads }

pub const today = Date { year: 2026, month: 1, day: 1 }

pub fn days_ago(days: Int) -> Date { today.plus_days(-days) else panic("that's a date") }

pub fn kestrel(id: Int, capacity: Capacity, resistance: Resistance, age: Int = 0) -> Candidate {
  Candidate { id, model: :kestrel, received: days_ago(age), capacity, resistance }
}

// Kestrels of at least 42 Ah, within 1 Ah and 0.1 mΩ of one another.
pub fn order_of(size: SetSize) -> Order {
  Order {
    model: :kestrel,
    size,
    minimum: 42.0,
    spreads: Spreads { capacity: 1.0, resistance: 0.1 },
  }
}

pub fn ids(group: [Candidate]) -> List<Int> { group.map(member => member.id).sorted() }
