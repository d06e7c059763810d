import random { Rng }
import time { Date }
import ./modules { AmpHours, Candidate, Capacity, Milliohms, Module, Reading, Resistance }
import ./sets { Order, SetSize, Spreads }

// This is the day on which a page test's clock starts.
pub const today = Date { year: 2027, month: 3, day: 1 }

pub fn days_ago(days: Int) -> Date { today.plus_days(-days) else panic("that's a date") }

pub fn kestrel(id: Int, capacity: Capacity, resistance: Resistance, age: Int = 0) -> Candidate {
  Candidate { id, model: :kestrel, received: days_ago(age), capacity, resistance, is_made_up: true }
}

// Kestrels of at least 42 Ah, within 1 Ah and 0.1 mΩ of one another.
pub fn order_of(size: SetSize) -> Order {
  Order {
    model: :kestrel,
    size,
    minimum: 42.0,
    spreads: Spreads { capacity: 1.0, resistance: 0.1 },
  }
}

pub fn ids(group: [Candidate]) -> List<Int> { group.map(member => member.id).sorted() }

// Generated modules are crowded onto a small grid, so that they often tie and sit on a limit.
pub type Step = Int where 0 <= it <= 8
pub data Spot { across: Step, up: Step, age: Step }

pub fn crowd(spots: [Spot]) -> List<Candidate> {
  List.filled_by(min(spots.size, 10), id => {
    spot = spots[id]
    kestrel(
      id,
      AmpHours.units(500 + 2 * spot.across),
      Milliohms.units(150 + 2 * spot.up),
      age: spot.age,
    )
  })
}

// A generated stock, at any pair of spreads that the clerk can enter.
pub data Lot { spreads: Spreads, seed: u32 }

// Its minimum is the lowest capacity in the lot, so a group often sits right on it.
pub fn Lot.order(self, size: SetSize) -> Order {
  Order { model: :kestrel, size, minimum: 42.0, spreads: @spreads }
}

pub fn Lot.stock(self, count: Size) -> List<Candidate> {
  var rng = random.new(@seed)
  List.filled_by(
    count,
    id => kestrel(
      id,
      AmpHours.units(420 + scatter(edit rng, @spreads.capacity.units)),
      Milliohms.units(150 + scatter(edit rng, @spreads.resistance.units)),
      age: scatter(edit rng, 100),
    ),
  )
}

// A distance of up to two spreads. Most are at a multiple of half a spread or one step past it, so
// that modules often tie, sit on a limit or just miss it, however wide the spread is.
fn scatter(edit rng: Rng, spread: Int) -> Int {
  if rng.chance(0.3) { rng.below(2 * spread + 1) } else { rng.below(5) * spread / 2 + rng.below(2) }
}

pub fn are_alike(a: Candidate, b: Candidate, spreads: Spreads) -> Bool {
  (a.capacity - b.capacity).units.abs() <= spreads.capacity.units
    and (a.resistance - b.resistance).units.abs() <= spreads.resistance.units
}

// Every way to choose `size` of the candidates so that any two are within the spreads.
pub fn alike_groups(candidates: [Candidate], spreads: Spreads, size: Int) -> List<List<Candidate>> {
  if size == 0 { return [[]] }
  var found = List<List<Candidate>>()
  for position, last in candidates {
    earlier = candidates[..position].filter(other => are_alike(other, last, spreads))
    if earlier.size < size - 1 { continue }
    found += alike_groups(earlier, spreads, size - 1).map(group => group + [last])
  }

  found
}

// Every way to choose some of the candidates, for the slow answers that the search is held to.
pub fn subsets(candidates: [Candidate]) -> List<List<Candidate>> {
  var found: List<List<Candidate>> = [[]]
  for candidate in candidates { found += found.map(group => group + [candidate]) }
  found
}

// The share of order_of's spreads that a group uses, in tenths. Up to 10 is a match.
pub fn tenths_used(group: [Candidate]) -> Int {
  var most = 0
  for a in group {
    for b in group {
      most = max(most, max((a.capacity - b.capacity).units, (a.resistance - b.resistance).units))
    }
  }

  most
}

// A sound Kestrel's test record. A warehouse gives it its id.
pub fn record(capacity: Capacity, resistance: Resistance, age: Int = 0) -> Module {
  Module {
    id: 0,
    model: :kestrel,
    received: days_ago(age),
    shelf: "A-01",
    reading: Reading { capacity, resistance },
  }
}

pub const headings = "Module,Model,Shelf,Capacity,Resistance,Damage,Received\n"

pub const usual_delivery = headings + """
  N-1,Kestrel 60,E01,54.1,1.35,,2027-02-01
  N-2,kestrel,E01,54.1,1.31,swollen,
  N-3,Kestrel 60,E02,,,,
  N-4,Marlin 75,E02,60,1.2,,
  """

// After the first, each row has one fault.
pub const bad_delivery = headings + """
  N-1,Kestrel,E01,50,1.5,,
  n-1,Kestrel,E01,50,1.5,,
  ke-0004,Kestrel,E01,50,1.5,,
  N-5,Dodo,E01,50,1.5,,
  N-6,Kestrel,E01,50.05,1.5,,
  N-7,Kestrel,E01,50,,,
  N-8,Kestrel,E01,50,1.5,Dented,
  N-9,Kestrel,E01,50,1.5,,2027-03-02
  """

pub const windows_file = "\u{feff}resistance;capacity;Note;SHELF;model;module\r\n;;;;;\r\n1,35;54,1;\"ok; clean\"; E01 ;Kestrel;ab-7\r\n"
