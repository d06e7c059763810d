// What makes one set better than another.
import ./modules { Candidate }
import ./windows { Window }

pub type Priority = tightest | oldest

// How unwelcome a module is in a set that's picked from this window. Less is better.
pub fn Priority.module_cost(self, window: Window, candidate: Candidate) -> Int {
  match self {
    :tightest => reach(window, candidate)
    :oldest => candidate.received.day_number()
  }
}

// A set is as loose as its furthest module, and as old as all of its modules together.
pub fn Priority.set_cost(self, window: Window, group: [Candidate]) -> Int {
  costs = group.map(member => @module_cost(window, member))
  if self == :tightest { costs.max() else 0 } else { costs.sum() }
}

// How far into the window a module lies, as the larger of its shares of the two spreads. Both
// shares are multiplied by both spreads, which keeps them whole.
fn reach(window: Window, candidate: Candidate) -> Int {
  across = candidate.capacity - window.corner.capacity
  up = candidate.resistance - window.corner.resistance
  max(across.units * window.spreads.resistance.units, up.units * window.spreads.capacity.units)
}
