// What makes one set better than another.
import ./modules { Candidate }
import ./sets { MatchedSet, extremes }
import ./windows { Window, window_of }

part proofs/ranking

pub type Priority = tightest | oldest

// What each ranking means, apart from how the search finds it. Less is better. Tightness is the
// larger of the shares that a set uses of its two spreads, multiplied by both to keep it whole.
// Sets for one order are the same size, so the least sum of dates is the greatest average age.
pub spec fn Priority.score(self, set: MatchedSet) -> Int {
  opaque

  (span, allowed) = (extremes(set.members), set.order.spreads)
  match self {
    :tightest => max(
      span.capacity_spread().units * allowed.resistance.units,
      span.resistance_spread().units * allowed.capacity.units,
    )
    :oldest => set.members.sum(member => Int(member.received.day_number()))
  }
}

// The ranking with its ties settled. It looks only at the two sets, so the rest of the stock can't
// sway it.
pub spec fn Priority.puts_first(self, set: MatchedSet, other: MatchedSet) -> Bool {
  opaque

  if @score(set) != @score(other) { return @score(set) < @score(other) }
  if window_of(set) != window_of(other) { return window_of(set).is_tried_before(window_of(other)) }
  @picks_over(window_of(set), set.members, other.members)
}

// `picked` is in the order of picking, and any other module of `other` would come after them all.
pub spec fn Priority.picks_over(
  self,
  window: Window,
  picked: [Candidate],
  other: [Candidate],
) -> Bool {
  every position, member in picked {
    (every earlier in 0..position { @picks_before(window, picked[earlier], member) })
      and every rival in other { picked.has(rival) or @picks_before(window, member, rival) }
  }
}

pub spec fn Priority.picks_before(self, window: Window, a: Candidate, b: Candidate) -> Bool {
  (first, second) = (@module_cost(window, a), @module_cost(window, b))
  first < second or (first == second and a.id < b.id)
}

// How unwelcome a module is in a set that's picked from this window. Less is better.
pub fn Priority.module_cost(self, window: Window, candidate: Candidate) -> Int {
  match self {
    :tightest => reach(window, candidate)
    :oldest => candidate.received.day_number()
  }
}

// A set is as loose as its furthest module, and as old as all of its modules together.
pub fn Priority.set_cost(self, window: Window, group: [Candidate]) -> Int {
  proved require group.size <= 48
  claim result == @cost_in(window, group)
  claim never panics

  costs = group.map(member => @module_cost(window, member))
  if self == :tightest { costs.max() else 0 } else { costs.sum() }
}

// How far into the window a module lies, as the larger of its shares of the two spreads. Both
// shares are multiplied by both spreads, which keeps them whole.
fn reach(window: Window, candidate: Candidate) -> Int {
  across = candidate.capacity - window.corner.capacity
  up = candidate.resistance - window.corner.resistance
  max(across.units * window.spreads.resistance.units, up.units * window.spreads.capacity.units)
}

// This is `set_cost` for proofs, in which a sum can't overflow.
pub spec fn Priority.cost_in(self, window: Window, group: [Candidate]) -> Int {
  opaque

  match self {
    :tightest => group.map(member => @module_cost(window, member)).max() else 0
    :oldest => group.sum(member => @module_cost(window, member))
  }
}
