// A window is the allowed spreads, laid over the stock at one place. Any modules that are inside
// the same window are alike enough to be sold together.
import ./modules { AmpHours, Candidate, Milliohms, Reading }
import ./sets { MatchedSet, Spreads, extremes }

// `corner` has the lowest capacity and the lowest resistance that are inside.
pub data Window { corner: Reading, spreads: Spreads }

pub fn Window.highest_capacity(self) -> AmpHours { @corner.capacity + @spreads.capacity }
pub fn Window.highest_resistance(self) -> Milliohms { @corner.resistance + @spreads.resistance }

pub fn Window.covers(self, candidate: Candidate) -> Bool {
  0 <= candidate.capacity - @corner.capacity <= @spreads.capacity
    and 0 <= candidate.resistance - @corner.resistance <= @spreads.resistance
}

pub spec fn Window.covers_all(self, group: [Candidate]) -> Bool {
  every member in group { @covers(member) }
}

// The window whose left edge touches one module, and whose bottom edge touches another.
pub fn window_against(left: Candidate, bottom: Candidate, spreads: Spreads) -> Window {
  Window { corner: Reading { capacity: left.capacity, resistance: bottom.resistance }, spreads }
}

// A set's own window is the one whose left and bottom edges both touch it.
pub spec fn window_of(set: MatchedSet) -> Window {
  claim result.spreads == set.order.spreads and result.covers_all(set.members)

  Window { corner: extremes(set.members).low, spreads: set.order.spreads }
}

pub spec fn Window.is_tried_before(self, other: Window) -> Bool {
  @corner.capacity > other.corner.capacity
    or (@corner.capacity == other.corner.capacity and @corner.resistance > other.corner.resistance)
}

pub spec fn are_in_order(places: [Window]) -> Bool {
  every later in 0..places.size {
    every earlier in 0..later { not places[later].is_tried_before(places[earlier]) }
  }
}

// A window can be slid right and then up until each of those edges touches a module, and it loses
// none on the way. So the search only has to try the places where both edges touch.
pub fn worth_trying(candidates: [Candidate], spreads: Spreads) -> List<Window> {
  claim every window in result { window.spreads == spreads }
  claim every window in result {
    any left in candidates {
      window.covers(left) and left.capacity == window.corner.capacity
    }
  }

  claim every left in candidates {
    every bottom in candidates {
      window = window_against(left, bottom, spreads)
      if window.covers(left) and window.covers(bottom) { result.has(window) }
    }
  }

  claim are_in_order(result)

  var found = List<Window>()
  for left in candidates {
    for bottom in candidates {
      window = window_against(left, bottom, spreads)
      if window.covers(left) and window.covers(bottom) { found.push(window) }
    }
  }

  // Like modules give the same window many times over, and it's tried just once.
  distinct = Set.of(found).keys()
  prove every window: Window { distinct.has(window) == found.has(window) }

  // Ties go to the window that's tried first. In this order, that one always touches the modules
  // that were picked from it, so holding some other set can't change the pick.
  distinct.sorted_by(window => (-window.corner.capacity.units, -window.corner.resistance.units))
}
