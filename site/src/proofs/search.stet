// What the search knows as it slides the window, and why its winner is the best.
part of search

spec fn are_sightings_true(
  pool: Pool,
  priority: Priority,
  places: [Window],
  sightings: [Sighting],
) -> Bool {
  sightings.size == places.size and every at, window in places {
    match sightings[at] {
      :unseen => true
      :cost(last) => pool.has_none_cheaper(window, priority, last)
      :too_few => pool.has_no_set_in(window)
    }
  }
}

spec fn are_places_for(pool: Pool, places: [Window]) -> Bool {
  are_in_order(places)
    and (every window in places { window.spreads == pool.order.spreads })
    and every set: MatchedSet {
      if pool.can_make(set) { places.has(window_of(set)) }
    }
}

// The set was picked from the window at this position, and costs less than any in an earlier one.
spec fn leads_from(
  at: Int,
  set: MatchedSet,
  pool: Pool,
  priority: Priority,
  places: [Window],
) -> Bool {
  window = places.get(at) else return false
  pool.can_make(set) and pool.is_first_pick(set, window, priority) and every tried in 0..at {
    pool.has_none_cheaper(places[tried], priority, priority.cost_in(window, set.members) + 1)
  }
}

// The set from the first of the cheapest windows comes before any other that the pool can make.
proof fn winner_comes_first(
  at: Int,
  set: MatchedSet,
  other: MatchedSet,
  pool: Pool,
  priority: Priority,
  places: [Window],
) {
  require are_places_for(pool, places) and pool.can_make(other)
  require leads_from(at, set, pool, priority, places)
  require every window in places {
    pool.has_none_cheaper(window, priority, priority.cost_in(places[at], set.members))
  }

  claim priority.puts_first(set, other)

  own_window_is_cheapest(priority, set, places[at])
  own_window_is_cheapest(priority, other, window_of(other))

  // It was picked from its own window, since that's tried before any other that covers it.
  prove places[at] == window_of(set) by {
    own_window_is_cheapest(priority, set, window_of(set))
    prove every tried in 0..at { places[tried] != window_of(set) }
  }

  prove priority.score(set) <= priority.score(other)
  prove if priority.score(set) == priority.score(other) {
    every tried in 0..at { places[tried] != window_of(other) }
  }
}
