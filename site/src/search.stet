// Shares a pool out into sets that can all be sold at once.
import ./modules { Candidate }
import ./pool { Pool }
import ./ranking { Priority, own_window_is_cheapest }
import ./sets { MatchedSet, are_apart }
import ./windows { Window, are_in_order, window_of }

part proofs/search

// The sets, with the best first, and the modules that are left over.
pub data Plan { sets: List<MatchedSet>, spare: Pool }

// What a window held when the search last looked in it.
type Sighting = unseen | cost(Int) | too_few

// Takes the best set out of the pool, then the best of what's left, and so on.
pub fn search(pool: Pool, priority: Priority) -> Plan {
  // Every set answers the pool's order from the pool's modules, and no two sets share one.
  claim every set in result.sets { pool.can_make(set) }
  claim are_all_apart(result.sets)

  // A module is left over just when it's in no set.
  claim is_remainder(result.spare, pool, result.sets)

  // No sale is overlooked: no choice of the leftover modules would make one more set.
  claim every set: MatchedSet { not result.spare.can_make(set) }

  // Each set is the tightest or oldest that the sets before it have left.
  claim every position, set in result.sets {
    is_best_left(set, pool, result.sets[..position], priority)
  }

  // Ties are always settled in the same way.
  claim every position, set in result.sets {
    is_first_left(set, pool, result.sets[..position], priority)
  }

  claim terminates
  claim never panics

  places = pool.places()
  var sightings = List.filled(places.size, Sighting.unseen)
  var sets = List<MatchedSet>(), spare = pool
  while best_set(spare, priority, places, edit sightings) is some(set) {
    decreases spare.candidates.size

    // The prover can find these by itself, but they say why the list comes out right.
    invariant is_remainder(spare, pool, sets)
    invariant are_sightings_true(spare, priority, places, sightings)
    invariant every position, listed in sets {
      is_best_left(listed, pool, sets[..position], priority)
    }

    invariant every position, listed in sets {
      is_first_left(listed, pool, sets[..position], priority)
    }

    prove every other: MatchedSet {
      if pool.can_make(other) and (every taken in sets { are_apart(taken, other) }) {
        spare.can_make(other)
      }
    }

    prove is_first_left(set, pool, sets, priority)
    prove is_best_left(set, pool, sets, priority)
    spare = spare.without(set.members)
    sets.push(set)
  }

  Plan { sets, spare }
}

// Slides the window to each place, and keeps the best set that it sees. A window only gets worse as
// modules are taken, so it's passed over if even its last sighting wouldn't win.
fn best_set(
  pool: Pool,
  priority: Priority,
  places: [Window],
  edit sightings: List<Sighting>,
) -> MatchedSet? {
  proved require are_places_for(pool, places)
  proved require are_sightings_true(pool, priority, places, sightings)
  claim are_sightings_true(pool, priority, places, sightings)
  claim if result is some(set) { pool.can_make(set) }
  claim if result is none {
    every window in places { pool.has_no_set_in(window) }
  }

  claim if result is some(set) {
    every other: MatchedSet {
      if pool.can_make(other) { priority.puts_first(set, other) }
    }
  }

  var best: MatchedSet? = none, best_cost = 0
  spec var best_at = 0
  for at, window in places {
    // Until a set is found, no window is passed over unless it's known to have too few modules.
    invariant if best is none {
      every tried in 0..at { sightings[tried] is :too_few }
    }

    invariant are_sightings_true(pool, priority, places, sightings)
    invariant if best is some(leader) {
      0 <= best_at < at
        and leads_from(best_at, leader, pool, priority, places)
        and best_cost == priority.cost_in(places[best_at], leader.members)
        and every tried in 0..at { pool.has_none_cheaper(places[tried], priority, best_cost) }
    }

    if sightings[at] is :too_few { continue }
    if sightings[at] is :cost(last) and best is not none and last >= best_cost { continue }
    set = pool.best_inside(window, priority) else {
      sightings[at] = :too_few
      continue
    }

    cost = priority.set_cost(window, set.members)
    sightings[at] = :cost(cost)
    if best is none or cost < best_cost {
      (best, best_cost) = (set, cost)
      spec best_at = at
    }
  }

  winner = try best
  prove every other: MatchedSet {
    if pool.can_make(other) { priority.puts_first(winner, other) }
  } by {
    winner_comes_first(best_at, winner, other, pool, priority, places)
  }

  winner
}

pub spec fn are_all_apart(sets: [MatchedSet]) -> Bool {
  every later in 0..sets.size {
    every earlier in 0..later { are_apart(sets[earlier], sets[later]) }
  }
}

spec fn is_best_left(
  set: MatchedSet,
  pool: Pool,
  earlier: [MatchedSet],
  priority: Priority,
) -> Bool {
  every other: MatchedSet {
    if pool.can_make(other) and (every taken in earlier { are_apart(taken, other) }) {
      priority.score(set) <= priority.score(other)
    }
  }
}

pub spec fn is_first_left(
  set: MatchedSet,
  pool: Pool,
  earlier: [MatchedSet],
  priority: Priority,
) -> Bool {
  every other: MatchedSet {
    if pool.can_make(other) and (every taken in earlier { are_apart(taken, other) }) {
      priority.puts_first(set, other)
    }
  }
}

spec fn is_remainder(spare: Pool, pool: Pool, sets: [MatchedSet]) -> Bool {
  spare.order == pool.order and every candidate: Candidate {
    spare.candidates.has(candidate)
      == (pool.candidates.has(candidate) and every set in sets { not set.has(candidate.id) })
  }
}
