// Shares a pool out into sets that can all be sold at once.
import ./modules { Candidate }
import ./pool { Pool }
import ./ranking { Priority }
import ./sets { MatchedSet, are_apart }
import ./windows { Window }

// The sets, with the best first, and the modules that are left over.
pub data Plan { sets: List<MatchedSet>, spare: Pool }

// What a window held when the search last looked in it.
type Sighting = unseen | cost(Int) | too_few

// Takes the best set out of the pool, then the best of what's left, and so on.
pub fn search(pool: Pool, priority: Priority) -> Plan {
  // Every set answers the pool's order from the pool's modules, and no two sets share one.
  claim every set in result.sets { pool.can_make(set) }
  claim are_all_apart(result.sets)

  // A module is left over just when it's in no set.
  claim is_remainder(result.spare, pool, result.sets)

  // No sale is overlooked: no choice of the leftover modules would make one more set.
  claim every set: MatchedSet { not result.spare.can_make(set) }

  places = pool.places()
  var sightings = List.filled(places.size, Sighting.unseen)
  var sets = List<MatchedSet>(), spare = pool
  while best_set(spare, priority, places, edit sightings) is some(set) {
    spare = spare.without(set.members)
    sets.push(set)
  }

  Plan { sets, spare }
}

// Slides the window to each place, and keeps the best set that it sees. A window only gets worse as
// modules are taken, so it's passed over if even its last sighting wouldn't win.
fn best_set(
  pool: Pool,
  priority: Priority,
  places: [Window],
  edit sightings: List<Sighting>,
) -> MatchedSet? {
  proved require every window in places { window.spreads == pool.order.spreads }
  proved require are_sightings_true(pool, places, sightings)
  claim are_sightings_true(pool, places, sightings)
  claim if result is some(set) { pool.can_make(set) }
  claim if result is none {
    every window in places { pool.has_no_set_in(window) }
  }

  var best: MatchedSet? = none, best_cost = 0
  for at, window in places {
    // Until a set is found, no window is passed over unless it's known to have too few modules.
    invariant if best is none {
      every tried in 0..at { sightings[tried] is :too_few }
    }

    if sightings[at] is :too_few { continue }
    if sightings[at] is :cost(last) and best is not none and last >= best_cost { continue }
    set = pool.best_inside(window, priority) else {
      sightings[at] = :too_few
      continue
    }

    cost = priority.set_cost(window, set.members)
    sightings[at] = :cost(cost)
    if best is none or cost < best_cost { (best, best_cost) = (set, cost) }
  }

  best
}

spec fn are_all_apart(sets: [MatchedSet]) -> Bool {
  every later in 0..sets.size {
    every earlier in 0..later { are_apart(sets[earlier], sets[later]) }
  }
}

spec fn is_remainder(spare: Pool, pool: Pool, sets: [MatchedSet]) -> Bool {
  spare.order == pool.order and every candidate: Candidate {
    spare.candidates.has(candidate)
      == (pool.candidates.has(candidate) and every set in sets { not set.has(candidate.id) })
  }
}

spec fn are_sightings_true(pool: Pool, places: [Window], sightings: [Sighting]) -> Bool {
  sightings.size == places.size and every at, window in places {
    if sightings[at] is :too_few { pool.has_no_set_in(window) }
  }
}
