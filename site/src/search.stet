// Shares a pool out into sets that can all be sold at once.
import ./pool { Pool }
import ./ranking { Priority }
import ./sets { MatchedSet, are_apart }
import ./windows { Window }

// The sets, with the best first, and the modules that are left over.
pub data Plan { sets: List<MatchedSet>, spare: Pool }

// What a window held when the search last looked in it.
type Sighting = unseen | cost(Int) | too_few

// Takes the best set out of the pool, then the best of what's left, and so on.
pub fn search(pool: Pool, priority: Priority) -> Plan {
  places = windows.worth_trying(pool.candidates, pool.order.spreads)
  var sightings = List.filled(places.size, Sighting.unseen)
  var sets = List<MatchedSet>(), spare = pool
  while best_set(spare, priority, places, edit sightings) is some(set) {
    spare = spare.without(set.members)
    sets.push(set)
  }

  Plan { sets, spare }
}

// Slides the window to each place, and keeps the best set that it sees. A window only gets worse as
// modules are taken, so it's passed over if even its last sighting wouldn't win.
fn best_set(
  pool: Pool,
  priority: Priority,
  places: [Window],
  edit sightings: List<Sighting>,
) -> MatchedSet? {
  var best: MatchedSet? = none, best_cost = 0
  for at, window in places {
    if sightings[at] is :too_few { continue }
    if sightings[at] is :cost(last) and best is not none and last >= best_cost { continue }
    set = pool.best_inside(window, priority) else {
      sightings[at] = :too_few
      continue
    }

    cost = priority.set_cost(window, set.members)
    sightings[at] = :cost(cost)
    if best is none or cost < best_cost { (best, best_cost) = (set, cost) }
  }

  best
}
