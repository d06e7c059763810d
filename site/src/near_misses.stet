// Groups of leftover modules that match one another, but are too few to be a set.
import ./modules { Candidate }
import ./pool { Pool }
import ./ranking { Priority }
import ./search { Plan }
import ./sets { CapacitySpread, Order, ResistanceSpread, Spreads, extremes }
import ./windows { Window }

const most_listed = 3

// `needed` more modules, anywhere in `window`, would make it a set.
pub data NearMiss { window: Window, members: List<Candidate>, needed: Int }

// The fullest groups come first, and share no modules. The first is listed however small it is, to
// show how far off the order is, and the others only if they're at least half full.
pub fn find(plan: Plan) -> List<NearMiss> {
  claim every miss in result {
    miss.members.size + miss.needed == plan.spare.order.size
      and miss.window.spreads == plan.spare.order.spreads
      and miss.window.covers_all(miss.members)
  }

  var misses = List<NearMiss>(), spare = plan.spare
  for _ in 0..most_listed {
    window = fullest_window(spare) else break
    members = spare.inside(window)
    needed = spare.order.size - members.size
    if needed > members.size and not misses.is_empty() { break }
    spare = spare.without(members)
    misses.push(NearMiss { window, members, needed })
  }

  misses
}

fn fullest_window(pool: Pool) -> Window? {
  pool.places().max_by(window => pool.candidates.count(candidate => window.covers(candidate)))
}

// Wider spreads, and the number of sets that a search finds with them.
pub data Widening { spreads: Spreads, set_count: Int }

// Wider spreads can regroup the whole stock, and even lose a set. So the search is run again, and
// they're suggested only if it finds more.
pub fn NearMiss.widening(self, pool: Pool, plan: Plan, priority: Priority) -> Widening? {
  spreads = try @spreads_to_fill(plan.spare)
  wider = Pool(Order { ..pool.order, spreads }, pool.candidates)
  set_count = search.search(wider, priority).sets.size
  if set_count > plan.sets.size { Widening { spreads, set_count } } else { none }
}

// The spreads that it would take to fill the group with the nearest spare modules.
fn NearMiss.spreads_to_fill(self, spare: Pool) -> Spreads? {
  allowed = spare.order.spreads
  var group = @members
  for _ in 0..@needed {
    others = spare.without(group).candidates
    nearest = try others.min_by(other => stretch(copy group + [other], allowed))
    group.push(nearest)
  }

  filled = extremes(group)
  Spreads {
    capacity: try CapacitySpread.of(max(filled.capacity_spread(), allowed.capacity)),
    resistance: try ResistanceSpread.of(max(filled.resistance_spread(), allowed.resistance)),
  }
}

// How far a group goes past the allowed spreads, as the sum of its shares of each.
fn stretch(group: [Candidate], allowed: Spreads) -> Int {
  span = extremes(group)
  across = max(span.capacity_spread().units - allowed.capacity.units, 0)
  up = max(span.resistance_spread().units - allowed.resistance.units, 0)
  across * allowed.resistance.units + up * allowed.capacity.units
}
