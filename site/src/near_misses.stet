// Groups of leftover modules that match one another, but are too few to be a set.
import ./modules { Candidate }
import ./pool { Pool, fits_inside }
import ./ranking { Priority }
import ./search { Plan }
import ./sets { CapacitySpread, MatchedSet, Order, ResistanceSpread, Spreads, extremes }
import ./windows { Window }

const most_listed = 3

// `needed` more modules, anywhere in `window`, would make it a set. Some outside it may too.
pub data NearMiss { window: Window, members: List<Candidate>, needed: Int }

// The fullest groups come first, and share no modules. The first is listed however small it is, to
// show how far off the order is, and the others only if they're at least half full.
pub fn find(plan: Plan) -> List<NearMiss> {
  claim every miss in result {
    miss.members.size + miss.needed == plan.spare.order.size
      and miss.window.spreads == plan.spare.order.spreads
      and miss.window.covers_all(miss.members)
  }

  // Each is a group of leftovers that match, and its range doesn't go below the minimum.
  claim every miss in result {
    plan.spare.can_group(miss.members) and miss.window.corner.capacity >= plan.spare.order.minimum
  }

  claim result.is_empty() == plan.spare.candidates.is_empty() and result.size <= 3
  claim every position, miss in result { is_fullest(miss, plan.spare, result[..position]) }

  // If the search has left no set behind, each is short of one.
  claim if every set: MatchedSet { not plan.spare.can_make(set) } {
    every miss in result { miss.needed > 0 }
  } by {
    prove every miss in result { miss.members.size < plan.spare.order.size } by {
      falls_short(plan.spare, miss.members)
    }
  }

  claim terminates
  claim never panics

  var misses = List<NearMiss>(), spare = plan.spare
  for _ in 0..most_listed {
    invariant spare.order == plan.spare.order
    invariant every candidate: Candidate {
      spare.candidates.has(candidate)
        == (plan.spare.candidates.has(candidate)
          and every miss in misses { not miss.members.has(candidate) })
    }

    invariant every miss in misses {
      plan.spare.can_group(miss.members) and miss.window.corner.capacity >= plan.spare.order.minimum
    }

    invariant every position, miss in misses { is_fullest(miss, plan.spare, misses[..position]) }

    window = fullest_window(spare) else break
    members = spare.inside(window)
    prove spare.can_group(members)
    prove plan.spare.can_group(members)
    prove avoids(members, misses)
    prove every group: List<Candidate> {
      if plan.spare.can_group(group) and avoids(group, misses) { spare.can_group(group) }
    }

    needed = spare.order.size - members.size
    if needed > members.size and not misses.is_empty() { break }
    prove is_fullest(NearMiss { window, members, needed }, plan.spare, misses)
    spare = spare.without(members)
    misses.push(NearMiss { window, members, needed })
  }

  misses
}

// It uses no module of an earlier near miss, and no group that does likewise is larger.
spec fn is_fullest(miss: NearMiss, spare: Pool, earlier: [NearMiss]) -> Bool {
  avoids(miss.members, earlier) and every group: List<Candidate> {
    if spare.can_group(group) and avoids(group, earlier) { group.size <= miss.members.size }
  }
}

spec fn avoids(group: [Candidate], misses: [NearMiss]) -> Bool {
  every member in group {
    every miss in misses { not miss.members.has(member) }
  }
}

proof fn falls_short(spare: Pool, group: [Candidate]) {
  require spare.can_group(group) and every set: MatchedSet { not spare.can_make(set) }
  claim group.size < spare.order.size

  if group.size >= spare.order.size {
    prove spare.can_make(MatchedSet(spare.order, group[..spare.order.size]))
  }
}

fn fullest_window(pool: Pool) -> Window? {
  claim (result is none) == pool.candidates.is_empty()
  claim if result is some(window) {
    window.spreads == pool.order.spreads and any left in pool.candidates {
      window.covers(left) and left.capacity == window.corner.capacity
    }
  }

  claim if result is some(window) {
    every group: List<Candidate> {
      if pool.can_group(group) {
        group.size <= pool.candidates.count(candidate => window.covers(candidate))
      }
    }
  }

  prove every window: Window {
    every group: List<Candidate> {
      if pool.can_group(group) and window.covers_all(group) {
        group.size <= pool.candidates.count(candidate => window.covers(candidate))
      }
    }
  } by {
    fits_inside(pool, window, group)
  }

  pool.places().max_by(window => pool.candidates.count(candidate => window.covers(candidate)))
}

// Wider spreads, and the number of sets that a search finds with them.
pub data Widening { spreads: Spreads, set_count: Int }

// Wider spreads can regroup the whole stock, and even lose a set. So the search is run again, and
// they're suggested only if it finds more.
pub fn NearMiss.widening(self, pool: Pool, plan: Plan, priority: Priority) -> Widening? {
  require not @members.is_empty()  // `find` is proved never to give an empty one.
  claim if result is some(offer) {
    offer.set_count > plan.sets.size
      and offer.spreads.capacity >= plan.spare.order.spreads.capacity
      and offer.spreads.resistance >= plan.spare.order.spreads.resistance
  }

  claim terminates
  claim never panics

  spreads = try @spreads_to_fill(plan.spare)
  wider = Pool(Order { ..pool.order, spreads }, pool.candidates)
  set_count = search.search(wider, priority).sets.size
  if set_count > plan.sets.size { Widening { spreads, set_count } } else { none }
}

// The spreads that it would take to fill the group with the nearest spare modules.
fn NearMiss.spreads_to_fill(self, spare: Pool) -> Spreads? {
  allowed = spare.order.spreads
  var group = @members
  for _ in 0..@needed {
    others = spare.without(group).candidates
    nearest = try others.min_by(other => stretch(copy group + [other], allowed))
    group.push(nearest)
  }

  filled = extremes(group)
  Spreads {
    capacity: try CapacitySpread.of(max(filled.capacity_spread(), allowed.capacity)),
    resistance: try ResistanceSpread.of(max(filled.resistance_spread(), allowed.resistance)),
  }
}

// How far a group goes past the allowed spreads, as the sum of its shares of each.
fn stretch(group: [Candidate], allowed: Spreads) -> Int {
  span = extremes(group)
  across = max(span.capacity_spread().units - allowed.capacity.units, 0)
  up = max(span.resistance_spread().units - allowed.resistance.units, 0)
  across * allowed.resistance.units + up * allowed.capacity.units
}
