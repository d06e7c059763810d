// The modules that a search may draw on.
import ./modules { Candidate }
import ./ranking { Priority, cheapest_modules_make_cheapest_set }
import ./sets { MatchedSet, Order, is_partial_match }
import ./windows { Window, are_in_order, window_of }

pub type Pool {
  pub readonly order: Order,
  pub readonly candidates: List<Candidate>,
  // The same modules, with the oldest first.
  by_age: List<Candidate>,
}
  claim @candidates.all_distinct(candidate => candidate.id)
  // A stable sort then settles each tie by id, whichever other modules are there.
  claim is_in_id_order(@candidates)
  claim every candidate in @candidates { @order.accepts(candidate) }
  claim every candidate: Candidate { @by_age.has(candidate) == @candidates.has(candidate) }
  claim is_in_age_order(@by_age)

pub spec fn is_in_id_order(group: [Candidate]) -> Bool {
  every later in 0..group.size {
    every earlier in 0..later { group[earlier].id < group[later].id }
  }
}

spec fn is_in_age_order(group: [Candidate]) -> Bool {
  every later in 0..group.size {
    every earlier in 0..later {
      (first, second) = (group[earlier].received.day_number(), group[later].received.day_number())
      first < second or (first == second and group[earlier].id < group[later].id)
    }
  }
}

pub fn Pool.new(order: Order, stock: [Candidate]) -> Pool {
  proved require is_in_id_order(stock)
  claim result.order == order
  claim result.candidates == stock.filter(candidate => order.accepts(candidate))

  candidates = stock.filter(candidate => order.accepts(candidate))
  by_age = candidates.sorted_by(candidate => candidate.received.day_number())
  Pool { order, candidates, by_age }
}

pub spec fn Pool.can_make(self, set: MatchedSet) -> Bool {
  set.order == @order and every member in set.members { @candidates.has(member) }
}

// These are modules of the pool that match one another, however many there are.
pub spec fn Pool.can_group(self, group: [Candidate]) -> Bool {
  not group.is_empty()
    and is_partial_match(@order, group)
    and every member in group { @candidates.has(member) }
}

pub spec fn Pool.has_no_set_in(self, window: Window) -> Bool {
  every set: MatchedSet { not (@can_make(set) and window.covers_all(set.members)) }
}

pub spec fn Pool.has_none_cheaper(self, window: Window, priority: Priority, cost: Int) -> Bool {
  every set: MatchedSet {
    if @can_make(set) and window.covers_all(set.members) {
      cost <= priority.cost_in(window, set.members)
    }
  }
}

// This is the set that the ranking picks from the window, down to its ties.
pub spec fn Pool.is_first_pick(self, set: MatchedSet, window: Window, priority: Priority) -> Bool {
  window.covers_all(set.members) and every other: MatchedSet {
    if @can_make(other) and window.covers_all(other.members) {
      priority.picks_over(window, set.members, other.members)
    }
  }
}

pub fn Pool.without(self, group: [Candidate]) -> Pool {
  claim result.order == @order
  claim every candidate: Candidate {
    result.candidates.has(candidate)
      == (@candidates.has(candidate) and not group.any(member => member.id == candidate.id))
  }

  Pool {
    order: @order,
    candidates: @candidates.filter(candidate => not group.any(member => member.id == candidate.id)),
    by_age: @by_age.filter(candidate => not group.any(member => member.id == candidate.id)),
  }
}

// Any modules of the pool that match one another are inside one of these windows.
pub fn Pool.places(self) -> List<Window> {
  claim every window in result { window.spreads == @order.spreads }
  claim every set: MatchedSet {
    if @can_make(set) { result.has(window_of(set)) }
  }

  claim every group: List<Candidate> {
    if @can_group(group) {
      any window in result { window.covers_all(group) }
    }
  } by {
    has_edges(group)
  }

  claim every window in result {
    any left in @candidates {
      window.covers(left) and left.capacity == window.corner.capacity
    }
  }

  claim are_in_order(result)

  windows.worth_trying(@candidates, @order.spreads)
}

// Some module is furthest left, and some module is lowest.
proof fn has_edges(group: [Candidate]) {
  require group.size > 0
  claim any left in group {
    every member in group { left.capacity <= member.capacity }
  }

  claim any bottom in group {
    every member in group { bottom.resistance <= member.resistance }
  }

  if group.size > 1 { has_edges(group[1..]) }
}

pub fn Pool.inside(self, window: Window) -> List<Candidate> {
  @candidates.filter(candidate => window.covers(candidate))
}

pub fn Pool.best_inside(self, window: Window, priority: Priority) -> MatchedSet? {
  proved require window.spreads == @order.spreads
  claim if result is some(set) { @can_make(set) } else { @has_no_set_in(window) }
  claim if result is some(set) {
    @has_none_cheaper(window, priority, priority.cost_in(window, set.members))
  }

  claim if result is some(set) { @is_first_pick(set, window, priority) }

  group = @first_inside(window, priority)
  if group.size < @order.size {
    prove every set: MatchedSet { not (@can_make(set) and window.covers_all(set.members)) } by {
      pigeonhole(set.members, member => member, group)
    }

    return none
  }

  prove every set: MatchedSet {
    if @can_make(set) and window.covers_all(set.members) {
      priority.cost_in(window, group) <= priority.cost_in(window, set.members)
    }
  } by {
    cheapest_modules_make_cheapest_set(priority, window, group, set.members)
  }

  MatchedSet(@order, group)
}

// As many of the window's modules as a set needs, or all that it has, in the order of picking.
fn Pool.first_inside(self, window: Window, priority: Priority) -> List<Candidate> {
  claim result.size <= @order.size and result.all_distinct(member => member.id)
  claim every member in result { @candidates.has(member) and window.covers(member) }
  claim every later in 0..result.size {
    every earlier in 0..later {
      priority.picks_before(window, result[earlier], result[later])
    }
  }

  claim every other in @candidates {
    if window.covers(other) and not result.has(other) {
      result.size == @order.size
        and every member in result { priority.picks_before(window, member, other) }
    }
  }

  if priority == :oldest { return @oldest_inside(window) }
  var group = @inside(window)
  group.sort_by(candidate => priority.module_cost(window, candidate))
  group.truncate(@order.size)
  group
}

// An old module is among the first picks of thousands of windows, and each is looked in again once
// it's taken. So this stops as soon as it has enough.
fn Pool.oldest_inside(self, window: Window) -> List<Candidate> {
  var group = List<Candidate>()
  for candidate in @by_age {
    if window.covers(candidate) { group.push(candidate) }
    if group.size == @order.size { break }
  }

  group
}

// A window that covers a group has at least as many modules as the group does.
pub proof fn fits_inside(pool: Pool, window: Window, group: [Candidate]) {
  spec inside = pool.candidates.filter(candidate => window.covers(candidate))
  claim if pool.can_group(group) and window.covers_all(group) { group.size <= inside.size } by {
    pigeonhole(group, member => member, inside)
  }
}
