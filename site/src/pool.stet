// The modules that a search may draw on, and the best set among them.
import ./modules { Candidate }
import ./ranking { Priority }
import ./sets { MatchedSet, Order, is_match }
import ./windows { Window, window_against }

pub type Pool { pub readonly order: Order, pub readonly candidates: List<Candidate> }
  claim @candidates.all_distinct(candidate => candidate.id)
  claim every candidate in @candidates { @order.accepts(candidate) }

pub fn Pool.new(order: Order, stock: [Candidate]) -> Pool {
  proved require stock.all_distinct(candidate => candidate.id)
  claim result.order == order
  claim result.candidates == stock.filter(candidate => order.accepts(candidate))

  Pool { order, candidates: stock.filter(candidate => order.accepts(candidate)) }
}

pub spec fn Pool.has_all(self, group: [Candidate]) -> Bool {
  every member in group { @candidates.has(member) }
}

// No choice of modules from the pool would fill its order.
pub spec fn Pool.is_exhausted(self) -> Bool {
  every set: MatchedSet {
    if set.order == @order { not @has_all(set.members) }
  }
}

pub fn Pool.without(self, group: [Candidate]) -> Pool {
  claim result.order == @order
  claim every candidate: Candidate {
    result.candidates.has(candidate)
      == (@candidates.has(candidate) and not group.any(member => member.id == candidate.id))
  }

  Pool {
    order: @order,
    candidates: @candidates.filter(candidate => not group.any(member => member.id == candidate.id)),
  }
}

pub fn Pool.inside(self, window: Window) -> List<Candidate> {
  @candidates.filter(candidate => window.covers(candidate))
}

fn Pool.best_inside(self, window: Window, priority: Priority) -> MatchedSet? {
  proved require window.spreads == @order.spreads
  claim (result is none) == (@inside(window).size < @order.size)
  claim if result is some(set) { set.order == @order and @has_all(set.members) }

  var group = @inside(window)
  if group.size < @order.size { return none }
  group.sort_by(candidate => priority.module_cost(window, candidate))
  group.truncate(@order.size)
  MatchedSet(@order, group)
}

// Slides the window across the pool, and keeps the best set that it sees.
pub fn Pool.best_set(self, priority: Priority) -> MatchedSet? {
  claim if result is some(set) { set.order == @order and @has_all(set.members) }
  claim if result is none { @is_exhausted() }

  var best: MatchedSet? = none, best_cost = 0
  for window in windows.worth_trying(@candidates, @order.spreads) {
    set = @best_inside(window, priority) else continue
    cost = priority.set_cost(window, set.members)
    if best is none or cost < best_cost { (best, best_cost) = (set, cost) }
  }

  best
}
