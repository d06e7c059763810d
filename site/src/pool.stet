// The modules that a search may draw on.
import ./modules { Candidate }
import ./ranking { Priority }
import ./sets { MatchedSet, Order }
import ./windows { Window }

pub type Pool { pub readonly order: Order, pub readonly candidates: List<Candidate> }
  claim @candidates.all_distinct(candidate => candidate.id)
  claim every candidate in @candidates { @order.accepts(candidate) }

pub fn Pool.new(order: Order, stock: [Candidate]) -> Pool {
  proved require stock.all_distinct(candidate => candidate.id)
  claim result.order == order
  claim result.candidates == stock.filter(candidate => order.accepts(candidate))

  Pool { order, candidates: stock.filter(candidate => order.accepts(candidate)) }
}

pub spec fn Pool.can_make(self, set: MatchedSet) -> Bool {
  set.order == @order and every member in set.members { @candidates.has(member) }
}

pub spec fn Pool.has_no_set_in(self, window: Window) -> Bool {
  every set: MatchedSet { not (@can_make(set) and window.covers_all(set.members)) }
}

pub fn Pool.without(self, group: [Candidate]) -> Pool {
  claim result.order == @order
  claim every candidate: Candidate {
    result.candidates.has(candidate)
      == (@candidates.has(candidate) and not group.any(member => member.id == candidate.id))
  }

  Pool {
    order: @order,
    candidates: @candidates.filter(candidate => not group.any(member => member.id == candidate.id)),
  }
}

pub fn Pool.inside(self, window: Window) -> List<Candidate> {
  @candidates.filter(candidate => window.covers(candidate))
}

pub fn Pool.best_inside(self, window: Window, priority: Priority) -> MatchedSet? {
  proved require window.spreads == @order.spreads
  claim if result is some(set) { @can_make(set) } else { @has_no_set_in(window) }

  var group = @inside(window)
  if group.size < @order.size { return none }
  group.sort_by(candidate => priority.module_cost(window, candidate))
  group.truncate(@order.size)
  MatchedSet(@order, group)
}
