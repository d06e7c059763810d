// Why picking a window's cheapest modules gives the best score.
part of ranking

// A set costs its score in its own window, and no less in any other that covers it.
pub proof fn own_window_is_cheapest(priority: Priority, set: MatchedSet, window: Window) {
  require window.spreads == set.order.spreads and window.covers_all(set.members)
  claim priority.cost_in(window, set.members) >= priority.score(set)
  claim if window == window_of(set) { priority.cost_in(window, set.members) == priority.score(set) }
}

// A group that passed over no cheaper module costs no more than another of its size.
pub proof fn cheapest_modules_make_cheapest_set(
  priority: Priority,
  window: Window,
  picked: [Candidate],
  other: [Candidate],
) {
  require picked.size == other.size
  require picked.all_distinct(member => member.id) and other.all_distinct(member => member.id)
  require every a in picked {
    every b in other {
      picked.has(b) or priority.module_cost(window, a) <= priority.module_cost(window, b)
    }
  }

  claim priority.cost_in(window, picked) <= priority.cost_in(window, other)

  pair_off(picked, other, member => priority.module_cost(window, member))
}

// Each picked module is paired with itself if the other group has it, or else with one passed over.
proof fn pair_off(picked: [Candidate], other: [Candidate], cost: fn(Candidate) -> Int) {
  require picked.size == other.size
  require picked.all_distinct(member => member.id) and other.all_distinct(member => member.id)
  require every a in picked {
    every b in other { picked.has(b) or cost(a) <= cost(b) }
  }

  claim picked.sum(cost) <= other.sum(cost)
  claim every a in picked {
    any b in other { cost(a) <= cost(b) }
  }

  if picked.size > 0 {
    rest = picked[1..]
    if other.find(picked[0]) is some(at) {
      pair_off(rest, other.without(at), cost)
    } else if other.find_where(member => not rest.has(member)) is some(at) {
      pair_off(rest, other.without(at), cost)
    } else {
      pigeonhole(other, member => member, rest)
    }
  }
}
