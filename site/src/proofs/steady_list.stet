// Why taking one listed set leaves the others as they were: what's left of the list is still best
// first, and a pool has only one such list. None of this runs.
import ../pool { Pool }
import ../ranking { Priority }
import ../search { are_all_apart, is_first_left }
import ../sets { MatchedSet, are_apart }
import ../windows { window_of }

pub spec fn is_best_first(sets: [MatchedSet], pool: Pool, priority: Priority) -> Bool {
  are_all_apart(sets)
    and (every position, set in sets {
      pool.can_make(set) and is_first_left(set, pool, sets[..position], priority)
    })
    and every other: MatchedSet {
      if pool.can_make(other) {
        any set in sets { not are_apart(set, other) }
      }
    }
}

pub proof fn others_stay(
  before: [MatchedSet],
  after: [MatchedSet],
  taken: Int,
  pool: Pool,
  smaller: Pool,
  priority: Priority,
) {
  require 0 <= taken < before.size
  require is_best_first(before, pool, priority) and is_best_first(after, smaller, priority)
  require every set: MatchedSet {
    smaller.can_make(set) == (pool.can_make(set) and are_apart(before[taken], set))
  }

  claim after == before.without(taken)

  rest = before.without(taken)
  prove are_all_apart(rest)
  prove every set in rest { smaller.can_make(set) }
  prove every position, set in rest { is_first_left(set, smaller, rest[..position], priority) } by {
    cases position < taken
  }

  lists_agree(after, rest, 0, smaller, priority)
}

proof fn lists_agree(
  one: [MatchedSet],
  other: [MatchedSet],
  agreed: Int,
  pool: Pool,
  priority: Priority,
) {
  require is_best_first(one, pool, priority) and is_best_first(other, pool, priority)
  require 0 <= agreed <= min(one.size, other.size) and one[..agreed] == other[..agreed]
  claim one == other
  decreases one.size - agreed

  if agreed < one.size and agreed < other.size {
    no_two_sets_tie(one[agreed], other[agreed], priority)
    lists_agree(one, other, agreed + 1, pool, priority)
  } else if agreed < one.size {
    prove pool.can_make(one[agreed])
  } else if agreed < other.size {
    prove pool.can_make(other[agreed])
  }
}

proof fn no_two_sets_tie(one: MatchedSet, other: MatchedSet, priority: Priority) {
  require one.order == other.order
  require priority.puts_first(one, other) and priority.puts_first(other, one)
  claim one == other

  window = window_of(one)
  prove priority.picks_over(window, one.members, other.members)
  prove priority.picks_over(window, other.members, one.members)

  // If each had a module that the other lacks, each of those would be picked before the other.
  if every member in one.members { other.members.has(member) } {
    pigeonhole(one.members, member => member, other.members)
  } else {
    pigeonhole(other.members, member => member, one.members)
  }

  same_members_sorted(one.members, other.members, (a, b) => priority.picks_before(window, a, b))
}
