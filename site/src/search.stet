// Shares a pool out into sets that can all be sold at once.
import ./pool { Pool }
import ./ranking { Priority }
import ./sets { MatchedSet, are_apart }

// The sets, with the best first, and the modules that are left over.
pub data Plan { sets: List<MatchedSet>, spare: Pool }

pub fn search(pool: Pool, priority: Priority) -> Plan {
  var sets = List<MatchedSet>(), spare = pool
  while spare.best_set(priority) is some(set) {
    spare = spare.without(set.members)
    sets.push(set)
  }

  Plan { sets, spare }
}
