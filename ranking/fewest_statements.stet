// Sums a ranking up in as few statements as it can be.

part of preferences

// Returns a shortest list of statements that implies all the rest. An item that's incomparable with
// every other isn't in any, so to rebuild the ranking, pass `items()` to `of` as well.
pub fn Ranking.fewest_statements(self) -> List<Statement<T>> {
  claim never panics
  claim @holds_all(result) and @follows_from(result)
  claim every at in 0..result.size { not @follows_from(result.without(at)) }

  // The first item of each group is its leader, and stands for all of it.
  (leaders, ties) = @ties_to_leaders()
  statements = @with_preferences(ties, leaders)
  proof are_fewest(self, statements, leaders)
  statements
}

// Returns each group's leader, and a statement that ties each other item to its own.
fn Ranking.ties_to_leaders(self) -> (Map<Size, T>, List<Statement<T>>) {
  claim @has_just_the_ties(result.1, result.0)

  var leaders = Map<Size, T>(), ties = List<Statement<T>>()
  for item, group in @groups {
    invariant @has_ties_so_far(ties, leaders, _rest)

    if leaders.get(group) is some(leader) {
      ties.push(:tied(leader, item))
    } else {
      leaders[group] = item
    }
  }

  proof every_group_is_led(self, ties, leaders)
  (leaders, ties)
}

// Adds that each group's leader is better than those of the groups just below it.
fn Ranking.with_preferences(
  self,
  take ties: List<Statement<T>>,
  leaders: Map<Size, T>,
) -> List<Statement<T>> {
  spec is_ready = @has_just_the_ties(old ties, leaders)

  claim if is_ready { @has_just_what_is_needed(result, leaders) }

  var statements = ties
  for group, leader in leaders {
    invariant if is_ready { @has_preferences_so_far(statements, leaders, _rest) }

    spec before = statements
    nearest = @order.just_below(group)
    for at, next in nearest {
      invariant puts_above(leader, nearest[..at], leaders, before, statements)

      follower = leaders.get(next) else panic("every group has an item")
      statements.push(:better(leader, follower))
    }

    proof none_are_lost(leader, nearest, leaders, before, statements)
  }

  statements
}
