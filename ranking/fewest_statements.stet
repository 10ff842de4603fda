// Sums a ranking up in as few statements as it can be.

part of preferences

// Returns a shortest list of statements that implies all the rest. An item that's incomparable with
// every other isn't in any, so to rebuild the ranking, pass `items()` to `of` as well.
pub fn Ranking.fewest_statements(self) -> List<Statement<T>> {
  claim never panics
  claim @holds_all(result) and @follows_from(result)
  claim every at in 0..result.size { not @follows_from(result.without(at)) }

  // The first item of each group stands for all of it.
  var leaders = Map<Size, T>(), statements = List<Statement<T>>()
  for item, group in @groups {
    invariant @are_leaders(leaders) and @are_all_needed(statements, leaders)
    invariant every key: T {
      if @has(key) and not _rest.has(key) { @is_led(key, statements, leaders) }
    }

    invariant every _, leader in leaders { not _rest.has(leader) }
    invariant every said in statements { said is :tied(_, key) and not _rest.has(key) }

    if leaders.get(group) is some(leader) {
      statements.push(:tied(leader, item))
    } else {
      leaders[group] = item
    }
  }

  prove every group in 0..@order.size() { leaders.has(group) } by {
    prove has_member(@groups, group)
  }

  for group, leader in leaders {
    invariant @are_all_needed(statements, leaders)
    invariant every key: T {
      if @has(key) { @is_led(key, statements, leaders) }
    }

    invariant every done, _ in leaders {
      _rest.has(done) or @is_linked_down(done, statements, leaders)
    }

    invariant every said in statements {
      if said is :better(key, _) { not _rest.has(@group_of(key)) }
    }

    spec before = statements
    nearest = @order.just_below(group)
    for at, next in nearest {
      invariant statements.size == before.size + at and statements[..before.size] == before
      invariant every done in 0..at {
        statements[before.size + done] == :better(leader, leaders[nearest[done]])
      }

      follower = leaders.get(next) else panic("every group has an item")
      statements.push(:better(leader, follower))
    }

    prove every said in before { statements.has(said) }
    prove every i in before.size..statements.size {
      statements[i] == :better(leader, leaders[nearest[i - before.size]])
    }

    prove every next in nearest { statements.has(:better(leader, leaders[next])) }
  }

  proof leaders_imply_all(self, statements, leaders)
  prove every at in 0..statements.size { not @follows_from(statements.without(at)) } by {
    cannot_be_spared(self, statements, leaders, at)
  }

  statements
}
