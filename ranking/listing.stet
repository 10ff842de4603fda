// Lists a ranking's best items, its tiers and its tied groups.

part of preferences

// Returns the items that nothing is preferred to. Any two of them are tied or incomparable.
pub fn Ranking.best(self) -> List<T> {
  claim every item: T {
    result.has(item) == (@has(item) and not any other in @items() { @prefers(other, item) })
  }

  claim result.all_distinct(item => item)

  beaten = @order.beaten_by(@groups.values())
  prove every item, group in @groups {
    if beaten.has(group) {
      any other in @items() { @prefers(other, item) }
    }
  } by {
    if @groups.values().find_where(above => @order.beats(above, group)) is some(at) {
      prove @prefers(@items()[at], item)
    }
  }

  @items().filter(item => not beaten.has(@groups[item]))
}

// Returns the best items, then the best of the rest, and so on. Sharing a tier doesn't make two
// items tied, and an item needn't beat everything in the tiers after its own.
pub fn Ranking.tiers(self) -> List<List<T>> {
  claim every item: T {
    @has(item) == any tier in result { tier.has(item) }
  }

  claim every tier in result { tier.size > 0 and tier.all_distinct(item => item) }

  // An item is tied with itself, so this also keeps it from being in two tiers.
  claim every i, upper in result {
    every j, lower in result {
      every a in upper {
        every b in lower {
          (if @prefers(a, b) { i < j }) and (if @ties(a, b) { i == j })
        }
      }
    }
  }

  // No item could be in an earlier tier.
  claim every i in 1..result.size {
    every b in result[i] {
      any a in result[i - 1] { @prefers(a, b) }
    }
  }

  depths = @order.depths()
  deepest = depths.max() else return []
  var tiers = List.filled(deepest + 1, List<T>())
  for item, group in @groups {
    invariant tiers.size == deepest + 1
    invariant every i, tier in tiers {
      every a in tier { @has(a) and not _rest.has(a) and depths[@groups[a]] == i }
    }

    invariant every tier in tiers { tier.all_distinct(a => a) }

    invariant every key, done in @groups { _rest.has(key) or tiers[depths[done]].has(key) }

    tiers[depths[group]].push(item)
  }

  prove every group in 0..depths.size {
    any a in tiers[depths[group]] { @groups.get(a) == group }
  } by {
    prove has_member(@groups, group)
  }

  prove every i in 1..tiers.size {
    every b in tiers[i] {
      any a in tiers[i - 1] { @prefers(a, b) }
    }
  } by {
    prove @order.is_just_deep_enough(depths, @groups[b], 0)
  }

  prove every i in 0..tiers.size { tiers[i].size > 0 } by {
    has_every_depth(@order, depths, deepest, i)
  }

  tiers
}

// Returns the items in groups, such that two are tied exactly when they're in the same one.
pub fn Ranking.tied_groups(self) -> List<List<T>> {
  claim every item: T {
    @has(item) == any group in result { group.has(item) }
  }

  claim every group in result { group.size > 0 and group.all_distinct(item => item) }

  claim every i, first in result {
    every j, second in result {
      every a in first {
        every b in second { @ties(a, b) == (i == j) }
      }
    }
  }

  @items().group_by(item => @groups[item]).values()
}
