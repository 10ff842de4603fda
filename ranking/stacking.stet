// Stacks one ranking above another.

part of preferences

// Why two rankings can't be stacked: these items are in both, and would be better than themselves.
pub data Overlap<T> { items: List<T> }

Overlap<T: Shown> is Shown {
  fn text(self) -> Text {
    "these items can't be stacked above themselves: {@items.map(item => "{item}").join(", ")}"
  }
}

// Returns the items of both rankings, with each of this one's preferred to each of `lower`'s.
pub fn Ranking.stack_above(self, lower: Ranking<T>) -> Ranking<T> fails Overlap<T> {
  claim fails == any item in @items() { lower.has(item) }
  claim if fails Overlap { items } {
    every item: T { items.has(item) == (@has(item) and lower.has(item)) }
  }

  claim if fails Overlap { items } { items.all_distinct(item => item) }

  claim if succeeds {
    every item: T { result.has(item) == (@has(item) or lower.has(item)) }
  }

  claim if succeeds {
    every a: T, b: T {
      (if @has(a) and lower.has(b) { result.prefers(a, b) })
        and (if @has(a) and @has(b) { result.compare(a, b) == @compare(a, b) })
        and (if lower.has(a) and lower.has(b) { result.compare(a, b) == lower.compare(a, b) })
    }
  }

  shared_items = @items().filter(item => lower.has(item))
  if not shared_items.is_empty() { fail Overlap { items: shared_items } }

  var groups = Map<T, Size>()
  put_shifted(edit groups, @groups, lower.order.size())
  put_shifted(edit groups, lower.groups, 0)
  prove every group in 0..lower.order.size() + @order.size() { has_member(groups, group) } by {
    if group < lower.order.size() {
      prove has_member(lower.groups, group)
    } else {
      prove has_member(@groups, group - lower.order.size())
    }
  }

  Ranking { groups, order: Order.stacked(@order, lower.order) }
}

// Adds the items of `more`, with `offset` added to the number of each one's group.
fn put_shifted<T: Key + Copy + Owned>(edit groups: Map<T, Size>, more: Map<T, Size>, offset: Size) {
  claim every item: T {
    if more.get(item) is some(group) {
      groups.get(item) is some(shifted) and shifted == group + offset
    } else {
      groups.get(item) == (old groups).get(item)
    }
  }

  for item, group in more {
    invariant every key: T {
      if more.get(key) is some(done) and not _rest.has(key) {
        groups.get(key) is some(shifted) and shifted == done + offset
      } else {
        groups.get(key) == (old groups).get(key)
      }
    }

    groups[item] = group + offset
  }
}
