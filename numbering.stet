// Groups items by a value, and numbers the groups in the order of their values.

// An item's value is values[groups[item]].
pub data Numbered<T: Key + Owned, V: Owned> { groups: Map<T, Size>, values: List<V> }

pub fn number_in_order<T: Key + Copy + Owned, V: Ordered + Copy + Owned>(
  items: Map<T, V>,
) -> Numbered<T, V> {
  claim is_ascending(result.values)
  claim every item: T { result.groups.has(item) == items.has(item) }
  claim every item, group in result.groups {
    group < result.values.size and items.get(item) == result.values[group]
  }

  claim fills_groups(result.groups, result.values.size)

  var values = items.values()
  values.sort()
  values.dedup()
  prove is_ascending(values)

  var groups = Map<T, Size>()
  for item, value in items {
    invariant every key, group in groups { group < values.size and items.get(key) == values[group] }

    groups[item] = position_of(value, values)
  }

  prove every group in 0..values.size { has_member(groups, group) } by {
    if items.values().find(values[group]) is some(at) {
      item = items.keys()[at]
      prove groups.has(item)
      is_only_once(values, group, groups[item])
    }
  }

  Numbered { groups, values }
}

fn position_of<V: Ordered>(value: V, values: [V]) -> Size {
  claim if values.has(value) and is_ascending(values) {
    result < values.size and values[result] == value
  }

  values.partition_point(each => each < value)
}

pub spec fn is_ascending<V: Ordered + Exact>(values: [V]) -> Bool {
  every i in 0..values.size {
    every j in 0..i { values[j] < values[i] }
  }
}

proof fn is_only_once<V: Ordered + Exact>(values: [V], i: Int, j: Int) {
  require is_ascending(values), 0 <= i < values.size, 0 <= j < values.size, values[i] == values[j]

  claim i == j
}

// Whether each of the groups 0 to count - 1 has an item.
pub spec fn fills_groups<T: Key>(groups: Map<T, Size>, count: Int) -> Bool {
  every group in 0..count { has_member(groups, group) }
}

pub spec fn has_member<T: Key>(groups: Map<T, Size>, group: Int) -> Bool {
  any _, each in groups { each == group }
}
