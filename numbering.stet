// Groups items by a value, and numbers the groups in the order of their values.

// An item's value is values[groups[item]].
pub data Numbered<T: Key + Owned, V: Owned> { groups: Map<T, Size>, values: List<V> }

pub fn number_in_order<T: Key + Copy + Owned, V: Ordered + Copy + Owned>(
  items: Map<T, V>,
) -> Numbered<T, V> {
  claim is_ascending(result.values)
  claim every item: T { result.groups.has(item) == items.has(item) }
  claim every item, group in result.groups {
    group < result.values.size and items.get(item) == result.values[group]
  }

  var values = items.values()
  values.sort()
  values.dedup()

  var groups = Map<T, Size>()
  for item, value in items { groups[item] = position_of(value, values) }

  Numbered { groups, values }
}

fn position_of<V: Ordered>(value: V, values: [V]) -> Size {
  proved require values.has(value), is_ascending(values)
  claim result < values.size and values[result] == value

  values.partition_point(each => each < value)
}

pub spec fn is_ascending<V: Ordered + Exact>(values: [V]) -> Bool {
  every i in 0..values.size {
    every j in 0..i { values[j] < values[i] }
  }
}
