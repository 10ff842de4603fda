// The strict preferences among a ranking's groups of tied items. It knows nothing of the items.

import bitset { BitSet }
import ./numbering { is_ascending }
import ./shifting { raised }
import ./verdict { Rule, Verdict }

// Groups are numbered from 0, and a group only beats groups with lower numbers, so there can't be a
// circle. below[group] has every group that it beats, whether that was stated or is implied.
pub type Order { below: List<BitSet> = [] }
  claim every group, beaten in @below {
    every other: Int {
      if beaten.has(other) { 0 <= other < group }
    }
  }

  claim every a: Int, b: Int, c: Int {
    if beats(@below, a, b) and beats(@below, b, c) { beats(@below, a, c) }
  }

fn beats(below: [BitSet], a: Int, b: Int) -> Bool { 0 <= b < a < below.size and below[a].has(b) }

pub fn Order.new() -> Order { Order {} }

// Returns the order in which each group beats all those with lower numbers.
pub fn Order.chain(size: Size) -> Order {
  claim result.size() == size
  claim every a: Int, b: Int { result.beats(a, b) == (0 <= b < a < size) }

  Order { below: List.filled_by(size, group => BitSet.new().complement(group)) }
}

// Returns the order in which each group beats those whose numbers are less than its height.
pub fn Order.staircase(heights: [Size]) -> Order {
  require every group, height in heights { height <= group }

  claim result.size() == heights.size
  claim every a: Int, b: Int {
    result.beats(a, b) == (0 <= a < heights.size and 0 <= b < heights[a])
  }

  Order { below: heights.map(height => BitSet.new().complement(height)) }
}

pub fn Order.size(self) -> Size { @below.size }

// A number that isn't a group neither beats nor is beaten.
pub fn Order.beats(self, a: Int, b: Int) -> Bool { beats(@below, a, b) }

// Whether a is a group that's b or beats it.
pub fn Order.is_at_least(self, a: Int, b: Int) -> Bool {
  0 <= a < @size() and (a == b or @beats(a, b))
}

pub fn Order.compare(self, a: Int, b: Int) -> Verdict {
  if a == b {
    :tied
  } else if @beats(a, b) {
    :better
  } else if @beats(b, a) {
    :worse
  } else {
    :incomparable
  }
}

// Adds a group that beats the given ones, and so all that they beat.
pub fn Order.push(edit self, lower: [Size]) {
  require lower.all(group => group < @size())

  claim @size() == (old self).size() + 1
  claim every a: Int, b: Int {
    if a < (old self).size() { @beats(a, b) == (old self).beats(a, b) }
  }

  claim every b: Int {
    @beats((old self).size(), b) == lower.any(group => group == b or (old self).beats(group, b))
  }

  var beaten = BitSet.new()
  for group in lower {
    // If the group is there already, then so is all that it beats.
    if beaten.add(group) { beaten.add_all(@below[group]) }
  }

  @below.push(beaten)
}

// Returns the groups that are beaten by any of these.
pub fn Order.beaten_by(self, groups: [Size]) -> BitSet {
  claim every b: Int { result.has(b) == groups.any(group => @beats(group, b)) }

  var beaten = BitSet.new()
  for group in groups { beaten.add_all(@below[group]) }

  beaten
}

// Counts the groups that this one beats.
pub fn Order.count_beaten(self, group: Size) -> Size { @below[group].count() }

// Returns, for each group, those that it beats or is beaten by.
pub fn Order.rivals(self) -> List<List<Size>> {
  claim result.size == @size()
  claim every a, rivals in result {
    rivals.all_distinct(b => b)
      and every b: Size { rivals.has(b) == (@beats(a, b) or @beats(b, a)) }
  }

  var rivals = List<List<Size>>()
  for group, beaten in @below {
    invariant rivals.size == group
    invariant every a, listed in rivals {
      listed.all_distinct(b => b) and every b: Size {
        listed.has(b) == (b < group and (@beats(a, b) or @beats(b, a)))
      }
    }

    lower = beaten.list()
    prove is_ascending(lower)
    spec before = rivals
    for at, other in lower {
      invariant every a in 0..group {
        rivals[a] == if lower[..at].has(a) { before[a] + [group] } else { before[a] }
      }

      rivals[other].push(group)
    }

    rivals.push(lower)
  }

  rivals
}

// Comparing every two of this many groups is quicker than making sets of bits, which can be as long
// as the whole order however few groups they hold.
const few_groups = 64

// Returns each of these groups that beats another of them, or is beaten by one.
pub fn Order.touched_among(self, groups: [Size]) -> Set<Size> {
  claim every a: Size {
    result.has(a) == (groups.has(a) and groups.any(b => @beats(a, b) or @beats(b, a)))
  }

  if groups.size <= few_groups {
    return Set.of(groups.filter(a => groups.any(b => @beats(a, b) or @beats(b, a))))
  }

  (given, beaten) = (BitSet.of(groups), @beaten_by(groups))
  Set.of(groups.filter(group => beaten.has(group) or @below[group].has_any(given)))
}

// Whether a beats b with no other group in between.
pub spec fn Order.is_just_above(self, a: Int, b: Int) -> Bool {
  @beats(a, b) and not any between in 0..@size() { @beats(a, between) and @beats(between, b) }
}

// Returns the groups that this one beats with no other in between.
pub fn Order.just_below(self, group: Size) -> List<Size> {
  require group < @size()

  claim every b: Int {
    @beats(group, b) == result.any(next => next == b or @beats(next, b))
  }

  claim every a in result {
    every b in result { not @beats(a, b) }
  }

  claim every b: Size { result.has(b) == @is_just_above(group, b) }
  claim result.all_distinct(next => next)

  // Going down, a group that's in between is always met before the ones that it beats.
  var nearest = List<Size>(), implied = BitSet.new()
  for other in reverse 0..group {
    invariant every next in nearest {
      next >= other and @beats(group, next) and not implied.has(next)
    }

    invariant every b: Int { implied.has(b) == nearest.any(next => @beats(next, b)) }
    invariant every b in other..group {
      if @beats(group, b) { implied.has(b) or nearest.has(b) }
    }

    if @beats(group, other) and not implied.has(other) {
      nearest.push(other)
      implied.add_all(@below[other])
    }
  }

  nearest
}

// Returns, for each group, the number of steps in the longest chain that leads down to it.
pub fn Order.depths(self) -> List<Size> {
  claim result.size == @size()
  claim every a: Int, b: Int {
    if @beats(a, b) { result[a] < result[b] }
  }

  claim every b in 0..@size() { @is_just_deep_enough(result, b, 0) }

  var depths = List<Size>.filled(@size(), 0)
  for group in reverse 0..@size() {
    for other in 0..group {
      if @beats(group, other) { depths[other] = max(depths[other], depths[group] + 1) }
    }
  }

  depths
}

// Whether the group is at the top, or one step below a group that beats it, counting only the
// groups whose number is at least `from`.
pub spec fn Order.is_just_deep_enough(self, depths: [Size], group: Size, from: Size) -> Bool {
  require group < depths.size

  depths[group] == 0 or any above in from..depths.size {
    @beats(above, group) and depths[above] + 1 == depths[group]
  }
}

pub proof fn has_every_depth(order: Order, depths: [Size], deepest: Int, depth: Int) {
  require every group in 0..depths.size { order.is_just_deep_enough(depths, group, 0) }
  require 0 <= depth <= deepest, any each in depths { each == deepest }
  decreases deepest - depth

  claim any each in depths { each == depth }

  if depth < deepest { has_every_depth(order, depths, deepest, depth + 1) }
}

// Stands for the group of an item that a ranking doesn't have.
pub const no_group = -1

// A group of one order, and a group of another.
pub type Pair = (Int, Int)

// Returns the order that has a group for each pair, and compares them by the rule. No rule lets a
// pair beat one that's sorted after it, so their positions serve as their numbers.
pub fn Order.combined(first: Order, second: Order, rule: Rule, pairs: [Pair]) -> Order {
  claim result.size() == pairs.size
  claim if is_ascending(pairs) {
    every i in 0..pairs.size {
      every j in 0..pairs.size {
        result.compare(i, j) == compare_pairs(first, second, rule, pairs[i], pairs[j])
      }
    }
  }

  var below = List<BitSet>()
  for i, pair in pairs {
    invariant every a in 0..i {
      every b: Int {
        below[a].has(b)
          == (0 <= b < a and compare_pairs(first, second, rule, pairs[a], pairs[b]) == :better)
      }
    }

    var beaten = BitSet.new()
    for j in 0..i {
      invariant every b: Int {
        beaten.has(b)
          == (0 <= b < j and compare_pairs(first, second, rule, pair, pairs[b]) == :better)
      }

      if compare_pairs(first, second, rule, pair, pairs[j]) == :better { beaten.add(j) }
    }

    below.push(beaten)
  }

  Order { below }
}

pub fn compare_pairs(first: Order, second: Order, rule: Rule, a: Pair, b: Pair) -> Verdict {
  rule.apply(first.compare(a.0, b.0), second.compare(a.1, b.1))
}

// Returns the order in which every group of upper beats every group of lower. Those of lower keep
// their numbers, and those of upper come after them.
pub fn Order.stacked(upper: Order, lower: Order) -> Order {
  claim result.size() == upper.size() + lower.size()
  claim every a in 0..result.size() {
    every b: Int { result.beats(a, b) == beats_when_stacked(upper, lower, a, b) }
  }

  var below = copy lower.below
  for group, beaten in upper.below {
    invariant below.size == lower.size() + group
    invariant every a in 0..below.size {
      every b: Int { below[a].has(b) == beats_when_stacked(upper, lower, a, b) }
    }

    below.push(raised(beaten, lower.size()))
  }

  Order { below }
}

pub spec fn beats_when_stacked(upper: Order, lower: Order, a: Int, b: Int) -> Bool {
  offset = lower.size()
  if a < offset {
    lower.beats(a, b)
  } else {
    0 <= b < a
      and (b < offset or (a - offset < upper.size() and upper.beats(a - offset, b - offset)))
  }
}
