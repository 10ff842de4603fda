// Rankings that allow ties and incomparable pairs, over items of any type that can be a Map's key.

pub module

part pooling, proofs/distance, proofs/pooling, proofs/preferences

import ./account { Account, remaining_among, settle }
import ./chains {
  by_induction, implies, implies_by_way_of, implies_strictly, implies_what_was_said,
  implies_with_more, is_circle, is_circle_of, mentions, on_circle_if_it_leads_back,
  on_circle_with_more, was_said,
}
import ./circles { no_circle_remains, same_are_set_aside, standing_among, without_weak_ties }
import ./closeness { are_alike, count_led, is_close, level_ties }
import ./conflict
import ./differences { count_differences, differences, differs }
import ./finding { is_listed, is_strongest_first }
import ./inference
import ./numbering { Numbered, fills_groups, has_member, number_in_order }
import ./order { Order, Pair, compare_pairs, has_every_depth, no_group }
import ./statement
import ./tally { Tallies }
import ./verdict { Rule }
import ./weakest_steps { is_weakest_of_circle, no_weaker_than }

// `:better(a, b)` says that a is strictly preferred to b, and `:tied(a, b)` that they're equally
// good.
pub type Statement<T> = statement.Statement<T>

// `:better`, `:worse`, `:tied` or `:incomparable`.
pub type Verdict = verdict.Verdict

// Why a list of statements was refused. Its `circle` has the ones that are responsible.
pub type Contradiction<T> = inference.Contradiction<T>

// Why a merge was refused. Its `circle` has a Citation for each statement that's responsible.
pub type Conflict<T> = conflict.Conflict<T>

// A `statement`, and its `source`.
pub type Citation<T> = conflict.Citation<T>

// `:first`, `:second` or `:both`, of the two rankings in `first.merge(second)`.
pub type Source = conflict.Source

// The weights in a Pool that hold one item to be `better` than another, `worse`, and `tied`.
pub type Tally = tally.Tally

// The `statement` that a pair's Tally supports, and its `margin`.
pub type Finding<T> = finding.Finding<T>

// Why a Pool set a finding aside. Its `steps` are findings, and none is weaker than that one.
pub type Circle<T> = circles.Circle<T>

// Why two rankings can't be stacked: these items are in both, and would be better than themselves.
pub data Overlap<T> { items: List<T> }

Overlap<T: Shown> is Shown {
  fn text(self) -> Text {
    "these items can't be stacked above themselves: {@items.map(item => "{item}").join(", ")}"
  }
}

// Why scores weren't ranked: the tolerance is negative.
pub data InvalidTolerance { tolerance: Int }

InvalidTolerance is Shown {
  fn text(self) -> Text { "the tolerance is {@tolerance}, but it has to be 0 or more" }
}

// Some items, and all that's known about which are preferred. No call changes a ranking.
pub type Ranking<T: Key + Copy + Owned> {
  // Items are tied exactly when they're in the same group.
  groups: Map<T, Size>,
  order: Order,
  // The statements that it was built from, if any, so that a refusal can quote what was really
  // said.
  stated: List<Statement<T>>? = none,
}
  claim every _, group in @groups { group < @order.size() }
  claim fills_groups(@groups, @order.size())
  claim if @stated is some(statements) { @holds_all(statements) and @follows_from(statements) }

// Two rankings are equal if they have the same items and verdicts, however those were stated.
pub Ranking<T: Key + Copy + Owned> is Equal {
  fn equals(self, other: Self) -> Bool {
    claim result == every a: T, b: T { @compare(a, b) == other.compare(a, b) }

    proof same_verdicts_same_size(self, other)
    @size() == other.size() and not @has_tie_missing_from(other) and @distance(other) == 0
  }
}

// Whether any tie here isn't one in the other ranking. That's quick to find out, and it spares `==`
// the slowest distances, which are between rankings whose ties cut across each other.
fn Ranking.has_tie_missing_from(self, other: Ranking<T>) -> Bool {
  claim if result {
    any a: T, b: T { @ties(a, b) and not other.ties(a, b) }
  }

  var leaders = Map<Size, T>()
  for item, group in @groups {
    invariant @are_leaders(leaders)

    if not other.ties(leaders.get_or_insert(group, item), item) { return true }
  }

  false
}

// Returns the ranking that holds these statements and all that they imply. It has the items that
// they mention, and any others in `items`, on which it has no view.
pub fn Ranking.of(statements: [Statement<T>], items: [T] = []) -> Ranking<T>
    fails Contradiction<T> {
  claim if succeeds {
    result.holds_all(statements) and result.follows_from(statements)
  }

  claim if succeeds {
    every item: T {
      result.has(item) == (items.has(item) or mentions(statements, item))
    }
  }

  claim if succeeds { result.grounds() == statements }
  claim if fails inference.Contradiction { circle } { is_circle_of(circle, statements) }

  inference.Inferred { groups, order } = inference.infer(items, statements)
  Ranking { groups, order, stated: copy statements }
}

// Returns the ranking in which a higher score is better, equal scores are tied, and there are no
// gaps. It calls `score` once for each distinct item.
pub fn Ranking.by_score<T: Key + Copy + Owned, S: Ordered + Key + Copy + Owned>(
  items: [T],
  score: fn(T) -> S,
) -> Ranking<T> {
  claim every item: T { result.has(item) == items.has(item) }
  claim every a in items {
    every b in items {
      result.prefers(a, b) == (score(a) > score(b)) and result.ties(a, b) == (score(a) == score(b))
    }
  }

  Numbered { groups, values } = number_in_order(score_each(items, score))
  Ranking { groups, order: Order.chain(values.size) }
}

// Returns the ranking in which an item is preferred to another if its score leads by more than the
// tolerance. It calls `score` once for each distinct item.
//
// Items whose scores are within the tolerance are tied, unless a third is within it of just one of
// them. Then a tie wouldn't be transitive, so they're incomparable.
pub fn Ranking.by_score_within(items: [T], score: fn(T) -> Int, tolerance: Int) -> Ranking<T>
    fails InvalidTolerance {
  claim fails == (tolerance < 0)
  claim if fails InvalidTolerance { tolerance: refused } { refused == tolerance }
  claim if succeeds {
    every item: T { result.has(item) == items.has(item) }
  }

  claim if succeeds {
    every a in items {
      every b in items { result.prefers(a, b) == (score(a) - score(b) > tolerance) }
    }
  }

  claim if succeeds {
    every a in items {
      every b in items {
        result.ties(a, b) == every c in items {
          is_close(score(a), score(c), tolerance) == is_close(score(b), score(c), tolerance)
        }
      }
    }
  }

  if tolerance < 0 { fail InvalidTolerance { tolerance } }

  scores = score_each(items, score)
  prove every value in scores.values() {
    any item in items { score(item) == value }
  }

  prove every item in items { scores.values().has(score(item)) }
  prove every a in items {
    every b in items {
      are_alike(scores[a], scores[b], scores.values(), tolerance) == every c in items {
        is_close(score(a), score(c), tolerance) == is_close(score(b), score(c), tolerance)
      }
    }
  }

  leveled = level_ties(scores, tolerance)
  Numbered { groups, values } = number_in_order(leveled)
  prove every a in items {
    every b in items { (groups[a] == groups[b]) == (leveled[a] == leveled[b]) }
  }

  heights = values.map(value => count_led(value, values, tolerance))
  Ranking { groups, order: Order.staircase(heights) }
}

// Scores each distinct item once, in the order in which they're first met.
fn score_each<T: Key + Copy + Owned, S: Key + Copy + Owned>(
  items: [T],
  score: fn(T) -> S,
) -> Map<T, S> {
  claim every item: T { result.has(item) == items.has(item) }
  claim every item, value in result { value == score(item) }

  distinct = Set.of(items)
  var scores = Map<T, S>()
  for item in distinct {
    invariant every key: T {
      scores.has(key) == (distinct.has(key) and not _rest.has(key))
    }

    invariant every key, value in scores { value == score(key) }

    scores[item] = score(item)
  }

  scores
}

pub fn Ranking.size(self) -> Size { @groups.size }

pub fn Ranking.has(self, item: T) -> Bool { @groups.has(item) }

pub fn Ranking.items(self) -> List<T> {
  claim every item: T { result.has(item) == @has(item) }
  claim result.size == @size() and result.all_distinct(item => item)

  @groups.keys()
}

// Says how a compares with b, or returns none if either isn't one of the ranking's items.
pub fn Ranking.compare(self, a: T, b: T) -> Verdict? {
  @order.compare(try @groups.get(a), try @groups.get(b))
}

// Whether a is strictly preferred to b.
pub fn Ranking.prefers(self, a: T, b: T) -> Bool { @compare(a, b) == :better }

// Whether a and b are equally good. Each of the ranking's items is tied with itself.
pub fn Ranking.ties(self, a: T, b: T) -> Bool { @compare(a, b) == :tied }

// Whether a is preferred to b, or tied with it.
pub fn Ranking.is_at_least(self, a: T, b: T) -> Bool { @prefers(a, b) or @ties(a, b) }

// Whether the statement was made, or follows from those that were.
pub fn Ranking.holds(self, said: Statement<T>) -> Bool {
  match said {
    :better(a, b) => @prefers(a, b)
    :tied(a, b) => @ties(a, b)
  }
}

pub spec fn Ranking.holds_all(self, statements: [Statement<T>]) -> Bool {
  every said in statements { @holds(said) }
}

// Whether a chain of the statements lies behind each preference, and each tie in both directions.
pub spec fn Ranking.follows_from(self, statements: [Statement<T>]) -> Bool {
  every a: T, b: T {
    if @is_at_least(a, b) { implies(statements, a, b) }
  }
}

// Whether this ranking has every item, preference and tie of the other.
pub spec fn Ranking.includes(self, other: Ranking<T>) -> Bool {
  (every item: T {
    if other.has(item) { @has(item) }
  })
    and every a: T, b: T {
      (if other.prefers(a, b) { @prefers(a, b) }) and (if other.ties(a, b) { @ties(a, b) })
    }
}

// Returns the items that nothing is preferred to. Any two of them are tied or incomparable.
pub fn Ranking.best(self) -> List<T> {
  claim every item: T {
    result.has(item) == (@has(item) and not any other in @items() { @prefers(other, item) })
  }

  claim result.all_distinct(item => item)

  beaten = @order.beaten_by(@groups.values())
  prove every item, group in @groups {
    if beaten.has(group) {
      any other in @items() { @prefers(other, item) }
    }
  } by {
    if @groups.values().find_where(above => @order.beats(above, group)) is some(at) {
      prove @prefers(@items()[at], item)
    }
  }

  @items().filter(item => not beaten.has(@groups[item]))
}

// Returns the best items, then the best of the rest, and so on. Sharing a tier doesn't make two
// items tied, and an item needn't beat everything in the tiers after its own.
pub fn Ranking.tiers(self) -> List<List<T>> {
  claim every item: T {
    @has(item) == any tier in result { tier.has(item) }
  }

  claim every tier in result { tier.size > 0 and tier.all_distinct(item => item) }

  // An item is tied with itself, so this also keeps it from being in two tiers.
  claim every i, upper in result {
    every j, lower in result {
      every a in upper {
        every b in lower {
          (if @prefers(a, b) { i < j }) and (if @ties(a, b) { i == j })
        }
      }
    }
  }

  // No item could be in an earlier tier.
  claim every i in 1..result.size {
    every b in result[i] {
      any a in result[i - 1] { @prefers(a, b) }
    }
  }

  depths = @order.depths()
  deepest = depths.max() else return []
  var tiers = List.filled(deepest + 1, List<T>())
  for item, group in @groups {
    invariant tiers.size == deepest + 1
    invariant every i, tier in tiers {
      every a in tier { @has(a) and not _rest.has(a) and depths[@groups[a]] == i }
    }

    invariant every tier in tiers { tier.all_distinct(a => a) }

    invariant every key, done in @groups { _rest.has(key) or tiers[depths[done]].has(key) }

    tiers[depths[group]].push(item)
  }

  prove every group in 0..depths.size {
    any a in tiers[depths[group]] { @groups.get(a) == group }
  } by {
    prove has_member(@groups, group)
  }

  prove every i in 1..tiers.size {
    every b in tiers[i] {
      any a in tiers[i - 1] { @prefers(a, b) }
    }
  } by {
    prove @order.is_just_deep_enough(depths, @groups[b], 0)
  }

  prove every i in 0..tiers.size { tiers[i].size > 0 } by {
    has_every_depth(@order, depths, deepest, i)
  }

  tiers
}

// Returns the items in groups, such that two are tied exactly when they're in the same one.
pub fn Ranking.tied_groups(self) -> List<List<T>> {
  claim every item: T {
    @has(item) == any group in result { group.has(item) }
  }

  claim every group in result { group.size > 0 and group.all_distinct(item => item) }

  claim every i, first in result {
    every j, second in result {
      every a in first {
        every b in second { @ties(a, b) == (i == j) }
      }
    }
  }

  @items().group_by(item => @groups[item]).values()
}

// Returns a shortest list of statements that implies all the rest. An item that's incomparable with
// every other isn't in any, so to rebuild the ranking, pass `items()` to `of` as well.
pub fn Ranking.fewest_statements(self) -> List<Statement<T>> {
  claim never panics
  claim @holds_all(result) and @follows_from(result)
  claim every at in 0..result.size { not @follows_from(result.without(at)) }

  // The first item of each group stands for all of it.
  var leaders = Map<Size, T>(), statements = List<Statement<T>>()
  for item, group in @groups {
    invariant @are_leaders(leaders) and @are_all_needed(statements, leaders)
    invariant every key: T {
      if @has(key) and not _rest.has(key) { @is_led(key, statements, leaders) }
    }

    invariant every _, leader in leaders { not _rest.has(leader) }
    invariant every said in statements { said is :tied(_, key) and not _rest.has(key) }

    if leaders.get(group) is some(leader) {
      statements.push(:tied(leader, item))
    } else {
      leaders[group] = item
    }
  }

  prove every group in 0..@order.size() { leaders.has(group) } by {
    prove has_member(@groups, group)
  }

  for group, leader in leaders {
    invariant @are_all_needed(statements, leaders)
    invariant every key: T {
      if @has(key) { @is_led(key, statements, leaders) }
    }

    invariant every done, _ in leaders {
      _rest.has(done) or @is_linked_down(done, statements, leaders)
    }

    invariant every said in statements {
      if said is :better(key, _) { not _rest.has(@group_of(key)) }
    }

    spec before = statements
    nearest = @order.just_below(group)
    for at, next in nearest {
      invariant statements.size == before.size + at and statements[..before.size] == before
      invariant every done in 0..at {
        statements[before.size + done] == :better(leader, leaders[nearest[done]])
      }

      follower = leaders.get(next) else panic("every group has an item")
      statements.push(:better(leader, follower))
    }

    prove every said in before { statements.has(said) }
    prove every i in before.size..statements.size {
      statements[i] == :better(leader, leaders[nearest[i - before.size]])
    }

    prove every next in nearest { statements.has(:better(leader, leaders[next])) }
  }

  proof leaders_imply_all(self, statements, leaders)
  prove every at in 0..statements.size { not @follows_from(statements.without(at)) } by {
    cannot_be_spared(self, statements, leaders, at)
  }

  statements
}

// Counts the pairs (a, b) for which `is_at_least(a, b)` is true of just one of the rankings. So a
// preference is 1 away from a tie or a gap and 2 from its reverse, and a tie is 2 away from a gap.
// An item that only one of them has counts 1, besides the preferences and ties that it's in.
pub fn Ranking.distance(self, other: Ranking<T>) -> Int {
  spec items = @items_with(other)

  claim result == items.sum(a => items.count(b => @is_at_least(a, b) != other.is_at_least(a, b)))
  claim (result == 0) == every a: T, b: T { @compare(a, b) == other.compare(a, b) }

  // Items that are tied in both rankings differ in the same ways, so they're counted together.
  counts = @count_places(other)
  total = count_differences(@order, other.order, counts.entry_list())
  proof counts_add_up(self, other, counts)
  proof no_distance_is_no_difference(self, other)
  total
}

// The items of either ranking, each once.
pub spec fn Ranking.items_with(self, other: Ranking<T>) -> [T] {
  @items() + other.items().filter(item => not @has(item))
}

// Returns how many items each pair of a group of this ranking and a group of the other has.
fn Ranking.count_places(self, other: Ranking<T>) -> Map<Pair, Int> {
  claim counts_each_place(result, @places(other, @items_with(other)))

  var counts = Map<Pair, Int>()
  for item, group in @groups {
    invariant counts_each_place(counts, @places(other, @items()[..@size() - _rest.size()]))

    counts.increment((group, other.group_of(item)))
  }

  spec var counted: [T] = @items()
  for item, group in other.groups {
    invariant counts_each_place(counts, @places(other, counted))
    invariant counted
      == @items() + other.items()[..other.size() - _rest.size()].filter(key => not @has(key))

    if not @has(item) {
      counts.increment((no_group, group))
      proof one_more_place(self, other, counted, item)
      spec counted = counted + [item]
    }
  }

  counts
}

// Returns what two rankings agree on: the items that both have, and each preference or tie that
// both hold. Every other pair is incomparable.
pub fn Ranking.agreement(self, other: Ranking<T>) -> Ranking<T> {
  claim every item: T { result.has(item) == (@has(item) and other.has(item)) }
  claim every a: T, b: T {
    result.prefers(a, b) == (@prefers(a, b) and other.prefers(a, b))
  }

  claim every a: T, b: T { result.ties(a, b) == (@ties(a, b) and other.ties(a, b)) }

  var places = Map<T, Pair>()
  for item, _ in @groups {
    invariant every key: T {
      places.get(key) == if _rest.has(key) { none } else { @place_in_both(other, key) }
    }

    if @place_in_both(other, item) is some(place) { places[item] = place }
  }

  combined(@order, other.order, :agreement, places)
}

fn Ranking.place_in_both(self, other: Ranking<T>, item: T) -> Pair? {
  (try @groups.get(item), try other.groups.get(item))
}

// Returns the items, preferences and ties of both rankings, with all that they imply together. It's
// refused if that would reverse a strict preference, or turn one into a tie.
pub fn Ranking.merge(self, other: Ranking<T>) -> Ranking<T> fails Conflict<T> {
  claim if succeeds { result.includes(self) and result.includes(other) }
  claim if succeeds {
    every item: T { result.has(item) == (@has(item) or other.has(item)) }
  }

  // It adds nothing that could be avoided.
  claim if succeeds {
    every wider: Ranking<T> {
      if wider.includes(self) and wider.includes(other) { wider.includes(result) }
    }
  }

  // A later refusal quotes the same words.
  claim if succeeds {
    every said: Statement<T> {
      result.grounds().has(said) == (@grounds().has(said) or other.grounds().has(said))
    }
  }

  claim if fails conflict.Conflict { circle } {
    is_circle(circle.map(step => step.statement))
      and every step in circle { step.is_right(@grounds(), other.grounds()) }
  }

  // Nobody is blamed for a view that they don't hold.
  claim if fails conflict.Conflict { circle } {
    every step in circle {
      (step.source == :second or @holds(step.statement))
        and (step.source == :first or other.holds(step.statement))
    }
  }

  (ours, theirs) = (@grounds(), other.grounds())

  // Repeats are dropped, or merging rankings that share a past would double them each time.
  statements = Set.of(ours + theirs).into_list()
  prove every said: Statement<T> { statements.has(said) == (ours.has(said) or theirs.has(said)) }
  merged = Ranking.of(statements, @items() + other.items()) catch contradiction {
    // So `attribute` can't panic.
    prove every said in contradiction.circle { was_said(said, ours) or was_said(said, theirs) }
    fail conflict.attribute(contradiction.circle, ours, theirs)
  }

  prove every item: T { merged.has(item) == (@has(item) or other.has(item)) }
  proof includes_what_follows(merged, self, ours)
  proof includes_what_follows(merged, other, theirs)
  prove every wider: Ranking<T> {
    if wider.includes(self) and wider.includes(other) { wider.includes(merged) }
  } by {
    includes_what_follows(wider, merged, statements)
  }

  merged
}

// Returns statements that imply all of the ranking, in their author's words where it has those.
fn Ranking.grounds(self) -> List<Statement<T>> {
  claim @holds_all(result) and @follows_from(result)

  @stated else @fewest_statements()
}

// Returns this ranking's items, with its ties settled by `tiebreaker`. A pair that isn't tied here
// keeps its verdict.
//
// An item is untouched if `tiebreaker` neither prefers it to an item that it's tied with here, nor
// prefers one of those to it. Two untouched items stay tied. Any other tied pair is compared as
// `tiebreaker` compares it, and becomes incomparable if that has no view or lacks either item.
pub fn Ranking.break_ties(self, tiebreaker: Ranking<T>) -> Ranking<T> {
  claim every item: T { result.has(item) == @has(item) }
  claim every a: T, b: T {
    if @prefers(a, b) { result.prefers(a, b) and not result.prefers(b, a) }
  }

  claim every a: T, b: T {
    if @compare(a, b) == :incomparable { result.compare(a, b) == :incomparable }
  }

  claim every a: T, b: T {
    result.compare(a, b)
      == if @ties(a, b) and (@is_touched_by(tiebreaker, a) or @is_touched_by(tiebreaker, b)) {
        some(tiebreaker.compare(a, b) else :incomparable)
      } else {
        @compare(a, b)
      }
  }

  combined(@order, tiebreaker.order, :priority, @places_by(tiebreaker))
}

// Returns each item's group here and in `tiebreaker`. An untouched item is placed as if that lacked
// it, so those of one group share a place.
fn Ranking.places_by(self, tiebreaker: Ranking<T>) -> Map<T, Pair> {
  claim every item: T { result.has(item) == @has(item) }
  claim every item, place in result {
    place.0 == @group_of(item)
      and place.1
        == if @is_touched_by(tiebreaker, item) { tiebreaker.group_of(item) } else { no_group }
  }

  // For each group, the tie-breaker's groups that share an item with it.
  var rivals = List.filled(@order.size(), Set<Size>())
  var places = Map<T, Pair>()
  for item, group in @groups {
    invariant rivals.size == @order.size()
    invariant every key: T { places.has(key) == (@has(key) and not _rest.has(key)) }
    invariant every key, place in places { place == (@group_of(key), tiebreaker.group_of(key)) }
    invariant every _, place in places { place.1 == no_group or rivals[place.0].has(place.1) }
    invariant every at, groups in rivals {
      every other in groups { @has_item_at(tiebreaker, at, other) }
    }

    other = tiebreaker.group_of(item)
    places[item] = (group, other)
    if other != no_group { rivals[group].add(other) }
  }

  touched = rivals.map(groups => tiebreaker.order.touched_among(groups.keys()))
  prove every key, place in places {
    @is_touched_by(tiebreaker, key) == (place.1 != no_group and touched[place.0].has(place.1))
  } by {
    prove every other in rivals[place.0].keys() { @has_item_at(tiebreaker, place.0, other) }
    prove every other: T {
      if @ties(key, other) and tiebreaker.groups.get(other) is some(group) {
        rivals[place.0].keys().has(group)
      }
    } by {
      prove places.get(other) is some(there)
        and there.0 == place.0
        and there.1 == tiebreaker.group_of(other)
    }

    touched_as_its_group_is(self, tiebreaker, key, rivals[place.0].keys())
  }

  for _, edit place in places {
    if place.1 != no_group and not touched[place.0].has(place.1) { place.1 = no_group }
  }

  places
}

// Whether `tiebreaker` prefers the item to one that it's tied with here, or one of those to it.
pub spec fn Ranking.is_touched_by(self, tiebreaker: Ranking<T>, item: T) -> Bool {
  any other: T {
    @ties(item, other) and (tiebreaker.prefers(item, other) or tiebreaker.prefers(other, item))
  }
}

fn Ranking.group_of(self, item: T) -> Int { @groups.get(item) else no_group }

// Returns the items of both rankings, with each of this one's preferred to each of `lower`'s.
pub fn Ranking.stack_above(self, lower: Ranking<T>) -> Ranking<T> fails Overlap<T> {
  claim fails == any item in @items() { lower.has(item) }
  claim if fails Overlap { items } {
    every item: T { items.has(item) == (@has(item) and lower.has(item)) }
  }

  claim if fails Overlap { items } { items.all_distinct(item => item) }

  claim if succeeds {
    every item: T { result.has(item) == (@has(item) or lower.has(item)) }
  }

  claim if succeeds {
    every a: T, b: T {
      (if @has(a) and lower.has(b) { result.prefers(a, b) })
        and (if @has(a) and @has(b) { result.compare(a, b) == @compare(a, b) })
        and (if lower.has(a) and lower.has(b) { result.compare(a, b) == lower.compare(a, b) })
    }
  }

  shared_items = @items().filter(item => lower.has(item))
  if not shared_items.is_empty() { fail Overlap { items: shared_items } }

  var groups = Map<T, Size>()
  put_shifted(edit groups, @groups, lower.order.size())
  put_shifted(edit groups, lower.groups, 0)
  prove every group in 0..lower.order.size() + @order.size() { has_member(groups, group) } by {
    if group < lower.order.size() {
      prove has_member(lower.groups, group)
    } else {
      prove has_member(@groups, group - lower.order.size())
    }
  }

  Ranking { groups, order: Order.stacked(@order, lower.order) }
}

fn put_shifted<T: Key + Copy + Owned>(edit groups: Map<T, Size>, more: Map<T, Size>, offset: Size) {
  claim every item: T {
    if more.get(item) is some(group) {
      groups.get(item) is some(shifted) and shifted == group + offset
    } else {
      groups.get(item) == (old groups).get(item)
    }
  }

  for item, group in more {
    invariant every key: T {
      if more.get(key) is some(done) and not _rest.has(key) {
        groups.get(key) is some(shifted) and shifted == done + offset
      } else {
        groups.get(key) == (old groups).get(key)
      }
    }

    groups[item] = group + offset
  }
}

// Returns the ranking of just the items that pass the test. Their verdicts don't change, even those
// that were implied by way of an item that's left out.
pub fn Ranking.filter(self, keep: fn(T) -> Bool) -> Ranking<T> {
  claim every item: T { result.has(item) == (@has(item) and keep(item)) }
  claim every a: T, b: T {
    if result.has(a) and result.has(b) { result.compare(a, b) == @compare(a, b) }
  }

  var places = Map<T, Pair>()
  for item, group in @groups {
    invariant every key: T {
      places.has(key) == (@has(key) and not _rest.has(key) and keep(key))
    }

    invariant every key, place in places { @has(key) and place == (@group_of(key), @group_of(key)) }

    if keep(item) { places[item] = (group, group) }
  }

  combined(@order, @order, :agreement, places)
}

// Ranks every pair of an item from this ranking and one from `other`. A pair is at least as good as
// another if both of its parts are, so two pairs that each win on one part are incomparable.
pub fn Ranking.product<T: Key + Copy + Owned, U: Key + Copy + Owned>(
  self,
  other: Ranking<U>,
) -> Ranking<(T, U)> {
  claim every pair: (T, U) { result.has(pair) == (@has(pair.0) and other.has(pair.1)) }
  claim every a: (T, U), b: (T, U) {
    result.is_at_least(a, b) == (@is_at_least(a.0, b.0) and other.is_at_least(a.1, b.1))
  }

  var places = Map<(T, U), Pair>()
  for item, group in @groups {
    invariant every key: (T, U) {
      places.has(key) == (@has(key.0) and not _rest.has(key.0) and other.has(key.1))
    }

    invariant every key, place in places { place == (@group_of(key.0), other.group_of(key.1)) }

    spec before = places
    for other_item, other_group in other.groups {
      invariant every key: (T, U) {
        places.has(key)
          == (before.has(key) or (key.0 == item and other.has(key.1) and not _rest.has(key.1)))
      }

      invariant every key, place in places { place == (@group_of(key.0), other.group_of(key.1)) }

      places[(item, other_item)] = (group, other_group)
    }
  }

  combined(@order, other.order, :product, places)
}

// Ranks items that each have a place in two orders, by applying the rule to what those say.
fn combined<T: Key + Copy + Owned>(
  first: Order,
  second: Order,
  rule: Rule,
  places: Map<T, Pair>,
) -> Ranking<T> {
  claim every item: T { result.has(item) == places.has(item) }
  claim every a: T, b: T {
    if places.get(a) is some(x) and places.get(b) is some(y) {
      result.compare(a, b) == compare_pairs(first, second, rule, x, y)
    }
  }

  Numbered { groups, values } = number_in_order(places)
  Ranking { groups, order: Order.combined(first, second, rule, values) }
}
