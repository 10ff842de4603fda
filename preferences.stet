// Rankings that allow ties and incomparable pairs, over items of any type that can be a Map's key.
//
// This file has the Ranking, and the calls that read its items and verdicts. Its other calls are in
// ranking/, with a file for each job, and the Pool is in pooling.stet.

pub module

part ranking/making, ranking/listing, ranking/fewest_statements, ranking/distance
part ranking/combining, ranking/places, ranking/merging, ranking/stacking, pooling
part proofs/distance, proofs/fewest_statements, proofs/pooling, proofs/preferences

import ./account { Account, remaining_among, settle }
import ./chains {
  by_induction, implies, implies_by_way_of, implies_strictly, implies_what_was_said,
  implies_with_more, is_circle, is_circle_of, mentions, on_circle_if_it_leads_back,
  on_circle_with_more, was_said,
}
import ./circles { no_circle_remains, same_are_set_aside, standing_among, without_weak_ties }
import ./closeness { are_alike, count_led, is_close, level_ties }
import ./conflict
import ./differences { count_differences, differences, differs }
import ./finding { is_listed, is_strongest_first }
import ./inference
import ./numbering { Numbered, fills_groups, has_member, number_in_order }
import ./order { Order, Pair, compare_pairs, has_every_depth, no_group }
import ./statement
import ./tally { Tallies }
import ./verdict { Rule }
import ./weakest_steps { is_weakest_of_circle, no_weaker_than }

// `:better(a, b)` says that a is strictly preferred to b, and `:tied(a, b)` that they're equally
// good.
pub type Statement<T> = statement.Statement<T>

// `:better`, `:worse`, `:tied` or `:incomparable`.
pub type Verdict = verdict.Verdict

// Why a list of statements was refused. Its `circle` has the ones that are responsible.
pub type Contradiction<T> = inference.Contradiction<T>

// Why a merge was refused. Its `circle` has a Citation for each statement that's responsible.
pub type Conflict<T> = conflict.Conflict<T>

// A `statement`, and its `source`.
pub type Citation<T> = conflict.Citation<T>

// `:first`, `:second` or `:both`, of the two rankings in `first.merge(second)`.
pub type Source = conflict.Source

// The weights in a Pool that hold one item to be `better` than another, `worse`, and `tied`.
pub type Tally = tally.Tally

// The `statement` that a pair's Tally supports, and its `margin`.
pub type Finding<T> = finding.Finding<T>

// Why a Pool set a finding aside. Its `steps` are findings, and none is weaker than that one.
pub type Circle<T> = circles.Circle<T>

// Some items, and all that's known about which are preferred. No call changes a ranking.
pub type Ranking<T: Key + Copy + Owned> {
  // Items are tied exactly when they're in the same group.
  groups: Map<T, Size>,
  order: Order,
  // The statements that it was built from, if any, so that a refusal can quote what was really
  // said.
  stated: List<Statement<T>>? = none,
}
  claim every _, group in @groups { group < @order.size() }
  claim fills_groups(@groups, @order.size())
  claim if @stated is some(statements) { @holds_all(statements) and @follows_from(statements) }

pub fn Ranking.size(self) -> Size { @groups.size }

pub fn Ranking.has(self, item: T) -> Bool { @groups.has(item) }

pub fn Ranking.items(self) -> List<T> {
  claim every item: T { result.has(item) == @has(item) }
  claim result.size == @size() and result.all_distinct(item => item)

  @groups.keys()
}

// Says how a compares with b, or returns none if either isn't one of the ranking's items.
pub fn Ranking.compare(self, a: T, b: T) -> Verdict? {
  @order.compare(try @groups.get(a), try @groups.get(b))
}

// Whether a is strictly preferred to b.
pub fn Ranking.prefers(self, a: T, b: T) -> Bool { @compare(a, b) == :better }

// Whether a and b are equally good. Each of the ranking's items is tied with itself.
pub fn Ranking.ties(self, a: T, b: T) -> Bool { @compare(a, b) == :tied }

// Whether a is preferred to b, or tied with it.
pub fn Ranking.is_at_least(self, a: T, b: T) -> Bool { @prefers(a, b) or @ties(a, b) }

// Whether the statement was made, or follows from those that were.
pub fn Ranking.holds(self, said: Statement<T>) -> Bool {
  match said {
    :better(a, b) => @prefers(a, b)
    :tied(a, b) => @ties(a, b)
  }
}

pub spec fn Ranking.holds_all(self, statements: [Statement<T>]) -> Bool {
  every said in statements { @holds(said) }
}

// Whether a chain of the statements lies behind each preference, and each tie in both directions.
pub spec fn Ranking.follows_from(self, statements: [Statement<T>]) -> Bool {
  every a: T, b: T {
    if @is_at_least(a, b) { implies(statements, a, b) }
  }
}

// Whether this ranking has every item, preference and tie of the other.
pub spec fn Ranking.includes(self, other: Ranking<T>) -> Bool {
  (every item: T {
    if other.has(item) { @has(item) }
  })
    and every a: T, b: T {
      (if other.prefers(a, b) { @prefers(a, b) }) and (if other.ties(a, b) { @ties(a, b) })
    }
}

// Returns `no_group` for an item that the ranking lacks.
fn Ranking.group_of(self, item: T) -> Int { @groups.get(item) else no_group }
