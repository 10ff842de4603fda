// Rankings that allow ties and incomparable pairs, over items of any type that can be a Map's key.

pub module

import ./inference
import ./order { Order }
import ./statement
import ./verdict

// `:better(a, b)` says that a is strictly preferred to b, and `:tied(a, b)` that they're equally
// good.
pub type Statement<T> = statement.Statement<T>

// `:better`, `:worse`, `:tied` or `:incomparable`.
pub type Verdict = verdict.Verdict

// Why a list of statements was refused. Its `circle` has the ones that are responsible.
pub type Contradiction<T> = inference.Contradiction<T>

// Some items, and all that's known about which are preferred. No call changes a ranking.
pub type Ranking<T: Key + Copy + Owned> {
  // Items are tied exactly when they're in the same group.
  groups: Map<T, Size>,
  order: Order,
}

// Returns the ranking that holds these statements and all that they imply. It has the items that
// they mention, and any others in `items`, on which it has no view.
pub fn Ranking.of(statements: [Statement<T>], items: [T] = []) -> Ranking<T>
    fails Contradiction<T> {
  inference.Inferred { groups, order } = inference.infer(items, statements)
  Ranking { groups, order }
}

pub fn Ranking.size(self) -> Size { @groups.size }

pub fn Ranking.has(self, item: T) -> Bool { @groups.has(item) }

pub fn Ranking.items(self) -> List<T> { @groups.keys() }

// Says how a compares with b, or returns none if either isn't one of the ranking's items.
pub fn Ranking.compare(self, a: T, b: T) -> Verdict? {
  @order.compare(try @groups.get(a), try @groups.get(b))
}

// Whether a is strictly preferred to b.
pub fn Ranking.prefers(self, a: T, b: T) -> Bool { @compare(a, b) == :better }

// Whether a and b are equally good. Each of the ranking's items is tied with itself.
pub fn Ranking.ties(self, a: T, b: T) -> Bool { @compare(a, b) == :tied }
