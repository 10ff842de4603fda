// A slow, plain ranking that's written from the spec's words, and the inputs to compare it on.

import preferences { Ranking, Statement, Verdict }

// With so few items, generated statements often chain up, tie or go round in a circle.
pub type Item = Int where 0 <= it <= 6

// A fact (a, b) says that a is at least as good as b. Each item has that fact with itself.
pub data Model { facts: Set<(Item, Item)> }

pub fn model_of(statements: [Statement<Item>], items: [Item] = []) -> Model {
  var facts = Set.of(items.map(item => (item, item)))
  for each in statements {
    match each {
      :better(a, b) => facts.extend([(a, a), (b, b), (a, b)])
      :tied(a, b) => facts.extend([(a, a), (b, b), (a, b), (b, a)])
    }
  }

  closure_of(facts)
}

// Adds every fact that follows from these.
fn closure_of(given: Set<(Item, Item)>) -> Model {
  var facts = given
  for via in all_items() {
    for (a, b) in all_pairs() {
      if facts.has((a, via)) and facts.has((via, b)) { facts.add((a, b)) }
    }
  }

  Model { facts }
}

// A lead of more than the tolerance is a preference. Any other pair is tied, unless that would
// imply a preference that the scores don't give.
pub fn model_within(items: [Item], scores: [Int], tolerance: Int) -> Model {
  pairs = all_pairs().filter(((a, b)) => items.has(a) and items.has(b))
  leads = pairs.filter(((a, b)) => i128(scores[a]) > i128(scores[b]) + i128(tolerance))
  ties = pairs.filter(((a, b)) => {
    not leads.has((a, b))
      and not leads.has((b, a))
      and closure_of(Set.of(leads + [(a, b), (b, a)])).facts
        .keys()
        .all(((x, y)) => { leads.has((x, y)) or ([a, b].has(x) and [a, b].has(y)) })
  })

  Model { facts: Set.of(leads + ties) }
}

pub fn Model.has(self, item: Item) -> Bool { @facts.has((item, item)) }

pub fn Model.compare(self, a: Item, b: Item) -> Verdict? {
  if not (@has(a) and @has(b)) { return none }
  match (@facts.has((a, b)), @facts.has((b, a))) {
    (true, true) => :tied
    (true, false) => :better
    (false, true) => :worse
    (false, false) => :incomparable
  }
}

// Returns none if a strict preference of either wouldn't survive.
pub fn Model.merge(self, other: Model) -> Model? {
  merged = closure_of(@facts.union(other.facts))
  for (a, b) in all_pairs() {
    was_strict = @compare(a, b) == :better or other.compare(a, b) == :better
    if was_strict and merged.compare(a, b) != :better { return none }
  }

  merged
}

pub fn Model.break_ties(self, other: Model) -> Model {
  facts = @facts.filter(((a, b)) => {
    not @facts.has((b, a))
      or other.facts.has((a, b))
      or (@is_untouched(a, other) and @is_untouched(b, other))
  })

  Model { facts }
}

fn Model.is_untouched(self, item: Item, tiebreaker: Model) -> Bool {
  group = all_items().filter(other => @compare(item, other) == :tied)
  group.all(other => {
    tiebreaker.compare(item, other) != :better and tiebreaker.compare(other, item) != :better
  })
}

pub fn is_consistent(statements: [Statement<Item>]) -> Bool {
  model = model_of(statements)
  not statements.any(each => each is :better(a, b) and model.facts.has((b, a)))
}

// What one person said, which may contradict itself, and some items that they were shown.
pub data Person { said: List<Statement<Item>>, shown: List<Item> }

// Leaves out each statement that contradicts the ones before it.
pub fn Person.statements(self) -> List<Statement<Item>> {
  var kept = List<Statement<Item>>()
  for each in @said {
    if is_consistent(kept + [each]) { kept.push(each) }
  }

  kept
}

pub fn Person.about(self, keep: fn(Item) -> Bool) -> Person {
  Person {
    said: @said.filter(each => keep(each.left()) and keep(each.right())),
    shown: @shown.filter(keep),
  }
}

pub fn Person.model(self) -> Model { model_of(@statements(), @shown) }

pub fn Person.ranking(self) -> Ranking<Item> { Ranking.of(@statements(), @shown) }

pub fn Person.ranking_of_all(self) -> Ranking<Item> { Ranking.of(@statements(), all_items()) }

pub fn all_items() -> List<Item> { [0, 1, 2, 3, 4, 5, 6] }

pub fn all_pairs() -> List<(Item, Item)> { all_items().flat_map(a => all_items().map(b => (a, b))) }

pub fn expect_same(ranking: Ranking<Item>, model: Model) {
  for (a, b) in all_pairs() { expect ranking.compare(a, b) == model.compare(a, b) }
}

// Whether someone said this, counting a tie either way round.
pub fn was_said(statement: Statement<Item>, said: [Statement<Item>]) -> Bool {
  said.has(statement) or (statement is :tied(a, b) and said.has(:tied(b, a)))
}

pub fn expect_circle(circle: [Statement<Item>]) {
  expect circle.first() is some(:better(_, _))
  for at, each in circle { expect each.right() == circle[(at + 1) % circle.size].left() }

  expect not is_consistent(circle)
  for at in 0..circle.size { expect is_consistent(circle[..at] + circle[at + 1..]) }
}
