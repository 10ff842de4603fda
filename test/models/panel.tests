// A slow, plain pool that's written from the rule's words, and the panels to compare it on.

import preferences { Finding, Pool, Statement, Tally, Verdict, Vote }
import random
import ./model { Item, Model, Person, all_items, all_pairs, model_of, was_said }

pub data Judge { person: Person, weight: Size }
pub data Panel { judges: List<Judge> }

// Generated judges hardly ever make a circle, so these are drawn to disagree about a few items.
// With small weights, margins are often equal.
pub fn drawn_panel(seed: Int) -> Panel {
  var rng = random.new(seed)
  (item_count, most_said, most_weight) = (3 + rng.below(5), 1 + rng.below(6), 1 + rng.below(4))
  tenths_tied = rng.below(9)
  judges = List.filled_by(rng.below(16), _ => {
    var said = List<Statement<Item>>()
    for _ in 0..=rng.below(most_said) {
      (a, b) = (rng.below(item_count), rng.below(item_count))
      said.push(if rng.below(10) < tenths_tied { :tied(a, b) } else { :better(a, b) })
    }

    person = Person { said, shown: [rng.below(item_count)] }
    Judge { person, weight: 1 + rng.below(most_weight) }
  })

  Panel { judges }
}

pub fn Panel.votes(self) -> List<Vote<Item>> {
  @judges.map(judge => Vote { ranking: judge.person.ranking(), weight: judge.weight })
}

pub fn Panel.pool(self) -> Pool<Item> { Pool.of_weighted(@votes()) }

// A ranking is here once for each unit of its weight.
pub data ModelPool { copies: List<Model> }

pub fn Panel.model(self) -> ModelPool {
  ModelPool { copies: @judges.flat_map(judge => List.filled(judge.weight, judge.person.model())) }
}

fn ModelPool.has(self, item: Item) -> Bool { @copies.any(model => model.has(item)) }

fn ModelPool.count(self, a: Item, b: Item, verdict: Verdict) -> Int {
  @copies.count(model => model.compare(a, b) == verdict)
}

pub fn ModelPool.tally(self, a: Item, b: Item) -> Tally? {
  if a == b or not @has(a) or not @has(b) { return none }
  Tally { better: @count(a, b, :better), worse: @count(b, a, :better), tied: @count(a, b, :tied) }
}

// A tie is listed both ways round.
pub fn ModelPool.findings(self) -> List<Finding<Item>> {
  var findings = List<Finding<Item>>()
  for (a, b) in all_pairs() {
    Tally { better, worse, tied } = @tally(a, b) else continue
    if better > worse {
      findings.push(Finding { statement: :better(a, b), margin: better - worse })
    }

    if better == worse and tied > better {
      findings.push(Finding { statement: :tied(a, b), margin: tied - better })
    }
  }

  findings
}

pub fn is_weaker(a: Finding<Item>, b: Finding<Item>) -> Bool {
  a.margin < b.margin
    or (a.margin == b.margin and a.statement is :tied(_, _) and b.statement is :better(_, _))
}

// Whether the steps that are no weaker lead from the finding to a preference, and from that back.
fn is_weakest_of_circle(finding: Finding<Item>, steps: [Finding<Item>]) -> Bool {
  usable = steps.filter(step => not is_weaker(step, finding)).map(step => step.statement)
  facts = model_of(usable).facts
  usable.any(said => {
    said is :better(high, low)
      and facts.has((finding.statement.right(), high))
      and facts.has((low, finding.statement.left()))
  })
}

// The findings that a tie's circle may use.
pub fn standing_among(findings: [Finding<Item>]) -> List<Finding<Item>> {
  findings.filter(each => each.statement is :tied(_, _) or not is_weakest_of_circle(each, findings))
}

pub fn ModelPool.result(self) -> Model {
  standing = standing_among(@findings())
  remaining = standing.filter(each => {
    each.statement is :better(_, _) or not is_weakest_of_circle(each, standing)
  })

  model_of(remaining.map(each => each.statement), all_items().filter(item => @has(item)))
}

// The fewest steps of a circle of the findings that has this one, and none that's weaker.
pub fn shortest_circle(weakest: Finding<Item>, findings: [Finding<Item>]) -> Int {
  usable = findings.filter(step => not is_weaker(step, weakest)).map(step => step.statement)

  // A walk has its first item, its latest one, and whether it has passed a preference.
  firsts = usable.filter(said => was_said(said, [weakest.statement]))
  var walks = firsts.map(said => (said.left(), said.right(), said is :better(_, _))), size = 1
  while not walks.any(((start, end, is_strict)) => start == end and is_strict) {
    walks = Set.of(walks.flat_map(((start, end, is_strict)) => {
      onward = usable.filter(said => said.left() == end)
      onward.map(said => (start, said.right(), is_strict or said is :better(_, _)))
    })).keys()

    size += 1
  }

  size
}
