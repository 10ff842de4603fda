// A slow, plain pool that's written from the rule's words, and the panels to compare it on.

import preferences { Pool, Tally, Verdict, Vote }
import ./model { Item, Model, Person }

// With such small weights, margins are often equal.
type Weight = Int where 1 <= it <= 3

pub data Judge { person: Person, weight: Weight }

type Judges = List<Judge> where it.size <= 6

pub data Panel { judges: Judges }

pub fn Panel.votes(self) -> List<Vote<Item>> {
  @judges.map(judge => Vote { ranking: judge.person.ranking(), weight: judge.weight })
}

pub fn Panel.pool(self) -> Pool<Item> { Pool.of_weighted(@votes()) }

// A ranking is here once for each unit of its weight.
pub data ModelPool { copies: List<Model> }

pub fn Panel.model(self) -> ModelPool {
  ModelPool { copies: @judges.flat_map(judge => List.filled(judge.weight, judge.person.model())) }
}

fn ModelPool.has(self, item: Item) -> Bool { @copies.any(model => model.has(item)) }

fn ModelPool.count(self, a: Item, b: Item, verdict: Verdict) -> Int {
  @copies.count(model => model.compare(a, b) == verdict)
}

pub fn ModelPool.tally(self, a: Item, b: Item) -> Tally? {
  if a == b or not @has(a) or not @has(b) { return none }
  Tally { better: @count(a, b, :better), worse: @count(b, a, :better), tied: @count(a, b, :tied) }
}
